import ./panels/playback { Playback }
import ./scene/scene { Scene }
import ./session

view Page() {
  <main class="dark">
    <header>
      <hgroup>
        <h1>"Bottling Line Losses"</h1>
        <p>"The filler can fill a bottle every second. Who's to blame when it doesn't?"</p>
      </hgroup>
      <Playback/>
    </header>
    <section class="plant" aria-label="The line">
      <Scene line={session.shift.line}/>
    </section>
  </main>
}
