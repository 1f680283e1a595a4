import widgets/shortcuts
import ./keys
import ./panels/balances { Balances }
import ./panels/help { Help }
import ./panels/loss_chart { LossChart, loss_summary }
import ./panels/machine_card { MachineCard }
import ./panels/panel { Panel }
import ./panels/playback { Playback }
import ./panels/report { Report }
import ./panels/scenarios { Scenarios }
import ./panels/stoppage_log { StoppageLog, stoppage_summary }
import ./panels/timeline { Timeline }
import ./panels/verdict { Verdict }
import ./panels/worth_fixing { WorthFixing, study_summary }
import ./rules/plant { Station }
import ./scene/scene { Scene }
import ./session

view Page() {
  var listener = shortcuts.Listener()

  <main
    class="dark"
    on.keydown={if @listener.press(event, keys.commands) is some(shortcut) { keys.run(shortcut) }}
  >
    <header>
      <hgroup>
        <h1>"Bottling Line Losses"</h1>
        <p>
          "The filler can fill a bottle every second. Who's to blame when it doesn't? "
          <button class="link" on.click={session.show_help(true)}>"How it works"</button>
        </p>
      </hgroup>
      <Playback/>
    </header>
    <Scenarios/>
    <section class="plant" aria-label="The line">
      <Verdict shift={session.shift}/>
      <div class="stage">
        <Scene shift={session.shift}/>
        if session.is_over {
          <button class="primary small resume" on.click={session.show_report(true)}>
            "See the shift report"
          </button>
        } else if not session.is_playing {
          <button class="primary small resume" on.click={session.play_or_pause()}>
            "Paused. Press to play."
          </button>
        }
      </div>
      <fieldset class="machines" aria-label="Machines" disabled={session.is_over}>
        for station in Station.all { <MachineCard shift={session.shift} station={station}/> }
      </fieldset>
    </section>
    <div class="reports">
      <Panel title="Lost output, by cause" note={loss_summary(session.shift.line)}>
        <LossChart line={session.shift.line}/>
      </Panel>
      <Panel title="It all adds up" note="Every bottle, and every idle second">
        <Balances line={session.shift.line}/>
      </Panel>
      <div class="across">
        <Panel title="What's worth fixing" note={study_summary(session.study)}>
          <WorthFixing study={session.study}/>
        </Panel>
      </div>
      <Panel title="How trouble spreads" note="Up to the last five minutes">
        <Timeline shift={session.shift}/>
      </Panel>
      <Panel title="Stoppages" note={stoppage_summary(session.shift)}>
        <StoppageLog shift={session.shift}/>
      </Panel>
    </div>
    if session.shows_report { <Report shift={session.shift}/> }
    if session.shows_help { <Help on.close={session.show_help(false)}/> }
  </main>
}
