// How the blame is worked out, and the keys.
import widgets/dialog
import widgets/shortcuts
import ../keys

pub view Help(on.close) {
  <dialog.Dialog class="help" aria-label="How the blame works" on.close={on.close()}>
    <h2 tabindex="-1" autofocus>"How the blame works"</h2>
    <p>
      "The filler sets the line's output, so each second that it stands idle is one bottle lost. "
      "The machine next to it is often only the messenger."
    </p>
    <p>
      <b class="tone-blocked">"Blocked? Follow the queue. "</b>
      "The blame passes along full conveyors and blocked machines, and stops at the one that's "
      "jammed or too slow."
    </p>
    <p>
      <b class="tone-starved">"Starved? Read the gap. "</b>
      "A jam leaves a stretch of empty belt, drawn in red. It's charged if that stretch starves the "
      "filler, even after the repair."
    </p>
    <p>
      <b class="tone-running">"Absorbed? No charge. "</b>
      "On a healthy line, each conveyor between a jam and the filler buys 14 seconds. Machines "
      "above 60 a minute win that slack back, but reject more bottles and wear faster."
    </p>
    <p>
      <b>"A charge is final. "</b>
      "Beside a slow machine, the filler may make up a stoppage later. The jam keeps its charge, and "
      "the slow machine is charged that much less. So speed that one up first, even if jams rank "
      "above it."
    </p>
    <p>
      <b>"There's one mechanic. "</b>
      "She mends whichever machine she's at, and stays until you send her on. A repair that she "
      "leaves keeps its progress."
    </p>
    <shortcuts.Sheet commands={keys.commands}/>
    <footer><button class="primary" on.click={on.close()}>"Back to the line"</button></footer>
  </dialog.Dialog>
}
