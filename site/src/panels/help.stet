// How the blame is worked out, and the keys.
import widgets/dialog
import widgets/shortcuts
import ../keys

pub view Help(on.close) {
  <dialog.Dialog class="help" aria-label="How the blame works" on.close={on.close()}>
    <h2 tabindex="-1" autofocus>"How the blame works"</h2>
    <p>
      "The filler sets the line's output, so each second that it stands idle is one bottle lost. "
      "The machine next to it is often only the messenger."
    </p>
    <p>
      <b class="tone-blocked">"Blocked? Follow the queue. "</b>
      "The blame passes along full conveyors and blocked machines, and stops at the one that's "
      "jammed or too slow."
    </p>
    <p>
      <b class="tone-starved">"Starved? Read the gap. "</b>
      "A jam leaves a stretch of empty belt, drawn in red. It's charged if that stretch starves the "
      "filler, even after the repair."
    </p>
    <p>
      <b class="tone-running">"Absorbed? No charge. "</b>
      "On a healthy line, each conveyor between a jam and the filler buys 14 seconds. Machines "
      "above 60 a minute win that slack back, but reject more bottles and wear faster."
    </p>
    <p>
      <b class="tone-pace">"Covered? The bottleneck pays. "</b>
      "That's the machine that's set slowest, if it's below the filler. While it's at work at that "
      "speed, it's charged in place of another machine's jam. If it's after the filler, it only "
      "covers jams before it, and needs over six seconds of bottles for each conveyor between them."
    </p>
    <p>
      <b>"A charge is final. "</b>
      "A jam's slack counts down to when the jam itself will be charged, if it's the only jam or if "
      "the others are all left, whichever is sooner. A later repair or order can still change it. "
      "Beside a bottleneck, a charge can differ from the cost in packed bottles."
    </p>
    <p>
      <b>"There's one mechanic. "</b>
      "She mends whichever machine she's at, and stays until you send her on. A repair that she "
      "leaves keeps its progress."
    </p>
    <p>
      <b>"Jammed by mistake? Undo it. "</b>
      "“Undo” takes out a jam that you started, at once. It leaves the log and brings no fix, and the "
      "mechanic's work on it is dropped. The clock, the bottles and any charge aren't wound back. A "
      "random jam, or one that the tab opened with, needs the mechanic."
    </p>
    <p>
      <b>"A gain isn't a charge. "</b>
      "A charge says what held the filler up at the time. “Replay the shift” plays it again with each "
      "fix, and the gain is how much less is lost with the other troubles still there. With the "
      "capper and labeler both at 40, the capper is charged, yet a faster capper packs no more. An "
      "absorbed jam is free, yet may use up slack that's needed later. Gains don't add up, so tick "
      "fixes to try them together."
    </p>
    <p>
      <b>"A replay has limits. "</b>
      "It has only the jams that really happened, however its machines wear. Taking a jam away "
      "doesn't free the mechanic sooner. A gain counts filled bottles that are still on their way, "
      "so it can differ from the change in bottles packed."
    </p>
    <shortcuts.Sheet commands={keys.commands}/>
    <footer><button class="primary" on.click={on.close()}>"Back to the line"</button></footer>
  </dialog.Dialog>
}
