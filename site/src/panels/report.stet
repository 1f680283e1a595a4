// The report at the end of the five-minute shift.
import widgets/dialog
import ../best_score
import ../figures { decimal }
import ../replays { Answer }
import ../rules/challenge { par }
import ../rules/gains { Row }
import ../rules/losses
import ../rules/shift { Shift }
import ../session
import ./loss_chart { LossChart }
import ./worth_fixing { Busy, fix_name, unavailable_notice }

pub view Report(shift: Shift) {
  live lost = losses.total(shift.line)

  <dialog.Dialog class="report" aria-label="Shift report" on.close={session.show_report(false)}>
    <h2>{headline(@lost)}</h2>
    <p class="muted">
      "Par is what's lost if the mechanic just takes the jams in the order they come."
    </p>
    <dl class="stats">
      <div><dt>"Bottles lost"</dt><dd>{decimal(@lost)}</dd></div>
      <div><dt>"Par"</dt><dd>{decimal(par)}</dd></div>
      <div><dt>"Your best"</dt><dd>{decimal(best_score.tenths_lost else @lost)}</dd></div>
    </dl>
    <LossChart line={shift.line}/>
    if session.study is some(study) { <Advice rows={study.rows}/> }
    <footer>
      <button on.click={session.show_report(false)}>"Look at the line"</button>
      <button class="primary" on.click={session.start_over()}>"Try again"</button>
    </footer>
  </dialog.Dialog>
}

view Advice(rows: Answer<List<Row>>) {
  <p class="advice" role="status">
    match rows {
      :awaited => <Busy/>
      :unavailable => "{unavailable_notice}"
      :ready(ranked) => <b>{advice(ranked)}</b>
    }
  </p>
}

fn advice(rows: [Row]) -> Text {
  match rows {
    [first, ..] if first.gain.tenths > 0 =>
      "“{fix_name(first.fix)}” would have gained the most: {decimal(first.gain.tenths)} bottles."
    else => "No single fix gains anything."
  }
}

fn headline(lost: Int) -> Text {
  if lost < par { return "You beat par by {decimal(par - lost)} bottles" }
  if lost > par {
    return "You lost {decimal(lost - par)} bottles more than par"
  }

  "You matched par"
}
