// What each fix would have gained, had it been there from the start of the shift.
import icons { Icon }
import extra/data_table
import ../figures { clock_time, percent, signed_decimal, signed_whole }
import ../replays { Answer, Study }
import ../rules/gains { Gain, Row }
import ../rules/replay { Fix }
import ../session

pub const unavailable_notice = "The replay couldn't be started. Check your connection."

pub view WorthFixing(study: Study?) {
  <div class="ask">
    <button on.click={session.replay_shift()}>
      <Icon name={icons.history}/>"Replay the shift"
    </button>
    <p class="progress" role="status">
      match study?.rows {
        none => "See what each fix would have gained, from 0:00 to now."
        some(:awaited) => <Busy/>
        some(:unavailable) => "{unavailable_notice}"
        some(:ready(rows))
          if rows.is_empty() => "No fix applies. No jam was in the log, and no speed had been changed."
        some(:ready(_)) => "A gain is the lost output that one fix would have saved by itself."
      }
    </p>
  </div>

  some(Study { rows: :ready(rows), ticked, together, .. }) = study else return

  if rows.size >= 1 { <Gains rows={rows} ticked={ticked}/> }
  if rows.size >= 2 { <Together answer={together}/> }
}

pub view Busy() {
  <span class="spinner" aria-hidden="true"></span>
  " Replaying…"
}

view Gains(rows: [Row], ticked: [Fix]) {
  live columns = [
    data_table.column("name", "Fix", cell_class: "wrap", has_data: false),
    data_table.column("gain.tenths", "Gain", sortable: false),
    data_table.column("gain.packed", "Packed", sortable: false),
  ]
  live table = data_table.table(rows, row => fix_name(row.fix), @columns)

  <data_table.Table table={@table} label="Fixes" class="fixes" cards={false}>
    view cell(row, field) {
      match field {
        "name" => <Choice row={row} is_ticked={ticked.has(row.fix)}/>
        "gain.tenths" => <GainBar tenths={row.gain.tenths} rows={rows}/>
        else => <Packed difference={row.gain.packed}/>
      }
    }
  </data_table.Table>
}

view Choice(row: Row, is_ticked: Bool) {
  <span class="choice">
    <label>
      <input type="checkbox" checked={is_ticked} on.change={session.set_ticked(row.fix, checked)}/>
      <span class="fix">{fix_name(row.fix)}</span>
    </label>
    if row.gain.does_worse() { <span class="badge danger">"Does worse"</span> }
  </span>
}

view Packed(difference: Int) {
  <span class="packed" class.worse={difference < 0}>{signed_whole(difference)}</span>
}

view Together(answer: Answer<Gain>?) {
  <p class="together" role="status">
    if answer is not none { <b>"Together: "</b> }
    match answer {
      none => <span class="muted">
        "Gains don't add up. Tick two or more to replay them as one."
      </span>
      some(:awaited) => <Busy/>
      some(:unavailable) => "{unavailable_notice}"
      some(:ready(gain)) => {
        "gain "
        <b class.worse={gain.tenths < 0}>{signed_decimal(gain.tenths)}</b>
        ", packed "
        <Packed difference={gain.packed}/>
        if gain.does_worse() { " " <span class="badge danger">"Does worse"</span> }
      }
    }
  </p>
}

// All the bars share one scale and one zero. A gain goes right from there, and a loss goes left.
view GainBar(tenths: Int, rows: [Row]) {
  live amounts = rows.map(row => row.gain.tenths) + [0]
  live lowest = @amounts.min() else 0
  live range = (@amounts.max() else 0) - @lowest

  <span class="measure" class.worse={tenths < 0}>
    <span class="track">
      <span class="zero" style.left="{percent(-@lowest, @range)}%"></span>
      if tenths != 0 {
        <span
          class="bar"
          style.left="{percent(min(tenths, 0) - @lowest, @range)}%"
          style.width="{percent(tenths.abs(), @range)}%"
        ></span>
      }
    </span>
    <b class="gain">{signed_decimal(tenths)}</b>
  </span>
}

pub fn study_summary(study: Study?) -> Text {
  ticks = study?.recording.ticks else return "Not replayed yet"
  "Up to {clock_time(ticks)}"
}

pub fn fix_name(fix: Fix) -> Text {
  match fix {
    :no_jams(station) => "No {station.name} jams"
    :usual_speed(:filler) => "Filler at 60"
    :usual_speed(station) => "{station.title} at 75"
    :sent_at_once => "Mechanic sent at once"
    :mechanic_at_each => "A mechanic at every machine"
  }
}
