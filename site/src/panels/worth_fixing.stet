// What each fix would have gained, had it been there from the start of the shift.
import fields
import icons { Icon }
import extra/data_table
import ../figures { clock_time, percent, signed_decimal, signed_whole }
import ../replays { Answer, Study }
import ../rules/gains { Gain, Row }
import ../rules/replay { Fix }
import ../session

pub const unavailable_notice = "The replay couldn't be started. Check your connection."

pub view WorthFixing(study: Study?) {
  <div class="ask">
    <button on.click={session.replay_shift()}>
      <Icon name={icons.history}/>"Replay the shift"
    </button>
    <p class="progress" role="status">
      match study?.rows {
        none => "See what each fix would have gained, from 0:00 to now."
        some(:awaited) => <Busy/>
        some(:unavailable) => "{unavailable_notice}"
        some(:ready(rows))
          if rows.is_empty() => "No fix applies. No jam was in the log, and no speed had been changed."
        some(:ready(_)) => "A gain is the lost output that one fix would have saved by itself."
      }
    </p>
  </div>

  some(Study { rows: :ready(rows), ticked, together, .. }) = study else return

  if rows.size >= 1 { <Gains rows={rows} ticked={ticked}/> }
  if rows.size >= 2 { <Together answer={together}/> }
}

pub view Busy() {
  <span class="spinner" aria-hidden="true"></span>
  " Replaying…"
}

pub data Entry { fix: Fix, gain: Int, packed: Int }
pub Entry is fields.Fields

view Gains(rows: [Row], ticked: [Fix]) {
  live columns = [
    data_table.column("name", "Fix", cell_class: "wrap", has_data: false),
    data_table.column("gain", "Gain", sortable: false),
    data_table.column("packed", "Packed", sortable: false),
  ]
  live entries =
    rows.map(row => Entry { fix: row.fix, gain: row.gain.tenths, packed: row.gain.packed })
  live table = data_table.table(@entries, entry => fix_name(entry.fix), @columns)

  <data_table.Table table={@table} label="Fixes" class="fixes" cards={false}>
    view cell(entry, field) {
      match field {
        "name" => <Choice
          fix={entry.fix}
          is_ticked={ticked.has(entry.fix)}
          does_worse={Gain { tenths: entry.gain, packed: entry.packed }.does_worse()}
        />
        "gain" => <GainBar tenths={entry.gain} rows={rows}/>
        else => <Packed difference={entry.packed}/>
      }
    }
  </data_table.Table>
}

view Choice(fix: Fix, is_ticked: Bool, does_worse: Bool) {
  <span class="choice">
    <label>
      <input type="checkbox" checked={is_ticked} on.change={session.set_ticked(fix, checked)}/>
      <span class="fix">{fix_name(fix)}</span>
    </label>
    if does_worse { <span class="badge danger">"Does worse"</span> }
  </span>
}

view Packed(difference: Int) {
  <span class="packed" class.worse={difference < 0}>{signed_whole(difference)}</span>
}

view Together(answer: Answer<Gain>?) {
  <p class="together" role="status">
    if answer is not none { <b>"Together: "</b> }
    match answer {
      none => <span class="muted">
        "Gains don't add up. Tick two or more to replay them as one."
      </span>
      some(:awaited) => <Busy/>
      some(:unavailable) => "{unavailable_notice}"
      some(:ready(gain)) => {
        "gain "
        <b class.worse={gain.tenths < 0}>{signed_decimal(gain.tenths)}</b>
        ", packed "
        <Packed difference={gain.packed}/>
        if gain.does_worse() { " " <span class="badge danger">"Does worse"</span> }
      }
    }
  </p>
}

// All the bars share one scale and one zero. A gain goes right from there, and a loss goes left.
view GainBar(tenths: Int, rows: [Row]) {
  live amounts = rows.map(row => row.gain.tenths) + [0]
  live lowest = @amounts.min() else 0
  live range = (@amounts.max() else 0) - @lowest

  <span class="measure" class.worse={tenths < 0}>
    <span class="track">
      <span class="zero" style.left="{percent(-@lowest, @range)}%"></span>
      if tenths != 0 {
        <span
          class="bar"
          style.left="{percent(min(tenths, 0) - @lowest, @range)}%"
          style.width="{percent(tenths.abs(), @range)}%"
        ></span>
      }
    </span>
    <b class="gain">{signed_decimal(tenths)}</b>
  </span>
}

pub fn study_summary(study: Study?) -> Text {
  ticks = study?.recording.ticks else return "Not replayed yet"
  "Up to {clock_time(ticks)}"
}

pub fn fix_name(fix: Fix) -> Text {
  match fix {
    :no_jams(station) => "No {station.name} jams"
    :usual_speed(:filler) => "Filler at 60"
    :usual_speed(station) => "{station.title} at 75"
    :sent_at_once => "Mechanic sent at once"
    :mechanic_at_each => "A mechanic at every machine"
  }
}
