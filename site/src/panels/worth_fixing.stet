// What each fix would have gained, had it been there from the start of the shift.
import fields
import icons { Icon }
import extra/data_table
import ../figures { clock_time, percent, signed_decimal, signed_whole }
import ../replays { Study }
import ../rules/gains { Row }
import ../rules/replay { Fix }
import ../session

pub view WorthFixing(study: Study?) {
  <div class="ask">
    <button on.click={session.replay_shift()}>
      <Icon name={icons.history}/>"Replay the shift"
    </button>
    <p class="progress" role="status">
      match study?.rows {
        none => "See what each fix would have gained, from 0:00 to now."
        some(:awaited) => <Busy/>
        some(
          :unavailable
        ) => "The replays couldn't be started. Check your connection, and try again."
        some(:ready(rows))
          if rows.is_empty() => "No fix applies. Nothing had jammed, and no speed had been changed."
        some(:ready(_)) => "A gain is the lost output that one fix would have saved by itself."
      }
    </p>
  </div>
  if study?.rows is some(:ready(rows)) and not rows.is_empty() { <Gains rows={rows}/> }
}

pub view Busy() {
  <span class="spinner" aria-hidden="true"></span>
  " Replaying…"
}

pub data Entry { name: Text, gain: Int, packed: Int }
pub Entry is fields.Fields

view Gains(rows: [Row]) {
  live columns = [
    data_table.column("name", "Fix", sortable: false, cell_class: "wrap"),
    data_table.column("gain", "Gain", sortable: false),
    data_table.column("packed", "Packed", sortable: false),
  ]
  live entries = rows.map(row => Entry {
    name: fix_name(row.fix),
    gain: row.gain.tenths,
    packed: row.gain.packed,
  })

  live table = data_table.table(@entries, entry => entry.name, @columns)

  <data_table.Table table={@table} label="Fixes" class="fixes" cards={false}>
    view cell(entry, field) {
      match field {
        "name" => {
          <span class="fix">{entry.name}</span>
          if entry.gain < 0 { <span class="badge danger">"Does worse"</span> }
        }
        "gain" => <GainBar tenths={entry.gain} rows={rows}/>
        else => <span class="packed" class.worse={entry.packed < 0}>
          {signed_whole(entry.packed)}
        </span>
      }
    }
  </data_table.Table>
}

// All the bars share one scale and one zero. A gain goes right from there, and a loss goes left.
view GainBar(tenths: Int, rows: [Row]) {
  live amounts = rows.map(row => row.gain.tenths) + [0]
  live lowest = @amounts.min() else 0
  live range = (@amounts.max() else 0) - @lowest

  <span class="measure" class.worse={tenths < 0}>
    <span class="track">
      <span class="zero" style.left="{percent(-@lowest, @range)}%"></span>
      if tenths != 0 {
        <span
          class="bar"
          style.left="{percent(min(tenths, 0) - @lowest, @range)}%"
          style.width="{percent(tenths.abs(), @range)}%"
        ></span>
      }
    </span>
    <b class="gain">{signed_decimal(tenths)}</b>
  </span>
}

pub fn study_summary(study: Study?) -> Text {
  ticks = study?.recording.ticks else return "Not replayed yet"
  "Up to {clock_time(ticks)}"
}

pub fn fix_name(fix: Fix) -> Text {
  match fix {
    :no_jams(station) => "No {station.name} jams"
    :usual_speed(:filler) => "Filler at 60"
    :usual_speed(station) => "{station.title} at 75"
    :sent_at_once => "Mechanic sent at once"
    :mechanic_at_each => "A mechanic at every machine"
  }
}
