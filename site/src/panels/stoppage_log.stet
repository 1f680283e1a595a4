// Every jam of the shift, with how long it lasted and what that cost.
import fields
import extra/data_table
import ../figures { clock_time, decimal, seconds }
import ../rules/jam_log { Outcome, charged_to_undone, outcome }
import ../rules/plant { Station }
import ../rules/shift { Shift }
import ../session { rows_on_a_page }

pub data Entry {
  number: Int,
  station: Station,
  began: Int,
  lasted: Int,
  cost: Int,
  outcome: Outcome,
}

pub Entry is fields.Fields

pub view StoppageLog(shift: Shift) {
  live columns = [
    data_table.column("station", "Machine"),
    data_table.column("began", "At", numeric: true),
    data_table.column("lasted", "Lasted", numeric: true),
    data_table.column("cost", "Lost", numeric: true),
  ]
  live rows = entries(shift)
  live undone = charged_to_undone(shift.line, shift.journal)
  live table = data_table.table(
    @rows,
    entry => "{entry.number}",
    @columns,
    session.log_query,
    default_sort: "-began",
    on.query: session.set_log_query(value),
  )

  <data_table.Table
    table={@table}
    label="Stoppages"
    class="stoppages"
    cards={false}
    empty="No jams logged."
  >
    view cell(entry, field) {
      match field {
        "station" => "{entry.station.title}"
        "began" => "{clock_time(entry.began)}"
        "lasted" => "{seconds(entry.lasted)}"
        else => <span class="cost {entry.outcome.name}">{cost_text(entry)}</span>
      }
    }
  </data_table.Table>
  if @rows.size > rows_on_a_page { <data_table.Footer table={@table}/> }
  if @undone > 0 {
    <p class="undone">"Undone jams: {decimal(@undone)} bottles"</p>
  }
}

pub fn stoppage_summary(shift: Shift) -> Text {
  absorbed = entries(shift).count(entry => entry.outcome == :absorbed)
  "{absorbed} of {shift.log.stoppages.size} absorbed by the conveyors"
}

fn entries(shift: Shift) -> List<Entry> {
  List.filled_by(shift.log.stoppages.size, number => {
    stoppage = shift.log.stoppages[number]
    jam = stoppage.jam
    Entry {
      number,
      station: jam.station,
      began: stoppage.began,
      lasted: shift.line.downtime(jam),
      cost: shift.line.charged(jam),
      outcome: outcome(shift.line, stoppage),
    }
  })
}

fn cost_text(entry: Entry) -> Text {
  match entry.outcome {
    :ongoing | :closing_in => "{decimal(entry.cost)} so far"
    :absorbed => "Absorbed"
    :hidden => "Idle anyway"
    :costly => "{decimal(entry.cost)} bottles"
  }
}
