// Every jam of the shift, with how long it lasted and what that cost.
import fields
import extra/data_table
import ../figures { clock_time, decimal, seconds }
import ../rules/jam_log { Outcome, charged_to_undone, outcome }
import ../rules/plant { Station }
import ../rules/shift { Shift }
import ../session { rows_on_a_page }

pub data LogRow {
  number: Int,
  station: Station,
  began: Int,
  lasted: Int,
  cost: Int,
  outcome: Outcome,
}

pub LogRow is fields.Fields

pub view StoppageLog(shift: Shift) {
  live columns = [
    data_table.column("station", "Machine"),
    data_table.column("began", "At", numeric: true),
    data_table.column("lasted", "Lasted", numeric: true),
    data_table.column("cost", "Lost", numeric: true),
  ]
  live rows = log_rows(shift)
  live undone = charged_to_undone(shift.line, shift.journal)
  live table = data_table.table(
    @rows,
    row => "{row.number}",
    @columns,
    session.log_query,
    default_sort: "-began",
    on.query: session.set_log_query(value),
  )

  <data_table.Table
    table={@table}
    label="Stoppages"
    class="stoppages"
    cards={false}
    empty="No jams logged."
  >
    view cell(row, field) {
      match field {
        "station" => "{row.station.title}"
        "began" => "{clock_time(row.began)}"
        "lasted" => "{seconds(row.lasted)}"
        else => <span class="cost {row.outcome.name}">{cost_text(row)}</span>
      }
    }
  </data_table.Table>
  if @rows.size > rows_on_a_page { <data_table.Footer table={@table}/> }
  if @undone > 0 {
    <p class="undone">"Undone jams: {decimal(@undone)} bottles"</p>
  }
}

pub fn stoppage_summary(shift: Shift) -> Text {
  absorbed = log_rows(shift).count(row => row.outcome == :absorbed)
  "{absorbed} of {shift.log.stoppages.size} absorbed by the conveyors"
}

fn log_rows(shift: Shift) -> List<LogRow> {
  List.filled_by(shift.log.stoppages.size, number => {
    stoppage = shift.log.stoppages[number]
    jam = stoppage.jam
    LogRow {
      number,
      station: jam.station,
      began: stoppage.began,
      lasted: shift.line.downtime(jam),
      cost: shift.line.charged(jam),
      outcome: outcome(shift.line, stoppage),
    }
  })
}

fn cost_text(row: LogRow) -> Text {
  match row.outcome {
    :ongoing | :closing_in => "{decimal(row.cost)} so far"
    :absorbed => "Absorbed"
    :hidden => "Idle anyway"
    :costly => "{decimal(row.cost)} bottles"
  }
}
