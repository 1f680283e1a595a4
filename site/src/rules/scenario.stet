// The situations that the page can start from. Each is a real shift, played up to a chosen moment.
import ./plant { Station, ticks_per_second }
import ./shift { Order, Shift }

pub table Scenario | title: Str          | opens_at_second: Int | opens_paused: Bool {
  bad_morning      | "A bad morning"     | 135                  | false
  late_gap         | "The late gap"      | 40                   | false
  slow_machine     | "Nothing's broken"  | 130                  | false
  two_jams         | "Two jams at once"  | 34                   | true
  clean_line       | "Clean line"        | 30                   | false
  challenge        | "Five-minute shift" | 0                    | true
}

pub table brief(scenario: Scenario) -> Str {
  :bad_morning  => "The packer has jammed, and bottles are backing up. Watch who gets the blame, then send the mechanic."
  :late_gap     => "The mechanic set off for the rinser too late. Watch the filler stop after the repair is over."
  :slow_machine => "No machine has jammed, yet the filler keeps waiting. Find the one speed that's worth changing."
  :two_jams     => "There's one mechanic. Send her to these jams in the right order, and neither costs a bottle."
  :clean_line   => "Nothing has gone wrong yet. Jam a machine or change its speed, and see what reaches the filler."
  :challenge    => "Machines jam by themselves, and sooner if you run them fast. Lose as little as you can."
}

// The orders that were given before a scenario opens, each with its second of the shift.
fn backstory(scenario: Scenario) -> List<(Int, Order)> {
  match scenario {
    :bad_morning => [
      (0, :set_speed(:capper, :fast)),
      (24, :jam(:labeler)),
      (26, :send_mechanic(:labeler)),
      (50, :jam(:rinser)),
      (60, :send_mechanic(:rinser)),
      (85, :jam(:filler)),
      (85, :send_mechanic(:filler)),
      (88, :jam(:packer)),
    ]
    :late_gap => [(30, :jam(:rinser)), (38, :send_mechanic(:rinser))]
    :slow_machine => [(0, :set_speed(:labeler, :slow))]
    :two_jams => [(0, :send_mechanic(:labeler)), (28, :jam(:packer)), (33, :jam(:capper))]
    :clean_line | :challenge => []
  }
}

// Every shift has the same luck, so that scores can be compared.
const seed = 4

pub fn Scenario.open(self) -> Shift {
  // No jam that a tab opens with can be undone.
  claim every station: Station { not result.can_undo(station) }

  var shift = Shift(seed)
  shift.follow(:allow_breakdowns(self == :challenge))
  orders = backstory(self)
  for second in 0..@opens_at_second {
    for (due, order) in orders {
      if due == second { shift.follow(order) }
    }

    for _ in 0..ticks_per_second { shift.tick() }
  }

  shift.hand_over()
  shift
}
