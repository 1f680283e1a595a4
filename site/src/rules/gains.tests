import ./helpers { run_until }
import ./jam_log { outcome }
import ./scenario { Scenario }
import ./plant { Cause }
import ./shift { Order }

fn rows(shift: Shift) -> List<(Fix, Int, Int)> {
  Recording(shift).ranked().map(row => (row.fix, row.gain.tenths, row.gain.packed))
}

fn together(shift: Shift, fixes: [Fix]) -> (Int, Int) {
  gain = Recording(shift).gain(fixes)
  (gain.tenths, gain.packed)
}

// README.md and the help quote these figures.
test "of two machines that are equally slow, neither is worth much without the other" {
  var shift = Scenario.clean_line.open()
  expect rows(shift).is_empty()
  shift.follow(:set_speed(:capper, :slow))
  shift.follow(:set_speed(:labeler, :slow))
  run_until(edit shift, 10, 0)
  expect (losses.total(shift.line), shift.line.packed) == (1790, 388)
  expect shift.line.charged(Cause { station: :capper }) == 1750
  expect rows(shift) == [(:usual_speed(:capper), 147, 0), (:usual_speed(:labeler), -30, -1)]
  expect together(shift, [:usual_speed(:capper), :usual_speed(:labeler)]) == (1650, 177)
}

test "the bad morning is replayed from before its tab opens" {
  var shift = Scenario.bad_morning.open()
  shift.follow(:send_mechanic(:packer))
  run_until(edit shift, 5, 0)
  expect (losses.total(shift.line), shift.line.packed) == (425, 236)
  expect rows(shift) == [
    (:mechanic_at_each, 235, 24),
    (:sent_at_once, 200, 21),
    (:no_jams(:packer), 100, 12),
    (:no_jams(:labeler), 60, 7),
    (:usual_speed(:capper), 20, 0),
    (:no_jams(:rinser), 0, 0),
    (:no_jams(:filler), 0, 0),
  ]
  expect together(shift, [:no_jams(:rinser), :no_jams(:packer)]) == (210, 22)
  expect together(shift, [:sent_at_once, :mechanic_at_each]) == (235, 24)
  expect together(shift, rows(shift).map(row => row.0)) == (355, 36)
  expect outcome(shift.line, shift.log.stoppages[0]) == :absorbed
  expect shift.line.charged(shift.log.stoppages[1].jam) == 115
}

test "jams that a slow machine covers are only worth fixing along with it" {
  var shift = Scenario.slow_machine.open()
  for round in 1..=20 {
    shift.follow(:jam(:capper))
    shift.follow(:send_mechanic(:capper))
    run_until(edit shift, 2, 10 + 30 * round)
  }

  expect rows(shift) == [
    (:usual_speed(:labeler), 1637, 178),
    (:no_jams(:capper), 0, 0),
    (:sent_at_once, 0, 0),
    (:mechanic_at_each, 0, 0),
  ]
  expect together(shift, [:usual_speed(:labeler), :no_jams(:capper)]) == (1968, 223)
}

test "an absorbed jam is worth the slack that it used up" {
  var shift = Scenario.clean_line.open()
  shift.follow(:set_speed(:packer, :easy))
  shift.follow(:jam(:packer))
  shift.follow(:send_mechanic(:packer))
  run_until(edit shift, 10, 0)
  expect rows(shift) == [
    (:usual_speed(:packer), 567, 99),
    (:no_jams(:packer), 183, 18),
    (:mechanic_at_each, 59, 6),
    (:sent_at_once, 0, 0),
  ]
}

test "a speed that was changed and put back still has its row" {
  var shift = Scenario.clean_line.open()
  shift.follow(:set_speed(:filler, :slow))
  run_until(edit shift, 1, 30)
  shift.follow(:set_speed(:filler, :rated))
  run_until(edit shift, 3, 0)
  expect rows(shift) == [(:usual_speed(:filler), 200, 20)]
}

fn two_jams_in_the_right_order() -> Shift {
  var shift = Scenario.two_jams.open()
  shift.follow(:send_mechanic(:capper))
  run_until(edit shift, 0, 45)
  shift.follow(:send_mechanic(:packer))
  shift
}

test "heading for the oldest jam can do worse than the supervisor did" {
  var shift = two_jams_in_the_right_order()
  run_until(edit shift, 3, 0)
  expect rows(shift) == [
    (:no_jams(:capper), 0, 0),
    (:no_jams(:packer), 0, 6),
    (:mechanic_at_each, 0, 6),
    (:sent_at_once, -165, -10),
  ]
}

test "a jam is dropped if its machine is still jammed in the replay" {
  var shift = two_jams_in_the_right_order()
  run_until(edit shift, 0, 55)
  shift.follow(:jam(:capper))
  run_until(edit shift, 1, 10)
  shift.follow(:send_mechanic(:capper))
  run_until(edit shift, 3, 0)
  expect rows(shift) == [
    (:no_jams(:capper), 220, 16),
    (:mechanic_at_each, 220, 22),
    (:sent_at_once, 55, 6),
    (:no_jams(:packer), 0, 0),
  ]
  expect (shift.line.jam_count, replay(shift.journal, 1800, [:sent_at_once]).jam_count) == (3, 2)
}

test "a replay has the random jams that really happened, and no others" {
  var shift = Scenario.challenge.open()
  run_until(edit shift, 5, 0)
  expect losses.total(shift.line) == 2350
  expect rows(shift) == [
    (:mechanic_at_each, 2280, 243),
    (:sent_at_once, 2110, 226),
    (:no_jams(:rinser), 70, 0),
    (:no_jams(:labeler), 0, 36),
  ]
}

test "orders that have had no time to act all tie, and go in line order" {
  var shift = Scenario.challenge.open()
  for station in Station.all.reversed() {
    shift.follow(:set_speed(station, :easy))
    shift.follow(:jam(station))
  }

  expect rows(shift).all(row => row.1 == 0 and row.2 == 0)
  expect rows(shift).map(row => row.0) == [
    :no_jams(:rinser), :usual_speed(:rinser), :no_jams(:filler), :usual_speed(:filler),
    :no_jams(:capper), :usual_speed(:capper), :no_jams(:labeler), :usual_speed(:labeler),
    :no_jams(:packer), :usual_speed(:packer), :sent_at_once, :mechanic_at_each,
  ]
}

fn after_a_costly_mistake() -> Shift {
  var shift = Scenario.clean_line.open()
  shift.follow(:jam(:capper))
  run_until(edit shift, 0, 54)
  shift.follow(:undo_jam(:capper))
  run_until(edit shift, 2, 0)
  expect shift.line.idle == 100
  shift
}

test "an undone jam brings no row, and an unrelated fix isn't credited with what it cost" {
  var shift = after_a_costly_mistake()
  expect rows(shift).is_empty()
  shift.follow(:jam(:filler))
  run_until(edit shift, 3, 0)
  expect shift.line.idle == 160

  // The filler's jam was mended on the spot, and no mechanic goes to the capper's.
  expect rows(shift).map(row => (row.0, row.1))
    == [(:no_jams(:filler), 60), (:sent_at_once, 0), (:mechanic_at_each, 0)]
}

test "a machine keeps its row for a jam that stays, whether another is undone before or after" {
  var shift = after_a_costly_mistake()
  shift.follow(:jam(:capper))
  shift.follow(:send_mechanic(:capper))
  run_until(edit shift, 3, 0)
  shift.follow(:jam(:capper))
  shift.follow(:undo_jam(:capper))
  expect rows(shift).map(row => row.0) == [:no_jams(:capper), :sent_at_once, :mechanic_at_each]
  expect replay(shift.journal, 1800, [:no_jams(:capper)]).downtimes.is_empty()
}

test "the mechanic fixes don't leave a real jam for one that was undone" {
  var shift = Scenario.clean_line.open()
  shift.follow(:jam(:packer))
  run_until(edit shift, 0, 31)
  shift.follow(:jam(:filler))
  run_until(edit shift, 0, 45)
  shift.follow(:undo_jam(:packer))
  run_until(edit shift, 2, 0)
  expect rows(shift)
    == [(:no_jams(:filler), 60, 6), (:sent_at_once, 0, 0), (:mechanic_at_each, 0, 0)]
}

test "the mechanic fixes take no credit for another machine's undone jam" {
  var shift = Scenario.clean_line.open()
  shift.follow(:jam(:packer))
  run_until(edit shift, 1, 40)
  shift.follow(:undo_jam(:packer))
  run_until(edit shift, 3, 0)
  shift.follow(:jam(:capper))
  shift.follow(:send_mechanic(:capper))
  run_until(edit shift, 4, 0)
  expect rows(shift)
    == [(:no_jams(:capper), 0, 0), (:sent_at_once, 0, 0), (:mechanic_at_each, 0, 0)]
}

test "having no jams takes away an undone one too, but no mechanic does" {
  var shift = Scenario.clean_line.open()
  shift.follow(:jam(:capper))
  run_until(edit shift, 1, 30)
  shift.follow(:undo_jam(:capper))
  run_until(edit shift, 4, 0)
  shift.follow(:jam(:capper))
  shift.follow(:send_mechanic(:capper))
  run_until(edit shift, 5, 0)
  expect rows(shift)
    == [(:no_jams(:capper), 430, 44), (:sent_at_once, 0, 0), (:mechanic_at_each, 0, 2)]
}

type Wait = Int where 0 <= it <= 150

// All that the page shows of a shift. Jams have other numbers after an undo, but none is shown.
fn expect_same_view(shift: Shift, twin: Shift) {
  (line, other) = (shift.line, twin.line)
  expect (line.fed, line.packed, losses.ranked(line))
    == (other.fed, other.packed, losses.ranked(other))
  expect line.conveyors.map(belt => belt.bottles) == other.conveyors.map(belt => belt.bottles)
  expect shift.mechanic == twin.mechanic and log_of(shift) == log_of(twin)
  expect shift.lamps.map(lamp => lamp.state) == twin.lamps.map(lamp => lamp.state)
  expect shift.past_states == twin.past_states and shift.past_culprits == twin.past_culprits
  expect Station.all.all(station => shift.can_undo(station) == twin.can_undo(station))
}

fn log_of(shift: Shift) -> List<Text> {
  shift.log.stoppages.map(stoppage => {
    (jam, line) = (stoppage.jam, shift.line)
    verdict = outcome(line, stoppage).name
    "{jam.station.name} {stoppage.began} {line.downtime(jam)} {line.charged(jam)} {verdict}"
  })
}

test "jams that are undone before any time passes change nothing, in the shift or its replays" (
  play: [(Order, Wait); 12],
) {
  set_time_limit(120s)
  var shift = Scenario.challenge.open(), twin = Scenario.challenge.open()
  for (order, wait) in play {
    // The order is given between each jam and its undo, unless it's about that machine's jam.
    undone_at_once = Station.all.filter(station => {
      shift.line.machine(station).jam is none
        and order != :jam(station)
        and order != :undo_jam(station)
    })

    for station in undone_at_once { shift.follow(:jam(station)) }
    shift.follow(order)
    twin.follow(order)
    for station in undone_at_once { shift.follow(:undo_jam(station)) }
    expect_same_view(shift, twin)
    for _ in 0..wait {
      shift.tick()
      twin.tick()
    }
  }

  expect_same_view(shift, twin)
  expect rows(shift) == rows(twin)
}

test "the rows for jams are those that the log calls for, whatever was undone" (
  presses: [(Station, Wait); 12],
) {
  set_time_limit(120s)
  var shift = Scenario.challenge.open()
  for (station, wait) in presses {
    shift.follow(if shift.can_undo(station) { :undo_jam(station) } else { :jam(station) })
    for _ in 0..wait { shift.tick() }
  }

  var called_for = Set.of(shift.log.stoppages.map(stoppage => Fix.no_jams(stoppage.jam.station)))
  if not shift.log.stoppages.is_empty() {
    called_for.add(:sent_at_once)
    called_for.add(:mechanic_at_each)
  }

  expect Set.of(rows(shift).map(row => row.0)) == called_for
}
