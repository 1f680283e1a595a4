// Worked cases of which jams a bottleneck covers, and what it's charged for them.
import ./helpers { run, run_until }
import ./jam_log { Outcome, outcome }
import ./losses
import ./plant { Cause, Speed, ticks_per_second }
import ./scenario { Scenario }
import ./shift { Shift }

// Jams a machine, and sends the mechanic there after `delay` seconds.
fn jam_and_send(edit shift: Shift, station: Station, delay: Int = 0) -> Cause {
  shift.follow(:jam(station))
  run(edit shift, delay)
  shift.follow(:send_mechanic(station))
  Cause { station, jam: shift.line.jam_count }
}

fn too_slow(shift: Shift, station: Station) -> Int { shift.line.charged(Cause { station }) }

test "the slow labeler covers a short jam in any machine before it" {
  (station, delay, verdict) =
    each((Station.capper, 0, Outcome.absorbed), (:filler, 0, :hidden), (:rinser, 30, :absorbed))
  var shift = Scenario.slow_machine.open()
  jam = jam_and_send(edit shift, station, delay)
  run_until(edit shift, 4, 50)
  expect (shift.line.charged(jam), too_slow(shift, :labeler), shift.line.packed) == (0, 628, 178)
  expect outcome(shift.line, shift.log.stoppages[0]) == verdict
}

test "a capper's jam pays once the slow labeler is down to four bottles" {
  var shift = Scenario.slow_machine.open()
  shift.follow(:jam(:capper))
  jam = shift.log.stoppages[0].jam
  run(edit shift, 1)
  for _ in 0..39 * ticks_per_second {
    shift.tick()
    has_spare = shift.line.conveyors[2].bottles.size >= 5
    expect shift.blamed() == if has_spare { Cause { station: :labeler } } else { jam }
  }

  shift.follow(:send_mechanic(:capper))
  run_until(edit shift, 4, 50)
  expect (shift.line.charged(jam), shift.line.idle, shift.line.packed) == (272, 800, 161)
}

test "the slow labeler covers neither its own jam, nor one after it" {
  (station, delay, cost) = each((Station.labeler, 0, 162), (:packer, 40, 377))
  var shift = Scenario.slow_machine.open()
  jam = jam_and_send(edit shift, station, delay)
  run_until(edit shift, 4, 50)
  expect shift.line.charged(jam) == cost
}

test "a machine that's no slower than the filler covers nothing" {
  var shift = Scenario.slow_machine.open()
  shift.follow(:set_speed(:filler, :slow))
  jam = jam_and_send(edit shift, :capper)
  run_until(edit shift, 4, 50)
  expect shift.line.charged(jam) == 97
}

test "of two machines that are equally slow, only the first covers a jam" {
  (station, cost) = each((Station.packer, 0), (:capper, 97))
  var shift = Scenario.slow_machine.open()
  shift.follow(:set_speed(station, :slow))
  jam = jam_and_send(edit shift, :capper)
  run(edit shift, 11)
  expect shift.line.charged(jam) == cost and too_slow(shift, :packer) == 0
}

test "a slow rinser covers the filler's jam while it has room for its bottles" {
  var shift = Scenario.clean_line.open()
  shift.follow(:set_speed(:rinser, :slow))
  run_until(edit shift, 3, 0)
  jam = jam_and_send(edit shift, :filler)
  run_until(edit shift, 5, 0)
  expect (shift.line.charged(jam), too_slow(shift, :rinser)) == (0, 740)
}

test "a machine that has only just been turned down covers little or none of the filler's jam" {
  (station, speed, cost) =
    each((Station.rinser, Speed.slow, 60), (:labeler, :easy, 56), (:labeler, :brisk, 60))
  var shift = Scenario.clean_line.open()
  shift.follow(:set_speed(station, speed))
  jam = jam_and_send(edit shift, :filler)
  run_until(edit shift, 5, 0)
  expect shift.line.charged(jam) == cost
}

// These two shifts are the same until the repair, so a charge that's never moved can't suit both.
test "a covered jam stays free, whether or not the filler catches up" {
  (labeler_speed, ticks_behind, packed) =
    each((Speed.slow, 0, (178, 178)), (:brisk, 62, (246, 249)))
  var shift = Scenario.slow_machine.open(), spared = Scenario.slow_machine.open()
  jam = jam_and_send(edit shift, :capper)
  run(edit shift, 11)
  run(edit spared, 11)
  expect not shift.line.may_yet_charge(jam) and shift.line.charged(jam) == 0

  shift.follow(:set_speed(:labeler, labeler_speed))
  spared.follow(:set_speed(:labeler, labeler_speed))
  run(edit shift, 149)
  run(edit spared, 149)
  expect shift.line.idle - spared.line.idle == ticks_behind
  expect (shift.line.packed, spared.line.packed) == packed
  expect shift.line.charged(jam) == 0 and outcome(shift.line, shift.log.stoppages[0]) == :absorbed
}

test "jams that never leave a slow machine short of work don't put the wrong machine first" {
  var shift = Scenario.slow_machine.open(), spared = Scenario.slow_machine.open()
  shift.follow(:send_mechanic(:capper))
  for _ in 0..20 {
    shift.follow(:jam(:capper))
    run(edit shift, 30)
  }

  run(edit spared, 600)
  expect (shift.line.packed, spared.line.packed) == (469, 469)
  chart =
    losses.ranked(shift.line).map(loss => (loss.source.station, loss.source.kind, loss.tenths))
  expect chart[0] == (:labeler, :pace, 2048)
  expect shift.log.stoppages.size == 20 and chart.all(row => row.1 != :jams)
}

// README.md quotes these figures.
test "a slow machine is charged for the slack that an absorbed jam used up" {
  var spared = Scenario.clean_line.open()
  spared.follow(:set_speed(:packer, :easy))
  spared.follow(:send_mechanic(:packer))
  var shift = copy spared
  shift.follow(:jam(:packer))
  run(edit shift, 570)
  run(edit spared, 570)
  expect outcome(shift.line, shift.log.stoppages[0]) == :absorbed
  expect (shift.line.packed, spared.line.packed) == (466, 484)

  pace = Cause { station: :packer }
  expect shift.line.charged(pace) - spared.line.charged(pace) == 193
}
