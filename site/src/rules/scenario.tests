// Each scenario has to do what its brief says.
import ./helpers { run }
import ./plant { Cause, Speed, Station }

test "on the bad morning, the packer's jam reaches the filler within ten seconds" {
  var shift = Scenario.bad_morning.open()
  expect shift.line.machine(:packer).is_broken() and shift.blamed() is none
  run(edit shift, 10)
  expect shift.blamed()?.station == :packer
}

test "the late gap only stops the filler once the rinser has been mended" {
  var shift = Scenario.late_gap.open()
  while shift.line.machine(:rinser).jam is not none { shift.tick() }
  expect shift.line.idle == 0
  run(edit shift, 10)

  // It was down for 18.5 s, of which the conveyor absorbs 14.
  expect shift.line.charged(shift.log.stoppages[0].jam) == 45
}

test "when nothing's broken, only the labeler's speed is worth changing" (station: Station) {
  var shift = Scenario.slow_machine.open()
  expect shift.log.stoppages.is_empty() and shift.blamed() == Cause { station: :labeler }
  shift.follow(:set_speed(station, Speed.fast))
  run(edit shift, 5)
  before = shift.line.idle
  run(edit shift, 30)
  expect (shift.line.idle == before) == (station == :labeler)
}

test "two jams cost nothing only if the later, nearer one is mended first" {
  (route, is_free) = each(([Station.capper, :packer], true), ([Station.packer, :capper], false))
  var shift = Scenario.two_jams.open()
  for station in route {
    shift.follow(:send_mechanic(station))
    while shift.line.machine(station).jam is not none { shift.tick() }
  }

  run(edit shift, 30)
  expect (shift.line.idle == 0) == is_free
}

test "a jam that a scenario opens with can't be undone" {
  var shift = each(Scenario.bad_morning, :late_gap, :two_jams).open()
  jams = shift.line.machines.map(machine => machine.jam)
  expect jams.any(jam => jam is not none)
  for station in Station.all { shift.follow(:undo_jam(station)) }
  expect shift.line.machines.map(machine => machine.jam) == jams
}
