import ./forecast { lesser_slack }
import ./plant { Station }

test "par can be beaten by someone who looks every two seconds for the jam with least slack" {
  var shift = Scenario.challenge.open()
  for tick in 0..length {
    shift.tick()
    is_nearly_done =
      shift.mechanic.is_mending(shift.line) and shift.mechanic.work_left(shift.mechanic.post) < 40
    if tick % 20 != 0 or is_nearly_done { continue }
    jammed = Station.all.filter(station => shift.line.machine(station).jam is not none)
    urgent =
      jammed.min_by(station => lesser_slack(shift.line, station) else length) else Station.filler
    shift.follow(:send_mechanic(urgent))
  }

  expect losses.total(shift.line) < par - 100
}

expect par == 665
