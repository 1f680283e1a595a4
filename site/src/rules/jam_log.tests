import ./helpers { run_ticks, shift_after }
import ./plant { Station }

test "jamming a machine twice makes one stoppage" {
  var shift = shift_after(60)
  shift.follow(:jam(:capper))
  shift.follow(:jam(:capper))
  expect shift.log.stoppages
    == [Stoppage { jam: Cause { station: :capper, jam: 1 }, began: 600, free_downtime: 140 }]
}

test "a rinser's jam isn't judged until its gap has crossed the conveyor" {
  (delay, verdict) = each((0, Outcome.absorbed), (60, :costly))
  var shift = shift_after(60)
  shift.follow(:jam(:rinser))
  run_ticks(edit shift, delay)
  shift.follow(:send_mechanic(:rinser))
  expect outcome(shift.line, shift.log.stoppages[0]) == :ongoing
  run_ticks(edit shift, 110)
  expect outcome(shift.line, shift.log.stoppages[0]) == :closing_in
  run_ticks(edit shift, 60)
  expect outcome(shift.line, shift.log.stoppages[0]) == verdict
}

test "a jam that cost nothing is only called absorbed if the filler ran meanwhile" {
  (is_filler_jammed, verdict) = each((false, Outcome.absorbed), (true, Outcome.hidden))
  station = each(Station.rinser, :capper, :labeler, :packer)
  var shift = shift_after(60)
  shift.follow(:jam(station))
  shift.follow(:send_mechanic(station))
  if is_filler_jammed { shift.follow(:jam(:filler)) }
  run_ticks(edit shift, 300)
  expect outcome(shift.line, shift.log.stoppages[0]) == verdict
}

test "a gap that's too long isn't absorbed just because the filler is jammed as it arrives" {
  var shift = shift_after(60)
  shift.follow(:jam(:rinser))
  run_ticks(edit shift, 60)
  shift.follow(:send_mechanic(:rinser))
  run_ticks(edit shift, 110)
  expect outcome(shift.line, shift.log.stoppages[0]) == :closing_in
  shift.follow(:jam(:filler))
  run_ticks(edit shift, 60)
  expect outcome(shift.line, shift.log.stoppages[0]) == :hidden
}

test "turning the filler down lets the conveyors absorb a longer jam" {
  var shift = shift_after(60)
  shift.follow(:jam(:capper))
  shift.follow(:set_speed(:filler, :crawl))
  run_ticks(edit shift, 100)
  shift.follow(:send_mechanic(:capper))
  run_ticks(edit shift, 110)
  stoppage = shift.log.stoppages[0]
  expect shift.line.downtime(stoppage.jam) == 205 and outcome(shift.line, stoppage) == :absorbed
}
