fn running_line() -> Line {
  var line = Line()
  for _ in 0..300 { line.tick() }
  line
}

// Each conveyor gives 14 s, and the labeler and the packer each have a bottle to finish first.
test "the further a jam is from the filler, the longer it takes to be felt" {
  line = running_line()
  expect Station.all.filter_map(station => ticks_of_grace(line, station)) == [140, 0, 140, 290, 430]
}

test "a forecast ignores the other jams, but not the room that they've used up" {
  var line = running_line()
  _ = line.jam(:capper)
  expect ticks_of_grace(line, :packer) == 430
  for _ in 0..100 { line.tick() }
  expect ticks_of_grace(line, :capper) == 40
}

test "beside a slow machine, a jam is free if it's mended within its slack, and not a tick later" {
  station = each(Station.rinser, :filler, :capper)
  var line = Line()
  line.set_speed(:labeler, :slow)
  for _ in 0..1300 + each(0..15) { line.tick() }
  jam = line.jam(station) else panic("it wasn't jammed")
  grace = ticks_of_grace(line, station) else panic("the labeler runs short within two minutes")

  // Even after the capper, it has over 15 bottles to spare, which take 1.5 s each.
  expect grace >= 225
  ticks_late = each(0, 1)
  for _ in 0..grace + ticks_late { line.tick() }
  line.mend(station)
  while line.may_yet_charge(jam) { line.tick() }
  expect line.charged(jam) == ticks_late
}
