fn running_line() -> Line {
  var line = Line()
  for _ in 0..300 { line.tick() }
  line
}

// Each conveyor gives 14 s, and the labeler and the packer each have a bottle to finish first.
test "the further a jam is from the filler, the longer it takes to be felt" {
  line = running_line()
  expect Station.all.filter_map(station => ticks_of_grace(line, station)) == [140, 0, 140, 290, 430]
}

test "a forecast ignores the other jams, but not the room that they've used up" {
  var line = running_line()
  _ = line.jam(:capper)
  expect ticks_of_grace(line, :packer) == 430
  for _ in 0..100 { line.tick() }
  expect ticks_of_grace(line, :capper) == 40
}
