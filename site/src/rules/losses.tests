import ./helpers { run }

fn rows(line: Line) -> List<(Station, Kind, Int)> {
  ranked(line).map(loss => (loss.source.station, loss.source.kind, loss.tenths))
}

expect ranked(Line()).is_empty()

test "a machine's jams are added together, and ranked against its other losses" {
  var line = Line()
  for seconds in [3, 4] {
    _ = line.jam(:filler)
    run(edit line, seconds)
    line.mend(:filler)
  }

  // Each bottle now takes half a second too long, and 19 have left the filler after 30 seconds.
  line.set_speed(:filler, :slow)
  run(edit line, 30)
  expect rows(line) == [(:filler, :pace, 95), (:filler, :jams, 70)]
}

test "a reject is a whole bottle, charged to the machine that spoiled it" {
  var line = Line()
  line.set_speed(:labeler, :racing)
  run(edit line, 60)

  // It has labeled 46 bottles, and spoils 7 in 100.
  expect rows(line) == [(:labeler, :rejects, 30)]
}
