const rinser_jam = Cause { station: :rinser, jam: 1 }
const packer_jam = Cause { station: :packer, jam: 2 }
const slow_labeler = Cause { station: :labeler }

// A capper that has just finished a bottle, and is about to hand it on.
fn finished_capper() -> Machine {
  var capper = Machine(:capper, :brisk)
  for _ in 0..8 { _ = capper.run(none, none) }
  capper
}

test "a machine that never waits takes its speed in bottles each minute" (speed: Speed) {
  var packer = Machine(:packer, speed), taken = 0
  for _ in 0..600 {
    if packer.run(none, none).took { taken += 1 }
  }

  expect taken == speed.per_minute()
}

test "a blocked machine keeps its bottle, and passes the blame upstream" {
  var capper = finished_capper()
  expect capper.run(none, packer_jam) == Exchange {}
  expect capper.held() == 1 and capper.hold_up() == packer_jam
}

test "a starved machine still hands on the bottle that it finished" {
  var capper = finished_capper()
  expect capper.run(rinser_jam, none) == Exchange { gave: :good }
  expect capper.held() == 0 and capper.activity == :starved(rinser_jam)
}

test "a jam bites when the bottle in hand is finished" {
  var capper = Machine(:capper, :brisk)
  _ = capper.run(none, none)
  capper.set_jam(3)
  for _ in 0..7 { _ = capper.run(none, none) }
  expect not capper.is_broken()
  expect capper.run(none, none) == Exchange {}
  expect capper.is_broken() and capper.hold_up() == Cause { station: :capper, jam: 3 }
}

test "a jam isn't blamed while its machine would be blocked anyway" {
  var capper = finished_capper()
  capper.set_jam(3)
  _ = capper.run(none, packer_jam)
  expect capper.is_broken() and capper.hold_up() == packer_jam
}

test "a jam downstream isn't blamed while a slow supply would starve the machine anyway" {
  var capper = finished_capper()
  _ = capper.run(Cause { station: :filler }, packer_jam)
  expect capper.held() == 1 and capper.activity == :starved(Cause { station: :filler })
}

test "a machine that's held to a slower one's pace blames it until it's given its own back" {
  var capper = finished_capper()
  _ = capper.run(none, slow_labeler)
  for _ in 0..8 {
    _ = capper.run(none, none)
    expect capper.hold_up() == slow_labeler
  }

  _ = capper.run(none, none)
  expect capper.hold_up() == slow_labeler
  capper.set_own_pace()
  expect capper.hold_up() == Cause { station: :capper }
}

test "flat out, every machine but the rinser spoils seven bottles in a hundred" (station: Station) {
  var machine = Machine(station, :racing)
  for _ in 0..=500 { _ = machine.run(none, none) }
  expect machine.rejected == if station == :rinser { 0 } else { 7 }
}
