const pace = Cause { station: :rinser }
const jam = Cause { station: :rinser, jam: 1 }

test "a bottle takes six seconds to cross" {
  var conveyor = Conveyor.empty(pace)
  conveyor.load()
  for _ in 0..59 { conveyor.advance(pace) }
  expect not conveyor.has_bottle_ready()
  conveyor.advance(pace)
  expect conveyor.shortage() is none
}

test "bottles queue side by side at the far end" {
  var conveyor = Conveyor.empty(pace)
  for tick in 0..100 {
    if tick is 0 | 10 | 20 { conveyor.load() }
    conveyor.advance(pace)
  }

  expect conveyor.bottles.map(bottle => bottle.position) == [60, 57, 54]
  expect conveyor.bottles.all(bottle => not bottle.has_moved)
}

test "the whole queue moves up when its first bottle is taken" {
  var conveyor = Conveyor.full(pace)
  expect conveyor.is_full()
  conveyor.unload()
  for _ in 0..3 { conveyor.advance(pace) }
  expect conveyor.has_bottle_ready() and not conveyor.is_full()
  expect conveyor.bottles.last()?.position == 6
}

test "a gap brings its cause to the far end as slowly as a bottle would come" {
  var conveyor = Conveyor.empty(pace)
  conveyor.advance(jam)
  for _ in 0..59 {
    expect conveyor.shortage() == pace
    conveyor.advance(pace)
  }

  expect conveyor.shortage() == jam
}
