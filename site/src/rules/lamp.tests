import ./helpers { run, shift_after }
import ./shift { Order, Shift }

// Gives an order to a running line, and returns each different row of lamps that then shows in the
// ten seconds after `seconds`.
fn lamps_after(order: Order, seconds: Int) -> List<List<State>> {
  var shift = shift_after(30), seen = List<List<State>>()
  shift.follow(order)
  run(edit shift, seconds)
  for _ in 0..100 {
    shift.tick()
    row = shift.lamps.map(lamp => lamp.state)
    if not seen.has(row) { seen.push(row) }
  }

  seen
}

test "machines that keep up with the filler show as running, without a flicker" {
  expect lamps_after(:set_speed(:packer, :racing), 5)
    == [[:running, :running, :running, :running, :running]]
}

test "a jam blocks the machines before it, and starves those after it" {
  expect lamps_after(:jam(:capper), 20) == [[:blocked, :blocked, :broken, :starved, :starved]]
}

test "a slow machine runs, and holds the others steadily blocked or starved" {
  speed = each(Speed.crawl, :slow)
  expect lamps_after(:set_speed(:labeler, speed), 100)
    == [[:blocked, :blocked, :blocked, :running, :starved]]
}

test "the lamps go back to running once a slow machine is sped up" {
  var shift = Shift(1)
  shift.follow(:set_speed(:rinser, :crawl))
  for _ in 0..600 { shift.tick() }
  expect shift.lamps[1].state == :starved
  shift.follow(:set_speed(:rinser, :brisk))
  for _ in 0..400 { shift.tick() }
  expect shift.lamps.all(lamp => lamp.state == :running)
}
