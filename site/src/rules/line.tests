import ./helpers { line_after, run }

// Jams a machine for a while, and mends it.
fn stop(edit line: Line, station: Station, seconds: Int) -> Cause {
  jam = line.jam(station) else panic("it was already jammed")
  run(edit line, seconds)
  line.mend(station)
  jam
}

// A reject makes room for one more bottle, so this has to be a minute without any.
fn charged_in_a_minute(edit line: Line, slow: Station) -> Int {
  (charged, rejected) = (line.charged(Cause { station: slow }), line.rejected())
  run(edit line, 60)
  expect line.rejected() == rejected
  line.charged(Cause { station: slow }) - charged
}

test "a healthy line loses no time" {
  line = line_after(60)
  expect line.idle == 0

  // The first bottle takes 1 s to fill, 18 s on three belts and 2.4 s in three machines.
  expect line.packed == 39
}

test "a jam in the filler costs every second that it lasts" {
  var line = line_after(60)
  jam = stop(edit line, :filler, 9)
  run(edit line, 60)
  expect line.charged(jam) == 90 and line.idle == 90
}

// A conveyor holds 20 bottles, of which 6 are moving anyway, so each absorbs 14 seconds.
test "a minute's jam costs what the conveyors on the way to the filler can't absorb" {
  (station, conveyors) = each((Station.rinser, 1), (:capper, 1), (:labeler, 2), (:packer, 3))
  var line = line_after(60)
  jam = stop(edit line, station, 60)
  run(edit line, 120)
  expect line.idle == line.charged(jam)

  // The bottles that are in the machines can be up to a second from finished.
  expect (line.charged(jam) - (600 - conveyors * 140)).abs() <= 10
}

test "a jam that the conveyors absorb is charged nothing" {
  (station, seconds) = each((Station.rinser, 13), (:capper, 13), (:labeler, 27), (:packer, 41))
  var line = line_after(60)
  _ = stop(edit line, station, seconds)
  run(edit line, 120)
  expect line.idle == 0
}

test "a gap that reaches the filler after the repair is still charged to the jam" {
  var line = line_after(60)
  jam = stop(edit line, :rinser, 18)
  expect line.idle == 0
  run(edit line, 3)
  expect line.machines.all(machine => machine.jam is none) and line.culprit() == jam
}

test "two jams that make one gap are each charged their own part of it" {
  var line = line_after(60)
  first = stop(edit line, :rinser, 30)
  second = stop(edit line, :rinser, 8)
  run(edit line, 60)
  expect line.charged(second) == 80 and line.charged(first) == line.idle - 80
}

test "a jam in a machine that's blocked anyway is charged nothing" {
  var line = line_after(60)
  packer_jam = line.jam(:packer) else panic("it wasn't jammed")
  run(edit line, 50)
  _ = stop(edit line, each(Station.filler, :capper, :labeler), 30)
  line.mend(:packer)
  run(edit line, 60)
  expect line.charges.keys() == [packer_jam]
}

test "a jam in the rinser as the shift starts doesn't make it look slow" {
  var line = Line()
  jam = stop(edit line, :rinser, 20)
  run(edit line, 30)
  expect line.charges.keys() == [jam]
}

test "the blame moves to the nearer jam once the further one is mended" {
  var line = line_after(60)
  _ = line.jam(:packer)
  run(edit line, 50)
  capper_jam = line.jam(:capper)
  line.mend(:packer)
  line.tick()
  expect line.culprit() == capper_jam
}

test "a slow machine is charged the difference in speed" {
  station = each(Station.rinser, :capper, :labeler, :packer)
  var line = line_after(60)
  line.set_speed(station, :slow)
  run(edit line, 150)
  expect charged_in_a_minute(edit line, station) == 200
  expect line.charges.keys() == [Cause { station }]
}

test "of two slow machines, the slower one is charged it all" {
  (slow, slower) = each((Station.capper, Station.packer), (:packer, :capper), (:rinser, :labeler))
  var line = line_after(60)
  line.set_speed(slow, :easy)
  line.set_speed(slower, :crawl)
  run(edit line, 200)
  expect charged_in_a_minute(edit line, slower) == 300
}

// The causes that the filler stands idle for in the next few minutes.
fn culprits(edit line: Line, minutes: Int) -> List<Cause> {
  before = copy line
  run(edit line, minutes * 60)
  line.charges.keys().filter(cause => line.charged(cause) != before.charged(cause))
}

// Rejects can leave one machine only three bottles a minute ahead of another, with 60 to make up.
const minutes_to_settle = 20

test "the room that a reject makes doesn't move the blame to the faster of two slow machines" {
  var line = Line()
  run(edit line, 30)
  line.set_speed(:capper, :easy)
  line.set_speed(:labeler, :fast)
  line.set_speed(:packer, :slow)
  run(edit line, minutes_to_settle * 60 - 30)
  before = line.idle
  expect culprits(edit line, 10) == [Cause { station: :packer }]
  expect line.idle - before == 1860
}

test "of any two slow machines, the slower is charged it all, even while the rest race" {
  slow = each(Station.rinser, :capper, :labeler, :packer)
  slower = each(Station.rinser, :capper, :labeler, :packer)
  speeds = each((Speed.easy, Speed.slow), (:easy, :crawl), (:slow, :crawl))
  if slow == slower { return }
  var line = line_after(60)
  for station in Station.all { line.set_speed(station, :racing) }
  line.set_speed(slow, speeds.0)
  line.set_speed(slower, speeds.1)
  run(edit line, minutes_to_settle * 60)
  expect culprits(edit line, 2) == [Cause { station: slower }]
}

test "whatever has happened, a line that has settled only charges its slowest machine" (
  orders: List<Order>,
  speeds: [Speed; 5],
) {
  set_time_limit(120s)
  var line = Line()
  for order in orders { follow(edit line, order) }
  for at, station in Station.all {
    line.mend(station)
    line.set_speed(station, speeds[at])
  }

  run(edit line, minutes_to_settle * 60)
  for cause in culprits(edit line, 5) {
    pace = line.machine(cause.station).speed.per_minute()
    expect not cause.is_jam() and line.machines.all(other => pace <= other.speed.per_minute())
  }
}

test "a slow machine stops being charged for another's waits when it's sped up, or runs dry" {
  var line = line_after(60)
  line.set_speed(:capper, :easy)
  line.set_speed(:labeler, :slow)
  run(edit line, 300)
  expect culprits(edit line, 1) == [Cause { station: :labeler }]
  if each(true, false) { line.set_speed(:labeler, :easy) } else { _ = stop(edit line, :capper, 60) }
  run(edit line, 3)
  expect culprits(edit line, 1) == [Cause { station: :capper }]
}

test "a slow machine that's sped up while it's jammed isn't charged for being slow" {
  var line = line_after(60)
  line.set_speed(:capper, :slow)
  line.set_speed(:packer, :crawl)
  run(edit line, 400)

  // This makes room after the capper, without letting the packer run dry.
  _ = stop(edit line, :capper, 60)
  jam = line.jam(:packer) else panic("it was already jammed")
  line.set_speed(:packer, :racing)
  expect culprits(edit line, 2) == [Cause { station: :capper }, jam]
}

test "a machine that keeps up isn't called slow when the one before it is turned down" {
  var line = line_after(60)
  line.set_speed(:capper, :racing)
  line.set_speed(:labeler, :rated)
  jam = stop(edit line, :labeler, 40)
  for _ in 0..each(0..10) { line.tick() }
  line.set_speed(:capper, :crawl)
  run(edit line, 10)
  expect line.charges.keys() == [jam, Cause { station: :capper }]
}

test "a filler that's turned down is never idle, but loses output" {
  var line = Line()
  line.set_speed(:filler, :crawl)
  run(edit line, 61)
  expect line.idle == 0 and line.turned_down == 300
}

test "the filler can't be run past its rating" {
  var line = Line()
  line.set_speed(:filler, :brisk)
  expect line.machine(:filler).speed == :rated
}

test "a machine has one jam at a time" {
  var line = Line()
  expect line.jam(:capper) == Cause { station: :capper, jam: 1 }
  expect line.jam(:capper) is none
}

type Seconds = Int where 0 <= it <= 60
type Order = set_speed(Station, Speed) | jam(Station) | mend(Station) | wait(Seconds)

fn follow(edit line: Line, order: Order) {
  match order {
    :set_speed(station, speed) => line.set_speed(station, speed)
    :jam(station) => _ = line.jam(station)
    :mend(station) => line.mend(station)
    :wait(seconds) => run(edit line, seconds)
  }
}

// These next tests judge the blame from outside, by a twin of the line that's spared the jam.
test "a lone jam is charged exactly what the line would have made without it" (
  station: Station,
  seconds: Seconds,
  head_start: u8,
) {
  var line = line_after(60)
  for _ in 0..head_start { line.tick() }
  var twin = copy line
  jam = stop(edit line, station, seconds)
  run(edit line, 30)
  run(edit twin, seconds + 30)
  expect line.charged(jam) == ticks_filling(twin) - ticks_filling(line)
}

fn ticks_filling(line: Line) -> Int { line.filled * 10 + line.machine(:filler).progress }

test "at any speeds, a jam that the filler never feels is charged nothing" (
  speeds: [Speed; 5],
  station: Station,
  seconds: Seconds,
) {
  var line = Line()
  for at, other in Station.all { line.set_speed(other, speeds[at]) }
  run(edit line, 40)
  var twin = copy line
  jam = line.jam(station) else panic("it wasn't jammed")
  for tick in 0..900 {
    if tick == seconds * 10 { line.mend(station) }
    line.tick()
    twin.tick()
    if line.idle != twin.idle { return }
    expect line.charged(jam) == 0
  }
}

test "when the filler catches up after a short jam, the slow machine is charged it all" {
  slow = each(Station.rinser, :capper, :labeler, :packer)
  station = each(Station.all)
  if station == slow { return }
  var line = line_after(60)
  line.set_speed(slow, each(Speed.crawl, :slow, :easy))
  run(edit line, 400)
  var twin = copy line
  jam = stop(edit line, station, 10)
  run(edit line, 200)
  run(edit twin, 210)
  expect line.idle == twin.idle and line.packed == twin.packed

  pace = Cause { station: slow }
  expect line.charged(pace) == twin.charged(pace) and line.charged(jam) == 0
}

// The slow machine sets the output, so the time that it loses is what a jam really costs. The
// charge goes by whole bottles, and leaves out those that are in the machines, so it isn't exact.
test "beside a slow machine, a lone jam is charged the time that it cost that machine, within 3 s" (
  seconds: Seconds,
  head_start: u8,
) {
  set_time_limit(120s)
  slow = each(Station.rinser, :capper, :labeler, :packer)
  var settled = line_after(60)
  settled.set_speed(slow, each(Speed.crawl, :slow, :easy))
  run(edit settled, 400)
  for _ in 0..head_start { settled.tick() }
  for station in Station.all {
    var line = copy settled, ticks_lost = 0
    jam = line.jam(station) else panic("it wasn't jammed")
    for tick in 0..(seconds + 30) * 10 {
      if tick == seconds * 10 { line.mend(station) }
      line.tick()
      if line.machine(slow).activity != :working { ticks_lost += 1 }
    }

    expect (line.charged(jam) - ticks_lost).abs() <= 30
  }
}

test "a machine that has always kept up with the filler is never called slow" (
  orders: List<Order>,
) {
  var line = Line(), slowed = Set<Station>()
  for order in orders {
    if order is :set_speed(station, speed) and speed.per_minute() < 60 { slowed.add(station) }
    follow(edit line, order)
  }

  expect line.charges.all((cause, _) => cause.is_jam() or slowed.has(cause.station))
}

test "whatever has happened, a line that's put right stops losing time" (orders: List<Order>) {
  var line = Line()
  for order in orders { follow(edit line, order) }
  for station in Station.all {
    line.mend(station)
    line.set_speed(station, :brisk)
  }

  run(edit line, 10)
  before = line.idle
  run(edit line, 60)
  expect line.idle == before
}
