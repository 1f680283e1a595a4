// Overlapping troubles, judged from outside by mending jams in a copy of the line. The claims say
// who is charged in terms of queues. These ask whether that's who is really stopping the filler.
import ./helpers { with_only }
import ./plant { Speed, Station }

type Second = Int where 0 <= it < 60

// A machine jams at `jams_at`, for `lasts` seconds, and changes speed at `changes_at`.
data Trouble { speed: Speed, jams_at: Second, lasts: Second, changes_at: Second, new_speed: Speed }

fn make_trouble(edit line: Line, troubles: [Trouble; 5], tick: Int) {
  for at, station in Station.all {
    trouble = troubles[at]
    if tick == 0 { line.set_speed(station, trouble.speed) }
    if tick == trouble.jams_at * 10 { _ = line.jam(station) }
    if tick == (trouble.jams_at + trouble.lasts) * 10 { line.mend(station) }
    if tick == trouble.changes_at * 10 { line.set_speed(station, trouble.new_speed) }
  }
}

fn would_work_with_only(line: Line, kept: Cause) -> Bool {
  var next = with_only(line, kept)
  next.tick()
  next.worked > line.worked
}

// Runs two minutes of trouble twice, so that the second starts on the conveyors that the first
// left.
fn expect_fair_blame(troubles: [Trouble; 5]) -> Line {
  var line = Line()
  for tick in 0..2400 {
    make_trouble(edit line, troubles, tick % 1200)
    before = copy line
    line.tick()
    cause = line.stopped_by() else continue

    // It's charged, unless it's a jam and a machine that's slower than the filler pays instead.
    culprit = line.culprit() else panic("an idle tick is charged")
    is_slow = line.machine(culprit.station).speed.cycle > line.machine(:filler).speed.cycle
    expect culprit == cause or (cause.is_jam() and not culprit.is_jam() and is_slow)

    // Mending every other jam wouldn't have helped.
    expect not would_work_with_only(before, cause)

    // Mending this one too would have, unless the filler had nothing to fill.
    if cause.is_jam() and before.conveyors[0].has_bottle_ready() {
      expect would_work_with_only(before, Cause { station: cause.station })
    }
  }

  line
}

test "whatever overlaps, what's charged or covered would have stopped the filler by itself" (
  troubles: [Trouble; 5],
) {
  set_time_limit(120s)
  _ = expect_fair_blame(troubles)
}

test "five jams at once are charged fairly, in whichever order they're mended" {
  var left = List<Second>(), lasts = List<Second>()
  left.extend([43, 47, 51, 55, 59])
  while not left.is_empty() { lasts.push(left.remove(each(0..left.size))) }
  var troubles =
    [Trouble { speed: :brisk, jams_at: 30, lasts: 0, changes_at: 0, new_speed: :brisk }; 5]
  for at in 0..5 { troubles[at].lasts = lasts[at] }
  line = expect_fair_blame(troubles)
  expect line.idle > 0 and line.charges.all((cause, _) => cause.is_jam())
}
