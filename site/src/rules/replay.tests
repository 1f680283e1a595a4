// Replays of generated shifts, against the shifts themselves and against a slow model.
import ./challenge
import ./losses
import ./plant { Speed }
import ./scenario { Scenario }
import ./shift { Order, Shift, outcome }

type Wait = Int where 0 <= it <= 200
type Play = [(Order, Wait); 14]

// The machines' speeds and jams as a tick began. The model goes by these, and not by the journal.
data Frame { speeds: List<Speed>, jams: List<Int?> }

fn film(has_breakdowns: Bool, play: Play) -> (Shift, List<Frame>) {
  var shift = Shift(4), frames = List<Frame>()
  shift.follow(:allow_breakdowns(has_breakdowns))
  for (order, wait) in play {
    shift.follow(order)
    for _ in 0..wait {
      speeds = shift.line.machines.map(machine => machine.speed)
      frames.push(Frame { speeds, jams: shift.line.machines.map(machine => machine.jam) })
      shift.tick()
    }
  }

  (shift, frames)
}

fn expect_same_books(line: Line, other: Line) {
  expect (line.fed, line.packed, line.rejected()) == (other.fed, other.packed, other.rejected())
  expect line.charges == other.charges and line.downtimes == other.downtimes
  expect losses.total(line) == losses.total(other)
}

test "a replay with no fix is the shift itself" (has_breakdowns: Bool, play: Play) {
  set_time_limit(120s)
  (shift, _) = film(has_breakdowns, play)
  expect_same_books(replay(shift.journal, shift.line.ticks(), []), shift.line)
}

// It has mechanics of its own, who take 2.5 s from one machine to the next.
fn model(frames: [Frame], fixes: [Fix]) -> Line {
  (is_prompt, is_everywhere) = (fixes.has(:sent_at_once), fixes.has(:mechanic_at_each))
  var line = Line(), struck = 0, waiting = List<Station>(), position = 25, work = [0; 5]
  for frame in frames {
    for at, station in Station.all {
      usual = if station == :filler { Speed.rated } else { Speed.brisk }
      line.set_speed(
        station,
        if fixes.has(:usual_speed(station)) { usual } else { frame.speeds[at] },
      )
      is_old_jam_there = frame.jams[at] is some(number) and number <= struck
      if not (is_prompt or is_everywhere or is_old_jam_there) { line.mend(station) }
    }

    while frame.jams.find(some(struck + 1)) is some(at) {
      struck += 1
      station = Station.all[at]
      if not fixes.has(:no_jams(station)) and line.jam(station) is not none {
        waiting.push(station)
      }
    }

    line.tick()
    var attended = List<Station>()
    if is_everywhere {
      attended = waiting
    } else if is_prompt and waiting.first() is some(oldest) {
      if position == Int(oldest) * 25 { attended = [oldest] }
      position += (Int(oldest) * 25 - position).clamp(-1, 1)
    }

    for station in attended {
      if line.machine(station).is_broken() { work[Int(station)] += 1 }
      if work[Int(station)] < station.repair_seconds * 10 { continue }
      work[Int(station)] = 0
      line.mend(station)
      waiting.retain(other => other != station)
    }
  }

  line
}

test "a replay with any fixes agrees with the model" (
  has_breakdowns: Bool,
  play: Play,
  drawn: [Fix; 3],
) {
  set_time_limit(120s)
  (shift, frames) = film(has_breakdowns, play)
  choices: List<List<Fix>> = [
    [drawn[0]],
    [drawn[0], drawn[1], drawn[2]],
    [:sent_at_once, drawn[1]],
    [:mechanic_at_each],
  ]
  for fixes in choices {
    expect_same_books(replay(shift.journal, frames.size, fixes), model(frames, fixes))
  }
}

test "sending the mechanic at once changes nothing in a shift that was played as par is" {
  var shift = Scenario.challenge.open()
  for _ in 0..challenge.length {
    shift.tick()
    oldest = shift.stoppages.first_where(stoppage => outcome(shift.line, stoppage) == :ongoing)
    if oldest?.jam.station is some(station) { shift.follow(:send_mechanic(station)) }
  }

  expect losses.total(shift.line) == challenge.par
  expect_same_books(replay(shift.journal, challenge.length, [:sent_at_once]), shift.line)
}
