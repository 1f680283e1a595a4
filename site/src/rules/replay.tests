// Replays of generated shifts, against the shifts themselves and against a slow model.
import ./challenge
import ./jam_log { Stoppage, outcome }
import ./losses
import ./plant { Speed }
import ./scenario { Scenario }
import ./shift { Order, Shift }

type Wait = Int where 0 <= it <= 200
type Play = [(Order, Wait); 14]

// The machines' speeds and jams as a tick began, and the jams that had been undone by then. The
// model goes by these, and not by the journal.
data Frame { speeds: List<Speed>, jams: List<Int?>, undone: List<Cause> }

fn film(has_breakdowns: Bool, play: [(Order, Wait)]) -> (Shift, List<Frame>) {
  var shift = Shift(4), frames = List<Frame>(), undone = List<Cause>()
  shift.follow(:allow_breakdowns(has_breakdowns))
  for (order, wait) in play {
    if order is :undo_jam(station) and shift.can_undo(station) {
      undone.push(Cause { station, jam: shift.line.machine(station).jam })
    }

    shift.follow(order)
    for _ in 0..wait {
      speeds = shift.line.machines.map(machine => machine.speed)
      frames.push(Frame { speeds, jams: shift.line.machines.map(machine => machine.jam), undone })
      shift.tick()
    }
  }

  (shift, frames)
}

fn expect_same_books(line: Line, other: Line) {
  expect (line.fed, line.packed, line.rejected()) == (other.fed, other.packed, other.rejected())
  expect line.charges == other.charges and line.downtimes == other.downtimes
  expect losses.total(line) == losses.total(other)
}

test "a replay with no fix is the shift itself" (has_breakdowns: Bool, play: Play) {
  set_time_limit(120s)
  (shift, _) = film(has_breakdowns, play)
  expect_same_books(replay(shift.journal, shift.line.ticks(), []), shift.line)
}

// A jam that came and went between two ticks is only among the undone.
fn station_of(frame: Frame, number: Int) -> Station? {
  if frame.jams.find(some(number)) is some(at) { return Station.all[at] }
  frame.undone.first_where(jam => jam.jam == number)?.station
}

// It has mechanics of its own, who take 2.5 s from one machine to the next, and only attend to the
// jams that are in the log at the end.
fn model(frames: [Frame], log: [Stoppage], fixes: [Fix]) -> Line {
  (is_prompt, is_everywhere) = (fixes.has(:sent_at_once), fixes.has(:mechanic_at_each))
  var line = Line(), struck = 0, waiting = List<Station>(), work = [0; 5]
  var post = Station.filler, position = 25

  // The shift's number for the jam that last struck each machine here.
  var numbers = [0; 5]
  for frame in frames {
    for at, station in Station.all {
      usual = if station == :filler { Speed.rated } else { Speed.brisk }
      line.set_speed(
        station,
        if fixes.has(:usual_speed(station)) { usual } else { frame.speeds[at] },
      )
      is_old_jam_there = frame.jams[at] is some(number) and number <= struck
      if not (is_prompt or is_everywhere or is_old_jam_there) { line.mend(station) }
      if frame.undone.has(Cause { station, jam: numbers[at] }) { line.mend(station) }
    }

    while station_of(frame, struck + 1) is some(station) {
      struck += 1
      if fixes.has(:no_jams(station)) or line.jam(station) is none { continue }
      numbers[Int(station)] = struck
      if frame.jams[Int(station)] != struck { line.mend(station) }
      if log.any(stoppage => stoppage.jam.jam == struck) { waiting.push(station) }
    }

    line.tick()
    var attended = List<Station>()
    if is_everywhere {
      attended = waiting
    } else if is_prompt {
      post = waiting.first() else post
      if position == Int(post) * 25 and waiting.has(post) { attended = [post] }
      position += (Int(post) * 25 - position).clamp(-1, 1)
    }

    for station in attended {
      if line.machine(station).is_broken() { work[Int(station)] += 1 }
      if work[Int(station)] < station.repair_seconds * 10 { continue }
      work[Int(station)] = 0
      line.mend(station)
      waiting.retain(other => other != station)
    }
  }

  line
}

test "a replay with any fixes agrees with the model" (
  has_breakdowns: Bool,
  play: Play,
  drawn: [Fix; 3],
) {
  set_time_limit(120s)
  (shift, frames) = film(has_breakdowns, play)
  choices: List<List<Fix>> = [
    [drawn[0]],
    [drawn[0], drawn[1], drawn[2]],
    [:sent_at_once, drawn[1]],
    [:mechanic_at_each],
  ]
  for fixes in choices {
    expect_same_books(
      replay(shift.journal, frames.size, fixes),
      model(frames, shift.log.stoppages, fixes),
    )
  }
}

// Drawn orders seldom undo a jam, and hardly ever one that the replay has dropped.
test "a replay of many undone jams agrees with the model" (waits: [Wait; 8]) {
  set_time_limit(120s)
  orders = [
    Order.jam(:packer),
    :jam(:filler),
    :jam(:filler),
    :undo_jam(:filler),
    :jam(:filler),
    :undo_jam(:packer),
    :jam(:packer),
    :undo_jam(:filler),
  ]
  (shift, frames) = film(false, List.filled_by(orders.size, at => (orders[at], waits[at])))
  choices: List<List<Fix>> = [[], [:sent_at_once], [:mechanic_at_each], [:no_jams(:packer)]]
  for fixes in choices {
    expect_same_books(
      replay(shift.journal, frames.size, fixes),
      model(frames, shift.log.stoppages, fixes),
    )
  }
}

test "undoing a jam that the replay dropped leaves the older one that's still there" {
  play: List<(Order, Wait)> = [
    (:jam(:packer), 0), (:jam(:filler), 70), (:jam(:filler), 10), (:undo_jam(:filler), 200),
  ]
  (shift, _) = film(false, play)

  // She's back from the packer after 7.5 + 15 + 7.5 s, and then needs 6 s at the filler.
  line = replay(shift.journal, 500, [:sent_at_once])
  expect line.jam_count == 2 and line.downtime(Cause { station: :filler, jam: 2 }) == 360
}

test "sending the mechanic at once changes nothing in a shift that was played as par is" {
  var shift = Scenario.challenge.open()
  for _ in 0..challenge.length {
    shift.tick()
    oldest = shift.log.stoppages.first_where(stoppage => outcome(shift.line, stoppage) == :ongoing)
    if oldest?.jam.station is some(station) { shift.follow(:send_mechanic(station)) }
  }

  expect losses.total(shift.line) == challenge.par
  expect_same_books(replay(shift.journal, challenge.length, [:sent_at_once]), shift.line)
}

// She takes the jams in the order they come, but ignores those that are to be undone. Each is
// undone at the next press on its machine, at the end, or just before she'd mend it by standing
// there.
fn play_with_undos(presses: [(Station, Bool, Wait)]) -> Shift {
  var shift = Shift(4), to_undo = List<Cause>()
  for (station, will_be_undone, wait) in presses {
    if to_undo.has(Cause { station, jam: shift.line.machine(station).jam }) {
      shift.follow(:undo_jam(station))
    } else if shift.line.machine(station).jam is none {
      shift.follow(:jam(station))
      if will_be_undone { to_undo.push(Cause { station, jam: shift.line.jam_count }) }
    }

    for _ in 0..wait {
      oldest = shift.log.stoppages
        .map(stoppage => stoppage.jam)
        .first_where(jam => shift.line.machine(jam.station).jam == jam.jam and not to_undo.has(jam))
      if oldest is some(jam) {
        shift.follow(:send_mechanic(jam.station))
      } else if shift.mechanic.work_left(shift.mechanic.post) == 1 {
        shift.follow(:undo_jam(shift.mechanic.post))
      }

      shift.tick()
    }
  }

  for jam in to_undo {
    if shift.line.machine(jam.station).jam == jam.jam { shift.follow(:undo_jam(jam.station)) }
  }

  shift
}

test "undone jams give a prompt mechanic nothing to gain or lose over one who ignored them" (
  presses: [(Station, Bool, Wait); 12],
) {
  set_time_limit(120s)
  shift = play_with_undos(presses)
  expect_same_books(replay(shift.journal, shift.line.ticks(), [:sent_at_once]), shift.line)
}

test "no mechanic changes a shift whose jams were all undone" (presses: [(Station, Wait); 12]) {
  set_time_limit(120s)
  shift = play_with_undos(presses.map(((station, wait)) => (station, true, wait)))
  expect shift.log.stoppages.is_empty()
  for fix in [Fix.sent_at_once, :mechanic_at_each] {
    expect_same_books(replay(shift.journal, shift.line.ticks(), [fix]), shift.line)
  }
}
