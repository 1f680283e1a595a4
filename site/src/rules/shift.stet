// A shift on the line: the supervisor's orders, the mechanic, and the jams as they happen.
import ./blame
import ./history { History }
import ./jam_log { JamLog }
import ./journal { Journal, tells_of }
import ./lamp { Lamp, State }
import ./line { Line }
import ./mechanic { Mechanic, paces_between_machines }
import ./motion { is_in_step }
import ./own_jams { OwnJams, have_all_struck }
import ./plant { Cause, Speed, Station, rated_cycle, ticks_per_second }
import ./wear { Wear }

pub type Order =
  | set_speed(Station, Speed)
  | jam(Station)
  | undo_jam(Station)
  | send_mechanic(Station)
  | allow_breakdowns(Bool)

pub type Shift {
  pub readonly line: Line = Line(),
  pub readonly mechanic: Mechanic = Mechanic(:filler),
  pub readonly lamps: List<Lamp> = Station.all.map(station => Lamp(station)),
  pub readonly log: JamLog = JamLog(),
  // Each change of speed, jam, repair and undo.
  pub readonly journal: Journal = Journal(),
  pub readonly has_breakdowns: Bool = false,
  pub readonly past_states: List<History<State>> =
    List.filled(Station.all.size, history.empty<State>()),
  pub readonly past_culprits: History<Station> = history.empty<Station>(),
  wear: List<Wear>,
  own_jams: OwnJams = OwnJams(),
}
  claim is_in_step(@line)
  // The journal has all that was done to the line.
  claim tells_of(@journal.entries, @line)
  // The log only has jams that have happened, so one that it calls absorbed is over for good.
  claim every stoppage in @log.stoppages {
    stoppage.jam.jam is some(number) and number <= @line.jam_count
  }
  // Nothing but an undo makes a jam count as undone.
  claim every method except [follow, undo_jam] {
    identical(@journal.undone_jams, old @journal.undone_jams)
  }
  // The mechanic's work never outlasts its jam, so each new one takes the full time.
  claim only_has_work_on_jams(@mechanic, @line)
  claim have_all_struck(@own_jams, @line)
  // Only an order makes a jam her own, and it stays hers for as long as it's there.
  claim every method except [follow, hand_over] { keeps_own_jams(old self, self) }
  claim every method { blame.leaves_old_jams_alone(old @line, @line) }
  // Only a tick moves a bottle or touches the books, so no order moves a charge.
  claim every method except [tick] { blame.is_same_moment(old @line, @line) }
  // Only an order changes a speed, so the bottleneck goes by what the supervisor has set.
  claim every method except [follow] { blame.has_same_speeds(old @line, @line) }
  // But for an order to undo it, a jam stays in its machine unless the mechanic is standing there.
  claim every method except [follow, undo_jam] {
    every at in 0..5 {
      if (old @line).machines[at].jam is some(number) {
        @line.machines[at].jam == number or @mechanic.position == at * paces_between_machines
      }
    }
  }

spec fn is_untouched(mechanic: Mechanic, station: Station) -> Bool {
  mechanic.work_left(station) == station.repair_seconds * ticks_per_second
}

spec fn only_has_work_on_jams(mechanic: Mechanic, line: Line) -> Bool {
  every station: Station {
    if line.machine(station).jam is none { is_untouched(mechanic, station) }
  }
}

spec fn keeps_own_jams(before: Shift, after: Shift) -> Bool {
  every station: Station {
    is_same_jam = after.line.machine(station).jam == before.line.machine(station).jam
    after.can_undo(station) == (before.can_undo(station) and is_same_jam)
  }
}

// The same seed and the same orders always make the same shift.
pub fn Shift.new(seed: Int) -> Shift {
  claim result.line.ticks() == 0
    and result.line.charges.is_empty()
    and result.line.downtimes.is_empty()

  Shift { wear: Station.all.map(station => Wear(seed, Int(station))) }
}

pub fn Shift.follow(edit self, order: Order) {
  // The order is carried out, unless it's for a speed that the machine can't reach, or a jam that
  // isn't the supervisor's own.
  claim match order {
    :set_speed(station, speed) =>
      @line.machine(station).speed == speed or (station == :filler and speed.cycle < rated_cycle)
    :jam(station) => @line.machine(station).jam is not none
    :undo_jam(station) => if old @can_undo(station) {
      has_undone(old self, self, station)
    } else {
      identical(self, old self)
    }
    :send_mechanic(station) => @mechanic.post == station
    :allow_breakdowns(are_allowed) => @has_breakdowns == are_allowed
  }

  // No other order makes a jam count as undone.
  claim order is :undo_jam(_) or identical(@journal.undone_jams, old @journal.undone_jams)

  // No order takes a jam away, except one to undo that very jam, if it's her own. A jam is her own
  // just if her order started it.
  claim every station: Station {
    (was, now) = ((old @line).machine(station).jam, @line.machine(station).jam)
    if was is none {
      @can_undo(station) == (order == :jam(station))
    } else if order != :undo_jam(station) or not old @can_undo(station) {
      now == was and @can_undo(station) == old @can_undo(station)
    }
  }

  match order {
    :set_speed(station, speed) => {
      old_speed = @line.machine(station).speed
      @line.set_speed(station, speed)
      if @line.machine(station).speed != old_speed {
        @journal.record(@line, :set_speed(station, speed))
      }
    }
    :jam(station) => if @line.machine(station).jam is none {
      @jam(station)
      @own_jams.add(station, @line.jam_count)
    }
    :undo_jam(station) => if @can_undo(station) { @undo_jam(station) }
    :send_mechanic(station) => @mechanic.send_to(station)
    :allow_breakdowns(are_allowed) => @has_breakdowns = are_allowed
  }
}

fn Shift.jam(edit self, station: Station) {
  jam = @line.jam(station) else return
  @journal.record(@line, :jam(jam))
  @log.add(@line, jam)
}

// Whether the machine has a jam that the supervisor started herself.
pub fn Shift.can_undo(self, station: Station) -> Bool { @own_jams.has(@line, station) }

// The jam has left its machine and the log, it alone is newly known as undone, and the mechanic's
// work on it is dropped. She stays where she was sent, and the other machines' jams, repairs and
// rows in the log are as they were.
spec fn has_undone(before: Shift, after: Shift, station: Station) -> Bool {
  undone = Cause { station, jam: before.line.machine(station).jam }
  after.line.machine(station).jam is none
    and after.log.stoppages == before.log.stoppages.filter(stoppage => stoppage.jam != undone)
    and (every jam: Cause {
      after.journal.was_undone(jam) == (jam == undone or before.journal.was_undone(jam))
    })
    and is_untouched(after.mechanic, station)
    and after.mechanic.post == before.mechanic.post
    and after.mechanic.position == before.mechanic.position
    and every other: Station {
      other == station
        or (after.line.machine(other).jam == before.line.machine(other).jam
          and after.mechanic.work_left(other) == before.mechanic.work_left(other))
    }
}

// The jam leaves the log. The line's books and the journal keep it, since it really happened.
fn Shift.undo_jam(edit self, station: Station) {
  claim has_undone(old self, self, station)

  jam = Cause { station, jam: @line.machine(station).jam }
  @line.mend(station)
  @journal.record(@line, :undo_jam(jam))
  @mechanic.drop_work(station)
  @lamps[Int(station)].forget(jam, @line.machine(station))
  @log.remove(jam)
  if @own_jams.hides_breakdown(station) { @wear[Int(station)].put_off() }
}

// The supervisor takes the shift over as it stands, so the jams that are in it aren't her own.
pub fn Shift.hand_over(edit self) { @own_jams = OwnJams() }

pub fn Shift.tick(edit self) {
  claim blame.charges_one_tick(old @line, @line)
  claim blame.times_each_jam(old @line, @line)
  claim blame.leaves_a_gap(old @line, @line)
  claim blame.charges_the_right_jam(old @line, @line)
  claim blame.charges_the_cover(old @line, @line)
  claim blame.only_calls_slow_machines_slow(old @line, @line)
  claim blame.spares_machines_that_keep_up(@line)
  claim mends_on_time(old self, self)

  // A jam that the conveyors are still absorbing is charged nothing.
  claim if @line.culprit() is some(cause) and cause.is_jam() {
    blame.has_reached_filler(old @line, cause)
  }

  @line.tick()
  proof journal.needs_no_entry_for_a_tick(@journal.entries, old @line, @line)
  spec run = @line
  @watch_line()
  work_and_note_repair(edit @mechanic, edit @line, edit @journal)

  // This is quicker to prove before wear can jam the same machine again.
  prove mends_on_time(old self, self)
  if @has_breakdowns { @wear_machines() }

  // All that Line.tick claims still holds, since only jams have come and gone since then.
  proof motion.charge_outlasts_the_jams(old @line, run, @line)
}

fn work_and_note_repair(edit mechanic: Mechanic, edit line: Line, edit journal: Journal) {
  proved require tells_of(journal.entries, line)
  claim tells_of(journal.entries, line)
  claim if only_has_work_on_jams(old mechanic, old line) { only_has_work_on_jams(mechanic, line) }

  post = mechanic.post
  was_jammed = line.machine(post).jam is not none
  mechanic.tick(edit line)
  if was_jammed and line.machine(post).jam is none { journal.record(line, :mend(post)) }
}

fn Shift.watch_line(edit self) {
  last_tick = @line.ticks() - 1
  for at in 0..@lamps.size {
    @lamps[at].watch(@line.machines[at])
    @past_states[at].record(last_tick, @lamps[at].state)
  }

  if @line.culprit() is some(cause) { @past_culprits.record(last_tick, cause.station) }
  @log.watch(@line)
}

spec fn only_adds_jams(before: Line, after: Line) -> Bool {
  after.jam_count >= before.jam_count and every at in 0..5 {
    (was, now) = (before.machines[at].jam, after.machines[at].jam)
    now == was or (was is none and now is some(number) and number > before.jam_count)
  }
}

fn Shift.wear_machines(edit self) {
  claim identical(@mechanic, old @mechanic) and only_adds_jams(old @line, @line)

  for at, station in Station.all {
    invariant only_adds_jams(old @line, @line)

    if not @wear[at].gives_out(@line.machine(station)) { continue }
    @jam(station)
    @own_jams.note_breakdown(@line, station)
  }
}

pub fn Shift.ticks_to_mend(self, station: Station) -> Int {
  @mechanic.ticks_to_mend(@line, station)
}

// The time that's given for the jam at the mechanic's post runs down tick by tick, and the jam goes
// just when it runs out.
spec fn mends_on_time(before: Shift, after: Shift) -> Bool {
  post = before.mechanic.post
  jam = before.line.machine(post).jam else return true
  left = if after.line.machine(post).jam == jam { after.ticks_to_mend(post) } else { 0 }
  left == before.ticks_to_mend(post) - 1
    and after.ticks_to_mend(post) > 0
    and after.mechanic.post == post
}

// What's charged for the idle filler, or what it keeps waiting for between its bottles.
pub fn Shift.blamed(self) -> Cause? {
  if @line.culprit() is some(cause) { cause } else { @lamps[Int(Station.filler)].cause }
}
