import ./helpers { cost_of_waiting, run_ticks, shift_after, with_only }
import ./jam_log { Outcome, outcome }

fn is_jammed(shift: Shift, station: Station) -> Bool { shift.line.machine(station).jam is not none }

test "a jam stays until the mechanic has walked there and mended it" {
  var shift = shift_after(60)
  shift.follow(:jam(:packer))
  run_ticks(edit shift, 1000)
  expect is_jammed(shift, :packer)

  // It's 7.5 s from the filler to the packer, which takes 15 s to mend.
  expect shift.ticks_to_mend(:packer) == 225
  shift.follow(:send_mechanic(:packer))
  run_ticks(edit shift, 224)
  expect is_jammed(shift, :packer)
  run_ticks(edit shift, 1)
  expect not is_jammed(shift, :packer)
}

test "the mechanic mends the machine that she's standing at without being asked" {
  var shift = shift_after(60)
  shift.follow(:jam(:filler))
  run_ticks(edit shift, 200)
  expect shift.line.idle == 60
}

test "a repair that's left goes on from where it got to, and the next starts afresh" {
  var shift = shift_after(60)
  shift.follow(:jam(:filler))
  run_ticks(edit shift, 40)
  shift.follow(:send_mechanic(:rinser))
  run_ticks(edit shift, 100)
  expect is_jammed(shift, :filler) and shift.mechanic.work_left(:filler) == 20
  shift.follow(:send_mechanic(:filler))
  run_ticks(edit shift, 45)
  expect not is_jammed(shift, :filler) and shift.mechanic.work_left(:filler) == 60
}

test "the mechanic can turn round between machines" {
  var shift = shift_after(60)
  shift.follow(:send_mechanic(:packer))
  run_ticks(edit shift, 10)
  shift.follow(:send_mechanic(:rinser))
  run_ticks(edit shift, 34)
  expect not shift.mechanic.has_arrived()
  run_ticks(edit shift, 1)
  expect shift.mechanic.has_arrived()
}

// These two judge the log. They mend jams without the mechanic, which only this file may do.
test "beside a slow machine, a jam that uses all of its slack is still absorbed" {
  (ticks_over, verdict) = each((0, Outcome.absorbed), (1, Outcome.costly))
  var shift = shift_after(60)
  shift.follow(:set_speed(:capper, :slow))
  run_ticks(edit shift, 600 + each(0..15))
  shift.follow(:jam(:labeler))
  stoppage = shift.log.stoppages[0]
  while shift.line.downtime(stoppage.jam) < stoppage.free_downtime + ticks_over { shift.tick() }
  shift.line.mend(:labeler)
  expect outcome(shift.line, shift.log.stoppages[0]) == verdict
}

type Tick = Int where 0 <= it < 600
data Trouble { speed: Speed, jams_at: Tick, lasts: Tick }

test "a free jam is called absorbed just when the filler ran, and it would have been free alone" (
  troubles: [Trouble; 5],
) {
  set_time_limit(120s)
  var shift = shift_after(60), costs_alone = List<Int>(), ran_during = Set<Cause>()
  for at, station in Station.all { shift.follow(:set_speed(station, troubles[at].speed)) }
  for tick in 0..1300 {
    for at, station in Station.all {
      trouble = troubles[at]
      if tick == trouble.jams_at {
        shift.follow(:jam(station))
        jam = Cause { station, jam: shift.line.jam_count }
        costs_alone.push(cost_of_waiting(with_only(shift.line, jam), jam, trouble.lasts))
      }

      if tick == trouble.jams_at + trouble.lasts { shift.line.mend(station) }
    }

    // A new mechanic never finishes a repair, so each jam lasts as long as was drawn.
    shift.mechanic = Mechanic(:filler)
    shift.tick()
    if shift.line.culprit() is not none { continue }
    for jam in shift.line.machines.filter_map(machine => machine.broken_by()) {
      ran_during.add(jam)
    }
  }

  for at, stoppage in shift.log.stoppages {
    is_absorbed = costs_alone[at] == 0 and ran_during.has(stoppage.jam)
    if_free = if is_absorbed { Outcome.absorbed } else { Outcome.hidden }
    expect outcome(shift.line, stoppage)
      == if shift.line.charged(stoppage.jam) > 0 { :costly } else { if_free }
  }
}

fn capper_jams_in_an_hour(speed: Speed) -> Int {
  var shift = Shift(1)
  shift.follow(:allow_breakdowns(true))
  shift.follow(:set_speed(:capper, speed))
  for _ in 0..36_000 {
    shift.tick()
    for station in Station.all { shift.line.mend(station) }
  }

  shift.log.stoppages.count(stoppage => stoppage.jam.station == :capper)
}

test "machines only jam by themselves when that's allowed, and more often when they race" {
  var shift = Shift(1)
  run_ticks(edit shift, 6000)
  expect shift.log.stoppages.is_empty()

  // At 75 a minute there's a jam in 125 bottles on average, and at 120 there's one in 60.
  expect 24 <= capper_jams_in_an_hour(:brisk) <= 34
  expect 52 <= capper_jams_in_an_hour(:racing) <= 68
}

test "an undone jam leaves its machine and the log, and no other jam does" {
  var shift = shift_after(60)
  shift.follow(:jam(:capper))
  shift.follow(:send_mechanic(:capper))
  run_ticks(edit shift, 200)
  shift.follow(:jam(:capper))
  shift.follow(:jam(:packer))
  shift.follow(:undo_jam(:capper))
  shift.follow(:undo_jam(:capper))
  expect Station.all.filter(station => is_jammed(shift, station)) == [:packer]
  expect shift.log.stoppages.map(stoppage => (stoppage.jam.station, stoppage.began))
    == [(:capper, 600), (:packer, 800)]
}

test "the work on an undone jam is dropped, even if the mechanic has left it" {
  var shift = shift_after(60)
  shift.follow(:jam(:filler))
  shift.follow(:jam(:capper))
  run_ticks(edit shift, 40)
  shift.follow(:send_mechanic(:capper))
  run_ticks(edit shift, 55)
  expect (shift.mechanic.work_left(:filler), shift.mechanic.work_left(:capper)) == (20, 50)
  shift.follow(:undo_jam(:filler))
  expect (shift.mechanic.work_left(:filler), shift.mechanic.work_left(:capper)) == (60, 50)
  expect shift.mechanic.post == :capper
}

test "the idle time that an undone jam was charged stays charged to it" {
  var shift = shift_after(60)
  shift.follow(:send_mechanic(:packer))
  shift.follow(:jam(:filler))
  run_ticks(edit shift, 100)
  shift.follow(:undo_jam(:filler))
  run_ticks(edit shift, 100)
  expect shift.line.idle == 100 and shift.line.charged(Cause { station: :filler, jam: 1 }) == 100
  expect shift.log.stoppages.is_empty()
}

test "a random jam can't be undone, even after a press of Jam, or where her own jam was before" {
  var shift = shift_after(60)
  shift.follow(:jam(:labeler))
  shift.follow(:send_mechanic(:labeler))
  run_ticks(edit shift, 300)
  expect not is_jammed(shift, :labeler)
  shift.follow(:allow_breakdowns(true))
  while not is_jammed(shift, :labeler) {
    for station in Station.all { shift.line.mend(station) }
    shift.tick()
  }

  logged = copy shift.log.stoppages
  shift.follow(:jam(:labeler))
  shift.follow(:undo_jam(:labeler))
  expect is_jammed(shift, :labeler) and shift.log.stoppages == logged
}

// The five-minute shift's luck. Its labeler gives out in the 43rd second, with a bottle in hand.
fn labeler_about_to_give_out() -> Shift {
  var shift = Shift(4)
  shift.follow(:allow_breakdowns(true))
  loop {
    before = copy shift
    shift.tick()
    if is_jammed(shift, :labeler) { return before }
  }
}

fn labeler_jams(shift: Shift) -> List<Int> {
  shift.log.stoppages
    .filter(stoppage => stoppage.jam.station == :labeler)
    .map(stoppage => stoppage.began)
}

test "a random jam that falls due during her own can't be dodged by undoing hers" {
  var shift = labeler_about_to_give_out()
  shift.follow(:jam(:labeler))
  run_ticks(edit shift, each(1, 50))
  shift.follow(:undo_jam(:labeler))
  expect not is_jammed(shift, :labeler)

  // Nor does it help to jam the machine again before the random jam can strike.
  if each(false, true) {
    shift.follow(:jam(:labeler))
    run_ticks(edit shift, 20)
    shift.follow(:undo_jam(:labeler))
  }

  shift.tick()
  expect labeler_jams(shift) == [shift.line.ticks()] and not shift.can_undo(:labeler)
}

test "if her jam is mended, that does for a random one that fell due meanwhile" {
  var shift = labeler_about_to_give_out()
  began = shift.line.ticks()
  shift.follow(:jam(:labeler))
  shift.follow(:send_mechanic(:labeler))
  while is_jammed(shift, :labeler) { shift.tick() }
  shift.follow(:jam(:labeler))
  shift.follow(:undo_jam(:labeler))
  run_ticks(edit shift, 50)
  expect labeler_jams(shift) == [began]
}
