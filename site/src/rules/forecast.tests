import ./helpers { cost_of_waiting, line_after, with_only }
import ./plant { Cause, Speed }

// Each conveyor gives 14 s, and the labeler and the packer each have a bottle to finish first.
test "the further a jam is from the filler, the longer it takes to be felt" {
  line = line_after(30)
  expect Station.all.filter_map(station => slack_if_alone(line, station)) == [140, 0, 140, 290, 430]
}

test "a forecast ignores the other jams, but not the room that they've used up" {
  var line = line_after(30)
  _ = line.jam(:capper)
  expect slack_if_alone(line, :packer) == 430
  for _ in 0..100 { line.tick() }
  expect slack_if_alone(line, :capper) == 40
}

test "beside a slow machine, a jam is free if it's mended within its slack, and not a tick later" {
  station = each(Station.rinser, :filler, :capper)
  var line = Line()
  line.set_speed(:labeler, :slow)
  for _ in 0..1300 + each(0..15) { line.tick() }
  jam = line.jam(station) else panic("it wasn't jammed")
  slack = slack_if_alone(line, station) else panic("the labeler runs short within two minutes")

  // Even after the capper, it has over 15 bottles to spare, which take 1.5 s each.
  expect slack >= 225
  ticks_late = each(0, 1)
  expect cost_of_waiting(line, jam, slack + ticks_late) == ticks_late
}

type Tick = Int where 0 <= it < 400
data Trouble { speed: Speed, jams_at: Tick? }

fn expect_true_slack(line: Line, jam: Cause) {
  slack = lesser_slack(line, jam.station)
  if line.culprit() == jam {
    expect slack == 0
    return
  }

  alone = with_only(line, jam)

  // A rinser's gap takes six seconds to be charged, and that has to fall within the horizon.
  wait = slack else (horizon - if jam.station == :rinser { 60 } else { 0 })
  if wait > 0 {
    expect cost_of_waiting(line, jam, wait) + cost_of_waiting(alone, jam, wait) == 0
  }

  if slack is not none {
    expect cost_of_waiting(line, jam, wait + 1) + cost_of_waiting(alone, jam, wait + 1) > 0
  }
}

test "the slack is just how long a jam is sure to be free, with the others mended or left" (
  troubles: [Trouble; 5],
) {
  set_time_limit(120s)
  var line = Line(), jams = List<Cause>()
  for at, station in Station.all { line.set_speed(station, troubles[at].speed) }
  for _ in 0..1000 { line.tick() }
  for tick in 0..600 {
    for at, station in Station.all {
      if troubles[at].jams_at == tick and line.jam(station) is some(jam) { jams.push(jam) }
    }

    if tick % 100 == 99 {
      for jam in jams { expect_true_slack(line, jam) }
    }

    line.tick()
  }
}
