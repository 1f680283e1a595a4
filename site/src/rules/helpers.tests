// What the tests of the rules share. The page's tests have their own helpers, a folder up.
import ./line { Line }
import ./plant { Cause, Station, ticks_per_second }
import ./shift { Shift }

// A line by itself, or a whole shift.
pub trait Running { run_tick(edit self) }

pub Line is Running {
  fn run_tick(edit self) { @tick() }
}

pub Shift is Running {
  fn run_tick(edit self) { @tick() }
}

pub fn run_ticks<T: Running>(edit running: T, ticks: Int) {
  for _ in 0..ticks { running.run_tick() }
}

pub fn run<T: Running>(edit running: T, seconds: Int) {
  run_ticks(edit running, seconds * ticks_per_second)
}

// Runs until the shift's clock shows this time.
pub fn run_until(edit shift: Shift, minutes: Int, seconds: Int) {
  run_ticks(edit shift, (minutes * 60 + seconds) * ticks_per_second - shift.line.ticks())
}

// A healthy line that has run for this long.
pub fn line_after(seconds: Int) -> Line {
  var line = Line()
  run(edit line, seconds)
  line
}

pub fn shift_after(seconds: Int) -> Shift {
  var shift = Shift(1)
  run(edit shift, seconds)
  shift
}

// The line with every jam but this one mended.
pub fn with_only(take line: Line, jam: Cause) -> Line {
  for station in Station.all {
    if station != jam.station or not jam.is_jam() { line.mend(station) }
  }

  line
}

// What it costs from now on to leave a jam for this long, with no other repair or order.
pub fn cost_of_waiting(take line: Line, jam: Cause, ticks: Int) -> Int {
  charged = line.charged(jam)
  run_ticks(edit line, ticks)
  line.mend(jam.station)
  while line.may_yet_charge(jam) { line.tick() }
  line.charged(jam) - charged
}
