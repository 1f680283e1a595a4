// The shift that's on the screen, and the clock that drives it.
import ./best_score
import ./rules/challenge
import ./rules/losses
import ./rules/plant { ticks_per_second }
import ./rules/scenario { Scenario }
import ./rules/shift { Order }

pub var scenario = Scenario.bad_morning
pub var shift = @scenario.open()
pub var is_playing = true
pub var shows_help = false
pub var shows_report = false
pub live is_over = @scenario == :challenge and @shift.line.ticks() >= challenge.length

// How many seconds pass on the line in each real one.
pub var time_scale = 1

// How much of the next tick has gone by, from 0 to 1, so that things can be drawn between ticks.
pub var tick_fraction = 0.0

// The shift as it stood at the last order or pause, or within a tenth of a real second. Forecasts
// start from here, since they're too much work to make afresh in every frame.
pub var recent_shift = @shift

task keep_time {
  run while @is_playing and not @shows_help

  var last_frame = await Window.next_frame()
  loop {
    now = await Window.next_frame()

    // A hidden tab gets no frames, and the line waits for it.
    milliseconds = min(now - last_frame, 250.0)
    last_frame = now
    @tick_fraction += milliseconds * F64(@time_scale * ticks_per_second) / 1000.0
    while @tick_fraction >= 1.0 {
      @tick_fraction -= 1.0
      tick()
    }
  }
}

fn tick() {
  @shift.tick()
  if @shift.line.ticks() % @time_scale == 0 or @is_over { @recent_shift = @shift }
  if @is_over { finish() }
}

fn finish() {
  @is_playing = false
  @tick_fraction = 0.0
  @shows_report = true
  best_score.record(losses.total(@shift.line))
}

pub fn show_help(is_shown: Bool) { @shows_help = is_shown }

pub fn show_report(is_shown: Bool) { @shows_report = is_shown }

pub fn start(chosen: Scenario) {
  @scenario = chosen
  @shift = chosen.open()
  @recent_shift = @shift
  @is_playing = not chosen.opens_paused
  @shows_report = false
  @time_scale = 1
  @tick_fraction = 0.0
}

pub fn start_over() { start(@scenario) }

pub fn give(order: Order) {
  if @is_over { return }
  @shift.follow(order)
  @recent_shift = @shift
}

pub fn play_or_pause() {
  @is_playing = not @is_playing and not @is_over
  @recent_shift = @shift
}

pub fn set_time_scale(scale: Int) { @time_scale = scale }
