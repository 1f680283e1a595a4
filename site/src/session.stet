// Each tab's shift, and the clock that drives the one that's on the screen.
import extra/data_table
import ./best_score
import ./replays
import ./rules/challenge
import ./rules/gains { Recording }
import ./rules/losses
import ./rules/plant { ticks_per_second }
import ./rules/replay { Fix }
import ./rules/scenario { Scenario }
import ./rules/shift { Order, Shift }

pub const rows_on_a_page = 5

// All that a tab keeps while another is open.
data Tab {
  shift: Shift,
  // The shift as it stood at the last order or pause, or within a tenth of a real second. Forecasts
  // start from here, since they're too much work to make afresh in every frame.
  recent_shift: Shift,
  is_playing: Bool,
  // How many seconds pass on the line in each real one.
  time_scale: Int = 1,
  // How much of the next tick has gone by, from 0 to 1, so that things can be drawn between ticks.
  tick_fraction: F64 = 0.0,
  // The log's order, its page and how many rows that has.
  log_query: data_table.Query = data_table.Query { page_size: rows_on_a_page },
}

fn Tab.new(chosen: Scenario) -> Tab {
  opening = chosen.open()
  Tab { shift: opening, recent_shift: opening, is_playing: not chosen.opens_paused }
}

var tabs = Scenario.all.map(choice => Tab(choice))
pub var scenario = Scenario.bad_morning
pub var shows_help = false
pub var shows_report = false

live open = Int(@scenario)
pub live shift = @tabs[@open].shift
pub live recent_shift = @tabs[@open].recent_shift
pub live is_playing = @tabs[@open].is_playing
pub live time_scale = @tabs[@open].time_scale
pub live tick_fraction = @tabs[@open].tick_fraction
pub live log_query = @tabs[@open].log_query
pub live study = replays.studies.get(@scenario)
pub live is_over = @scenario == :challenge and @shift.line.ticks() >= challenge.length

task keep_time {
  run while @is_playing and not @shows_help
  restart on @scenario

  var last_frame = await Window.next_frame()
  loop {
    now = await Window.next_frame()

    // A hidden page gets no frames, and the line waits for it.
    milliseconds = min(now - last_frame, 250.0)
    last_frame = now
    @tabs[@open].tick_fraction += milliseconds * F64(@time_scale * ticks_per_second) / 1000.0
    while @tick_fraction >= 1.0 {
      @tabs[@open].tick_fraction -= 1.0
      tick()
    }
  }
}

fn tick() {
  @tabs[@open].shift.tick()

  // A jam's slack has to be gone in the very tick that it's first charged.
  culprit = @shift.line.culprit()
  is_newly_charged = culprit?.jam is not none and culprit != @recent_shift.line.culprit()
  if @shift.line.ticks() % @time_scale == 0 or is_newly_charged or @is_over { renew_recent_shift() }
  if @is_over { finish() }
}

fn renew_recent_shift() { @tabs[@open].recent_shift = @shift }

fn finish() {
  @tabs[@open].is_playing = false
  @tabs[@open].tick_fraction = 0.0
  @shows_report = true
  best_score.record(losses.total(@shift.line))
  replay_shift()
}

pub fn show_help(is_shown: Bool) { @shows_help = is_shown }

pub fn show_report(is_shown: Bool) { @shows_report = is_shown }

pub fn choose(chosen: Scenario) { @scenario = chosen }

pub fn start_over() {
  @tabs[@open] = Tab(@scenario)
  @shows_report = false
  replays.forget(@scenario)
}

pub fn replay_shift() { replays.start(@scenario, Recording(@shift)) }

pub fn set_ticked(fix: Fix, is_ticked: Bool) { replays.set_ticked(@scenario, fix, is_ticked) }

pub fn give(order: Order) {
  if @is_over { return }
  @tabs[@open].shift.follow(order)
  renew_recent_shift()
}

pub fn play_or_pause() {
  @tabs[@open].is_playing = not @is_playing and not @is_over
  renew_recent_shift()
}

pub fn set_time_scale(scale: Int) { @tabs[@open].time_scale = scale }

pub fn set_log_query(query: data_table.Query) { @tabs[@open].log_query = query }
