// How numbers are written on the page.
import ./rules/plant { ticks_per_second }

pub fn clock_time(ticks: Int) -> Text {
  seconds = ticks / ticks_per_second
  "{seconds / 60}:{(seconds % 60).zero_pad(2)}"
}

expect clock_time(9) == "0:00" and clock_time(659) == "1:05"
