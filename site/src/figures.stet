// How numbers are written on the page.
import ./rules/plant { ticks_per_second }

pub fn clock_time(ticks: Int) -> Text {
  seconds = ticks / ticks_per_second
  "{seconds / 60}:{(seconds % 60).zero_pad(2)}"
}

// Ticks and tenths of a bottle are written in full, so that the figures on the page add up exactly.
pub fn decimal(tenths: Int) -> Text { "{(tenths / 10).with_commas()}.{tenths % 10}" }

pub fn signed_decimal(tenths: Int) -> Text {
  if tenths < 0 { "−{decimal(-tenths)}" } else { decimal(tenths) }
}

// A difference, which has a sign unless it's 0.
pub fn signed_whole(difference: Int) -> Text {
  sign = if difference < 0 { "−" } else if difference > 0 { "+" } else { "" }
  "{sign}{difference.abs().with_commas()}"
}

pub fn seconds(ticks: Int) -> Text { "{decimal(ticks)} s" }

// This rounds up, so that a countdown doesn't show 0 before it's over.
pub fn whole_seconds(ticks: Int) -> Text { "{ticks.ceil_div(ticks_per_second)} s" }

// To the nearest whole number.
pub fn percent(part: Int, whole: Int) -> Int {
  if whole == 0 { 0 } else { (part * 200 + whole) / (whole * 2) }
}

expect percent(2, 3) == 67 and percent(1, 3) == 33 and percent(0, 0) == 0
expect seconds(3) == "0.3 s" and seconds(12_340) == "1,234.0 s"
expect [-165, -3, 0, 12_340].map(signed_decimal) == ["−16.5", "−0.3", "0.0", "1,234.0"]
expect [-1, 0, 1234].map(signed_whole) == ["−1", "0", "+1,234"]
expect whole_seconds(1) == "1 s" and whole_seconds(20) == "2 s"
expect clock_time(9) == "0:00" and clock_time(659) == "1:05"
