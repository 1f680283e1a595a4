// The last few minutes of the shift, as stretches of time.
import ./plant { ticks_per_second }

pub const ticks_kept = 5 * 60 * ticks_per_second

// It covers the ticks from `from` up to, but not including, `to`.
pub data Span<T> { value: T, from: Int, to: Int }

pub type History<T> { pub readonly spans: List<Span<T>> }

pub fn empty<T>() -> History<T> { History { spans: [] } }

// Ticks have to be recorded in order, but may be skipped.
pub fn History.record<T: Equal + Copy + Owned>(edit self, tick: Int, value: T) {
  last = @spans.size - 1
  if last >= 0 and @spans[last].to == tick and @spans[last].value == value {
    @spans[last].to += 1
  } else {
    @spans.retain(span => span.to > tick - ticks_kept)
    @spans.push(Span { value, from: tick, to: tick + 1 })
  }
}

test "ticks are joined into one span until the value changes or a tick is skipped" {
  var history = empty<Int>()
  for (tick, value) in [(0, 7), (1, 7), (2, 8), (4, 8)] { history.record(tick, value) }
  expect history.spans.map(span => (span.value, span.from, span.to))
    == [(7, 0, 2), (8, 2, 3), (8, 4, 5)]
}

test "spans are forgotten after five minutes" {
  var history = empty<Int>()
  for tick in [0, 2, 3001] { history.record(tick, 7) }
  expect history.spans.map(span => span.from) == [2, 3001]
}
