import test_tabs { BrowserTab, css, open_tab, wait }

// Opens the page, paused, on a line where nothing has gone wrong.
pub fn open_clean_line() -> BrowserTab { open_paused("Clean line") }

const paused_at_first: List<Text> = ["Two jams at once", "Five-minute shift"]

// Opens the page at the tab with this title, paused and set to 4×.
pub fn open_paused(scenario: Str) -> BrowserTab {
  tab = open_tab("/")
  tab.set_frame_rate(4)
  tab.click(scenario)
  if not paused_at_first.has(scenario) { tab.click("Pause") }
  tab.click("4×")
  tab
}

// At 4× and four frames a second, each frame is exactly one second of the shift.
pub fn play(tab: BrowserTab, seconds: Int) {
  end = clock(tab) + seconds
  tab.click("Play")
  wait(250ms * seconds)
  while clock(tab) < end { wait(50ms) }
  tab.click("Pause")
  expect clock(tab) == end
}

fn clock(tab: BrowserTab) -> Int {
  parts = text(tab, ".clock").split(':').list().filter_map(part => part.to_int())
  parts[0] * 60 + parts[1]
}

// The text of the one element that matches.
pub fn text(tab: BrowserTab, selector: Str) -> Text {
  found = tab.texts(css(selector))
  expect found.size == 1
  found[0]
}

// Each cause in the chart under the line, and the bottles that it has lost.
pub fn chart_rows(tab: BrowserTab) -> List<Text> {
  (causes, amounts) = (tab.texts(css(".panel .cause")), tab.texts(css(".panel .amount")))
  List.filled_by(causes.size, at => "{causes[at]} {amounts[at]}")
}

// The log's "At" column, from the top.
pub fn log_times(tab: BrowserTab) -> List<Text> { tab.texts(css(".stoppages td:nth-child(2)")) }

pub fn replay(tab: BrowserTab) {
  tab.click("Replay the shift")
  wait(250ms)
}

// The moment that "What's worth fixing" is for.
pub fn moment(tab: BrowserTab) -> Text { text(tab, ".across .note") }

// Each fix and its gain, with the difference in packed bottles in brackets.
pub fn fix_rows(tab: BrowserTab) -> List<Text> {
  names = tab.texts(css(".fixes .fix"))
  (gains, packed) = (tab.texts(css(".fixes .gain")), tab.texts(css(".fixes .packed")))
  List.filled_by(names.size, at => "{names[at]} {gains[at]} ({packed[at]})")
}
