import test_tabs { BrowserTab, css }
import ../helpers { open_clean_line, play }

with test_tabs

// Where a span starts and how long it is, in ticks.
fn extent(tab: BrowserTab, selector: Str) -> (Text?, Text?) {
  (tab.attribute(css(selector), "x"), tab.attribute(css(selector), "width"))
}

test "the timeline shows a jam working its way back to the filler, and who was charged" {
  tab = open_clean_line()
  tab.click("Jam the capper")
  play(tab, 20)
  expect extent(tab, ".strip-capper .tone-broken") == ("300", "200")
  expect extent(tab, ".strip-filler .tone-blocked") == ("440", "60")
  expect extent(tab, ".strip-capper .charged") == ("440", "60")
  expect tab.count(css(".timeline .charged")) == 1
}

test "the timeline moves on to show the last five minutes" {
  set_time_limit(120s)
  tab = open_clean_line()
  play(tab, 280)
  expect tab.attribute(css(".strip-filler"), "viewBox") == "100 0 3000 26"
  expect tab.texts(css(".axis span")) == ["1:00", "2:00", "3:00", "4:00", "5:00"]

  // From 0:10, two minutes are 110 of the 300 seconds along.
  expect tab.attribute(css(".axis span", text: "2:00"), "style")?.starts_with("left: 36.66") == true
}
