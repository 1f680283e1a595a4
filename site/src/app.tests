import test_tabs { css, open_tab, wait }

with test_tabs

test "time runs at the chosen rate, and stops for a pause" {
  tab = open_tab("/")
  tab.click("Clean line")
  wait(2.1s)
  expect tab.texts(css(".clock")) == ["0:32"]
  tab.click("Pause")
  wait(10s)
  expect tab.texts(css(".clock")) == ["0:32"]
  tab.click("4×")
  tab.click("Play")
  wait(2.1s)
  expect tab.texts(css(".clock")) == ["0:40"]
}

test "each conveyor is drawn with the bottles that are on it" {
  tab = open_tab("/")
  tab.click("Clean line")
  tab.click("Jam the capper")
  wait(3.6s)

  // The filler has put down four more bottles, and the labeler has taken three.
  expect tab.texts(css(".belt .load")) == ["20 of 20", "10 of 20", "3 of 20", "6 of 20"]
  expect tab.count(css(".after-rinser .bottle")) == 20
  expect tab.count(css(".after-rinser .glass.full")) == 0
  expect tab.count(css(".after-filler .glass.full")) == 10
}
