import test_tabs { css }
import ../helpers { open_clean_line, play }

test "the mechanic is drawn walking to her post, and then getting through the repair"
    with test_tabs {
  tab = open_clean_line()

  // The filler is at 441 and the machines are 294 apart. She stands 84 short of one.
  expect tab.attribute(css(".mechanic"), "transform") == "translate(357.0 96)"
  tab.click("Jam the labeler")
  tab.click("Send mechanic to the labeler")
  play(tab, 1)
  expect tab.attribute(css(".mechanic"), "transform") == "translate(474.6 96)"
  expect tab.count(css(".repair")) == 0
  play(tab, 7)
  expect tab.attribute(css(".mechanic"), "transform") == "translate(945.0 96)"
  expect tab.attribute(css(".repair"), "width") == "10"
}
