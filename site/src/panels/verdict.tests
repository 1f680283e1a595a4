import test_tabs { css }
import ../helpers { open_clean_line, play, text }

with test_tabs

test "a packer's jam is absorbed at first, and then blamed across the machines between" {
  tab = open_clean_line()
  expect text(tab, ".verdict") == "The filler is running flat out. No idle time is being charged."
  tab.click("Jam the packer")
  play(tab, 40)
  expect text(tab, ".verdict span") == "So far, the conveyors are absorbing the packer's jam."
  expect tab.count(css(".blame")) == 0

  // Three conveyors have 42 free places, and the 43rd bottle is the first that can't leave.
  play(tab, 10)
  expect text(tab, ".verdict strong") == "The filler is blocked by the packer's jam."
  expect text(tab, ".blame text") == "7.0 s charged"
  expect tab.attribute(css(".blame .tip"), "transform") == "translate(1323)"
}

test "a rinser's gap is drawn crossing the conveyor, and is blamed after the repair" {
  tab = open_clean_line()
  tab.click("Jam the rinser")
  play(tab, 3)

  // Three seconds are 30 of the 63 steps between two machines, which are 294 apart.
  expect tab.attribute(css(".after-rinser .gap"), "d") == "M0.0 7H140.0"
  play(tab, 4)
  tab.click("Send mechanic to the rinser")
  play(tab, 15)
  expect tab.count(css(".state", text: "Broken")) == 0
  expect text(tab, ".verdict strong") == "The filler is starved by the rinser's jam."
  expect text(tab, ".verdict span").starts_with("The rinser has been mended")
  expect tab.attribute(css(".after-rinser .gap"), "d") == "M210.0 7H280.0"
}

test "a slow machine is named, and a filler that's turned down to match blames nobody" {
  tab = open_clean_line()
  tab.type("Capper speed", "1")
  play(tab, 50)
  expect text(tab, ".verdict strong") == "The filler keeps being blocked by the slow capper."
  tab.type("Filler speed", "0")
  play(tab, 10)
  expect text(tab, ".verdict strong") == "The filler is turned down to 30 a minute."
}
