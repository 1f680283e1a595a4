import test_tabs { css, open_tab, wait }
import ./helpers { chart_rows, fix_rows, log_times, open_clean_line, play, text }

with test_tabs

test "the shift that README.md takes a newcomer through runs as shown" {
  set_time_limit(120s)
  tab = open_tab("/")
  tab.set_frame_rate(4)
  for button in ["Five-minute shift", "Send mechanic to the rinser", "16×", "Play"] {
    tab.click(button)
  }

  wait(20s)
  tab.click("Look at the line")
  expect text(tab, ".verdict strong") == "The filler is blocked by the labeler's jam."
  expect chart_rows(tab) == ["Labeler jams 228.0"]
  expect tab.texts(css(".stoppages td:nth-child(1)")) == ["Rinser", "Labeler"]
  expect log_times(tab) == ["0:44", "0:43"]
  expect tab.texts(css(".cost")) == ["Absorbed", "228.0 so far"]
  expect fix_rows(tab) == [
    "No labeler jams 221.0 (+243)",
    "A mechanic at every machine 221.0 (+243)",
    "Mechanic sent at once 204.0 (+226)",
    "No rinser jams 0.0 (0)",
  ]
}

test "time runs at the chosen rate, and stops for a pause" {
  tab = open_tab("/")
  tab.click("Clean line")
  wait(2.1s)
  expect tab.texts(css(".clock")) == ["0:32"]
  tab.click("Pause")
  wait(10s)
  expect tab.texts(css(".clock")) == ["0:32"]
  tab.click("4×")
  tab.click("Play")
  wait(2.1s)
  expect tab.texts(css(".clock")) == ["0:40"]
}

test "each conveyor is drawn with the bottles that are on it" {
  tab = open_tab("/")
  tab.click("Clean line")
  tab.click("Jam the capper")
  wait(3.6s)

  // The filler has put down four more bottles, and the labeler has taken three.
  expect tab.texts(css(".belt .load")) == ["20 of 20", "10 of 20", "3 of 20", "6 of 20"]
  expect tab.count(css(".after-rinser .bottle")) == 20
  expect tab.count(css(".after-rinser .glass.full")) == 0
  expect tab.count(css(".after-filler .glass.full")) == 10
}

test "bottles are drawn where they are, with only the work that has been done on them" {
  tab = open_clean_line()
  belts = [".after-filler", ".after-capper", ".after-labeler"]
  expect belts.map(belt => tab.count(css("{belt} .cap"))) == [0, 6, 6]
  expect belts.map(belt => tab.count(css("{belt} .label"))) == [0, 0, 6]

  // A queue starts one bottle short of the next machine, which is 294 away. A bottle is 14 wide.
  tab.click("Jam the capper")
  play(tab, 5)
  expect tab.attribute(css(".after-filler g:nth-of-type(1)"), "transform") == "translate(280.0)"
  expect tab.attribute(css(".after-filler g:nth-of-type(3)"), "transform") == "translate(252.0)"
}

test "the number keys send the mechanic, and P plays" {
  tab = open_clean_line()
  for at, station in Station.all {
    tab.press("{at + 1}")
    expect tab.is_disabled("Send mechanic to the {station.name}")
  }

  tab.press("p")
  expect tab.is_visible("Pause")
}

test "the line waits while the help is open" {
  tab = open_tab("/")
  tab.click("How it works")
  wait(5s)
  tab.press("escape")
  expect text(tab, ".clock") == "2:15"
  wait(1.1s)
  expect text(tab, ".clock") == "2:16"
}

test "the help explains a gain, and gives a replay's limits" {
  tab = open_tab("/")
  tab.click("How it works")
  for words in [
    "A gain isn't a charge.",
    "only the jams that really happened",
    "doesn't free the mechanic sooner",
    "still on their way",
  ] {
    expect tab.has_text(css(".help"), words)
  }
}

test "the help says what Undo does" {
  tab = open_tab("/")
  tab.click("How it works")
  expect tab.has_text(css(".help"), "“Undo” takes out a jam that you started")
}

test "the keys still work after a slider, or a button that disables itself" {
  tab = open_clean_line()
  tab.click("Jam the capper")
  tab.press("3")
  expect text(tab, ".capper .send") == "On her way"
  tab.click("Send mechanic to the rinser")
  tab.press("4")
  expect text(tab, ".labeler .send") == "On her way"
  tab.press_in("Packer speed", "5")
  expect text(tab, ".packer .send") == "On her way"
}

test "the page fits a phone, a tablet and a laptop" {
  tab = open_tab("/")
  for width in [360, 768, 1280] {
    tab.resize(width, 800)
    expect not tab.overflows_horizontally(css("html"))
    expect not tab.overflows_horizontally(css(".machine.packer"))
  }
}

test "Undo fits at any width, and moves neither button from under a finger" {
  set_time_limit(120s)
  tab = open_tab("/")
  tab.click("Five-minute shift")
  for width in [320, 360, 736, 768, 1024, 1216, 1264, 1280, 1600] {
    tab.resize(width, 800)
    (jam, send) = (css(".labeler .jam"), css(".labeler .send"))
    tab.click(jam)
    as_undo = (tab.bounding_box(jam), tab.bounding_box(send))
    for part in ["html", ".machine.labeler", ".labeler .jam", ".labeler .send"] {
      expect not tab.overflows_horizontally(css(part))
    }

    tab.click(jam)
    expect (tab.bounding_box(jam), tab.bounding_box(send)) == as_undo
  }
}
