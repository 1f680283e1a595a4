import test_tabs { BrowserTab, css, wait }
import ../helpers { open_clean_line, open_paused, play, text, fix_rows, moment, replay }

with test_tabs

const bad_morning_rows: List<Text> = [
  "A mechanic at every machine 23.5 (+24)",
  "Mechanic sent at once 20.0 (+21)",
  "No packer jams 10.0 (+12)",
  "No labeler jams 6.0 (+7)",
  "Capper at 75 2.0 (0)",
  "No rinser jams 0.0 (0)",
  "No filler jams 0.0 (0)",
]

fn replay_the_bad_morning() -> BrowserTab {
  tab = open_paused("A bad morning")
  tab.click("Send mechanic to the packer")
  play(tab, 165)
  replay(tab)
  tab
}

test "the panel says when no fix applies, and makes it plain when one does worse" {
  set_time_limit(120s)
  tab = open_clean_line()
  expect moment(tab) == "Not replayed yet"
  replay(tab)
  expect moment(tab) == "Up to 0:30" and text(tab, ".progress").starts_with("No fix applies.")
  expect fix_rows(tab).is_empty()

  tab.type("Capper speed", "1")
  tab.type("Labeler speed", "1")
  play(tab, 570)
  replay(tab)
  expect moment(tab) == "Up to 10:00"
  expect fix_rows(tab) == ["Capper at 75 14.7 (0)", "Labeler at 75 −3.0 (−1)"]
  expect tab.count(css(".fixes .badge")) == 1
  expect text(tab, ".fixes tr:nth-child(2) .badge") == "Does worse"

  // The scale runs from −3.0 to 14.7, so zero is 17% of the way along.
  expect tab.attribute(css(".fixes tr:nth-child(1) .bar"), "style") == "left: 17%; width: 83%;"
  expect tab.attribute(css(".fixes .worse .bar"), "style") == "left: 0%; width: 17%;"
}

test "the filler's fix is to stay at 60" {
  tab = open_clean_line()
  tab.type("Filler speed", "1")
  play(tab, 60)
  tab.type("Filler speed", "3")
  play(tab, 90)
  replay(tab)
  expect fix_rows(tab) == ["Filler at 60 20.0 (+20)"]
}

test "a tab's panel keeps to its moment, until it's renewed or the tab is started over" {
  tab = replay_the_bad_morning()
  expect fix_rows(tab) == bad_morning_rows
  expect tab.texts(css(".cost"))[2..] == ["11.5 bottles", "Absorbed"]
  tab.click("Clean line")
  expect moment(tab) == "Not replayed yet" and fix_rows(tab).is_empty()
  tab.click("Start over")

  tab.click("A bad morning")
  tab.click("Jam the filler")
  play(tab, 60)
  expect moment(tab) == "Up to 5:00" and fix_rows(tab) == bad_morning_rows

  replay(tab)
  expect moment(tab) == "Up to 6:00" and fix_rows(tab).size == 7
  expect fix_rows(tab) != bad_morning_rows
  tab.click("Start over")
  expect moment(tab) == "Not replayed yet" and fix_rows(tab).is_empty()
}

test "an answer that's on its way goes to the tab that asked, unless that's started over" {
  tab = open_paused("A bad morning")
  tab.click("Replay the shift")
  expect text(tab, ".progress") == "Replaying…" and fix_rows(tab).is_empty()
  tab.click("Two jams at once")
  expect moment(tab) == "Not replayed yet" and text(tab, ".progress") != "Replaying…"
  tab.click("Replay the shift")
  tab.click("The late gap")
  tab.click("Replay the shift")
  tab.click("Start over")
  wait(1s)
  expect moment(tab) == "Not replayed yet" and fix_rows(tab).is_empty()
  tab.click("Two jams at once")
  expect moment(tab) == "Up to 0:34" and fix_rows(tab).size == 4
  tab.click("A bad morning")
  expect moment(tab) == "Up to 2:15" and fix_rows(tab).size == 7
}
