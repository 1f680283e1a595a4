// Undo, as it shows across the page: on a machine's card, in the log and in the replays.
import test_tabs { BrowserTab, css, wait }
import ./helpers { fix_rows, open_clean_line, open_paused, play, replay, text }

with test_tabs

// What the machine's button reads, and whether it can be pressed.
fn jam_button(tab: BrowserTab, machine: Str) -> (Text, Bool) {
  (text(tab, ".{machine} .jam"), not tab.is_disabled(css(".{machine} .jam")))
}

fn log_rows(tab: BrowserTab) -> List<Text> {
  if tab.count(css(".cost")) == 0 { return [] }
  tab.texts(css(".stoppages tbody td")).chunks(4).map(cells => cells.join(", "))
}

fn expect_empty_log(tab: BrowserTab) {
  expect log_rows(tab).is_empty() and tab.is_visible("No jams logged.")
  expect tab.is_visible("0 of 0 absorbed by the conveyors")
}

// The bottles that are fed in, packed and lost.
fn counts(tab: BrowserTab) -> (Text, Text, Text) {
  (bottles, output) = (tab.texts(css(".sum.bottles b")), tab.texts(css(".sum.output b")))
  (bottles[0], bottles[1], output[3])
}

fn says_no_fix_applies(tab: BrowserTab) -> Bool {
  text(tab, ".progress").starts_with("No fix applies.") and fix_rows(tab).is_empty()
}

test "one key jams a machine and undoes it, and the shift runs as if it never had" {
  key = each("enter", "space")
  tab = open_clean_line()
  tab.press_in("Jam the filler", key)
  expect jam_button(tab, "filler") == ("Undo", true) and tab.is_focused("Undo the filler's jam")
  expect log_rows(tab).size == 1
  tab.press(key)
  expect jam_button(tab, "filler") == ("Jam", true) and tab.is_focused("Jam the filler")
  expect_empty_log(tab)
  play(tab, 90)
  expect counts(tab) == ("141", "99", "0.0")
  replay(tab)
  expect says_no_fix_applies(tab)
}

test "an undo winds back no bottles, and doesn't need the mechanic" {
  tab = open_clean_line()
  tab.click("Jam the capper")
  play(tab, 10)
  expect text(tab, ".capper .state") == "Broken" and text(tab, ".after-filler .load") == "16 of 20"
  tab.click("Undo the capper's jam")
  expect text(tab, ".after-filler .load") == "16 of 20" and text(tab, ".clock") == "0:40"
  expect_empty_log(tab)
  expect text(tab, ".filler .send") == "Standing by"
  play(tab, 80)
  expect counts(tab) == ("141", "99", "0.0")
  expect tab.attribute(css(".strip-capper .tone-broken"), "width") == "100"
}

test "after an undo the mechanic stands by, and the next jam takes the full time" {
  set_time_limit(120s)
  tab = open_clean_line()
  tab.click("Jam the packer")
  tab.click("Send mechanic to the packer")
  play(tab, 15)
  expect text(tab, ".packer .send") == "Mending, 8 s"
  tab.click("Undo the packer's jam")
  expect text(tab, ".packer .send") == "Standing by"
  play(tab, 75)
  tab.click("Jam the packer")
  play(tab, 60)
  expect log_rows(tab) == ["Packer, 2:00, 15.0 s, Absorbed"]
  expect counts(tab).1 == "154" and counts(tab).2 == "3.0"
  expect tab.texts(css(".losses .cause")).all(cause => cause.ends_with("rejects"))
}

test "the jams that a tab opens with can't be undone, and stay when another is" {
  set_time_limit(120s)
  tab = open_paused("Two jams at once")
  expect jam_button(tab, "capper") == ("Jam", false) and jam_button(tab, "packer") == ("Jam", false)
  tab.click("Jam the labeler")
  tab.click("Undo the labeler's jam")
  expect log_rows(tab).map(row => row.cut(',').0) == ["Capper", "Packer"]
  tab.click("Send mechanic to the capper")
  play(tab, 11)
  tab.click("Send mechanic to the packer")
  play(tab, 135)
  expect counts(tab).1 == "150"
  replay(tab)
  expect fix_rows(tab) == [
    "No capper jams 0.0 (0)",
    "No packer jams 0.0 (+6)",
    "A mechanic at every machine 0.0 (+6)",
    "Mechanic sent at once −16.5 (−10)",
  ]
}

test "random jams can't be undone, and nothing can once the five minutes are over" {
  set_time_limit(120s)
  tab = open_paused("Five-minute shift")
  play(tab, 10)
  tab.click("Jam the packer")
  tab.click("Undo the packer's jam")
  play(tab, 280)
  expect jam_button(tab, "labeler") == ("Jam", false)
    and jam_button(tab, "rinser") == ("Jam", false)
  tab.click("Jam the packer")
  expect jam_button(tab, "packer") == ("Undo", true)
  tab.click("Play")
  wait(5s)
  expect tab.texts(css(".report dd"))[..2] == ["235.0", "66.5"]
  tab.click("Look at the line")
  expect text(tab, ".clock") == "5:00" and jam_button(tab, "packer") == ("Undo", false)
  expect log_rows(tab).map(row => row.split(',').list()[..2].join(","))
    == ["Packer, 4:50", "Rinser, 0:44", "Labeler, 0:43"]
}

test "an undo belongs to its tab, and leaves the rows of fixes until the next replay" {
  tab = open_clean_line()
  tab.click("Jam the labeler")
  replay(tab)
  rows = fix_rows(tab)
  expect rows.size == 3
  tab.click("The late gap")
  expect jam_button(tab, "labeler") == ("Jam", true) and jam_button(tab, "rinser") == ("Jam", false)
  tab.click("Clean line")
  expect jam_button(tab, "labeler") == ("Undo", true)
  tab.click("Undo the labeler's jam")
  expect fix_rows(tab) == rows
  replay(tab)
  expect says_no_fix_applies(tab)

  tab.click("Jam the labeler")
  tab.click("Send mechanic to the labeler")
  play(tab, 30)
  expect jam_button(tab, "labeler") == ("Jam", true)
  expect log_rows(tab) == ["Labeler, 0:30, 16.4 s, Absorbed"]
}

test "an undo works while the line plays, and leaves the same machine's jam in another tab" {
  tab = open_paused("The late gap")
  tab.click("Jam the capper")
  tab.click("Clean line")
  tab.click("Jam the capper")
  wait(2s)
  tab.click("Undo the capper's jam")
  wait(1s)
  expect text(tab, ".capper .state") == "Running" and tab.is_visible("Pause")
  expect_empty_log(tab)
  tab.click("The late gap")
  expect jam_button(tab, "capper") == ("Undo", true) and log_rows(tab).size == 2
}
