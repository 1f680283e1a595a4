import test_tabs { BrowserTab, css, wait }
import ../helpers { fix_rows, log_times, moment, open_paused, replay, text }
import ../rules/gains { Gain }

expect headline(par - 25) == "You beat par by 2.5 bottles"
expect headline(par + 30) == "You lost 3.0 bottles more than par"
expect headline(par) == "You matched par"

fn advice_on(tenths: Int) -> Text {
  advice([Row { fix: :no_jams(:capper), gain: Gain { tenths, packed: 6 } }])
}

expect advice_on(1) == "“No capper jams” would have gained the most: 0.1 bottles."
expect advice_on(each(0, -10)) == "No single fix gains anything."
expect advice([]) == "No single fix gains anything."

fn play_to_the_end(tab: BrowserTab) {
  tab.click("16×")
  tab.click("Play")
  wait(25s)
}

test "the shift stops at five minutes, and takes no more orders" with test_tabs {
  tab = open_paused("Five-minute shift")
  expect tab.is_checked("Random jams") and tab.is_disabled("Random jams")
  play_to_the_end(tab)
  tab.click("Look at the line")
  expect text(tab, ".clock") == "5:00"
  expect tab.is_disabled("Play") and tab.is_disabled("Send mechanic to the packer")
  tab.press("5")
  tab.press("p")
  expect text(tab, ".packer .send") == "Send mechanic" and tab.is_disabled("Play")
  tab.click("See the shift report")
  tab.click("Try again")
  expect text(tab, ".clock") == "0:00" and tab.count(css(".report")) == 0
  expect not tab.is_disabled("Send mechanic to the packer")
}

test "trying again puts the latest jam first in the log" with test_tabs {
  tab = open_paused("Five-minute shift")
  play_to_the_end(tab)
  tab.click("Look at the line")
  tab.click("At")
  expect log_times(tab) == ["0:43", "0:44"]
  tab.click("See the shift report")
  tab.click("Try again")
  play_to_the_end(tab)
  tab.click("Look at the line")
  expect log_times(tab) == ["0:44", "0:43"]
}

test "the best score is kept after a reload, and a worse shift doesn't replace it" with test_tabs {
  set_time_limit(120s)
  tab = open_paused("Five-minute shift")
  tab.type("Filler speed", "0")
  play_to_the_end(tab)
  [lost, _, best] = tab.texts(css(".report dd")) else panic("the report has three figures")
  expect best == lost and lost != "300.0"
  expect text(tab, ".sum.output").ends_with("+ {lost} lost")

  // A filler that's jammed from the start, with the mechanic elsewhere, loses everything.
  tab.reload()
  tab.click("Five-minute shift")
  expect text(tab, ".target") == "Par is {decimal(par)} bottles lost. Your best is {best}."
  tab.click("Send mechanic to the packer")
  tab.click("Jam the filler")
  play_to_the_end(tab)
  expect tab.texts(css(".report dd")) == ["300.0", decimal(par), best]
}

test "a finished shift is found as it was left, and its report stays closed" with test_tabs {
  tab = open_paused("Five-minute shift")
  play_to_the_end(tab)
  tab.click("Look at the line")
  as_left = tab.screen()
  tab.click("Clean line")
  tab.click("Jam the packer")
  wait(2s)
  tab.click("Five-minute shift")
  wait(2s)
  expect text(tab, ".clock") == "5:00" and tab.is_disabled("Play")
  expect tab.count(css(".report")) == 0 and tab.screen() == as_left

  // Trying again only starts this tab afresh.
  tab.click("See the shift report")
  tab.click("Try again")
  tab.click("Clean line")
  expect tab.is_visible("Undo the packer's jam")
}

test "the shift is replayed as it ends, and the report names the first fix" with test_tabs {
  tab = open_paused("Five-minute shift")
  play_to_the_end(tab)
  expect tab.texts(css(".report dd")) == ["235.0", "66.5", "235.0"]
  expect text(tab, ".advice")
    == "“A mechanic at every machine” would have gained the most: 228.0 bottles."
  tab.click("Look at the line")
  expect moment(tab) == "Up to 5:00"
  expect fix_rows(tab) == [
    "A mechanic at every machine 228.0 (+243)",
    "Mechanic sent at once 211.0 (+226)",
    "No rinser jams 7.0 (0)",
    "No labeler jams 0.0 (+36)",
  ]

  tab.click("See the shift report")
  tab.click("Try again")
  expect moment(tab) == "Not replayed yet" and fix_rows(tab).is_empty()
}

test "replays along the way change neither the shift, its random jams nor the best score"
    with test_tabs {
  set_time_limit(120s)
  tab = open_paused("Five-minute shift")
  tab.click("16×")
  tab.click("Play")
  for _ in 0..12 {
    wait(1s)
    replay(tab)
    for name in tab.texts(css(".fixes .fix")) { tab.click(name) }
  }

  expect tab.is_checked("No rinser jams") and text(tab, ".target") == "Par is 66.5 bottles lost."
  wait(10s)
  with_replays = tab.screen()
  tab.click("Look at the line")
  behind_report = tab.screen()
  tab.reload()
  tab.click("Five-minute shift")
  expect text(tab, ".target") == "Par is 66.5 bottles lost. Your best is 235.0."
  play_to_the_end(tab)
  expect tab.screen() == with_replays
  tab.click("Look at the line")
  expect tab.screen() == behind_report
}
