import test_tabs { css, open_tab, wait }
import ../helpers { open_clean_line, play, text }

with test_tabs

test "the page opens on a line that's running and already has a story" {
  tab = open_tab("/")
  expect tab.is_visible("Pause") and text(tab, ".packer .state") == "Broken"
  expect tab.texts(css(".losses .cause")) == ["Rinser jams", "Filler jams", "Capper rejects"]
  expect tab.is_visible("1 of 4 absorbed by the conveyors")
}

test "a puzzle waits until it has been read" {
  tab = open_tab("/")
  tab.click("16×")
  tab.click("Two jams at once")
  wait(5s)
  expect text(tab, ".clock") == "0:34" and tab.is_visible("Paused. Press to play.")
  expect text(tab, ".capper .reason") == "13 s of slack · fix takes 11 s"
  expect text(tab, ".packer .reason").starts_with("37 s of slack")
  tab.click("Paused. Press to play.")
  wait(2.1s)
  expect text(tab, ".clock") == "0:36" and not tab.is_visible("Paused. Press to play.")
}

test "random jams come once they're switched on, and starting over clears everything" {
  tab = open_clean_line()
  tab.click("Random jams")
  tab.type("Packer speed", "6")
  play(tab, 100)
  expect tab.count(css(".state", text: "Broken")) > 0

  tab.click("Start over")
  expect text(tab, ".clock") == "0:30" and tab.is_visible("No jams logged.")
  expect not tab.is_checked("Random jams") and tab.value("Packer speed") == "4"
}

test "a tab keeps its shift until it's started over" {
  tab = open_clean_line()
  tab.click("Jam the packer")
  play(tab, 20)
  as_left = tab.screen()
  tab.click("The late gap")
  wait(20s)
  tab.click("Start over")
  tab.focus("The late gap")
  for _ in 0..3 { tab.press("right") }
  expect text(tab, ".clock") == "0:50" and tab.is_visible("Paused. Press to play.")
  expect text(tab, ".segmented [aria-pressed=true]") == "4×"
  expect tab.texts(css(".stoppages td"))[..2] == ["Packer", "0:30"]
  expect tab.screen() == as_left

  tab.click("Clean line")
  expect tab.screen() == as_left
  tab.click("Start over")
  expect text(tab, ".clock") == "0:30" and tab.is_visible("No jams logged.")
}

test "a tab that's left playing waits, goes on at its own rate, and is new after a reload" {
  tab = open_tab("/")
  tab.click("4×")
  wait(2.1s)
  tab.click("Two jams at once")
  wait(20s)
  tab.click("A bad morning")
  expect text(tab, ".clock") == "2:23"
  wait(2s)
  expect text(tab, ".clock") == "2:31"
  tab.reload()
  expect text(tab, ".clock") == "2:15" and text(tab, ".segmented [aria-pressed=true]") == "1×"
}
