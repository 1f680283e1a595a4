import random
import test_tabs { css }
import ../helpers { chart_rows, log_times, open_clean_line, open_paused, play, replay, text }

test "the log shows that a long jam can cost nothing, and a short one a lot" with test_tabs {
  tab = open_clean_line()
  expect tab.is_visible("No jams logged.")
  tab.click("Jam the filler")
  play(tab, 2)
  expect text(tab, ".cost") == "2.0 so far"
  play(tab, 8)
  tab.click("Jam the rinser")
  tab.click("Send mechanic to the rinser")

  // The rinser is mended after 10.5 s, but isn't cleared until its gap has crossed the conveyor.
  play(tab, 12)
  expect tab.texts(css(".cost")) == ["0.0 so far", "6.0 bottles"]
  expect tab.is_visible("0 of 2 absorbed by the conveyors")
  play(tab, 6)
  expect tab.texts(css(".stoppages td"))
    == ["Rinser", "0:40", "10.5 s", "Absorbed", "Filler", "0:30", "6.0 s", "6.0 bottles"]
  expect tab.is_visible("1 of 2 absorbed by the conveyors")
}

test "a long log is in pages, with the latest jams first" with test_tabs {
  tab = open_clean_line()
  for _ in 0..6 {
    tab.click("Jam the filler")
    play(tab, 7)
  }

  expect log_times(tab) == ["1:05", "0:58", "0:51", "0:44", "0:37"]
  tab.click("Next page")
  expect log_times(tab) == ["0:30"]
}

test "a jam in a filler that's blocked anyway costs nothing, but isn't called absorbed"
    with test_tabs {
  tab = open_clean_line()
  tab.click("Jam the capper")
  play(tab, 20)
  tab.click("Jam the filler")
  play(tab, 2)
  expect text(tab, ".filler .state") == "Broken"
  expect text(tab, ".verdict span") == "It's broken too, but it would be standing idle anyway."
  play(tab, 8)
  expect tab.texts(css(".cost")) == ["Idle anyway", "16.0 so far"]
  expect tab.is_visible("0 of 2 absorbed by the conveyors")
}

test "a jam that only outlasts its slack because the filler has stopped isn't called absorbed"
    with test_tabs {
  tab = open_clean_line()
  tab.click("Jam the capper")
  play(tab, 12)
  tab.click("Jam the rinser")
  expect text(tab, ".rinser .reason").starts_with("14 s of slack")
  play(tab, 30)
  tab.click("Send mechanic to the rinser")
  play(tab, 20)
  expect tab.texts(css(".stoppages td"))[..4] == ["Rinser", "0:42", "40.5 s", "Idle anyway"]
  expect tab.is_visible("0 of 2 absorbed by the conveyors")
}

test "the log is sorted by machine in line order, and by time and cost as numbers" with test_tabs {
  tab = open_paused("A bad morning")
  tab.click("Machine")
  expect tab.texts(css(".stoppages td:nth-child(1)")) == ["Rinser", "Filler", "Labeler", "Packer"]
  tab.click("Lasted")
  expect tab.texts(css(".stoppages td:nth-child(3)")) == ["8.0 s", "18.6 s", "25.5 s", "46.8 s"]
  for _ in 0..2 { tab.click("Lost") }
  expect tab.texts(css(".cost"))[..2] == ["11.5 bottles", "8.0 bottles"]
}

test "each tab's log keeps its own order" with test_tabs {
  tab = open_paused("A bad morning")
  expect log_times(tab) == ["1:28", "1:25", "0:50", "0:24"]
  tab.click("Two jams at once")
  tab.click("At")
  expect log_times(tab) == ["0:28", "0:33"]
  tab.click("A bad morning")
  expect log_times(tab) == ["1:28", "1:25", "0:50", "0:24"]
  tab.click("Two jams at once")
  expect log_times(tab) == ["0:28", "0:33"]
}

test "starting over puts back the order of that tab's log, and of no other" with test_tabs {
  tab = open_paused("A bad morning")
  for scenario in ["Two jams at once", "A bad morning"] {
    tab.click(scenario)
    tab.click("At")
  }

  expect log_times(tab) == ["0:24", "0:50", "1:25", "1:28"]
  tab.click("Start over")
  expect log_times(tab) == ["1:28", "1:25", "0:50", "0:24"]
  tab.click("Two jams at once")
  expect log_times(tab) == ["0:28", "0:33"]
}

test "starting over goes back to five rows a page" with test_tabs {
  tab = open_paused("A bad morning")
  for machine in ["rinser", "capper"] { tab.click("Jam the {machine}") }
  tab.type("Rows per page", "10")
  expect tab.count(css(".cost")) == 6
  tab.click("Start over")
  for machine in ["rinser", "capper"] { tab.click("Jam the {machine}") }
  expect tab.count(css(".cost")) == 5 and tab.value("Rows per page") == "5"
}

test "undoing the only jam on the log's last page goes back to the page before" with test_tabs {
  tab = open_clean_line()
  for machine in ["capper", "filler", "filler", "filler", "filler", "filler"] {
    tab.click("Jam the {machine}")
    play(tab, 7)
  }

  tab.click("Next page")
  expect log_times(tab) == ["0:30"]
  tab.click("Undo the capper's jam")
  expect log_times(tab) == ["1:05", "0:58", "0:51", "0:44", "0:37"]

  // It stays on that page when the log grows again.
  tab.click("Jam the packer")
  expect log_times(tab) == ["1:12", "1:05", "0:58", "0:51", "0:44"]
}

test "the log and the fixes don't deny a jam that was undone, and its charge is given"
    with test_tabs {
  tab = open_clean_line()
  tab.click("Jam the packer")
  play(tab, 70)
  expect tab.count(css(".undone")) == 0
  tab.click("Undo the packer's jam")
  play(tab, 80)
  replay(tab)
  expect text(tab, ".progress")
    == "No fix applies. No jam was in the log, and no speed had been changed."
  expect tab.is_visible("No jams logged.") and text(tab, ".undone") == "Undone jams: 27.0 bottles"

  tab.click("Jam the capper")
  tab.click("Send mechanic to the capper")
  play(tab, 60)
  expect text(tab, ".cost") == "Absorbed" and text(tab, ".undone") == "Undone jams: 27.0 bottles"
}

test "a jam that stays isn't counted with its machine's undone one" with test_tabs {
  tab = open_clean_line()
  tab.click("Jam the capper")
  play(tab, 60)
  tab.click("Undo the capper's jam")
  play(tab, 150)
  tab.click("Jam the capper")
  tab.click("Send mechanic to the capper")
  play(tab, 60)
  expect text(tab, ".undone") == "Undone jams: 46.0 bottles"
}

test "the total for undone jams grows while a rinser's gap is still arriving" with test_tabs {
  set_time_limit(120s)
  tab = open_clean_line()
  tab.click("Jam the capper")
  play(tab, 24)
  tab.click("Undo the capper's jam")
  play(tab, 66)
  tab.click("Jam the rinser")
  play(tab, 30)
  tab.click("Undo the rinser's jam")
  expect text(tab, ".undone") == "Undone jams: 20.0 bottles"
  play(tab, 3)
  expect text(tab, ".undone") == "Undone jams: 23.0 bottles"
  play(tab, 27)
  expect text(tab, ".undone") == "Undone jams: 26.0 bottles"
  expect chart_rows(tab)[..2] == ["Rinser jams 16.0", "Capper jams 10.0"]
}

test "nothing is said of undone jams that were charged nothing" with test_tabs {
  tab = open_clean_line()
  tab.click("Jam the packer")
  play(tab, 1)
  tab.click("Jam the filler")
  play(tab, 14)
  tab.click("Undo the packer's jam")
  play(tab, 75)
  expect text(tab, ".cost") == "6.0 bottles" and tab.count(css(".undone")) == 0
}

// The sum of the figures with a decimal point in these texts, in tenths.
fn total_in(texts: [Text]) -> Int {
  words = texts.flat_map(shown => shown.split(' ').list())
  words.filter(word => word.has('.')).filter_map(word => word.replace(".", "").to_int()).sum()
}

test "the log and the line under it account for all that jams have been charged" with test_tabs {
  set_time_limit(120s)
  var rng = random.new(each(0..4))
  tab = open_paused("Nothing's broken")

  // Five jams fit on the log's first page.
  var jams_left = 5
  for _ in 0..14 {
    station = Station.all[rng.below(5)]
    if tab.is_visible("Undo the {station.name}'s jam") {
      tab.click("Undo the {station.name}'s jam")
      jams_left += 1
    } else if jams_left > 0 {
      tab.click("Jam the {station.name}")
      jams_left -= 1
    }

    play(tab, 1 + rng.below(20))
    charged = total_in([tab.texts(css(".sum.idle b"))[1]])
    expect total_in(tab.texts(css(".cost, .undone"))) == charged
  }
}
