import test_tabs { BrowserTab, becomes_true, css, wait }
import ../helpers { open_clean_line, open_paused, play, text, fix_rows, moment, replay }
import ../rules/plant { Station }

with test_tabs

const bad_morning_rows: List<Text> = [
  "A mechanic at every machine 23.5 (+24)",
  "Mechanic sent at once 20.0 (+21)",
  "No packer jams 10.0 (+12)",
  "No labeler jams 6.0 (+7)",
  "Capper at 75 2.0 (0)",
  "No rinser jams 0.0 (0)",
  "No filler jams 0.0 (0)",
]

fn replay_the_bad_morning() -> BrowserTab {
  tab = open_paused("A bad morning")
  tab.click("Send mechanic to the packer")
  play(tab, 165)
  replay(tab)
  tab
}

const no_together = "Gains don't add up. Tick two or more to replay them as one."

// Ticks or unticks these rows, and returns what "Together" then says.
fn toggle(tab: BrowserTab, names: [Str]) -> Text {
  for name in names { tab.click(name) }
  wait(250ms)
  text(tab, ".together")
}

test "the panel says when no fix applies, and makes it plain when one does worse" {
  set_time_limit(120s)
  tab = open_clean_line()
  expect moment(tab) == "Not replayed yet"
  replay(tab)
  expect moment(tab) == "Up to 0:30" and text(tab, ".progress").starts_with("No fix applies.")
  expect fix_rows(tab).is_empty()

  tab.type("Capper speed", "1")
  tab.type("Labeler speed", "1")
  play(tab, 570)
  replay(tab)
  expect moment(tab) == "Up to 10:00"
  expect fix_rows(tab) == ["Capper at 75 14.7 (0)", "Labeler at 75 −3.0 (−1)"]
  expect tab.count(css(".fixes .badge")) == 1
  expect text(tab, ".fixes tr:nth-child(2) .badge") == "Does worse"

  // The scale runs from −3.0 to 14.7, so zero is 17% of the way along.
  expect tab.attribute(css(".fixes tr:nth-child(1) .bar"), "style") == "left: 17%; width: 83%;"
  expect tab.attribute(css(".fixes .worse .bar"), "style") == "left: 0%; width: 17%;"
  expect toggle(tab, ["Capper at 75", "Labeler at 75"]) == "Together: gain 165.0, packed +177"
}

test "having no jams doesn't do worse for having brought a reject forward" {
  tab = open_clean_line()
  play(tab, 100)
  tab.click("Jam the packer")
  tab.click("Send mechanic to the packer")
  play(tab, 20)
  replay(tab)
  expect fix_rows(tab) == [
    "Mechanic sent at once 0.0 (0)",
    "A mechanic at every machine 0.0 (+6)",
    "No packer jams −1.0 (+17)",
  ]
  expect not tab.is_visible("Does worse")

  // A negative gain is red all the same.
  expect tab.texts(css(".fixes .worse .gain")) == ["−1.0"]
}

test "neither a row nor Together does worse if it packs more" {
  tab = open_clean_line()
  tab.type("Packer speed", "6")
  play(tab, 30)
  tab.click("Jam the packer")
  play(tab, 40)
  replay(tab)
  expect fix_rows(tab) == [
    "Packer at 75 2.0 (+2)",
    "No packer jams −2.0 (+38)",
    "Mechanic sent at once −2.0 (+33)",
    "A mechanic at every machine −2.0 (+38)",
  ]
  expect toggle(tab, ["Mechanic sent at once", "A mechanic at every machine"])
    == "Together: gain −2.0, packed +38"
  expect not tab.is_visible("Does worse")
}

test "a row and Together still do worse if they lose more and pack fewer" {
  tab = open_paused("Two jams at once")
  tab.click("Send mechanic to the capper")
  play(tab, 11)
  tab.click("Send mechanic to the packer")
  play(tab, 135)

  // A speed that's changed at the last moment gives a fix that adds nothing to another.
  tab.type("Rinser speed", "5")
  replay(tab)
  expect fix_rows(tab).last() == "Mechanic sent at once −16.5 (−10)"
  expect text(tab, ".fixes tr:last-child .badge") == "Does worse"
  expect toggle(tab, ["Mechanic sent at once", "Rinser at 75"])
    == "Together: gain −16.5, packed −10 Does worse"
}

test "the filler's fix is to stay at 60" {
  tab = open_clean_line()
  tab.type("Filler speed", "1")
  play(tab, 60)
  tab.type("Filler speed", "3")
  play(tab, 90)
  replay(tab)
  expect fix_rows(tab) == ["Filler at 60 20.0 (+20)"] and tab.count(css(".together")) == 0
}

test "a speed that's put back before any time passes still has its row" {
  tab = open_clean_line()
  tab.type("Packer speed", "5")
  tab.type("Packer speed", "4")
  play(tab, 30)
  replay(tab)
  expect fix_rows(tab) == ["Packer at 75 0.0 (0)"]
}

test "a tab's panel keeps to its moment, until it's renewed or the tab is started over" {
  set_time_limit(120s)
  tab = replay_the_bad_morning()
  expect fix_rows(tab) == bad_morning_rows
  expect tab.texts(css(".cost"))[2..] == ["11.5 bottles", "Absorbed"]
  mechanics = ["Mechanic sent at once", "A mechanic at every machine"]
  expect toggle(tab, mechanics) == "Together: gain 23.5, packed +24"
  expect toggle(tab, mechanics) == no_together
  expect toggle(tab, ["No rinser jams"]) == no_together
  expect toggle(tab, ["No packer jams"]) == "Together: gain 21.0, packed +22"
  tab.click("Clean line")
  expect moment(tab) == "Not replayed yet" and fix_rows(tab).is_empty()
  tab.click("Start over")

  tab.click("A bad morning")
  tab.click("Jam the filler")
  play(tab, 60)
  expect moment(tab) == "Up to 5:00" and fix_rows(tab) == bad_morning_rows
  expect tab.is_checked("No rinser jams") and not tab.is_checked("No filler jams")
  expect text(tab, ".together") == "Together: gain 21.0, packed +22"
  _ = toggle(tab, ["No labeler jams", "Capper at 75", "No filler jams"])
  expect toggle(tab, mechanics) == "Together: gain 35.5, packed +36"

  replay(tab)
  expect moment(tab) == "Up to 6:00" and fix_rows(tab).size == 7
  expect fix_rows(tab) != bad_morning_rows and text(tab, ".together") == no_together
  expect not tab.texts(css(".fixes .fix")).any(name => tab.is_checked(name))
  tab.click("Start over")
  expect moment(tab) == "Not replayed yet" and fix_rows(tab).is_empty()
}

test "an answer that's on its way goes to the tab that asked, unless that's started over" {
  tab = open_paused("A bad morning")
  tab.click("Replay the shift")
  expect text(tab, ".progress") == "Replaying…" and fix_rows(tab).is_empty()
  tab.click("Two jams at once")
  expect moment(tab) == "Not replayed yet" and text(tab, ".progress") != "Replaying…"
  tab.click("Replay the shift")
  tab.click("The late gap")
  tab.click("Replay the shift")
  tab.click("Start over")
  wait(1s)
  expect moment(tab) == "Not replayed yet" and fix_rows(tab).is_empty()
  tab.click("Two jams at once")
  expect moment(tab) == "Up to 0:34" and fix_rows(tab).size == 4
  tab.click("A bad morning")
  expect moment(tab) == "Up to 2:15" and fix_rows(tab).size == 7
}

test "Together never gives the figures for other ticks, another tab or an earlier replay" {
  tab = open_paused("A bad morning")
  replay(tab)
  tab.click("The late gap")
  replay(tab)
  tab.click("No rinser jams")
  tab.click("Mechanic sent at once")
  expect text(tab, ".together") == "Together: Replaying…"
  tab.click("A bad morning")
  expect toggle(tab, []) == no_together and not tab.is_checked("No rinser jams")
  tab.click("The late gap")
  expect text(tab, ".together") == "Together: gain 0.0, packed 0"

  tab.click("A mechanic at every machine")
  expect text(tab, ".together") == "Together: Replaying…"
  expect toggle(tab, ["No rinser jams", "Mechanic sent at once"]) == no_together

  tab.click("No rinser jams")
  replay(tab)
  expect text(tab, ".together") == no_together

  tab.click("No rinser jams")
  tab.click("Mechanic sent at once")
  tab.click("Start over")
  wait(1s)
  expect tab.count(css(".together")) == 0
}

test "the panel works by keyboard, and fits a phone" {
  tab = open_paused("A bad morning")
  tab.resize(320, 700)
  tab.press_in("Replay the shift", "enter")
  expect becomes_true(10s, () => fix_rows(tab).size == 7)
  names = tab.texts(css(".fixes .fix"))

  // The table itself is the first stop, since it could scroll.
  tab.press("tab")
  for name in names[..2] {
    tab.press("tab")
    tab.press("space")
    expect tab.is_checked(name)
  }

  expect becomes_true(10s, () => text(tab, ".together").starts_with("Together: gain"))
  expect tab.is_focused(names[1])
  expect not tab.overflows_horizontally(css("html"))
    and not tab.overflows_horizontally(css(".fixes"))
  tab.press("5")
  expect text(tab, ".packer .send") == "On her way"
}

test "a two-hour shift is replayed while another tab runs" {
  set_time_limit(10m)
  tab = open_clean_line()
  for station in Station.all {
    tab.type("{station.title} speed", "2")
    tab.click("Jam the {station.name}")
    tab.press("{Int(station) + 1}")
    play(tab, 20)
  }

  tab.click("16×")
  tab.click("Play")
  wait(450s)
  tab.click("Replay the shift")
  asked_at = moment(tab)
  expect asked_at.starts_with("Up to 122:") and text(tab, ".progress") == "Replaying…"
  tab.click("The late gap")
  wait(2.6s)
  expect text(tab, ".clock") == "0:42"
    and moment(tab) == "Not replayed yet"
    and fix_rows(tab).is_empty()
  tab.click("Clean line")
  expect moment(tab) == asked_at and fix_rows(tab).size == 12

  tab.click("Replay the shift")
  tab.click("Start over")
  wait(2s)
  expect moment(tab) == "Not replayed yet" and fix_rows(tab).is_empty()
}
