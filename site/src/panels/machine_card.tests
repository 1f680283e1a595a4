import test_tabs { BrowserTab, css, wait }
import ../helpers { open_clean_line, open_paused, play, text }

with test_tabs

test "a jam shows on every machine that it holds up, until the mechanic mends it" {
  tab = open_clean_line()
  tab.click("Jam the capper")
  expect text(tab, ".capper .jam") == "Undo"
  expect text(tab, ".capper .reason") == "14 s of slack · fix takes 11 s"
  play(tab, 20)
  expect tab.texts(css(".state")) == ["Blocked", "Blocked", "Broken", "Starved", "Starved"]
  expect tab.count(css(".reason", text: "By the capper's jam")) == 4
  expect tab.count(css(".cabinet.tone-broken", text: "Capper")) == 1

  tab.click("Send mechanic to the capper")
  expect text(tab, ".capper .send") == "On her way"
    and text(tab, ".filler .send") == "Send mechanic"
  play(tab, 5)
  expect text(tab, ".capper .send") == "Mending, 6 s"
  play(tab, 25)
  expect text(tab, ".capper .send") == "Standing by"
  expect tab.count(css(".state", text: "Running")) == 5 and not tab.is_disabled("Jam the capper")
}

test "a slider sets its own machine's speed" {
  tab = open_clean_line()
  tab.type("Labeler speed", "0")
  expect tab.texts(css(".rate")) == ["75/min", "60/min", "75/min", "30/min", "75/min"]
  play(tab, 70)
  expect tab.texts(css(".state")) == ["Blocked", "Blocked", "Blocked", "Running", "Starved"]
  expect text(tab, ".filler .reason") == "Waiting on the labeler"
  expect text(tab, ".labeler .reason") == "Slower than the filler could go"
}

test "the countdown turns red just when the mechanic can no longer be in time" {
  (delay, warnings, lost) = each((3, 0, "0.0"), (4, 1, "0.5"))
  tab = open_clean_line()
  tab.click("Jam the rinser")
  play(tab, delay)
  expect text(tab, ".rinser .reason") == "{14 - delay} s of slack · fix takes 11 s"
  expect tab.count(css(".late")) == warnings
  tab.click("Send mechanic to the rinser")
  play(tab, 25)
  expect text(tab, ".sum.idle").starts_with("{lost} s filler idle")
}

test "the time for a fix includes the bottle that the machine has to finish first" {
  tab = open_clean_line()
  tab.click("Send mechanic to the capper")
  play(tab, 10)
  tab.type("Capper speed", "0")
  play(tab, 13)

  // The capper is halfway through a bottle that takes 2 s, and its repair takes 8 s.
  tab.click("Jam the capper")
  (countdown, warnings) = (text(tab, ".capper .reason"), tab.count(css(".late")))
  play(tab, 10)
  expect text(tab, ".cost") == "1.0 bottles"
  expect (countdown, warnings) == ("8 s of slack · fix takes 9 s", 1)
}

test "the countdown stays red between whole seconds" {
  tab = open_clean_line()
  tab.click("Jam the rinser")
  play(tab, 4)
  tab.click("Send mechanic to the rinser")
  expect tab.count(css(".late")) == 1
  tab.set_frame_rate(10)
  tab.click("1×")
  tab.click("Play")
  wait(850ms)
  expect tab.count(css(".late")) == 1
}

test "frame by frame at any rate, the countdown is red just if the jam will cost something" {
  set_time_limit(120s)
  (rate, frame_rate) = each(("1×", 4), ("4×", 10), ("16×", 25))
  tab = open_clean_line()
  tab.click("Jam the capper")
  play(tab, 3)

  // She has half a second in hand now, so these delays fall on both sides of being too late.
  tab.set_frame_rate(20)
  tab.click("1×")
  tab.click("Play")
  wait(each(320ms, 620ms, 720ms, 1220ms))
  var warnings = Set.of([tab.count(css(".late"))])
  tab.click("Send mechanic to the capper")
  tab.set_frame_rate(frame_rate)
  tab.click(rate)
  for _ in 0..6 {
    warnings.add(tab.count(css(".late")))
    wait(1s / frame_rate)
  }

  tab.set_frame_rate(4)
  tab.click("16×")
  wait(1s)
  expect warnings == Set.of([if text(tab, ".cost") == "Absorbed" { 0 } else { 1 }])
}

// What the machine's card says of its jam, and whether that's in red.
fn slack_shown(tab: BrowserTab, machine: Str) -> (Text, Bool) {
  (text(tab, ".{machine} .reason"), tab.count(css(".{machine} .late")) == 1)
}

test "a jam that a slow packer covers for over two minutes has minutes of slack" {
  set_time_limit(120s)
  tab = open_clean_line()
  tab.type("Packer speed", "0")
  play(tab, 210)
  tab.click("Jam the rinser")
  expect slack_shown(tab, "rinser") == ("Minutes of slack · fix takes 11 s", false)
  expect text(tab, ".verdict strong") == "The filler keeps being blocked by the slow packer."
  expect text(tab, ".verdict span")
    == "The capper and the labeler are only passing the queue along."
  play(tab, 40)
  expect text(tab, ".rinser .reason") == "101 s of slack · fix takes 11 s"
}

// At 16×, the card is drawn from a copy of the shift that doesn't have the new jam yet.
test "a random jam shows its slack in the very frame that it strikes" {
  set_time_limit(120s)
  tab = open_paused("Five-minute shift")
  play(tab, 42)
  tab.set_frame_rate(100)
  tab.click("16×")
  tab.click("Play")
  while tab.count(css(".cost")) == 0 { wait(10ms) }
  expect text(tab, ".labeler .reason") == "29 s of slack · fix takes 17 s"
}

test "a jam after the bottleneck shortens the slack of one that the bottleneck covers" {
  tab = open_paused("Nothing's broken")
  tab.click("Jam the packer")
  play(tab, 20)
  tab.click("Jam the capper")
  expect slack_shown(tab, "capper") == ("5 s of slack · fix takes 11 s", true)
  play(tab, 60)
  expect tab.texts(css(".cost")) == ["55.2 so far", "0.0 so far"]
  expect slack_shown(tab, "capper") == ("No slack left · fix takes 11 s", true)
  expect slack_shown(tab, "packer") == ("3 s of slack · fix takes 23 s", true)
}

test "a jam after the bottleneck shortens the filler's slack too" {
  tab = open_paused("Nothing's broken")
  tab.click("Jam the packer")
  play(tab, 23)
  tab.click("Jam the filler")
  expect text(tab, ".filler .late") == "2 s of slack"
  play(tab, 4)
  expect text(tab, ".filler .late") == "No slack left"
  play(tab, 5)
  expect tab.texts(css(".cost"))[0] == "4.2 bottles"
}

test "jamming the bottleneck takes away the slack that its cover gave" {
  tab = open_paused("Nothing's broken")
  tab.click("Jam the capper")
  tab.click("Send mechanic to the capper")
  play(tab, 3)
  expect slack_shown(tab, "capper") == ("21 s of slack · fix takes 8 s", false)
  tab.click("Jam the labeler")
  expect slack_shown(tab, "capper") == ("1 s of slack · fix takes 8 s", true)
  play(tab, 4)
  expect slack_shown(tab, "capper") == ("No slack left · fix takes 4 s", true)
  play(tab, 5)
  expect tab.texts(css(".cost"))[1] == "6.7 bottles"
}

test "a slow rinser that's jammed gives a later jam no slack" {
  tab = open_clean_line()
  tab.type("Rinser speed", "1")
  play(tab, 10)
  tab.click("Jam the packer")
  play(tab, 50)
  tab.click("Jam the rinser")
  play(tab, 70)
  expect tab.texts(css(".cost")) == ["0.0 so far", "70.0 so far"]
  expect text(tab, ".packer .late") == "No slack left"
  expect text(tab, ".rinser .reason").starts_with("1 s of slack")
}

test "frame by frame at any rate, the slack is gone as soon as the jam is charged" {
  set_time_limit(120s)
  (rate, frame_rate) = each(("1×", 10), ("4×", 40), ("16×", 100))
  tab = open_clean_line()
  tab.click("Jam the capper")
  play(tab, 13)
  tab.set_frame_rate(frame_rate)
  tab.click(rate)
  tab.click("Play")
  while text(tab, ".cost") == "0.0 so far" { wait(1s / frame_rate) }
  expect slack_shown(tab, "capper") == ("No slack left · fix takes 11 s", true)
}
