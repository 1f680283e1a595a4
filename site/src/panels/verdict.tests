import test_tabs { css }
import ../helpers { chart_rows, fix_rows, open_clean_line, open_paused, play, replay, text }
import ../rules/plant { Speed }
import ../rules/scenario { Scenario }
import ../rules/shift { Order }

with test_tabs

test "a packer's jam is absorbed at first, and then blamed across the machines between" {
  tab = open_clean_line()
  expect text(tab, ".verdict") == "The filler is running flat out. No idle time is being charged."
  tab.click("Jam the packer")
  play(tab, 40)
  expect text(tab, ".verdict span") == "So far, the conveyors are absorbing the packer's jam."
  expect tab.count(css(".blame")) == 0

  // Three conveyors have 42 free places, and the 43rd bottle is the first that can't leave.
  play(tab, 10)
  expect text(tab, ".verdict strong") == "The filler is blocked by the packer's jam."
  expect text(tab, ".blame text") == "7.0 s charged"
  expect tab.attribute(css(".blame .tip"), "transform") == "translate(1323)"
}

test "the jams that are being absorbed are counted, until there's only one to name" {
  tab = open_paused("Two jams at once")
  expect text(tab, ".verdict")
    == "The filler is running flat out. So far, the conveyors are absorbing 2 jams."
  for machine in ["rinser", "filler", "labeler"] {
    expect text(tab, ".{machine} .reason") == "Keeping up"
  }

  tab.click("Send mechanic to the capper")
  play(tab, 11)
  expect text(tab, ".verdict span") == "So far, the conveyors are absorbing the packer's jam."
}

test "the filler's own jam counts at once, and the capper's when the conveyor has filled up" {
  tab = open_clean_line()
  tab.click("Jam the filler")
  play(tab, 3)
  expect text(tab, ".verdict")
    == "The filler is jammed. No conveyor can absorb that, so every second counts."
  play(tab, 3)
  expect text(tab, ".filler .reason") == "Just mended"
  play(tab, 1)
  expect text(tab, ".filler .reason") == "Keeping up"
  tab.click("Jam the capper")
  play(tab, 20)
  expect text(tab, ".verdict")
    == "The filler is blocked by the capper's jam. The conveyor between them has filled up."
}

test "a slow rinser is named in the banner, the chart and the fixes" {
  tab = open_clean_line()
  tab.type("Rinser speed", "0")
  play(tab, 90)
  expect text(tab, ".verdict")
    == "The filler keeps being starved by the slow rinser. The queue of rinsed bottles has run out."
  replay(tab)
  expect chart_rows(tab) == ["Rinser too slow 28.0"]
  expect fix_rows(tab) == ["Rinser at 75 28.0 (+17)"]
}

test "a rinser's gap is drawn crossing the conveyor, and is blamed after the repair" {
  tab = open_clean_line()
  tab.click("Jam the rinser")
  play(tab, 3)

  // Three seconds are 30 of the 63 steps between two machines, which are 294 apart.
  expect tab.attribute(css(".after-rinser .gap"), "d") == "M0.0 7H140.0"
  play(tab, 4)
  tab.click("Send mechanic to the rinser")
  play(tab, 15)
  expect tab.count(css(".state", text: "Broken")) == 0
  expect text(tab, ".verdict strong") == "The filler is starved by the rinser's jam."
  expect text(tab, ".verdict span").starts_with("The rinser has been mended")
  expect tab.attribute(css(".after-rinser .gap"), "d") == "M210.0 7H280.0"
}

test "a slow machine is named, and a filler that's turned down to match blames nobody" {
  tab = open_clean_line()
  tab.type("Capper speed", "1")
  play(tab, 50)
  expect text(tab, ".verdict strong") == "The filler keeps being blocked by the slow capper."
  tab.type("Filler speed", "0")
  play(tab, 10)
  expect text(tab, ".verdict strong") == "The filler is turned down to 30 a minute."
}

test "the banner, arrow, timeline and countdown go with the slow labeler until its cover runs out" {
  tab = open_paused("Nothing's broken")
  tab.click("Jam the capper")
  play(tab, 10)
  expect text(tab, ".verdict.tone-pace strong")
    == "The capper's jam has stopped the filler, but the slow labeler pays."
  expect text(tab, ".verdict span") == "It sets the line's pace, and is still at work."
  expect tab.attribute(css(".blame.tone-pace .tip"), "transform") == "translate(1029)"
  expect tab.count(css(".strip-capper .charged")) == 0

  // The filler took 0.3 s to finish its bottle.
  expect tab.attribute(css(".strip-labeler .charged:last-of-type"), "width") == "97"
  expect text(tab, ".capper .reason") == "14 s of slack · fix takes 11 s"
  expect text(tab, ".cost") == "0.0 so far"

  play(tab, 15)
  expect text(tab, ".verdict.tone-jams strong") == "The filler is blocked by the capper's jam."
  expect tab.attribute(css(".blame.tone-jams .tip"), "transform") == "translate(735)"
  expect tab.attribute(css(".strip-capper .charged"), "width") == "17"
  expect text(tab, ".capper .reason") == "No slack left · fix takes 11 s"
  expect text(tab, ".blame text") == "1.7 s charged" and text(tab, ".cost") == "1.7 so far"
}

test "the banner for a covered jam in the filler follows the last charge, and not the slider" {
  tab = open_paused("Nothing's broken")
  tab.click("Jam the filler")
  play(tab, 2)
  tab.type("Labeler speed", "4")
  expect text(tab, ".verdict strong") == "The filler is jammed, but the slow labeler pays."
  play(tab, 1)
  expect text(tab, ".verdict strong") == "The filler is jammed."
  expect text(tab, ".cost") == "1.0 so far"
}

test "a jam that's undone while paused isn't shown as still there, but keeps its charge" {
  tab = open_clean_line()
  tab.click("Jam the capper")
  play(tab, 20)
  tab.click("Undo the capper's jam")
  expect text(tab, ".verdict")
    == "The capper's jam has been undone. The filler's idle time stays charged."
  expect text(tab, ".capper .state") == "Running" and tab.count(css(".smoke")) == 0
  play(tab, 10)
  expect text(tab, ".verdict") == "The filler is running flat out. No idle time is being charged."
  expect tab.texts(css(".losses .cause")) == ["Capper jams"] and text(tab, ".amount") == "6.0"
  expect text(tab, ".sum.idle") == "6.0 s filler idle = 6.0 s jams + 0.0 s slow machines"
  expect tab.attribute(css(".strip-capper .charged"), "width") == "60"
}

test "a machine whose jam is undone shows what else it was waiting for" {
  (machine, state) = each(("filler", "Blocked"), ("labeler", "Starved"))
  tab = open_clean_line()
  tab.click("Jam the capper")
  play(tab, 20)
  tab.click("Jam the {machine}")
  play(tab, 2)
  expect text(tab, ".{machine} .state") == "Broken"
  tab.click("Undo the {machine}'s jam")
  expect text(tab, ".{machine} .state") == state
  expect text(tab, ".{machine} .reason") == "By the capper's jam"
  expect text(tab, ".verdict strong") == "The filler is blocked by the capper's jam."
}

test "the gap of an undone jam still starves the filler, and isn't put down to a repair" {
  tab = open_clean_line()
  tab.click("Jam the rinser")
  play(tab, 22)
  tab.click("Undo the rinser's jam")
  play(tab, 2)
  expect text(tab, ".verdict")
    == "The rinser's jam has been undone. The gap that it left is still starving the filler."
}

test "a machine that's jammed again isn't said to have had its jam undone" {
  tab = open_clean_line()
  tab.click("Send mechanic to the packer")
  tab.click("Jam the filler")
  play(tab, 10)
  tab.click("Undo the filler's jam")
  expect text(tab, ".verdict strong") == "The filler's jam has been undone."
  tab.click("Jam the filler")
  expect text(tab, ".verdict strong") == "The filler is jammed."
}

test "the gap of an undone jam is covered in the same words as any other" {
  tab = open_paused("Nothing's broken")
  tab.click("Jam the rinser")
  play(tab, 28)
  tab.click("Undo the rinser's jam")
  play(tab, 4)
  expect text(tab, ".verdict.tone-pace strong")
    == "The rinser's jam has stopped the filler, but the slow labeler pays."
  expect text(tab, ".verdict span") == "It sets the line's pace, and is still at work."
}

test "a covered jam that's undone while paused is said to be gone, and the labeler to have paid" {
  machine = each("filler", "capper")
  tab = open_paused("Nothing's broken")
  tab.click("Jam the {machine}")
  play(tab, 3)
  tab.click("Undo the {machine}'s jam")
  expect text(tab, ".verdict strong") == "The {machine}'s jam has been undone."
  expect text(tab, ".verdict span") == "The filler's idle time stays charged to the slow labeler."
}

type Wait = Int where 0 <= it <= 300

fn expect_true_words(shift: Shift) {
  (line, banner) = (shift.line, verdict(shift))
  words = "{banner.headline} {banner.detail}"
  if line.culprit() is some(charged) { expect words.contains(charged.station.name) }
  for station in Station.all {
    if words.contains("{station.name}'s jam has been undone") {
      expect line.machine(station).jam is none
    }
  }

  cause = line.stopped_by() else return
  expect words.contains(cause.station.name)
  has_left_log = cause.is_jam() and not shift.log.stoppages.any(stoppage => stoppage.jam == cause)
  if has_left_log and line.machine(cause.station).jam is none {
    expect not words.contains("is jammed") and not words.contains("mended")
  }
}

test "whatever is undone, the banner names who's charged and doesn't mistake what's jammed" (
  labeler: Speed,
  presses: [(Station, Wait, Bool); 6],
) {
  set_time_limit(120s)
  var shift = Scenario.slow_machine.open()
  shift.follow(:set_speed(:labeler, labeler))
  for (station, wait, jams_again) in presses {
    for order in [Order.jam(station), :undo_jam(station)] {
      shift.follow(order)
      expect_true_words(shift)
      if jams_again {
        shift.follow(:jam(station))
        expect_true_words(shift)
      }

      for _ in 0..wait {
        shift.tick()
        expect_true_words(shift)
      }
    }
  }
}
