import random { Rng }
import test_tabs { BrowserTab, css, open_tab, wait }
import ./helpers { replay }
import ./rules/plant { Station }

with test_tabs

type Move = click(Scenario) | left | right | home | end

type Deed =
  | jam_or_undo(Station)
  | send(Station)
  | slow(Station)
  | play_or_pause
  | faster
  | start_over
  | replay
  | tick
  | sort_log(column: Int)
  | next_page
  | longer_pages

fn pick<T: Copy + Owned>(edit rng: Rng, choices: [T]) -> T { choices[rng.below(choices.size)] }

fn draw_visit(edit rng: Rng) -> (Deed, Move) {
  station = pick(edit rng, Station.all)
  chosen = pick(edit rng, Scenario.all)
  deeds = [
    Deed.jam_or_undo(station),
    :send(station),
    :slow(station),
    :play_or_pause,
    :faster,
    :start_over,
    :replay,
    :tick,
    :sort_log(rng.below(4)),
    :next_page,
    :longer_pages,
  ]
  (pick(edit rng, deeds), pick(edit rng, [Move.click(chosen), :left, :right, :home, :end]))
}

// All the words on the page, and where the mechanic and the bottles are drawn between two ticks.
fn look(tab: BrowserTab) -> (Text, Text?, Text?) {
  bottle = css(".after-rinser g.bottle:last-of-type")
  place = if tab.count(bottle) == 1 { tab.attribute(bottle, "transform") } else { none }
  (tab.screen(), tab.attribute(css(".mechanic"), "transform"), place)
}

fn act(tab: BrowserTab, deed: Deed) {
  match deed {
    :jam_or_undo(station) => {
      button = css(".{station.name} .jam")
      if not tab.is_disabled(button) { tab.click(button) }
    }
    :send(station) => tab.press("{Int(station) + 1}")
    :slow(station) => tab.type("{station.title} speed", "1")
    :play_or_pause => tab.press("p")
    :faster => tab.click("16×")
    :start_over => tab.click("Start over")
    :replay => replay(tab)
    :tick => {
      if tab.count(css(".fixes")) == 0 { replay(tab) }
      for name in tab.texts(css(".fixes .fix")) { tab.click(name) }
      wait(250ms)
    }
    :sort_log(column) => tab.click(css(".stoppages th:nth-child({column + 1}) button"))
    :next_page => if tab.is_visible("Next page") and not tab.is_disabled("Next page") {
      tab.click("Next page")
    }
    :longer_pages => if tab.is_visible("Rows per page") {
      tab.type("Rows per page", "10")

      // Otherwise the list would take the next key.
      tab.focus("Start over")
    }
  }
}

// Returns the scenario that the move should lead to.
fn leave(tab: BrowserTab, from: Scenario, move: Move) -> Scenario {
  (key, to) = match move {
    :click(chosen) => {
      tab.click(chosen.title)
      return chosen
    }
    :left => ("left", Int(from) - 1)
    :right => ("right", Int(from) + 1)
    :home => ("home", 0)
    :end => ("end", -1)
  }

  tab.press_in(from.title, key)
  Scenario.all[to.floor_mod(Scenario.all.size)]
}

test "whatever is done in the others, each tab is found just as it was left" {
  set_time_limit(120s)
  var rng = random.new(each(0..4))
  tab = open_tab("/")
  tab.set_frame_rate(4)
  var current = Scenario.bad_morning, as_left = Map<Scenario, (Text, Text?, Text?)>()
  for _ in 0..40 {
    (deed, move) = draw_visit(edit rng)
    act(tab, deed)
    wait(250ms * rng.below(4))
    as_left[current] = look(tab)
    current = leave(tab, current, move)
    expect tab.texts(css("[role=tab][aria-selected=true]")) == [current.title]
    if as_left.get(current) is some(seen) { expect look(tab) == seen }
  }

  for visited, seen in as_left {
    tab.click(visited.title)
    expect look(tab) == seen
  }
}

// This gives "A bad morning" eight jams, which is more than a page of its log.
fn jam_everything(tab: BrowserTab) {
  for station in Station.all { act(tab, :jam_or_undo(station)) }
}

test "whatever was done in a tab, starting over makes it behave as it did when it opened" {
  set_time_limit(120s)
  var rng = random.new(each(0..3))
  tab = open_tab("/")
  tab.set_frame_rate(4)
  jam_everything(tab)
  as_opened = look(tab)
  for _ in 0..6 {
    for _ in 0..4 {
      act(tab, draw_visit(edit rng).0)
      wait(250ms * rng.below(2))
    }

    tab.click("Start over")
    jam_everything(tab)
    expect look(tab) == as_opened
  }
}
