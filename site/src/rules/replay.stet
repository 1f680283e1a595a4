// A shift played again from its journal, with some of its troubles put right.
import ./journal { Change, Entry }
import ./line { Line }
import ./mechanic { Mechanic }
import ./plant { Station }

pub type Fix = no_jams(Station) | usual_speed(Station) | sent_at_once | mechanic_at_each

// Who mends the jams. With `as_it_was`, the journal says when each one goes.
type Crew = as_it_was | one(Mechanic) | one_each(List<Mechanic>)

fn crew_for(fixes: [Fix]) -> Crew {
  if fixes.has(:mechanic_at_each) { return :one_each(Station.all.map(post => Mechanic(post))) }
  if fixes.has(:sent_at_once) { :one(Mechanic(:filler)) } else { :as_it_was }
}

fn still_happens(change: Change, fixes: [Fix]) -> Bool {
  match change {
    :set_speed(station, _) => not fixes.has(:usual_speed(station))
    :jam(station) => not fixes.has(:no_jams(station))
    :mend(_) => not fixes.has(:sent_at_once) and not fixes.has(:mechanic_at_each)
  }
}

// The line as it would have stood after `ticks`, with all of these fixes.
pub fn replay(journal: [Entry], ticks: Int, fixes: [Fix]) -> Line {
  var line = Line(), crew = crew_for(fixes)
  for entry in journal {
    crew.run_until(edit line, entry.tick)
    if still_happens(entry.change, fixes) { entry.change.make(edit line) }
  }

  crew.run_until(edit line, ticks)
  line
}

fn Crew.run_until(edit self, edit line: Line, end: Int) {
  for _ in line.ticks()..end {
    line.tick()
    @work(edit line)
  }
}

fn Crew.work(edit self, edit line: Line) {
  match edit self {
    :as_it_was => {}
    :one(mechanic) => {
      if oldest_jam(line) is some(station) { mechanic.send_to(station) }
      mechanic.tick(edit line)
    }
    :one_each(mechanics) => for edit mechanic in mechanics { mechanic.tick(edit line) }
  }
}

// Jams are numbered in the order that they strike.
fn oldest_jam(line: Line) -> Station? {
  oldest = try line.machines.filter_map(machine => machine.jam).min()
  Station.all.first_where(station => line.machine(station).jam == oldest)
}
