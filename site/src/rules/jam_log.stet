// The log of a shift's jams, and how each has turned out.
import ./forecast { slack_if_alone }
import ./journal { Journal }
import ./line { Line }
import ./plant { Cause }

pub data Stoppage {
  jam: Cause,
  began: Int,
  // The ticks of downtime that would go uncharged if it were the only jam, as forecast when it
  // began.
  free_downtime: Int,
  // Whether the filler did any work while this had its machine broken.
  has_filler_run: Bool = false,
  // Whether the filler stood idle before this was over, which lets more downtime go free.
  has_filler_stood: Bool = false,
}

// Every jam that hasn't been undone, with the oldest first.
pub type JamLog { pub readonly stoppages: List<Stoppage> }

pub fn JamLog.new() -> JamLog { JamLog { stoppages: [] } }

// Logs a jam that has just struck.
pub fn JamLog.add(edit self, line: Line, jam: Cause) {
  slack = slack_if_alone(line, jam.station) else forecast.horizon

  // The machine isn't down until it has finished its bottle.
  free_downtime = slack - line.machine(jam.station).ticks_to_finish()
  @stoppages.push(Stoppage { jam, began: line.ticks(), free_downtime })
}

pub fn JamLog.remove(edit self, jam: Cause) { @stoppages.retain(stoppage => stoppage.jam != jam) }

// Notes what the filler did in the last tick.
pub fn JamLog.watch(edit self, line: Line) {
  if line.culprit() is none { @note_filler_running(line) } else { @note_filler_standing(line) }
}

fn JamLog.note_filler_running(edit self, line: Line) {
  for machine in line.machines {
    jam = machine.broken_by() else continue
    at = @stoppages.find_last_where(stoppage => stoppage.jam == jam)
      else panic("every jam is logged")
    @stoppages[at].has_filler_run = true
  }
}

fn JamLog.note_filler_standing(edit self, line: Line) {
  for edit stoppage in @stoppages {
    if line.may_yet_charge(stoppage.jam) { stoppage.has_filler_stood = true }
  }
}

// The ticks that have been charged to the jams that have left the log.
pub fn charged_to_undone(line: Line, journal: Journal) -> Int {
  journal.undone_jams.keys().sum(jam => line.charged(jam))
}

// How a stoppage has turned out. It's `closing_in` if it has been mended, but its gap is still on
// the way to the filler. It's `hidden` if it cost nothing because the filler was idle anyway.
pub type Outcome = ongoing | closing_in | absorbed | hidden | costly

pub fn outcome(line: Line, stoppage: Stoppage) -> Outcome {
  // A jam is only cleared if it has cost nothing, and never can.
  claim (result is :absorbed | :hidden)
    == (line.charged(stoppage.jam) == 0 and not line.may_yet_charge(stoppage.jam))

  jam = stoppage.jam
  if line.machine(jam.station).jam == jam.jam { return :ongoing }
  if line.charged(jam) != 0 { return :costly }
  if line.may_yet_charge(jam) { return :closing_in }
  was_sheltered = stoppage.has_filler_stood and line.downtime(jam) > stoppage.free_downtime
  if stoppage.has_filler_run and not was_sheltered { :absorbed } else { :hidden }
}
