// The only mechanic, who walks to the machine that she's sent to and mends whatever is wrong there.
import ./blame
import ./line { Line }
import ./motion { is_in_step }
import ./plant { Station, ticks_per_second }

// She takes one pace in each tick, and this many from one machine to the next.
pub const paces_between_machines = 25

pub type Mechanic {
  pub readonly post: Station,
  // How many paces she is from the rinser.
  pub readonly position: Int,
  // The ticks that she has put into each machine's repair, which aren't lost if she's called away.
  work_done: [Int; 5] = [0; 5],
}
  claim every station: Station {
    0 <= @work_done[Int(station)] < station.repair_seconds * ticks_per_second
  }

fn position_of(station: Station) -> Int { Int(station) * paces_between_machines }

pub fn Mechanic.new(post: Station) -> Mechanic { Mechanic { post, position: position_of(post) } }

pub fn Mechanic.send_to(edit self, station: Station) { @post = station }

pub fn Mechanic.drop_work(edit self, station: Station) { @work_done[Int(station)] = 0 }

fn Mechanic.paces_to(self, station: Station) -> Int { (position_of(station) - @position).abs() }

pub fn Mechanic.has_arrived(self) -> Bool { @position == position_of(@post) }

// This is 1 while she walks toward the packer, -1 toward the rinser, and 0 once she has arrived.
pub fn Mechanic.heading(self) -> Int { (position_of(@post) - @position).clamp(-1, 1) }

pub fn Mechanic.is_mending(self, line: Line) -> Bool {
  @has_arrived() and line.machine(@post).is_broken()
}

pub fn Mechanic.work_left(self, station: Station) -> Int {
  station.repair_seconds * ticks_per_second - @work_done[Int(station)]
}

// The ticks that she'd need to get to a jammed machine and mend it, if she set off now. She can't
// start until it has finished its bottle.
pub fn Mechanic.ticks_to_mend(self, line: Line, station: Station) -> Int {
  max(@paces_to(station), line.machine(station).ticks_to_finish()) + @work_left(station)
}

pub fn Mechanic.tick(edit self, edit line: Line) {
  // She can only mend the machine that she's standing at.
  claim every station: Station {
    @position == position_of(station)
      or line.machine(station).jam == (old line).machine(station).jam
  }

  // She never starts a jam.
  claim every station: Station {
    if (old line).machine(station).jam is none { line.machine(station).jam is none }
  }

  // She takes a pace toward her post, or else puts a tick into its repair, which the last ends.
  claim @post == old @post and @paces_to(@post) == max(old @paces_to(@post) - 1, 0)
  spec work = old @work_left(@post) - (if old @is_mending(line) { 1 } else { 0 })
  claim if work == 0 {
    line.machine(@post).jam is none
  } else {
    @work_left(@post) == work and line.machine(@post).jam == (old line).machine(@post).jam
  }

  claim blame.is_same_moment(old line, line) and blame.leaves_old_jams_alone(old line, line)
  claim blame.has_same_speeds(old line, line)
  claim if is_in_step(old line) { is_in_step(line) }

  if not @has_arrived() {
    @position += @heading()
  } else if @is_mending(line) {
    if @work_left(@post) > 1 {
      @work_done[Int(@post)] += 1
    } else {
      @work_done[Int(@post)] = 0
      line.mend(@post)
    }
  }
}
