// The five-minute shift, and the score to beat in it.
import ./jam_log { outcome }
import ./losses
import ./plant { ticks_per_second }
import ./scenario { Scenario }

pub const length = 5 * 60 * ticks_per_second

// The tenths of a bottle that are lost if the mechanic just takes the jams in the order they come.
pub const par = first_come_first_served()

fn first_come_first_served() -> Int {
  var shift = Scenario.challenge.open()
  for _ in 0..length {
    shift.tick()
    oldest = shift.log.stoppages.first_where(stoppage => outcome(shift.line, stoppage) == :ongoing)
    if oldest?.jam.station is some(station) { shift.follow(:send_mechanic(station)) }
  }

  losses.total(shift.line)
}
