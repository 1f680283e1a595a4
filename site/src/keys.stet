// The keyboard shortcuts. The keys for the machines run left to right, as the machines do.
import widgets/shortcuts { Command }
import ./rules/plant { Station }
import ./session

pub type Shortcut = send_mechanic(Station) | play_or_pause

pub const commands: List<Command<Shortcut>> = [
  Command { id: :send_mechanic(:rinser), label: "Mechanic to the rinser", keys: "1" },
  Command { id: :send_mechanic(:filler), label: "Mechanic to the filler", keys: "2" },
  Command { id: :send_mechanic(:capper), label: "Mechanic to the capper", keys: "3" },
  Command { id: :send_mechanic(:labeler), label: "Mechanic to the labeler", keys: "4" },
  Command { id: :send_mechanic(:packer), label: "Mechanic to the packer", keys: "5" },
  Command { id: :play_or_pause, label: "Play or pause", keys: "p" },
]

pub fn run(shortcut: Shortcut) {
  match shortcut {
    :send_mechanic(station) => session.give(:send_mechanic(station))
    :play_or_pause => session.play_or_pause()
  }
}
