import ./helpers { run_ticks, shift_after }
import ./shift { Order, Shift }

test "the journal has each change of speed, jam and repair, but no order that changed nothing" {
  var shift = shift_after(60)
  shift.follow(:set_speed(:capper, :brisk))
  shift.follow(:set_speed(:filler, :racing))
  shift.follow(:set_speed(:packer, :fast))
  shift.follow(:jam(:filler))
  shift.follow(:jam(:filler))
  run_ticks(edit shift, 60)
  shift.follow(:jam(:filler))
  shift.follow(:send_mechanic(:rinser))
  run_ticks(edit shift, 200)
  expect shift.journal.entries == [
    Entry { tick: 600, change: :set_speed(:packer, :fast) },
    Entry { tick: 600, change: :jam(Cause { station: :filler, jam: 1 }) },
    Entry { tick: 660, change: :mend(:filler) },
    Entry { tick: 660, change: :jam(Cause { station: :filler, jam: 2 }) },
  ]
}

test "the journal's jams are those in the log, including the random ones" {
  var shift = Shift(1)
  shift.follow(:allow_breakdowns(true))
  run_ticks(edit shift, 3000)
  logged =
    shift.log.stoppages.map(stoppage => Entry { tick: stoppage.began, change: :jam(stoppage.jam) })

  expect logged.size > 1
    and shift.journal.entries.filter(entry => entry.change is :jam(_)) == logged
}

test "only the jam that was undone is called so, and not its machine's others" {
  var shift = shift_after(60)
  shift.follow(:jam(:filler))
  run_ticks(edit shift, 100)
  for order in [Order.jam(:filler), :undo_jam(:filler), :jam(:filler)] { shift.follow(order) }
  expect shift.journal.undone_jams.keys() == [Cause { station: :filler, jam: 2 }]
}
