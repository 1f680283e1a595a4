// The fixed facts about the plant: its clock, its machines and the speeds that they run at.

// The line moves in ticks of a tenth of a second, so every sum about it is in whole numbers.
pub const ticks_per_second = 10

// Flat out, the filler takes this many ticks over a bottle, so an idle second costs one bottle.
pub const rated_cycle = 10

// The machines, in the order that a bottle meets them.
pub table Station | title: Str | repair_seconds: Int {
  rinser          | "Rinser"   | 8
  filler          | "Filler"   | 6
  capper          | "Capper"   | 8
  labeler         | "Labeler"  | 12
  packer          | "Packer"   | 15
}

// A machine takes `cycle` ticks over each bottle. The faster it goes, the more bottles it spoils,
// and the more it wears in each tick of work.
pub table Speed | cycle: Int | rejects_per_thousand: Int | wear: Int {
  crawl         | 20         | 0                         | 1
  slow          | 15         | 0                         | 2
  easy          | 12         | 0                         | 3
  rated         | 10         | 4                         | 4
  brisk         | 8          | 8                         | 6
  fast          | 6          | 30                        | 12
  racing        | 5          | 70                        | 20
}

pub fn Speed.per_minute(self) -> Int { 60 * ticks_per_second / @cycle }

// The other machines can outrun the filler, which is how they catch up after a stoppage.
pub fn Station.top_speed(self) -> Speed {
  if self == :filler { :rated } else { :racing }
}

// What a wait is blamed on: one of a machine's jams, by its number, or else the machine's pace.
pub data Cause { station: Station, jam: Int? = none }

pub fn Cause.is_jam(self) -> Bool { @jam is not none }

expect Speed.all.map(speed => speed.per_minute()) == [30, 40, 50, 60, 75, 100, 120]
expect Station.filler.top_speed().cycle == rated_cycle
