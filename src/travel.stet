// How long it takes to get around the neighborhood, at normal riding speed.

import ./rules { is_updated_by, takes_no_negative_time }

// Blocks are numbered from 0.
pub type Block = u32

pub const depot_block: Block = 0

pub data TravelTimes {
  // `rides[a][b]` is the ride from block a to block b. The way back may take another time, and a
  // ride by way of a third block may be quicker.
  rides: List<List<Duration>>,
  // The time that a rider spends at each door.
  handover: Duration,
}

pub fn TravelTimes.is_valid(self) -> Bool {
  claim if result { takes_no_negative_time(self) }

  depot_block < @rides.size
    and @handover >= 0s
    and @rides.all(row => row.size == @rides.size and row.all(ride => ride >= 0s))
}

// Returns the newer times, along with these for any block that they leave out.
pub fn TravelTimes.updated_by(self, newer: TravelTimes) -> TravelTimes {
  proved require takes_no_negative_time(self), newer.is_valid()

  claim is_updated_by(newer, self, result) and takes_no_negative_time(result)

  size = @rides.size
  if newer.rides.size >= size { return newer }

  rides = List.filled_by(size, from => List.filled_by(size, to => {
    newer.rides.get(from)?.get(to) else @rides[from].get(to) else panic("the rides are square")
  }))

  TravelTimes { rides, handover: newer.handover }
}

pub fn TravelTimes.ride(self, from: Block, to: Block) -> Duration {
  @rides.get(from)?.get(to) else panic("a block is checked when its order comes in")
}

// How long a rider is out for one order.
pub fn TravelTimes.round_trip(self, block: Block) -> Duration {
  @ride(depot_block, block) + @handover + @ride(block, depot_block)
}
