// Orders, and the bags that they're packed in.

import ./travel { Block }

pub type OrderId = distinct Int

// The weight and bulk of some goods, or the most that a rider can carry.
pub data Load { grams: u32, milliliters: u32 }

pub data Order {
  id: OrderId,
  block: Block,
  // This is an estimate until the bag is packed.
  load: Load,
  promised_by: Moment,
}

pub data Bag {
  order: Order,
  // When the bag was packed, or else when it should be.
  ready_at: Moment,
  is_packed: Bool,
}

// Nobody waits for a slow bag, since there's no telling when it will come.
pub fn Bag.is_slow(self, now: Moment) -> Bool { not @is_packed and now >= @ready_at }
