// Orders, and the bags that they're packed in.

import ./travel { Block }

pub type OrderId = distinct Int

// The weight and bulk of some goods, or the most that a rider can carry.
pub data Load { grams: u32, milliliters: u32 }

pub data Order {
  id: OrderId,
  block: Block,
  // This is an estimate until the bag is packed.
  load: Load,
  promised_by: Moment,
  // How long its frozen goods last once they're packed, if it has any.
  stays_frozen_for: Duration? = none,
}

pub data Bag {
  order: Order,
  // When the bag was packed, or else when it should be.
  ready_at: Moment,
  is_packed: Bool,
}

// Nobody waits for a slow bag, since there's no telling when it will come.
pub fn Bag.is_slow(self, now: Moment) -> Bool { not @is_packed and now >= @ready_at }

pub fn Bag.is_ready(self, now: Moment) -> Bool { @is_packed and @ready_at <= now }

pub fn Bag.with_promise(self, promised_by: Moment) -> Bag {
  Bag { ..self, order: Order { ..@order, promised_by } }
}

pub fn Bag.thaws_at(self) -> Moment? { @order.stays_frozen_for.map(time => @ready_at + time) }

// The latest arrival that's both on time and still frozen.
pub fn Bag.deadline(self) -> Moment {
  thaws_at = @thaws_at() else return @order.promised_by
  min(thaws_at, @order.promised_by)
}
