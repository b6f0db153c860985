import ./samples { describe, minute, order, packed, packing, rider, street }

fn trip_of(bags: [Bag]) -> Trip {
  Trip.of(rider(1), bags, minute(0), street()) else panic("the bags fit")
}

test "a trip leaves when its last bag is ready, and spends a handover at each door" {
  trip = trip_of([packed(order(1, block: 2, due: 20)), packing(order(2, block: 5, due: 20), 3)])
  expect describe(trip) == "r1 leaves 3: #1 at 5, #2 at 9"
  expect trip.back_at == minute(15)
}

test "an order may join if the others arrive on the dot, but no later" {
  joiner = packed(order(2, block: 2, due: 20))
  on_the_dot = trip_of([packed(order(1, block: 3, due: 4))])
  expect on_the_dot.joined_by(joiner, 0, street()).map(describe) == "r1 leaves 0: #2 at 2, #1 at 4"
  expect on_the_dot.joined_by(Bag { ..joiner, ready_at: minute(0) + 1us }, 0, street()) is none
}

test "an order that's already late isn't delayed, but another may follow it" {
  trip = trip_of([packed(order(1, block: 3, due: 1))])
  joiner = packed(order(2, block: 2, due: 20))
  expect trip.joined_by(joiner, 0, street()) is none
  expect trip.joined_by(joiner, 1, street()).map(describe) == "r1 leaves 0: #1 at 3, #2 at 5"
}

test "a load may reach the rider's limits, but not pass them" {
  trip = trip_of([packed(order(1, block: 3, due: 20, kilos: 6, liters: 30))])
  var joiner = packed(order(2, block: 3, due: 20, kilos: 4, liters: 10))
  expect trip.joined_by(joiner, 1, street()) is not none

  if each(true, false) { joiner.order.load.grams += 1 } else { joiner.order.load.milliliters += 1 }
  expect trip.joined_by(joiner, 1, street()) is none
}

test "the largest loads don't overflow" {
  most = Load { grams: u32.max_value(), milliliters: u32.max_value() }
  var bag = packed(order(1, block: 1, due: 20))
  bag.order.load = most
  truck = Rider { id: RiderId(1), capacity: most }
  expect truck.can_carry([bag]) and not truck.can_carry([bag, bag])
}

test "a trip is held only while its orders stay on time" {
  trip = trip_of([packed(order(1, block: 3, due: 5))])
  expect trip.held_until(minute(-1)) == trip
  expect trip.held_until(minute(2)).map(describe) == "r1 leaves 2: #1 at 5"
  expect trip.held_until(minute(3)) is none
}
