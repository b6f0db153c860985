package bundler

import (
	"fmt"
	"math/rand/v2"
	"testing"
	"time"
)

// backlog returns a depot with 400 blocks and 50 riders, where all these orders are packed.
func backlog(t testing.TB, orders int) *Depot {
	random := rand.New(rand.NewPCG(1, 0))
	rides := make([][]time.Duration, 400)
	for from := range rides {
		for range rides {
			rides[from] = append(rides[from], time.Duration(random.IntN(480))*time.Second)
		}
	}
	depot := newDepot(t, rides, 50, Load{Grams: 15_000, Milliliters: 45_000})
	for id := range OrderID(orders) {
		order := Order{ID: id, Block: Block(random.IntN(len(rides))), PromisedBy: minute(10 + random.IntN(30))}
		addPacked(t, depot, order, Load{Grams: 500 + random.Uint32N(5000)}, minute(0))
	}
	return depot
}

// outOfTurn returns a depot whose riders are all back at minute 9, each to leave with a late order
// and then with a tight promise. The older orders are planned last, since nobody could carry them
// until they were weighed again. Their ids have to count from 0, and those of the late orders and
// then the tight ones follow. Block 1 has to be 4 minutes away.
func outOfTurn(t *testing.T, riders int, rides [][]time.Duration, older []Order) *Depot {
	full := Load{Grams: 12_000}
	depot := newDepot(t, rides, riders, full)
	addOneEach := func(firstID, due int) {
		for at := range riders {
			order := Order{ID: OrderID(firstID + at), Block: 1, PromisedBy: minute(due)}
			addPacked(t, depot, order, full, minute(0))
		}
	}

	late, tight, gone := len(older), len(older)+riders, len(older)+2*riders
	addOneEach(gone, 5)
	decide(t, depot, minute(0))
	for _, order := range older {
		addPacked(t, depot, order, Load{Grams: 15_000}, minute(0))
	}
	addOneEach(late, 12)
	addOneEach(tight, 22)
	decide(t, depot, minute(1))
	for _, order := range older {
		expect(t, depot.BagPacked(order.ID, order.Load, minute(1)), nil)
	}
	for id := range RiderID(riders) {
		expect(t, depot.RiderReturned(id, minute(9)), nil)
	}
	return depot
}

func TestEveryOrderOfALargeBacklogIsPlanned(t *testing.T) {
	const orders = 1000
	decision := decide(t, backlog(t, orders), minute(0))
	stops := 0
	for _, trip := range append(decision.Planned, decision.Leaving...) {
		stops += len(trip.Stops)
	}
	if stops != orders || len(decision.Leaving) != 50 {
		t.Errorf("%d orders were planned, and %d riders left", stops, len(decision.Leaving))
	}
}

func TestALargeBacklogKeepsItsPromisesWhenOtherRidersAreDelayed(t *testing.T) {
	const delayed = 25
	depot := backlog(t, 1000)
	before := decide(t, depot, minute(0))
	for id := range RiderID(delayed) {
		expect(t, depot.RiderExpected(id, minute(60)), nil)
	}
	after := decide(t, depot, minute(0))

	wasLate, isLate, assured := flagged(before), flagged(after), 0
	for _, trip := range before.Planned {
		for _, stop := range trip.Stops {
			if trip.Rider < delayed || wasLate[stop.Order] {
				continue
			}
			assured++
			if isLate[stop.Order] {
				t.Errorf("order %d is late, though rider %d wasn't delayed", stop.Order, trip.Rider)
			}
		}
	}
	if assured == 0 {
		t.Error("no order was planned on time")
	}
}

// Each rider has a late trip and then a tight promise, and 900 older orders are late too. Those in
// block 1 are as near as the rest, and those in block 2 would take the rider away for too long.
func TestALargeBacklogOfLateOrdersKeepsItsTurn(t *testing.T) {
	const riders, near, late = 50, 890, 900
	const tight = late + riders
	older := make([]Order, late)
	for id := range older {
		older[id] = Order{ID: OrderID(id), Block: 2, Load: Load{Grams: 10_000}, PromisedBy: minute(1)}
		if id >= near {
			older[id].Block = 1
		}
	}

	decision := decide(t, outOfTurn(t, riders, nearAndFar, older), minute(9))
	if len(decision.Leaving) != riders {
		t.Errorf("%d riders left", len(decision.Leaving))
	}
	for _, trip := range decision.Leaving {
		if id := trip.Stops[0].Order; id < near || id >= near+riders {
			t.Errorf("order %d left out of turn", id)
		}
	}
	for id := range flagged(decision) {
		if id >= tight {
			t.Errorf("order %d was made late", id)
		}
	}
}

// Every order is lost, and the older half won't be packed until the first trips have left.
func TestALargeBacklogIsPlannedInTurn(t *testing.T) {
	const orders = 1000
	for _, riders := range []int{1, 50} {
		depot := newDepot(t, nearAndFar, riders, twoBags)
		for id := range OrderID(orders) {
			expect(t, depot.AddOrder(Order{ID: id, Block: 1, Load: twoBags, PromisedBy: minute(1)}, minute(5)), nil)
			if id >= orders/2 {
				expect(t, depot.BagPacked(id, twoBags, minute(0)), nil)
			}
		}

		decision := decide(t, depot, minute(0))
		if len(decision.Leaving) != riders {
			t.Errorf("%d of %d riders left", len(decision.Leaving), riders)
		}
		for _, trip := range decision.Planned {
			id := int(trip.Stops[0].Order)
			if turn := 1 + id/riders; id < orders/2 && !trip.LeavesAt.Equal(minute(9*turn)) {
				t.Fatalf("with %d riders, order %d leaves at %v", riders, id, trip.LeavesAt)
			}
		}
		got, err := depot.Repromise(0, 2*m, minute(0))
		expectQuote(t, got, err, Quote{LeavesAt: minute(9), ArrivesAt: minute(13), PromisedBy: minute(15)})
	}
}

// Each rider is planned for an order that's minutes from being packed, and 950 others are packed.
func TestALargeBacklogIsOnlyKeptWaitingToSaveAPromise(t *testing.T) {
	const riders = 50
	for due, wantLeaving := range map[int]int{7: 0, 6: riders} {
		depot := newDepot(t, nearAndFar, riders, Load{Grams: 12_000})
		for id := range riders {
			awaited := Order{ID: OrderID(id), Block: 1, Load: Load{Grams: 12_000}, PromisedBy: minute(due)}
			expect(t, depot.AddOrder(awaited, minute(3)), nil)
		}
		for id := OrderID(riders); id < 1000; id++ {
			addPacked(t, depot, Order{ID: id, Block: 1, PromisedBy: minute(600)}, Load{Grams: 4000}, minute(0))
		}

		decision := decide(t, depot, minute(0))
		if len(decision.Leaving) != wantLeaving {
			t.Errorf("%d riders left when the awaited orders were due at %d", len(decision.Leaving), due)
		}
	}
}

func flagged(decision Decision) map[OrderID]bool {
	orders := map[OrderID]bool{}
	for _, raised := range decision.Flags {
		orders[raised.Order] = true
	}
	return orders
}

func BenchmarkDecide(b *testing.B) {
	for _, orders := range []int{50, 200, 1000} {
		b.Run(fmt.Sprint(orders), func(b *testing.B) {
			depot := backlog(b, orders)
			for b.Loop() {
				// Nobody can leave yet, so the backlog stays the same size.
				_, err := depot.Decide(minute(-1))
				expect(b, err, nil)
			}
		})
	}
}
