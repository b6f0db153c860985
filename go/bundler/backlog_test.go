package bundler

import (
	"fmt"
	"math/rand/v2"
	"testing"
	"time"
)

// backlog returns a depot with 400 blocks and 50 riders, where all these orders are packed.
func backlog(t testing.TB, orders int) *Depot {
	random := rand.New(rand.NewPCG(1, 0))
	rides := make([][]time.Duration, 400)
	for from := range rides {
		for range rides {
			rides[from] = append(rides[from], time.Duration(random.IntN(480))*time.Second)
		}
	}
	depot, err := New(settings, TravelTimes{Rides: rides, Handover: time.Minute})
	if err != nil {
		t.Fatal(err)
	}
	t.Cleanup(func() { depot.Close() })

	for id := range RiderID(50) {
		expect(t, depot.AddRider(id, Load{Grams: 15_000, Milliliters: 45_000}, minute(0)), nil)
	}
	for id := range OrderID(orders) {
		order := Order{ID: id, Block: Block(random.IntN(len(rides))), PromisedBy: minute(10 + random.IntN(30))}
		expect(t, depot.AddOrder(order, minute(0)), nil)
		expect(t, depot.BagPacked(id, Load{Grams: 500 + random.Uint32N(5000)}, minute(0)), nil)
	}
	return depot
}

func TestEveryOrderOfALargeBacklogIsPlanned(t *testing.T) {
	const orders = 1000
	decision, err := backlog(t, orders).Decide(minute(0))
	expect(t, err, nil)
	stops := 0
	for _, trip := range append(decision.Planned, decision.Leaving...) {
		stops += len(trip.Stops)
	}
	if stops != orders || len(decision.Leaving) != 50 {
		t.Errorf("%d orders were planned, and %d riders left", stops, len(decision.Leaving))
	}
}

func TestALargeBacklogKeepsItsPromisesWhenOtherRidersAreDelayed(t *testing.T) {
	const delayed = 25
	depot := backlog(t, 1000)
	before, err := depot.Decide(minute(0))
	expect(t, err, nil)
	for id := range RiderID(delayed) {
		expect(t, depot.RiderExpected(id, minute(60)), nil)
	}
	after, err := depot.Decide(minute(0))
	expect(t, err, nil)

	wasLate, isLate, assured := flagged(before), flagged(after), 0
	for _, trip := range before.Planned {
		for _, stop := range trip.Stops {
			if trip.Rider < delayed || wasLate[stop.Order] {
				continue
			}
			assured++
			if isLate[stop.Order] {
				t.Errorf("order %d is late, though rider %d wasn't delayed", stop.Order, trip.Rider)
			}
		}
	}
	if assured == 0 {
		t.Error("no order was planned on time")
	}
}

// Each rider has a late trip and then a tight promise, and 900 older orders are late too. Those in
// block 1 are as near as the rest, and those in block 2 would take the rider away for too long.
func TestALargeBacklogOfLateOrdersKeepsItsTurn(t *testing.T) {
	const riders, m = 50, time.Minute
	rides := [][]time.Duration{{0, 4 * m, 8 * m}, {4 * m, 0, 8 * m}, {8 * m, 8 * m, 0}}
	depot, err := New(settings, TravelTimes{Rides: rides, Handover: m})
	if err != nil {
		t.Fatal(err)
	}
	defer depot.Close()

	var next OrderID
	add := func(count int, block Block, grams uint32, due int) (first OrderID) {
		for first = next; next < first+OrderID(count); next++ {
			order := Order{ID: next, Block: block, PromisedBy: minute(due)}
			expect(t, depot.AddOrder(order, minute(0)), nil)
			expect(t, depot.BagPacked(next, Load{Grams: grams}, minute(0)), nil)
		}
		return first
	}
	decide := func(now int) Decision {
		decision, err := depot.Decide(minute(now))
		expect(t, err, nil)
		return decision
	}

	for id := range RiderID(riders) {
		expect(t, depot.AddRider(id, Load{Grams: 12_000}, minute(0)), nil)
	}
	add(riders, 1, 10_000, 5)
	decide(0)

	// The older orders are planned last, since nobody can carry them until they're weighed again.
	far := add(890, 2, 15_000, 1)
	near := add(10, 1, 15_000, 1)
	newer := add(riders, 1, 10_000, 12)
	tight := add(riders, 1, 10_000, 22)
	decide(1)
	for id := far; id < newer; id++ {
		expect(t, depot.BagPacked(id, Load{Grams: 10_000}, minute(1)), nil)
	}
	for id := range RiderID(riders) {
		expect(t, depot.RiderReturned(id, minute(9)), nil)
	}

	decision := decide(9)
	if len(decision.Leaving) != riders {
		t.Errorf("%d riders left", len(decision.Leaving))
	}
	for _, trip := range decision.Leaving {
		if id := trip.Stops[0].Order; id < near || id >= near+riders {
			t.Errorf("order %d left out of turn", id)
		}
	}
	for id := range flagged(decision) {
		if id >= tight {
			t.Errorf("order %d was made late", id)
		}
	}
}

// Every order is lost, and the older half won't be packed until the first trips have left.
func TestALargeBacklogIsPlannedInTurn(t *testing.T) {
	const orders, m = 1000, time.Minute
	rides := [][]time.Duration{{0, 4 * m}, {4 * m, 0}}
	for _, riders := range []int{1, 50} {
		depot, err := New(settings, TravelTimes{Rides: rides, Handover: m})
		if err != nil {
			t.Fatal(err)
		}
		defer depot.Close()

		for id := range RiderID(riders) {
			expect(t, depot.AddRider(id, twoBags, minute(0)), nil)
		}
		for id := range OrderID(orders) {
			expect(t, depot.AddOrder(Order{ID: id, Block: 1, Load: twoBags, PromisedBy: minute(1)}, minute(5)), nil)
			if id >= orders/2 {
				expect(t, depot.BagPacked(id, twoBags, minute(0)), nil)
			}
		}

		decision, err := depot.Decide(minute(0))
		expect(t, err, nil)
		if len(decision.Leaving) != riders {
			t.Errorf("%d of %d riders left", len(decision.Leaving), riders)
		}
		for _, trip := range decision.Planned {
			id := int(trip.Stops[0].Order)
			if turn := 1 + id/riders; id < orders/2 && !trip.LeavesAt.Equal(minute(9*turn)) {
				t.Fatalf("with %d riders, order %d leaves at %v", riders, id, trip.LeavesAt)
			}
		}
		got, err := depot.Repromise(0, 2*m, minute(0))
		expectQuote(t, got, err, Quote{LeavesAt: minute(9), ArrivesAt: minute(13), PromisedBy: minute(15)})
	}
}

// Each rider is planned for an order that's minutes from being packed, and 950 others are packed.
func TestALargeBacklogIsOnlyKeptWaitingToSaveAPromise(t *testing.T) {
	const riders, m = 50, time.Minute
	rides := [][]time.Duration{{0, 4 * m}, {4 * m, 0}}
	for due, wantLeaving := range map[int]int{7: 0, 6: riders} {
		depot, err := New(settings, TravelTimes{Rides: rides, Handover: m})
		if err != nil {
			t.Fatal(err)
		}
		defer depot.Close()

		for id := range RiderID(riders) {
			expect(t, depot.AddRider(id, Load{Grams: 12_000}, minute(0)), nil)
			awaited := Order{ID: OrderID(id), Block: 1, Load: Load{Grams: 12_000}, PromisedBy: minute(due)}
			expect(t, depot.AddOrder(awaited, minute(3)), nil)
		}
		for id := OrderID(riders); id < 1000; id++ {
			expect(t, depot.AddOrder(Order{ID: id, Block: 1, PromisedBy: minute(600)}, minute(0)), nil)
			expect(t, depot.BagPacked(id, Load{Grams: 4000}, minute(0)), nil)
		}

		decision, err := depot.Decide(minute(0))
		expect(t, err, nil)
		if len(decision.Leaving) != wantLeaving {
			t.Errorf("%d riders left when the awaited orders were due at %d", len(decision.Leaving), due)
		}
	}
}

func flagged(decision Decision) map[OrderID]bool {
	orders := map[OrderID]bool{}
	for _, raised := range decision.Flags {
		orders[raised.Order] = true
	}
	return orders
}

func BenchmarkDecide(b *testing.B) {
	for _, orders := range []int{50, 200, 1000} {
		b.Run(fmt.Sprint(orders), func(b *testing.B) {
			depot := backlog(b, orders)
			for b.Loop() {
				// Nobody can leave yet, so the backlog stays the same size.
				_, err := depot.Decide(minute(-1))
				expect(b, err, nil)
			}
		})
	}
}
