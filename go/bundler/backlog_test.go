package bundler

import (
	"fmt"
	"math/rand/v2"
	"testing"
	"time"
)

// backlog returns a depot with 400 blocks and 50 riders, where all these orders are packed.
func backlog(t testing.TB, orders int) *Depot {
	random := rand.New(rand.NewPCG(1, 0))
	rides := make([][]time.Duration, 400)
	for from := range rides {
		for range rides {
			rides[from] = append(rides[from], time.Duration(random.IntN(480))*time.Second)
		}
	}
	depot, err := New(settings, TravelTimes{Rides: rides, Handover: time.Minute})
	if err != nil {
		t.Fatal(err)
	}
	t.Cleanup(func() { depot.Close() })

	for id := range RiderID(50) {
		expect(t, depot.AddRider(id, Load{Grams: 15_000, Milliliters: 45_000}, minute(0)), nil)
	}
	for id := range OrderID(orders) {
		order := Order{ID: id, Block: Block(random.IntN(len(rides))), PromisedBy: minute(10 + random.IntN(30))}
		expect(t, depot.AddOrder(order, minute(0)), nil)
		expect(t, depot.BagPacked(id, Load{Grams: 500 + random.Uint32N(5000)}, minute(0)), nil)
	}
	return depot
}

func TestEveryOrderOfALargeBacklogIsPlanned(t *testing.T) {
	const orders = 1000
	decision, err := backlog(t, orders).Decide(minute(0))
	expect(t, err, nil)
	stops := 0
	for _, trip := range append(decision.Planned, decision.Leaving...) {
		stops += len(trip.Stops)
	}
	if stops != orders || len(decision.Leaving) != 50 {
		t.Errorf("%d orders were planned, and %d riders left", stops, len(decision.Leaving))
	}
}

func TestALargeBacklogKeepsItsPromisesWhenOtherRidersAreDelayed(t *testing.T) {
	const delayed = 25
	depot := backlog(t, 1000)
	before, err := depot.Decide(minute(0))
	expect(t, err, nil)
	for id := range RiderID(delayed) {
		expect(t, depot.RiderExpected(id, minute(60)), nil)
	}
	after, err := depot.Decide(minute(0))
	expect(t, err, nil)

	wasLate, isLate, assured := flagged(before), flagged(after), 0
	for _, trip := range before.Planned {
		for _, stop := range trip.Stops {
			if trip.Rider < delayed || wasLate[stop.Order] {
				continue
			}
			assured++
			if isLate[stop.Order] {
				t.Errorf("order %d is late, though rider %d wasn't delayed", stop.Order, trip.Rider)
			}
		}
	}
	if assured == 0 {
		t.Error("no order was planned on time")
	}
}

func flagged(decision Decision) map[OrderID]bool {
	orders := map[OrderID]bool{}
	for _, raised := range decision.Flags {
		orders[raised.Order] = true
	}
	return orders
}

func BenchmarkDecide(b *testing.B) {
	for _, orders := range []int{50, 200, 1000} {
		b.Run(fmt.Sprint(orders), func(b *testing.B) {
			depot := backlog(b, orders)
			for b.Loop() {
				// Nobody can leave yet, so the backlog stays the same size.
				_, err := depot.Decide(minute(-1))
				expect(b, err, nil)
			}
		})
	}
}
