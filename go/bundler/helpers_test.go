package bundler

import (
	"errors"
	"reflect"
	"testing"
	"time"
)

const m = time.Minute

var (
	settings = Settings{MaxWait: 2 * m, MaxDetour: 3 * m}
	oneBag   = Load{Grams: 4000, Milliliters: 9000}
	twoBags  = Load{Grams: 8000, Milliliters: 40000}

	smallTown = [][]time.Duration{{0, 2 * m, 5 * m}, {2 * m, 0, m}, {4 * m, m, 0}}
	// Block 1 is 4 minutes from the depot, and block 2 is 8 minutes from both.
	nearAndFar = [][]time.Duration{{0, 4 * m, 8 * m}, {4 * m, 0, 8 * m}, {8 * m, 8 * m, 0}}
)

func minute(n int) time.Time { return time.Date(2027, 1, 8, 18, n, 0, 0, time.UTC) }

// newDepot returns a depot with these rides and a handover of a minute. Its riders are numbered
// from 0, and came on duty at minute 0. It's closed when the test ends.
func newDepot(t testing.TB, rides [][]time.Duration, riders int, capacity Load) *Depot {
	t.Helper()
	depot, err := New(settings, TravelTimes{Rides: rides, Handover: m})
	if err != nil {
		t.Fatal(err)
	}
	t.Cleanup(func() { depot.Close() })
	for id := range RiderID(riders) {
		expect(t, depot.AddRider(id, capacity, minute(0)), nil)
	}
	return depot
}

// depotWithRider returns a depot in the small town, whose only rider is number 7.
func depotWithRider(t *testing.T) *Depot {
	depot := newDepot(t, smallTown, 0, Load{})
	expect(t, depot.AddRider(7, twoBags, minute(0)), nil)
	return depot
}

// addPacked adds an order whose bag is packed at this time, and holds this load.
func addPacked(t testing.TB, depot *Depot, order Order, load Load, at time.Time) {
	t.Helper()
	expect(t, depot.AddOrder(order, at), nil)
	expect(t, depot.BagPacked(order.ID, load, at), nil)
}

func decide(t testing.TB, depot *Depot, now time.Time) Decision {
	t.Helper()
	decision, err := depot.Decide(now)
	expect(t, err, nil)
	return decision
}

func expect(t testing.TB, got, want error) {
	t.Helper()
	if !errors.Is(got, want) {
		t.Errorf("got error %v, want %v", got, want)
	}
}

func expectDecision(t *testing.T, depot *Depot, now time.Time, want Decision) {
	t.Helper()
	got, err := depot.Decide(now)
	if err != nil || !reflect.DeepEqual(got, want) {
		t.Errorf("got %+v, %v\nwant %+v", got, err, want)
	}
}

func expectQuote(t *testing.T, got Quote, err error, want Quote) {
	t.Helper()
	if err != nil || got != want {
		t.Errorf("got %+v, %v\nwant %+v", got, err, want)
	}
}
