package bundler_test

import (
	"errors"
	"testing"
	"time"

	"grocery/bundler"
)

var (
	dueBack = time.Date(2027, 1, 8, 18, 9, 0, 0, time.UTC)
	fullBag = bundler.Load{Grams: 10_000, Milliliters: 1000}
)

// depotWithRiderAway returns a depot with no orders, whose only rider left at 18:00.
func depotWithRiderAway(t *testing.T) *bundler.Depot {
	const m = time.Minute
	depot, err := bundler.New(
		bundler.Settings{MaxWait: 2 * m, MaxDetour: 3 * m},
		bundler.TravelTimes{Rides: [][]time.Duration{{0, 4 * m}, {4 * m, 0}}, Handover: m},
	)
	must(err)
	t.Cleanup(func() { depot.Close() })

	left := dueBack.Add(-9 * m)
	must(depot.AddRider(1, bundler.Load{Grams: 12_000, Milliliters: 45_000}, left))
	must(depot.AddOrder(bundler.Order{ID: 1, Block: 1, PromisedBy: dueBack}, left))
	must(depot.BagPacked(1, fullBag, left))
	_, err = depot.Decide(left)
	must(err)
	return depot
}

func requestAt(now time.Time) bundler.Request {
	const m = time.Minute
	return bundler.Request{Block: 1, Load: fullBag, ReadyBy: now.Add(m), WantedBy: now.Add(7 * m), Margin: 2 * m}
}

// ticking returns a clock that starts now, and moves on by a pause each time that it's read.
func ticking(now time.Time, pause time.Duration) func() time.Time {
	return func() time.Time {
		read := now
		now = now.Add(pause)
		return read
	}
}

func TestTheCheckoutBooksWhileARiderIsOverdue(t *testing.T) {
	const pause = 5 * time.Second
	depot, now := depotWithRiderAway(t), dueBack.Add(4*time.Minute)
	quote, err := depot.Quote(requestAt(now), now)
	if err != nil || !quote.PromisedBy.Equal(now.Add(10*time.Minute)) {
		t.Fatalf("quoted %+v, %v", quote, err)
	}

	_, err = depot.Book(2, requestAt(now), quote.PromisedBy, now.Add(pause))
	if !errors.Is(err, bundler.ErrPromiseTooLate) {
		t.Errorf("accepting only the quote got %v", err)
	}

	booked, err := checkOut(depot, 2, requestAt(now), ticking(now, pause))
	if err != nil || !booked.PromisedBy.Equal(quote.PromisedBy.Add(2*pause)) {
		t.Errorf("booked %+v, %v", booked, err)
	}
}
