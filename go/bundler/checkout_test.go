package bundler_test

import (
	"errors"
	"os"
	"regexp"
	"strings"
	"testing"
	"time"

	"grocery/bundler"
)

var (
	dueBack = time.Date(2027, 1, 8, 18, 9, 0, 0, time.UTC)
	fullBag = bundler.Load{Grams: 10_000, Milliliters: 1000}
)

// depotWithRiderAway returns a depot with no orders, whose only rider left at 18:00.
func depotWithRiderAway(t *testing.T) *bundler.Depot {
	const m = time.Minute
	depot, err := bundler.New(
		bundler.Settings{MaxWait: 2 * m, MaxDetour: 3 * m},
		bundler.TravelTimes{Rides: [][]time.Duration{{0, 4 * m}, {4 * m, 0}}, Handover: m},
	)
	must(err)
	t.Cleanup(func() { depot.Close() })

	left := dueBack.Add(-9 * m)
	must(depot.AddRider(1, bundler.Load{Grams: 12_000, Milliliters: 45_000}, left))
	must(depot.AddOrder(bundler.Order{ID: 1, Block: 1, PromisedBy: dueBack}, left))
	must(depot.BagPacked(1, fullBag, left))
	_, err = depot.Decide(left)
	must(err)
	return depot
}

func requestAt(now time.Time) bundler.Request {
	const m = time.Minute
	return bundler.Request{Block: 1, Load: fullBag, ReadyBy: now.Add(m), WantedBy: now.Add(7 * m), Margin: 2 * m}
}

// ticking returns a clock that starts now, and moves on by a pause each time that it's read.
func ticking(now time.Time, pause time.Duration) func() time.Time {
	return func() time.Time {
		read := now
		now = now.Add(pause)
		return read
	}
}

func TestTheCheckoutBooksWhileARiderIsOverdue(t *testing.T) {
	const pause = 5 * time.Second
	depot, now := depotWithRiderAway(t), dueBack.Add(4*time.Minute)
	quote, err := depot.Quote(requestAt(now), now)
	if err != nil || !quote.PromisedBy.Equal(now.Add(10*time.Minute)) {
		t.Fatalf("quoted %+v, %v", quote, err)
	}

	_, err = depot.Book(2, requestAt(now), quote.PromisedBy, now.Add(pause))
	if !errors.Is(err, bundler.ErrPromiseTooLate) {
		t.Errorf("accepting only the quote got %v", err)
	}

	booked, err := checkOut(depot, 2, requestAt(now), ticking(now, pause))
	if err != nil || !booked.PromisedBy.Equal(quote.PromisedBy.Add(2*pause)) {
		t.Errorf("booked %+v, %v", booked, err)
	}
}

// A quote slips by at most two seconds for each that passes, so a minute covers half a minute.
func TestTheCheckoutAllowsHalfAMinuteHoweverOverdueTheRiderIs(t *testing.T) {
	for overdue := -3 * time.Minute; overdue < time.Hour; overdue += 50 * time.Second {
		for pause := time.Duration(0); pause <= 31*time.Second; pause += time.Second {
			depot, now := depotWithRiderAway(t), dueBack.Add(overdue)
			_, err := checkOut(depot, 2, requestAt(now), ticking(now, pause))
			depot.Close()

			var want error
			if pause > 30*time.Second && overdue >= time.Minute {
				want = bundler.ErrPromiseTooLate
			}
			if !errors.Is(err, want) {
				t.Fatalf("with the rider %v overdue, booking %v after the quote got %v", overdue, pause, err)
			}
		}
	}
}

func TestTheReadmeShowsTheCheckoutThatIsTested(t *testing.T) {
	source, err := os.ReadFile("example_test.go")
	must(err)
	readme, err := os.ReadFile("../../README.md")
	must(err)

	tested := regexp.MustCompile(`(?s)func checkOut\(.*?\n}\n`).FindString(string(source))
	if tested == "" || !strings.Contains(string(readme), tested) {
		t.Errorf("README.md should have this:\n%s", tested)
	}
}
