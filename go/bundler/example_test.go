package bundler_test

import (
	"errors"
	"fmt"
	"log"
	"time"

	"grocery/bundler"
)

func must(err error) {
	if err != nil {
		log.Fatal(err)
	}
}

func Example() {
	const m = time.Minute
	depot, err := bundler.New(
		bundler.Settings{MaxWait: 2 * m, MaxDetour: 3 * m},
		bundler.TravelTimes{Rides: [][]time.Duration{{0, 4 * m}, {4 * m, 0}}, Handover: m},
	)
	must(err)
	defer depot.Close()

	now := time.Now()
	bag := bundler.Load{Grams: 3000, Milliliters: 8000}
	must(depot.AddRider(7, bundler.Load{Grams: 12_000, Milliliters: 45_000}, now))
	for _, id := range []bundler.OrderID{1, 2} {
		order := bundler.Order{ID: id, Block: 1, Load: bag, PromisedBy: now.Add(10 * m)}
		must(depot.AddOrder(order, now.Add(m)))
	}

	for _, id := range []bundler.OrderID{1, 2} {
		must(depot.BagPacked(id, bag, now))
		decision, err := depot.Decide(now)
		must(err)
		for _, trip := range decision.Planned {
			fmt.Println("rider", trip.Rider, "waits")
		}
		for _, trip := range decision.Leaving {
			fmt.Println("rider", trip.Rider, "leaves with", len(trip.Stops), "orders")
		}
	}
	// Output:
	// rider 7 waits
	// rider 7 leaves with 2 orders
}

// checkOut quotes an order, and books it once the customer has accepted.
func checkOut(depot *bundler.Depot, id bundler.OrderID, request bundler.Request,
	clock func() time.Time) (bundler.Quote, error) {
	quote, err := depot.Quote(request, clock())
	if err != nil {
		return quote, err
	}

	// The customer accepts up to 1 minute more than was quoted, since a quote slips as time passes.
	return depot.Book(id, request, quote.PromisedBy.Add(time.Minute), clock())
}

func ExampleDepot_Book() {
	const m = time.Minute
	depot, err := bundler.New(
		bundler.Settings{MaxWait: 2 * m, MaxDetour: 3 * m},
		bundler.TravelTimes{Rides: [][]time.Duration{{0, 4 * m}, {4 * m, 0}}, Handover: m},
	)
	must(err)
	defer depot.Close()

	now := time.Now().Truncate(time.Second)
	must(depot.AddRider(7, bundler.Load{Grams: 12_000, Milliliters: 45_000}, now))
	request := bundler.Request{
		Block: 1, Load: bundler.Load{Grams: 10_000, Milliliters: 20_000},
		ReadyBy: now.Add(2 * m), WantedBy: now.Add(15 * m), Margin: 3 * m,
	}
	for _, id := range []bundler.OrderID{1, 2, 3} {
		booked, err := checkOut(depot, id, request, func() time.Time { return now })
		if errors.Is(err, bundler.ErrPromiseTooLate) {
			fmt.Println("order", id, "needs a new quote")
			continue
		}
		must(err)
		fmt.Println("order", id, "is promised in", booked.PromisedBy.Sub(now))
	}
	// Output:
	// order 1 is promised in 15m0s
	// order 2 is promised in 15m0s
	// order 3 is promised in 27m0s
}
