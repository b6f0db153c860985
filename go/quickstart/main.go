// Quickstart has one rider wait for a second order, and then leave with both.
package main

import (
	"fmt"
	"log"
	"time"

	"grocery/bundler"
)

func main() {
	// The depot is in block 0. Blocks 1 and 2 are 4 minutes from it, and a minute apart.
	const m = time.Minute
	rides := [][]time.Duration{{0, 4 * m, 4 * m}, {4 * m, 0, m}, {4 * m, m, 0}}
	depot, err := bundler.New(
		bundler.Settings{MaxWait: 2 * m, MaxDetour: 3 * m},
		bundler.TravelTimes{Rides: rides, Handover: m},
	)
	must(err)
	defer depot.Close()

	// At 18:00, rider 7 comes on duty. Order 1 is packed, and order 2 should be within 2 minutes.
	now := time.Date(2027, 1, 8, 18, 0, 0, 0, time.UTC)
	bag := bundler.Load{Grams: 3000, Milliliters: 8000}
	must(depot.AddRider(7, bundler.Load{Grams: 12_000, Milliliters: 45_000}, now))
	must(depot.AddOrder(bundler.Order{ID: 1, Block: 1, Load: bag, PromisedBy: now.Add(10 * m)}, now))
	must(depot.BagPacked(1, bag, now))
	must(depot.AddOrder(bundler.Order{ID: 2, Block: 2, Load: bag, PromisedBy: now.Add(10 * m)}, now.Add(2*m)))
	decide(depot, now)

	// At 18:01, order 2 is packed.
	now = now.Add(m)
	must(depot.BagPacked(2, bag, now))
	decide(depot, now)
}

func decide(depot *bundler.Depot, now time.Time) {
	decision, err := depot.Decide(now)
	must(err)
	for _, trip := range decision.Planned {
		fmt.Println("Rider", trip.Rider, "waits, and should leave at", trip.LeavesAt.Format("15:04"))
	}
	for _, trip := range decision.Leaving {
		fmt.Println("Rider", trip.Rider, "leaves now, at", trip.LeavesAt.Format("15:04"))
		for _, stop := range trip.Stops {
			fmt.Println("Order", stop.Order, "arrives at", stop.ArrivesAt.Format("15:04"))
		}
	}
}

func must(err error) {
	if err != nil {
		log.Fatal(err)
	}
}
