// Evening stands in for the dispatch service. It plays a rush hour on a simulated clock, with
// packers and riders who don't always keep time, and prints what would go to their phones.
package main

import (
	"errors"
	"flag"
	"fmt"
	"io"
	"log"
	"math/rand/v2"
	"os"
	"time"

	"grocery/bundler"
)

const (
	side = 5 // The neighborhood is a square of blocks, with the depot in the middle.
	tick = 5 * time.Second

	usualPromise = 15 * time.Minute
	margin       = 3 * time.Minute  // A booking's promise is at least this long after its planned arrival.
	patience     = 30 * time.Minute // Customers won't book for longer than this.
)

var opening = time.Date(2027, 1, 8, 18, 0, 0, 0, time.UTC)

type tally struct {
	orders, declined, sent, late, trips int
	worst, promised                     time.Duration
}

func (t tally) averagePromise() time.Duration { return t.promised / time.Duration(t.sent) }

type evening struct {
	tally
	depot    *bundler.Depot
	books    bool
	out      io.Writer
	random   *rand.Rand
	now      time.Time
	agenda   map[time.Time][]func() error
	promises map[bundler.OrderID]time.Time
	shown    map[bundler.Flag]bool
}

func main() {
	riders := flag.Int("riders", 8, "riders on duty")
	orders := flag.Int("orders", 90, "orders in the hour")
	seed := flag.Uint64("seed", 1, "which evening to play")
	books := flag.Bool("book", false, "book each order for a time that the depot can keep")
	flag.Parse()
	if *riders < 1 || *orders < 0 {
		log.Fatal("-riders has to be at least 1, and -orders at least 0")
	}

	total, err := play(os.Stdout, *riders, *orders, *seed, *books)
	if err != nil {
		log.Fatal(err)
	}
	fmt.Printf("%d orders went out on %d trips. %d will be late, by at most %v.\n",
		total.sent, total.trips, total.late, total.worst)
	if *books && total.sent > 0 {
		fmt.Printf("The average promise was %v, and %d customers wouldn't wait.\n",
			total.averagePromise().Round(time.Second), total.declined)
	}
}

func play(out io.Writer, riders, orders int, seed uint64, books bool) (tally, error) {
	settings := bundler.Settings{MaxWait: 90 * time.Second, MaxDetour: 3 * time.Minute}
	depot, err := bundler.New(settings, travelTimes())
	if err != nil {
		return tally{}, err
	}
	defer depot.Close()

	e := evening{
		depot: depot, books: books, out: out, random: rand.New(rand.NewPCG(seed, 0)), now: opening,
		agenda:   map[time.Time][]func() error{},
		promises: map[bundler.OrderID]time.Time{},
		shown:    map[bundler.Flag]bool{},
	}
	for id := range bundler.RiderID(riders) {
		capacity := bundler.Load{Grams: 10_000 + 5000*uint32(id%2), Milliliters: 45_000}
		e.after(0, func() error { return depot.AddRider(id+1, capacity, e.now) })
	}
	for range orders {
		e.after(e.upTo(time.Hour), e.takeOrder)
	}
	for e.sent+e.declined < orders {
		if err := e.step(); err != nil {
			return tally{}, err
		}
	}
	return e.tally, nil
}

// step is the loop that a real service would run: report what has happened, decide, and pass it on.
func (e *evening) step() error {
	e.now = e.now.Add(tick)
	for _, report := range e.agenda[e.now] {
		if err := report(); err != nil {
			return err
		}
	}

	decision, err := e.depot.Decide(e.now)
	if err != nil {
		return err
	}
	for _, trip := range decision.Leaving {
		e.sendOff(trip)
	}
	for _, raised := range decision.Flags {
		if !e.shown[raised] {
			e.shown[raised] = true
			e.say("  ! #%d: %s", raised.Order, raised.Concern)
		}
	}
	return nil
}

func (e *evening) takeOrder() error {
	e.orders++
	grams := 500 + e.random.Uint32N(5000)
	order := bundler.Order{
		ID:         bundler.OrderID(e.orders),
		Block:      bundler.Block(e.random.IntN(side * side)),
		Load:       bundler.Load{Grams: grams, Milliliters: 3 * grams},
		PromisedBy: e.now.Add(usualPromise),
	}
	if e.random.IntN(5) == 0 {
		order.StaysFrozenFor = 10 * time.Minute
	}

	packing := time.Minute + e.upTo(time.Minute)
	if e.random.IntN(12) == 0 {
		packing += e.upTo(8 * time.Minute) // Something is missing from its shelf.
	}

	promise, err := e.checkOut(order, e.now.Add(2*time.Minute))
	if errors.Is(err, bundler.ErrPromiseTooLate) {
		e.declined++
		e.say("  #%d wouldn't wait", order.ID)
		return nil
	} else if err != nil {
		return err
	}
	e.promises[order.ID] = promise
	e.promised += promise.Sub(e.now)
	e.after(packing, func() error { return e.depot.BagPacked(order.ID, order.Load, e.now) })
	return nil
}

// checkOut adds the order, and returns its promise. A booking's may be later than the usual one.
func (e *evening) checkOut(order bundler.Order, readyBy time.Time) (time.Time, error) {
	if !e.books {
		return order.PromisedBy, e.depot.AddOrder(order, readyBy)
	}
	request := bundler.Request{
		Block: order.Block, Load: order.Load, StaysFrozenFor: order.StaysFrozenFor,
		ReadyBy: readyBy, WantedBy: order.PromisedBy, Margin: margin,
	}
	booked, err := e.depot.Book(order.ID, request, e.now.Add(patience), e.now)
	return booked.PromisedBy, err
}

func (e *evening) sendOff(trip bundler.Trip) {
	e.trips++
	route := ""
	for _, stop := range trip.Stops {
		route += fmt.Sprintf(" > #%d (block %d, %s)", stop.Order, stop.Block, stop.ArrivesAt.Format("15:04"))
		e.sent++
		if lateBy := stop.ArrivesAt.Sub(e.promises[stop.Order]); lateBy > 0 {
			e.late++
			e.worst = max(e.worst, lateBy)
		}
	}
	e.say("rider %d leaves%s", trip.Rider, route)

	away := trip.BackAt.Sub(e.now)
	e.after(away*9/10+e.upTo(away/4), func() error { return e.depot.RiderReturned(trip.Rider, e.now) })
}

// after schedules a report for the first tick after the delay.
func (e *evening) after(delay time.Duration, report func() error) {
	at := e.now.Add(delay.Truncate(tick) + tick)
	e.agenda[at] = append(e.agenda[at], report)
}

func (e *evening) upTo(most time.Duration) time.Duration {
	return time.Duration(e.random.Int64N(int64(most)))
}

func (e *evening) say(format string, args ...any) {
	fmt.Fprintln(e.out, e.now.Format("15:04:05"), fmt.Sprintf(format, args...))
}

// travelTimes allows half a minute to start and park, and a minute for each block along the grid.
func travelTimes() bundler.TravelTimes {
	place := func(block int) (x, y int) { return (block + side/2) % side, (block/side + side/2) % side }
	rides := make([][]time.Duration, side*side)
	for from := range rides {
		for to := range rides {
			x1, y1 := place(from)
			x2, y2 := place(to)
			blocks := max(x1-x2, x2-x1) + max(y1-y2, y2-y1)
			rides[from] = append(rides[from], 30*time.Second+time.Duration(blocks)*time.Minute)
		}
	}
	return bundler.TravelTimes{Rides: rides, Handover: time.Minute}
}
