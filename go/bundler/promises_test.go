package bundler

import (
	"math"
	"sync"
	"testing"
	"time"
)

// request is for a bag that fills the rider, and is 5 minutes from the depot.
func request() Request {
	return Request{Block: 2, Load: twoBags, ReadyBy: minute(1), WantedBy: minute(15), Margin: 3 * time.Minute}
}

func TestAQuoteGivesTimesAndHoldsNoPlace(t *testing.T) {
	depot := depotWithRider(t)
	got, err := depot.Quote(request(), minute(0))
	expectQuote(t, got, err, Quote{LeavesAt: minute(1), ArrivesAt: minute(6), PromisedBy: minute(15)})

	kulfi := request()
	kulfi.StaysFrozenFor, kulfi.WantedBy = 4*time.Minute, minute(7)
	got, err = depot.Quote(kulfi, minute(0))
	expectQuote(t, got, err, Quote{LeavesAt: minute(1), ArrivesAt: minute(6), WillThaw: true, PromisedBy: minute(9)})

	kulfi.Margin = math.MaxInt64
	got, err = depot.Quote(kulfi, minute(0))
	farOff := minute(6).Add(kulfi.Margin).Truncate(time.Microsecond)
	expectQuote(t, got, err, Quote{LeavesAt: minute(1), ArrivesAt: minute(6), WillThaw: true, PromisedBy: farOff})
	expectDecision(t, depot, minute(0), Decision{})
}

func TestEachRefusalOfAQuoteHasItsError(t *testing.T) {
	depot := depotWithRider(t)
	for want, spoil := range map[error]func(*Request){
		ErrBadTime:        func(r *Request) { r.WantedBy = minute(0).AddDate(1_000_000, 0, 0) },
		ErrUnknownBlock:   func(r *Request) { r.Block = 3 },
		ErrNegativeMargin: func(r *Request) { r.Margin = -time.Second },
		ErrSlowBag:        func(r *Request) { r.ReadyBy = minute(0) },
		ErrNoRider:        func(r *Request) { r.Load.Grams++ },
	} {
		spoiled := request()
		spoil(&spoiled)
		_, err := depot.Quote(spoiled, minute(0))
		expect(t, err, want)
	}
}

func TestABookingAddsTheOrderUnlessItsPromiseIsTooLate(t *testing.T) {
	depot := depotWithRider(t)
	_, err := depot.Book(1, request(), minute(14), minute(0))
	expect(t, err, ErrPromiseTooLate)
	_, err = depot.Book(1, request(), minute(0).AddDate(1_000_000, 0, 0), minute(0))
	expect(t, err, ErrBadTime)

	got, err := depot.Book(1, request(), minute(15), minute(0))
	expectQuote(t, got, err, Quote{LeavesAt: minute(1), ArrivesAt: minute(6), PromisedBy: minute(15)})
	_, err = depot.Book(1, request(), minute(15), minute(0))
	expect(t, err, ErrDuplicateOrder)
	stop := Stop{Order: 1, Block: 2, ArrivesAt: minute(6)}
	expectDecision(t, depot, minute(0), Decision{
		Planned: []Trip{{Rider: 7, LeavesAt: minute(1), Stops: []Stop{stop}, BackAt: minute(11)}},
	})
}

func TestALateOrderGetsANewPromise(t *testing.T) {
	depot := depotWithRider(t)
	expect(t, depot.AddOrder(Order{ID: 1, Block: 2, PromisedBy: minute(3)}, minute(1)), nil)
	_, err := depot.Repromise(2, time.Minute, minute(0))
	expect(t, err, ErrUnknownOrder)
	_, err = depot.Repromise(1, time.Minute, minute(0).AddDate(1_000_000, 0, 0))
	expect(t, err, ErrBadTime)

	got, err := depot.Repromise(1, time.Minute, minute(0))
	expectQuote(t, got, err, Quote{LeavesAt: minute(1), ArrivesAt: minute(6), PromisedBy: minute(7)})
	decision, err := depot.Decide(minute(0))
	if err != nil || len(decision.Flags) != 0 {
		t.Errorf("got %+v, %v", decision, err)
	}
}

// A trip takes 10 minutes, so only six can be promised by minute 59.
func TestGoroutinesRacingToBookAreNeverSoldOnePlace(t *testing.T) {
	depot := depotWithRider(t)
	var mu sync.Mutex
	sold := map[time.Time]int{}
	var customers sync.WaitGroup
	for id := range OrderID(16) {
		customers.Add(1)
		go func() {
			defer customers.Done()
			_, err := depot.Quote(request(), minute(0))
			expect(t, err, nil)
			booked, err := depot.Book(id, request(), minute(59), minute(0))
			if err != nil {
				expect(t, err, ErrPromiseTooLate)
				return
			}
			mu.Lock()
			defer mu.Unlock()
			sold[booked.LeavesAt]++
		}()
	}
	customers.Wait()

	decision := decide(t, depot, minute(0))
	if len(sold) != 6 || len(decision.Planned) != 6 || len(decision.Flags) != 0 {
		t.Errorf("sold %v, and decided %+v", sold, decision)
	}
	for _, trip := range decision.Planned {
		if sold[trip.LeavesAt] != 1 {
			t.Errorf("the trip at %v was sold %d times", trip.LeavesAt, sold[trip.LeavesAt])
		}
	}
}
