package bundler

import (
	"errors"
	"sync"
	"sync/atomic"
	"testing"
	"time"
)

func TestRiderWaitsAndThenLeavesWithoutASlowBag(t *testing.T) {
	depot := depotWithRider(t)
	expect(t, depot.AddOrder(Order{ID: 1, Block: 1, Load: oneBag, PromisedBy: minute(9)}, minute(0)), nil)
	expect(t, depot.AddOrder(Order{ID: 2, Block: 2, Load: oneBag, PromisedBy: minute(9)}, minute(1)), nil)
	expect(t, depot.BagPacked(1, oneBag, minute(0)), nil)
	expect(t, depot.BagExpected(2, minute(2)), nil)

	first := Stop{Order: 1, Block: 1, IsPacked: true, ArrivesAt: minute(4)}
	second := Stop{Order: 2, Block: 2, ArrivesAt: minute(6)}
	expectDecision(t, depot, minute(0), Decision{
		Planned: []Trip{{Rider: 7, LeavesAt: minute(2), Stops: []Stop{first, second}, BackAt: minute(11)}},
	})
	expectDecision(t, depot, minute(2), Decision{
		Leaving: []Trip{{Rider: 7, LeavesAt: minute(2), Stops: []Stop{first}, BackAt: minute(7)}},
		Flags:   []Flag{{2, SlowBag}, {2, PromiseLost}},
	})
	expect(t, depot.CancelOrder(1), ErrOrderHasLeft)
	expect(t, depot.RiderExpected(7, minute(4)), nil)
	expectDecision(t, depot, minute(3), Decision{Flags: []Flag{{2, SlowBag}}})
}

func TestFrozenOrderWithNoRiderThawsInTheRain(t *testing.T) {
	depot := depotWithRider(t)
	kulfi := Order{ID: 1, PromisedBy: minute(30), StaysFrozenFor: 5 * time.Minute}
	expect(t, depot.AddOrder(kulfi, minute(1)), nil)
	expect(t, depot.RemoveRider(7), nil)
	expectDecision(t, depot, minute(0), Decision{Flags: []Flag{{1, NoRider}}})
	expect(t, depot.SetTravelTimes(TravelTimes{Rides: [][]time.Duration{{6 * time.Minute}}}), nil)
	expectDecision(t, depot, minute(0), Decision{Flags: []Flag{{1, NoRider}, {1, WillThaw}}})
}

func TestRefusalsLeaveTheDepotUsable(t *testing.T) {
	_, err := New(Settings{MaxWait: -time.Second}, TravelTimes{Rides: smallTown})
	expect(t, err, ErrBadSettings)

	depot := depotWithRider(t)
	farOff := minute(0).AddDate(1_000_000, 0, 0)
	_, err = depot.Decide(farOff)
	expect(t, err, ErrBadTime)
	expect(t, depot.AddOrder(Order{ID: 1, PromisedBy: farOff}, minute(1)), ErrBadTime)
	expect(t, depot.SetTravelTimes(TravelTimes{}), ErrBadTravelTimes)
	expect(t, depot.SetTravelTimes(TravelTimes{Rides: [][]time.Duration{nil}}), ErrBadTravelTimes)
	expect(t, depot.AddOrder(Order{ID: 1, Block: 3}, minute(1)), ErrUnknownBlock)
	expect(t, depot.CancelOrder(1), ErrUnknownOrder)
	expect(t, depot.AddOrder(Order{ID: 1}, minute(1)), nil)
	expect(t, depot.AddOrder(Order{ID: 1}, minute(1)), ErrDuplicateOrder)
	expect(t, depot.BagPacked(1, oneBag, minute(1)), nil)
	expect(t, depot.BagExpected(1, minute(2)), ErrAlreadyPacked)
	expect(t, depot.AddRider(7, twoBags, minute(1)), ErrDuplicateRider)
	expect(t, depot.RemoveRider(8), ErrUnknownRider)
	expect(t, depot.RiderReturned(7, minute(1)), ErrRiderNotAway)
	decide(t, depot, minute(1))
	expect(t, depot.RiderReturned(7, minute(1)), ErrStaleReport)
	expect(t, depot.RiderExpected(7, minute(0)), ErrStaleReport)
	expect(t, depot.RiderReturned(7, minute(2)), nil)
	expect(t, depot.Close(), nil)
	expect(t, depot.CancelOrder(1), ErrClosed)
}

func TestGoroutinesRacingOnTheSameOrdersSendEachOnce(t *testing.T) {
	const orders = 100
	depot := depotWithRider(t)
	expect(t, depot.AddRider(8, twoBags, minute(0)), nil)

	// Each reading is later than the last, since a return has to come after its departure.
	var ticks atomic.Int64
	clock := func() time.Time { return minute(0).Add(time.Duration(ticks.Add(1)) * time.Microsecond) }

	var mu sync.Mutex
	timesSent := map[OrderID]int{}
	dispatch := func() (anyLeft bool) {
		decision := decide(t, depot, clock())
		mu.Lock()
		defer mu.Unlock()
		for _, trip := range decision.Leaving {
			if len(trip.Stops) > 2 {
				t.Errorf("overloaded: %+v", trip)
			}
			for _, stop := range trip.Stops {
				timesSent[stop.Order]++
			}
			expect(t, depot.RiderReturned(trip.Rider, clock()), nil)
		}
		return len(decision.Leaving) > 0
	}

	var callers sync.WaitGroup
	for range 8 {
		callers.Add(1)
		go func() {
			defer callers.Done()
			for id := range OrderID(orders) {
				order := Order{ID: id, Block: 1, Load: oneBag, PromisedBy: minute(30)}
				if err := depot.AddOrder(order, minute(1)); err != nil {
					expect(t, err, ErrDuplicateOrder)
				}
				if err := depot.BagPacked(id, oneBag, minute(0)); err != nil {
					expect(t, err, ErrOrderHasLeft)
				}
				dispatch()
			}
		}()
	}
	callers.Wait()
	for dispatch() {
	}

	for id := range OrderID(orders) {
		if timesSent[id] != 1 {
			t.Errorf("order %d was sent %d times", id, timesSent[id])
		}
	}
}

func TestGoroutinesRepeatingOneReturnSendTheRiderOnce(t *testing.T) {
	const orders = 20
	depot := depotWithRider(t)
	for id := range OrderID(orders) {
		addPacked(t, depot, Order{ID: id, Block: 1, PromisedBy: minute(600)}, twoBags, minute(0))
	}
	decide(t, depot, minute(0))

	for trip := 1; trip < orders; trip++ {
		now := minute(5 * trip)
		var accepted, departures atomic.Int64
		var callers sync.WaitGroup
		for range 8 {
			callers.Add(1)
			go func() {
				defer callers.Done()
				if err := depot.RiderReturned(7, now); err == nil {
					accepted.Add(1)
				} else if !errors.Is(err, ErrRiderNotAway) {
					expect(t, err, ErrStaleReport)
				}
				decision := decide(t, depot, now)
				departures.Add(int64(len(decision.Leaving)))
			}()
		}
		callers.Wait()
		if accepted.Load() != 1 || departures.Load() != 1 {
			t.Errorf("at %v, %d returns were accepted and the rider left %d times", now, accepted.Load(), departures.Load())
		}
	}
}
