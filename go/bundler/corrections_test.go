package bundler

import (
	"errors"
	"sync"
	"testing"
)

func TestACorrectedOrderLeavesForItsNewBlock(t *testing.T) {
	depot := depotWithRider(t)
	addPacked(t, depot, Order{ID: 1, Block: 1, PromisedBy: minute(9)}, oneBag, minute(0))
	expect(t, depot.CorrectAddress(2, 3), ErrUnknownOrder)
	expect(t, depot.CorrectAddress(1, 3), ErrUnknownBlock)
	expect(t, depot.CorrectAddress(1, 2), nil)

	stop := Stop{Order: 1, Block: 2, IsPacked: true, ArrivesAt: minute(5)}
	expectDecision(t, depot, minute(0), Decision{
		Leaving: []Trip{{Rider: 7, LeavesAt: minute(0), Stops: []Stop{stop}, BackAt: minute(10)}},
	})
	expect(t, depot.CorrectAddress(1, 3), ErrOrderHasLeft)
}

// Each customer phones just as a rider is being sent, and has to be told the truth.
func TestACorrectionThatRacesADepartureIsHonoredOrRefused(t *testing.T) {
	const orders = 50
	depot := depotWithRider(t)
	for id := range OrderID(orders) {
		now := minute(int(id))
		addPacked(t, depot, Order{ID: id, Block: 1, PromisedBy: minute(600)}, oneBag, now)

		var refusal error
		var decision Decision
		calls := []func(){
			func() { refusal = depot.CorrectAddress(id, 2) },
			func() { decision, _ = depot.Decide(now) },
		}
		var callers sync.WaitGroup
		for at := range calls {
			callers.Add(1)
			go func() {
				defer callers.Done()
				calls[(at+int(id))%2]()
			}()
		}
		callers.Wait()

		if len(decision.Leaving) != 1 {
			t.Fatalf("got %+v", decision)
		}
		block := decision.Leaving[0].Stops[0].Block
		if !(block == 2 && refusal == nil || block == 1 && errors.Is(refusal, ErrOrderHasLeft)) {
			t.Errorf("order %d left for block %d, and its correction got %v", id, block, refusal)
		}
		expect(t, depot.RiderReturned(7, minute(int(id)+1)), nil)
	}
}
