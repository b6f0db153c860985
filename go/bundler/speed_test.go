package bundler

import (
	"fmt"
	"math/rand/v2"
	"syscall"
	"testing"
	"time"
)

// cost returns the processor time of a call, which a busy machine hardly changes.
func cost[T any](t *testing.T, call func(time.Time) (T, error), now time.Time) time.Duration {
	used := func() time.Duration {
		var usage syscall.Rusage
		expect(t, syscall.Getrusage(syscall.RUSAGE_SELF, &usage), nil)
		return time.Duration(usage.Utime.Nano() + usage.Stime.Nano())
	}
	before := used()
	_, err := call(now)
	expect(t, err, nil)
	return used() - before
}

// expectQuick compares a decision with an ordinary one on 1,000 orders, made on the same machine.
func expectQuick(t *testing.T, depot *Depot, now time.Time) {
	t.Helper()
	const most = 25
	ordinary := cost(t, backlog(t, 1000).Decide, minute(0))
	took := cost(t, depot.Decide, now)
	t.Logf("took %v, and an ordinary decision %v", took, ordinary)
	if took > most*ordinary {
		t.Errorf("that's over %d times as long", most)
	}
}

// frozenBacklog returns the kind of depot on which a decision at minute 9 takes longest.
func frozenBacklog(t *testing.T) *Depot {
	var older []Order
	for id := range OrderID(900) {
		older = append(older, Order{
			ID: id, Block: 2, Load: Load{Grams: 10_000}, PromisedBy: minute(1), StaysFrozenFor: 4 * time.Hour,
		})
	}
	return outOfTurn(t, 50, nearAndFar, older)
}

func TestADecisionIsQuickWhenLateOrdersAreFrozen(t *testing.T) {
	expectQuick(t, frozenBacklog(t), minute(9))
}

func TestAPromiseTakesNoLongerThanAboutTwoDecisions(t *testing.T) {
	const margin, late = 3 * time.Minute, OrderID(899)
	asked := Request{Block: 1, Load: Load{Grams: 4000}, ReadyBy: minute(14), WantedBy: minute(24), Margin: margin}
	calls := map[string]func(*Depot, time.Time) (Quote, error){
		"Quote":     func(d *Depot, now time.Time) (Quote, error) { return d.Quote(asked, now) },
		"Book":      func(d *Depot, now time.Time) (Quote, error) { return d.Book(-1, asked, minute(9999), now) },
		"Repromise": func(d *Depot, now time.Time) (Quote, error) { return d.Repromise(late, margin, now) },
	}
	for kind, build := range map[string]func() *Depot{
		"ordinary":    func() *Depot { return backlog(t, 1000) },
		"out of turn": func() *Depot { return frozenBacklog(t) },
	} {
		decision := cost(t, build().Decide, minute(9))
		for name, call := range calls {
			// One reading can be well off, so the best of a few counts.
			took, most := time.Hour, decision*5/2
			for try := 0; try < 4 && took > most; try++ {
				depot := build()
				took = cost(t, func(now time.Time) (Quote, error) { return call(depot, now) }, minute(9))
			}
			t.Logf("%s on an %s backlog took %v, and a decision %v", name, kind, took, decision)
			if took > most {
				t.Error("that's too long")
			}
		}
	}
}

func TestADecisionIsQuickWhenThereIsOneRider(t *testing.T) {
	depot := depotWithRider(t)
	for id := range OrderID(1000) {
		addPacked(t, depot, Order{ID: id, Block: 1, PromisedBy: minute(10)}, twoBags, minute(0))
	}
	expectQuick(t, depot, minute(0))
}

func TestADecisionIsQuickWhenEveryAddressIsCorrected(t *testing.T) {
	const orders = 1000
	promises := map[string]func(OrderID) time.Time{
		"late":  func(OrderID) time.Time { return minute(1) },
		"tight": func(id OrderID) time.Time { return minute(5 * int(id)) },
		"loose": func(OrderID) time.Time { return minute(60 * 400) },
	}
	for kind, promise := range promises {
		for _, riders := range []int{1, 50} {
			t.Run(fmt.Sprint(kind, ", riders: ", riders), func(t *testing.T) {
				random := rand.New(rand.NewPCG(uint64(riders), 0))
				rides := farBlocks(random)
				depot := newDepot(t, rides, riders, twoBags)
				for id := range OrderID(orders) {
					order := Order{ID: id, Block: 1, Load: oneBag, PromisedBy: promise(1 + id/OrderID(riders))}
					addPacked(t, depot, order, oneBag, minute(1))
				}
				decide(t, depot, minute(0))
				for id := range OrderID(orders) {
					expect(t, depot.CorrectAddress(id, Block(2+random.IntN(len(rides)-2))), nil)
				}
				expectQuick(t, depot, minute(0))
			})
		}
	}
}

// Each older bag is expected after the next, so nearly every planned trip has to give way to one.
func TestADecisionIsQuickWhenLaterTripsAreOutOfTurn(t *testing.T) {
	const orders = 1000
	for _, grams := range []uint32{500, 8000} {
		for _, riders := range []int{1, 7, 50} {
			t.Run(fmt.Sprint(grams, " g, riders: ", riders), func(t *testing.T) {
				random := rand.New(rand.NewPCG(uint64(riders), 0))
				rides := farBlocks(random)
				depot := newDepot(t, rides, riders, twoBags)
				for id := range orders {
					block := Block(1 + random.IntN(len(rides)-1))
					order := Order{ID: OrderID(id), Block: block, Load: Load{Grams: grams}, PromisedBy: minute(1)}
					expect(t, depot.AddOrder(order, minute(1+4*(orders-id)/riders)), nil)
				}
				expectQuick(t, depot, minute(0))
			})
		}
	}
}

// Whatever the orders, roads and riders, a backlog that's out of turn mustn't set off a long search.
func TestADecisionIsQuickOnAnyKindOfBacklog(t *testing.T) {
	kinds := map[string]func(*Order, *rand.Rand){
		"late": func(*Order, *rand.Rand) {},
		"frozen": func(order *Order, random *rand.Rand) {
			order.StaysFrozenFor = time.Duration(1+random.IntN(400)) * time.Hour
		},
		"sharing with orders that are on time": func(order *Order, random *rand.Rand) {
			if random.IntN(2) == 0 {
				order.Load, order.PromisedBy = Load{Grams: 2000}, minute(60*400)
			}
		},
		"mixed": func(order *Order, random *rand.Rand) {
			order.Load = Load{Grams: 500 + random.Uint32N(11_000)}
			order.PromisedBy = minute(random.IntN(2) * random.IntN(600))
			order.StaysFrozenFor = time.Duration(random.IntN(2)*random.IntN(600)) * time.Minute
		},
	}
	for kind, vary := range kinds {
		for _, riders := range []int{1, 7, 50} {
			t.Run(fmt.Sprint(kind, ", riders: ", riders), func(t *testing.T) {
				random := rand.New(rand.NewPCG(uint64(riders), 0))
				rides := farBlocks(random)
				older := make([]Order, 1000-2*riders)
				for at := range older {
					block := Block(2 + random.IntN(len(rides)-2))
					older[at] = Order{ID: OrderID(at), Block: block, Load: Load{Grams: 10_000}, PromisedBy: minute(1)}
					vary(&older[at], random)
				}
				expectQuick(t, outOfTurn(t, riders, rides, older), minute(9))
			})
		}
	}
}

// farBlocks returns rides in which block 1 is 4 minutes from the depot, and the rest are further.
// There may be shortcuts.
func farBlocks(random *rand.Rand) [][]time.Duration {
	rides := make([][]time.Duration, 12)
	for from := range rides {
		for to := range rides {
			minutes := random.IntN(6)
			if from+to == 1 {
				minutes = 4
			} else if from == 0 || to == 0 {
				minutes += 5
			}
			rides[from] = append(rides[from], time.Duration(minutes)*time.Minute)
		}
	}
	return rides
}
