# Grocery Rider Bundler

At a neighborhood grocery depot, orders often come in faster than riders come back. This library
decides whether each rider should leave now or wait for another nearby order, so that trips are shared
without making customers late.

Your Go dispatch service keeps the clock, and reports orders, packed bags and returning riders. The
library groups the orders into trips, puts the stops in order, and says who leaves when. It allows for
packing progress, frozen goods, weight and bag space. It also flags the promises that can't be kept,
and tells your checkout what time a new order can be promised.

Read on for [a first program](#a-first-program), [how to use it](#using-it), [its limits](#limits), and
[what's proved and what's only tested](#whats-proved-and-whats-only-tested). NOTES.md has the finer
rules, and AGENTS.md says where the code is.

## A first program
You need Stet, Go 1.24 or later, and a C compiler for cgo. These commands build the library, and run
the program below.

```sh
stet release bundler.stet --lib c -o go/bundler/lib
cd go
go run ./quickstart
```

```go
// Quickstart has one rider wait for a second order, and then leave with both.
package main

import (
	"fmt"
	"log"
	"time"

	"grocery/bundler"
)

func main() {
	// The depot is in block 0. Blocks 1 and 2 are 4 minutes from it, and a minute apart.
	const m = time.Minute
	rides := [][]time.Duration{{0, 4 * m, 4 * m}, {4 * m, 0, m}, {4 * m, m, 0}}
	depot, err := bundler.New(
		bundler.Settings{MaxWait: 2 * m, MaxDetour: 3 * m},
		bundler.TravelTimes{Rides: rides, Handover: m},
	)
	must(err)
	defer depot.Close()

	// At 18:00, rider 7 comes on duty. Order 1 is packed, and order 2 should be within 2 minutes.
	now := time.Date(2027, 1, 8, 18, 0, 0, 0, time.UTC)
	bag := bundler.Load{Grams: 3000, Milliliters: 8000}
	must(depot.AddRider(7, bundler.Load{Grams: 12_000, Milliliters: 45_000}, now))
	must(depot.AddOrder(bundler.Order{ID: 1, Block: 1, Load: bag, PromisedBy: now.Add(10 * m)}, now))
	must(depot.BagPacked(1, bag, now))
	must(depot.AddOrder(bundler.Order{ID: 2, Block: 2, Load: bag, PromisedBy: now.Add(10 * m)}, now.Add(2*m)))
	decide(depot, now)

	// At 18:01, order 2 is packed.
	now = now.Add(m)
	must(depot.BagPacked(2, bag, now))
	decide(depot, now)
}

func decide(depot *bundler.Depot, now time.Time) {
	decision, err := depot.Decide(now)
	must(err)
	for _, trip := range decision.Planned {
		fmt.Println("Rider", trip.Rider, "waits, and should leave at", trip.LeavesAt.Format("15:04"))
	}
	for _, trip := range decision.Leaving {
		fmt.Println("Rider", trip.Rider, "leaves now, at", trip.LeavesAt.Format("15:04"))
		for _, stop := range trip.Stops {
			fmt.Println("Order", stop.Order, "arrives at", stop.ArrivesAt.Format("15:04"))
		}
	}
}

func must(err error) {
	if err != nil {
		log.Fatal(err)
	}
}
```

It prints this:

```text
Rider 7 waits, and should leave at 18:02
Rider 7 leaves now, at 18:01
Order 1 arrives at 18:05
Order 2 arrives at 18:07
```

From the same folder, `go run ./evening -riders 6` plays a whole rush hour, and adding `-book` has it
book each order at checkout. To use the library from another module, add `require grocery v0.0.0` and
a `replace` line that points `grocery` at go/.

## Using it
Report each thing as it happens, and call `Decide` after reports and every second or so. A `Depot` is
safe for concurrent use.

| To report | Call |
|-|-|
| Orders | `AddOrder` with a fixed promise, or `Book` at checkout, and `CancelOrder` |
| A wrong address | `CorrectAddress` with the new block |
| Packing | `BagExpected` with a new estimate, and `BagPacked` with the real weight and bulk |
| Riders | `AddRider`, `RemoveRider`, `RiderExpected` and `RiderReturned` |
| Traffic or rain | `SetTravelTimes` |

Leave a little slack in what you pass. A bag is *slow* as soon as its estimate runs out, and no trip
waits for it then. A trip may wait until the last moment that keeps its promises.

### Decisions
- **`Leaving`** has the riders who go now. They count as having left at the time of that decision, so
  this is final, and is returned only once.
- **`Planned`** has the trips that wait for a bag or a rider. These may still change, but an order whose
  trip would still bring it on time and frozen stays so. Their times assume that an overdue rider needs
  as long again.
- **`Flags`** has the slow bags, the orders that nobody can carry, the promises that are at risk or lost,
  and the goods that will thaw. A flag is repeated for as long as it holds, until its order has left.

A rider at the depot with a packed bag waits no more than `MaxWait` for another, unless leaving would
make some order late or thaw it. Until they're there and the bag is packed, `Planned` may show longer.

### Late orders
An order that leaves too late is *lost*. One that waits is only lost if even the first rider who can
carry it couldn't ride it straight there on time, once it's packed. For this, an overdue rider counts
as back now, and any other who's away counts from their latest estimate. An order that's late as
planned, but isn't lost, is *at risk*.

Neither flag is final until the order has left. Good news can clear them, such as a rider or a bag that
beats an estimate, another rider, quicker roads, a lighter bag or a shortcut. So does a new promise.

An order that's late or will thaw is still sent, and keeps its *turn*. A newer trip that saves nothing,
because its orders are all late and none is still frozen, isn't sent or planned ahead of it if it could
take that trip's place and be less late, or stay frozen. It has to fit the rider, be packed or expected
by then, and make no other order late or thaw. No rider is held or left idle for this.

### Checkout and new promises
Each of these calls goes by the plan that `Decide` would make now, and sends no rider. It says when the
order would leave and arrive, whether its goods would thaw, and its promise.
- **`Quote`** tries a new order last in line, as though it were promised for `WantedBy` less `Margin`.
  It may share a trip or go ahead of others, but in that plan it never makes one late, thaws one, or
  delays one that's already late. The promise is `WantedBy`, or the arrival plus `Margin` if that's
  later. A quote holds no place.
- **`Book`** gives the same answer and adds the order, in one step, unless the promise is later than the
  customer accepts. Goods that would thaw are still booked, so look at `WillThaw` in the quote. From
  then on it's an ordinary order, and is protected at once like any that's planned on time.
- **`Repromise`** gives a dispatcher the time to tell a waiting order's customer. If the order would be
  late, its promise becomes its planned arrival plus the margin, and otherwise it stays. The order keeps
  its place in line, and its goods thaw when they would have.

A quote slips as time passes, and can slip 2 seconds for each one while a rider is overdue. So have the
customer accept up to 1 minute more than was quoted, as this function does, and tell them the booking's
`PromisedBy`. If the booking is still refused, quote again. go/bundler/example_test.go runs it.

```go
// checkOut quotes an order, and books it once the customer has accepted.
func checkOut(depot *bundler.Depot, id bundler.OrderID, request bundler.Request,
	clock func() time.Time) (bundler.Quote, error) {
	quote, err := depot.Quote(request, clock())
	if err != nil {
		return quote, err
	}

	// The customer accepts up to 1 minute more than was quoted, since a quote slips as time passes.
	return depot.Book(id, request, quote.PromisedBy.Add(time.Minute), clock())
}
```

The three calls are refused for the first of these that applies: a wrong id or block, or an order that
has left; `ErrNegativeMargin`; `ErrSlowBag`, if the bag is unpacked and its ready time isn't after now;
`ErrNoRider`, if nobody on duty can carry it; and for a booking, `ErrPromiseTooLate`.

### Corrected addresses and new travel times
`CorrectAddress` gives a new block to any order that hasn't left. The order keeps its id, promise, load,
packing and place in line, and its goods thaw when they would have. It loses its planned trip if the
longer ride would make another order late, thaw one, or delay an older one that's already late.
Otherwise it's protected like any other. The call is refused for the first of these that applies:
`ErrOrderHasLeft`, `ErrUnknownOrder` and `ErrUnknownBlock`.

New travel times have to cover every waiting order's block. A block that they leave out gets
`ErrUnknownBlock` until later ones cover it. The depot keeps its last times, to judge the correction of
an order that was planned for it, so leaving it out changes no trip, flag or promise.

### Stuck riders and repeated reports
If a rider is stuck, call `RiderExpected` with a realistic time. Or call `RemoveRider`, and `AddRider`
once they're back. The next `Decide` looks for other places for their waiting orders, and any that
they've left with stay theirs.

Pass `RiderReturned` the time that the rider got to the depot, on the same clock as `Decide`, and the
same time whenever the report is resent. It and `RiderExpected` refuse a time at or before the rider's
latest departure with `ErrStaleReport`, which you can ignore. A report on a rider who's unknown or at the
depot is refused for that reason, however old it is.

### Restarting
A `Depot` saves nothing. After a restart, report again only the orders that haven't left, oldest first,
and add each rider when they're next at the depot. Give `BagPacked` the time that each bag was really
packed, or its frozen goods will seem fresher than they are. Use `AddOrder` for booked orders too, with
the latest promise that each was given.

## Limits
- **The planner is greedy,** so a better plan may exist.
- **A late rider or bag can still break a promise,** which is then flagged. A margin makes that rarer,
  but other orders may use it up, so tell the customer `PromisedBy` and not `ArrivesAt`.
- **A bag that's packed early can thaw behind an order that joined its trip.** Its goods start to thaw
  sooner than was planned, and the other order's promise wins. The bag is flagged.
- **A restart forgets the plan, so it can break a booking.** The orders are planned afresh, and an older
  one may take the booked order's place. The booking is then flagged like any late order.
- **A booking or a new promise only answers for the plan at that time.** A later decision might have
  found a better one, in which this order came sooner, or another that's late or thawing was saved.
- **A repeated return with a time after the rider's departure is taken for a real one,** so they may be
  sent off with more orders while on the road. An old estimate of such a time is accepted too.
- **Any number of trips that keep a promise may pass a late order.** That can happen several times while
  its overdue rider still looks its soonest way out, which is why a stuck rider should be reported.
- **An order may lose its turn though there's a way to keep it,** since the search is limited:
  - The later trips that save nothing are put back, and the orders on a trip that would suffer are
    offered to every rider. But earlier trips keep their departures, and other on-time orders stay put.
  - After ten older orders have failed for one trip, another only goes first if no on-time or frozen
    order would need a new place.
  - Trips are looked at from the first to leave to the last. Once a decision has taken 3 million steps
    divided by the number of waiting orders, it only looks at those that leave now. Considering an older
    order is one step, searching for room for it is ten more, and placing an order again is one. It
    typically takes several hundred waiting orders to get that far.
- **Memory grows slowly.** A `Depot` remembers every order that has left, in about 40 bytes each, and the
  last travel times of every block that it's been given.
- **A large backlog takes longer to plan.** The times below were measured with a release build, on an
  otherwise idle machine with 4 AMD EPYC cores. To measure them on yours, run
  `go test ./bundler -v -bench Decide -run 'Quick|NoLonger'` in go/.

  | Call | Waiting orders | Time |
  |-|-|-|
  | `Decide`, repeated while 50 riders wait | 50, 200 and 1,000 | 0.2 ms, 1.2 ms and 15 ms |
  | `Decide`, when it sends off 50 riders | 1,000 | 34 to 47 ms |
  | `Decide`, on the slowest backlog in the tests | 1,000 | 235 ms |
  | `Quote`, `Book` or `Repromise`, with 50 riders | 1,000 | 33 to 44 ms |
  | The same, when many orders are out of turn | 1,000 | 121 to 248 ms |

## What's proved and what's only tested
What's proved holds for every call that returns, going by what's been reported. `stet prove` checks it,
and `stet test --scripts` runs the tests. It's only tested that a call always returns, and none of the
Go code is proved.

**Loads**
- It's proved that no trip is over its rider's weight limit or bag space.

**Joining a trip**
- It's proved that placing an order never makes an order that's already on a trip late, thaws it, or
  delays it if it's past either limit. But each decision may place the orders afresh, so a late one can
  still get later.
- The choice of riders, trips, stop order and short waits is only tested, and so is `MaxDetour`.

**Timetables**
- It's proved that the plan could be ridden. No trip is empty, has a slow bag, or leaves in the past or
  before its rider and bags are expected. Its times follow from the rides and a handover at each door,
  and a rider's trips never overlap.

**Leaving**
- It's proved that a rider who's told to leave was at the depot with every bag packed, and that one who's
  at the depot is told to as soon as their trip is due. They aren't told to again until they're reported
  back at a later time, or are removed and added again.
- It's proved that an order that has left stays with its rider, can't be added again, and is on no later
  decision's trips.

**Forgetting no order**
- It's proved that an order only drops out of the line by leaving or being canceled. Until then it's on
  exactly one trip, or is flagged because its bag is slow or no rider on duty can carry it.

**Flags**
- It's proved that an order on a trip is flagged as late exactly when it will be, and likewise for thawing.
- It's proved that a waiting order is only called lost if riding straight there would be too late, as
  described above, and is only called at risk if it wouldn't. An order that leaves too late is called
  lost, and so is one on no trip for which riding straight there would be too late.
- Whether an order on no trip will thaw is only tested.

**Waiting**
- It's proved that a rider at the depot with a packed bag is only kept past `MaxWait` if sending that bag
  now would make some order late or thaw it, whether they took it or a *spare* rider did. That's another
  rider at the depot, who'd be back for any trip of their own.
- It's proved that no spare rider stays at the depot who could save a packed order's promise or frozen
  goods by leaving with it now, and make no other order late or thaw.
- Which bags then leave is only tested, and so is how long a late order waits for a stuck rider.

**Staying on time and frozen from one decision to the next**

Each decision starts by *retiming* the last plan, so that the same riders take the same stops as soon as
they now can. The last plan is the last decision's, or the one that a later promise was made in.
- It's proved that an order that the retimed plan would bring on time is on time in the new decision,
  and likewise for staying frozen.
- It's proved that an order in the retimed plan isn't made late or thawed by another bag's delay or
  corrected address. It can be if a bag that came off its trip was its shortcut.
- It's proved that a bag only comes off its trip, and so loses this protection, for one of these reasons:
  - It's slow, the trip now overloads its rider, or its rider was removed.
  - It's delayed, and either the wait is now too long, or an order on that trip or the rider's later
    ones is newly late or thawed.
  - Its address was corrected, and an order that the rider delivers after it is newly late or thawed,
    or is an older one that's late or thawed.
- It's only tested that the bag that comes off is the one to blame, where it goes next, and that a
  corrected order gives way to an older late one.

**The line, and turns**
- It's proved that a correction or a new promise leaves the list of waiting orders in the same order.
- It's only tested how the other calls affect that list, that orders are planned and sent by it, and
  that a late order has its turn, with no rider left idle for it.

**Quotes, bookings and new promises**
- It's proved that once an order is booked or given a new promise, a decision at that same time, with
  nothing else reported, has it on time, and frozen if the answer said so. Every other order that would
  have been on time or frozen in that decision still is.
- It's proved that a quote changes nothing, and that none of the three sends a rider or changes another
  order. Their refusals come in the order above, and every answer is right about thawing at its arrival.
- It's proved that a quote's or a booking's promise is the wanted time, or its arrival plus the margin if
  that's later, and that a booking's is never later than the customer accepts.
- It's proved that a booking's times come from a plan that could be ridden, which is kept for the next
  decision. Fitting it in delays no order that's late or thawing, though a later decision may.
- It's proved that a new promise's times are those that a decision would plan. The promise only changes
  if the order would be late there, to its arrival plus the margin, and nothing else about the order does.
- It's only tested that a booking gives the same answer as a quote, and gets `ErrPromiseTooLate` only
  when that answer is later than the customer accepts.

**Corrections and travel times**
- It's proved that a correction changes the order's block and nothing else about it, and that its
  refusals come in the order above. No decision sends or plans the order for any block but its latest.
- It's proved that a block that new travel times leave out keeps its last known times, and that no
  waiting order is for it.
- It's only tested that leaving one out changes no trip, flag or promise.

**Reports and refusals**
- It's proved that each report records the loads and times that were given, and changes no other order
  or rider.
- It's proved that a refused call changes nothing, and that a report on an order or a rider is only
  refused for a wrong id or block, for coming at the wrong stage, or for being stale. A return or an
  estimate is stale exactly when the rider is away, and its time is at or before their latest departure.

**Checks that run on every call**
- These are checked and not proved: every block has travel times, the bags of a rebuilt trip fit its
  rider, a retimed bag was in the last plan and is in line, an order that's being moved is on a trip in
  the plans that are compared, a quoted order gets a spare id and a trip, and a search's count of steps
  doesn't overflow. Only a bug could fail one. That would close the depot, and return an error that wraps
  `ErrClosed`.
