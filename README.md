# Grocery Rider Bundler

A library for a Go dispatch service. It groups a depot's orders into trips, orders the stops, and
says whether each rider should leave now or wait for a nearby order. It allows for packing progress,
frozen goods, weight and bag space, breaks up a trip when a bag is slow, and flags lost promises.
At checkout, it says what time the depot can promise.

## Build and run
You need Stet, Go 1.24 or later, and a C compiler for cgo.

```sh
stet release bundler.stet --lib c -o go/bundler/lib
cd go
go run ./evening -riders 6         # a small caller, which plays a rush hour
go run ./evening -riders 6 -book   # the same, booking each order
go test ./...
```

## Use it
Import `grocery/bundler`. From another module, add `require grocery v0.0.0` and a `replace` line
that points `grocery` at go/. The depot is in block 0.

```go
const m = time.Minute
depot, err := bundler.New(
	bundler.Settings{MaxWait: 2 * m, MaxDetour: 3 * m},
	bundler.TravelTimes{Rides: [][]time.Duration{{0, 4 * m}, {4 * m, 0}}, Handover: m},
)
must(err)
defer depot.Close()

now := time.Now()
bag := bundler.Load{Grams: 3000, Milliliters: 8000}
must(depot.AddRider(7, bundler.Load{Grams: 12_000, Milliliters: 45_000}, now))
for _, id := range []bundler.OrderID{1, 2} {
	order := bundler.Order{ID: id, Block: 1, Load: bag, PromisedBy: now.Add(10 * m)}
	must(depot.AddOrder(order, now.Add(m)))
}

for _, id := range []bundler.OrderID{1, 2} {
	must(depot.BagPacked(id, bag, now))
	decision, err := depot.Decide(now)
	must(err)
	for _, trip := range decision.Planned {
		fmt.Println("rider", trip.Rider, "waits")
	}
	for _, trip := range decision.Leaving {
		fmt.Println("rider", trip.Rider, "leaves with", len(trip.Stops), "orders")
	}
}
// Output:
// rider 7 waits
// rider 7 leaves with 2 orders
```

| To report | Call |
|-|-|
| Orders | `AddOrder` with a fixed promise, or `Book` (below), and `CancelOrder` |
| A wrong address | `CorrectAddress` with the new block |
| Packing | `BagExpected` with a new estimate, `BagPacked` with the real weight and bulk |
| Riders | `AddRider`, `RemoveRider`, `RiderExpected`, `RiderReturned` |
| Traffic or rain | `SetTravelTimes` |

Call `Decide` after reports, and every second or so. It returns:
- **`Leaving`:** the riders who go now. This is final, and is returned only once.
- **`Planned`:** the trips that wait for a bag or a rider. These may still change, but an order
  whose trip would still bring it on time and frozen stays so. NOTES.md says when a bag loses its place.
- **`Flags`:** slow bags, orders that nobody can carry, promises at risk or lost, and goods that will
  thaw. A flag is repeated for as long as it holds, until its order has left.

Leave a little slack in what you pass. A bag is slow as soon as its estimate runs out, and a trip may
wait until the last moment that keeps its promises.

A rider at the depot with a packed bag waits no more than `MaxWait` for another, unless leaving would
make some order late or thaw it. Until they're there and the bag is packed, `Planned` may show longer.

### Checkout
`Quote` says what a new order could be promised, and `Book` adds it with that promise.

```go
// checkOut quotes an order, and books it once the customer has accepted.
func checkOut(depot *bundler.Depot, id bundler.OrderID, request bundler.Request,
	clock func() time.Time) (bundler.Quote, error) {
	quote, err := depot.Quote(request, clock())
	if err != nil {
		return quote, err
	}

	// The customer accepts up to 1 minute more than was quoted, since a quote slips as time passes.
	return depot.Book(id, request, quote.PromisedBy.Add(time.Minute), clock())
}
```

**A quote slips as time passes,** and faster while a rider is overdue, when it can slip 2 seconds for each
one. So have the customer accept up to 1 minute more than was quoted, and tell them the booking's promise.
A booking can still be refused, if the quote has slipped further or its place has been sold. Then quote again.

Here the depot above has its one rider, and no orders yet.

```go
request := bundler.Request{
	Block: 1, Load: bundler.Load{Grams: 10_000, Milliliters: 20_000},
	ReadyBy: now.Add(2 * m), WantedBy: now.Add(15 * m), Margin: 3 * m,
}
for _, id := range []bundler.OrderID{1, 2, 3} {
	booked, err := checkOut(depot, id, request, func() time.Time { return now })
	if errors.Is(err, bundler.ErrPromiseTooLate) {
		fmt.Println("order", id, "needs a new quote")
		continue
	}
	must(err)
	fmt.Println("order", id, "is promised in", booked.PromisedBy.Sub(now))
}
// Output:
// order 1 is promised in 15m0s
// order 2 is promised in 15m0s
// order 3 is promised in 27m0s
```

The order is tried in the plan that `Decide` would make now, last in line, as though promised for
`WantedBy` less `Margin`. It may share a trip or go ahead of others, but in that plan it never makes one
late, thaws one, or delays one that's already late. Each of these calls says when the order would leave
and arrive, whether its goods would thaw, and its promise. None of them sends a rider.
- **`Quote`** promises `WantedBy`, or the arrival plus `Margin` if that's later. It holds no place.
- **`Book`** gives the same answer and adds the order, in one step, unless the promise is later than the
  customer accepts. Goods that would thaw are still booked, so look at `WillThaw` in the quote. From
  then on it's an ordinary order, and is protected at once like any that's planned on time.
- **`Repromise`** gives a dispatcher the time to tell a waiting order's customer. If `Decide` would have
  it late now, its promise becomes its planned arrival plus the margin, and flags and protection go by
  that. If not, its promise stays. It keeps its place in line, and its goods thaw when they would have.

They're refused for the first of these that applies: a wrong id or block, or an order that has left;
`ErrNegativeMargin`; `ErrSlowBag`, if the bag is unpacked and its ready time isn't after now; `ErrNoRider`,
if nobody on duty can carry it; and for a booking, `ErrPromiseTooLate`.

**A booking or a new promise only answers for the plan at that time.** A later decision might have found
a better one, in which this order came sooner, or another that's late or thawing now was saved.

**A late rider or bag can still break a promise,** and it's then flagged like any other. The margin
makes that rarer, but other orders may use it up, so tell the customer `PromisedBy` and not `ArrivesAt`.

### Corrected addresses
`CorrectAddress` gives a new block to any order that hasn't left. It keeps its id, promise, load, packing
and place in line, and its goods thaw when they would have. The report sends no rider. The next `Decide`,
`Quote`, `Book` or `Repromise` goes by the new block, and new travel times needn't cover the old one.
Leaving out a block that no waiting order is for changes no trip, flag or promise.

The order loses its planned trip if the longer ride would make another order late, thaw one, or delay an
older one that's already late. Otherwise it's protected like any order that's planned on time. If its
promise can't be kept, it's flagged like any other, and `Repromise` gives a new one.

It's refused for the first of these that applies: `ErrOrderHasLeft`, `ErrUnknownOrder`, `ErrUnknownBlock`.

### Promises at risk or lost
An order that leaves too late is lost. One that waits is only lost if even the first rider who can
carry it couldn't ride it straight there on time, once it's packed. For this, an overdue rider counts
as back now, and any other who's away counts from their latest estimate. An order that's late as planned,
but not lost, is at risk. Planned times still assume that an overdue rider needs as long again.

"Lost" isn't final until the order has left. It can be withdrawn if a rider or a bag beats an estimate,
or the roads get quicker. The same goes if another rider comes on duty, if the bag is weighed again and
fits a rider who's back sooner, or if the order joins a trip that's a shortcut to its block. A new
promise clears both flags, until the order is late for that too.

### Late orders and stuck riders
An order that's late or will thaw keeps its turn. A newer trip that saves nothing, because its orders
are all late and none is still frozen, isn't sent or planned ahead of it if it could take that trip's
place and arrive sooner, or stay frozen. It has to fit the rider, be packed or expected by then, and
make no other order late or thaw. No rider is held or left idle for this. Planned times, flags, quotes,
bookings and new promises all go by it. NOTES.md has the finer points.

The search for room for an older order has limits, so it may be passed though a way exists:
- The later trips that save nothing are put back, and the orders on a trip that would suffer are offered
  to every rider. But earlier trips keep their departures, and other on-time orders aren't reshuffled.
- After ten older orders have failed for one trip, another only goes first if no on-time or frozen order
  would need a new place.
- Trips are looked at from the first to leave to the last. Once a decision has taken 3 million steps
  divided by the number of waiting orders, it only looks at those that leave now, and the others may be
  planned out of turn. Considering an older order is one step, searching for room for it is ten more, and
  placing an order again is one. It typically takes several hundred waiting orders to get that far.

There's no limit on how many trips that keep a promise may pass a late order. It can be passed several
times while its overdue rider still looks its soonest way out, since a rider who's overdue is only
assumed to need as long again. So if a rider is stuck, call `RiderExpected` with a realistic time, or
`RemoveRider`, and `AddRider` once they're back. The next `Decide` then looks for other places for their
waiting orders. Any that they've left with stay theirs.

### Reports that come twice
`RiderReturned` and `RiderExpected` refuse a time at or before the rider's latest departure, which is
the time of the `Decide` that sent them. The error is `ErrStaleReport`, and you can ignore it. A repeat
that comes while they're still at the depot gets `ErrRiderNotAway`.

A repeat that carries a time after that departure can't be told from a real return. It's accepted, and
the rider may be sent off with more orders while on the road. So pass `RiderReturned` the time that the
rider got to the depot, on the same clock as `Decide`, and the same time whenever the report is resent.
Don't pass the time that it reached you. An old estimate of a time after the departure is accepted too.

### Running it
A `Depot` is safe for concurrent use.

It saves nothing, so after a restart, report again only the orders that haven't left, oldest first,
and add each rider when they're next at the depot. Give `BagPacked` the time that each bag was really
packed, or its frozen goods will seem fresher than they are. Use `AddOrder` for booked orders too, with
the latest promise that each was given.

With 50 riders, `Decide` takes about 0.5 ms for 50 waiting orders, 3 ms for 200 and 50 ms for 1,000.
That can grow to about half a second with only a few riders, or when many orders are out of turn.
`Quote`, `Book` and `Repromise` each take about as long as `Decide`, and at worst about twice as long.
A `Depot` remembers every order that has left, in about 40 bytes each, and the last travel times of
every block that it's been given.

## What's proved
These hold for every call that returns, going by what's been reported. Their terms are in src/:
rules.stet, depot_rules.stet, carryover.stet, longest_wait.stet and quote_rules.stet.

**Each decision**
- The plan could be ridden. No trip is empty, has a slow bag, or leaves in the past or before its rider
  and bags are expected. Its arrivals and its return follow from the travel times, with a handover at
  each door, and a rider's trips never overlap.
- No trip is over its rider's weight limit or bag space.
- A waiting order is on exactly one trip, unless its bag is slow or no rider on duty can carry it. Then
  it's flagged with that reason, and as lost if even riding straight there would be too late.
- An order on a trip is flagged as late exactly when it will be, and likewise for thawing.
- A waiting order is only called lost if riding straight there would be too late for every rider who
  can carry it, counting an overdue one as back now, and is only called at risk if it wouldn't. One that
  leaves too late is called lost. Whether an order on no trip will thaw is only tested.
- Placing an order never makes an order that's already on a trip late, thaws it, or delays it if it's
  past either limit. But each decision may place the orders afresh, so a late one can still get later.
- A rider at the depot with a packed bag is only kept past `MaxWait` if sending that bag now would make
  some order late or thaw it, whether they took it or a spare rider did. A spare rider is another one at
  the depot, who'd be back for any trip of their own.
- No spare rider stays at the depot who could save a packed order's promise or frozen goods by leaving
  with it now, and harm no other. Which bags leave, here and when a wait is ended, is only tested.
- A rider who's told to leave was at the depot, with every bag packed. One who's at the depot is told
  to as soon as their trip is due.

**From one decision to the next**

Each decision starts by retiming the last plan: the same riders take the same stops, as soon as they now
can. The last plan is the last decision's, or the one that a later booking or new promise was made in.
- An order that the retimed plan would bring on time is on time in the new decision. The same goes for
  staying frozen.
- An order that stays in the retimed plan isn't made late or thawed by another bag's delay, or by
  another's corrected address. It can be if a bag that came off its trip was its shortcut.
- A bag only comes off its trip in the retimed plan, and so loses this protection, if:
  - it's slow, the trip now overloads its rider, or its rider was removed;
  - it's delayed, and either the wait is now too long, or an order on that trip or the rider's later
    ones is newly late or thawed; or
  - its address was corrected, and an order that the rider delivers after it is newly late or thawed,
    or is an older one that's late or thawed.

  It isn't proved that the bag that comes off is the one to blame, or where it goes next.
- An order that has left stays with its rider, can't be added again, and is on no later decision's trips.
- A rider who has left isn't told to again until they're reported back at a later time, or are removed
  and added again.
- An order only drops out of the line by leaving or being canceled.

**Quotes, bookings and new promises**
- Once an order is booked or given a new promise, a decision at that same time, with nothing else
  reported, has it on time, and frozen if the answer said so. Every other order that would have been
  on time or frozen in that decision still is.
- A quote changes nothing, and none of the three sends a rider or changes another order.
- A quote's or a booking's promise is the wanted time, or its arrival plus the margin if that's later.
  A booking's is never later than the customer accepts. Every answer is right about thawing at its arrival.
- A booking's times come from a plan that could be ridden, which is kept for the next decision. Fitting
  the booking in delays no order that's late or thawing. A later decision may, as for any new order.
- A new promise's times are those that a decision would plan. The promise only changes if the order
  would be late there, to its arrival plus the margin. Nothing else about the order changes.
- The refusals come in the order above, and change nothing.

It's only tested that a booking gives the same answer as a quote, and gets `ErrPromiseTooLate` only when
that answer is later than the customer accepts.

**Reports**
- Each report records the loads and times that were given, and changes no other order or rider.
- A block that new travel times leave out keeps its last known times, and no waiting order is for it.
  It's only tested that leaving one out changes no trip, flag or promise.
- A correction changes the order's block and nothing else about it. Its refusals come in the order
  above. No decision sends or plans the order for any block but its latest.
- A report on an order or a rider is only refused for a wrong id or block, for coming at the wrong
  stage, or for being stale. A refused call changes nothing.
- A return or an estimate is refused as stale exactly when the rider is away, and its time is at or
  before their latest departure.

**Keeping your place in line is only partly proved.** A correction or a new promise is proved to leave
the list of waiting orders in the same order. It isn't proved that orders are planned or sent in that
order. That an order has its turn, in the plan and as riders leave, is only tested.

**Checked on every call:** every block has travel times, the bags of a rebuilt trip fit its rider, a
retimed bag was in the last plan and is in line, an order that's being moved is on a trip in the plans
that are compared, a quoted order gets a spare id and a trip, and a search's count of steps doesn't
overflow. Only a bug could fail these. That would close the depot, and return an error that wraps
`ErrClosed`.

**Only tested:** that a call always returns; the choice of riders, trips, stop order and short waits;
the longest detour; how the other calls affect the line; that orders keep their turn, with no rider
left idle for it; that a corrected order gives way to an older late one; how long a late order waits
for a stuck rider; and all the Go code. The planner is greedy, so a better plan may exist.
