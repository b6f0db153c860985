// Package bundler groups a grocery depot's orders into trips, and says which riders leave now and
// which wait. The caller keeps the clock: it reports what happens to a [Depot], and then calls
// [Depot.Decide]. Times are kept to the microsecond, and come back in UTC.
package bundler

import (
	"errors"
	"time"
)

type (
	OrderID int64
	RiderID int64
	Block   uint32 // The depot is in block 0.
)

type Settings struct {
	MaxWait   time.Duration // How long a rider who could leave may wait for another order.
	MaxDetour time.Duration // The most riding that one order may add to a trip.
}

// TravelTimes are at normal riding speed.
type TravelTimes struct {
	Rides    [][]time.Duration // Rides[a][b] is the ride from block a to block b.
	Handover time.Duration     // The time spent at each door.
}

// Load is the weight and bulk of some goods, or the most that a rider can carry.
type Load struct{ Grams, Milliliters uint32 }

type Order struct {
	ID             OrderID
	Block          Block
	Load           Load // An estimate, until the bag is packed.
	PromisedBy     time.Time
	StaysFrozenFor time.Duration // From when it's packed. Zero means that nothing is frozen.
}

// Request is an order that hasn't been promised yet.
type Request struct {
	Block          Block
	Load           Load
	StaysFrozenFor time.Duration // From when it's packed. Zero means that nothing is frozen.
	ReadyBy        time.Time     // When its bag would be packed.
	WantedBy       time.Time     // The promise that you want to make.
	Margin         time.Duration // How long before its promise it should be planned to arrive.
}

// Quote is an order's planned times, and what its customer can be promised.
type Quote struct {
	LeavesAt   time.Time
	ArrivesAt  time.Time
	WillThaw   bool
	PromisedBy time.Time
}

type Stop struct {
	Order     OrderID
	Block     Block
	IsPacked  bool
	ArrivesAt time.Time
}

type Trip struct {
	Rider    RiderID
	LeavesAt time.Time
	Stops    []Stop
	BackAt   time.Time
}

type Concern string

const (
	SlowBag       Concern = "slow bag"        // On no trip, since its bag is overdue.
	NoRider       Concern = "no rider"        // On no trip, since nobody on duty can carry it.
	PromiseAtRisk Concern = "promise at risk" // Late as planned, though not if it went first.
	PromiseLost   Concern = "promise lost"    // Late even if it went first, with overdue riders back now.
	WillThaw      Concern = "will thaw"       // Its frozen goods will have thawed on arrival.
)

type Flag struct {
	Order   OrderID
	Concern Concern
}

type Decision struct {
	Leaving []Trip // These riders leave now, and that's final.
	Planned []Trip // These wait for a bag or for their rider, and may still change.
	Flags   []Flag // What's wrong with the orders that leave now or are still waiting.
}

// A call that's refused with one of these errors has changed nothing.
var (
	ErrBadSettings    = errors.New("bundler: a setting is negative")
	ErrBadTravelTimes = errors.New("bundler: travel times are empty, negative or not square")
	ErrBadTime        = errors.New("bundler: a time is over 18,000 years from 1970")
	ErrUnknownBlock   = errors.New("bundler: an order's block has no travel times")
	ErrDuplicateOrder = errors.New("bundler: the order was already added")
	ErrUnknownOrder   = errors.New("bundler: no such order")
	ErrOrderHasLeft   = errors.New("bundler: a rider has left with the order")
	ErrAlreadyPacked  = errors.New("bundler: the bag is already packed")
	ErrDuplicateRider = errors.New("bundler: the rider is already on duty")
	ErrUnknownRider   = errors.New("bundler: no such rider is on duty")
	ErrRiderNotAway   = errors.New("bundler: the rider is already at the depot")
	ErrStaleReport    = errors.New("bundler: the time isn't after the rider's latest departure")
	ErrNegativeMargin = errors.New("bundler: the margin is negative")
	ErrSlowBag        = errors.New("bundler: the bag is unpacked, and its ready time isn't after now")
	ErrNoRider        = errors.New("bundler: no rider on duty can carry the bag")
	ErrPromiseTooLate = errors.New("bundler: the promise would be later than the customer accepts")
)

// ErrClosed means that the depot was closed, or was lost to a fault inside the library.
var ErrClosed = errors.New("bundler: the depot is closed")
