package bundler

// #cgo LDFLAGS: ${SRCDIR}/lib/libbundler.a
// #include <stdlib.h>
// #include "lib/bundler.h"
//
// typedef struct { bundler_Heap heap; bundler_Depot depot; } State;
import "C"

import (
	_ "embed"
	"fmt"
	"runtime"
	"sync"
	"time"
	"unsafe"
)

// Embedding the archive makes Go's build cache notice when it's rebuilt.
//
//go:embed lib/libbundler.a
var _ string

// Depot holds one depot's orders and riders. Any number of goroutines may use it at once.
type Depot struct {
	mu sync.Mutex
	c  *C.State // It's in C's memory, since the library keeps pointers to it. Nil once closed.
}

type (
	status  = C.bundler_TryStatus
	outcome = C.bundler_NothingOrRefusal
	answer  = C.bundler_QuoteOrRefusal
)

// New returns a depot with no orders or riders. Close it to free its memory.
func New(settings Settings, times TravelTimes) (*Depot, error) {
	var pins runtime.Pinner
	defer pins.Unpin()

	d := &Depot{c: (*C.State)(C.calloc(1, C.sizeof_State))}
	err := d.locked(func() error {
		var out C.bundler_DepotOrRefusal
		ended := C.bundler_try_Depot_new(&d.c.heap, cSettings(settings), cTravelTimes(times, &pins), &out)
		if err := d.check(ended); err != nil {
			return err
		}
		if out.kind != C.bundler_DepotOrRefusal_ok {
			d.free()
			return goRefusal(unsafe.Pointer(&out.anon0))
		}
		d.c.depot = *(*C.bundler_Depot)(unsafe.Pointer(&out.anon0))
		return nil
	})
	if err != nil {
		return nil, err
	}
	return d, nil
}

// Close frees the depot. Later calls return ErrClosed.
func (d *Depot) Close() error {
	return d.locked(func() error { d.free(); return nil })
}

// SetTravelTimes reports new travel times, which have to cover every waiting order's block. A block
// that they leave out gets [ErrUnknownBlock] until later ones cover it. But its last times are kept,
// to judge the correction of an order that was planned for it.
func (d *Depot) SetTravelTimes(times TravelTimes) error {
	var pins runtime.Pinner
	defer pins.Unpin()
	return d.report(func(out *outcome) status {
		return C.bundler_try_Depot_set_travel_times(&d.c.heap, &d.c.depot, cTravelTimes(times, &pins), out)
	})
}

// AddOrder reports a new order. Its bag counts as slow if it isn't packed by readyBy.
func (d *Depot) AddOrder(order Order, readyBy time.Time) error {
	return d.report(func(out *outcome) status {
		return C.bundler_try_Depot_add_order(&d.c.heap, &d.c.depot, cOrder(order), cMoment(readyBy), out)
	}, order.PromisedBy, readyBy)
}

// BagExpected reports packing progress, as a new estimate of when a bag will be ready.
func (d *Depot) BagExpected(id OrderID, readyBy time.Time) error {
	return d.report(func(out *outcome) status {
		return C.bundler_try_Depot_bag_expected(&d.c.heap, &d.c.depot, C.int64_t(id), cMoment(readyBy), out)
	}, readyBy)
}

// BagPacked reports that a bag is packed, and what it really holds. A second report only corrects
// the load.
func (d *Depot) BagPacked(id OrderID, load Load, now time.Time) error {
	return d.report(func(out *outcome) status {
		return C.bundler_try_Depot_bag_packed(&d.c.heap, &d.c.depot, C.int64_t(id), cLoad(load), cMoment(now), out)
	}, now)
}

// CorrectAddress gives a new block to an order that hasn't left. It keeps its promise, its packing
// and its place in line.
func (d *Depot) CorrectAddress(id OrderID, block Block) error {
	return d.report(func(out *outcome) status {
		return C.bundler_try_Depot_correct_address(&d.c.heap, &d.c.depot, C.int64_t(id), C.uint32_t(block), out)
	})
}

// CancelOrder forgets an order that hasn't left.
func (d *Depot) CancelOrder(id OrderID) error {
	return d.report(func(out *outcome) status {
		return C.bundler_try_Depot_cancel_order(&d.c.heap, &d.c.depot, C.int64_t(id), out)
	})
}

// AddRider reports that a rider has come on duty, and is at the depot.
func (d *Depot) AddRider(id RiderID, capacity Load, now time.Time) error {
	rider := C.bundler_Rider{id: C.int64_t(id), capacity: *cLoad(capacity)}
	return d.report(func(out *outcome) status {
		return C.bundler_try_Depot_add_rider(&d.c.heap, &d.c.depot, &rider, cMoment(now), out)
	}, now)
}

// RemoveRider gives a rider no more trips. Any orders that they've left with stay theirs.
func (d *Depot) RemoveRider(id RiderID) error {
	return d.report(func(out *outcome) status {
		return C.bundler_try_Depot_remove_rider(&d.c.heap, &d.c.depot, C.int64_t(id), out)
	})
}

// RiderExpected reports a new estimate of when a rider who's away will be back. A time at or before
// their latest departure is refused with [ErrStaleReport], which can be ignored.
func (d *Depot) RiderExpected(id RiderID, backAt time.Time) error {
	return d.report(func(out *outcome) status {
		return C.bundler_try_Depot_rider_expected(&d.c.heap, &d.c.depot, C.int64_t(id), cMoment(backAt), out)
	}, backAt)
}

// RiderReturned reports that a rider is back at the depot. Pass the time that they got there, and
// the same time if the report is resent. One at or before their latest departure is refused with
// [ErrStaleReport], which can be ignored. A repeat with a later time is taken for a real return.
func (d *Depot) RiderReturned(id RiderID, backAt time.Time) error {
	return d.report(func(out *outcome) status {
		return C.bundler_try_Depot_rider_returned(&d.c.heap, &d.c.depot, C.int64_t(id), cMoment(backAt), out)
	}, backAt)
}

// Quote says what a new order could be promised now: the wanted time, or its planned arrival plus
// the margin if that's later. It holds no place, and changes nothing.
func (d *Depot) Quote(request Request, now time.Time) (Quote, error) {
	return d.ask(func(out *answer) status {
		return C.bundler_try_Depot_quote(&d.c.heap, &d.c.depot, cRequest(request), cMoment(now), out)
	}, request.ReadyBy, request.WantedBy, now)
}

// Book adds an order with the promise that Quote would give, in one step. If that's after
// acceptedBy, it's refused with [ErrPromiseTooLate]. Goods that would thaw are still booked.
func (d *Depot) Book(id OrderID, request Request, acceptedBy, now time.Time) (Quote, error) {
	return d.ask(func(out *answer) status {
		return C.bundler_try_Depot_book(&d.c.heap, &d.c.depot, C.int64_t(id), cRequest(request), cMoment(acceptedBy), cMoment(now), out)
	}, request.ReadyBy, request.WantedBy, acceptedBy, now)
}

// Repromise returns the time to give a waiting order's customer. If a decision now would have it
// late, its promise becomes its planned arrival plus the margin. If not, nothing changes.
func (d *Depot) Repromise(id OrderID, margin time.Duration, now time.Time) (Quote, error) {
	return d.ask(func(out *answer) status {
		return C.bundler_try_Depot_repromise(&d.c.heap, &d.c.depot, C.int64_t(id), cDuration(margin), cMoment(now), out)
	}, now)
}

// Decide plans every waiting order, and sends off the riders who should leave now. Each departure
// is returned only once, so the caller has to act on it. Call it after reports, and every second.
func (d *Depot) Decide(now time.Time) (Decision, error) {
	if !isMoment(now) {
		return Decision{}, ErrBadTime
	}
	var decision Decision
	err := d.locked(func() error {
		var out C.bundler_Decision
		if err := d.check(C.bundler_try_Depot_decide(&d.c.heap, &d.c.depot, cMoment(now), &out)); err != nil {
			return err
		}
		decision = goDecision(out)
		return d.check(C.bundler_try_drop_Decision(&d.c.heap, &out))
	})
	return decision, err
}

// report makes a call that the library may refuse, after checking the times that it passes.
func (d *Depot) report(call func(*outcome) status, times ...time.Time) error {
	if !areMoments(times) {
		return ErrBadTime
	}
	return d.locked(func() error {
		var out outcome
		if err := d.check(call(&out)); err != nil {
			return err
		}
		if out.kind != C.bundler_NothingOrRefusal_ok {
			return goRefusal(unsafe.Pointer(&out.anon0))
		}
		return nil
	})
}

// ask is like report, for a call that answers with a quote.
func (d *Depot) ask(call func(*answer) status, times ...time.Time) (Quote, error) {
	if !areMoments(times) {
		return Quote{}, ErrBadTime
	}
	var quote Quote
	err := d.locked(func() error {
		var out answer
		if err := d.check(call(&out)); err != nil {
			return err
		}
		if out.kind != C.bundler_QuoteOrRefusal_ok {
			return goRefusal(unsafe.Pointer(&out.anon0))
		}
		quote = goQuote(*(*C.bundler_Quote)(unsafe.Pointer(&out.anon0)))
		return nil
	})
	return quote, err
}

// locked runs work alone, and on one thread, since that's where the reason for a stop is kept.
func (d *Depot) locked(work func() error) error {
	d.mu.Lock()
	defer d.mu.Unlock()
	if d.c == nil {
		return ErrClosed
	}
	runtime.LockOSThread()
	defer runtime.UnlockOSThread()
	return work()
}

// check closes the depot if a call was stopped, because the library has then freed all it held.
func (d *Depot) check(ended status) error {
	if ended == C.bundler_RETURNED {
		return nil
	}
	reason := C.GoString(C.bundler_stopped())
	d.free()
	return fmt.Errorf("%w after a fault: %s", ErrClosed, reason)
}

func (d *Depot) free() {
	C.bundler_free_heap(&d.c.heap)
	C.free(unsafe.Pointer(d.c))
	d.c = nil
}
