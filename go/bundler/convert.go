package bundler

// #include "lib/bundler.h"
//
// // The header also defines these names as macros, which cgo can't use as types.
// typedef bundler_DurationList Row;
// typedef bundler_DurationListList Rows;
import "C"

import (
	"fmt"
	"runtime"
	"time"
	"unsafe"
)

var refusals = map[C.bundler_Refusal]error{
	C.bundler_Refusal_bad_settings:     ErrBadSettings,
	C.bundler_Refusal_bad_travel_times: ErrBadTravelTimes,
	C.bundler_Refusal_unknown_block:    ErrUnknownBlock,
	C.bundler_Refusal_duplicate_order:  ErrDuplicateOrder,
	C.bundler_Refusal_unknown_order:    ErrUnknownOrder,
	C.bundler_Refusal_order_has_left:   ErrOrderHasLeft,
	C.bundler_Refusal_already_packed:   ErrAlreadyPacked,
	C.bundler_Refusal_duplicate_rider:  ErrDuplicateRider,
	C.bundler_Refusal_unknown_rider:    ErrUnknownRider,
	C.bundler_Refusal_rider_not_away:   ErrRiderNotAway,
	C.bundler_Refusal_stale_report:     ErrStaleReport,
	C.bundler_Refusal_negative_margin:  ErrNegativeMargin,
	C.bundler_Refusal_slow_bag:         ErrSlowBag,
	C.bundler_Refusal_no_rider:         ErrNoRider,
	C.bundler_Refusal_promise_too_late: ErrPromiseTooLate,
}

var concerns = [...]Concern{
	C.bundler_Concern_slow_bag:        SlowBag,
	C.bundler_Concern_no_rider:        NoRider,
	C.bundler_Concern_promise_at_risk: PromiseAtRisk,
	C.bundler_Concern_promise_lost:    PromiseLost,
	C.bundler_Concern_will_thaw:       WillThaw,
}

// goRefusal reads the union of a result that failed.
func goRefusal(union unsafe.Pointer) error {
	code := *(*C.bundler_Refusal)(union)
	if err, ok := refusals[code]; ok {
		return err
	}
	return fmt.Errorf("bundler: refusal %d", code)
}

// isMoment reports whether the library can hold t. Passing one that it can't would lose the depot.
func isMoment(t time.Time) bool {
	return t.After(time.UnixMicro(-1<<59)) && t.Before(time.UnixMicro(1<<59))
}

func areMoments(times []time.Time) bool {
	for _, t := range times {
		if !isMoment(t) {
			return false
		}
	}
	return true
}

func cMoment(t time.Time) C.bundler_Moment { return C.bundler_Moment(t.UnixMicro()) }

func goTime(m C.bundler_Moment) time.Time { return time.UnixMicro(int64(m)).UTC() }

func cDuration(d time.Duration) C.bundler_Duration { return C.bundler_Duration(d.Microseconds()) }

func cLoad(load Load) *C.bundler_Load {
	return &C.bundler_Load{grams: C.uint32_t(load.Grams), milliliters: C.uint32_t(load.Milliliters)}
}

func cSettings(s Settings) *C.bundler_Settings {
	return &C.bundler_Settings{max_wait: cDuration(s.MaxWait), max_detour: cDuration(s.MaxDetour)}
}

func cOrder(order Order) *C.bundler_Order {
	return &C.bundler_Order{
		id:               C.int64_t(order.ID),
		block:            C.uint32_t(order.Block),
		load:             *cLoad(order.Load),
		promised_by:      cMoment(order.PromisedBy),
		stays_frozen_for: cFrozenTime(order.StaysFrozenFor),
	}
}

func cRequest(request Request) *C.bundler_Request {
	return &C.bundler_Request{
		block:            C.uint32_t(request.Block),
		load:             *cLoad(request.Load),
		stays_frozen_for: cFrozenTime(request.StaysFrozenFor),
		ready_by:         cMoment(request.ReadyBy),
		wanted_by:        cMoment(request.WantedBy),
		margin:           cDuration(request.Margin),
	}
}

func cFrozenTime(d time.Duration) C.bundler_DurationOrNone {
	return C.bundler_DurationOrNone{is_some: d != 0, value: cDuration(d)}
}

// cTravelTimes returns a value that points into Go's memory, and is good until pins is unpinned.
func cTravelTimes(times TravelTimes, pins *runtime.Pinner) *C.bundler_TravelTimes {
	rows := mapSlice(times.Rides, func(rides []time.Duration) C.Row {
		row := mapSlice(rides, cDuration)
		return C.Row{data: pin(row, pins), size: C.size_t(len(row))}
	})
	return &C.bundler_TravelTimes{
		rides:    C.Rows{data: pin(rows, pins), size: C.size_t(len(rows))},
		handover: cDuration(times.Handover),
	}
}

func goQuote(quote C.bundler_Quote) Quote {
	return Quote{
		LeavesAt:   goTime(quote.leaves_at),
		ArrivesAt:  goTime(quote.arrives_at),
		WillThaw:   bool(quote.will_thaw),
		PromisedBy: goTime(quote.promised_by),
	}
}

func goDecision(d C.bundler_Decision) Decision {
	return Decision{
		Leaving: mapSlice(unsafe.Slice(d.leaving.data, d.leaving.size), goTrip),
		Planned: mapSlice(unsafe.Slice(d.planned.data, d.planned.size), goTrip),
		Flags:   mapSlice(unsafe.Slice(d.flags.data, d.flags.size), goFlag),
	}
}

func goTrip(trip C.bundler_Trip) Trip {
	return Trip{
		Rider:    RiderID(trip.rider.id),
		LeavesAt: goTime(trip.leaves_at),
		Stops:    mapSlice(unsafe.Slice(trip.stops.data, trip.stops.size), goStop),
		BackAt:   goTime(trip.back_at),
	}
}

func goStop(stop C.bundler_Stop) Stop {
	return Stop{
		Order:     OrderID(stop.bag.order.id),
		Block:     Block(stop.bag.order.block),
		IsPacked:  bool(stop.bag.is_packed),
		ArrivesAt: goTime(stop.arrives_at),
	}
}

func goFlag(flag C.bundler_Flag) Flag {
	return Flag{Order: OrderID(flag.order), Concern: concerns[flag.concern]}
}

func pin[T any](items []T, pins *runtime.Pinner) *T {
	if len(items) == 0 {
		return nil
	}
	pins.Pin(&items[0])
	return &items[0]
}

func mapSlice[From, To any](items []From, convert func(From) To) []To {
	var converted []To
	for _, item := range items {
		converted = append(converted, convert(item))
	}
	return converted
}
