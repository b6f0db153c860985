package main

import (
	"io"
	"testing"
	"time"
)

// An order's own trip takes about 7 minutes, so one at a time would need 11 riders.
func TestEightRidersKeepUpBySharingTrips(t *testing.T) {
	for seed := range uint64(5) {
		total, err := play(io.Discard, 8, 90, seed, false)
		if err != nil || total.sent != 90 || total.trips > 60 || total.late > 9 {
			t.Errorf("seed %d: %+v, %v", seed, total, err)
		}
	}
}

func TestNoOrderIsPassedOverForLongWhenRidersAreShort(t *testing.T) {
	for seed := range uint64(5) {
		total, err := play(io.Discard, 5, 90, seed, false)
		if err != nil || total.sent != 90 || total.worst > 30*time.Minute {
			t.Errorf("seed %d: %+v, %v", seed, total, err)
		}
	}
}

func TestBookingKeepsMostPromisesWhenRidersAreShort(t *testing.T) {
	for seed := range uint64(5) {
		fixed, err := play(io.Discard, 5, 90, seed, false)
		if err != nil {
			t.Fatal(err)
		}
		booked, err := play(io.Discard, 5, 90, seed, true)
		if err != nil || booked.sent != 90 || booked.late > fixed.late/3 || booked.averagePromise() > 20*time.Minute {
			t.Errorf("seed %d: %+v, against %+v, %v", seed, booked, fixed, err)
		}
	}
}

func TestCustomersWhoWouldWaitTooLongAreNotBooked(t *testing.T) {
	total, err := play(io.Discard, 1, 90, 1, true)
	if err != nil || total.sent == 0 || total.declined == 0 || total.averagePromise() > patience {
		t.Errorf("%+v, %v", total, err)
	}
}
