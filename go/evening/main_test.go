package main

import (
	"io"
	"testing"
	"time"
)

// An order's own trip takes about 7 minutes, so one at a time would need 11 riders.
func TestEightRidersKeepUpBySharingTrips(t *testing.T) {
	for seed := range uint64(5) {
		total, err := play(io.Discard, 8, 90, seed)
		if err != nil || total.sent != 90 || total.trips > 60 || total.late > 9 {
			t.Errorf("seed %d: %+v, %v", seed, total, err)
		}
	}
}

func TestNoOrderIsPassedOverForLongWhenRidersAreShort(t *testing.T) {
	for seed := range uint64(5) {
		total, err := play(io.Discard, 5, 90, seed)
		if err != nil || total.sent != 90 || total.worst > 30*time.Minute {
			t.Errorf("seed %d: %+v, %v", seed, total, err)
		}
	}
}
