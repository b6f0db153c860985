test "a ride may take longer one way than the other" {
  times = TravelTimes { rides: [[0s, 2m], [3m, 10s]], handover: 0s }
  expect times.is_valid()
  expect times.ride(0, 1) == 2m and times.ride(1, 0) == 3m and times.ride(1, 1) == 10s
}

test "travel times have to be square, include the depot and not be negative" {
  expect not TravelTimes { rides: [], handover: 0s }.is_valid()
  expect not TravelTimes { rides: [[0s, 1m], [1m]], handover: 0s }.is_valid()
  expect not TravelTimes { rides: [[0s, 1m]], handover: 0s }.is_valid()
  expect not TravelTimes { rides: [[-1s]], handover: 0s }.is_valid()
  expect not TravelTimes { rides: [[0s]], handover: -1s }.is_valid()
}
