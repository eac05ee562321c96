import records/events { VehicleId }
import records/floor as floors

// The deadline of a run that began at 100, with a limit of 1,000 microseconds.
fn deadline_after(times: [Time]) -> Int {
  zone = floors.parse("dock 0 0 4 4").zones[0]
  var timer = IdleTimer.new(100, 1ms)
  for at in times {
    timer.add(Record {
      at,
      source: :vehicle(VehicleId { number: 1, life: 1 }),
      event: :enter(zone),
    })

    _ = timer.deadline()
  }

  timer.deadline()
}

test "a gap of exactly the limit is allowed, and a later entry doesn't excuse a longer one" {
  expect deadline_after([]) == 1100
  expect deadline_after([1100, 2100]) == 3100
  expect deadline_after([1101, 1102]) == 1100
}

test "entries count by their own times, in whatever order they're read" {
  expect deadline_after([2500, 1600, 700]) == 3500
  expect deadline_after([900, 900, 200]) == 1900
}
