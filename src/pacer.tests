fn time_at(ms: Int) -> MonotonicTime { MonotonicTime.distant_past() + 24h + 1ms * ms }

test "a request waits until the oldest in the window is a whole window old" {
  var pacer = Pacer.new(2, 1s)
  pacer.count(time_at(0), time_at(0))
  expect pacer.delay(time_at(0)) is none
  pacer.count(time_at(300), time_at(300))
  expect pacer.delay(time_at(300)) == 700ms
  expect pacer.delay(time_at(999)) == 1ms
  expect pacer.delay(time_at(1000)) is none
}

test "a wait that the server asks for holds even if the window has room" {
  var pacer = Pacer.new(100, 1s)
  pacer.count(time_at(0), time_at(30_000))
  expect pacer.delay(time_at(10_000)) == 20s
  expect pacer.delay(time_at(30_000)) is none
}

// The milliseconds that a request takes to reach the server, and that its reply takes to return.
data Trip { there: u8, back: u8 }

// A limit of over 64 makes the window count requests in groups.
test "no window at the server is over the limit, whatever the delays" (trips: List<Trip>) {
  limit = each(1, 3, 70)
  var pacer = Pacer.new(limit, 20s), now = time_at(0), arrivals = List<MonotonicTime>()
  for _ in 0..20 {
    for trip in trips {
      while pacer.delay(now) is some(delay) { now += delay }
      arrivals.push(now + 1ms * trip.there)
      now += 1ms * trip.there + 1ms * trip.back
      pacer.count(now, now)
    }
  }

  for index in limit..arrivals.size { expect arrivals[index] - arrivals[index - limit] >= 20s }
}
