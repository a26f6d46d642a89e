// Decides when the next request may be sent.
//
// The server counts a request when it arrives, which is some time between its start and its end.
// So a request is counted here from its end, and the limit holds however the network's delay
// varies.
import rate_limit { WindowLimit, micros_of }

// The ranges are those that rate_limit supports.
pub type MaxRequests = Int where 1 <= it <= 0x7fff_ffff
pub type WindowLength = Duration where 0s < it <= 8784h

// `ends` has the time at which each request ended.
pub type Pacer {
  pub readonly limit: WindowLimit,
  window: rate_limit.Window,
  pub readonly paused_until: MonotonicTime,
  pub readonly ends: ProofOnly<List<MonotonicTime>>,
}
  claim @window.is_well_formed(@limit) and @window.last_seen_micros() <= micros_of(@paused_until)
  claim every now: Int {
    if now >= micros_of(@paused_until) { @recent_requests(now) <= @window.used_at(@limit, now) }
  }

// How many requests ended less than a window before `now`.
spec fn Pacer.recent_requests(self, now: Int) -> Int {
  @ends.count(end => now - micros_of(end) < @limit.per.micros())
}

pub fn Pacer.new(max_requests: MaxRequests, length: WindowLength) -> Pacer {
  claim result.limit.n == max_requests and result.limit.per == length and result.ends.is_empty()

  Pacer {
    limit: WindowLimit { n: max_requests, per: length },
    window: rate_limit.Window.new(),
    paused_until: MonotonicTime.distant_past(),
    ends: proof_only([]),
  }
}

// Returns how long to wait before asking again, or none if a request may be sent now.
pub fn Pacer.delay(self, now: MonotonicTime) -> Duration? {
  claim if result is none {
    now >= @paused_until and @recent_requests(micros_of(now)) < @limit.n
  }

  if now < @paused_until { return @paused_until - now }
  if @window.remaining(@limit, now) == 0 { return @window.time_until_refill(@limit, now) }
  none
}

// Counts a request that has ended, and the pause that its reply asked for. The window has to have
// room for it, as it does if `delay` allowed the request.
pub fn Pacer.count(edit self, end: MonotonicTime, pause_until: MonotonicTime) {
  claim @ends == old @ends + [end] and @limit == old @limit
  claim @paused_until == max(old @paused_until, max(end, pause_until))

  spec before = @window
  if @window.try_take(@limit, end) is :wait(_) { panic("a request was sent out of turn") }
  proof rate_limit.take_keeps_well_formed(before, @window, @limit, end, 1)
  prove every now: Int {
    @window.has_counted_take(before, @limit, micros_of(end), 1, now)
  } by {
    rate_limit.take_counts_once(before, @window, @limit, end, 1, now)
  }

  @paused_until = max(@paused_until, max(end, pause_until))
  @ends = proof_only(@ends + [end])
}

// How many of these arrivals the server sees in its window that opens at `from`.
spec fn seen_in_window(arrivals: [MonotonicTime], from: Int, length: Duration) -> Int {
  arrivals.count(arrival => from <= micros_of(arrival) < from + length.micros())
}

// The limit as the server sees it. Say that each counted request arrived by its end, however early.
// Then one that's allowed at `now` takes no window over the limit, however late it arrives.
pub proof fn an_allowed_request_crowds_no_window(
  pacer: Pacer,
  now: MonotonicTime,
  earlier: [MonotonicTime],
  arrival: MonotonicTime,
  from: Int,
) {
  require earlier.size == pacer.ends.size
  require every index, time in earlier { time <= pacer.ends[index] }
  require now <= arrival and seen_in_window(earlier, from, pacer.limit.per) <= pacer.limit.n
  claim if pacer.delay(now) returns none {
    seen_in_window(earlier + [arrival], from, pacer.limit.per) <= pacer.limit.n
  }
}
