// The server doesn't forget earlier runs' requests, or the waits that it asked for. This gathers
// them once, both for a run's pacer and for a plan's time.
import ./entry { Ending, Request }
import ./history { History }
import ./limits { Limits }
import ./pacer { Pacer }

// `latest` has as many requests as a window can hold, oldest first. A forgotten wait is 0s in it.
pub type Carryover { latest: List<Ending>, limits: Limits }

// What's left for a run that starts at `started`.
pub fn of(history: History, limits: Limits, forget_wait: Bool, started: Moment) -> Carryover {
  room = limits.max_requests - if history.cut_off is none { 0 } else { 1 }
  first = max(history.request_endings.size - room, 0)
  var latest = copy history.request_endings[first..]
  for index in 0..latest.size {
    if forget_wait or first + index < history.forgotten { latest[index].wait = 0s }
  }

  if history.cut_off is some(request) {
    latest.push(cut_off_ending(request, limits.timeout, started))
  }

  Carryover { latest, limits }
}

// A request that was cut off may still be on its way, so it gets a whole timeout from `at`.
pub fn cut_off_ending(request: Request, timeout: Duration, at: Moment) -> Ending {
  Ending { outcome: :maybe_charged, at, grace: max(request.timeout, timeout), wait: 0s }
}

// Whether any earlier request, however far back, has a wait that's neither forgotten nor over.
pub fn has_wait_left(history: History, wall_now: Moment) -> Bool {
  history.request_endings[history.forgotten..].any(ending => age_of(ending, wall_now) < ending.wait)
}

// A saved time is in the future if the clock was set back.
fn age_of(ending: Ending, wall_now: Moment) -> Duration { max(wall_now - ending.at, 0s) }

// A pacer that has counted these requests. `wall_now` and `now` are one time on the two clocks.
pub fn Carryover.pacer(self, wall_now: Moment, now: MonotonicTime) -> Pacer {
  claim result.limit.n == @limits.max_requests and result.limit.per == @limits.window
  claim result.ends.size == @latest.size and every index, ending in @latest {
    ended = now + (min(ending.at, wall_now) - wall_now)
    ended + ending.grace <= result.ends[index] <= result.paused_until
      and ended + ending.wait <= result.paused_until
  }

  var pacer = Pacer.new(@limits.max_requests, @limits.window)
  for ending in @latest {
    ended = now - age_of(ending, wall_now)
    pacer.count(ended + ending.grace, ended + ending.wait)
  }

  pacer
}

// How soon after `wall_now` a run could send the last of `count` requests, if each was answered at
// once. That can be longer than a Duration, so it isn't found by running a pacer.
pub fn Carryover.seconds_to_send(self, count: Size, wall_now: Moment) -> i128 {
  if count == 0 { return 0 }

  // Requests go in rounds of `max_requests`, a window apart. The one that has the last request's
  // place in the first round waits for every pause, and for this many endings to leave the window.
  (later_rounds, place) = ((count - 1) / @limits.max_requests, (count - 1) % @limits.max_requests)
  leaving = @latest.size + place + 1 - @limits.max_requests

  window = @limits.window.micros()
  var first_round_micros = 0
  for index, ending in @latest {
    counted_for = ending.grace.micros() + if index < leaving { window } else { 0 }
    left = max(counted_for, ending.wait.micros()) - age_of(ending, wall_now).micros()
    first_round_micros = max(first_round_micros, left)
  }

  micros = first_round_micros + i128(later_rounds) * window
  micros.div_round(1s.micros(), :half_up) else never
}
