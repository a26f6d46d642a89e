import format { Flat }
import ./ledger { Ledger }
import ./queries { Query }

const usual = Limits { budget: 100, max_requests: 100, window: 1m, timeout: 5s, tries: 3 }
const wall_now = Moment.epoch() + 1000h

fn ended(ago: Duration, grace: Duration = 0s, wait: Duration = 0s) -> Ending {
  Ending { outcome: :had_no_effect, at: wall_now - ago, grace, wait }
}

fn history_of(endings: [Ending]) -> History {
  History { ledger: Ledger.new(), request_endings: endings }
}

fn seconds_for(count: Size, history: History, limits: Limits = usual) -> i128 {
  of(history, limits, false, wall_now).seconds_to_send(count, wall_now)
}

test "the time is to the nearest second, and is 0 if there's nothing to send" {
  expect seconds_for(1, history_of([ended(1ms, wait: 2500ms)])) == 2
  expect seconds_for(1, history_of([ended(0ms, wait: 2500ms)])) == 3
  expect seconds_for(0, history_of([ended(0ms, wait: 2500ms)])) == 0
}

test "a request that was cut off gets the longer timeout, and then counts toward the limit" {
  (timeout, seconds) = each((2s, 5), (30s, 30))
  request = Request { query: Flat(Query { position: 1, text: "count", cost: 1 }), timeout }
  history = History { ..history_of([]), cut_off: request }
  expect seconds_for(99, history) == seconds and seconds_for(100, history) == seconds + 60
}

test "the time is exact, even if it's longer than any Duration" {
  limits = Limits { ..usual, max_requests: 1, window: 8784h }
  expect seconds_for(100_000, history_of([]), limits) == 99_999 * 31_622_400

  longest = 1us * (1 << 60)
  expect seconds_for(2, history_of([ended(0s, wait: longest)]), limits)
    == 1_152_921_504_607 + 31_622_400
}

// The tests' own model of a run's first pacer, which owes nothing to `Carryover`.
fn model_pacer(limits: Limits, endings: [Ending], forgotten: Size, now: MonotonicTime) -> Pacer {
  var pacer = Pacer.new(limits.max_requests, limits.window)
  for index, ending in endings {
    if endings.size - index > limits.max_requests { continue }

    end = now + min(ending.at - wall_now, 0s)
    pacer.count(end + ending.grace, if index < forgotten { end } else { end + ending.wait })
  }

  pacer
}

// Runs the pacer, with each request answered at once.
fn paced_time(count: Size, take pacer: Pacer, started: MonotonicTime) -> Duration {
  var now = started
  for _ in 0..count {
    while pacer.delay(now) is some(delay) { now += delay }
    pacer.count(now, now)
  }

  now - started
}

// These are seconds. A negative age is one from before the clock was set back.
data EarlierRequest { age: i8, grace: u8, wait: u8 }

test "the time is what the pacer would take" (
  earlier: List<EarlierRequest>,
  count: u8,
  forgotten: u8,
  forget_wait: Bool,
) {
  endings = earlier.map(request => ended(1s * request.age, 1s * request.grace, 1s * request.wait))
  history = History { ..history_of(endings), forgotten: min(Int(forgotten), endings.size) }
  limits = Limits { ..usual, max_requests: each(1, 2, 5, 64, 70), window: 640s }
  carried = of(history, limits, forget_wait, wall_now)
  planned = 1s * Int(carried.seconds_to_send(Int(count), wall_now))

  now = Clock.monotonic()
  dropped_waits = if forget_wait { endings.size } else { history.forgotten }
  paced = paced_time(Int(count), model_pacer(limits, endings, dropped_waits, now), now)
  expect paced_time(Int(count), carried.pacer(wall_now, now), now) == paced

  // With a limit of over 64, the pacer groups requests, which can add a 64th to each window.
  windows = Int(count).ceil_div(limits.max_requests)
  slack = if limits.max_requests > 64 { (limits.window / 64 + 1ms) * windows } else { 0s }
  expect planned <= paced <= planned + slack
}
