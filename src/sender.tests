// These tests script a server's bytes and timing on a simulated network.
import fake_net
import net { Net }
import system { FakeDisk }
import test_peers { with_peers }
import time
import web
import ./queries { Micros }
import ./waits { RetryAfter, longest_of }
import ./wire

with fake_net, Http = wire.TappedClient {}, Fs, Disk, FileInfo, FileControl = FakeDisk.new()

const usual = Limits { budget: 100, max_requests: 100, window: 1m, timeout: 5s, tries: 3 }

// What the server does with a request.
type Move =
  | answer
  | charge_in_silence
  | ask_to_wait(seconds: Int?)
  | break_off(response: Text, then: test_peers.Action?)  // It sends this much, and no more.
  | break_down
  | refuse
  | pass_on_late(status: Int)  // A gateway asks for a second's wait, but still passes it on.

const late_ms = 4900  // This is just within the usual timeout.

data Arrival { at_ms: Int, key: Text }

// `charged` has the keys that the server charged.
data Run { ledger: Ledger, stop: Stop?, arrivals: List<Arrival>, charged: Set<Text> }

fn queue_costing(costs: [Micros]) -> List<Query> {
  var queue = List<Query>()
  for index, cost in costs {
    queue.push(Query { position: index + 1, text: "count", cost })
  }

  queue
}

fn send_all(queue: [Query], limits: Limits) -> (Ledger, Stop?) {
  (file, history) = journal.open("book")
  var sender = Sender.new(server.at("http://noise:80", limits.timeout), limits, file, history)
  for query in queue {
    sender.answer(query) catch Stop(stop) { return (sender.ledger, stop) }
  }

  (sender.ledger, none)
}

fn head_with_wait(status: Int, seconds: Int, framing: Str) -> Text {
  "HTTP/1.1 {status} Busy\r\nretry-after: {seconds}\r\n{framing}\r\n\r\n"
}

fn wait_steps(status: Int, seconds: Int) -> List<test_peers.Step> {
  [test_peers.send(20, head_with_wait(status, seconds, "content-length: 0"))]
}

fn steps_for(move: Move, was_charged: Bool) -> List<test_peers.Step> {
  charge = `"already_charged":` + "{was_charged}"
  match move {
    :answer => test_peers.response_steps(20, 200, "\{\"answer\":7,{charge}}")
    :charge_in_silence => []
    :ask_to_wait(some(seconds)) => wait_steps(429, seconds)
    :break_off(response, none) => [test_peers.send(20, response)]
    :break_off(response, some(action)) => [
      test_peers.send(20, response),
      test_peers.Step { after_ms: 20, action },
    ]
    :pass_on_late(status) => wait_steps(status, 1)
    :ask_to_wait(none) => test_peers.response_steps(20, 429, "")
    :break_down => test_peers.response_steps(20, 500, "")
    :refuse => test_peers.response_steps(20, 400, "\{\"error\":\"no such column\",{charge}}")
  }
}

// The server makes these moves in order, and then answers everything.
fn play(queue: [Query], moves: [Move], limits: Limits = usual) -> Run {
  var arrivals = List<Arrival>(), charged = Set<Text>()
  played = with_peers(
    24h,
    [test_peers.Server { port: 80 }],
    [],
    (event, received) => {
      request = test_peers.read_http_message(edit received) else return []
      header = request.lines().first_where(line => line.starts_with("idempotency-key: "))
        else panic("a request has no key")
      key = header.trim_prefix("idempotency-key: ")
      move = moves.get(arrivals.size) else :answer
      delay_ms = if move is :pass_on_late(_) { late_ms } else { 0 }
      arrivals.push(Arrival { at_ms: event.at_ms + delay_ms, key })

      steps = steps_for(move, charged.has(key))
      if move is :answer | :charge_in_silence | :pass_on_late(_) { charged.add(key) }
      steps
    },
    () => send_all(queue, limits) catch e { panic("{e}") },
  )

  (ledger, stop) = played.result else panic("the run didn't end")
  Run { ledger, stop, arrivals, charged }
}

fn Run.gap_ms(self, from: Int, to: Int) -> Int { @arrivals[to].at_ms - @arrivals[from].at_ms }

test "a query that times out is sent again under its key, and is counted once" {
  queue = queue_costing([30, 70])
  run = play(queue, [:charge_in_silence, :charge_in_silence])
  expect run.arrivals.map(arrival => arrival.key) == [0, 0, 0, 1].map(index => queue[index].key())
  expect run.stop is none and run.ledger.spent == 100 and run.ledger.held.is_empty()
}

test "it stops at the first query that's over budget, even if a later one isn't" {
  run = play(queue_costing([60, 41, 1]), [])
  expect run.stop == :over_budget and run.arrivals.size == 1 and run.ledger.spent == 60
}

test "requests use the whole limit and no more, and tries count toward it" {
  run = play(queue_costing([1, 1, 1]), [:break_down], Limits { ..usual, max_requests: 2 })
  expect run.arrivals.size == 4 and run.gap_ms(0, 1) < 5100

  // The request that broke counts from the end of its timeout.
  expect 65_000 <= run.gap_ms(0, 2) < 65_100 and 60_000 <= run.gap_ms(1, 3) < 60_100
}

test "a request that a gateway passes on late doesn't crowd the next, whatever its status" {
  move = Move.pass_on_late(each(500, 502, 503, 504))
  run = play(queue_costing([1]), [move], Limits { ..usual, max_requests: 1 })
  expect run.stop is none and 60_000 <= run.gap_ms(0, 1) < 60_200
}

test "each wait that the server asks for is kept, and uses up no try" {
  moves: List<Move> = [:ask_to_wait(90), :ask_to_wait(none), :ask_to_wait(0)]
  run = play(queue_costing([1]), moves, Limits { ..usual, tries: 1 })
  expect run.stop is none
  expect 90_000 <= run.gap_ms(0, 1) < 90_100 and 60_000 <= run.gap_ms(1, 2) < 60_100
  expect 1000 <= run.gap_ms(2, 3) < 1100
}

test "a wait is kept even if the rest of its response breaks off" {
  head = head_with_wait(each(429, 200), 90, "content-length: 50")
  run = play(queue_costing([1]), [:break_off(head, :close)])
  expect run.stop is none and 90_000 <= run.gap_ms(0, 1) < 90_100
}

test "a 429 whose headers break off is a wait of one window" {
  run = play(queue_costing([1]), [:break_off("HTTP/1.1 429 Busy\r\nretry-af", :close)])
  expect run.stop is none and 60_000 <= run.gap_ms(0, 1) < 60_100
}

const bad_framings: List<Text> = [
  "Transfer-Encoding: chunked\r\nTransfer-Encoding: chunked",
  "Transfer-Encoding: identity",
  "Content-Length: x",
  "Content-Length: 5\r\nContent-Length: 6",
]

fn has_warned_of_a_missed_wait() -> Bool {
  Log.line.calls.any(call => "{call.args.s}".contains("a wait may have been missed"))
}

test "a wait is kept, and uses up no try, even if the headers are wrong about the body" {
  head = head_with_wait(each(429, 503), 20, bad_framings[each(0..bad_framings.size)])
  limits = Limits { ..usual, window: 2s, tries: 1 }
  run = play(queue_costing([1]), [:break_off("{head}0\r\n\r\n", :close)], limits)
  expect run.stop is none and 20_000 <= run.gap_ms(0, 1) < 20_100
  expect not has_warned_of_a_missed_wait()
}

test "a 503 whose headers break off is a wait of one window, says so and uses up a try" {
  broken = Move.break_off("HTTP/1.1 503 Busy\r\nretry-af", :close)
  run = play(queue_costing([1]), [broken, broken], Limits { ..usual, tries: 2 })
  expect run.stop is some(:out_of_tries(_)) and 60_000 <= run.gap_ms(0, 1) < 60_100
  expect has_warned_of_a_missed_wait()
}

type FinalStatus = Int where 200 <= it <= 599
type Cutoff = hangs_up | resets | stalls

table action_for(cutoff: Cutoff) -> test_peers.Action? {
  :hangs_up => :close
  :resets   => :reset
  :stalls   => none
}

test "no wait is lost, whatever the status and however much of the body comes" (
  status: FinalStatus,
  seconds: Seconds,
  bytes_sent: u8,
  cutoff: Cutoff,
) {
  (framing, body) = each(
    ("content-length: 12", `{"answer":7}`),
    ("transfer-encoding: chunked", "c\r\n\{\"answer\":7}\r\n0\r\n\r\n"),
    ("connection: close", `{"answer":7}`),
  )
  response = head_with_wait(status, seconds, framing) + body[..Int(bytes_sent) % (body.size + 1)]

  // After a refusal, the next request is the next run's.
  queue = queue_costing([1, 1])
  started = Clock.monotonic()
  run = play(queue, [:break_off(response, action_for(cutoff))])
  next_at_ms = run.arrivals.get(1)?.at_ms
    else ((Clock.monotonic() - started).ms() + play(queue, []).arrivals[0].at_ms)
  expect next_at_ms - run.arrivals[0].at_ms >= seconds * 1000
}

type Header = retry_after(RetryAfter, joined: List<RetryAfter>) | bad_framing(u8) | junk

const server_now = Moment.epoch() + 1000h

fn Header.waits(self) -> List<RetryAfter> {
  if self is :retry_after(first, joined) { [first] + joined } else { [] }
}

fn Header.text(self) -> Text {
  match self {
    :retry_after(_, _) => "Retry-After: {@waits().map(wait => wait.text(server_now)).join(", ")}"
    :bad_framing(choice) => bad_framings[Int(choice) % bad_framings.size]
    :junk => "not a header"
  }
}

test "no wait that arrives is lost, and a busy reply that breaks off gets a window and a warning" (
  headers: List<Header>,
  has_early_hints: Bool,
  has_bare_lfs: Bool,
  breaks_off: Bool,
) {
  status = each(429, 503, 500, 200)
  hints = if has_early_hints { "HTTP/1.1 103 Early Hints\r\nLink: </a>\r\n\r\n" } else { "" }
  lines = headers.map(header => "{header.text()}\r\n").join("")
  end = if breaks_off { "Retry-After: 9" } else { "\r\nRetry-After: 999\r\n" }  // That's a body.
  response = "{hints}HTTP/1.1 {status} Busy\r\nDate: {time.format_http(server_now)}\r\n{lines}{end}"
  sent = if has_bare_lfs { response.replace("\r", "") } else { response }
  run = play(queue_costing([1]), [:break_off(sent, :close)], Limits { ..usual, timeout: 500ms })

  asked_ms = longest_of(headers.flat_map(header => header.waits()))?.ms()
  may_have_missed = breaks_off and status is 429 | 503
  gets_window = may_have_missed or (status == 429 and asked_ms is none)
  least_ms = max(asked_ms else 0, if gets_window { 60_000 } else { 1000 })
  expect least_ms <= run.gap_ms(0, 1) < least_ms + 100
  expect has_warned_of_a_missed_wait() == may_have_missed
}

test "when the tries run out, the cost is held and not spent" {
  queue = queue_costing([30, 1])
  run = play(queue, [:break_down, :break_down, :break_down], Limits { ..usual, timeout: 500ms })
  expect run.stop is some(:out_of_tries(_)) and run.arrivals.size == 3
  expect 1000 <= run.gap_ms(0, 1) < 1100 and 2000 <= run.gap_ms(1, 2) < 2100
  expect run.ledger.spent == 0 and run.ledger.held == [queue[0]]
}

test "a refusal releases the cost unless the key was charged" {
  first = each(Move.break_down, Move.charge_in_silence)
  run = play(queue_costing([30, 1]), [first, :refuse])
  expect run.stop == :refused("HTTP 400: no such column") and run.arrivals.size == 2
  expect run.ledger.spent == 0 and run.ledger.held_total() == 30 * run.charged.size
}

test "a query's ledger entry is on disk before the next request is sent" {
  run = play(queue_costing([1, 2, 3]), [:answer, :charge_in_silence])
  expect run.ledger.spent == 6 and Net.connect.calls.size == 4

  // The server has its line, each earlier request has its two, and this one has its first.
  expect before Net.connect(_, _) {
    FileControl.append.calls.size == 1 + 2 * Net.connect.calls.size + 1
  }

  expect before Net.connect(_, _) {
    after FileControl.append(_, _) returned _ { Disk.sync_yielding returned :done }
  }
}

type Cost = Int where 0 <= it <= 40
type Seconds = Int where 0 <= it <= 200

test "the rules hold whatever the server does" (costs: List<Cost>, drawn: List<(u8, Seconds)>) {
  moves = drawn.map(((choice, seconds)) => {
    all: List<Move> = [
      :answer,
      :charge_in_silence,
      :ask_to_wait(seconds),
      :break_down,
      :refuse,
      :pass_on_late(503),
    ]
    all[Int(choice) % all.size]
  })

  queue = queue_costing(costs.map(cost => Micros(cost)))
  run = play(queue, moves, Limits { ..usual, max_requests: 2 })

  answered = queue[..run.ledger.answers.size]
  charged = queue.filter(query => run.charged.has(query.key())).sum(query => query.cost)
  expect (run.stop is none) == (answered.size == queue.size)
  expect run.ledger.spent == answered.sum(query => query.cost)
  expect run.ledger.spent <= charged <= run.ledger.spent + run.ledger.held_total() <= usual.budget

  for index in 1..run.arrivals.size {
    if index >= 2 { expect run.gap_ms(index - 2, index) >= 60_000 }
    if moves.get(index - 1) is some(:ask_to_wait(some(seconds))) {
      expect run.gap_ms(index - 1, index) >= seconds * 1000
    }
  }
}
