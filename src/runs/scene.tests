// The simulated machine on which tests run the real main, and the fake server that it calls.
import server/scenarios { FakeResponse, PeerRequest, Peers, peer_address }
import ../main
import ../report

with scenarios, Peers = NoisyServer {}

// `charges` has the cost that each key was charged, and `charged_at` the peers that charged any.
// Each answer asks for `wait`, and `paused_until` is when the last of those ends. With `varies`, an
// answer ends in its query's position, so that no two are the same.
pub shared type NoisyServer {
  pub charges: Map<Text, Int> = Map(),
  pub charged_at: Set<Text> = Set(),
  pub arrivals: List<MonotonicTime> = [],
  pub keys: List<Text> = [],  // one for each arrival
  pub varies: Bool = false,
  pub wait: Duration? = none,
  pub paused_until: MonotonicTime = MonotonicTime.distant_past(),
}

pub NoisyServer is Peers {
  fn respond(edit self, request: PeerRequest) -> FakeResponse {
    expect request.route == ["POST", "queries"]
    @arrivals.push(Clock.monotonic())  // A simulation may move the wall clock.
    key = request.header("idempotency-key") else panic("a request has no key")
    @keys.push(key)
    query = request.text_at("query")
    if query == "sum nothing" {
      return FakeResponse {
        status: 400,
        body: `{"error":"no such column","already_charged":false}`,
      }
    }

    was_charged = @charges.has(key)
    expect not was_charged or @charges[key] == request.int_at("cost")
    @charges[key] = request.int_at("cost")
    @charged_at.add(request.peer)
    expect @total() <= 100  // No test has a larger budget.

    expect Clock.monotonic() >= @paused_until
    noise = if @varies { key.cut('-').0 } else { "" }
    body = "\{\"answer\":{query.size}.5{noise},\"already_charged\":{was_charged}}"
    pause = @wait else return FakeResponse { body }
    @paused_until = Clock.monotonic() + pause
    FakeResponse { body, headers: [("retry-after", "{pause.seconds()}")] }
  }
}

pub fn NoisyServer.kept_to_limit(self) -> Bool {
  times = @arrivals.sorted()
  every index in 2..times.size { times[index] - times[index - 2] >= 60s }
}

// When the server will next take a request.
pub fn NoisyServer.next_turn(self) -> MonotonicTime {
  if @arrivals.size < 2 { return @paused_until }
  max(@paused_until, @arrivals[@arrivals.size - 2] + 60s)
}

pub fn NoisyServer.total(self) -> Int { @charges.values().sum() }

// Runs the scene on a machine that has this query file. The peers "noise" and "trial" both lead to
// the one fake server.
pub fn with_queries(file: Str, scene: fn()) {
  for name in ["noise", "trial"] { _ = peer_address(name) }
  scenarios.run(main.main, autostart: false, files: [("queries", file)], scene)
}

pub const three_queries = "30 count\n# by age\n30 count\n40 sum age\n"
pub const first_two_rows = report.header + "1,count,30,5.5,30\n2,count,30,5.5,60\n"
pub const all_rows = first_two_rows + "3,sum age,40,7.5,100\n"
