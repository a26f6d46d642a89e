// These tests run the real main against a fake server, on a simulated machine.
import server/scenarios {
  CommandResult, FakeResponse, PeerRequest, Peers, peer_address, read_file, run_command, set_peer,
  start_command, write_file,
}

with scenarios

// `charges` has the cost that each key was charged.
shared type NoisyServer { charges: Map<Text, Int> = Map(), arrivals: List<Moment> = [] }

NoisyServer is Peers {
  fn respond(edit self, request: PeerRequest) -> FakeResponse {
    expect request.route == ["POST", "queries"]
    @arrivals.push(request.at)
    key = request.header("idempotency-key") else panic("a request has no key")
    query = request.text_at("query")
    if query == "sum nothing" {
      return FakeResponse {
        status: 400,
        body: `{"error":"no such column","already_charged":false}`,
      }
    }

    was_charged = @charges.has(key)
    @charges[key] = request.int_at("cost")
    expect @total() <= 100  // No test has a larger budget.
    FakeResponse { body: "\{\"answer\":{query.size}.5,\"already_charged\":{was_charged}}" }
  }
}

fn NoisyServer.total(self) -> Int { @charges.values().sum() }

with Peers = NoisyServer {}

const three_queries = "30 count\n# by age\n30 count\n40 sum age\n"
const first_two_rows = report.header + "1,count,30,5.5,30\n2,count,30,5.5,60\n"
const all_rows = first_two_rows + "3,sum age,40,7.5,100\n"

fn with_queries(file: Str, scene: fn()) {
  _ = peer_address("noise")
  scenarios.run(main, autostart: false, files: [("queries", file)], scene)
}

fn arguments(budget: Int = 100, more: Str = "") -> Text {
  "queries --server {peer_address("noise")} --ledger book --budget {budget} --limit 2 --window 60s {more}"
}

test "each answer is printed beside its query, and a second run sends nothing" {
  with_queries(three_queries, () => {
    summary = "paced: answered 3 of 3, and spent 100 of 100 micro-units\n"
    expect run_command(arguments()).stdout == all_rows
    expect run_command(arguments()) == CommandResult { stdout: all_rows, stderr: summary }
    expect Peers.arrivals.size == 3 and Peers.total() == 100
  })
}

test "it stops before a query that the budget can't cover" {
  with_queries(three_queries, () => {
    expect run_command(arguments(budget: 99)) == CommandResult {
      exit_code: 1,
      stdout: first_two_rows,
      stderr: "paced: stopped before query 3, which costs 40 with 39 remaining\n"
        + "paced: answered 2 of 3, and spent 60 of 99 micro-units\n",
    }

    expect Peers.arrivals.size == 2
  })
}

test "a query whose replies all come too late is charged once, and the next run gets its answer" {
  with_queries(three_queries, () => {
    set_peer("noise", :slow(15s))
    first = run_command(arguments(more: "--tries 2"))
    expect first.exit_code == 4 and first.stdout == report.header
    expect first.stderr.contains("spent 0 of 100 micro-units, with 30 more held")

    set_peer("noise", :ok)
    second = run_command(arguments())
    expect second.exit_code == 0 and second.stdout == all_rows and Peers.total() == 100
    expect second.stderr.contains("query 1 had already been charged")
  })
}

test "a refused query costs nothing, and can be corrected" {
  with_queries("30 count\n30 sum nothing\n", () => {
    expect run_command(arguments()) == CommandResult {
      exit_code: 3,
      stdout: report.header + "1,count,30,5.5,30\n",
      stderr: "paced: query 2 was refused: \"HTTP 400: no such column\"\n"
        + "paced: answered 1 of 2, and spent 30 of 100 micro-units\n",
    }

    write_file("queries", three_queries)
    expect run_command(arguments()).stdout == all_rows
  })
}

test "a file in which an answered query has moved is refused" {
  with_queries("30 count\n", () => {
    expect run_command(arguments()).exit_code == 0
    write_file("queries", "5 sum age\n30 count\n")
    expect run_command(arguments()) == CommandResult {
      exit_code: 2,
      stderr: "paced: query 1 was sent as count at a cost of 30, and has to stay that way\n",
    }

    expect Peers.arrivals.size == 1
  })
}

test "nothing is sent if the file, the ledger or an option is wrong" {
  with_queries("5 count\n7\n", () => {
    expect run_command(arguments())
      == CommandResult { exit_code: 2, stderr: "paced: line 2: the cost has no query after it\n" }

    write_file("queries", three_queries)
    for (good, bad) in [
      ("--limit 2", "--limit 0"),
      ("60s", "0s"),
      ("--budget 100", "--budget=-1"),
      ("http://", "ftp://"),
      ("queries", "missing"),
      ("book", "queries"),
    ] {
      expect run_command(arguments().replace(good, bad)).exit_code == 2
    }

    expect read_file("queries") == three_queries
    write_file("book/ledger.jsonl", "oops\noops\n")
    expect run_command(arguments())
      == CommandResult { exit_code: 2, stderr: "paced: the ledger is damaged at line 1\n" }
    expect Peers.arrivals.is_empty()
  })
}

test "spending stops when nobody is reading the answers" {
  with_queries(three_queries, () => {
    process = start_command(arguments())
    process.close_output()
    expect process.wait_for_exit(5m) == 5 and Peers.arrivals.is_empty()
  })
}
