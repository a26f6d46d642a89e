// These tests run the real main against a fake server, on a simulated machine.
import file_details
import tasks
import server/scenarios {
  Behavior, CommandResult, Peers, main_host, move_clock, peer_address, read_file, set_peer,
  set_peer_behavior, set_peer_deadline, wait, write_file,
}
import ./runs/attempts {
  Attempt, Attempts, Budget, Finish, Peer, QueryFile, Tens, Trouble, response_for, run_until,
}
import ./runs/command { Command, offline, offline_url, usual }
import ./runs/ledger_file {
  damaged_at, ledger_path, offline_server_line, remove_any_line_of_zeros, request_lines,
  saved_ledger,
}
import ./runs/output { new_ledger_in, no_ledger, number, plan_summary, plan_text, rows_of_plan }
import ./runs/plan_check { disk_changes, expect_run_to_keep_to_plan }
import ./runs/scene { NoisyServer, all_rows, first_two_rows, three_queries, with_queries }

with scenarios, Peers = NoisyServer {}

test "each answer is printed beside its query, and a second run sends nothing" {
  with_queries(three_queries, () => {
    summary = "paced: answered 3 of 3, and spent 100 of 100 micro-units\n"
    expect usual.run().stdout == all_rows
    expect usual.run() == CommandResult { stdout: all_rows, stderr: summary }
    expect Peers.arrivals.size == 3 and Peers.total() == 100
  })
}

test "it stops before a query that the budget can't cover" {
  with_queries(three_queries, () => {
    expect Command { budget: 99 }.run() == CommandResult {
      exit_code: 1,
      stdout: first_two_rows,
      stderr: new_ledger_in("book")
        + "paced: stopped before query 3, which costs 40 with 39 remaining\n"
        + "paced: answered 2 of 3, and spent 60 of 99 micro-units\n",
    }

    expect Peers.arrivals.size == 2
  })
}

test "a query whose replies all come too late is charged once, and the next run gets its answer" {
  with_queries(three_queries, () => {
    set_peer("noise", :slow(15s))
    first = Command { tries: 2 }.run()
    expect first.exit_code == 4 and first.stdout == report.header
    expect first.stderr.contains("spent 0 of 100 micro-units, with 30 more held")

    set_peer("noise", :ok)
    second = usual.run()
    expect second.exit_code == 0 and second.stdout == all_rows and Peers.total() == 100
    expect second.stderr.contains("query 1 had already been charged")
  })
}

test "a refused query costs nothing, and can be corrected" {
  with_queries("30 count\n30 sum nothing\n", () => {
    expect usual.run() == CommandResult {
      exit_code: 3,
      stdout: report.header + "1,count,30,5.5,30\n",
      stderr: new_ledger_in("book")
        + "paced: query 2 was refused: \"HTTP 400: no such column\"\n"
        + "paced: answered 1 of 2, and spent 30 of 100 micro-units\n",
    }

    write_file("queries", three_queries)
    expect usual.run().stdout == all_rows
  })
}

test "a file in which an answered query has moved is refused" {
  with_queries("30 count\n", () => {
    expect usual.run().exit_code == 0
    write_file("queries", "5 sum age\n30 count\n")
    expect usual.run() == CommandResult {
      exit_code: 2,
      stderr: "paced: query 1 was sent as count at a cost of 30, and has to stay that way\n",
    }

    expect Peers.arrivals.size == 1
  })
}

test "nothing is sent if the file, the ledger or an option is wrong" {
  with_queries("5 count\n7\n", () => {
    expect usual.run()
      == CommandResult { exit_code: 2, stderr: "paced: line 2: the cost has no query after it\n" }

    write_file("queries", three_queries)
    for command in [
      Command { limit: 0 },
      Command { window: 0s },
      Command { budget: -1 },
      Command { server: :url("ftp://127.0.0.1:9") },
      Command { file: "missing" },
      Command { ledger: "queries" },
    ] {
      expect command.run().exit_code == 2
    }

    expect read_file("queries") == three_queries
    write_file(ledger_path, "oops\noops\n")
    expect usual.run()
      == CommandResult { exit_code: 2, stderr: "paced: the ledger is damaged at line 1\n" }
    expect Peers.arrivals.is_empty()
  })
}

test "spending stops when nobody is reading the answers" {
  with_queries(three_queries, () => {
    process = usual.start()
    process.close_output()
    expect process.wait_for_exit(5m) == 5 and Peers.arrivals.is_empty()
  })
}

// ## From one run to the next

test "a run counts the requests of the runs before it, and waits no longer than it has to" {
  with_queries(three_queries, () => {
    expect Command { budget: 60 }.run().exit_code == 1
    wait(20s)
    expect usual.run().stdout == all_rows
    expect 60s <= Peers.arrivals[2] - Peers.arrivals[0] < 61s
  })
}

test "a run can have a lower limit than the last" {
  with_queries(three_queries, () => {
    expect Command { budget: 60 }.run().exit_code == 1
    expect Command { limit: 1 }.run().stdout == all_rows
    expect 60s <= Peers.arrivals[2] - Peers.arrivals[1] < 61s
  })
}

test "a clock that's set back costs one window at most" {
  with_queries(three_queries, () => {
    expect Command { budget: 60 }.run().exit_code == 1
    move_clock(-24h)
    process = usual.start()
    expect process.wait_for_exit(59s) is none and process.wait_for_exit(2s) == 0
  })
}

test "starting again doesn't shorten a wait that the server asked for" {
  with_queries("30 count\n", () => {
    set_peer_behavior("noise", Behavior {
      response: :status(429),
      headers: [("retry-after", "300")],
    })

    usual.kill_after(100s)

    set_peer_behavior("noise", Behavior {})
    second = usual.start()
    expect second.wait_for_exit(199s) is none and Peers.arrivals.is_empty()
    expect second.wait_for_exit(2s) == 0 and second.stderr().contains("waiting")
  })
}

test "a request that a kill cut off is held against the budget, and counts toward the limit" {
  with_queries("60 count\n", () => {
    set_peer("noise", :slow(5s))
    usual.kill_after(1s)

    set_peer("noise", :ok)
    write_file("queries", "40 sum age\n1 sum pay\n")
    second = Command { limit: 1 }.run()
    expect second.exit_code == 1 and second.stdout == report.header + "1,sum age,40,7.5,40\n"
    expect Peers.total() == 100 and Peers.arrivals[1] - Peers.arrivals[0] >= 60s
  })
}

test "a request that reaches the server after its run has ended isn't crowded by the next run" {
  with_queries("30 count\n", () => {
    set_peer("noise", :late(9s))
    expect Command { limit: 1, tries: 1 }.run().exit_code == 4 and Peers.arrivals.is_empty()

    set_peer("noise", :ok)
    expect Command { limit: 1, tries: 1 }.run().exit_code == 0
    expect 60s <= Peers.arrivals[1] - Peers.arrivals[0] < 62s
  })
}

test "a request that a kill cut off is given a whole timeout, however often the run restarts" {
  with_queries("30 count\n", () => {
    set_peer("noise", :slow(9s))
    for _ in 0..each(1, 2) { Command { limit: 1 }.kill_after(1s) }

    set_peer("noise", :ok)
    expect Command { limit: 1 }.run().exit_code == 0
    expect Peers.arrivals.size == 2 and 60s <= Peers.arrivals[1] - Peers.arrivals[0] < 63s
  })
}

test "a request that a kill cut off keeps its own timeout if the next run has a shorter one" {
  with_queries("30 count\n", () => {
    set_peer("noise", :slow(45s))
    Command { limit: 1, timeout: 50s }.kill_after(1s)

    set_peer("noise", :ok)
    expect Command { limit: 1, timeout: 2s }.run().exit_code == 0
    expect Peers.arrivals.size == 2 and 60s <= Peers.arrivals[1] - Peers.arrivals[0] < 67s
  })
}

test "of two runs at once, one does the work and the other is turned away" {
  with_queries(three_queries, () => {
    runs = simulate(only: [], () => tasks.map_index(2, _ => usual.run()))
    turned_away = CommandResult { exit_code: 2, stderr: "paced: another run is using the ledger\n" }
    expect runs.count(run => run.exit_code == 0 and run.stdout == all_rows) == 1
    expect runs.has(turned_away) and Peers.arrivals.size == 3 and Peers.kept_to_limit()
  })
}

test "whatever fails, each query is charged once and the limit holds" {
  set_time_limit(120s)
  with_queries(three_queries + "1 sum pay\n", () => {
    set_peer_deadline("noise", 10s)
    _ = simulate(() => usual.run())
    remove_any_line_of_zeros()

    last = usual.run()
    expect last.exit_code == 1 and last.stdout == all_rows
    expect last.stderr.ends_with("answered 3 of 4, and spent 100 of 100 micro-units\n")
    expect Peers.charges.size == 3 and Peers.total() == 100 and Peers.kept_to_limit()
  })
}

test "a server that can't be reached costs nothing" {
  with_queries(three_queries, () => {
    set_peer("noise", :down)
    run = usual.run()
    expect run.exit_code == 4
    expect run.stderr.ends_with("answered 0 of 3, and spent 0 of 100 micro-units\n")
  })
}

// ## One server for each ledger

test "a trial server's answers aren't printed as the real one's" {
  with_queries("30 count\n30 count\n", () => {
    expect Command { server: :peer("trial") }.run().exit_code == 0

    write_file("queries", three_queries)
    real = usual.run()
    expect real.exit_code == 2 and real.stdout == "" and Peers.arrivals.size == 2
  })
}

test "another server can't release a cost that's held" {
  with_queries("60 count\n", () => {
    set_peer("noise", :slow(15s))
    expect Command { tries: 1 }.run().exit_code == 4
    wait(10s)  // The server charges after the run has given up.

    refusal = Behavior { response: :status(400), body: `{"already_charged":false}` }
    set_peer_behavior("trial", refusal, optional: true)
    mistake = Command { server: :peer("trial") }.run()

    set_peer("noise", :ok)
    write_file("queries", "60 sum x\n")
    expect usual.run().exit_code == 1 and Peers.total() == 60
    expect mistake.exit_code == 2
  })
}

test "a held query ties the ledger to its server, even if it's free or a kill cut it off" {
  with_queries("0 count\n", () => {
    set_peer("noise", :slow(5s))
    usual.kill_after(1s)
    expect Command { server: :peer("trial") }.run().exit_code == 2
  })
}

test "with nothing answered or held any address is accepted, and the requests still count" {
  with_queries("30 sum nothing\n", () => {
    for _ in 0..2 {
      expect Command { server: :peer("trial") }.run().exit_code == 3
    }

    write_file("queries", "30 count\n")
    expect usual.run().exit_code == 0 and Peers.kept_to_limit()
    expect Command { server: :peer("trial") }.run().exit_code == 2
  })
}

const at_trial = Command { server: :url("http://localhost:9/trial"), limit: 10, tries: 1 }
const at_real = Command { ..at_trial, server: :url("http://localhost:9/real") }

const older_answer = CommandResult {
  stdout: report.header + "1,count,5,41.5,5\n",
  stderr: "paced: answered 1 of 1, and spent 5 of 100 micro-units\n",
}

test "an older ledger accepts any address once, and no key is saved or shown" {
  with_queries("5 count\n", () => {
    write_file(ledger_path, request_lines(1, "count", 5, `{"answered":"41.5"}`))
    expect Command { ..at_trial, server: :url("http://localhost:9/trial?key=abc") }.run()
      == older_answer
    saved = read_file(ledger_path) else panic("there's no ledger")
    expect not saved.contains("abc")

    elsewhere = Command { ..at_real, server: :url("http://localhost:9/real?key=abc") }
    expect elsewhere.run() == CommandResult {
      exit_code: 2,
      stderr: "paced: the ledger belongs to http://localhost:9/trial, so pass --moved only if http://localhost:9/real is the same server\n",
    }

    same = each("http://localhost:9/trial", "HTTP://LOCALHOST:9/trial/?key=abc")
    expect Command { ..at_trial, server: :url(same) }.run() == older_answer
    expect read_file(ledger_path) == saved
  })
}

test "after --moved the new address is needed, and saying it again does nothing" {
  with_queries("5 count\n", () => {
    write_file(ledger_path, request_lines(1, "count", 5, `{"answered":"41.5"}`))
    expect at_trial.run() == older_answer
    expect Command { ..at_real, moved: true }.run() == older_answer
    saved = read_file(ledger_path)

    back = at_trial.run()
    expect back.exit_code == 2 and back.stdout == "" and back.stderr.contains("/real")
    expect Command { ..at_real, moved: each(false, true) }.run() == older_answer
    expect read_file(ledger_path) == saved
  })
}

// Both peers lead to one fake server, which has the same keys at either address.
test "answers, holds, keys and the count of requests move with the server" {
  with_queries(three_queries, () => {
    expect Command { server: :peer("trial"), budget: 30 }.run().exit_code == 1
    set_peer("trial", :slow(5s))
    Command { server: :peer("trial") }.kill_after(1s)

    moved = Command { moved: true }.run()
    expect moved.exit_code == 0 and moved.stdout == all_rows
    expect moved.stderr.contains("query 2 had already been charged")
    expect Peers.arrivals.size == 4 and Peers.total() == 100 and Peers.kept_to_limit()
  })
}

test "a wait moves with the server" {
  with_queries("30 count\n", () => {
    write_file(ledger_path, request_lines(1, "count", 30, `"maybe_charged"`, wait_ms: 300_000))
    Command { server: :peer("trial") }.kill_after(100s)

    moved = Command { moved: true }.start()
    expect moved.wait_for_exit(199s) is none and Peers.arrivals.is_empty()
    expect moved.wait_for_exit(2s) == 0
  })
}

test "a run that exits 2 moves nothing" {
  with_queries("30 count\n", () => {
    expect usual.run().exit_code == 0
    saved = read_file(ledger_path)

    write_file("queries", each("5 sum age\n", "oops\n"))
    expect Command { server: :peer("trial"), moved: true }.run().exit_code == 2
    expect read_file(ledger_path) == saved
  })
}

// ## Forgetting a wait

const mistaken_wait_ms = 1_000_000_000_000

fn ask_to_wait(response: scenarios.PeerResponse, seconds: Str) {
  set_peer_behavior("noise", Behavior { response, headers: [("retry-after", seconds)] })
}

test "a wait that's forgotten stays forgotten, and forgetting again does nothing" {
  with_queries("5 count\n", () => {
    write_file(ledger_path, request_lines(1, "count", 5, `"had_no_effect"`, mistaken_wait_ms))
    set_peer("noise", :down)
    for (path, forget_wait) in [("", true), ("/other", false), ("", true)] {
      url = peer_address("noise") + path
      run = Command { server: :url(url), limit: 10, tries: 1, forget_wait }.run()
      expect run.exit_code == 4 and run.stdout == report.header
    }

    expect read_file(ledger_path)?.count("forgot_waits") == 1
  })
}

test "a run with nothing to send forgets a wait too, however long" {
  with_queries("30 count\n", () => {
    ask_to_wait(:ok, each("1800000000", "99999999999999999999999"))
    expect usual.run().exit_code == 0
    expect Command { forget_wait: true }.run().exit_code == 0

    write_file("queries", "30 count\n30 count\n")
    expect usual.start().wait_for_exit(1s) == 0
  })
}

test "forgetting a wait that has passed does nothing" {
  with_queries("30 count\n", () => {
    ask_to_wait(:ok, "300")
    expect usual.run().exit_code == 0
    saved = read_file(ledger_path)

    wait(300s)
    expect Command { forget_wait: true }.run().exit_code == 0
    expect read_file(ledger_path) == saved
  })
}

test "a request whose wait is forgotten still counts toward the limit" {
  with_queries("30 count\n", () => {
    ask_to_wait(:status(429), "999999999")
    Command { limit: 1 }.kill_after(10s)

    set_peer_behavior("noise", Behavior {})
    second = Command { limit: 1, forget_wait: true }.start()
    expect second.wait_for_exit(49s) is none and Peers.arrivals.is_empty()
    expect second.wait_for_exit(2s) == 0
  })
}

test "a request whose wait is forgotten still gets its time to arrive" {
  with_queries("30 count\n", () => {
    ask_to_wait(:status(502), "999999999")
    expect Command { tries: 1, timeout: 30s }.run().exit_code == 4

    set_peer_behavior("noise", Behavior {})
    second = Command { forget_wait: true }.start()
    expect second.wait_for_exit(29s) is none and Peers.arrivals.is_empty()
    expect second.wait_for_exit(2s) == 0
  })
}

test "a wait that's asked of the run that forgets is kept, in that run and the next" {
  with_queries("30 count\n", () => {
    write_file(ledger_path, request_lines(1, "count", 30, `"had_no_effect"`, mistaken_wait_ms))
    ask_to_wait(:status(429), "300")
    Command { forget_wait: true }.kill_after(100s)

    set_peer_behavior("noise", Behavior {})
    second = usual.start()
    expect second.wait_for_exit(199s) is none and Peers.arrivals.is_empty()
    expect second.wait_for_exit(2s) == 0
  })
}

test "a cost stays held when the server moves and its wait is forgotten" {
  with_queries("60 sum x\n", () => {
    write_file(ledger_path, request_lines(1, "count", 60, `"maybe_charged"`, mistaken_wait_ms))
    run = Command { ..offline, limit: 10, moved: true, forget_wait: true }.run()
    expect run.exit_code == 1 and run.stdout == report.header
    expect run.stderr.contains("40 remaining")
  })
}

test "a run that exits 2 forgets nothing" {
  with_queries("30 count\n", () => {
    ask_to_wait(:ok, "300")
    expect usual.run().exit_code == 0
    saved = read_file(ledger_path)

    expect Command { server: :peer("trial"), forget_wait: true }.run().exit_code == 2
    write_file("queries", "5 sum age\n")
    expect Command { forget_wait: true }.run().exit_code == 2
    expect read_file(ledger_path) == saved
  })
}

// ## Many runs on one ledger

// The fake server itself checks the budget, and that no key changes its cost.
test "the rules hold through edits, kills and power cuts" (attempts: Attempts) {
  set_time_limit(120s)
  with_queries("", () => {
    var printed = ""
    for attempt in attempts {
      output = attempt.make()
      expect output.starts_with(printed) or printed.starts_with(output)  // No answer changes.
      if output.size > printed.size { printed = output }
    }

    wait(10s)  // Whatever is still on its way arrives.
    accounts = saved_ledger()
    expect Peers.kept_to_limit()
    expect (report.header + report.rows(accounts, 0)).starts_with(printed)
    expect accounts.answers.all(
      answer => Peers.charges.get(answer.query.key()) == answer.query.cost
    )
    expect accounts.spent <= Peers.total() <= accounts.spent + accounts.held_total() <= 100
  })
}

type Visits = List<(Peer, Attempt)> where it.size <= 5

test "once a server has charged, no other gets a request or has its answers printed" (
  visits: Visits,
) {
  set_time_limit(120s)
  with_queries("", () => {
    for (peer, attempt) in visits {
      is_mistake = Peers.charged_at.any(name => name != peer.name)
      saved = read_file(ledger_path)
      arrivals = Peers.arrivals.size

      output = attempt.make(peer.name)
      wait(10s)  // Whatever is still on its way arrives.
      if is_mistake {
        expect output == "" and Peers.arrivals.size == arrivals
        expect read_file(ledger_path) == saved
      }
    }

    expect Peers.charged_at.size <= 1
  })
}

data Choice { peer: Peer, moved: Bool, forget_wait: Bool, wait: Tens, length: Tens }
type Choices = List<Choice> where it.size <= 6

// The fake server itself checks that nothing comes during a wait.
test "each mix of addresses and options is refused, waits or sends as it should" (
  choices: Choices,
) {
  set_time_limit(120s)
  with_queries("1 count\n".repeat(100), () => {
    var owner: Peer? = none
    for choice in choices {
      is_refused = owner is some(peer) and peer != choice.peer and not choice.moved
      if not is_refused {
        owner = choice.peer
        if choice.forget_wait { Peers.paused_until = MonotonicTime.distant_past() }
      }

      Peers.wait = 10s * choice.wait
      arrivals = Peers.arrivals.size
      process = Command {
        server: :peer(choice.peer.name),
        moved: choice.moved,
        forget_wait: choice.forget_wait,
      }.start()

      // With the odd second, no kill comes between a reply and its entry, where a wait can be lost.
      exit_code = process.wait_for_exit(10s * choice.length + 1s)
      process.signal(:kill)
      _ = process.wait_for_exit(1s)

      if is_refused {
        expect exit_code == 2 and process.stdout() == "" and Peers.arrivals.size == arrivals
      } else {
        expect exit_code is none and Peers.next_turn() > Clock.monotonic()
        expect process.stdout().lines().size == 1 + Peers.arrivals.size
      }
    }

    accounts = saved_ledger()
    expect Peers.kept_to_limit() and accounts.spent == Peers.total() and accounts.held.is_empty()
  })
}

type TimeoutSeconds = Int where 2 <= it <= 50
data SlowRun { timeout: TimeoutSeconds, fails_at_once: Bool, finish: Finish }
type SlowRuns = List<SlowRun> where it.size <= 4

test "the limit holds for any requests that arrive within their own timeouts" (runs: SlowRuns) {
  set_time_limit(120s)
  with_queries(three_queries, () => {
    for run in runs {
      delay = 1s * (run.timeout - 1)
      set_peer("noise", if run.fails_at_once { :late(delay) } else { :slow(delay) }, optional: true)
      _ = run_until(run.finish, Command { limit: 1, tries: 1, timeout: 1s * run.timeout })
    }

    wait(50s)  // Whatever is still on its way arrives.
    times = Peers.arrivals.sorted()
    for index in 1..times.size { expect times[index] - times[index - 1] >= 60s }
  })
}

// ## Plans

const plan_at_real = Command { server: :url("{offline_url}/real"), plan: true }

test "a plan for a first run shows repeats and where the budget runs out, and makes no ledger" {
  north = `sum income where region = "north"`
  with_queries("# income\n30 {north}\n10 count\n\n30 {north}\n25 Count\n0 count\n", () => {
    changes = disk_changes()
    expect Command { ..plan_at_real, budget: 94 }.run() == CommandResult {
      exit_code: 1,
      stdout: plan_text([
        `1,"sum income where region = ""north""",30,new,yes,30,64,`,
        "2,count,10,new,yes,40,54,",
        `3,"sum income where region = ""north""",30,new,yes,70,24,1`,
        "4,Count,25,new,no,95,-1,",
        "5,count,0,new,no,95,-1,2",
      ]),
      stderr: no_ledger + plan_summary("3 of 5", 60, 95),
    }

    expect Command { ..plan_at_real, budget: 95 }.run() == CommandResult {
      stdout: plan_text([
        `1,"sum income where region = ""north""",30,new,yes,30,65,`,
        "2,count,10,new,yes,40,55,",
        `3,"sum income where region = ""north""",30,new,yes,70,25,1`,
        "4,Count,25,new,yes,95,0,",
        "5,count,0,new,yes,95,0,2",
      ]),
      stderr: no_ledger + plan_summary("5 of 5", 120, 95),
    }

    expect disk_changes() == changes
  })
}

const used_ledger = [
  `{"server":"http://127.0.0.1:9/real"}`,
  `{"sent":{"position":1,"text":"sum x","cost":30,"timeout_ms":500}}`,
  `{"ended":{"outcome":"maybe_charged","at":"2027-01-01T10:00:00Z","grace_ms":0,"wait_ms":0}}`,
  `{"sent":{"position":1,"text":"count","cost":5,"timeout_ms":500}}`,
  `{"ended":{"outcome":{"answered":"41.5"},"at":"2027-01-01T10:00:00Z","grace_ms":0,"wait_ms":0}}`,
  `{"sent":{"position":2,"text":"sum y","cost":20,"timeout_ms":500}}`,
  `{"ended":{"outcome":"maybe_charged","at":"2099-01-01T10:00:00Z","grace_ms":0,"wait_ms":90000}}`,
]

fn with_used_ledger(scene: fn()) {
  with_queries("5 count\n20 sum y\n10 sum x\n7 count\n", () => {
    move_clock(Moment.from_seconds(1_800_000_000) - Clock.now())  // This is 15 January 2027.
    write_file(ledger_path, used_ledger.join("\n") + "\n")
    scene()
  })
}

test "a plan shows what's answered, held and dropped, and saves no address and forgets no wait" {
  with_used_ledger(() => {
    changes = disk_changes()
    stdout = plan_text([
      "1,count,5,answered,no,5,37,",
      "2,sum y,20,held,yes,25,17,",
      "3,sum x,10,new,yes,35,7,1",
      "4,count,7,new,yes,42,0,1",
      "1,sum x,30,dropped,no,,,",
    ])
    at_new = Command { ..plan_at_real, server: :url("{offline_url}/new"), budget: 72 }
    expect Command { ..at_new, moved: true, forget_wait: true }.run()
      == CommandResult { stdout, stderr: plan_summary("3 of 3", 60, 72) }
    expect Command { ..plan_at_real, budget: 72 }.run()
      == CommandResult { stdout, stderr: plan_summary("3 of 3", 150, 72) }

    refused = at_new.run()
    expect refused.exit_code == 2 and refused.stdout == "" and refused.stderr.contains("--moved")
    expect disk_changes() == changes
  })
}

test "a plan counts a dropped query against the budget" {
  with_used_ledger(() => {
    expect Command { ..plan_at_real, budget: 65 }.run() == CommandResult {
      exit_code: 1,
      stdout: plan_text([
        "1,count,5,answered,no,5,30,",
        "2,sum y,20,held,yes,25,10,",
        "3,sum x,10,new,yes,35,0,1",
        "4,count,7,new,no,42,-7,1",
        "1,sum x,30,dropped,no,,,",
      ]),
      stderr: plan_summary("2 of 3", 90, 72),
    }

    expect Command { ..plan_at_real, budget: 54 }.run() == CommandResult {
      exit_code: 1,
      stdout: plan_text([
        "1,count,5,answered,no,5,19,",
        "2,sum y,20,held,no,25,-1,",
        "3,sum x,10,new,no,35,-11,1",
        "4,count,7,new,no,42,-18,1",
        "1,sum x,30,dropped,no,,,",
      ]),
      stderr: plan_summary("0 of 3", 0, 72),
    }
  })
}

test "a plan's figures are exact, however large" {
  most = Int.max_value()
  with_queries("{most} a\n0 b\n{most} c\n", () => {
    expect Command { ..plan_at_real, budget: most, limit: 1, window: 8784h }.run()
      == CommandResult {
        exit_code: 1,
        stdout: plan_text([
          "1,a,{most},new,yes,{most},0,",
          "2,b,0,new,yes,{most},0,",
          "3,c,{most},new,no,18446744073709551614,-{most},",
        ]),
        stderr: no_ledger + plan_summary("2 of 3", 31_622_400, i128(most) * 2),
      }
  })
}

test "a plan with nothing left to send exits 0, even if the budget is overspent" {
  with_queries("30 count\n", () => {
    expect usual.run().exit_code == 0
    expect Command { budget: 20, plan: true }.run() == CommandResult {
      stdout: plan_text(["1,count,30,answered,no,30,-10,"]),
      stderr: plan_summary("0 of 0", 0, 30),
    }
  })
}

test "a plan that can't print exits 5" {
  with_queries(three_queries, () => {
    process = Command { plan: true }.start()
    process.close_output()
    expect process.wait_for_exit(1s) == 5 and process.stderr().contains("can't print the plan")
    expect process.stderr().ends_with(plan_summary("3 of 3", 60, 100))
  })
}

fn expect_same_refusal(command: Command) {
  planned = Command { ..command, plan: true }.run()
  expect planned.exit_code == 2 and planned.stdout == "" and planned == command.run()
}

test "a plan refuses what a run refuses, in the same words" {
  with_queries("30 count\n", () => {
    expect usual.run().exit_code == 0
    write_file("bad_line", "7\n")
    write_file("edited", "5 sum age\n")
    write_file("damaged/ledger.jsonl", "oops\noops\n")
    write_file("nested/ledger.jsonl/file", "")
    write_file("piped/file", "")
    main_host().run_function(() => {
      {
        file_details.make_symlink("gone", "broken")
        file_details.make_pipe("piped/ledger.jsonl", 0o600)
      } catch e {
        panic("{e}")
      }
    })

    // With a bad ledger as well, the first mistake has to be the same one.
    for ledger in ["book", "damaged"] {
      for command in [
        Command { ledger, limit: 0 },
        Command { ledger, server: :url("ftp://127.0.0.1:9") },
        Command { ledger, server: :peer("trial") },
        Command { ledger, file: "missing" },
        Command { ledger, file: "bad_line" },
        Command { ledger, file: "edited" },
      ] {
        expect_same_refusal(command)
      }
    }

    for ledger in ["damaged", "edited", "edited/book", "nested", "piped", "broken"] {
      expect_same_refusal(Command { ledger })
    }
  })
}

test "a read-only ledger will do for a plan, and its torn last line stays" {
  with_used_ledger(() => {
    whole = Command { ..plan_at_real, budget: 72 }.run()
    torn = used_ledger.join("\n") + "\n" + `{"sent":{"posi`
    write_file(ledger_path, torn)
    main_host().run_function(() => {
      {
        file_details.chmod(ledger_path, 0o444)
        file_details.chmod("book", 0o555)
      } catch e {
        panic("{e}")
      }
    })

    expect Command { ..plan_at_real, budget: 72 }.run() == whole and read_file(ledger_path) == torn
    expect Command { ..plan_at_real, plan: false }.run().stderr.contains("access is denied")
  })
}

test "a plan shows how far a run has got, and doesn't wait for it" {
  with_queries(three_queries, () => {
    set_peer("noise", :slow(5s))
    running = usual.start()
    wait(7s)

    planning = Command { plan: true }.start()
    expect planning.wait_for_exit(100ms) == 0
    expect rows_of_plan(planning.stdout()).map(row => row.state) == ["answered", "held", "new"]
    expect not planning.stdout().contains("dropped")
    expect running.wait_for_exit(2m) == 0 and running.stdout() == all_rows
  })
}

test "plans that start at the same time as a run don't get in its way" {
  with_queries(three_queries, () => {
    commands = [Command { plan: true }, usual, Command { plan: true }]
    runs = simulate(only: [], () => tasks.map(commands, command => command.run()))
    expect runs.all(run => run.exit_code == 0) and runs[1].stdout == all_rows
    expect Peers.arrivals.size == 3
  })
}

type Limit = Int where 1 <= it <= 3
data NextRun { budget: Budget, limit: Limit, peer: Peer, moved: Bool, forget_wait: Bool }

test "after any earlier runs, a run does what its plan says, when it says" (
  attempts: Attempts,
  file: QueryFile,
  next: NextRun,
) {
  set_time_limit(120s)
  with_queries("", () => {
    for attempt in attempts { _ = attempt.make() }
    wait(10s)  // Whatever is still on its way arrives.

    // The server has to answer every request, so the query that it refuses is corrected.
    write_file("queries", file.text.replace("nothing", "pay") + "0 count\n5 sum pay\n")
    set_peer("noise", :ok, optional: true)
    expect_run_to_keep_to_plan(Command {
      server: :peer(next.peer.name),
      budget: next.budget,
      limit: next.limit,
      moved: next.moved,
      forget_wait: next.forget_wait,
    })
  })
}

// ## Reusing answers

// The ledger has bought 41.5 for query 1, which is `5 count`, and then has the lines `later`.
fn write_ledger_with_count(later: Str) {
  first = request_lines(1, "count", 5, `{"answered":"41.5"}`)
  write_file(ledger_path, offline_server_line + first + later)
}

test "answers are reused during a wait and with no budget left, and later runs keep them" {
  with_queries("5 count\n20 sum x\n# second table\n5 count\n20 sum x\n", () => {
    write_ledger_with_count(request_lines(2, "sum x", 20, `{"answered":"900"}`, mistaken_wait_ms))
    expect Command { ..offline, budget: 25, reuse: true, plan: true }.run() == CommandResult {
      stdout: plan_text([
        "1,count,5,answered,no,5,20,",
        "2,sum x,20,answered,no,25,0,",
        "3,count,0,new,no,25,0,1",
        "4,sum x,0,new,no,25,0,2",
      ]),
      stderr: plan_summary("0 of 2", 0, 25),
    }

    bought = report.header + "1,count,5,41.5,5\n2,sum x,20,900,25\n"
    plain = Command { ..offline, budget: 25 }.run()
    expect plain.exit_code == 1 and plain.stdout == bought
    expect plain.stderr.contains("stopped before query 3")

    stdout = bought + "3,count,0,41.5,25\n4,sum x,0,900,25\n"
    summary = "paced: answered 4 of 4, and spent 25 of 25 micro-units\n"
    expect Command { ..offline, budget: 25, reuse: true }.run() == CommandResult {
      stdout,
      stderr: "paced: query 3 reuses the answer to query 1\n"
        + "paced: query 4 reuses the answer to query 2\n{summary}",
    }

    expect Command { ..offline, budget: 25, reuse: each(false, true) }.run()
      == CommandResult { stdout, stderr: summary }
    expect Command { ..offline, budget: 30, plan: true }.run() == CommandResult {
      stdout: plan_text([
        "1,count,5,answered,no,5,25,",
        "2,sum x,20,answered,no,25,5,",
        "3,count,0,answered,no,25,5,1",
        "4,sum x,0,answered,no,25,5,2",
      ]),
      stderr: plan_summary("0 of 0", 0, 25),
    }

    write_file("queries", "5 count\n20 sum x\n0 count\n20 sum x\n")
    expect Command { ..offline, budget: 25, reuse: true }.run() == CommandResult {
      exit_code: 2,
      stderr: "paced: query 3 was answered as count at a cost of 5, and has to stay that way\n",
    }
  })
}

test "the earliest answer is reused even if the budget is overspent, up to where the run stops" {
  with_queries("5 count\n5 count\n5 count\n7 count\n5 count\n", () => {
    write_ledger_with_count(request_lines(2, "count", 5, `{"answered":"38"}`))
    expect Command { ..offline, budget: 8, reuse: true }.run() == CommandResult {
      exit_code: 1,
      stdout: report.header + "1,count,5,41.5,5\n2,count,5,38,10\n3,count,0,41.5,10\n",
      stderr: "paced: query 3 reuses the answer to query 1\n"
        + "paced: stopped before query 4, which costs 7 with -2 remaining\n"
        + "paced: answered 3 of 5, and spent 10 of 8 micro-units\n",
    }
  })
}

test "a plan counts on answers that the same run would get, or would with budget enough" {
  with_queries("5 count\n5 count\n10 sum x\n5 count\n6 count\n10 sum x\n6 count\n", () => {
    expect Command { ..offline, budget: 15, reuse: true, plan: true }.run() == CommandResult {
      exit_code: 1,
      stdout: plan_text([
        "1,count,5,new,yes,5,10,",
        "2,count,0,new,no,5,10,1",
        "3,sum x,10,new,yes,15,0,",
        "4,count,0,new,no,15,0,1",
        "5,count,6,new,no,21,-6,1",
        "6,sum x,0,new,no,21,-6,3",
        "7,count,0,new,no,21,-6,1",
      ]),
      stderr: no_ledger + plan_summary("2 of 7", 60, 21),
    }
  })
}

const rows_with_reuse = report.header + "1,count,30,5.5,30\n2,count,0,5.5,30\n3,sum age,40,7.5,70\n"

test "a reused answer doesn't count toward the limit, in its own run or the next" {
  with_queries("30 count\n30 count\n", () => {
    if each(false, true) { expect Command { reuse: true }.run().exit_code == 0 }

    write_file("queries", three_queries)
    process = Command { reuse: true }.start()
    expect process.wait_for_exit(1s) == 0 and Peers.arrivals.size == 2 and Peers.total() == 70
    expect process.stdout() == rows_with_reuse
  })
}

test "a repeat that may have been charged reuses the answer, and its cost stays held" {
  with_queries("5 count\n5 count\n1 sum x\n", () => {
    request = request_lines(2, "count", 5, `"maybe_charged"`)
    write_ledger_with_count(each(request, "{request.lines()[0]}\n"))  // A kill cut the second off.
    expect Command { ..offline, budget: 10, reuse: true, plan: true }.run() == CommandResult {
      exit_code: 1,
      stdout: plan_text([
        "1,count,5,answered,no,5,0,",
        "2,count,0,new,no,5,0,1",
        "3,sum x,1,new,no,6,-1,",
        "2,count,5,dropped,no,,,",
      ]),
      stderr: plan_summary("0 of 2", 0, 11),
    }

    for reuse in [true, false] {
      run = Command { ..offline, budget: 10, reuse }.run()
      expect run.exit_code == 1
      expect run.stdout == report.header + "1,count,5,41.5,5\n2,count,0,41.5,5\n"
      expect run.stderr.contains("spent 5 of 10 micro-units, with 5 more held")
    }
  })
}

test "another server's answer isn't reused" {
  with_queries("5 count\n5 count\n", () => {
    write_ledger_with_count("")
    saved = read_file(ledger_path)
    run = Command { reuse: true }.run()
    expect run.exit_code == 2 and run.stdout == "" and read_file(ledger_path) == saved
  })
}

test "two runs at once reuse an answer once" {
  with_queries(three_queries, () => {
    command = Command { reuse: true }
    runs = simulate(only: [], () => tasks.map_index(2, _ => command.run()))
    expect runs.any(run => run.exit_code == 0 and run.stdout == rows_with_reuse)
    expect runs.sum(run => run.stderr.count("reuses")) == 1 and Peers.arrivals.size == 2
  })
}

test "whatever fails, a repeat reuses its answer and is never sent" {
  set_time_limit(120s)
  with_queries(three_queries, () => {
    set_peer_deadline("noise", 10s)
    first = simulate(() => Command { reuse: true }.run())
    remove_any_line_of_zeros()

    // What was printed was saved, so it's there for a run that neither reuses nor sends.
    expect Command { budget: 0 }.run().stdout.contains("2,count,0,")
      or not first.stdout.contains("2,count,0,")
    remove_any_line_of_zeros()  // The simulation may cut the power after that run too.

    last = Command { reuse: true }.run()
    expect last.exit_code == 0 and last.stdout == rows_with_reuse
    expect Peers.total() == 70 and not Peers.keys.any(key => key.starts_with("2-"))
  })
}

table Line   | text: Str {
  count      | "20 count\n"
  dear_count | "35 count\n"
  free_count | "0 count\n"
  sum        | "20 sum age\n"
}

// The analyst adds a table's queries to the file, and runs it.
data Sitting { added: Lines, reuse: Bool, trouble: Trouble, finish: Finish }
type Lines = List<Line> where it.size <= 3
type Sittings = List<Sitting> where it.size <= 5

// The fake server itself checks the budget.
test "as a file grows, a reused answer is the server's earliest, and no charge is lost" (
  sittings: Sittings,
  budget: Budget,
  reuse: Bool,
) {
  set_time_limit(120s)
  with_queries("", () => {
    Peers.varies = true
    var file = "", printed = ""
    for sitting in sittings {
      file += sitting.added.map(line => line.text).join("")
      write_file("queries", file)
      set_peer("noise", response_for(sitting.trouble), optional: true)
      earlier = Peers.keys.size
      output = run_until(sitting.finish, Command { tries: 1, reuse: sitting.reuse })
      wait(10s)  // Whatever is still on its way arrives.

      expect output.starts_with(printed) or printed.starts_with(output)  // No answer changes.
      if output.size > printed.size { printed = output }
      for key in Peers.keys[earlier..] {
        index = number(key.cut('-').0) - 1
        expect not sitting.reuse or file.lines().find(file.lines()[index]) == index
      }
    }

    // The file ends with a repeat of each line.
    file += file
    write_file("queries", file)
    set_peer("noise", :ok, optional: true)
    expect_run_to_keep_to_plan(Command { budget, reuse })

    (accounts, queue, lines) = (saved_ledger(), queries.parse(file), file.lines())
    expect (report.header + report.rows(accounts, 0)).starts_with(printed)
    for index, answer in accounts.answers {
      bought =
        queue[if answer.source is none { index } else { lines.find(lines[index]) else never }]
      expect answer.value == "{bought.text.size}.5{bought.position}"
      expect Peers.charges.get(bought.key()) == bought.cost
    }

    expect accounts.spent <= Peers.total() <= accounts.spent + accounts.held_total() <= 100
    expect Peers.kept_to_limit()
  })
}

// ## A damaged ledger

const dropped_entry = "paced: dropped an unfinished entry from the end of the ledger\n"

test "a ledger that has turned to zeros, or whose LFs are CRs, is refused and left as it is" {
  with_queries("70 b\n", () => {
    spending = request_lines(1, "a", 60, `{"answered":"41.5"}`)
    (contents, line_number) = each(
      (offline_server_line + "\u{0}".repeat(spending.size), 2),
      ((offline_server_line + spending).replace("\n", "\r"), 1),
    )
    write_file(ledger_path, contents)
    expect Command { ..offline, plan: each(false, true) }.run() == damaged_at(line_number)
    expect read_file(ledger_path) == contents
  })
}

test "a run says when it drops an unfinished entry, even if it's then refused" {
  with_queries("60 a\r\r\n", () => {
    whole = offline_server_line + request_lines(1, "a", 60, `{"answered":"41.5"}`)
    torn = whole + `{"sent":{"position":2,"text":"`
    stdout = report.header + "1,a,60,41.5,60\n"
    summary = "paced: answered 1 of 1, and spent 60 of 100 micro-units\n"

    write_file(ledger_path, torn)
    expect offline.run() == CommandResult { stdout, stderr: dropped_entry + summary }
    expect read_file(ledger_path) == whole
    expect offline.run() == CommandResult { stdout, stderr: summary }

    write_file(ledger_path, torn)
    refused = usual.run()
    expect refused.exit_code == 2 and refused.stderr.starts_with(dropped_entry)
  })
}

test "once its damaged lines are removed, the same file rebuilds the ledger at no more cost" {
  with_queries(three_queries, () => {
    expect usual.run().stdout == all_rows
    saved = read_file(ledger_path) else panic("there's no ledger")
    kept = saved.lines()[..each(1, 2, 3)].join("\n") + "\n"
    write_file(ledger_path, kept + "\u{0}".repeat(saved.size - kept.size))
    remove_any_line_of_zeros()

    wait(60s)
    expect usual.run().stdout == all_rows
    expect Peers.total() == 100 and Peers.kept_to_limit()
  })
}

// ## Tries that send nothing

test "refused connections don't use up the limit, of a later run or of a plan" {
  with_queries("5 count\n", () => {
    corrected = Command { limit: 5, window: 24h }
    expect Command { ..corrected, server: :url(offline_url) }.run().exit_code == 4

    expect Command { ..corrected, plan: true }.run().stderr == plan_summary("1 of 1", 0, 5)
    expect corrected.start().wait_for_exit(1s) == 0
  })
}

test "a refused connection uses up a try and its pause, and an older ledger's tries still count" {
  with_queries("5 a\n6 b\n", () => {
    write_file(ledger_path, offline_server_line + request_lines(1, "a", 5, `"had_no_effect"`))
    command = Command { ..offline, limit: 2, window: 24h, tries: 3 }
    process = command.start()
    expect process.wait_for_exit(3s) is none and process.wait_for_exit(400ms) == 4
    expect process.stdout() == report.header and process.stderr().contains("answered 0 of 2")

    expect Command { ..command, budget: 10, plan: true }.run() == CommandResult {
      exit_code: 1,
      stdout: plan_text(["1,a,5,new,yes,5,5,", "2,b,6,new,no,11,-1,"]),
      stderr: plan_summary("1 of 2", 0, 11),
    }

    expect Command { ..command, budget: 11, plan: true }.run() == CommandResult {
      stdout: plan_text(["1,a,5,new,yes,5,6,", "2,b,6,new,yes,11,0,"]),
      stderr: plan_summary("2 of 2", 86_397, 11),
    }
  })
}

test "a run sends at its next try once an outage is over" {
  with_queries("5 count\n", () => {
    set_peer("noise", :down)
    process = Command { limit: 1 }.start()
    wait(5s)

    set_peer("noise", :ok)
    expect process.wait_for_exit(2s) is none and process.wait_for_exit(1s) == 0
  })
}

type FailedTries = Int where 0 <= it <= 4
data Outage { tries: FailedTries, next_wait: Tens, rest: Tens }
type Outages = List<Outage> where it.size <= 6

fn is_about(time: MonotonicTime, due: MonotonicTime) -> Bool { due <= time < due + 1s }

// After each outage, a run has budget for one more query.
test "through any outages, each try goes just when the requests that arrived allow" (
  outages: Outages,
) {
  set_time_limit(120s)
  with_queries("1 count\n".repeat(10), () => {
    for index, outage in outages {
      if outage.tries > 0 {
        set_peer("noise", :down)
        pauses = 1s * (2.pow(outage.tries - 1) - 1)
        last_try = max(Clock.monotonic(), Peers.next_turn()) + pauses
        expect Command { tries: outage.tries }.run().exit_code == 4
        expect is_about(Clock.monotonic(), last_try)
      }

      set_peer("noise", :ok)
      due = max(Clock.monotonic(), Peers.next_turn())
      Peers.wait = 10s * outage.next_wait
      expect_run_to_keep_to_plan(Command { budget: index + 1 })
      expect Peers.arrivals.size == index + 1 and is_about(Peers.arrivals[index], due)
      wait(10s * outage.rest)
    }
  })
}

// ## A new ledger

test "a run with a mistyped ledger says that it's starting a new one, and goes on" {
  with_queries("70 b\n", () => {
    write_file(ledger_path, offline_server_line + request_lines(1, "a", 60, `"maybe_charged"`))
    command = Command { ..offline, ledger: "Book", budget: 69, limit: 10 }
    expect command.run() == CommandResult {
      exit_code: 1,
      stdout: report.header,
      stderr: new_ledger_in("Book")
        + "paced: stopped before query 1, which costs 70 with 69 remaining\n"
        + "paced: answered 0 of 1, and spent 0 of 69 micro-units\n",
    }
  })
}

test "just a run whose ledger has no entries says so, before it sends, with the folder as given" {
  with_queries("5 count\n", () => {
    folder = each("Book", "./Book/", "my books/é")
    older_line = request_lines(1, "count", 5, `"had_no_effect"`).lines()[0] + "\n"
    (file, contents, is_new) = each(
      ("elsewhere", "", true),
      ("{folder}/other", "", true),
      ("{folder}/ledger.jsonl", "", true),
      ("{folder}/ledger.jsonl", `{"server":"ht`, true),
      ("{folder}/ledger.jsonl", offline_server_line, false),
      ("{folder}/ledger.jsonl", older_line.replace("count", "sum x"), false),
    )
    write_file(file.replace("./Book/", "Book"), contents)
    set_peer("noise", :slow(5s))
    command = Command { ledger: folder, moved: true }
    process = command.start()
    expect process.wait_for_exit(1s) is none and Peers.arrivals.is_empty()
    expect process.stderr().count(new_ledger_in(folder)) == if is_new { 1 } else { 0 }

    expect process.wait_for_exit(1m) == 0
    expect not command.run().stderr.contains("new ledger")
  })
}

// ## CRs in the query file

test "a file with CRs alone is refused, even if it begins with a comment" {
  (file, line_number) =
    each(("5 a\r6 b", 1), ("# a\r5 a\r", 1), ("5 a\r\n# second table\r6 b\r7 c\r", 2))
  with_queries(file, () => {
    expect Command { plan: each(false, true) }.run() == CommandResult {
      exit_code: 2,
      stderr: "paced: line {line_number}: the line has a carriage return (CR) in the middle, and lines have to end in LF or CR LF\n",
    }

    expect Peers.arrivals.is_empty()
  })
}

test "a ledger that has had a query with a CR answered can be mended as README.md says" {
  with_queries("5 a\r6 b\n", () => {
    saved = offline_server_line + request_lines(1, `a\r6 b`, 5, `{"answered":"41.5"}`)
    write_file(ledger_path, saved)
    expect offline.run().exit_code == 2

    write_file("queries", "5 a 6 b\n")
    write_file(ledger_path, saved.replace(`\r`, " "))
    expect offline.run().stdout == report.header + "1,a 6 b,5,41.5,5\n"
  })
}
