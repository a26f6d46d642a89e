// These tests run the real main against a fake server, on a simulated machine.
import server/scenarios {
  Behavior, CommandResult, Peers, move_clock, peer_address, read_file, set_peer, set_peer_behavior,
  set_peer_deadline, wait, write_file,
}
import ./runs/attempts { Attempts, Finish, Peer, Tens, run_until }
import ./runs/command { Command, offline, offline_url, usual }
import ./runs/ledger_file {
  ledger_path, mistaken_wait_ms, offline_server_line, remove_any_line_of_zeros, request_lines,
  saved_ledger,
}
import ./runs/output { new_ledger_in, plan_summary, plan_text }
import ./runs/plan_check { expect_run_to_keep_to_plan }
import ./runs/scene { NoisyServer, all_rows, first_two_rows, three_queries, with_queries }

with scenarios, Peers = NoisyServer {}

test "each answer is printed beside its query, and a second run sends nothing" {
  with_queries(three_queries, () => {
    summary = "paced: answered 3 of 3, and spent 100 of 100 micro-units\n"
    expect usual.run().stdout == all_rows
    expect usual.run() == CommandResult { stdout: all_rows, stderr: summary }
    expect Peers.arrivals.size == 3 and Peers.total() == 100
  })
}

test "it stops before a query that the budget can't cover" {
  with_queries(three_queries, () => {
    expect Command { budget: 99 }.run() == CommandResult {
      exit_code: 1,
      stdout: first_two_rows,
      stderr: new_ledger_in("book")
        + "paced: stopped before query 3, which costs 40 with 39 remaining\n"
        + "paced: answered 2 of 3, and spent 60 of 99 micro-units\n",
    }

    expect Peers.arrivals.size == 2
  })
}

test "a query whose replies all come too late is charged once, and the next run gets its answer" {
  with_queries(three_queries, () => {
    set_peer("noise", :slow(15s))
    first = Command { tries: 2 }.run()
    expect first.exit_code == 4 and first.stdout == report.header
    expect first.stderr.contains("spent 0 of 100 micro-units, with 30 more held")

    set_peer("noise", :ok)
    second = usual.run()
    expect second.exit_code == 0 and second.stdout == all_rows and Peers.total() == 100
    expect second.stderr.contains("query 1 had already been charged")
  })
}

test "a refused query costs nothing, and can be corrected" {
  with_queries("30 count\n30 sum nothing\n", () => {
    expect usual.run() == CommandResult {
      exit_code: 3,
      stdout: report.header + "1,count,30,5.5,30\n",
      stderr: new_ledger_in("book")
        + "paced: query 2 was refused: \"HTTP 400: no such column\"\n"
        + "paced: answered 1 of 2, and spent 30 of 100 micro-units\n",
    }

    write_file("queries", three_queries)
    expect usual.run().stdout == all_rows
  })
}

test "a file in which an answered query has moved is refused" {
  with_queries("30 count\n", () => {
    expect usual.run().exit_code == 0
    write_file("queries", "5 sum age\n30 count\n")
    expect usual.run() == CommandResult {
      exit_code: 2,
      stderr: "paced: query 1 was sent as count at a cost of 30, and has to stay that way\n",
    }

    expect Peers.arrivals.size == 1
  })
}

test "nothing is sent if the file, the ledger or an option is wrong" {
  with_queries("5 count\n7\n", () => {
    expect usual.run()
      == CommandResult { exit_code: 2, stderr: "paced: line 2: the cost has no query after it\n" }

    write_file("queries", three_queries)
    for command in [
      Command { limit: 0 },
      Command { window: 0s },
      Command { budget: -1 },
      Command { server: :url("ftp://127.0.0.1:9") },
      Command { file: "missing" },
      Command { ledger: "queries" },
    ] {
      expect command.run().exit_code == 2
    }

    expect read_file("queries") == three_queries
    write_file(ledger_path, "oops\noops\n")
    expect usual.run()
      == CommandResult { exit_code: 2, stderr: "paced: the ledger is damaged at line 1\n" }
    expect Peers.arrivals.is_empty()
  })
}

test "spending stops when nobody is reading the answers" {
  with_queries(three_queries, () => {
    process = usual.start()
    process.close_output()
    expect process.wait_for_exit(5m) == 5 and Peers.arrivals.is_empty()
  })
}

// ## From one run to the next

test "a run counts the requests of the runs before it, and waits no longer than it has to" {
  with_queries(three_queries, () => {
    expect Command { budget: 60 }.run().exit_code == 1
    wait(20s)
    expect usual.run().stdout == all_rows
    expect 60s <= Peers.arrivals[2] - Peers.arrivals[0] < 61s
  })
}

test "a run can have a lower limit than the last" {
  with_queries(three_queries, () => {
    expect Command { budget: 60 }.run().exit_code == 1
    expect Command { limit: 1 }.run().stdout == all_rows
    expect 60s <= Peers.arrivals[2] - Peers.arrivals[1] < 61s
  })
}

test "a clock that's set back costs one window at most" {
  with_queries(three_queries, () => {
    expect Command { budget: 60 }.run().exit_code == 1
    move_clock(-24h)
    process = usual.start()
    expect process.wait_for_exit(59s) is none and process.wait_for_exit(2s) == 0
  })
}

test "starting again doesn't shorten a wait that the server asked for" {
  with_queries("30 count\n", () => {
    set_peer_behavior("noise", Behavior {
      response: :status(429),
      headers: [("retry-after", "300")],
    })

    usual.kill_after(100s)

    set_peer_behavior("noise", Behavior {})
    second = usual.start()
    expect second.wait_for_exit(199s) is none and Peers.arrivals.is_empty()
    expect second.wait_for_exit(2s) == 0 and second.stderr().contains("waiting")
  })
}

test "a request that a kill cut off is held against the budget, and counts toward the limit" {
  with_queries("60 count\n", () => {
    set_peer("noise", :slow(5s))
    usual.kill_after(1s)

    set_peer("noise", :ok)
    write_file("queries", "40 sum age\n1 sum pay\n")
    second = Command { limit: 1 }.run()
    expect second.exit_code == 1 and second.stdout == report.header + "1,sum age,40,7.5,40\n"
    expect Peers.total() == 100 and Peers.arrivals[1] - Peers.arrivals[0] >= 60s
  })
}

test "a request that reaches the server after its run has ended isn't crowded by the next run" {
  with_queries("30 count\n", () => {
    set_peer("noise", :late(9s))
    expect Command { limit: 1, tries: 1 }.run().exit_code == 4 and Peers.arrivals.is_empty()

    set_peer("noise", :ok)
    expect Command { limit: 1, tries: 1 }.run().exit_code == 0
    expect 60s <= Peers.arrivals[1] - Peers.arrivals[0] < 62s
  })
}

test "a request that a kill cut off is given a whole timeout, however often the run restarts" {
  with_queries("30 count\n", () => {
    set_peer("noise", :slow(9s))
    for _ in 0..each(1, 2) { Command { limit: 1 }.kill_after(1s) }

    set_peer("noise", :ok)
    expect Command { limit: 1 }.run().exit_code == 0
    expect Peers.arrivals.size == 2 and 60s <= Peers.arrivals[1] - Peers.arrivals[0] < 63s
  })
}

test "a request that a kill cut off keeps its own timeout if the next run has a shorter one" {
  with_queries("30 count\n", () => {
    set_peer("noise", :slow(45s))
    Command { limit: 1, timeout: 50s }.kill_after(1s)

    set_peer("noise", :ok)
    expect Command { limit: 1, timeout: 2s }.run().exit_code == 0
    expect Peers.arrivals.size == 2 and 60s <= Peers.arrivals[1] - Peers.arrivals[0] < 67s
  })
}

test "whatever fails, each query is charged once and the limit holds" {
  set_time_limit(120s)
  with_queries(three_queries + "1 sum pay\n", () => {
    set_peer_deadline("noise", 10s)
    _ = simulate(() => usual.run())
    remove_any_line_of_zeros()

    last = usual.run()
    expect last.exit_code == 1 and last.stdout == all_rows
    expect last.stderr.ends_with("answered 3 of 4, and spent 100 of 100 micro-units\n")
    expect Peers.charges.size == 3 and Peers.total() == 100 and Peers.kept_to_limit()
  })
}

test "a server that can't be reached costs nothing" {
  with_queries(three_queries, () => {
    set_peer("noise", :down)
    run = usual.run()
    expect run.exit_code == 4
    expect run.stderr.ends_with("answered 0 of 3, and spent 0 of 100 micro-units\n")
  })
}

// ## Forgetting a wait

fn ask_to_wait(response: scenarios.PeerResponse, seconds: Str) {
  set_peer_behavior("noise", Behavior { response, headers: [("retry-after", seconds)] })
}

test "a wait that's forgotten stays forgotten, and forgetting again does nothing" {
  with_queries("5 count\n", () => {
    write_file(ledger_path, request_lines(1, "count", 5, `"had_no_effect"`, mistaken_wait_ms))
    set_peer("noise", :down)
    for (path, forget_wait) in [("", true), ("/other", false), ("", true)] {
      url = peer_address("noise") + path
      run = Command { server: :url(url), limit: 10, tries: 1, forget_wait }.run()
      expect run.exit_code == 4 and run.stdout == report.header
    }

    expect read_file(ledger_path)?.count("forgot_waits") == 1
  })
}

test "a run with nothing to send forgets a wait too, however long" {
  with_queries("30 count\n", () => {
    ask_to_wait(:ok, each("1800000000", "99999999999999999999999"))
    expect usual.run().exit_code == 0
    expect Command { forget_wait: true }.run().exit_code == 0

    write_file("queries", "30 count\n30 count\n")
    expect usual.start().wait_for_exit(1s) == 0
  })
}

test "forgetting a wait that has passed does nothing" {
  with_queries("30 count\n", () => {
    ask_to_wait(:ok, "300")
    expect usual.run().exit_code == 0
    saved = read_file(ledger_path)

    wait(300s)
    expect Command { forget_wait: true }.run().exit_code == 0
    expect read_file(ledger_path) == saved
  })
}

test "a request whose wait is forgotten still counts toward the limit" {
  with_queries("30 count\n", () => {
    ask_to_wait(:status(429), "999999999")
    Command { limit: 1 }.kill_after(10s)

    set_peer_behavior("noise", Behavior {})
    second = Command { limit: 1, forget_wait: true }.start()
    expect second.wait_for_exit(49s) is none and Peers.arrivals.is_empty()
    expect second.wait_for_exit(2s) == 0
  })
}

test "a request whose wait is forgotten still gets its time to arrive" {
  with_queries("30 count\n", () => {
    ask_to_wait(:status(502), "999999999")
    expect Command { tries: 1, timeout: 30s }.run().exit_code == 4

    set_peer_behavior("noise", Behavior {})
    second = Command { forget_wait: true }.start()
    expect second.wait_for_exit(29s) is none and Peers.arrivals.is_empty()
    expect second.wait_for_exit(2s) == 0
  })
}

test "a wait that's asked of the run that forgets is kept, in that run and the next" {
  with_queries("30 count\n", () => {
    write_file(ledger_path, request_lines(1, "count", 30, `"had_no_effect"`, mistaken_wait_ms))
    ask_to_wait(:status(429), "300")
    Command { forget_wait: true }.kill_after(100s)

    set_peer_behavior("noise", Behavior {})
    second = usual.start()
    expect second.wait_for_exit(199s) is none and Peers.arrivals.is_empty()
    expect second.wait_for_exit(2s) == 0
  })
}

test "a cost stays held when the server moves and its wait is forgotten" {
  with_queries("60 sum x\n", () => {
    write_file(ledger_path, request_lines(1, "count", 60, `"maybe_charged"`, mistaken_wait_ms))
    run = Command { ..offline, limit: 10, moved: true, forget_wait: true }.run()
    expect run.exit_code == 1 and run.stdout == report.header
    expect run.stderr.contains("40 remaining")
  })
}

test "a run that exits 2 forgets nothing" {
  with_queries("30 count\n", () => {
    ask_to_wait(:ok, "300")
    expect usual.run().exit_code == 0
    saved = read_file(ledger_path)

    expect Command { server: :peer("trial"), forget_wait: true }.run().exit_code == 2
    write_file("queries", "5 sum age\n")
    expect Command { forget_wait: true }.run().exit_code == 2
    expect read_file(ledger_path) == saved
  })
}

// ## Many runs on one ledger

// The fake server itself checks the budget, and that no key changes its cost.
test "the rules hold through edits, kills and power cuts" (attempts: Attempts) {
  set_time_limit(120s)
  with_queries("", () => {
    var printed = ""
    for attempt in attempts {
      output = attempt.make()
      expect output.starts_with(printed) or printed.starts_with(output)  // No answer changes.
      if output.size > printed.size { printed = output }
    }

    wait(10s)  // Whatever is still on its way arrives.
    accounts = saved_ledger()
    expect Peers.kept_to_limit()
    expect (report.header + report.rows(accounts, 0)).starts_with(printed)
    expect accounts.answers.all(
      answer => Peers.charges.get(answer.query.key()) == answer.query.cost
    )
    expect accounts.spent <= Peers.total() <= accounts.spent + accounts.held_total() <= 100
  })
}

data Choice { peer: Peer, moved: Bool, forget_wait: Bool, wait: Tens, length: Tens }
type Choices = List<Choice> where it.size <= 6

// The fake server itself checks that nothing comes during a wait.
test "each mix of addresses and options is refused, waits or sends as it should" (
  choices: Choices,
) {
  set_time_limit(120s)
  with_queries("1 count\n".repeat(100), () => {
    var owner: Peer? = none
    for choice in choices {
      is_refused = owner is some(peer) and peer != choice.peer and not choice.moved
      if not is_refused {
        owner = choice.peer
        if choice.forget_wait { Peers.paused_until = MonotonicTime.distant_past() }
      }

      Peers.wait = 10s * choice.wait
      arrivals = Peers.arrivals.size
      process = Command {
        server: :peer(choice.peer.name),
        moved: choice.moved,
        forget_wait: choice.forget_wait,
      }.start()

      // With the odd second, no kill comes between a reply and its entry, where a wait can be lost.
      exit_code = process.wait_for_exit(10s * choice.length + 1s)
      process.signal(:kill)
      _ = process.wait_for_exit(1s)

      if is_refused {
        expect exit_code == 2 and process.stdout() == "" and Peers.arrivals.size == arrivals
      } else {
        expect exit_code is none and Peers.next_turn() > Clock.monotonic()
        expect process.stdout().lines().size == 1 + Peers.arrivals.size
      }
    }

    accounts = saved_ledger()
    expect Peers.kept_to_limit() and accounts.spent == Peers.total() and accounts.held.is_empty()
  })
}

type TimeoutSeconds = Int where 2 <= it <= 50
data SlowRun { timeout: TimeoutSeconds, fails_at_once: Bool, finish: Finish }
type SlowRuns = List<SlowRun> where it.size <= 4

test "the limit holds for any requests that arrive within their own timeouts" (runs: SlowRuns) {
  set_time_limit(120s)
  with_queries(three_queries, () => {
    for run in runs {
      delay = 1s * (run.timeout - 1)
      set_peer("noise", if run.fails_at_once { :late(delay) } else { :slow(delay) }, optional: true)
      _ = run_until(run.finish, Command { limit: 1, tries: 1, timeout: 1s * run.timeout })
    }

    wait(50s)  // Whatever is still on its way arrives.
    times = Peers.arrivals.sorted()
    for index in 1..times.size { expect times[index] - times[index - 1] >= 60s }
  })
}

// ## Tries that send nothing

test "refused connections don't use up the limit, of a later run or of a plan" {
  with_queries("5 count\n", () => {
    corrected = Command { limit: 5, window: 24h }
    expect Command { ..corrected, server: :url(offline_url) }.run().exit_code == 4

    expect Command { ..corrected, plan: true }.run().stderr == plan_summary("1 of 1", 0, 5)
    expect corrected.start().wait_for_exit(1s) == 0
  })
}

test "a refused connection uses up a try and its pause, and an older ledger's tries still count" {
  with_queries("5 a\n6 b\n", () => {
    write_file(ledger_path, offline_server_line + request_lines(1, "a", 5, `"had_no_effect"`))
    command = Command { ..offline, limit: 2, window: 24h, tries: 3 }
    process = command.start()
    expect process.wait_for_exit(3s) is none and process.wait_for_exit(400ms) == 4
    expect process.stdout() == report.header and process.stderr().contains("answered 0 of 2")

    expect Command { ..command, budget: 10, plan: true }.run() == CommandResult {
      exit_code: 1,
      stdout: plan_text(["1,a,5,new,yes,5,5,", "2,b,6,new,no,11,-1,"]),
      stderr: plan_summary("1 of 2", 0, 11),
    }

    expect Command { ..command, budget: 11, plan: true }.run() == CommandResult {
      stdout: plan_text(["1,a,5,new,yes,5,6,", "2,b,6,new,yes,11,0,"]),
      stderr: plan_summary("2 of 2", 86_397, 11),
    }
  })
}

test "a run sends at its next try once an outage is over" {
  with_queries("5 count\n", () => {
    set_peer("noise", :down)
    process = Command { limit: 1 }.start()
    wait(5s)

    set_peer("noise", :ok)
    expect process.wait_for_exit(2s) is none and process.wait_for_exit(1s) == 0
  })
}

type FailedTries = Int where 0 <= it <= 4
data Outage { tries: FailedTries, next_wait: Tens, rest: Tens }
type Outages = List<Outage> where it.size <= 6

fn is_about(time: MonotonicTime, due: MonotonicTime) -> Bool { due <= time < due + 1s }

// After each outage, a run has budget for one more query.
test "through any outages, each try goes just when the requests that arrived allow" (
  outages: Outages,
) {
  set_time_limit(120s)
  with_queries("1 count\n".repeat(10), () => {
    for index, outage in outages {
      if outage.tries > 0 {
        set_peer("noise", :down)
        pauses = 1s * (2.pow(outage.tries - 1) - 1)
        last_try = max(Clock.monotonic(), Peers.next_turn()) + pauses
        expect Command { tries: outage.tries }.run().exit_code == 4
        expect is_about(Clock.monotonic(), last_try)
      }

      set_peer("noise", :ok)
      due = max(Clock.monotonic(), Peers.next_turn())
      Peers.wait = 10s * outage.next_wait
      expect_run_to_keep_to_plan(Command { budget: index + 1 })
      expect Peers.arrivals.size == index + 1 and is_about(Peers.arrivals[index], due)
      wait(10s * outage.rest)
    }
  })
}

// ## CRs in the query file

test "a file with CRs alone is refused, even if it begins with a comment" {
  (file, line_number) =
    each(("5 a\r6 b", 1), ("# a\r5 a\r", 1), ("5 a\r\n# second table\r6 b\r7 c\r", 2))
  with_queries(file, () => {
    expect Command { plan: each(false, true) }.run() == CommandResult {
      exit_code: 2,
      stderr: "paced: line {line_number}: the line has a carriage return (CR) in the middle, and lines have to end in LF or CR LF\n",
    }

    expect Peers.arrivals.is_empty()
  })
}

test "a ledger that has had a query with a CR answered can be mended as README.md says" {
  with_queries("5 a\r6 b\n", () => {
    saved = offline_server_line + request_lines(1, `a\r6 b`, 5, `{"answered":"41.5"}`)
    write_file(ledger_path, saved)
    expect offline.run().exit_code == 2

    write_file("queries", "5 a 6 b\n")
    write_file(ledger_path, saved.replace(`\r`, " "))
    expect offline.run().stdout == report.header + "1,a 6 b,5,41.5,5\n"
  })
}
