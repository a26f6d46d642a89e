// Tests of the real main with --plan.
import file_details
import tasks
import server/scenarios {
  CommandResult, Peers, main_host, move_clock, read_file, set_peer, wait, write_file,
}
import ./runs/attempts { Attempts, Budget, Peer, QueryFile }
import ./runs/command { Command, offline, offline_url, usual }
import ./runs/ledger_file { ledger_path, offline_server_line, request_lines }
import ./runs/output { no_ledger, plan_summary, plan_text, rows_of_plan }
import ./runs/plan_check { disk_changes, expect_run_to_keep_to_plan }
import ./runs/scene { NoisyServer, all_rows, three_queries, with_queries }

with scenarios, Peers = NoisyServer {}

const plan_at_real = Command { server: :url("{offline_url}/real"), plan: true }

test "a plan for a first run shows repeats and where the budget runs out, and makes no ledger" {
  north = `sum income where region = "north"`
  with_queries("# income\n30 {north}\n10 count\n\n30 {north}\n25 Count\n0 count\n", () => {
    changes = disk_changes()
    expect Command { ..plan_at_real, budget: 94 }.run() == CommandResult {
      exit_code: 1,
      stdout: plan_text([
        `1,"sum income where region = ""north""",30,new,yes,30,64,`,
        "2,count,10,new,yes,40,54,",
        `3,"sum income where region = ""north""",30,new,yes,70,24,1`,
        "4,Count,25,new,no,95,-1,",
        "5,count,0,new,no,95,-1,2",
      ]),
      stderr: no_ledger + plan_summary("3 of 5", 60, 95),
    }

    expect Command { ..plan_at_real, budget: 95 }.run() == CommandResult {
      stdout: plan_text([
        `1,"sum income where region = ""north""",30,new,yes,30,65,`,
        "2,count,10,new,yes,40,55,",
        `3,"sum income where region = ""north""",30,new,yes,70,25,1`,
        "4,Count,25,new,yes,95,0,",
        "5,count,0,new,yes,95,0,2",
      ]),
      stderr: no_ledger + plan_summary("5 of 5", 120, 95),
    }

    expect disk_changes() == changes
  })
}

const used_ledger = [
  `{"server":"http://127.0.0.1:9/real"}`,
  `{"sent":{"position":1,"text":"sum x","cost":30,"timeout_ms":500}}`,
  `{"ended":{"outcome":"maybe_charged","at":"2027-01-01T10:00:00Z","grace_ms":0,"wait_ms":0}}`,
  `{"sent":{"position":1,"text":"count","cost":5,"timeout_ms":500}}`,
  `{"ended":{"outcome":{"answered":"41.5"},"at":"2027-01-01T10:00:00Z","grace_ms":0,"wait_ms":0}}`,
  `{"sent":{"position":2,"text":"sum y","cost":20,"timeout_ms":500}}`,
  `{"ended":{"outcome":"maybe_charged","at":"2099-01-01T10:00:00Z","grace_ms":0,"wait_ms":90000}}`,
]

fn with_used_ledger(scene: fn()) {
  with_queries("5 count\n20 sum y\n10 sum x\n7 count\n", () => {
    move_clock(Moment.from_seconds(1_800_000_000) - Clock.now())  // This is 15 January 2027.
    write_file(ledger_path, used_ledger.join("\n") + "\n")
    scene()
  })
}

test "a plan shows what's answered, held and dropped, and saves no address and forgets no wait" {
  with_used_ledger(() => {
    changes = disk_changes()
    stdout = plan_text([
      "1,count,5,answered,no,5,37,",
      "2,sum y,20,held,yes,25,17,",
      "3,sum x,10,new,yes,35,7,1",
      "4,count,7,new,yes,42,0,1",
      "1,sum x,30,dropped,no,,,",
    ])
    at_new = Command { ..plan_at_real, server: :url("{offline_url}/new"), budget: 72 }
    expect Command { ..at_new, moved: true, forget_wait: true }.run()
      == CommandResult { stdout, stderr: plan_summary("3 of 3", 60, 72) }
    expect Command { ..plan_at_real, budget: 72 }.run()
      == CommandResult { stdout, stderr: plan_summary("3 of 3", 150, 72) }

    refused = at_new.run()
    expect refused.exit_code == 2 and refused.stdout == "" and refused.stderr.contains("--moved")
    expect disk_changes() == changes
  })
}

test "a plan counts a dropped query against the budget" {
  with_used_ledger(() => {
    expect Command { ..plan_at_real, budget: 65 }.run() == CommandResult {
      exit_code: 1,
      stdout: plan_text([
        "1,count,5,answered,no,5,30,",
        "2,sum y,20,held,yes,25,10,",
        "3,sum x,10,new,yes,35,0,1",
        "4,count,7,new,no,42,-7,1",
        "1,sum x,30,dropped,no,,,",
      ]),
      stderr: plan_summary("2 of 3", 90, 72),
    }

    expect Command { ..plan_at_real, budget: 54 }.run() == CommandResult {
      exit_code: 1,
      stdout: plan_text([
        "1,count,5,answered,no,5,19,",
        "2,sum y,20,held,no,25,-1,",
        "3,sum x,10,new,no,35,-11,1",
        "4,count,7,new,no,42,-18,1",
        "1,sum x,30,dropped,no,,,",
      ]),
      stderr: plan_summary("0 of 3", 0, 72),
    }
  })
}

test "a plan gives a request that was cut off its own timeout, and then a window" {
  with_queries("5 count\n6 b\n", () => {
    cut_off = `{"sent":{"position":1,"text":"count","cost":5,"timeout_ms":30000}}`
    write_file(ledger_path, offline_server_line + "{cut_off}\n")
    expect Command { ..offline, timeout: 2s, plan: true }.run() == CommandResult {
      stdout: plan_text(["1,count,5,held,yes,5,95,", "2,b,6,new,yes,11,89,"]),
      stderr: plan_summary("2 of 2", 150, 11),
    }
  })
}

test "a plan leaves out a hold that was released, and a try that sent nothing" {
  with_queries("40 b\n", () => {
    (past, future) = (Clock.now() - 24h, Clock.now() + 24h)
    requests = request_lines(1, "c", 30, `"maybe_charged"`, at: past)
      + request_lines(1, "c", 30, `"never_charged"`, at: past)
      + request_lines(1, "a", 60, `"maybe_charged"`, at: past)
      + request_lines(1, "a", 60, `"not_sent"`, at: future)
    write_file(ledger_path, offline_server_line + requests)
    expect Command { ..offline, plan: true }.run() == CommandResult {
      stdout: plan_text(["1,b,40,new,yes,40,0,", "1,a,60,dropped,no,,,"]),
      stderr: plan_summary("1 of 1", 0, 100),
    }
  })
}

test "a plan's figures are exact, however large" {
  most = Int.max_value()
  with_queries("{most} a\n0 b\n{most} c\n", () => {
    expect Command { ..plan_at_real, budget: most, limit: 1, window: 8784h }.run()
      == CommandResult {
        exit_code: 1,
        stdout: plan_text([
          "1,a,{most},new,yes,{most},0,",
          "2,b,0,new,yes,{most},0,",
          "3,c,{most},new,no,18446744073709551614,-{most},",
        ]),
        stderr: no_ledger + plan_summary("2 of 3", 31_622_400, i128(most) * 2),
      }
  })
}

test "a plan with nothing left to send exits 0, even if the budget is overspent" {
  with_queries("30 count\n", () => {
    expect usual.run().exit_code == 0
    expect Command { budget: 20, plan: true }.run() == CommandResult {
      stdout: plan_text(["1,count,30,answered,no,30,-10,"]),
      stderr: plan_summary("0 of 0", 0, 30),
    }
  })
}

test "a plan that can't print exits 5" {
  with_queries(three_queries, () => {
    process = Command { plan: true }.start()
    process.close_output()
    expect process.wait_for_exit(1s) == 5 and process.stderr().contains("can't print the plan")
    expect process.stderr().ends_with(plan_summary("3 of 3", 60, 100))
  })
}

fn expect_same_refusal(command: Command) {
  planned = Command { ..command, plan: true }.run()
  expect planned.exit_code == 2 and planned.stdout == "" and planned == command.run()
}

test "a plan refuses what a run refuses, in the same words" {
  with_queries("30 count\n", () => {
    expect usual.run().exit_code == 0
    write_file("bad_line", "7\n")
    write_file("edited", "5 sum age\n")
    write_file("damaged/ledger.jsonl", "oops\noops\n")
    write_file("nested/ledger.jsonl/file", "")
    write_file("piped/file", "")
    main_host().run_function(() => {
      {
        file_details.make_symlink("gone", "broken")
        file_details.make_pipe("piped/ledger.jsonl", 0o600)
      } catch e {
        panic("{e}")
      }
    })

    // With a bad ledger as well, the first mistake has to be the same one.
    for ledger in ["book", "damaged"] {
      for command in [
        Command { ledger, limit: 0 },
        Command { ledger, server: :url("ftp://127.0.0.1:9") },
        Command { ledger, server: :peer("trial") },
        Command { ledger, file: "missing" },
        Command { ledger, file: "bad_line" },
        Command { ledger, file: "edited" },
      ] {
        expect_same_refusal(command)
      }
    }

    for ledger in ["damaged", "edited", "edited/book", "nested", "piped", "broken"] {
      expect_same_refusal(Command { ledger })
    }
  })
}

test "a read-only ledger will do for a plan, and its unfinished entry stays" {
  with_used_ledger(() => {
    whole = Command { ..plan_at_real, budget: 72 }.run()
    unfinished = used_ledger.join("\n") + "\n" + `{"sent":{"posi`
    write_file(ledger_path, unfinished)
    main_host().run_function(() => {
      {
        file_details.chmod(ledger_path, 0o444)
        file_details.chmod("book", 0o555)
      } catch e {
        panic("{e}")
      }
    })

    expect Command { ..plan_at_real, budget: 72 }.run() == whole
      and read_file(ledger_path) == unfinished
    expect Command { ..plan_at_real, plan: false }.run().stderr.contains("access is denied")
  })
}

test "a plan shows how far a run has got, and doesn't wait for it" {
  with_queries(three_queries, () => {
    set_peer("noise", :slow(5s))
    running = usual.start()
    wait(7s)

    planning = Command { plan: true }.start()
    expect planning.wait_for_exit(100ms) == 0
    expect rows_of_plan(planning.stdout()).map(row => row.state) == ["answered", "held", "new"]
    expect not planning.stdout().contains("dropped")
    expect running.wait_for_exit(2m) == 0 and running.stdout() == all_rows
  })
}

test "plans that start at the same time as a run don't get in its way" {
  with_queries(three_queries, () => {
    commands = [Command { plan: true }, usual, Command { plan: true }]
    runs = simulate(only: [], () => tasks.map(commands, command => command.run()))
    expect runs.all(run => run.exit_code == 0) and runs[1].stdout == all_rows
    expect Peers.arrivals.size == 3
  })
}

type Limit = Int where 1 <= it <= 3
data NextRun { budget: Budget, limit: Limit, peer: Peer, moved: Bool, forget_wait: Bool }

test "after any earlier runs, a run does what its plan says, when it says" (
  attempts: Attempts,
  file: QueryFile,
  next: NextRun,
) {
  set_time_limit(120s)
  with_queries("", () => {
    for attempt in attempts { _ = attempt.make() }
    wait(10s)  // Whatever is still on its way arrives.

    // The server has to answer every request, so the query that it refuses is corrected.
    write_file("queries", file.text.replace("nothing", "pay") + "0 count\n5 sum pay\n")
    set_peer("noise", :ok, optional: true)
    expect_run_to_keep_to_plan(Command {
      server: :peer(next.peer.name),
      budget: next.budget,
      limit: next.limit,
      moved: next.moved,
      forget_wait: next.forget_wait,
    })
  })
}
