// Tests of the real main with --reuse.
import tasks
import server/scenarios {
  CommandResult, Peers, read_file, set_peer, set_peer_deadline, wait, write_file,
}
import ./queries
import ./report
import ./runs/attempts { Budget, Finish, Trouble, response_for, run_until }
import ./runs/command { Command, offline }
import ./runs/ledger_file {
  ledger_path, mistaken_wait_ms, offline_server_line, remove_any_line_of_zeros, request_lines,
  saved_ledger,
}
import ./runs/output { no_ledger, number, plan_summary, plan_text }
import ./runs/plan_check { expect_run_to_keep_to_plan }
import ./runs/scene { NoisyServer, three_queries, with_queries }

with scenarios, Peers = NoisyServer {}

// The ledger has bought 41.5 for query 1, which is `5 count`, and then has the lines `later`.
fn write_ledger_with_count(later: Str) {
  first = request_lines(1, "count", 5, `{"answered":"41.5"}`)
  write_file(ledger_path, offline_server_line + first + later)
}

test "answers are reused during a wait and with no budget left, and later runs keep them" {
  with_queries("5 count\n20 sum x\n# second table\n5 count\n20 sum x\n", () => {
    write_ledger_with_count(request_lines(2, "sum x", 20, `{"answered":"900"}`, mistaken_wait_ms))
    expect Command { ..offline, budget: 25, reuse: true, plan: true }.run() == CommandResult {
      stdout: plan_text([
        "1,count,5,answered,no,5,20,",
        "2,sum x,20,answered,no,25,0,",
        "3,count,0,new,no,25,0,1",
        "4,sum x,0,new,no,25,0,2",
      ]),
      stderr: plan_summary("0 of 2", 0, 25),
    }

    bought = report.header + "1,count,5,41.5,5\n2,sum x,20,900,25\n"
    plain = Command { ..offline, budget: 25 }.run()
    expect plain.exit_code == 1 and plain.stdout == bought
    expect plain.stderr.contains("stopped before query 3")

    stdout = bought + "3,count,0,41.5,25\n4,sum x,0,900,25\n"
    summary = "paced: answered 4 of 4, and spent 25 of 25 micro-units\n"
    expect Command { ..offline, budget: 25, reuse: true }.run() == CommandResult {
      stdout,
      stderr: "paced: query 3 reuses the answer to query 1\n"
        + "paced: query 4 reuses the answer to query 2\n{summary}",
    }

    expect Command { ..offline, budget: 25, reuse: each(false, true) }.run()
      == CommandResult { stdout, stderr: summary }
    expect Command { ..offline, budget: 30, plan: true }.run() == CommandResult {
      stdout: plan_text([
        "1,count,5,answered,no,5,25,",
        "2,sum x,20,answered,no,25,5,",
        "3,count,0,answered,no,25,5,1",
        "4,sum x,0,answered,no,25,5,2",
      ]),
      stderr: plan_summary("0 of 0", 0, 25),
    }

    write_file("queries", "5 count\n20 sum x\n0 count\n20 sum x\n")
    expect Command { ..offline, budget: 25, reuse: true }.run() == CommandResult {
      exit_code: 2,
      stderr: "paced: query 3 was answered as count at a cost of 5, and has to stay that way\n",
    }
  })
}

test "the earliest answer is reused even if the budget is overspent, up to where the run stops" {
  with_queries("5 count\n5 count\n5 count\n7 count\n5 count\n", () => {
    write_ledger_with_count(request_lines(2, "count", 5, `{"answered":"38"}`))
    expect Command { ..offline, budget: 8, reuse: true }.run() == CommandResult {
      exit_code: 1,
      stdout: report.header + "1,count,5,41.5,5\n2,count,5,38,10\n3,count,0,41.5,10\n",
      stderr: "paced: query 3 reuses the answer to query 1\n"
        + "paced: stopped before query 4, which costs 7 with -2 remaining\n"
        + "paced: answered 3 of 5, and spent 10 of 8 micro-units\n",
    }
  })
}

test "a plan counts on answers that the same run would get, or would with budget enough" {
  with_queries("5 count\n5 count\n10 sum x\n5 count\n6 count\n10 sum x\n6 count\n", () => {
    expect Command { ..offline, budget: 15, reuse: true, plan: true }.run() == CommandResult {
      exit_code: 1,
      stdout: plan_text([
        "1,count,5,new,yes,5,10,",
        "2,count,0,new,no,5,10,1",
        "3,sum x,10,new,yes,15,0,",
        "4,count,0,new,no,15,0,1",
        "5,count,6,new,no,21,-6,1",
        "6,sum x,0,new,no,21,-6,3",
        "7,count,0,new,no,21,-6,1",
      ]),
      stderr: no_ledger + plan_summary("2 of 7", 60, 21),
    }
  })
}

const rows_with_reuse = report.header + "1,count,30,5.5,30\n2,count,0,5.5,30\n3,sum age,40,7.5,70\n"

test "a reused answer doesn't count toward the limit, in its own run or the next" {
  with_queries("30 count\n30 count\n", () => {
    if each(false, true) { expect Command { reuse: true }.run().exit_code == 0 }

    write_file("queries", three_queries)
    process = Command { reuse: true }.start()
    expect process.wait_for_exit(1s) == 0 and Peers.arrivals.size == 2 and Peers.total() == 70
    expect process.stdout() == rows_with_reuse
  })
}

test "a repeat that may have been charged reuses the answer, and its cost stays held" {
  with_queries("5 count\n5 count\n1 sum x\n", () => {
    request = request_lines(2, "count", 5, `"maybe_charged"`)
    write_ledger_with_count(each(request, "{request.lines()[0]}\n"))  // A kill cut the second off.
    expect Command { ..offline, budget: 10, reuse: true, plan: true }.run() == CommandResult {
      exit_code: 1,
      stdout: plan_text([
        "1,count,5,answered,no,5,0,",
        "2,count,0,new,no,5,0,1",
        "3,sum x,1,new,no,6,-1,",
        "2,count,5,dropped,no,,,",
      ]),
      stderr: plan_summary("0 of 2", 0, 11),
    }

    for reuse in [true, false] {
      run = Command { ..offline, budget: 10, reuse }.run()
      expect run.exit_code == 1
      expect run.stdout == report.header + "1,count,5,41.5,5\n2,count,0,41.5,5\n"
      expect run.stderr.contains("answered 2 of 3, and spent 5 of 10 micro-units, with 5 more held")
    }

    wait(10s)  // A request that was cut off has its time to arrive.
    planned = Command { ..offline, budget: 11, limit: 10, plan: true }.run()
    expect planned.exit_code == 0 and planned.stderr == plan_summary("1 of 1", 0, 11)
    expect planned.stdout == plan_text([
      "1,count,5,answered,no,5,1,",
      "2,count,0,answered,no,5,1,1",
      "3,sum x,1,new,yes,6,0,",
      "2,count,5,dropped,no,,,",
    ])
  })
}

test "another server's answer isn't reused" {
  with_queries("5 count\n5 count\n", () => {
    write_ledger_with_count("")
    saved = read_file(ledger_path)
    run = Command { reuse: true }.run()
    expect run.exit_code == 2 and run.stdout == "" and read_file(ledger_path) == saved
  })
}

test "two runs at once reuse an answer once" {
  with_queries(three_queries, () => {
    command = Command { reuse: true }
    runs = simulate(only: [], () => tasks.map_index(2, _ => command.run()))
    expect runs.any(run => run.exit_code == 0 and run.stdout == rows_with_reuse)
    expect runs.sum(run => run.stderr.count("reuses")) == 1 and Peers.arrivals.size == 2
  })
}

test "whatever fails, a repeat reuses its answer and is never sent" {
  set_time_limit(120s)
  with_queries(three_queries, () => {
    set_peer_deadline("noise", 10s)
    first = simulate(() => Command { reuse: true }.run())
    remove_any_line_of_zeros()

    // What was printed was saved, so it's there for a run that neither reuses nor sends.
    expect Command { budget: 0 }.run().stdout.contains("2,count,0,")
      or not first.stdout.contains("2,count,0,")
    remove_any_line_of_zeros()  // The simulation may cut the power after that run too.

    last = Command { reuse: true }.run()
    expect last.exit_code == 0 and last.stdout == rows_with_reuse
    expect Peers.total() == 70 and not Peers.keys.any(key => key.starts_with("2-"))
  })
}

table Line   | text: Str {
  count      | "20 count\n"
  dear_count | "35 count\n"
  free_count | "0 count\n"
  sum        | "20 sum age\n"
}

// The analyst adds a table's queries to the file, and runs it.
data Sitting { added: Lines, reuse: Bool, trouble: Trouble, finish: Finish }
type Lines = List<Line> where it.size <= 3
type Sittings = List<Sitting> where it.size <= 5

// The fake server itself checks the budget.
test "as a file grows, a reused answer is the server's earliest, and no charge is lost" (
  sittings: Sittings,
  budget: Budget,
  reuse: Bool,
) {
  set_time_limit(120s)
  with_queries("", () => {
    Peers.varies = true
    var file = "", printed = ""
    for sitting in sittings {
      file += sitting.added.map(line => line.text).join("")
      write_file("queries", file)
      set_peer("noise", response_for(sitting.trouble), optional: true)
      earlier = Peers.keys.size
      output = run_until(sitting.finish, Command { tries: 1, reuse: sitting.reuse })
      wait(10s)  // Whatever is still on its way arrives.

      expect output.starts_with(printed) or printed.starts_with(output)  // No answer changes.
      if output.size > printed.size { printed = output }
      for key in Peers.keys[earlier..] {
        index = number(key.cut('-').0) - 1
        expect not sitting.reuse or file.lines().find(file.lines()[index]) == index
      }
    }

    // The file ends with a repeat of each line.
    file += file
    write_file("queries", file)
    set_peer("noise", :ok, optional: true)
    expect_run_to_keep_to_plan(Command { budget, reuse })

    (accounts, queue, lines) = (saved_ledger(), queries.parse(file), file.lines())
    expect (report.header + report.rows(accounts, 0)).starts_with(printed)
    for index, answer in accounts.answers {
      bought =
        queue[if answer.source is none { index } else { lines.find(lines[index]) else never }]
      expect answer.value == "{bought.text.size}.5{bought.position}"
      expect Peers.charges.get(bought.key()) == bought.cost
    }

    expect accounts.spent <= Peers.total() <= accounts.spent + accounts.held_total() <= 100
    expect Peers.kept_to_limit()
  })
}
