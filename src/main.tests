// These tests run the real main against a fake server, on a simulated machine. So do those in the
// files main_*.tests, which each have one subject. The helpers that they share are in runs/.
import server/scenarios {
  CommandResult, Peers, read_file, set_peer, set_peer_deadline, wait, write_file,
}
import ./runs/attempts { Attempts }
import ./runs/command { Command, offline, usual }
import ./runs/ledger_file {
  ledger_path, offline_server_line, remove_any_line_of_zeros, request_lines, saved_ledger,
}
import ./runs/output { new_ledger_in }
import ./runs/scene { NoisyServer, all_rows, first_two_rows, three_queries, with_queries }

with scenarios, Peers = NoisyServer {}

test "each answer is printed beside its query, and a second run sends nothing" {
  with_queries(three_queries, () => {
    summary = "paced: answered 3 of 3, and spent 100 of 100 micro-units\n"
    expect usual.run().stdout == all_rows
    expect usual.run() == CommandResult { stdout: all_rows, stderr: summary }
    expect Peers.arrivals.size == 3 and Peers.total() == 100
  })
}

test "it stops before a query that the budget can't cover" {
  with_queries(three_queries, () => {
    expect Command { budget: 99 }.run() == CommandResult {
      exit_code: 1,
      stdout: first_two_rows,
      stderr: new_ledger_in("book")
        + "paced: stopped before query 3, which costs 40 with 39 remaining\n"
        + "paced: answered 2 of 3, and spent 60 of 99 micro-units\n",
    }

    expect Peers.arrivals.size == 2
  })
}

test "a refused query costs nothing, and can be corrected" {
  with_queries("30 count\n30 sum nothing\n", () => {
    expect usual.run() == CommandResult {
      exit_code: 3,
      stdout: report.header + "1,count,30,5.5,30\n",
      stderr: new_ledger_in("book")
        + "paced: query 2 was refused: \"HTTP 400: no such column\"\n"
        + "paced: answered 1 of 2, and spent 30 of 100 micro-units\n",
    }

    write_file("queries", three_queries)
    expect usual.run().stdout == all_rows
  })
}

// ## The query file and the options

test "a file in which an answered query has moved is refused" {
  with_queries("30 count\n", () => {
    expect usual.run().exit_code == 0
    write_file("queries", "5 sum age\n30 count\n")
    expect usual.run() == CommandResult {
      exit_code: 2,
      stderr: "paced: query 1 was sent as count at a cost of 30, and has to stay that way\n",
    }

    expect Peers.arrivals.size == 1
  })
}

test "a file in which a held query has moved down is refused" {
  with_queries("7 b\n60 a\n", () => {
    write_file(ledger_path, offline_server_line + request_lines(1, "a", 60, `"maybe_charged"`))
    expect offline.run() == CommandResult {
      exit_code: 2,
      stderr: "paced: query 1 was sent as a at a cost of 60, and has to stay that way\n",
    }
  })
}

test "a bad line's number counts comments and blank lines" {
  with_queries("\u{feff}# ages\n5 count\n\n0.25 sum age\n", () => {
    expect offline.run() == CommandResult {
      exit_code: 2,
      stderr: "paced: line 4: the line has to begin with a cost in whole micro-units, such as 250000\n",
    }
  })
}

test "nothing is sent if the file, the ledger or an option is wrong" {
  with_queries("5 count\n7\n", () => {
    expect usual.run()
      == CommandResult { exit_code: 2, stderr: "paced: line 2: the cost has no query after it\n" }

    write_file("queries", three_queries)
    for command in [
      Command { limit: 0 },
      Command { window: 0s },
      Command { budget: -1 },
      Command { server: :url("ftp://127.0.0.1:9") },
      Command { file: "missing" },
      Command { ledger: "queries" },
    ] {
      expect command.run().exit_code == 2
    }

    expect read_file("queries") == three_queries
    write_file(ledger_path, "oops\noops\n")
    expect usual.run()
      == CommandResult { exit_code: 2, stderr: "paced: the ledger is damaged at line 1\n" }
    expect Peers.arrivals.is_empty()
  })
}

test "a file with CRs alone is refused, even if it begins with a comment" {
  (file, line_number) =
    each(("5 a\r6 b", 1), ("# a\r5 a\r", 1), ("5 a\r\n# second table\r6 b\r7 c\r", 2))
  with_queries(file, () => {
    expect Command { plan: each(false, true) }.run() == CommandResult {
      exit_code: 2,
      stderr: "paced: line {line_number}: the line has a carriage return (CR) in the middle, and lines have to end in LF or CR LF\n",
    }

    expect Peers.arrivals.is_empty()
  })
}

test "a ledger that has had a query with a CR answered can be mended as README.md says" {
  with_queries("5 a\r6 b\n", () => {
    saved = offline_server_line + request_lines(1, `a\r6 b`, 5, `{"answered":"41.5"}`)
    write_file(ledger_path, saved)
    expect offline.run().exit_code == 2

    write_file("queries", "5 a 6 b\n")
    write_file(ledger_path, saved.replace(`\r`, " "))
    expect offline.run().stdout == report.header + "1,a 6 b,5,41.5,5\n"
  })
}

// ## When things fail

test "a query whose replies all come too late is charged once, and the next run gets its answer" {
  with_queries(three_queries, () => {
    set_peer("noise", :slow(15s))
    first = Command { tries: 2 }.run()
    expect first.exit_code == 4 and first.stdout == report.header
    expect first.stderr.contains("spent 0 of 100 micro-units, with 30 more held")

    set_peer("noise", :ok)
    second = usual.run()
    expect second.exit_code == 0 and second.stdout == all_rows and Peers.total() == 100
    expect second.stderr.contains("query 1 had already been charged")
  })
}

test "a server that can't be reached costs nothing" {
  with_queries(three_queries, () => {
    set_peer("noise", :down)
    run = usual.run()
    expect run.exit_code == 4
    expect run.stderr.ends_with("answered 0 of 3, and spent 0 of 100 micro-units\n")
  })
}

test "spending stops when nobody is reading the answers" {
  with_queries(three_queries, () => {
    process = usual.start()
    process.close_output()
    expect process.wait_for_exit(5m) == 5 and Peers.arrivals.is_empty()
  })
}

test "whatever fails, each query is charged once and the limit holds" {
  set_time_limit(120s)
  with_queries(three_queries + "1 sum pay\n", () => {
    set_peer_deadline("noise", 10s)
    _ = simulate(() => usual.run())
    remove_any_line_of_zeros()

    last = usual.run()
    expect last.exit_code == 1 and last.stdout == all_rows
    expect last.stderr.ends_with("answered 3 of 4, and spent 100 of 100 micro-units\n")
    expect Peers.charges.size == 3 and Peers.total() == 100 and Peers.kept_to_limit()
  })
}

// The fake server itself checks the budget, and that no key changes its cost.
test "the rules hold through edits, kills and power cuts" (attempts: Attempts) {
  set_time_limit(120s)
  with_queries("", () => {
    var printed = ""
    for attempt in attempts {
      output = attempt.make()
      expect output.starts_with(printed) or printed.starts_with(output)  // No answer changes.
      if output.size > printed.size { printed = output }
    }

    wait(10s)  // Whatever is still on its way arrives.
    accounts = saved_ledger()
    expect Peers.kept_to_limit()
    expect (report.header + report.rows(accounts, 0)).starts_with(printed)
    expect accounts.answers.all(
      answer => Peers.charges.get(answer.query.key()) == answer.query.cost
    )
    expect accounts.spent <= Peers.total() <= accounts.spent + accounts.held_total() <= 100
  })
}
