// Tests of the real main on a ledger that's new, in use, unfinished or damaged.
import tasks
import server/scenarios { CommandResult, Peers, read_file, set_peer, wait, write_file }
import ./report
import ./runs/command { Command, offline, usual }
import ./runs/ledger_file {
  damaged_at, ledger_path, offline_server_line, remove_any_line_of_zeros, request_lines,
}
import ./runs/output { new_ledger_in }
import ./runs/scene { NoisyServer, all_rows, three_queries, with_queries }

with scenarios, Peers = NoisyServer {}

test "a run with a mistyped ledger says that it's starting a new one, and goes on" {
  with_queries("70 b\n", () => {
    write_file(ledger_path, offline_server_line + request_lines(1, "a", 60, `"maybe_charged"`))
    command = Command { ..offline, ledger: "Book", budget: 69, limit: 10 }
    expect command.run() == CommandResult {
      exit_code: 1,
      stdout: report.header,
      stderr: new_ledger_in("Book")
        + "paced: stopped before query 1, which costs 70 with 69 remaining\n"
        + "paced: answered 0 of 1, and spent 0 of 69 micro-units\n",
    }
  })
}

test "just a run whose ledger has no entries says so, before it sends, with the folder as given" {
  with_queries("5 count\n", () => {
    folder = each("Book", "./Book/", "my books/é")
    older_line = request_lines(1, "count", 5, `"had_no_effect"`).lines()[0] + "\n"
    (file, contents, is_new) = each(
      ("elsewhere", "", true),
      ("{folder}/other", "", true),
      ("{folder}/ledger.jsonl", "", true),
      ("{folder}/ledger.jsonl", `{"server":"ht`, true),
      ("{folder}/ledger.jsonl", offline_server_line, false),
      ("{folder}/ledger.jsonl", older_line.replace("count", "sum x"), false),
    )
    write_file(file.replace("./Book/", "Book"), contents)
    set_peer("noise", :slow(5s))
    command = Command { ledger: folder, moved: true }
    process = command.start()
    expect process.wait_for_exit(1s) is none and Peers.arrivals.is_empty()
    expect process.stderr().count(new_ledger_in(folder)) == if is_new { 1 } else { 0 }

    expect process.wait_for_exit(1m) == 0
    expect not command.run().stderr.contains("new ledger")
  })
}

test "of two runs at once, one does the work and the other is turned away" {
  with_queries(three_queries, () => {
    runs = simulate(only: [], () => tasks.map_index(2, _ => usual.run()))
    turned_away = CommandResult { exit_code: 2, stderr: "paced: another run is using the ledger\n" }
    expect runs.count(run => run.exit_code == 0 and run.stdout == all_rows) == 1
    expect runs.has(turned_away) and Peers.arrivals.size == 3 and Peers.kept_to_limit()
  })
}

const dropped_entry = "paced: dropped an unfinished entry from the end of the ledger\n"

test "a ledger that has turned to zeros, or whose LFs are CRs, is refused and left as it is" {
  with_queries("70 b\n", () => {
    spending = request_lines(1, "a", 60, `{"answered":"41.5"}`)
    (contents, line_number) = each(
      (offline_server_line + "\u{0}".repeat(spending.size), 2),
      ((offline_server_line + spending).replace("\n", "\r"), 1),
    )
    write_file(ledger_path, contents)
    expect Command { ..offline, plan: each(false, true) }.run() == damaged_at(line_number)
    expect read_file(ledger_path) == contents
  })
}

test "a run says when it drops an unfinished entry, even if it's then refused" {
  with_queries("60 a\r\r\n", () => {
    whole = offline_server_line + request_lines(1, "a", 60, `{"answered":"41.5"}`)
    unfinished = whole + `{"sent":{"position":2,"text":"`
    stdout = report.header + "1,a,60,41.5,60\n"
    summary = "paced: answered 1 of 1, and spent 60 of 100 micro-units\n"

    write_file(ledger_path, unfinished)
    expect offline.run() == CommandResult { stdout, stderr: dropped_entry + summary }
    expect read_file(ledger_path) == whole
    expect offline.run() == CommandResult { stdout, stderr: summary }

    write_file(ledger_path, unfinished)
    refused = usual.run()
    expect refused.exit_code == 2 and refused.stderr.starts_with(dropped_entry)
  })
}

test "a request that's followed by another, and not by its ending, is damage" {
  with_queries("5 a\n", () => {
    request = request_lines(1, "a", 5, `{"answered":"41.5"}`)
    write_file(ledger_path, offline_server_line + "{request.lines()[0]}\n{request}")
    expect offline.run() == damaged_at(3)
  })
}

test "an answer that lacks only its line end is dropped, and its cost is held" {
  with_queries(" 5\tsum \"pay\", net \r\n6 b\r\n", () => {
    requests = request_lines(1, `sum \"pay\", net`, 5, `{"answered":"-1.50e3"}`)
      + request_lines(2, "b", 6, `{"answered":"7"}`)
    write_file(ledger_path, offline_server_line + requests.trim_suffix("\n"))
    run = Command { ..offline, budget: 10 }.run()
    expect run.exit_code == 1
    expect run.stdout == report.header + `1,"sum ""pay"", net",5,-1.50e3,5` + "\n"
    expect run.stderr.contains("answered 1 of 2, and spent 5 of 10 micro-units, with 6 more held")
  })
}

test "once its damaged lines are removed, the same file rebuilds the ledger at no more cost" {
  with_queries(three_queries, () => {
    expect usual.run().stdout == all_rows
    saved = read_file(ledger_path) else panic("there's no ledger")
    kept = saved.lines()[..each(1, 2, 3)].join("\n") + "\n"
    write_file(ledger_path, kept + "\u{0}".repeat(saved.size - kept.size))
    remove_any_line_of_zeros()

    wait(60s)
    expect usual.run().stdout == all_rows
    expect Peers.total() == 100 and Peers.kept_to_limit()
  })
}
