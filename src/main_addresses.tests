// Tests of the real main that a ledger keeps to one server, unless it has moved.
import server/scenarios {
  Behavior, CommandResult, Peers, read_file, set_peer, set_peer_behavior, wait, write_file,
}
import ./report
import ./runs/attempts { Attempt, Peer }
import ./runs/command { Command, usual }
import ./runs/ledger_file { ledger_path, request_lines }
import ./runs/scene { NoisyServer, all_rows, three_queries, with_queries }

with scenarios, Peers = NoisyServer {}

test "a trial server's answers aren't printed as the real one's" {
  with_queries("30 count\n30 count\n", () => {
    expect Command { server: :peer("trial") }.run().exit_code == 0

    write_file("queries", three_queries)
    real = usual.run()
    expect real.exit_code == 2 and real.stdout == "" and Peers.arrivals.size == 2
  })
}

test "another server can't release a cost that's held" {
  with_queries("60 count\n", () => {
    set_peer("noise", :slow(15s))
    expect Command { tries: 1 }.run().exit_code == 4
    wait(10s)  // The server charges after the run has given up.

    refusal = Behavior { response: :status(400), body: `{"already_charged":false}` }
    set_peer_behavior("trial", refusal, optional: true)
    mistake = Command { server: :peer("trial") }.run()

    set_peer("noise", :ok)
    write_file("queries", "60 sum x\n")
    expect usual.run().exit_code == 1 and Peers.total() == 60
    expect mistake.exit_code == 2
  })
}

test "a held query ties the ledger to its server, even if it's free or a kill cut it off" {
  with_queries("0 count\n", () => {
    set_peer("noise", :slow(5s))
    usual.kill_after(1s)
    expect Command { server: :peer("trial") }.run().exit_code == 2
  })
}

test "with nothing answered or held any address is accepted, and the requests still count" {
  with_queries("30 sum nothing\n", () => {
    for _ in 0..2 {
      expect Command { server: :peer("trial") }.run().exit_code == 3
    }

    write_file("queries", "30 count\n")
    expect usual.run().exit_code == 0 and Peers.kept_to_limit()
    expect Command { server: :peer("trial") }.run().exit_code == 2
  })
}

const at_trial = Command { server: :url("http://localhost:9/trial"), limit: 10, tries: 1 }
const at_real = Command { ..at_trial, server: :url("http://localhost:9/real") }

const older_answer = CommandResult {
  stdout: report.header + "1,count,5,41.5,5\n",
  stderr: "paced: answered 1 of 1, and spent 5 of 100 micro-units\n",
}

test "an older ledger accepts any address once, and no key is saved or shown" {
  with_queries("5 count\n", () => {
    write_file(ledger_path, request_lines(1, "count", 5, `{"answered":"41.5"}`))
    expect Command { ..at_trial, server: :url("http://localhost:9/trial?key=abc") }.run()
      == older_answer
    saved = read_file(ledger_path) else panic("there's no ledger")
    expect not saved.contains("abc")

    elsewhere = Command { ..at_real, server: :url("http://localhost:9/real?key=abc") }
    expect elsewhere.run() == CommandResult {
      exit_code: 2,
      stderr: "paced: the ledger belongs to http://localhost:9/trial, so pass --moved only if http://localhost:9/real is the same server\n",
    }

    same = each("http://localhost:9/trial", "HTTP://LOCALHOST:9/trial/?key=abc")
    expect Command { ..at_trial, server: :url(same) }.run() == older_answer
    expect read_file(ledger_path) == saved
  })
}

test "after --moved the new address is needed, and saying it again does nothing" {
  with_queries("5 count\n", () => {
    write_file(ledger_path, request_lines(1, "count", 5, `{"answered":"41.5"}`))
    expect at_trial.run() == older_answer
    expect Command { ..at_real, moved: true }.run() == older_answer
    saved = read_file(ledger_path)

    back = at_trial.run()
    expect back.exit_code == 2 and back.stdout == "" and back.stderr.contains("/real")
    expect Command { ..at_real, moved: each(false, true) }.run() == older_answer
    expect read_file(ledger_path) == saved
  })
}

// Both peers lead to one fake server, which has the same keys at either address.
test "answers, holds, keys and the count of requests move with the server" {
  with_queries(three_queries, () => {
    expect Command { server: :peer("trial"), budget: 30 }.run().exit_code == 1
    set_peer("trial", :slow(5s))
    Command { server: :peer("trial") }.kill_after(1s)

    moved = Command { moved: true }.run()
    expect moved.exit_code == 0 and moved.stdout == all_rows
    expect moved.stderr.contains("query 2 had already been charged")
    expect Peers.arrivals.size == 4 and Peers.total() == 100 and Peers.kept_to_limit()
  })
}

test "a wait moves with the server" {
  with_queries("30 count\n", () => {
    write_file(ledger_path, request_lines(1, "count", 30, `"maybe_charged"`, wait_ms: 300_000))
    Command { server: :peer("trial") }.kill_after(100s)

    moved = Command { moved: true }.start()
    expect moved.wait_for_exit(199s) is none and Peers.arrivals.is_empty()
    expect moved.wait_for_exit(2s) == 0
  })
}

test "a run that exits 2 moves nothing" {
  with_queries("30 count\n", () => {
    expect usual.run().exit_code == 0
    saved = read_file(ledger_path)

    write_file("queries", each("5 sum age\n", "oops\n"))
    expect Command { server: :peer("trial"), moved: true }.run().exit_code == 2
    expect read_file(ledger_path) == saved
  })
}

type Visits = List<(Peer, Attempt)> where it.size <= 5

test "once a server has charged, no other gets a request or has its answers printed" (
  visits: Visits,
) {
  set_time_limit(120s)
  with_queries("", () => {
    for (peer, attempt) in visits {
      is_mistake = Peers.charged_at.any(name => name != peer.name)
      saved = read_file(ledger_path)
      arrivals = Peers.arrivals.size

      output = attempt.make(peer.name)
      wait(10s)  // Whatever is still on its way arrives.
      if is_mistake {
        expect output == "" and Peers.arrivals.size == arrivals
        expect read_file(ledger_path) == saved
      }
    }

    expect Peers.charged_at.size <= 1
  })
}
