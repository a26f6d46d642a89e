// Tests of the real main that a wait lasts from run to run, unless it's forgotten.
import server/scenarios {
  Behavior, Peers, peer_address, read_file, set_peer, set_peer_behavior, wait, write_file,
}
import ./report
import ./runs/attempts { Peer, Tens }
import ./runs/command { Command, offline, usual }
import ./runs/ledger_file { ledger_path, mistaken_wait_ms, request_lines, saved_ledger }
import ./runs/scene { NoisyServer, with_queries }

with scenarios, Peers = NoisyServer {}

fn ask_to_wait(response: scenarios.PeerResponse, seconds: Str) {
  set_peer_behavior("noise", Behavior { response, headers: [("retry-after", seconds)] })
}

test "starting again doesn't shorten a wait that the server asked for" {
  with_queries("30 count\n", () => {
    ask_to_wait(:status(429), "300")
    usual.kill_after(100s)

    set_peer_behavior("noise", Behavior {})
    second = usual.start()
    expect second.wait_for_exit(199s) is none and Peers.arrivals.is_empty()
    expect second.wait_for_exit(2s) == 0 and second.stderr().contains("waiting")
  })
}

// ## Forgetting a wait

test "a wait that's forgotten stays forgotten, and forgetting again does nothing" {
  with_queries("5 count\n", () => {
    write_file(ledger_path, request_lines(1, "count", 5, `"had_no_effect"`, mistaken_wait_ms))
    set_peer("noise", :down)
    for (path, forget_wait) in [("", true), ("/other", false), ("", true)] {
      url = peer_address("noise") + path
      run = Command { server: :url(url), limit: 10, tries: 1, forget_wait }.run()
      expect run.exit_code == 4 and run.stdout == report.header
    }

    expect read_file(ledger_path)?.count("forgot_waits") == 1
  })
}

test "a run with nothing to send forgets a wait too, however long" {
  with_queries("30 count\n", () => {
    ask_to_wait(:ok, each("1800000000", "99999999999999999999999"))
    expect usual.run().exit_code == 0
    expect Command { forget_wait: true }.run().exit_code == 0

    write_file("queries", "30 count\n30 count\n")
    expect usual.start().wait_for_exit(1s) == 0
  })
}

test "forgetting a wait that has passed does nothing" {
  with_queries("30 count\n", () => {
    ask_to_wait(:ok, "300")
    expect usual.run().exit_code == 0
    saved = read_file(ledger_path)

    wait(300s)
    expect Command { forget_wait: true }.run().exit_code == 0
    expect read_file(ledger_path) == saved
  })
}

test "a request whose wait is forgotten still counts toward the limit" {
  with_queries("30 count\n", () => {
    ask_to_wait(:status(429), "999999999")
    Command { limit: 1 }.kill_after(10s)

    set_peer_behavior("noise", Behavior {})
    second = Command { limit: 1, forget_wait: true }.start()
    expect second.wait_for_exit(49s) is none and Peers.arrivals.is_empty()
    expect second.wait_for_exit(2s) == 0
  })
}

test "a request whose wait is forgotten still gets its time to arrive" {
  with_queries("30 count\n", () => {
    ask_to_wait(:status(502), "999999999")
    expect Command { tries: 1, timeout: 30s }.run().exit_code == 4

    set_peer_behavior("noise", Behavior {})
    second = Command { forget_wait: true }.start()
    expect second.wait_for_exit(29s) is none and Peers.arrivals.is_empty()
    expect second.wait_for_exit(2s) == 0
  })
}

test "a wait that's asked of the run that forgets is kept, in that run and the next" {
  with_queries("30 count\n", () => {
    write_file(ledger_path, request_lines(1, "count", 30, `"had_no_effect"`, mistaken_wait_ms))
    ask_to_wait(:status(429), "300")
    Command { forget_wait: true }.kill_after(100s)

    set_peer_behavior("noise", Behavior {})
    second = usual.start()
    expect second.wait_for_exit(199s) is none and Peers.arrivals.is_empty()
    expect second.wait_for_exit(2s) == 0
  })
}

test "a cost stays held when the server moves and its wait is forgotten" {
  with_queries("60 sum x\n", () => {
    write_file(ledger_path, request_lines(1, "count", 60, `"maybe_charged"`, mistaken_wait_ms))
    run = Command { ..offline, limit: 10, moved: true, forget_wait: true }.run()
    expect run.exit_code == 1 and run.stdout == report.header
    expect run.stderr.contains("40 remaining")
  })
}

test "a run that exits 2 forgets nothing" {
  with_queries("30 count\n", () => {
    ask_to_wait(:ok, "300")
    expect usual.run().exit_code == 0
    saved = read_file(ledger_path)

    expect Command { server: :peer("trial"), forget_wait: true }.run().exit_code == 2
    write_file("queries", "5 sum age\n")
    expect Command { forget_wait: true }.run().exit_code == 2
    expect read_file(ledger_path) == saved
  })
}

data Choice { peer: Peer, moved: Bool, forget_wait: Bool, wait: Tens, length: Tens }
type Choices = List<Choice> where it.size <= 6

// The fake server itself checks that nothing comes during a wait.
test "each mix of addresses and options is refused, waits or sends as it should" (
  choices: Choices,
) {
  set_time_limit(120s)
  with_queries("1 count\n".repeat(100), () => {
    var owner: Peer? = none
    for choice in choices {
      is_refused = owner is some(peer) and peer != choice.peer and not choice.moved
      if not is_refused {
        owner = choice.peer
        if choice.forget_wait { Peers.paused_until = MonotonicTime.distant_past() }
      }

      Peers.wait = 10s * choice.wait
      arrivals = Peers.arrivals.size
      process = Command {
        server: :peer(choice.peer.name),
        moved: choice.moved,
        forget_wait: choice.forget_wait,
      }.start()

      // With the odd second, no kill comes between a reply and its entry, where a wait can be lost.
      exit_code = process.wait_for_exit(10s * choice.length + 1s)
      process.signal(:kill)
      _ = process.wait_for_exit(1s)

      if is_refused {
        expect exit_code == 2 and process.stdout() == "" and Peers.arrivals.size == arrivals
      } else {
        expect exit_code is none and Peers.next_turn() > Clock.monotonic()
        expect process.stdout().lines().size == 1 + Peers.arrivals.size
      }
    }

    accounts = saved_ledger()
    expect Peers.kept_to_limit() and accounts.spent == Peers.total() and accounts.held.is_empty()
  })
}
