// Tests of the real main that the request limit holds from run to run.
import server/scenarios { CommandResult, Peers, move_clock, set_peer, wait, write_file }
import ./report
import ./runs/attempts { Finish, Tens, run_until }
import ./runs/command { Command, offline, offline_url, usual }
import ./runs/ledger_file { ledger_path, offline_server_line, request_lines }
import ./runs/output { plan_summary, plan_text }
import ./runs/plan_check { expect_run_to_keep_to_plan }
import ./runs/scene { NoisyServer, all_rows, three_queries, with_queries }

with scenarios, Peers = NoisyServer {}

test "a run counts the requests of the runs before it, and waits no longer than it has to" {
  with_queries(three_queries, () => {
    expect Command { budget: 60 }.run().exit_code == 1
    wait(20s)
    expect usual.run().stdout == all_rows
    expect 60s <= Peers.arrivals[2] - Peers.arrivals[0] < 61s
  })
}

test "a run can have a lower limit than the last" {
  with_queries(three_queries, () => {
    expect Command { budget: 60 }.run().exit_code == 1
    expect Command { limit: 1 }.run().stdout == all_rows
    expect 60s <= Peers.arrivals[2] - Peers.arrivals[1] < 61s
  })
}

test "a clock that's set back costs one window at most" {
  with_queries(three_queries, () => {
    expect Command { budget: 60 }.run().exit_code == 1
    move_clock(-24h)
    process = usual.start()
    expect process.wait_for_exit(59s) is none and process.wait_for_exit(2s) == 0
  })
}

test "a request that a kill cut off is held against the budget, and counts toward the limit" {
  with_queries("60 count\n", () => {
    set_peer("noise", :slow(5s))
    usual.kill_after(1s)

    set_peer("noise", :ok)
    write_file("queries", "40 sum age\n1 sum pay\n")
    second = Command { limit: 1 }.run()
    expect second.exit_code == 1 and second.stdout == report.header + "1,sum age,40,7.5,40\n"
    expect Peers.total() == 100 and Peers.arrivals[1] - Peers.arrivals[0] >= 60s
  })
}

test "a request that reaches the server after its run has ended isn't crowded by the next run" {
  with_queries("30 count\n", () => {
    set_peer("noise", :late(9s))
    expect Command { limit: 1, tries: 1 }.run().exit_code == 4 and Peers.arrivals.is_empty()

    set_peer("noise", :ok)
    expect Command { limit: 1, tries: 1 }.run().exit_code == 0
    expect 60s <= Peers.arrivals[1] - Peers.arrivals[0] < 62s
  })
}

test "a request that a kill cut off is given a whole timeout, however often the run restarts" {
  with_queries("30 count\n", () => {
    set_peer("noise", :slow(9s))
    for _ in 0..each(1, 2) { Command { limit: 1 }.kill_after(1s) }

    set_peer("noise", :ok)
    expect Command { limit: 1 }.run().exit_code == 0
    expect Peers.arrivals.size == 2 and 60s <= Peers.arrivals[1] - Peers.arrivals[0] < 63s
  })
}

test "a request that a kill cut off keeps its own timeout if the next run has a shorter one" {
  with_queries("30 count\n", () => {
    set_peer("noise", :slow(45s))
    Command { limit: 1, timeout: 50s }.kill_after(1s)

    set_peer("noise", :ok)
    expect Command { limit: 1, timeout: 2s }.run().exit_code == 0
    expect Peers.arrivals.size == 2 and 60s <= Peers.arrivals[1] - Peers.arrivals[0] < 67s
  })
}

type TimeoutSeconds = Int where 2 <= it <= 50
data SlowRun { timeout: TimeoutSeconds, fails_at_once: Bool, finish: Finish }
type SlowRuns = List<SlowRun> where it.size <= 4

test "the limit holds for any requests that arrive within their own timeouts" (runs: SlowRuns) {
  set_time_limit(120s)
  with_queries(three_queries, () => {
    for run in runs {
      delay = 1s * (run.timeout - 1)
      set_peer("noise", if run.fails_at_once { :late(delay) } else { :slow(delay) }, optional: true)
      _ = run_until(run.finish, Command { limit: 1, tries: 1, timeout: 1s * run.timeout })
    }

    wait(50s)  // Whatever is still on its way arrives.
    times = Peers.arrivals.sorted()
    for index in 1..times.size { expect times[index] - times[index - 1] >= 60s }
  })
}

// ## Tries that send nothing

test "refused connections don't use up the limit, of a later run or of a plan" {
  with_queries("5 count\n", () => {
    corrected = Command { limit: 5, window: 24h }
    expect Command { ..corrected, server: :url(offline_url) }.run().exit_code == 4

    expect Command { ..corrected, plan: true }.run().stderr == plan_summary("1 of 1", 0, 5)
    expect corrected.start().wait_for_exit(1s) == 0
  })
}

test "a refused connection uses up a try and its pause, and an older ledger's tries still count" {
  with_queries("5 a\n6 b\n", () => {
    write_file(ledger_path, offline_server_line + request_lines(1, "a", 5, `"had_no_effect"`))
    command = Command { ..offline, limit: 2, window: 24h, tries: 3 }
    process = command.start()
    expect process.wait_for_exit(3s) is none and process.wait_for_exit(400ms) == 4
    expect process.stdout() == report.header and process.stderr().contains("answered 0 of 2")

    expect Command { ..command, budget: 10, plan: true }.run() == CommandResult {
      exit_code: 1,
      stdout: plan_text(["1,a,5,new,yes,5,5,", "2,b,6,new,no,11,-1,"]),
      stderr: plan_summary("1 of 2", 0, 11),
    }

    expect Command { ..command, budget: 11, plan: true }.run() == CommandResult {
      stdout: plan_text(["1,a,5,new,yes,5,6,", "2,b,6,new,yes,11,0,"]),
      stderr: plan_summary("2 of 2", 86_397, 11),
    }
  })
}

test "a run sends at its next try once an outage is over" {
  with_queries("5 count\n", () => {
    set_peer("noise", :down)
    process = Command { limit: 1 }.start()
    wait(5s)

    set_peer("noise", :ok)
    expect process.wait_for_exit(2s) is none and process.wait_for_exit(1s) == 0
  })
}

type FailedTries = Int where 0 <= it <= 4
data Outage { tries: FailedTries, next_wait: Tens, rest: Tens }
type Outages = List<Outage> where it.size <= 6

fn is_about(time: MonotonicTime, due: MonotonicTime) -> Bool { due <= time < due + 1s }

// After each outage, a run has budget for one more query.
test "through any outages, each try goes just when the requests that arrived allow" (
  outages: Outages,
) {
  set_time_limit(120s)
  with_queries("1 count\n".repeat(10), () => {
    for index, outage in outages {
      if outage.tries > 0 {
        set_peer("noise", :down)
        pauses = 1s * (2.pow(outage.tries - 1) - 1)
        last_try = max(Clock.monotonic(), Peers.next_turn()) + pauses
        expect Command { tries: outage.tries }.run().exit_code == 4
        expect is_about(Clock.monotonic(), last_try)
      }

      set_peer("noise", :ok)
      due = max(Clock.monotonic(), Peers.next_turn())
      Peers.wait = 10s * outage.next_wait
      expect_run_to_keep_to_plan(Command { budget: index + 1 })
      expect Peers.arrivals.size == index + 1 and is_about(Peers.arrivals[index], due)
      wait(10s * outage.rest)
    }
  })
}
