// Runs that go wrong in generated ways, for tests of many runs on one ledger.
import server/scenarios { main_host, set_peer, wait, write_file }
import ./command { Command }
import ./ledger_file { remove_any_line_of_zeros }

with scenarios

pub table QueryFile | text: Str {
  original          | "30 count\n30 count\n40 sum age\n"
  repriced          | "10 count\n10 count\n40 sum age\n"
  replaced          | "30 count\n45 sum pay\n40 sum age\n"
  moved             | "45 sum pay\n30 count\n30 count\n"
  refused           | "30 count\n30 sum nothing\n"
}

pub type Trouble = no_trouble | slow_reply | late_arrival | hang_up | busy | down
pub type Finish = exits | killed(after_seconds: u8) | loses_power(after_seconds: u8)
pub data Attempt { file: QueryFile, trouble: Trouble, finish: Finish }
pub type Attempts = List<Attempt> where it.size <= 5

pub type Peer = noise | trial
pub type Budget = Int where 0 <= it <= 100
pub type Tens = Int where 0 <= it <= 12  // of seconds

pub table response_for(trouble: Trouble) -> scenarios.PeerResponse {
  :no_trouble   => :ok
  :slow_reply   => :slow(9s)
  :late_arrival => :late(9s)
  :hang_up      => :drop
  :busy         => :status(429)
  :down         => :down
}

// Returns what was printed.
pub fn Attempt.make(self, peer: Str = "noise") -> Text {
  write_file("queries", @file.text)
  set_peer(peer, response_for(@trouble), optional: true)
  run_until(@finish, Command { server: :peer(peer), tries: 2 })
}

// Returns what was printed.
pub fn run_until(finish: Finish, command: Command) -> Text {
  process = command.start()
  match finish {
    :exits => _ = process.wait_for_exit(5m)  // A server that stays busy is waited for forever.
    :killed(seconds) => wait(1s * (seconds % 12))
    :loses_power(seconds) => {
      wait(1s * (seconds % 12))
      main_host().power_loss()
    }
  }

  process.signal(:kill)
  _ = process.wait_for_exit(1s)
  if finish is :loses_power(_) { remove_any_line_of_zeros() }
  process.stdout()
}
