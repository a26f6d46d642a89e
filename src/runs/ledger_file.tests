// Writes, reads and mends the ledger's file on the simulated machine.
import server/scenarios { CommandResult, main_host, read_file, write_file }
import ../journal
import ../ledger { Ledger }
import ./command { offline_url, usual }

with scenarios

pub const ledger_path = "book/ledger.jsonl"

// A ledger that has no such line is one from before addresses were saved.
pub const offline_server_line = "\{\"server\":\"{offline_url}\"}\n"

pub const mistaken_wait_ms = 1_000_000_000_000

// The ledger's lines for one request, which ended `at` that time, or else just now.
pub fn request_lines(
  position: Int,
  text: Str,
  cost: Int,
  outcome: Str,
  wait_ms: Int = 0,
  at: Moment? = none,
) -> Text {
  sent = "\"position\":{position},\"text\":\"{text}\",\"cost\":{cost},\"timeout_ms\":500"
  ended =
    "\"outcome\":{outcome},\"at\":\"{at else Clock.now()}\",\"grace_ms\":0,\"wait_ms\":{wait_ms}"
  "\{\"sent\":\{{sent}}}\n\{\"ended\":\{{ended}}}\n"
}

pub fn saved_ledger() -> Ledger {
  main_host().run_function(() => journal.open("book").1.ledger catch e { panic("{e}") })
}

pub fn damaged_at(line_number: Int) -> CommandResult {
  CommandResult { exit_code: 2, stderr: "paced: the ledger is damaged at line {line_number}\n" }
}

// A power cut can leave zeros in the line that was being written. A run has to refuse that ledger,
// and the analyst then removes the line, as README.md says.
pub fn remove_any_line_of_zeros() {
  contents = read_file(ledger_path) else return
  (before_zeros, some(rest)) = contents.cut('\u{0}') else return
  expect not rest.trim_suffix("\n").has('\n')
  expect usual.run() == damaged_at(before_zeros.count("\n") + 1)
  expect read_file(ledger_path) == contents

  line_start = if before_zeros.find_last('\n') is some(at) { at + 1 } else { 0 }
  write_file(ledger_path, contents[..line_start])
}
