// The ledger's format: a line of JSON before each request, and another once it has ended. Between
// requests, a line may say that a query reuses an answer, which server the ledger belongs to from
// then on, or that the waits so far are forgotten.
import format { Flat }
import json { Json }
import time
import ./address { Address }
import ./ledger { Outcome }
import ./line_form
import ./queries { Position, Query }

// If you change how an entry is written, even by adding a field to `Query`, add its new form to
// `line_forms` below. Otherwise a crash in the middle of such a line would leave a ledger that's
// refused as damaged. A test in entry.tests fails until you do.
pub type Entry =
  | sent(Request)
  | ended(Ending)
  | server(Address)
  | forgot_waits(at: Moment)
  | reused(Reuse)

pub Entry is Json { is_saved = true }

// `timeout` is how long the request may take to reach the server. Older ledgers don't have it.
pub data Request { query: Flat<Query>, timeout: time.Milliseconds = 0s }

pub Request is Json { timeout as "timeout_ms" }

// For `grace` after `at`, the request may still reach the server. `wait` is what the server asked
// for.
pub data Ending { outcome: Outcome, at: Moment, grace: time.Milliseconds, wait: time.Milliseconds }

pub Ending is Json { grace as "grace_ms", wait as "wait_ms" }

// The query takes the answer that was bought at the position `source`.
pub data Reuse { query: Flat<Query>, source: Position }

// Every line that this build or an earlier one writes, in the notation of line_form.stet. Keep the
// older forms, since an earlier build may have left one unfinished.
const line_forms: List<Text> = [
  `{"sent":{"position":#,"text":"$","cost":#,"timeout_ms":#}}`,
  `{"sent":{"position":#,"text":"$","cost":#}}`,
  `{"ended":{"outcome":{"answered":"$"},"at":"@","grace_ms":#,"wait_ms":#}}`,
  `{"ended":{"outcome":"~","at":"@","grace_ms":#,"wait_ms":#}}`,
  `{"server":"$"}`,
  `{"forgot_waits":"@"}`,
  `{"reused":{"position":#,"text":"$","cost":#,"source":#}}`,
]

pub data Damaged { line_number: Int }

pub fn line_for(entry: Entry) -> Text { "{json.encode(entry)}\n" }

pub fn read_entries(contents: [u8]) -> List<Entry> {
  var entries = List<Entry>(), rest = contents
  while not rest.is_empty() {
    damaged = Damaged { line_number: entries.size + 1 }
    (line, some(later)) = rest.cut('\n') else fail damaged
    entry = json.decode<Entry>(line) catch json.Error(_) { fail damaged }
    entries.push(entry)
    rest = later
  }

  entries
}

// Each line is synced before the next is written, so a crash can leave only the last unfinished.
// Nothing was sent or printed on the strength of that line, so it's safe to drop. Any other end is
// left to be refused as damage, since it can't show how many entries it has replaced.
pub fn without_unfinished_entry(contents: [u8]) -> [u8] {
  // All that's lost is a last line with no line end. Nor has it a CR, a zero or any other
  // control character, which could stand for more entries.
  claim contents.starts_with(result)
  claim result == contents or result.is_empty() or result.last() == '\n'
  claim every at in result.size..contents.size { contents[at] >= ' ' }

  last_start = if contents.find_last('\n') is some(at) { at + 1 } else { 0 }
  if is_unfinished_entry(contents[last_start..]) { contents[..last_start] } else { contents }
}

fn is_unfinished_entry(line: [u8]) -> Bool {
  line.all(byte => byte >= ' ')
    and line.trim_partial_char().utf8() is not none
    and line_forms.any(form => line_form.can_start_with(form, line))
}
