// The ledger on disk: a line of JSON before each request, and another once it has ended.
import io
import json { Json }
import time
import ./ledger { Ledger, Outcome }
import ./queries { Query }

pub type Entry = sent(Query) | ended(Ending)

pub Entry is Json { is_saved = true }

// For `grace` after `at`, the request may still reach the server. `wait` is what the server asked
// for.
pub data Ending { outcome: Outcome, at: Moment, grace: time.Milliseconds, wait: time.Milliseconds }

pub Ending is Json { grace as "grace_ms", wait as "wait_ms" }

// What earlier runs did. `was_cut_off` means that the last of them stopped during a request.
pub data History { ledger: Ledger, endings: List<Ending>, was_cut_off: Bool }

pub data Damaged { line_number: Int }

// Other runs are kept out for as long as this is open.
pub type Journal { log: io.Appender }

// The entry is durable once this returns.
pub fn Journal.save(edit self, entry: Entry) {
  claim if succeeds { @log.added == old @log.added + line_for(entry).bytes }
  claim if succeeds {
    after io.Appender.add(_, _) returned _ { io.Appender.sync returned _ }
  }

  @log.add(line_for(entry))
  @log.sync()
}

fn line_for(entry: Entry) -> Text { "{json.encode(entry)}\n" }

// Creates the folder if it's missing. Fails with `busy` if another run has it open.
pub fn open(folder: Path) -> (Journal, History) {
  // All that's kept of the file is durable before anything is done on the strength of it.
  claim if succeeds {
    result.0.log.synced_size == result.0.log.size and io.Appender.sync returned _
  }

  claim if succeeds {
    after io.Appender.cut_to(_, _) returned _ { io.Appender.sync returned _ }
  }

  io.make_folders(folder)
  var log = io.open_appender("{folder}/ledger.jsonl", wait: 0s)
  contents = log.file.read_all()
  whole = without_torn_end(contents)
  history = replay(read_entries(whole))

  log.cut_to(whole.size)
  log.sync()  // The last run may have been killed between a write and its sync.
  (Journal { log }, history)
}

// Each line is synced before the next is written, so a crash can tear only the last. Nothing was
// sent or printed on the strength of that line, so it's safe to drop.
fn without_torn_end(contents: [u8]) -> [u8] {
  lines = contents.strip_suffix("\n") else contents
  last_start = if lines.find_last('\n') is some(at) { at + 1 } else { 0 }
  last = contents[last_start..]
  if last.ends_with("\n") and is_json(last) { contents } else { contents[..last_start] }
}

fn is_json(line: [u8]) -> Bool {
  _ = json.parse(line) catch json.Error(_) { return false }
  true
}

fn read_entries(contents: [u8]) -> List<Entry> {
  var entries = List<Entry>()
  lines = contents.strip_suffix("\n") else return entries
  for line in lines.split('\n') {
    entry = json.decode<Entry>(line) catch json.Error(_) {
      fail Damaged { line_number: entries.size + 1 }
    }

    entries.push(entry)
  }

  entries
}

// Puts each request through the ledger again, as the run that sent it did.
pub fn replay(entries: [Entry]) -> History {
  var accounts = Ledger.new(), endings = List<Ending>()
  for index in 0..entries.size by 2 {
    :sent(query) = entries[index] else fail Damaged { line_number: index + 1 }
    outcome: Outcome = match entries.get(index + 1) {
      some(:ended(ending)) => {
        endings.push(ending)
        ending.outcome
      }
      some(:sent(_)) => fail Damaged { line_number: index + 2 }
      none => :maybe_charged
    }

    // What has been sent counts, whatever the budget is now.
    charge = accounts.reserve(query, Int.max_value()) catch ledger.Refusal(_) {
      fail Damaged { line_number: index + 1 }
    }

    accounts.settle(charge, outcome)
  }

  History { ledger: accounts, endings, was_cut_off: entries.size % 2 == 1 }
}
