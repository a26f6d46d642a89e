// The ledger's file: opening it, and adding to it. entry.stet has its format.
import io
import ./address { Address }
import ./entry { Damaged, Ending, Entry, Request, line_for, read_entries, without_unfinished_entry }
import ./ledger { Answer, Ledger, Outcome }
import ./queries { Query }

// What earlier runs did. `cut_off` is the request that the last of them stopped during, if any.
// `endings` leaves out the tries that sent nothing.
// `address` is the server's, which a new ledger doesn't have yet, and nor do older ones.
pub data History {
  ledger: Ledger,
  endings: List<Ending> = [],
  forgotten: Size = 0,  // The waits of this many endings, from the first, have been forgotten.
  cut_off: Request? = none,
  address: Address? = none,
}

// Other runs are kept out for as long as this is open. `entries` has those that were read from the
// file, and those that have been saved since.
pub type Journal { log: io.Appender, pub readonly entries: ProofOnly<List<Entry>> }

pub fn Journal.is_empty(self) -> Bool { @log.size == 0 }

// The entry is durable once this returns.
pub fn Journal.save(edit self, entry: Entry) {
  claim @entries == if succeeds { old @entries + [entry] } else { old @entries }
  claim if succeeds { @log.added == old @log.added + line_for(entry).bytes }
  claim if succeeds {
    after io.Appender.add(_, _) returned _ { io.Appender.sync returned _ }
  }

  @log.add(line_for(entry))
  @log.sync()
  @entries = proof_only(@entries + [entry])
}

fn path_in(folder: Path) -> Path { "{folder}/ledger.jsonl" }

// Creates the folder if it's missing. Fails with `busy` if another run has it open.
pub fn open(folder: Path) -> (Journal, History) {
  // The history is that of every entry in the file, and only an unfinished one is cut off.
  claim if succeeds { result.1.is_of(result.0.entries) }
  claim if succeeds {
    any io.File.read_all(_, _) returned contents {
      result.0.log.size == without_unfinished_entry(contents).size
        and read_entries(without_unfinished_entry(contents)) == result.0.entries
    }
  }

  // Nothing is cut off without a word.
  claim before io.Appender.cut_to(_, size) {
    Log.line called or any io.File.read_all(_, _) returned contents { size == contents.size }
  }

  // All that's kept of the file is durable before anything is done on the strength of it.
  claim if succeeds {
    result.0.log.synced_size == result.0.log.size and io.Appender.sync returned _
  }

  claim if succeeds {
    after io.Appender.cut_to(_, _) returned _ { io.Appender.sync returned _ }
  }

  io.make_folders(folder)
  var log = io.open_appender(path_in(folder), wait: 0s)
  contents = log.file.read_all()
  whole = without_unfinished_entry(contents)
  entries = read_entries(whole)
  history = replay(entries)

  if whole.size < contents.size {
    Log.line("paced: dropped an unfinished entry from the end of the ledger")
  }

  log.cut_to(whole.size)
  log.sync()  // The last run may have been killed between a write and its sync.
  (Journal { log, entries: proof_only(entries) }, history)
}

// Returns what `open` would find, or none if there's no ledger yet. It takes no lock, so it neither
// waits for a run nor keeps one out. A path that can't be a ledger's fails as it does in `open`.
pub fn peek(folder: Path) -> History? {
  claim if succeeds and result is some(history) {
    any io.File.read_all(_, _) returned contents {
      history.is_of(read_entries(without_unfinished_entry(contents)))
    }
  }

  is_broken_link = io.stat_no_follow(folder)?.kind == :link and io.stat(folder) is none
  if is_broken_link { fail io.error(folder, :missing) }

  file = io.open(path_in(folder)) catch e {
    match e.reason {
      :missing => return none
      :not_folder => fail io.error(folder, :not_folder)
      else => fail e
    }
  }

  // Reading a pipe would wait for its writer.
  if file.stat().kind is not :file | :folder { fail file.error(:not_file) }
  replay(read_entries(without_unfinished_entry(file.read_all())))
}

// Puts each request and each reuse through the ledger again, as the run that saved it did.
pub fn replay(entries: [Entry]) -> History {
  claim if succeeds { result.is_of(entries) }

  var history = History { ledger: Ledger.new() }, index = 0
  while index < entries.size {
    invariant 0 <= index <= entries.size and history.is_of(entries[..index])
    invariant index == entries.size or history.cut_off is none

    match entries[index] {
      :sent(request) => {
        outcome: Outcome = match entries.get(index + 1) {
          some(:ended(ending)) => {
            if ending.outcome is not :not_sent { history.endings.push(ending) }
            ending.outcome
          }
          some(_) => fail Damaged { line_number: index + 2 }
          none => {
            history.cut_off = request
            :maybe_charged
          }
        }

        // What has been sent counts, whatever the budget is now.
        charge = history.ledger.reserve(
          request.query.value,
          Int.max_value(),
        ) catch ledger.Refusal(_) {
          fail Damaged { line_number: index + 1 }
        }

        history.ledger.settle(charge, outcome)
        if history.cut_off is none { index += 1 }
      }
      :ended(_) => fail Damaged { line_number: index + 1 }
      :server(address) => history.address = address
      :forgot_waits(_) => history.forgotten = history.endings.size
      :reused(reuse) => {
        if not history.ledger.can_reuse(reuse.query.value, reuse.source) {
          fail Damaged { line_number: index + 1 }
        }

        history.ledger.reuse(reuse.query.value, reuse.source)
      }
    }

    index += 1
  }

  history
}

// ## What the entries show, in terms that owe nothing to the ledger's own methods

spec fn sends(entry: Entry, query: Query) -> Bool {
  entry is :sent(request) and request.query.value == query
}

// Each request whose ending has an answer, and each reuse of one, in order.
pub spec fn answers_in(entries: [Entry]) -> [Answer] {
  last = entries.last() else return []
  earlier = entries[..entries.size - 1]
  if earlier.last() is some(:sent(request))
      and last is :ended(ending)
      and ending.outcome is :answered(value) {
    answers_in(earlier) + [Answer { query: request.query.value, value }]
  } else if last is :reused(reuse) and answers_in(earlier).get(reuse.source - 1) is some(bought) {
    answers_in(earlier)
      + [Answer { query: reuse.query.value, value: bought.value, source: reuse.source }]
  } else {
    answers_in(earlier)
  }
}

// Whether the server may have charged for the query without answering it.
pub spec fn is_in_doubt(entries: [Entry], query: Query) -> Bool {
  last = entries.last() else return false
  earlier = entries[..entries.size - 1]
  if earlier.last() is some(previous) and sends(previous, query) and last is :ended(ending) {
    match ending.outcome {
      :answered(_) | :never_charged => false
      :had_no_effect | :not_sent => is_in_doubt(entries[..entries.size - 2], query)
      :maybe_charged => true
    }
  } else {
    sends(last, query) or is_in_doubt(earlier, query)
  }
}

// The ending of each try that may have sent something.
pub spec fn endings_in(entries: [Entry]) -> [Ending] {
  last = entries.last() else return []
  earlier = endings_in(entries[..entries.size - 1])
  if last is :ended(ending) and ending.outcome is not :not_sent {
    earlier + [ending]
  } else {
    earlier
  }
}

// How many endings came before the last time that waits were forgotten.
pub spec fn forgotten_in(entries: [Entry]) -> Int {
  claim 0 <= result <= endings_in(entries).size

  last = entries.last() else return 0
  earlier = entries[..entries.size - 1]
  if last is :forgot_waits(_) { endings_in(earlier).size } else { forgotten_in(earlier) }
}

// The server that was named last.
pub spec fn address_in(entries: [Entry]) -> Address? {
  last = entries.last() else return none
  if last is :server(address) { address } else { address_in(entries[..entries.size - 1]) }
}

// The ledger has just the answers and the holds that the entries show.
pub spec fn shows(entries: [Entry], accounts: Ledger) -> Bool {
  accounts.answers == answers_in(entries)
    and every query: Query { accounts.held.has(query) == is_in_doubt(entries, query) }
}

pub spec fn History.is_of(self, entries: [Entry]) -> Bool {
  shows(entries, @ledger)
    and @endings == endings_in(entries)
    and @forgotten == forgotten_in(entries)
    and @address == address_in(entries)
    and @cut_off == if entries.last() is some(:sent(request)) { request } else { none }
}

// No spending is forgotten. Once a request may have been charged, its query is answered or in doubt
// for good, unless the server says later that it has no charge.
pub proof fn a_charge_is_never_forgotten(entries: [Entry], index: Int, query: Query) {
  require 0 <= index < entries.size and sends(entries[index], query)
  require entries.get(index + 1)
    is not some(:ended(Ending { outcome: :had_no_effect | :not_sent, .. }))
  require every later in index + 1..entries.size {
    not sends(entries[later - 1], query)
      or entries[later] is not :ended(Ending { outcome: :never_charged, .. })
  }

  claim is_in_doubt(entries, query) or answers_in(entries).any(answer => answer.query == query)
}
