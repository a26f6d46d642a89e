// The ledger's file: opening it, and adding to it. entry.stet has its format, and history.stet
// works out what its entries come to.
import io
import ./entry { Entry, line_for, read_entries, without_unfinished_entry }
import ./history { History, replay }
import ./history_spec { is_history_of }

// Other runs are kept out for as long as this is open. `entries` has those that were read from the
// file, and those that have been saved since.
pub type Journal { log: io.Appender, pub readonly entries: ProofOnly<List<Entry>> }

pub fn Journal.is_empty(self) -> Bool { @log.size == 0 }

// The entry is durable once this returns.
pub fn Journal.save(edit self, entry: Entry) {
  claim @entries == if succeeds { old @entries + [entry] } else { old @entries }
  claim if succeeds { @log.added == old @log.added + line_for(entry).bytes }
  claim if succeeds {
    after io.Appender.add(_, _) returned _ { io.Appender.sync returned _ }
  }

  @log.add(line_for(entry))
  @log.sync()
  @entries = proof_only(@entries + [entry])
}

fn path_in(folder: Path) -> Path { "{folder}/ledger.jsonl" }

// Creates the folder if it's missing. Fails with `busy` if another run has it open.
pub fn open(folder: Path) -> (Journal, History) {
  // The history is that of every entry in the file, and only an unfinished one is cut off.
  claim if succeeds { is_history_of(result.1, result.0.entries) }
  claim if succeeds {
    any io.File.read_all(_, _) returned contents {
      result.0.log.size == without_unfinished_entry(contents).size
        and read_entries(without_unfinished_entry(contents)) == result.0.entries
    }
  }

  // Nothing is cut off without a word.
  claim before io.Appender.cut_to(_, size) {
    Log.line called or any io.File.read_all(_, _) returned contents { size == contents.size }
  }

  // All that's kept of the file is durable before anything is done on the strength of it.
  claim if succeeds {
    result.0.log.synced_size == result.0.log.size and io.Appender.sync returned _
  }

  claim if succeeds {
    after io.Appender.cut_to(_, _) returned _ { io.Appender.sync returned _ }
  }

  io.make_folders(folder)
  var log = io.open_appender(path_in(folder), wait: 0s)
  contents = log.file.read_all()
  whole = without_unfinished_entry(contents)
  entries = read_entries(whole)
  history = replay(entries)

  if whole.size < contents.size {
    Log.line("paced: dropped an unfinished entry from the end of the ledger")
  }

  log.cut_to(whole.size)
  log.sync()  // The last run may have been killed between a write and its sync.
  (Journal { log, entries: proof_only(entries) }, history)
}

// Returns what `open` would find, or none if there's no ledger yet. It takes no lock, so it neither
// waits for a run nor keeps one out. A path that can't be a ledger's fails as it does in `open`.
pub fn peek(folder: Path) -> History? {
  claim if succeeds and result is some(history) {
    any io.File.read_all(_, _) returned contents {
      is_history_of(history, read_entries(without_unfinished_entry(contents)))
    }
  }

  is_broken_link = io.stat_no_follow(folder)?.kind == :link and io.stat(folder) is none
  if is_broken_link { fail io.error(folder, :missing) }

  file = io.open(path_in(folder)) catch e {
    match e.reason {
      :missing => return none
      :not_folder => fail io.error(folder, :not_folder)
      else => fail e
    }
  }

  // Reading a pipe would wait for its writer.
  if file.stat().kind is not :file | :folder { fail file.error(:not_file) }
  replay(read_entries(without_unfinished_entry(file.read_all())))
}
