// What earlier runs did, as it's worked out from the ledger's entries.
import ./address { Address }
import ./entry { Damaged, Ending, Entry, Request }
import ./history_spec { is_history_of }
import ./ledger { Ledger }

pub data History {
  ledger: Ledger,
  request_endings: List<Ending> = [],  // A try that sent nothing was no request, so it has none.
  forgotten: Size = 0,                 // The waits of this many, from the first, are forgotten.
  cut_off: Request? = none,            // the request that the last run stopped during
  address: Address? = none,            // A new ledger has no server's address, nor do older ones.
}

// Puts each request and each reuse through the ledger again, as the run that saved it did.
pub fn replay(entries: [Entry]) -> History {
  claim if succeeds { is_history_of(result, entries) }

  var history = History { ledger: Ledger.new() }
  for index, entry in entries {
    // A request is replayed together with its ending, which is the entry after it.
    invariant is_history_of(
      history,
      entries[..if ends_a_request(entries, index) { index + 1 } else { index }],
    )
    invariant index == entries.size or history.cut_off is none

    damaged = Damaged { line_number: index + 1 }
    match entry {
      :sent(request) => {
        ending = ending_of(entries, index)
        history.add_request(request, ending) catch ledger.Refusal(_) { fail damaged }
      }
      :ended(_) => if not ends_a_request(entries, index) { fail damaged }
      :server(address) => history.address = address
      :forgot_waits(_) => history.forgotten = history.request_endings.size
      :reused(reuse) => {
        if not history.ledger.can_reuse(reuse.query.value, reuse.source) { fail damaged }
        history.ledger.reuse(reuse.query.value, reuse.source)
      }
    }
  }

  history
}

fn ends_a_request(entries: [Entry], index: Size) -> Bool {
  entries.get(index) is some(:ended(_)) and entries.get(index - 1) is some(:sent(_))
}

// Only the last entry can be a request with no ending, since the next run begins by saving one.
fn ending_of(entries: [Entry], request_index: Size) -> read Ending? {
  match entries.get(request_index + 1) {
    some(:ended(ending)) => ending
    some(_) => fail Damaged { line_number: request_index + 2 }
    none => none
  }
}

// A request with no ending was cut off, and may have been charged.
fn History.add_request(edit self, request: Request, ending: read Ending?) {
  // What has been sent counts, whatever the budget is now.
  charge = @ledger.reserve(request.query.value, Int.max_value())
  match ending {
    some(ended) => {
      @ledger.settle(charge, ended.outcome)
      if ended.outcome is not :not_sent { @request_endings.push(ended) }
    }
    none => {
      @ledger.settle(charge, :maybe_charged)
      @cut_off = request
    }
  }
}
