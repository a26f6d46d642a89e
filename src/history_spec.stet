// What a ledger's entries show, for claims. These owe nothing to `replay` or to the ledger's own
// methods, so that one slip can't change both the code and what it's checked against.
import ./address { Address }
import ./entry { Ending, Entry }
import ./history { History }
import ./ledger { Answer, Ledger }
import ./queries { Query }

spec fn sends(entry: Entry, query: Query) -> Bool {
  entry is :sent(request) and request.query.value == query
}

// Each request whose ending has an answer, and each reuse of one, in order.
pub spec fn answers_in(entries: [Entry]) -> [Answer] {
  last = entries.last() else return []
  earlier = entries[..entries.size - 1]
  if earlier.last() is some(:sent(request))
      and last is :ended(ending)
      and ending.outcome is :answered(value) {
    answers_in(earlier) + [Answer { query: request.query.value, value }]
  } else if last is :reused(reuse) and answers_in(earlier).get(reuse.source - 1) is some(bought) {
    answers_in(earlier)
      + [Answer { query: reuse.query.value, value: bought.value, source: reuse.source }]
  } else {
    answers_in(earlier)
  }
}

// Whether the server may have charged for the query without answering it.
pub spec fn is_in_doubt(entries: [Entry], query: Query) -> Bool {
  last = entries.last() else return false
  earlier = entries[..entries.size - 1]
  if earlier.last() is some(previous) and sends(previous, query) and last is :ended(ending) {
    match ending.outcome {
      :answered(_) | :never_charged => false
      :had_no_effect | :not_sent => is_in_doubt(entries[..entries.size - 2], query)
      :maybe_charged => true
    }
  } else {
    sends(last, query) or is_in_doubt(earlier, query)
  }
}

// The ending of each try that may have sent something.
pub spec fn request_endings_in(entries: [Entry]) -> [Ending] {
  last = entries.last() else return []
  earlier = request_endings_in(entries[..entries.size - 1])
  if last is :ended(ending) and ending.outcome is not :not_sent {
    earlier + [ending]
  } else {
    earlier
  }
}

// How many requests had ended by the last time that waits were forgotten.
pub spec fn forgotten_in(entries: [Entry]) -> Int {
  claim 0 <= result <= request_endings_in(entries).size

  last = entries.last() else return 0
  earlier = entries[..entries.size - 1]
  if last is :forgot_waits(_) { request_endings_in(earlier).size } else { forgotten_in(earlier) }
}

// The server that was named last.
pub spec fn address_in(entries: [Entry]) -> Address? {
  last = entries.last() else return none
  if last is :server(address) { address } else { address_in(entries[..entries.size - 1]) }
}

// The ledger has just the answers and the holds that the entries show.
pub spec fn shows(entries: [Entry], accounts: Ledger) -> Bool {
  accounts.answers == answers_in(entries)
    and every query: Query { accounts.held.has(query) == is_in_doubt(entries, query) }
}

pub spec fn is_history_of(history: History, entries: [Entry]) -> Bool {
  shows(entries, history.ledger)
    and history.request_endings == request_endings_in(entries)
    and history.forgotten == forgotten_in(entries)
    and history.address == address_in(entries)
    and history.cut_off == if entries.last() is some(:sent(request)) { request } else { none }
}

// No spending is forgotten. Once a request may have been charged, its query is answered or in doubt
// for good, unless the server says later that it has no charge.
pub proof fn a_charge_is_never_forgotten(entries: [Entry], index: Int, query: Query) {
  require 0 <= index < entries.size and sends(entries[index], query)
  require entries.get(index + 1)
    is not some(:ended(Ending { outcome: :had_no_effect | :not_sent, .. }))
  require every later in index + 1..entries.size {
    not sends(entries[later - 1], query)
      or entries[later] is not :ended(Ending { outcome: :never_charged, .. })
  }

  claim is_in_doubt(entries, query) or answers_in(entries).any(answer => answer.query == query)
}
