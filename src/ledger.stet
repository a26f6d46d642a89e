// The accounts: what has been spent, and what the server may have charged besides. Nothing here
// touches a file or the network.
import ./queries { Micros, Position, Query }

// `value` is the server's noisy number, as it wrote it. If it's reused, `source` is the position of
// the query that it was bought for.
pub data Answer { query: Query, value: Text, source: Position? = none }

pub fn Answer.cost(self) -> Micros {
  claim result == if @source is not none { 0 } else { @query.cost }

  if @source is none { @query.cost } else { 0 }
}

spec fn Answer.was_bought_for(self, query: Query) -> Bool { @query == query and @source is none }

// `held` has the queries that were sent, and may have been charged, but that the server hasn't
// answered.
pub type Ledger {
  pub readonly answers: List<Answer> = [],
  pub readonly spent: Micros = 0,
  pub readonly held: List<Query> = [],
}
  // The total is the sum of the costs of the answered queries, where a reused answer costs 0.
  claim @spent == @answers.sum(answer => answer.cost())

  // They're in file order, so none is counted twice.
  claim every index, answer in @answers { answer.query.position == index + 1 }

  // A reused answer is the one that was bought for an earlier query with the same text and cost.
  claim every index, answer in @answers {
    if answer.source is some(source) {
      source <= index
        and @answers[source - 1].source is none
        and @answers[source - 1].value == answer.value
        and @answers[source - 1].query.text == answer.query.text
        and @answers[source - 1].query.cost == answer.query.cost
    }
  }

  // However often a query is sent, its cost is held once.
  claim every query in @held { @held.count(other => other == query) == 1 }

  // A held query has no answer of its own, and none comes after the first position that has no
  // answer.
  claim every query in @held {
    query.position == @answers.size + 1
      or (query.position <= @answers.size
        and not @answers[query.position - 1].was_bought_for(query))
  }

// The cost of a request that's on its way. Only `Ledger.settle` can finish it, so no path can
// forget to say what became of the request.
pub unique type Charge { pub readonly query: Query, pub readonly was_held: Bool } must finish

// What one request showed about its query's charge.
pub type Outcome =
  | answered(Text)
  | never_charged  // The server refused the query for good, and says that its key has no charge.
  | had_no_effect  // This request charged nothing, but an earlier one may have.
  | maybe_charged
  | not_sent  // It had no effect because none of it left, so it was no request at all.

pub type Refusal = out_of_order | over_budget

pub fn Ledger.new() -> Ledger {
  claim result.answers.is_empty() and result.held.is_empty()

  Ledger {}
}

pub fn Ledger.is_empty(self) -> Bool { @answers.is_empty() and @held.is_empty() }

pub fn Ledger.held_total(self) -> Int { @held.sum(query => query.cost) }

// Returns what's left of the budget for this query, which is negative if the budget is overspent.
// A query's own hold doesn't count against it, since the server charges a key only once.
pub fn Ledger.remaining_for(self, query: Query, budget: Micros) -> Int {
  budget - @spent - @held_total() + if @held.has(query) { query.cost } else { 0 }
}

// The most that the server can have charged.
pub spec fn Ledger.exposure(self) -> Int {
  @answers.sum(answer => answer.cost()) + @held.sum(query => query.cost)
}

// Holds the query's cost, so that a request for it may be sent.
pub fn Ledger.reserve(edit self, query: Query, budget: Micros) -> Charge {
  // Just the first unanswered query is allowed, and just when the budget covers it.
  spec extra = if (old @held).has(query) { 0 } else { query.cost }
  claim succeeds
    == (query.position == old @answers.size + 1 and (old self).exposure() + extra <= budget)
  claim if succeeds {
    result.query == query and result.was_held == (old @held).has(query)
  }

  claim if succeeds {
    @held == if result.was_held { old @held } else { old @held + [query] }
  }

  claim every other: Query { other == query or @held.has(other) == (old @held).has(other) }
  claim if fails { @held == old @held }
  claim @answers == old @answers

  // Even if the server charges for everything that's unanswered, the budget isn't overspent.
  claim if succeeds { @held.has(query) and @exposure() <= budget }

  if query.position != @answers.size + 1 { fail Refusal.out_of_order }
  if query.cost > @remaining_for(query, budget) { fail Refusal.over_budget }

  was_held = @held.has(query)
  if not was_held { @held.push(query) }
  Charge { query, was_held }
}

// Confirms the charge, releases it or leaves it held.
pub fn Ledger.settle(edit self, take charge: Charge, outcome: Outcome) {
  proved require charge.query.position == @answers.size + 1

  spec settled = old charge.query
  claim if outcome is :answered(value) {
    @answers == old @answers + [Answer { query: settled, value }]
  } else {
    @answers == old @answers
  }

  // A cost stays held for as long as the server may have charged it without answering.
  claim if outcome is :maybe_charged
      or (outcome is :had_no_effect | :not_sent and old charge.was_held) {
    @held == old @held
  } else {
    @held == (old @held).filter(other => other != settled)
  }

  // No other query's hold is touched.
  claim every other: Query {
    other == settled or @held.has(other) == (old @held).has(other)
  }

  Charge { query, was_held } = take charge
  match outcome {
    :answered(value) => @confirm(query, value)
    :never_charged => @release(query)
    :had_no_effect | :not_sent => if not was_held { @release(query) }
    :maybe_charged => {}
  }
}

fn Ledger.confirm(edit self, query: Query, value: Str) {
  proved require query.position == @answers.size + 1

  @release(query)
  @answers.push(Answer { query, value })
  @spent += query.cost
}

fn Ledger.release(edit self, query: Query) { @held.retain(other => other != query) }

// Whether the query is the first unanswered one, and matches one that was bought at `source`.
pub fn Ledger.can_reuse(self, query: Query, source: Position) -> Bool {
  earlier = @answers.get(source - 1) else return false
  query.position == @answers.size + 1 and earlier.source is none and earlier.query.matches(query)
}

// Gives the query an earlier one's answer. If a request for it may have been charged, that's still
// so, and its cost stays held.
pub fn Ledger.reuse(edit self, query: Query, source: Position) {
  proved require @can_reuse(query, source)
  claim @answers
    == old @answers + [Answer { query, value: (old @answers)[source - 1].value, source }]
  claim @spent == old @spent and @held == old @held

  @answers.push(Answer { query, value: @answers[source - 1].value, source })
}

// The query is in its place at its cost, or else its text is neither there nor further down.
spec fn is_kept_or_dropped(sent: Query, queue: [Query]) -> Bool {
  queue.get(sent.position - 1) == sent
    or every index in sent.position - 1..queue.size { queue[index].text != sent.text }
}

// Returns a query that was sent, if the file has changed in a way that would get its charge wrong.
pub fn Ledger.first_conflict(self, queue: [Query]) -> Query? {
  proved require every index, query in queue { query.position == index + 1 }

  claim if result is none {
    every index, answer in @answers { queue.get(index) == answer.query }
  }

  claim if result is none {
    every sent in @held {
      sent.position <= @answers.size or is_kept_or_dropped(sent, queue)
    }
  }

  // No other file is refused.
  claim if result is some(sent) {
    if sent.position <= @answers.size {
      @answers[sent.position - 1].query == sent and queue.get(sent.position - 1) != sent
    } else {
      @held.has(sent) and not is_kept_or_dropped(sent, queue)
    }
  }

  for index, answer in @answers {
    if queue.get(index) != answer.query { return answer.query }
  }

  @held.first_where(sent => sent.position > @answers.size and is_repriced_or_moved(sent, queue))
}

// A query that may have been charged can be replaced or removed. But its key can't be given another
// cost, and under another key it would be charged again.
fn is_repriced_or_moved(sent: Query, queue: [Query]) -> Bool {
  found = queue.first_where(query => query.position >= sent.position and query.text == sent.text)
  found is some(query) and query != sent
}
