// What a run would do with a file, if the server answered every request. Nothing here touches a
// file or the network.
import ./ledger { Ledger }
import ./queries { Micros, Position, Query }

pub type State = answered | held | new

// A file's costs can add up to more than any budget, so their sums are wider than an Int.
pub data Row {
  query: Query,
  state: State,
  is_reused: Bool,  // It has taken another query's answer, or would with budget enough.
  will_send: Bool,
  total_spent: i128,
  remaining: i128,
  repeats: Position?,
}

pub fn Row.cost(self) -> Micros {
  claim result == total_of([self])

  if @is_reused { 0 } else { @query.cost }
}

// `dropped` has the held queries that won't be sent again, oldest hold first. The file no longer
// has them in their places, or they reuse an answer.
pub data Plan { rows: List<Row>, dropped: List<Query>, budget_needed: i128 }

spec fn cost_of(some_queries: [Query]) -> Int { some_queries.sum(query => query.cost) }

spec fn total_of(rows: [Row]) -> Int {
  rows.sum(row => if row.is_reused { 0 } else { row.query.cost })
}

spec fn dropped_from(rows: [Row], held: [Query]) -> [Query] {
  held.filter(sent => not is_still_asked(sent, rows))
}

spec fn is_still_asked(sent: Query, rows: [Row]) -> Bool {
  rows.get(sent.position - 1) is some(row) and row.query == sent and not row.is_reused
}

spec fn is_reused_at(index: Int, accounts: Ledger, queue: [Query], reuse: Bool) -> Bool {
  if index < accounts.answers.size {
    accounts.answers[index].source is not none
  } else {
    reuse and queries.is_repeat(queue, index)
  }
}

// The file has every answered query in its place, as it does if `Ledger.first_conflict` allows it.
pub spec fn fits(queue: [Query], accounts: Ledger) -> Bool {
  (every index, query in queue { query.position == index + 1 })
    and (every index, answer in accounts.answers { queue.get(index) == answer.query })
}

pub fn of(accounts: Ledger, queue: [Query], budget: Micros, reuse: Bool = false) -> Plan {
  proved require fits(queue, accounts)

  claim result.dropped == dropped_from(result.rows, accounts.held)
  claim result.budget_needed == total_of(result.rows) + cost_of(result.dropped)
  claim result.rows.size == queue.size and every index, row in result.rows {
    row.query == queue[index]
      and (row.state is :answered) == (index < accounts.answers.size)
      and row.is_reused == is_reused_at(index, accounts, queue, reuse)
      and (row.state is :held) == (accounts.held.has(row.query) and not row.is_reused)
      and row.total_spent == total_of(result.rows[..index + 1])
      and row.remaining == budget - row.total_spent - cost_of(result.dropped)
      and row.will_send
        == (index >= accounts.answers.size and not row.is_reused and row.remaining >= 0)
  }

  claim every row in result.rows {
    asked = queue + result.dropped
    match row.repeats {
      some(position) => position < row.query.position and is_first(position, row.query.text, asked)
      none => is_first(row.query.position, row.query.text, asked)
    }
  }

  reused = which_are_reused(accounts, queue, reuse)
  dropped =
    accounts.held.filter(sent => queue.get(sent.position - 1) != sent or reused[sent.position - 1])
  dropped_total = dropped.sum(query => i128(query.cost))
  first_positions = first_position_of_each_text(queue + dropped)

  var rows = List<Row>(), total_spent: i128 = 0
  for index, query in queue {
    is_reused = reused[index]
    state = state_of(query, is_reused, accounts)
    if not is_reused { total_spent += query.cost }
    remaining = budget - total_spent - dropped_total
    first = first_positions[query.text]
    rows.push(Row {
      query,
      state,
      is_reused,
      // `remaining` never rises again.
      will_send: state is not :answered and not is_reused and remaining >= 0,
      total_spent,
      remaining,
      repeats: if first < query.position { first } else { none },
    })
  }

  Plan { rows, dropped, budget_needed: total_spent + dropped_total }
}

// A query that's answered stays as it is, whatever `reuse` says.
fn which_are_reused(accounts: Ledger, queue: [Query], reuse: Bool) -> List<Bool> {
  proved require fits(queue, accounts)
  claim result.size == queue.size
  claim every index, is_reused in result {
    is_reused == is_reused_at(index, accounts, queue, reuse)
  }

  to_come = queries.sources(queue, reuse)[accounts.answers.size..]
  accounts.answers.map(answer => answer.source is not none)
    + to_come.map(source => source is not none)
}

fn state_of(query: Query, is_reused: Bool, accounts: Ledger) -> State {
  if query.position <= accounts.answers.size { return :answered }
  if is_reused { return :new }

  // A run never gets past an unanswered query, so none after the first can be held.
  if query.position == accounts.answers.size + 1 and accounts.held.has(query) {
    :held
  } else {
    :new
  }
}

// The text is asked at this position, and at no lower one.
spec fn is_first(position: Int, text: Str, asked: [Query]) -> Bool {
  asked.any(query => query.text == text and query.position == position)
    and asked.all(query => query.text != text or query.position >= position)
}

fn first_position_of_each_text(asked: [Query]) -> Map<Text, Position> {
  claim every query in asked { result.has(query.text) }
  claim every text, position in result { is_first(position, text, asked) }

  var positions = Map<Text, Position>()
  for index, query in asked {
    invariant every done in asked[..index] { positions.has(done.text) }
    invariant every text, position in positions { is_first(position, text, asked[..index]) }

    edit first = positions.get_or_insert(query.text, query.position)
    first = min(first, query.position)
  }

  positions
}

pub fn Plan.unanswered_count(self) -> Size { @rows.count(row => row.state is not :answered) }

pub fn Plan.send_count(self) -> Size { @rows.count(row => row.will_send) }

pub fn Plan.stops_at_budget(self) -> Bool {
  @rows.any(row => row.state is not :answered and not row.is_reused and not row.will_send)
}

// Nothing calls this. It exists for its claim, which is the proof that a run keeps to its plan.
//
// It takes the ledger through the file as a run does whose server answers every request. The ledger
// allows just the queries that the plan would send, and has the plan's total after each answer.
pub fn a_run_keeps_to_its_plan(
  take accounts: Ledger,
  queue: [Query],
  budget: Micros,
  reuse: Bool,
) -> Bool {
  proved require fits(queue, accounts)
  claim result

  planned = of(accounts, queue, budget, reuse)
  sources = queries.sources(queue, reuse)
  first = accounts.answers.size
  for index in first..queue.size {
    invariant accounts.answers.size == index and fits(queue, accounts)
    invariant dropped_from(planned.rows, accounts.held) == planned.dropped
    invariant accounts.spent == total_of(planned.rows[..index])
    invariant every done, answer in accounts.answers {
      planned.rows[done].is_reused == (answer.source is not none)
    }

    row = planned.rows[index]
    query = queue[index]
    if sources[index] is some(source) {
      prove row.is_reused and row.total_spent == accounts.spent
      if not accounts.can_reuse(query, source) { return false }
      accounts.reuse(query, source)
      if row.will_send or row.total_spent != accounts.spent { return false }
      continue
    }

    prove not row.is_reused and row.query == query
    prove every sent in accounts.held { is_still_asked(sent, planned.rows) == (sent == query) }
    prove dropped_from(planned.rows, accounts.held) == accounts.held.filter(other => other != query)
    proof cost_without(accounts.held, query)
    prove row.total_spent == accounts.spent + query.cost
    charge = accounts.reserve(query, budget) catch _ {
      // No later row has more left, since the total never falls.
      prove row.remaining < 0
      prove every later in index..queue.size {
        total_of(planned.rows[..later + 1]) >= total_of(planned.rows[..index + 1])
      }

      return planned.rows[index..].all(later => not later.will_send)
    }

    accounts.settle(charge, :answered(""))
    prove row.will_send
    if not row.will_send or row.total_spent != accounts.spent { return false }
  }

  planned.rows[..first].all(row => not row.will_send)
}

proof fn cost_without(held: [Query], query: Query) {
  claim cost_of(held)
    == cost_of(held.filter(other => other != query))
      + held.count(other => other == query) * query.cost

  if not held.is_empty() { cost_without(held[..held.size - 1], query) }
}
