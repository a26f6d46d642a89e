// What a run would do with a file, if the server answered every request. Nothing here touches a
// file or the network.
import ./ledger { Ledger }
import ./queries { Micros, Position, Query }

pub type State = answered | held | new

// A file's costs can add up to more than any budget, so their sums are wider than an Int.
pub data Row {
  query: Query,
  state: State,
  will_send: Bool,
  total_spent: i128,
  remaining: i128,
  repeats: Position?,
}

// `dropped` has the held queries that the file no longer has in their places, oldest hold first.
pub data Plan { rows: List<Row>, dropped: List<Query>, budget_needed: i128 }

// The file has to be one in which `Ledger.first_conflict` finds nothing.
pub fn of(accounts: Ledger, queue: [Query], budget: Micros) -> Plan {
  dropped = accounts.held.filter(sent => queue.get(sent.position - 1) != sent)
  dropped_total = dropped.sum(query => i128(query.cost))
  first_positions = first_position_of_each_text(queue + dropped)

  var rows = List<Row>(), total_spent: i128 = 0
  for query in queue {
    state = state_of(query, accounts)
    total_spent += query.cost
    remaining = budget - total_spent - dropped_total
    first = first_positions[query.text]
    rows.push(Row {
      query,
      state,
      will_send: state is not :answered and remaining >= 0,  // `remaining` never rises again.
      total_spent,
      remaining,
      repeats: if first < query.position { first } else { none },
    })
  }

  Plan { rows, dropped, budget_needed: total_spent + dropped_total }
}

fn state_of(query: Query, accounts: Ledger) -> State {
  if query.position <= accounts.answers.size { return :answered }

  // A run never gets past an unanswered query, so none after the first can be held.
  if query.position == accounts.answers.size + 1 and accounts.held.has(query) {
    :held
  } else {
    :new
  }
}

fn first_position_of_each_text(asked: [Query]) -> Map<Text, Position> {
  var positions = Map<Text, Position>()
  for query in asked {
    edit first = positions.get_or_insert(query.text, query.position)
    first = min(first, query.position)
  }

  positions
}

pub fn Plan.unanswered_count(self) -> Size { @rows.count(row => row.state is not :answered) }

pub fn Plan.send_count(self) -> Size { @rows.count(row => row.will_send) }
