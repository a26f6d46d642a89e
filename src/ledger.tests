const first = Query { position: 1, text: "count", cost: 30 }
const second = Query { position: 2, text: "sum age", cost: 70 }

// Puts one request through the ledger, as a run does.
fn Ledger.send(edit self, query: Query, budget: Micros, outcome: Outcome) {
  charge = @reserve(query, budget)
  @settle(charge, outcome)
}

// The ledger for other modules' tests. Each request is for the first position that has no answer.
pub fn ledger_after(requests: [(Text, Micros, Outcome)]) -> Ledger {
  var ledger = Ledger.new()
  for (text, cost, outcome) in requests {
    ledger.send(Query { position: ledger.answers.size + 1, text, cost }, Int.max_value(), outcome)
  }

  ledger
}

test "a query is counted once, however many times it's sent" {
  var ledger = Ledger.new()
  for _ in 0..3 { ledger.send(first, 30, :maybe_charged) }
  expect ledger.spent == 0 and ledger.held == [first]

  ledger.send(first, 30, :answered("4"))
  expect ledger.spent == 30 and ledger.held.is_empty()
  expect ledger.send(first, 100, :answered("4")) fails Refusal.out_of_order
}

test "the budget can be spent to its last micro-unit, and no further" {
  var ledger = Ledger.new()
  ledger.send(first, 100, :answered("4"))
  expect ledger.send(second, each(0, 29, 99), :answered("5")) fails Refusal.over_budget
  ledger.send(second, 100, :answered("5"))
  expect ledger.spent == 100
}

test "the largest costs don't overflow" {
  most = Int.max_value()
  var ledger = Ledger.new()
  ledger.send(Query { ..first, cost: most }, most, each(:maybe_charged, :answered("1")))
  next = Query { position: ledger.answers.size + 1, text: "sum age", cost: most }
  expect ledger.send(next, each(0, most), :answered("2")) fails Refusal.over_budget
}

test "only the server's word releases a cost that's in doubt" {
  harmless = each(Outcome.had_no_effect, Outcome.not_sent)
  var ledger = Ledger.new()
  ledger.send(first, 100, harmless)
  expect ledger.held.is_empty()

  ledger.send(first, 100, :maybe_charged)
  ledger.send(first, 100, harmless)
  expect ledger.held == [first]

  ledger.send(first, 100, :never_charged)
  expect ledger.held.is_empty()
}

test "a query that's replaced while in doubt stays held" {
  var ledger = Ledger.new()
  ledger.send(first, 100, :maybe_charged)
  ledger.send(Query { ..first, text: "count where age > 40" }, 100, :answered("4"))
  expect ledger.spent == 30 and ledger.remaining_for(second, 100) == 40
}

test "a file may grow, but what was charged can't change" {
  var ledger = Ledger.new()
  ledger.send(first, 100, :answered("4"))
  ledger.send(second, 100, :maybe_charged)
  expect ledger.first_conflict([first, second, Query { ..first, position: 3 }]) is none
  expect ledger.first_conflict([first]) is none
  expect ledger.first_conflict([first, Query { ..second, text: "sum pay", cost: 1 }]) is none

  expect ledger.first_conflict([]) == first
  expect ledger.first_conflict([Query { ..first, text: "sum pay" }, second]) == first
  expect ledger.first_conflict([Query { ..first, cost: 1 }, second]) == first
  expect ledger.first_conflict([first, Query { ..second, cost: 1 }]) == second
}

test "a query that may have been charged can't be pushed down the file" {
  var ledger = Ledger.new()
  ledger.send(first, 100, :maybe_charged)
  (inserted, moved) = (Query { ..second, position: 1 }, Query { ..first, position: 2 })
  expect ledger.first_conflict([inserted, moved]) == first
  expect ledger.first_conflict([first, moved]) is none

  // Once its replacement has been answered, asking it again is a new query.
  ledger.send(inserted, 100, :answered("4"))
  expect ledger.first_conflict([inserted, moved]) is none
}

const repeat = Query { ..first, position: 2 }

test "a reused answer costs nothing, and its query has to stay in its place at its written cost" {
  var ledger = Ledger.new()
  ledger.send(first, 30, :answered("4"))
  ledger.reuse(repeat, 1)
  expect ledger.answers[1] == Answer { query: repeat, value: "4", source: 1 } and ledger.spent == 30

  expect ledger.first_conflict([first, repeat]) is none
  expect ledger.first_conflict([first]) == repeat
  expect ledger.first_conflict([first, Query { ..repeat, cost: 0 }]) == repeat
}

test "only the next query can reuse an answer, and only one that was bought for its text and cost" {
  var ledger = Ledger.new()
  ledger.send(first, 100, :maybe_charged)
  expect not ledger.can_reuse(first, 1)

  ledger.send(first, 100, :answered("4"))
  ledger.reuse(repeat, 1)
  next = Query { ..first, position: 3 }
  expect ledger.can_reuse(next, 1) and not ledger.can_reuse(next, each(2, 3))
  for other in [
    repeat,
    Query { ..next, position: 4 },
    Query { ..next, cost: 0 },
    Query { ..next, text: "Count" },
  ] {
    expect not ledger.can_reuse(other, 1)
  }
}

test "a query that reuses an answer while in doubt stays held" {
  var ledger = Ledger.new()
  ledger.send(first, 100, :answered("4"))
  ledger.send(repeat, 100, :maybe_charged)
  ledger.reuse(repeat, 1)
  expect ledger.spent == 30 and ledger.held == [repeat]

  next = Query { position: 3, text: "sum age", cost: 41 }
  expect ledger.send(next, 100, :answered("5")) fails Refusal.over_budget
}
