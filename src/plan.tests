import ./ledger { Outcome }

// Each request is for the first position that has no answer.
fn ledger_after(requests: [(Text, Micros, Outcome)]) -> Ledger {
  var accounts = Ledger.new()
  for (text, cost, outcome) in requests {
    query = Query { position: accounts.answers.size + 1, text, cost }
    charge = accounts.reserve(query, Int.max_value())
    accounts.settle(charge, outcome)
  }

  accounts
}

test "nothing is sent from the first query that the budget can't cover, even if it's free" {
  planned = of(Ledger.new(), queries.parse("6 a\n4 b\n1 c\n0 d"), 10)
  expect planned.rows.map(row => row.will_send) == [true, true, false, false]
  expect planned.rows.map(row => row.remaining) == [4, 0, -1, -1]
  expect planned.send_count() == 2 and planned.unanswered_count() == 4
}

test "a held query's cost counts once" {
  accounts = ledger_after([("a", 6, :answered("1")), ("b", 4, :maybe_charged)])
  planned = of(accounts, queries.parse("6 a\n4 b\n0 b"), 10)
  expect planned.rows.map(row => row.state) == [:answered, :held, :new]
  expect planned.rows.map(row => row.will_send) == [false, true, true]
  expect planned.dropped.is_empty() and planned.budget_needed == 10
}

test "dropped queries are in the order in which they became held" {
  accounts = ledger_after([
    ("released", 1, :maybe_charged),
    ("kept", 2, :maybe_charged),
    ("released", 1, :never_charged),
    ("released", 1, :maybe_charged),
    ("kept", 2, :maybe_charged),
  ])
  planned = of(accounts, queries.parse(each("", "0 other")), 10)
  expect planned.dropped.map(query => query.text) == ["kept", "released"]
  expect planned.budget_needed == 3
}

test "a repeat names the lowest earlier position, in the file or among dropped queries" {
  accounts = ledger_after([
    ("x", 1, :maybe_charged),
    ("a", 1, :answered("1")),
    ("a", 1, :maybe_charged),
    ("b", 1, :answered("1")),
  ])
  planned = of(accounts, queries.parse("1 a\n1 b\n2 a\n1 x\n1 x\n1 X\n1 b"), 10)
  expect planned.rows.map(row => row.repeats) == [none, none, 1, 1, 1, none, 2]
}

test "the largest costs add up exactly" {
  most = Int.max_value()
  accounts = ledger_after([("x", most, :maybe_charged)])
  planned = of(accounts, queries.parse("{most} a\n{most} b"), 0)
  expect planned.rows[1].total_spent == i128(most) * 2
  expect planned.rows[1].remaining == i128(most) * -3 and planned.budget_needed == i128(most) * 3
}
