import ./ledger { ledger_after }

test "nothing is sent from the first query that the budget can't cover, even if it's free" {
  planned = of(Ledger.new(), queries.parse("6 a\n4 b\n1 c\n0 d"), 10)
  expect planned.rows.map(row => row.will_send) == [true, true, false, false]
  expect planned.rows.map(row => row.remaining) == [4, 0, -1, -1]
  expect planned.send_count() == 2 and planned.unanswered_count() == 4
}

test "a held query's cost counts once" {
  accounts = ledger_after([("a", 6, :answered("1")), ("b", 4, :maybe_charged)])
  planned = of(accounts, queries.parse("6 a\n4 b\n0 b"), 10)
  expect planned.rows.map(row => row.state) == [:answered, :held, :new]
  expect planned.rows.map(row => row.will_send) == [false, true, true]
  expect planned.dropped.is_empty() and planned.budget_needed == 10
}

test "dropped queries are in the order in which they became held" {
  accounts = ledger_after([
    ("released", 1, :maybe_charged),
    ("kept", 2, :maybe_charged),
    ("released", 1, :never_charged),
    ("released", 1, :maybe_charged),
    ("kept", 2, :maybe_charged),
  ])
  planned = of(accounts, queries.parse(each("", "0 other")), 10)
  expect planned.dropped.map(query => query.text) == ["kept", "released"]
  expect planned.budget_needed == 3
}

test "a repeat names the lowest earlier position, in the file or among dropped queries" {
  accounts = ledger_after([
    ("x", 1, :maybe_charged),
    ("a", 1, :answered("1")),
    ("a", 1, :maybe_charged),
    ("b", 1, :answered("1")),
  ])
  planned = of(accounts, queries.parse("1 a\n1 b\n2 a\n1 x\n1 x\n1 X\n1 b"), 10)
  expect planned.rows.map(row => row.repeats) == [none, none, 1, 1, 1, none, 2]
}

test "the largest costs add up exactly" {
  most = Int.max_value()
  accounts = ledger_after([("x", most, :maybe_charged)])
  planned = of(accounts, queries.parse("{most} a\n{most} b"), 0)
  expect planned.rows[1].total_spent == i128(most) * 2
  expect planned.rows[1].remaining == i128(most) * -3 and planned.budget_needed == i128(most) * 3
}

test "a query that would reuse an answer costs 0 and isn't sent, even past the budget's end" {
  planned = of(Ledger.new(), queries.parse("6 a\n6 a\n4 a\n1 b\n1 b\n6 a"), 10, reuse: true)
  expect planned.rows.map(row => row.cost()) == [6, 0, 4, 1, 0, 0]
  expect planned.rows.map(row => row.will_send) == [true, false, true, false, false, false]
  expect planned.unanswered_count() == 6 and planned.budget_needed == 11
  expect planned.stops_at_budget()
}

test "answered repeats stay as they are, and an overspent budget doesn't stop a reuse" {
  queue = queries.parse("6 a\n6 a\n6 a\n6 a")
  var accounts = ledger_after([("a", 6, :answered("1")), ("a", 6, :answered("2"))])
  accounts.reuse(queue[2], 1)

  (with_reuse, without) = (of(accounts, queue, 0, reuse: true), of(accounts, queue, 0))
  expect with_reuse.rows.map(row => row.cost()) == [6, 6, 0, 0] and not with_reuse.stops_at_budget()
  expect without.rows.map(row => row.cost()) == [6, 6, 0, 6] and without.stops_at_budget()
}

test "a held query's hold is dropped if it reuses an answer, and still counts" {
  queue = queries.parse("6 a\n6 a\n1 b")
  var accounts = ledger_after([("a", 6, :answered("1")), ("a", 6, :maybe_charged)])
  is_taken = each(false, true)
  if is_taken { accounts.reuse(queue[1], 1) }

  planned = of(accounts, queue, 12, reuse: not is_taken)
  expect planned.rows[1].state == if is_taken { :answered } else { :new }
  expect planned.rows.map(row => row.remaining) == [0, 0, -1]
  expect planned.dropped == [queue[1]] and planned.budget_needed == 13
}
