import ./ledger { ledger_after }

test "a row has the answer beside its query, and the total so far" {
  accounts = ledger_after([
    ("count", 10, :answered("8")),
    (`sum "a", b`, 5, :answered("-3.50")),
    ("count", 7, :answered("1e3")),
  ])
  expect rows(accounts, 1) == `2,"sum ""a"", b",5,-3.50,15` + "\n3,count,7,1e3,22\n"
  expect rows(accounts, 3) == ""
}

test "a reused answer's row has the cost 0, and leaves the total as it was" {
  var accounts = ledger_after([("count", 10, :answered("8"))])
  accounts.reuse(queries.Query { position: 2, text: "count", cost: 10 }, 1)

  expect rows(accounts, 0) == "1,count,10,8,10\n2,count,0,8,10\n"
  expect rows(accounts, 1) == "2,count,0,8,10\n"
}

test "the summary adds up all that's held" {
  accounts = ledger_after([("count", 10, :maybe_charged), ("sum age", 5, :maybe_charged)])
  expect "{summary(accounts, 1, 100)}".ends_with(
    "with 15 more held for what the server may have charged"
  )
}

test "a plan has a row for each query in the file, and then for each that was dropped" {
  accounts = ledger_after([(`sum "a", b`, 5, :maybe_charged)])
  planned = plan.of(accounts, queries.parse("10 count\n7 count"), 20)
  expect plan_rows(planned).lines()
    == ["1,count,10,new,yes,10,5,", "2,count,7,new,no,17,-2,1", `1,"sum ""a"", b",5,dropped,no,,,`]
}
