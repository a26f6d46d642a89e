// What the analyst reads: the answers as CSV, and a summary of the spending.
import csv
import ./ledger { Answer, Ledger }
import ./queries { Micros }

pub const header = "position,query,cost,answer,total_spent\n"

// Each row's total includes its own cost, and what was spent before these answers.
pub fn rows(answers: [Answer], spent_before: Micros) -> Text {
  // No cell needs guarding against a formula: a query is the analyst's own, and the rest are
  // numbers.
  var writer = csv.Writer.for_programs(',', line_ending: :lf), total = spent_before
  for answer in answers {
    query = answer.query
    total += query.cost
    writer.write_row(["{query.position}", query.text, "{query.cost}", answer.value, "{total}"])
  }

  writer.take_text()
}

pub fn summary(accounts: Ledger, query_count: Int, budget: Micros) -> LogLine {
  spending: LogLine = "answered {accounts.answers.size} of {query_count}, and spent {accounts.spent} of {budget} micro-units"
  if accounts.held.is_empty() { return spending }
  "{spending}, with {accounts.held_total()} more held for what the server may have charged"
}

test "a row has the answer beside its query, and the total so far" {
  answers = [
    Answer { query: queries.Query { position: 2, text: `sum "a", b`, cost: 5 }, value: "-3.50" },
    Answer { query: queries.Query { position: 3, text: "count", cost: 7 }, value: "1e3" },
  ]
  expect rows(answers, 10) == `2,"sum ""a"", b",5,-3.50,15` + "\n3,count,7,1e3,22\n"
}
