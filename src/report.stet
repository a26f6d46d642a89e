// What the analyst reads: the answers or a plan as CSV, and a summary of the spending.
import csv
import ./ledger { Ledger }
import ./plan { Plan }
import ./queries { Micros }

pub const header = "position,query,cost,answer,total_spent\n"

// A row for each answer but the first `skipped`, with the total that was spent by the end of it.
pub fn rows(accounts: Ledger, skipped: Size) -> Text {
  require skipped <= accounts.answers.size

  // Each answer gets one row, in order, and the last row's total is the ledger's.
  claim csv.Writer.write_row.calls.size == accounts.answers.size - skipped
  claim before csv.Writer.write_row(_, cells) {
    count = skipped + csv.Writer.write_row.calls.size + 1
    answer = accounts.answers[count - 1]
    any total: Int {
      total == accounts.answers[..count].sum(earlier => earlier.cost())
        and (count < accounts.answers.size or total == accounts.spent)
        and cells == ["{count}", answer.query.text, "{answer.cost()}", answer.value, "{total}"]
    }
  }

  answers = accounts.answers[skipped..]
  var total = accounts.spent - answers.sum(answer => answer.cost())

  // No cell needs guarding against a formula: a query is the analyst's own, and the rest are
  // numbers.
  var writer = csv.Writer.for_programs(',', line_ending: :lf)
  for index, answer in answers {
    invariant csv.Writer.write_row.calls.size == index

    query = answer.query
    total += answer.cost()
    writer.write_row(["{query.position}", query.text, "{answer.cost()}", answer.value, "{total}"])
  }

  writer.take_text()
}

pub fn summary(accounts: Ledger, query_count: Int, budget: Micros) -> LogLine {
  spending: LogLine = "answered {accounts.answers.size} of {query_count}, and spent {accounts.spent} of {budget} micro-units"
  if accounts.held.is_empty() { return spending }
  "{spending}, with {accounts.held_total()} more held for what the server may have charged"
}

pub const plan_header = "position,query,cost,state,will_send,total_spent,remaining,repeats\n"

pub fn plan_rows(planned: Plan) -> Text {
  var writer = csv.Writer.for_programs(',', line_ending: :lf)
  for row in planned.rows {
    writer.write_row([
      "{row.query.position}",
      row.query.text,
      "{row.cost()}",
      row.state.name,
      if row.will_send { "yes" } else { "no" },
      "{row.total_spent}",
      "{row.remaining}",
      if row.repeats is some(position) { "{position}" } else { "" },
    ])
  }

  for query in planned.dropped {
    writer.write_row(["{query.position}", query.text, "{query.cost}", "dropped", "no", "", "", ""])
  }

  writer.take_text()
}

pub fn plan_summary(planned: Plan, seconds: i128) -> LogLine {
  sending: LogLine =
    "would send {planned.send_count()} of {planned.unanswered_count()} unanswered queries"
  "{sending}, in {seconds}s at best, and the whole file needs a budget of {planned.budget_needed}"
}
