// What a run or a plan prints: pieces to expect, and readers for its rows and its time.
import ../queries { Query }
import ../report

pub const no_ledger = "paced: no ledger yet, so this plans a first run\n"

pub fn new_ledger_in(folder: Str) -> Text { "paced: starting a new ledger in {folder}\n" }

pub fn plan_text(rows: [Str]) -> Text { report.plan_header + rows.join("\n") + "\n" }

pub fn plan_summary(sends: Str, seconds: Int, budget: i128) -> Text {
  "paced: would send {sends} unanswered queries, in {seconds}s at best, and the whole file needs a budget of {budget}\n"
}

// The time that's given by the summary in a plan's messages.
pub fn planned_time(messages: Str) -> Duration {
  seconds = messages.cut_text(", in ").1?.cut('s').0 else panic("a plan has no time")
  1s * number(seconds)
}

// The columns that a run's rows have in common with a plan's. `query` has the cost that's printed.
pub data Spending { query: Query, total_spent: Int }

pub data PlanRow { spending: Spending, state: Text, will_send: Bool, remaining: Int }

pub fn spending_of_run(output: Str) -> List<Spending> {
  cells_of(output).map(cells => {
    [position, text, cost, _answer, total_spent] = cells else panic("a run has five columns")
    spending_of(position, text, cost, total_spent)
  })
}

// The rows for the file's queries. Those of dropped queries are left out.
pub fn rows_of_plan(output: Str) -> List<PlanRow> {
  cells_of(output).filter_map(cells => {
    [position, text, cost, state, will_send, total_spent, remaining, _repeats] =
      cells else panic("a plan has eight columns")
    if state == "dropped" {
      expect will_send == "no"
      return none
    }

    PlanRow {
      spending: spending_of(position, text, cost, total_spent),
      state,
      will_send: will_send == "yes",
      remaining: number(remaining),
    }
  })
}

fn spending_of(position: Str, text: Str, cost: Str, total_spent: Str) -> Spending {
  query = Query { position: number(position), text, cost: number(cost) }
  Spending { query, total_spent: number(total_spent) }
}

// No query in the output may have a comma.
fn cells_of(output: Str) -> List<List<Text>> {
  output.lines()[1..].map(line => line.split(',').map(cell => Text(cell)))
}

pub fn number(digits: Str) -> Int { digits.to_int() else panic("{digits} isn't a number") }
