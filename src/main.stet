// paced QUERIES --server URL --ledger FOLDER --budget MICROS --limit N --window TIME
//
// Sends a file's queries to a noisy-answer server, and prints each answer beside its query.
import cli
import io
import settings
import system
import ./carryover
import ./entry { Damaged }
import ./history { History }
import ./journal
import ./ledger { Ledger }
import ./limits { Limits, Tries }
import ./pacer
import ./plan
import ./queries { Query }
import ./report
import ./sender { Sender }
import ./server { Server }
import ./wire

// Every request goes through the function that checks the budget, the pace and the ledger.
claim never uses network except [Server.ask]
claim never uses Server.ask except [Sender.try_once]

// Nothing else writes a file, or adds to the ledger's.
claim never uses files except [files.read, journal.open, journal.Journal.save]
claim never uses journal.Journal.save except [Sender.new, Sender.try_once, Sender.reuse]

// No run gets a sender without the opening checks.
claim never uses Sender.new except [start]

// Sends queued queries to a noisy-answer server, within its request limit and your budget.
data Options {
  file: cli.File,              // a line for each query: its cost in micro-units, and then its text
  server: cli.Setting,         // the server's address
  ledger: cli.File,            // where spending is recorded. Use the same folder for every run
  budget: queries.Micros,      // the whole budget, in micro-units
  limit: pacer.MaxRequests,    // the most requests that the server allows in one window
  window: pacer.WindowLength,  // the length of the server's window, such as 60s
  timeout: Timeout = 10s,      // how long to wait for each reply
  tries: Tries = 5,            // stop when a query has failed this many times
  moved: Bool,                 // this is the ledger's own server, at a new address
  forget_wait: Bool,           // drop every wait that the server asked of earlier runs
  reuse: Bool,                 // take an earlier answer to the same text and cost, for nothing
  plan: Bool,                  // show what the run would do, and send and save nothing
}

Options is cli.Cli {
  file as "QUERIES",
  server as "--server URL",
  ledger as "--ledger FOLDER",
  budget as "--budget MICROS"
}

type Timeout = Duration where it > 0s

table Exit     | code: u8 {
  over_budget  | 1
  cannot_start | 2
  refused      | 3
  no_answer    | 4
  cannot_write | 5
}

data Failure { exit: Exit, message: LogLine }

fn cannot_start(message: LogLine) -> Failure { Failure { exit: :cannot_start, message } }

fn cannot_write_ledger(cause: io.Error) -> Failure {
  Failure { exit: :cannot_write, message: "can't write the ledger: {cause}" }
}

fn read_queue(path: Path) -> List<Query> {
  contents = io.read_text(path) catch e { fail cannot_start("{e}") }
  queries.parse(contents) catch e {
    fail cannot_start("line {e.line_number}: {e.mistake.message}")
  }
}

fn Options.remote(self) -> Server {
  url = settings.parse_url(@server.setting())
    else fail cannot_start("--server has to be an http or https URL")
  server.at(url, @timeout) catch e { fail cannot_start("--server: {e}") }
}

fn Options.limits(self) -> Limits {
  Limits {
    budget: @budget,
    max_requests: @limit,
    window: @window,
    timeout: @timeout,
    tries: @tries,
  }
}

// Fails unless the ledger can be used with this server and this file.
fn check_history(history: History, options: Options, remote: Server, queue: [Query]) {
  proved require every index, query in queue { query.position == index + 1 }

  takes_any_address = options.moved or history.ledger.is_empty()
  if history.address is some(saved) and saved != remote.address and not takes_any_address {
    fail cannot_start(
      "the ledger belongs to {Text(saved)}, so pass --moved only if {Text(remote.address)} is the same server"
    )
  }

  if history.ledger.first_conflict(queue) is some(sent) {
    // A query that reused an answer needn't ever have been sent, so it's said to be answered.
    is_reused = history.ledger.answers.get(sent.position - 1)?.source is not none
    verb = if is_reused { "answered" } else { "sent" }
    fail cannot_start(
      "query {sent.position} was {verb} as {sent.text} at a cost of {sent.cost}, and has to stay that way"
    )
  }
}

// What a run or a plan works from, once it has passed the opening checks.
data Inputs { queue: List<Query>, remote: Server, history: History }

// The opening steps of both a run and a plan, so that the two are refused in the same words. They
// differ only in how they `load` the ledger. Whatever that returns beside the history is passed on.
fn read_inputs<T>(
  options: Options,
  load: fn() -> (T, History) fails io.Error | Damaged,
) -> (T, Inputs) {
  queue = read_queue(options.file.path())
  remote = options.remote()
  (loaded, history) = load() catch e {
    fail cannot_start(match e {
      io.Error { reason: :busy, .. } => "another run is using the ledger"
      io.Error(cause) => "can't open the ledger: {cause}"
      Damaged(damage) => "the ledger is damaged at line {damage.line_number}"
    })
  }

  check_history(history, options, remote, queue)
  (loaded, Inputs { queue, remote, history })
}

// Returns the sender, and the queries that it's to answer.
fn start(options: Options) -> (Sender, List<Query>) {
  claim if succeeds {
    any read_queue(_) returned queue { result.1 == queue }
  }

  claim if succeeds {
    every index, query in result.1 { query.position == index + 1 }
  }

  // The sender keeps to the analyst's options, and only starts on a file that fits the ledger.
  claim before Sender.new(_, limits, _, history, forget_wait) {
    limits.budget == options.budget
      and limits.max_requests == options.limit
      and limits.window == options.window
      and limits.timeout == options.timeout
      and forget_wait == options.forget_wait
      and any read_queue(_) returned queue {
        Ledger.first_conflict(history.ledger, queue) returned none
      }
  }

  // Answers and holds are never taken to another address, unless the server has moved.
  claim before Sender.new(remote, _, _, history, _) {
    if history.address is some(saved) and saved != remote.address {
      options.moved or (history.ledger.answers.is_empty() and history.ledger.held.is_empty())
    }
  }

  (open_journal, inputs) = read_inputs(options, () => journal.open(options.ledger.path()))
  if open_journal.is_empty() {
    Log.line("paced: starting a new ledger in {system.unquoted_line(options.ledger.text())}")
  }

  Inputs { queue, remote, history } = take inputs
  sending = Sender.new(
    remote,
    options.limits(),
    open_journal,
    history,
    options.forget_wait,
  ) catch e {
    fail cannot_write_ledger(e)
  }

  (sending, queue)
}

fn print(text: Str) {
  io.write_stdout(text) catch e {
    fail Failure { exit: :cannot_write, message: "can't print the answers: {e}" }
  }
}

fn explain(stop: sender.Stop, query: Query, remaining: Int) -> Failure {
  match stop {
    :over_budget => Failure {
      exit: :over_budget,
      message: "stopped before query {query.position}, which costs {query.cost} with {remaining} remaining",
    }
    :refused(reason) => Failure {
      exit: :refused,
      message: "query {query.position} was refused: {reason}",
    }
    :out_of_tries(reason) => Failure {
      exit: :no_answer,
      message: "query {query.position} got no answer, and can safely be sent again: {reason}",
    }
  }
}

// Prints the answers that earlier runs got, and then each new one as it comes.
fn send_queue(edit sending: Sender, queue: [Query], budget: queries.Micros, reuse: Bool) {
  proved require every index, query in queue { query.position == index + 1 }

  // Each new answer is to the file's query in that place, and success means that none is left.
  claim every index in old sending.ledger.answers.size..sending.ledger.answers.size {
    queue.get(index) == sending.ledger.answers[index].query
  }

  claim if succeeds { sending.ledger.answers.size == queue.size }

  // With `reuse`, no repeat is sent, and each takes the earliest answer. No other query takes one.
  claim before Sender.answer(_, query) {
    not reuse or not queries.is_repeat(queue, query.position - 1)
  }

  claim every index in old sending.ledger.answers.size..sending.ledger.answers.size {
    queries.is_source(sending.ledger.answers[index].source, queue, index, reuse)
  }

  print(report.header + report.rows(sending.ledger, 0))
  sources = queries.sources(queue, reuse)
  for query in queue[sending.ledger.answers.size..] {
    {
      match sources[query.position - 1] {
        some(source) => sending.reuse(query, source)
        none => sending.answer(query)
      }
    } catch e {
      fail match e {
        sender.Stop(stop) => explain(stop, query, sending.ledger.remaining_for(query, budget))
        io.Error(cause) => cannot_write_ledger(cause)
      }
    }

    print(report.rows(sending.ledger, query.position - 1))
  }
}

fn report_failure(failure: Failure) -> u8 {
  io.report(failure.exit.code, "paced: {failure.message}")
}

fn run(options: Options) -> u8 {
  // Nothing is printed from a ledger until it has passed the opening checks.
  claim before io.write_stdout(_) { start returned _ }
  claim before send_queue(_, _, _, reuse) { reuse == options.reuse }

  var (sending, queue) = start(options)
  var exit_code: u8 = 0
  send_queue(edit sending, queue, options.budget, options.reuse) catch failure {
    exit_code = report_failure(failure)
  }

  io.report(exit_code, "paced: {report.summary(sending.ledger, queue.size, options.budget)}")
}

fn peek_history(folder: Path) -> History {
  saved = journal.peek(folder)
  if saved is none { Log.line("paced: no ledger yet, so this plans a first run") }
  saved else History { ledger: Ledger.new() }
}

fn show_plan(options: Options) -> u8 {
  // A plan is of the analyst's options, and of a file that fits the ledger.
  claim before plan.of(accounts, queue, budget, reuse) {
    budget == options.budget
      and reuse == options.reuse
      and Ledger.first_conflict(accounts, queue) returned none
  }

  // Nothing is printed from a ledger until it has passed the opening checks.
  claim before io.write_stdout(_) { check_history returned _ }

  (_, inputs) = read_inputs(options, () => ((), peek_history(options.ledger.path())))
  planned = plan.of(inputs.history.ledger, inputs.queue, options.budget, options.reuse)
  now = Clock.now()
  earlier = carryover.of(inputs.history, options.limits(), options.forget_wait, now)
  seconds = earlier.seconds_to_send(planned.send_count(), now)
  var exit_code: u8 = if planned.stops_at_budget() { Exit.over_budget.code } else { 0 }

  io.write_stdout(report.plan_header + report.plan_rows(planned)) catch e {
    exit_code =
      report_failure(Failure { exit: :cannot_write, message: "can't print the plan: {e}" })
  }

  io.report(exit_code, "paced: {report.plan_summary(planned, seconds)}")
}

fn run_or_plan() -> u8 {
  claim before run(options) { not options.plan }

  options = cli.read<Options>("paced") catch e { return cli.report(e) }
  if options.plan {
    return show_plan(options) catch failure { report_failure(failure) }
  }

  run(options) catch failure { report_failure(failure) }
}

fn main() -> u8 {
  // With --plan, nothing is sent and no file is changed.
  claim never uses run except [run_or_plan]
  claim never uses network except [run]
  claim never uses files except [files.read, run]

  // The prover can't check a `before` claim beside this provider, so that's in `run_or_plan`.
  with Http = wire.TappedClient {} { run_or_plan() }
}
