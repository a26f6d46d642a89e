// Takes a query through its tries: reserve the cost, wait for a turn, write it down, send, settle.
// Or gives it an earlier query's answer, which only has to be written down. `Sender.new` is in
// resume.stet.
part resume

import backoff
import format { Flat }
import tasks
import ./carryover
import ./entry { Ending, Entry, Request, Reuse }
import ./history { History }
import ./history_spec {
  address_in, forgotten_in, is_history_of, is_in_doubt, request_endings_in, shows,
}
import ./journal { Journal }
import ./ledger { Answer, Ledger }
import ./limits { Limits }
import ./pacer { Pacer }
import ./queries { Position, Query }
import ./server { Reply, Server }
import ./waits { wait_after, wait_owed }

const first_retry_delay = 1s
const longest_retry_delay = 1m
const shortest_wait_to_mention = 10s

// Why a query has no answer. A Text is the last reply's reason.
pub type Stop = over_budget | refused(Text) | out_of_tries(Text)

pub type Sender {
  pub readonly ledger: Ledger,
  journal: Journal,
  pacer: Pacer,
  server: Server,
  limits: Limits,
}
  claim @pacer.limit.n == @limits.max_requests and @pacer.limit.per == @limits.window
  claim @server.timeout() == @limits.timeout

  // The budget is checked against just what the saved entries show, in this run as in the next.
  claim shows(@journal.entries, @ledger)

  // The saved ledger belongs to the server that the requests go to.
  claim address_in(@journal.entries) == @server.address

  // The limits and the server stay as they were given, and no request, pause or entry is forgotten.
  claim every method {
    @limits == old @limits
      and @server.address == old @server.address
      and forgotten_in(@journal.entries) == forgotten_in(old @journal.entries)
      and @pacer.paused_until >= old @pacer.paused_until
      and @pacer.ends.size >= old @pacer.ends.size
      and @pacer.ends[..old @pacer.ends.size] == old @pacer.ends
      and @journal.entries.size >= old @journal.entries.size
      and @journal.entries[..old @journal.entries.size] == old @journal.entries
  }

// Gives the first unanswered query the answer that was bought at `source`. That's no request, so
// neither the budget nor the pacer has a say.
pub fn Sender.reuse(edit self, query: Query, source: Position) {
  require @ledger.can_reuse(query, source)

  // Nothing is sent, spent, released or counted toward the limit.
  claim never uses network
  claim @ledger.spent == old @ledger.spent and @ledger.held == old @ledger.held
  claim identical(@pacer, old @pacer)

  // The answer is taken just if it's saved.
  claim succeeds == (Journal.save returned _)
  claim if succeeds {
    @ledger.answers.last() is some(answer)
      and answer.query == query
      and answer.source == source
      and @ledger.answers == old @ledger.answers + [answer]
  } else {
    @ledger.answers == old @ledger.answers
  }

  @journal.save(:reused(Reuse { query: Flat(query), source }))
  @ledger.reuse(query, source)
  Log.line("paced: query {query.position} reuses the answer to query {source}")
}

// Sends the first unanswered query until it has an answer, which is in the ledger when this
// returns.
pub fn Sender.answer(edit self, query: Query) {
  require query.position == @ledger.answers.size + 1
  claim if succeeds {
    @ledger.answers.last() is some(answer)
      and answer.query == query
      and answer.source is none
      and @ledger.answers == old @ledger.answers + [answer]
  } else {
    @ledger.answers == old @ledger.answers
  }

  var failures = 0
  loop {
    reply = @try_once(query)
    if reply.wait.may_have_missed {
      Log.line("paced: the reply's headers couldn't be read, so a wait may have been missed")
    }

    match reply.status {
      :answered => {
        if reply.was_already_charged {
          Log.line("paced: query {query.position} had already been charged, and is counted once")
        }

        return
      }
      :refused => fail Stop.refused(reply.reason)
      :busy => {}
      :failed => {
        failures += 1
        if failures == @limits.tries { fail Stop.out_of_tries(reply.reason) }
      }
    }

    Log.line("paced: query {query.position} will be sent again: {reply.reason}")
    sleep(backoff.delay_after(failures, first_retry_delay, longest_retry_delay))
  }
}

// A try is a request unless it's known to have sent nothing.
spec fn has_made_a_request() -> Bool {
  any Server.ask(_, _) returned reply { reply.outcome is not :not_sent }
}

// The latest request counts from `time` or later, and nothing is sent until then.
spec fn is_counted_until(pacer: Pacer, time: MonotonicTime) -> Bool {
  pacer.ends.last() is some(end) and time <= end <= pacer.paused_until
}

spec fn wait_owed_for(reply: Reply, limits: Limits) -> Duration {
  wait_owed(reply.wait, reply.status is :busy, limits.window)
}

fn Sender.try_once(edit self, query: Query) -> Reply {
  // At most one request is sent, and only if the budget covers it on top of all that may have been
  // charged, the pacer allows it, and it's on disk with its timeout.
  claim Server.ask.calls.size <= 1
  claim before Server.ask(_, sent) {
    extra = if (old @ledger).held.has(sent) { 0 } else { sent.cost }
    sent == query
      and sent.position == (old @ledger).answers.size + 1
      and (old @ledger).exposure() + extra <= (old @limits).budget
  }

  claim before Server.ask(_, _) {
    last Pacer.delay(asked, now) returned none
      and identical(asked, old @pacer)
      and Clock.monotonic returned now
  }

  claim before Server.ask(asked, sent) {
    any Journal.save(_, entry) returned _ {
      entry is :sent(request) and request.query.value == sent and asked.timeout() == request.timeout
    }
  }

  // The pacer counts a request once. Any other try leaves it just as it was.
  claim if has_made_a_request() {
    @pacer.ends.size == old @pacer.ends.size + 1
  } else {
    identical(@pacer, old @pacer)
  }

  // A request is counted from no sooner than its reply, and so is the wait that it asks for.
  claim if has_made_a_request() {
    after Server.ask(_, _) returned reply {
      any Clock.monotonic() returned ended {
        is_counted_until(@pacer, ended)
          and @pacer.paused_until >= ended + wait_owed_for(reply, @limits)
      }
    }
  }

  // One that may still be on its way is counted from the end of its timeout.
  claim after Journal.save(_, entry) returned _ {
    if entry is :sent(_) {
      any Server.ask(_, _) returned reply {
        reply.outcome is not :maybe_charged
          or any Clock.monotonic() returned started {
            is_counted_until(@pacer, started + @limits.timeout)
          }
      }
    }
  }

  // Before this returns, the try's outcome is on disk, with its wait and its time.
  claim if succeeds {
    after Server.ask(_, _) returned reply {
      last Journal.save(_, saved) returned _
        and saved is :ended(ending)
        and ending.outcome == reply.outcome
        and ending.wait == wait_owed_for(reply, @limits)
        and Clock.now returned ending.at
    }
  }

  // If it was a request, that entry also has the grace that the pacer got.
  claim if succeeds and has_made_a_request() {
    after Server.ask(_, _) returned _ {
      last Journal.save(_, saved) returned _
        and saved is :ended(ending)
        and any Clock.monotonic() returned ended { @pacer.ends.last() == ended + ending.grace }
    }
  }

  // The query gets an answer just if its reply has one.
  claim @ledger.answers
    == if succeeds and result.outcome is :answered(value) {
      old @ledger.answers + [Answer { query, value }]
    } else {
      old @ledger.answers
    }

  // The total grows by the query's cost if it's answered, and otherwise stays as it was.
  claim @ledger.spent
    == old @ledger.spent + if succeeds and result.outcome is :answered(_) { query.cost } else { 0 }

  charge = @ledger.reserve(query, @limits.budget) catch refusal {
    match refusal {
      :over_budget => fail Stop.over_budget
      :out_of_order => panic("only the first unanswered query is sent")
    }
  }

  wait_for_turn(@pacer)
  @journal.save(:sent(Request { query: Flat(query), timeout: @limits.timeout })) catch e {
    @ledger.settle(charge, :not_sent)
    fail e
  }

  started = Clock.monotonic()
  reply = @server.ask(query)
  ended = Clock.monotonic()
  grace = grace_after(reply, ended - started, @limits.timeout)
  wait = wait_after(reply.wait, reply.status is :busy, @limits.window)
  if reply.outcome is not :not_sent { @pacer.count(ended + grace, ended + wait) }
  @journal.save(:ended(Ending { outcome: reply.outcome, at: Clock.now(), grace, wait })) catch e {
    @ledger.settle(charge, :maybe_charged)  // That's how the next run will find it.
    fail e
  }

  // The request's two entries only bear on whether its own query is in doubt.
  prove every other: Query {
    is_in_doubt(@journal.entries, other)
      == if other != query or reply.outcome is :had_no_effect | :not_sent {
        is_in_doubt(old @journal.entries, other)
      } else {
        reply.outcome is :maybe_charged
      }
  }

  @ledger.settle(charge, reply.outcome)
  reply
}

// After a broken connection or a gateway's error, the request may still be on its way to the
// server. So it's given the rest of its timeout to get there.
fn grace_after(reply: Reply, elapsed: Duration, timeout: Duration) -> Duration {
  if reply.outcome is :maybe_charged { max(timeout - elapsed, 0s).round_up(1ms) } else { 0s }
}

fn wait_for_turn(pacer: Pacer) {
  while pacer.delay(Clock.monotonic()) is some(delay) {
    if delay >= shortest_wait_to_mention {
      Log.line("paced: waiting {delay.round_up(1s)} until the server allows another request")
    }

    sleep(delay)
  }
}

fn sleep(time: Duration) {
  if tasks.sleep(time) is not :woke { panic("a run has no deadline, and nothing cancels it") }
}
