// How a sender starts: it saves what the ledger needs before a new run, and takes up the pace that
// earlier runs left.
part of sender

// Carries on from where earlier runs stopped, and leaves the ledger belonging to this server.
pub fn Sender.new(
  take server: Server,
  limits: Limits,
  take journal: Journal,
  history: History,
  forget_wait: Bool = false,
) -> Sender {
  proved require is_history_of(history, journal.entries), server.timeout() == limits.timeout
  claim if succeeds {
    result.limits == limits and result.server.address == old server.address
  }

  // What's spent and held stays as it was, and a wait is only forgotten if the caller says so.
  spec found = old journal.entries
  claim if succeeds { result.ledger == history.ledger }
  claim before Journal.save(_, entry) { forget_wait or entry is not :forgot_waits(_) }
  claim if succeeds and not forget_wait {
    forgotten_in(result.journal.entries) == forgotten_in(found)
  }

  // No entry is lost, and no request is added. One that was cut off is saved as one that may be
  // charged, and has a whole timeout left: its own or this run's, whichever is longer.
  claim if succeeds {
    if found.last() is some(:sent(request)) {
      any Clock.now() returned at {
        grace = max(request.timeout, limits.timeout)
        ending = Ending { outcome: :maybe_charged, at, grace, wait: 0s }
        adds_no_request(result.journal.entries, found + [:ended(ending)])
      }
    } else {
      adds_no_request(result.journal.entries, found)
    }
  }

  claim if succeeds {
    any Clock.now() returned wall_now {
      any Clock.monotonic() returned now {
        saved = result.journal.entries
        carries_over(result.pacer, request_endings_in(saved), forgotten_in(saved), wall_now, now)
      }
    }
  }

  started = Clock.now()
  if history.cut_off is some(request) {
    journal.save(:ended(carryover.cut_off_ending(request, limits.timeout, started)))
  }

  if history.address != server.address { journal.save(:server(server.address)) }

  at = Clock.now()
  forgets = forget_wait and carryover.has_wait_left(history, at)
  if forgets { journal.save(:forgot_waits(at)) }

  pacer = carryover.of(history, limits, forgets, started).pacer(Clock.now(), Clock.monotonic())
  Sender { ledger: history.ledger, journal, pacer, server, limits }
}

// The entries are the earlier ones, and then only changes of address and forgotten waits.
spec fn adds_no_request(entries: [Entry], earlier: [Entry]) -> Bool {
  entries.size >= earlier.size
    and entries[..earlier.size] == earlier
    and every index in earlier.size..entries.size {
      entries[index] is :server(_) | :forgot_waits(_)
    }
}

// The pacer counts the latest requests, as many as a window can hold, and keeps to those of their
// waits that aren't forgotten. `wall_now` and `now` are one time on the two clocks.
spec fn carries_over(
  pacer: Pacer,
  endings: [Ending],
  forgotten: Int,
  wall_now: Moment,
  now: MonotonicTime,
) -> Bool {
  first = max(endings.size - pacer.limit.n, 0)
  latest = endings[first..]
  pacer.ends.size == latest.size and every index, ending in latest {
    ended = now + (min(ending.at, wall_now) - wall_now)
    ended + ending.grace <= pacer.ends[index] <= pacer.paused_until
      and (first + index < forgotten or ended + ending.wait <= pacer.paused_until)
  }
}
