// How long a reply makes the client wait: what its headers ask for, and what stands in for that if
// they don't say.
import time
import web
import ./wire

// What a response's headers were found to ask for.
pub data Asked {
  retry_after: Duration? = none,  // the longest that could be read
  may_have_missed: Bool = false,  // It's a 429 or a 503 whose headers couldn't all be read.
}

pub fn asked_by(response: web.Response, now: Moment) -> Asked {
  Asked {
    retry_after: longest_retry_after(response.headers, now),
    may_have_missed: response.status is 429 | 503 and not wire.has_all_headers(response),
  }
}

// A busy server is given a whole window if it doesn't say how long to wait, or may have said more
// than was read.
pub fn wait_after(asked: Asked, is_busy: Bool, window: Duration) -> Duration {
  if asked.may_have_missed { return max(asked.retry_after else 0s, window) }
  asked.retry_after else if is_busy { window } else { 0s }
}

// The spec of `wait_after`, for claims. It's written out again so that one slip can't change both.
pub spec fn wait_owed(asked: Asked, is_busy: Bool, window: Duration) -> Duration {
  match asked.retry_after {
    some(wait) if asked.may_have_missed => max(wait, window)
    some(wait) => wait
    none if asked.may_have_missed or is_busy => window
    none => 0s
  }
}

// A date is measured by the server's own clock, in case this machine's is ahead of it.
fn longest_retry_after(headers: web.Headers, now: Moment) -> Duration? {
  dates = possible_values(headers, "date").filter_map(value => time.parse_http(value, now))
  server_now = dates.first() else now
  values = possible_values(headers, "retry-after")
  values.filter_map(value => time.parse_retry_after(value, server_now, limit: forever)).max()
}

// A gateway may add a header of its own, or join two with a comma. A date can have a comma too, so
// this gives each piece both alone and with the next, for the caller to keep those that it can
// read.
fn possible_values(headers: web.Headers, name: Str) -> List<Text> {
  var values = List<Text>()
  for header in headers.all(name) {
    pieces = header.split(',').list()
    for index, piece in pieces {
      values.push(piece.trim())
      if pieces.get(index + 1) is some(next) { values.push("{piece},{next}".trim()) }
    }
  }

  values
}
