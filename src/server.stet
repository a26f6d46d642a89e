// One request to the noisy-answer server, and what its reply means. README.md has the protocol.
import json { Json }
import time
import web
import ./address { Address }
import ./ledger { Outcome }
import ./queries { Micros, Query }
import ./wire

pub type Server { api: web.Client, pub readonly address: Address }

// The client has no `retry`, since every try has to go through the ledger and the pacer.
pub fn at(url: Url, timeout: Duration) -> Server {
  claim if succeeds { result.timeout() == timeout }

  Server { api: web.Client { site: web.site(url), timeout }, address: address.of(url) }
}

pub spec fn Server.timeout(self) -> Duration? { @api.timeout }

pub type Status =
  | answered
  | busy     // The server has asked for fewer requests.
  | failed   // Another try may work.
  | refused  // Another try would end the same way.

// `wait` is what the server asked for, and `reason` is for the analyst to read.
pub data Reply {
  status: Status,
  outcome: Outcome,
  was_already_charged: Bool = false,
  wait: Duration? = none,
  may_have_missed_wait: Bool = false,  // It's a 429 or a 503 whose headers couldn't all be read.
  reason: Text = "",
}

data Question is Json { query: Text, cost: Micros }

data Body { answer: Text? = none, already_charged: Bool? = none, error: Text? = none }

spec fn is_turned_down(response: web.Response) -> Bool {
  400 <= response.status < 500 and response.status is not 408 | 409
}

// Sends the query once.
pub fn Server.ask(self, query: Query) -> Reply {
  claim web.Http.send.calls.size <= 1
  claim before web.Client.send(_, _, call) {
    call.headers is [("idempotency-key", sent_key)] and sent_key == query.key()
  }

  claim before web.Client.send(_, _, call) {
    call.body is :json(sent_body)
      and json.spells(sent_body, Question { query: query.text, cost: query.cost })
  }

  // Nothing below this function may repeat the request, or give it longer than the timeout.
  claim before web.Client.send(api, _, call) {
    call.effect is :once
      and call.max_redirects == 0
      and call.timeout is none
      and api.timeout == @timeout()
  }

  // A request is only taken to have charged nothing if it never left, or the server turned it down.
  claim any web.Client.send(_, _, _) returned sent {
    match result.outcome {
      :not_sent => sent is :not_sent(_) | :invalid(_)
      :answered(_) => sent is :response(response) and response.status == 200
      :never_charged =>
        sent is :response(response) and is_turned_down(response) and response.status != 429
      :had_no_effect =>
        sent is :not_sent(_) or (sent is :response(response) and is_turned_down(response))
      :maybe_charged => true
    }
  }

  // It's taken to have sent nothing just if the HTTP client is sure of that, and then has no wait.
  claim any web.Client.send(_, _, _) returned sent {
    (result.outcome is :not_sent)
      == (sent is :not_sent(_) | :invalid(_) and sent is not :not_sent(:needs_client_certificate))
  }

  claim if result.outcome is :not_sent {
    result.wait is none and not result.may_have_missed_wait and result.status is not :busy
  }

  key = query.key()
  body = json.encode(Question { query: query.text, cost: query.cost })
  request = web.Request {
    method: "POST",
    headers: [("idempotency-key", key)],
    body: :json(body),
    effect: :once,        // Otherwise the key would let the connection pool resend it, unpaced.
    status_only: true,    // The status and Retry-After count even if the rest breaks off.
    truncate_body: true,  // The body is still waited for, until the timeout.
  }

  sent = @api.send("/queries", request)
  match sent {
    :response(response) => read_response(response, Clock.now())
    :not_sent(cause) => Reply {
      status: if cause.is_lasting() { :refused } else { :failed },
      // With TLS 1.3, a server only turns down a client's certificate once the request has left.
      outcome: if cause is :needs_client_certificate { :had_no_effect } else { :not_sent },
      reason: sent.describe(),
    }
    :invalid(_) => Reply { status: :refused, outcome: :not_sent, reason: sent.describe() }
    :timed_out | :lost(_) | :canceled(_) | :truncated(_, _) | :too_large(_, _) => Reply {
      status: :failed,
      outcome: :maybe_charged,
      reason: sent.describe(),
    }
  }
}

fn read_response(response: web.Response, now: Moment) -> Reply {
  body = read_body(response.body)
  wait = requested_wait(response.headers, now)
  was_already_charged = body.already_charged == true
  if response.status == 200 and body.answer is some(answer) {
    return Reply { status: :answered, outcome: :answered(answer), was_already_charged, wait }
  }

  has_all_headers = wire.has_all_headers(response)
  detail = body.error else "no answer"
  Reply {
    status: status_of(response.status, has_all_headers and wait is not none),
    outcome: outcome_of(response.status, body.already_charged),
    was_already_charged,
    wait,
    may_have_missed_wait: response.status is 429 | 503 and not has_all_headers,
    reason: "HTTP {response.status}: {detail}",
  }
}

// A proxy's error page says nothing about the charge, and nor does a body that was cut off.
fn read_body(bytes: [u8]) -> Body {
  document = json.parse(bytes) catch json.Error(_) { return Body {} }
  answer = document.at("answer").json()
  is_number = answer.get(0) is some('-' | '0'..='9')
  Body {
    answer: if is_number { answer } else { none },
    already_charged: document.at("already_charged").as_bool(),
    error: document.at("error").as_text(),
  }
}

// A date is measured by the server's own clock, in case this machine's is ahead of it.
fn requested_wait(headers: web.Headers, now: Moment) -> Duration? {
  dates = possible_values(headers, "date").filter_map(value => time.parse_http(value, now))
  server_now = dates.first() else now
  values = possible_values(headers, "retry-after")
  values.filter_map(value => time.parse_retry_after(value, server_now, limit: forever)).max()
}

// A gateway may add a header of its own, or join two with a comma. A date can have a comma too, so
// this gives each piece both alone and with the next, for the caller to keep those that it can
// read.
fn possible_values(headers: web.Headers, name: Str) -> List<Text> {
  var values = List<Text>()
  for header in headers.all(name) {
    pieces = header.split(',').list()
    for index, piece in pieces {
      values.push(piece.trim())
      if pieces.get(index + 1) is some(next) { values.push("{piece},{next}".trim()) }
    }
  }

  values
}

// These two tables are for a response with no answer. A 409 means that an earlier request with the
// same key is still being worked on.
table status_of(code: u16, asks_for_wait: Bool) -> Status {
  429        | _    => :busy
  503        | true => :busy
  408 or 409 | _    => :failed
  300..=499  | _    => :refused
  _          | _    => :failed
}

// Only a final refusal can clear a key. After any other reply, an earlier request that timed out
// may still reach the server and be charged.
table outcome_of(code: u16, already_charged: Bool?) -> Outcome {
  _          | some(true)  => :maybe_charged
  408 or 409 | _           => :maybe_charged
  429        | _           => :had_no_effect
  400..=499  | some(false) => :never_charged
  400..=499  | none        => :had_no_effect
  _          | _           => :maybe_charged
}
