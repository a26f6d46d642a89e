// One request to the noisy-answer server, and what its reply means. README.md has the protocol.
import json { Json }
import web
import ./address { Address }
import ./ledger { Outcome }
import ./queries { Micros, Query }
import ./waits

pub type Server { api: web.Client, pub readonly address: Address }

// The client has no `retry`, since every try has to go through the ledger and the pacer.
pub fn at(url: Url, timeout: Duration) -> Server {
  claim if succeeds { result.timeout() == timeout }

  Server { api: web.Client { site: web.site(url), timeout }, address: address.of(url) }
}

pub spec fn Server.timeout(self) -> Duration? { @api.timeout }

pub type Status =
  | answered
  | busy     // The server has asked for fewer requests.
  | failed   // Another try may work.
  | refused  // Another try would end the same way.

// `reason` is for the analyst to read.
pub data Reply {
  status: Status,
  outcome: Outcome,
  was_already_charged: Bool = false,
  wait: waits.Asked = waits.Asked {},
  reason: Text = "",
}

data Question is Json { query: Text, cost: Micros }

data Body { answer: Text? = none, already_charged: Bool? = none, error: Text? = none }

spec fn is_turned_down(response: web.Response) -> Bool {
  400 <= response.status < 500 and response.status is not 408 | 409
}

// Sends the query once.
pub fn Server.ask(self, query: Query) -> Reply {
  claim web.Http.send.calls.size <= 1
  claim before web.Client.send(_, _, call) {
    call.headers is [("idempotency-key", sent_key)] and sent_key == query.key()
  }

  claim before web.Client.send(_, _, call) {
    call.body is :json(sent_body)
      and json.spells(sent_body, Question { query: query.text, cost: query.cost })
  }

  // Nothing below this function may repeat the request, or give it longer than the timeout.
  claim before web.Client.send(api, _, call) {
    call.effect is :once
      and call.max_redirects == 0
      and call.timeout is none
      and api.timeout == @timeout()
  }

  // A request is only taken to have charged nothing if it never left, or the server turned it down.
  claim any web.Client.send(_, _, _) returned sent {
    match result.outcome {
      :not_sent => sent is :not_sent(_) | :invalid(_)
      :answered(_) => sent is :response(response) and response.status == 200
      :never_charged =>
        sent is :response(response) and is_turned_down(response) and response.status != 429
      :had_no_effect =>
        sent is :not_sent(_) or (sent is :response(response) and is_turned_down(response))
      :maybe_charged => true
    }
  }

  // It's taken to have sent nothing just if the HTTP client is sure of that, and then has no wait.
  claim any web.Client.send(_, _, _) returned sent {
    (result.outcome is :not_sent)
      == (sent is :not_sent(_) | :invalid(_) and sent is not :not_sent(:needs_client_certificate))
  }

  claim if result.outcome is :not_sent {
    result.wait.retry_after is none
      and not result.wait.may_have_missed
      and result.status is not :busy
  }

  key = query.key()
  body = json.encode(Question { query: query.text, cost: query.cost })
  request = web.Request {
    method: "POST",
    headers: [("idempotency-key", key)],
    body: :json(body),
    effect: :once,        // Otherwise the key would let the connection pool resend it, unpaced.
    status_only: true,    // The status and Retry-After count even if the rest breaks off.
    truncate_body: true,  // The body is still waited for, until the timeout.
  }

  sent = @api.send("/queries", request)
  match sent {
    :response(response) => read_response(response, Clock.now())
    :not_sent(cause) => Reply {
      status: if cause.is_lasting() { :refused } else { :failed },
      // With TLS 1.3, a server only turns down a client's certificate once the request has left.
      outcome: if cause is :needs_client_certificate { :had_no_effect } else { :not_sent },
      reason: sent.describe(),
    }
    :invalid(_) => Reply { status: :refused, outcome: :not_sent, reason: sent.describe() }
    :timed_out | :lost(_) | :canceled(_) | :truncated(_, _) | :too_large(_, _) => Reply {
      status: :failed,
      outcome: :maybe_charged,
      reason: sent.describe(),
    }
  }
}

fn read_response(response: web.Response, now: Moment) -> Reply {
  body = read_body(response.body)
  wait = waits.asked_by(response, now)
  was_already_charged = body.already_charged == true
  if response.status == 200 and body.answer is some(answer) {
    return Reply { status: :answered, outcome: :answered(answer), was_already_charged, wait }
  }

  detail = body.error else "no answer"
  Reply {
    status: status_of(response.status, wait.retry_after is not none, wait.may_have_missed),
    outcome: outcome_of(response.status, body.already_charged),
    was_already_charged,
    wait,
    reason: "HTTP {response.status}: {detail}",
  }
}

// A proxy's error page says nothing about the charge, and nor does a body that was cut off.
fn read_body(bytes: [u8]) -> Body {
  document = json.parse(bytes) catch json.Error(_) { return Body {} }
  answer = document.at("answer").json()
  is_number = answer.get(0) is some('-' | '0'..='9')
  Body {
    answer: if is_number { answer } else { none },
    already_charged: document.at("already_charged").as_bool(),
    error: document.at("error").as_text(),
  }
}

// These two tables are for a response with no answer. A 409 means that an earlier request with the
// same key is still being worked on.
//
// Being `busy` uses up no try. A 503 is only that if its headers are whole and ask for a wait. If
// they break off, it has `failed` and uses up a try, though its wait is still kept.
table status_of(code: u16, has_wait: Bool, may_have_missed_wait: Bool) -> Status {
  429        | _    | _     => :busy
  503        | true | false => :busy
  408 or 409 | _    | _     => :failed
  300..=499  | _    | _     => :refused
  _          | _    | _     => :failed
}

// Only a final refusal can clear a key. After any other reply, an earlier request that timed out
// may still reach the server and be charged.
table outcome_of(code: u16, already_charged: Bool?) -> Outcome {
  _          | some(true)  => :maybe_charged
  408 or 409 | _           => :maybe_charged
  429        | _           => :had_no_effect
  400..=499  | some(false) => :never_charged
  400..=499  | none        => :had_no_effect
  _          | _           => :maybe_charged
}
