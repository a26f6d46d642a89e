import time
import ./waits { RetryAfter, longest_of }

const query = Query { position: 3, text: `count where name = "Zoë"`, cost: 250 }

fn reply_to(sent: web.SendResult) -> Reply {
  with Http = web.FakeHttp { replies: [sent] } { at("https://noise.example", 10s).ask(query) }
}

fn meaning_of(sent: web.SendResult) -> (Status, Outcome) {
  reply = reply_to(sent)
  (reply.status, reply.outcome)
}

test "a query is posted once, with its key and its cost" {
  var http = web.FakeHttp { replies: [:timed_out] }
  with Http = edit http { _ = at("https://noise.example/v1", 10s).ask(query) }

  expect http.sent.size == 1
  expect http.sent[0].url == "https://noise.example/v1/queries"
  expect http.sent[0].header("idempotency-key") == query.key()
  expect http.sent[0].body == `{"query":"count where name = \"Zoë\"","cost":250}`.bytes
}

test "an answer is kept as the server wrote it" {
  value = each("12", "-0.50", "1.5e300", "123456789012345678901234567890")
  was_already_charged = each(false, true)
  expect reply_to(
    web.reply(200, "\{\"answer\": {value} , \"already_charged\": {was_already_charged}}")
  ) == Reply { status: :answered, outcome: :answered(value), was_already_charged }
}

test "an answer that doesn't mention a charge isn't reported as a repeat" {
  expect reply_to(web.reply(200, `{"answer": 4}`))
    == Reply { status: :answered, outcome: :answered("4") }
}

test "a success with no number in it is tried again, and may have been charged" {
  body = each("", "<html>", `{"answer": 4`, `{"answer": null}`, `{"answer": "4"}`, `{}`)
  expect meaning_of(web.reply(200, body)) == (:failed, :maybe_charged)
}

test "a request with no reply may have been charged, unless it never left" {
  expect meaning_of(:timed_out) == (:failed, :maybe_charged)
  expect meaning_of(:not_sent(:timed_out)) == (:failed, :not_sent)
  expect meaning_of(:not_sent(:denied)) == (:refused, :not_sent)
  expect meaning_of(:not_sent(:needs_client_certificate)) == (:refused, :had_no_effect)
}

test "only a final refusal that says so clears a key" {
  uncharged = `{"error": "no", "already_charged": false}`
  expect meaning_of(web.reply(each(400, 402), uncharged)) == (:refused, :never_charged)
  expect meaning_of(web.reply(404, "<html>")) == (:refused, :had_no_effect)
  expect meaning_of(web.reply(422, `{"already_charged": true}`)) == (:refused, :maybe_charged)
  expect meaning_of(web.reply(303, uncharged)) == (:refused, :maybe_charged)
  expect meaning_of(web.reply(429, uncharged)) == (:busy, :had_no_effect)
  expect meaning_of(web.reply(each(408, 409, 500, 503), uncharged)) == (:failed, :maybe_charged)
}

test "a wait is read from any response, however long it is" {
  expect reply_to(web.reply(each(200, 400, 429, 500), "", [("retry-after", "7")])).wait.retry_after
    == 7s
  expect reply_to(web.reply(429, "", [("retry-after", "864000")])).wait.retry_after == 240h
  expect reply_to(web.reply(429, "", [("retry-after", "soon")])).wait.retry_after is none
  expect reply_to(web.reply(503, "", [("retry-after", "7")])).status is :busy
}

test "a gateway's short wait doesn't hide the server's long one" {
  headers = [("retry-after", "1"), ("retry-after", "90")]
  expect reply_to(web.reply(429, "", headers)).wait.retry_after == 90s
}

test "waits that a gateway has joined count as separate headers" {
  (joined, wait) = each(
    ("5, 20", 20s),
    ("20,5", 20s),
    ("5, Sun, 06 Nov 1994 08:50:07 GMT", 30s),
    ("Sunday, 06-Nov-94 08:50:07 GMT, Sun Nov  6 08:50:17 1994, 5", 40s),
  )
  headers = [("date", "Sun, 06 Nov 1994 08:49:37 GMT"), ("retry-after", joined)]
  expect reply_to(web.reply(429, "", headers)).wait.retry_after == wait
}

test "a wait until a date is measured by the server's clock" {
  headers = [
    ("date", "Sun, 06 Nov 1994 08:49:37 GMT"),
    ("retry-after", "Sun, 06 Nov 1994 08:50:07 GMT"),
  ]
  expect reply_to(web.reply(429, "", headers)).wait.retry_after == 30s
}

test "the server's clock is the first that a joined Date header gives" {
  headers = [
    ("date", "Sun, 06 Nov 1994 08:49:37 GMT, Sun, 06 Nov 1994 08:49:47 GMT"),
    ("retry-after", "Sun, 06 Nov 1994 08:50:07 GMT"),
  ]
  expect reply_to(web.reply(429, "", headers)).wait.retry_after == 30s
}

test "a wait until a date is measured by this machine's clock if the server gives no time" {
  until = time.format_http(Clock.now() + 30s)
  expect reply_to(web.reply(429, "", [("retry-after", until)])).wait.retry_after is some(wait)
    and 29s <= wait <= 30s
}

test "a response's wait is the longest that it asks for, in any form" (values: List<RetryAfter>) {
  now = Clock.now()
  var headers: List<(Text, Text)> = [("date", time.format_http(now))]
  for value in values { headers.push(("retry-after", value.text(now))) }

  response = web.reply(429, "", headers.map(((name, value)) => (name[..], value[..])))
  expect reply_to(response).wait.retry_after == longest_of(values)
}
