# Reviews
The bug and the questions below have all been settled. NOTES.md has the rules and the limits as they are today.

## 2027-01-07, of 11aa6cf
One small bug, in keeping a wait. With a sound ledger and a server that keeps to the protocol, I found no double charge, overspent budget, crowded window, wrong answer or panic.

### What I tried
All of it was on the built program, against a scripted server on a real socket.
- About 80 odd replies: forms of `Retry-After`, odd headers, 1xx, and bodies that are slow, cut off, huge or not quite JSON.
- Odd query text, line endings and encodings, the edges of the options, and 26 spellings of `--server`.
- Signals during a request and during a wait, and two runs at once. A ledger that's cut short, doubled, linked, or replaced during a run. Output that's closed, full, or sent to the query file or the ledger.
- 150 random histories of 14 runs each, with edits, lost replies and `--reuse` on and off. Each run was compared with its plan, and with the server's charges, answers and arrival times.
- 3,000 queries at 200 a second through five kills, 40,000 in one run (3 ms each, at any length), a 50 MB query, and a ledger of a million answers (1.3 s).

### Bug
**1. A wait is lost, without warning, if the headers arrive whole but are wrong about how the body is sent.**

Input: a file with `5 count`, a new ledger, and `--budget 100 --limit 10 --window 2s`. The server's first reply is this, with CR LF line endings and a blank line after the `0`:

    HTTP/1.1 429 Too Many Requests
    Retry-After: 20
    Transfer-Encoding: chunked
    Transfer-Encoding: chunked

    0

Right answer: nothing is sent for 20 s. SPEC.md honors "any wait that the server asks for", and README.md says that `Retry-After` "is honored on any response whose headers arrive whole, even if its body doesn't". The limits in NOTES.md don't cover this.

What it did: it sent the query again after 2.1 s, and saved `"wait_ms":2000`. A wait is lost in the same way with `Transfer-Encoding: identity`, `Content-Length: x` or two different `Content-Length`s, and on a 503. With a plain `Content-Length: 0` it waits 20 s. It takes a faulty server or gateway, such as one that adds its own `Transfer-Encoding`.

### For the owner to decide
I saw each of these. They're allowed by README.md or NOTES.md, or left open, but could hurt. The worst are first.
1. **Should a run say when it drops the ledger's end, and refuse to drop much?** All that follows the last LF counts as one torn line. After `60 a` was answered, I overwrote the ledger with zeros from its second line on. A run of `70 b` with `--budget 100` erased that part without a word, and said "spent 70 of 100" when the server had charged 130. A ledger whose LFs have become CRs is erased whole.
2. **Should what follows a `?` tell servers apart?** After a run with `?dataset=trial`, one with `?dataset=real` sent nothing, printed the trial's answers and exited 0.
3. **Should a 4xx whose body can't be read hold its cost?** `60 a` got a 400 that began `{"already_charged": true,` and broke off. Nothing was held, so `70 b` in its place was then sent on a budget of 100. The same body in full does hold the cost.
4. **Should a key that's already charged be trusted when the ledger never sent it?** `5 a` was answered, the ledger was lost, and the line became `50 a`. The run printed the answer that was bought for 5 as costing 50, and said only that it "had already been charged".
5. **Should `--forget-wait`, or anything, undo a mistaken `--timeout`?** After one 500 with `--timeout 24h`, every later run waits out the day, whatever its own options are.
6. **Should a file with CRs alone be refused?** `5 a`, CR, `6 b` is sent and charged as one query. If such a file begins with a comment, the run says "answered 0 of 0" and exits 0.
7. **Should a run warn when it buys a query that it still holds?** A held `5 a` that's replaced, and later added at the file's end, is charged twice. And a held repeat that reuses an answer stays held for good, which is the open question in NOTES.md.
8. **Are these other ways to lose a wait acceptable?** `Retry-After: 5, 20`, as a gateway may join two headers, counts as unreadable, so the wait was one window of 2 s. A wait is also lost if the headers break off, if the run is killed while the body is still coming, or if the clock is set forward between runs (tried by backdating the ledger).
9. **Is 64 KiB enough for an answer's body?** A longer one fails on every try, so the query stays held and the run can't get past it until it's replaced.

## 2027-01-07, second review, of 66f0d3f
I found no new bug. The code hasn't changed since the review above, so its bug and its questions still stand.

### What I tried
All of it was on the built program, where the first review didn't look.
- HTTPS, by TLS 1.2 and 1.3: a bad certificate, a server that wants the client's, a reset or junk after a charge, a body with no length, two replies to one request, a kill, and 3,000 queries in one run.
- A 429 that comes before the query has been read, with queries of up to 30 MB. A run that's suspended past its timeout while the reply comes.
- A disk error, and a kill, at each write and sync of a short run with `--reuse`, and a ledger that runs out of room at 19 sizes. The next run always had the right rows, with each query charged once. A new ledger's folders are synced too.
- Ledgers written by three earlier builds, each killed during a request. Those builds refuse a ledger with today's entries, and leave it as it is.
- Saved times from before the machine started, out of order and far ahead. Real runs against their plans' times, at limits of 1 to 500. At 100 a day, a plan said 0s where the run waited 690s, which is within the slack that NOTES.md lists.
- 37 forms of the command line and its paths, queries from a pipe, a file that's edited during a run, and slow readers of both outputs.

### For the owner to decide
I saw each of these. They're allowed by README.md or NOTES.md, or left open, but could hurt. The worst are first, and the numbers go on from those above.

10. **Should a connection that was refused count toward the limit?** With `5 count` and `--limit 5 --window 24h`, the server was down for one run, whose five tries took 15 s. Once it was up, the next run said "waiting 86385s", though the server had seen no request. A mistyped port in a first run does the same, even once it's corrected. Neither `--forget-wait` nor `--moved` helps.
11. **Should a real run say when it starts a new ledger, as a plan does?** `60 a` was held and then replaced by `70 b`, and a run with `--ledger L --budget 100` rightly stopped. With `--ledger l` it sent the query, said only "answered 1 of 1, and spent 70 of 100", and exited 0. The server had charged 130. A relative `--ledger` that's used from another folder starts afresh in the same way.
12. **Should a wait be kept again when the ledger shows that it has passed?** A run waited out `Retry-After: 12` and got its answer. Then the clock went back a day (tried by moving the ledger's times forward). Each of the next three runs waited the whole 12 s again, as if the server had asked. `--forget-wait` ends that.
13. **Should a request that a kill cut off still count a week later?** With the ledger backdated by a week, a run with `--limit 1 --window 24h` said "waiting 86400s". NOTES.md counts such a request from the start of the next run, however late that is.
14. **Should a line that only looks like a query be sent?** `250 000 count` went out as `000 count` at a cost of 250. A query that was wrapped onto an indented `40 and smoker` went out as two, the second at a cost of 40. Only the server can refuse those, and `--plan` shows them first.
15. **Should the ledger's lines have a checksum?** With one digit of a saved answer changed, the next run printed 900.5 for 100.5, and exited 0.
