# Notes

## Open question
- Should a line with a CR in the middle be let through if an earlier build has already had it answered? It's refused for now, like any other. But an answered query has to stay as it is, so that ledger can't be used until its text is edited by hand, as README.md says.

## Rules that must always hold
1. I'm charged once for a query, however many times it's sent: the ledger's total is the sum of the costs of the answered queries, where a reused answer costs 0.
2. Every try at a query has the same key, and queries at different positions have different keys.
3. No query is sent that costs more than what remains of my budget, counting what the server may have charged without my hearing of it.
4. No window of the server's length holds more of my requests than its limit, and nothing is sent during a wait that it asked for, unless I've since said to forget it.
5. Queries go out in file order, and each one's ledger entry is on disk before the next is sent, so a crash loses no spending.
6. Nothing is sent to a server, and no answer is printed, from a ledger that has answers or holds and belongs to another address, unless I say that the server has moved.
7. Neither `--moved` nor `--forget-wait` changes what's spent or held, or lets a window hold more requests than its limit.
8. A plan sends nothing and changes nothing on disk.
9. A real run with a plan's file, options and ledger, whose server answers every request, sends just the queries marked `yes`, and has the plan's totals and exit code.
10. A reused answer is just what the server answered to an earlier query with the same text and cost.
11. Reusing an answer sends nothing, and adds nothing to the total spent.
12. A run never removes more from my ledger than one unfinished entry, and says when it does.
13. A try known to have sent nothing never uses up my limit, or makes a run forget a real request or wait.

## Other rules
- The server's protocol is the one in README.md, and has no sign-in.
- The analyst passes the server's limit and budget as options. The server isn't asked for them.
- A query that's never answered isn't in the total, but its cost is held back from the remaining budget until a reply settles it.
- A file is refused unless every answered query is still in its place, since one that moves would be charged again under a new key.
- A position counts queries, so blank lines and lines that begin with # can be added anywhere. ASCII spaces around a query aren't part of its text. A line ends at LF or CR LF. CRs at either end of it are ignored, and one in the middle makes it a bad line, even if it's a comment.
- The text is sent as it is. Whether it's a valid count or sum is for the server to say.
- A cost may be 0. One bad line stops the run before anything is sent.
- The run stops at the first query that's over budget or refused, even if a later one would go through.
- A query that may have been charged can be removed or replaced, and its cost then stays held. A file that gives it another cost, or moves it down, is refused. The same text anywhere further down counts as a move, even if it was always there.
- A query that's replaced, and asked again later at another position, is a new query with a new key. The server can charge for both, and both costs count against the budget.
- The ledger doesn't keep the budget or the limit, so each run's options apply to all that was sent before.
- An address is checked before the file is compared with the ledger. A hold of cost 0 ties a ledger to its server as any other does.
- Waits and the count of requests belong to the ledger, so they also carry over when one with nothing answered or held takes another address.
- A request counts toward the limit from when it ends. If it has no answer and may have been charged, as after any 5xx, that's the end of its timeout, and nothing is sent until then, even if the server asked for a shorter wait. One that was cut off by a kill is given a whole timeout from the start of the next run: its own or that run's, whichever is longer.
- A try is known to have sent nothing if the name wasn't found, the connection wasn't made or was closed before it took any of the request, or the TLS handshake failed. One that's turned down for want of a client certificate counts toward the limit, since its request may have left. So does any that was cut off by a kill, or whose outcome couldn't be saved, or that an earlier build saved.
- Tries are at least 1 s apart, which doubles with each failure up to a minute. A 429 with no `Retry-After` that can be read is a wait of one window. A 503 whose headers are whole and have none is just a failure.
- A wait has no upper limit, and nor has the number of waits.
- `--forget-wait` drops, for good, every wait that the server asked of earlier runs, including the window that stands in for a `Retry-After` that's missing or couldn't be read. Earlier requests still count toward the limit, and one that may be on its way still gets its time to arrive. With no wait left by this machine's clock, it does nothing.
- With `--reuse`, a query with exactly the text and written cost of an answered one takes the earliest such answer, even during a wait or with the budget overspent. That goes for a cost of 0 too. No answer is taken beyond the query that a run stops at.
- A repeat that was already sent, and may have been charged, reuses the answer too. Reusing an answer releases no hold, not even the query's own (rule 3). A plan gives that query the cost 0, and lists its hold as `dropped`.
- Only the run that takes an answer says that it's reused. Later runs just print its row.
- A run that exits 2 changes neither the address nor a wait.
- The ledger's end is an unfinished entry if it's the start of a line just as the program writes it, or all of one but its LF. A run drops it as it opens the ledger, even if the run is then refused for its file or address. A plan leaves it out without a word. An entry that's out of order is damage.
- If an entry can't be written or synced, the run takes back what it wrote of it, and says that it can't write the ledger.
- A plan can't tell a request that another run has on its way from one that a kill cut off. Both are `held`, and get a whole timeout from now.
- A plan's time rounds half a second up. A plan that can't print still ends with its summary.
- A plan says "no ledger yet" if the folder is missing, or has no ledger.jsonl.

### Limits
- A plan's time is "at best", and leaves out the pacer's slack. With a `--limit` over 64, a real run counts requests that are close together from the last of them, so each window can take up to a 64th longer than the limit needs.
- A plan doesn't check that the ledger could be created or written, or that it's free. A real run can still be refused for those.
- The request limit is only kept if a request reaches the server within its run's `--timeout` or never, and nobody else uses the same allowance.
- Time between runs is measured by this machine's clock, so setting it forward shortens a wait that's left from an earlier run.
- A wait is lost if the run is killed, or the ledger can't be written, between the reply and its entry, or while the reply's body is still coming. The next run then only holds off for `--timeout`.
- A wait is also lost if the reply's headers break off before it. Only a 429 or a 503 then gets a window and a warning, and the window may be shorter than the wait was.
- If the clock is set back, a wait that has passed can be kept again, in full, by each run until the clock catches up. `--forget-wait` ends that.
- Nothing undoes a mistaken `--timeout`. After one 500 with `--timeout 24h`, every later run waits out the day, whatever its own options are.
- A request that a kill cut off counts toward the limit from the next run, however much later that is. With `--limit 1 --window 24h`, a run a week later waits a day.
- Whole lines that are lost from the ledger's end can't be noticed, and the budget can then be overspent. Nor has a line a checksum, so a changed digit in an answer or a cost goes unnoticed too.
- A run with a mistyped `--ledger` says that it's starting a new one, but goes on, and can overspend.
- Addresses that differ only after a `?` count as one server. After a run with `?dataset=trial`, one with `?dataset=real` prints the trial's answers.
- A 4xx other than 408 or 409 whose body can't be read holds nothing new, even if that body would have said that the key is charged.
- A key that's already charged is trusted, even if the ledger never sent it. If the ledger was lost and the query's cost has changed since, the old answer is printed and counted at the new cost.
- There's no warning when a run buys a query that it still holds at another position, so the server can charge for both.
- A held repeat that reuses an answer stays held for good.
- An answer whose body is over 64 KiB fails on every try. The query stays held, and the run can't get past it until it's replaced.
- A line that only looks like a query is sent. `250 000 count` goes as `000 count` at a cost of 250, and a query that's wrapped onto a line such as `40 and smoker` goes as two. `--plan` shows them first.
