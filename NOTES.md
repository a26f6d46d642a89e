# Notes

## Rules that must always hold
1. I'm charged once for a query, however many times it's sent: the ledger's total is the sum of the costs of the answered queries.
2. Every try at a query has the same key, and queries at different positions have different keys.
3. No query is sent that costs more than what remains of my budget, counting what the server may have charged without my hearing of it. Neither `--moved` nor `--forget-wait` changes what's spent or held.
4. No window of the server's length holds more of my requests than its limit, even after `--moved` or `--forget-wait`. Nothing is sent during a wait that the server asked for, unless I've since said to forget it.
5. A try known to have sent nothing never uses up my limit, or makes a run forget a real request or wait.
6. Queries go out in file order, and each one's ledger entry is on disk before the next is sent, so a crash loses no spending.
7. A run never removes more from my ledger than one unfinished entry, and says when it does.
8. Nothing is sent to a server, and no answer is printed, from a ledger that has answers or holds and belongs to another address, unless I say that the server has moved.
9. A reused answer is just what the server answered to an earlier query with the same text and cost. Reusing it sends nothing, and costs 0.
10. A plan sends nothing and changes nothing on disk.
11. A real run with a plan's file, options and ledger, whose server answers every request, sends just the queries marked `yes`, and has the plan's totals and exit code.

## Other rules

### The query file
- A position counts queries, so blank lines and lines that begin with # can be added anywhere. ASCII spaces around a query aren't part of its text.
- A line ends at LF or CR LF. CRs at either end of it are ignored, and one in the middle makes even a comment a bad line. One bad line stops the run before anything is sent.
- A cost may be 0. The text is sent as it is, and whether it's a valid count or sum is for the server to say.
- A held query can be removed or replaced, and its cost then stays held. A file that gives it another cost, or moves it down, is refused. The same text anywhere further down counts as a move, even if it was always there.
- A held query that's replaced, and asked again later at another position, is a new query with a new key. The server can charge for both, and both costs count against the budget, with no warning.

### A run
- The client doesn't sign in to the server, or ask it for the budget or the limit. Nor does the ledger keep those, so each run's options apply to all that was sent before.
- A run stops at the first query that's over budget or refused, even if a later one would go through or could reuse an answer.
- An address is checked before the file is compared with the ledger. A hold of cost 0 ties a ledger to its server as any other does.
- A run that exits 2 changes neither the address nor a wait.

### The limit and waits
- Waits and the count of requests belong to the ledger, so they also carry over when one with nothing answered or held takes another address.
- A request counts toward the limit from when it ends. If it has no answer and may have been charged, that's the end of its timeout, even if the server asked for a shorter wait.
- A request that a kill cut off is given a whole timeout from the start of the next run: its own or that run's, whichever is longer. It counts toward the limit from then, however much later that is. With `--limit 1 --window 24h`, a run a week later waits a day.
- A try is known to have sent nothing if the name wasn't found, the connection wasn't made or was closed before it took any of the request, or the TLS handshake failed. One that's turned down for want of a client certificate counts toward the limit, since its request may have left. So does any that was cut off by a kill, or whose outcome couldn't be saved, or that a build from before this rule saved.
- Tries are at least 1 s apart, which doubles with each failure up to a minute. There's no limit to the number of waits.
- A 429 with no `Retry-After` that can be read is a wait of one window.
- `--forget-wait` also drops a window that stands in for a `Retry-After` that was missing or couldn't be read. With no wait left by this machine's clock, it does nothing.

### Reused answers
- An answer is reused even if the budget is overspent, and even for a cost of 0.
- Reusing an answer releases no hold, so a held repeat that reuses one stays held for good.
- Only the run that takes an answer says that it's reused.

### The ledger
- The ledger's end is an unfinished entry if it's the start of a line just as the program writes it, or all of one but its LF. A run drops it as it opens the ledger, even if the run is then refused for its file or address. A plan leaves it out without a word. An entry that's out of order is damage.
- If an entry can't be written or synced, the run takes back what it wrote of it, and says that it can't write the ledger.

### Plans
- A plan can't tell a request that another run has on its way from one that a kill cut off. Both are `held`, and get a whole timeout from now.
- A plan's time rounds half a second up. A plan that can't print still ends with its summary.
- A plan says "no ledger yet" if the folder is missing, or has no ledger.jsonl.

## Limits

### Spending and answers
- A run with a mistyped `--ledger` can overspend, since it goes on with a new ledger.
- A ledger's line has no checksum, so a changed digit in an answer or a cost goes unnoticed.
- Addresses that differ only after a `?` count as one server. After a run with `?dataset=trial`, one with `?dataset=real` prints the trial's answers.
- A 4xx other than 408 or 409 whose body can't be read holds nothing new, even if that body would have said that the key is charged.
- A key that's already charged is trusted, even if the ledger never sent it. If the ledger was lost and the query's cost has changed since, the old answer is printed and counted at the new cost.
- An answer whose body is over 64 KiB fails on every try. The query stays held, and the run can't get past it until it's replaced.
- A line that only looks like a query is sent. `250 000 count` goes as `000 count` at a cost of 250, and a query that's wrapped onto a line such as `40 and smoker` goes as two. `--plan` shows them first.

### The limit and waits
- The request limit is only kept if a request reaches the server within its run's `--timeout` or never, and nobody else uses the same allowance.
- Time between runs is measured by this machine's clock. Setting it forward shortens a wait that's left from an earlier run. If it's set back, a wait that has passed can be kept again, in full, by each run until the clock catches up or `--forget-wait` ends it.
- A wait is lost if the run is killed, or the ledger can't be written, between the reply and its entry, or while the reply's body is still coming. The next run then only holds off for `--timeout`.
- Nothing undoes a mistaken `--timeout`. After one 500 with `--timeout 24h`, every later run waits out the day, whatever its own options are.

### Plans
- A plan's time is "at best", and leaves out the pacer's slack. With a `--limit` over 64, a real run counts requests that are close together from the last of them, so each window can take up to a 64th longer than the limit needs.
- A plan doesn't check that the ledger could be created or written, or that it's free. A real run can still be refused for those.
