# Notes

## Open questions about the spec
- **The spec gives no protocol for the server.** README.md describes the one that was chosen. It has no sign-in, since the spec mentions none.
- **How does the server state its limit and budget?** It's taken that the analyst is told them, and passes them as options. Asking the server would itself be a request, sent before the limit was known.
- **What does a query cost if no try at it is ever answered?** The server may have charged it. It isn't in the total, which is of answered queries alone, but its cost is held back from the remaining budget until a reply settles it.
- **What if the file is edited between runs?** A query that moves gets a new key, and would be charged again. So a file is refused unless every answered query is still in its place.
- **Can the limit always be kept?** Only if a request reaches the server within its run's `--timeout` or never, and nobody else uses the same allowance. Time between runs is measured by this machine's clock, so setting it forward shortens a wait that's left from an earlier run.
- **Can every wait be kept?** Not if the run is killed, or the ledger can't be written, between the reply and its entry. The next run then only holds off for `--timeout`. Nor if the reply breaks off in its headers, which are then all lost. The status is then acted on alone. To be safer, a run could hold off for a whole window after any request with no saved reply, though a wait can be longer still.
- **Should a wait have an upper limit?** It has none, and nor has the number of waits. So one mistaken `Retry-After`, such as a Unix time, stops every run on that ledger for years, until its `wait_ms` is edited by hand. An option could let the analyst skip a saved wait.
- **May a query that's in doubt be replaced, and asked again later?** It may. It then has a new position and key, so the server can charge for it twice, and both costs count against the budget. Refusing the replacement would prevent that, but a query that's never answered would then block the file for good.

## Rules that must always hold
1. I'm charged once for a query, however many times it's sent: the ledger's total is the sum of the costs of the answered queries.
2. Every try at a query has the same key, and queries at different positions have different keys.
3. No query is sent that costs more than what remains of my budget, counting what the server may have charged without my hearing of it.
4. No window of the server's length holds more of my requests than its limit, and nothing is sent during a wait that it asked for.
5. Queries go out in file order, and each one's ledger entry is on disk before the next is sent, so a crash loses no spending.
6. Nothing is sent to a server, and no answer is printed, from a ledger that has answers or holds and belongs to another address, unless I say that the server has moved.

## Other rules
- A position counts queries, so blank lines and lines that begin with # can be added anywhere. ASCII spaces around a query aren't part of its text. A line ends at LF or CR LF, and not at a CR alone.
- The text is sent as it is. Whether it's a valid count or sum is for the server to say.
- A cost may be 0. One bad line stops the run before anything is sent.
- The run stops at the first query that's over budget or refused, even if a later one would go through.
- A query that may have been charged can be removed or replaced, and its cost then stays held. A file that gives it another cost, or moves it down, is refused. The same text anywhere further down counts as a move, even if it was always there.
- The ledger doesn't keep the budget or the limit, so each run's options apply to all that was sent before.
- An address is checked before the file is compared with the ledger. A hold of cost 0 ties a ledger to its server as any other does.
- Waits and the count of requests belong to the ledger, so they also carry over when one with nothing answered or held takes another address.
- A request counts toward the limit from when it ends. If it has no answer and may have been charged, as after any 5xx, that's the end of its timeout, and nothing is sent until then, even if the server asked for a shorter wait. One that was cut off by a kill is given a whole timeout from the start of the next run: its own or that run's, whichever is longer.
- Tries are at least 1 s apart, which doubles with each failure up to a minute. A 429 with no `Retry-After` that can be read is a wait of one window. If a response has several, the longest is kept.
- A torn last line in the ledger is dropped. Any other line that can't be read, or is out of order, stops the run and is left as it is.
