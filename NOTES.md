# Notes

## Open questions about the spec
- **The spec gives no protocol for the server.** README.md describes the one that was chosen. It has no sign-in, since the spec mentions none.
- **How does the server state its limit and budget?** It's taken that the analyst is told them, and passes them as options. Asking the server would itself be a request, sent before the limit was known.
- **What does a query cost if no try at it is ever answered?** The server may have charged it. It isn't in the total, which is of answered queries alone, but its cost is held back from the remaining budget until a reply settles it.
- **What if the file is edited between runs?** A query that moves gets a new key, and would be charged again. So a file is refused unless every answered query is still in its place.

## Rules that must always hold
1. I'm charged once for a query, however many times it's sent: the ledger's total is the sum of the costs of the answered queries.
2. Every try at a query has the same key, and queries at different positions have different keys.
3. No query is sent that costs more than what remains of my budget, counting what the server may have charged without my hearing of it.
4. No window of the server's length holds more of my requests than its limit, and nothing is sent during a wait that it asked for.
5. Queries go out in file order, and each one's ledger entry is on disk before the next is sent, so a crash loses no spending.
