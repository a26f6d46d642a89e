# paced

Sends an analyst's queued queries to a noisy-answer server, in file order and under the server's request limit. Each query is charged once, however many times it has to be sent, and none is sent that the budget can't cover.

## Running it
`stet build` writes the program to tmp/main. Put the queries in a file, each after its cost in whole micro-units:

    # queries.txt
    250000 count where age > 40
    500000 sum income where region = "north"
    400000 count where smoker

Then pass the budget and the request limit that the server states:

    tmp/main queries.txt --server http://127.0.0.1:8080 --ledger spending --budget 1000000 --limit 10 --window 60s

The answers go to standard output as CSV, as they come, and messages go to standard error:

    position,query,cost,answer,total_spent
    1,count where age > 40,250000,1041.7,250000
    2,"sum income where region = ""north""",500000,88213.2,750000
    paced: stopped before query 3, which costs 400000 with 250000 remaining
    paced: answered 2 of 3, and spent 750000 of 1000000 micro-units

Spending is recorded in the `--ledger` folder. Keep one folder and one file for each budget, and add new queries at the file's end. It's safe to stop the program at any time. The next run prints the answers that it has, and carries on.

`--timeout` (10s) limits each request, and `--tries` (5) is how often a query may fail before the run stops.

| Exit code | Meaning |
|-|-|
| 0 | Every query is answered |
| 1 | The budget can't cover the next query |
| 2 | An option, the file or the ledger is wrong, or another run is using the ledger |
| 3 | The server refused a query, or can't be used, as with a bad certificate |
| 4 | A query ran out of tries, so run again later |
| 5 | The ledger or the output couldn't be written |

## The server's protocol
A query is `POST /queries`, with a body such as `{"query": "count where smoker", "cost": 400000}`. Its `Idempotency-Key` header is its position, a dash, and the SHA-256 of its text in hex. The server has to charge a key at most once.

| Response | What the client does |
|-|-|
| 200, `{"answer": 1041.7, "already_charged": false}` | Records the answer and its cost, whether this request was charged or an earlier one |
| 429, or 503 with `Retry-After` | Waits, and sends it again without using up a try |
| None, 408, 409, any other 5xx, or a 2xx that isn't an answer | Sends it again under the same key |
| Any other 4xx, `{"error": "…", "already_charged": false}`, or a redirect | Stops. A 4xx with `false` releases the cost that was held for the query |

`Retry-After` is honored on any response.

## What's proved
- The ledger's total is the sum of the costs of the answered queries, each counted once and in file order.
- A query's key depends only on its text and its position, and different positions give different keys. Every request carries its query's key.
- A query is only sent if the budget covers it on top of all that the ledger has as spent or held. The ledger allows the next query whenever the budget does cover it.
- A request is written to the ledger's file, and synced, before it's sent, and its outcome before its try returns.
- A request is only sent once the pacer allows it, and the pacer is told of each. The pacer allows none during a pause, or while the requests that it was told of fill the window.

## What's only tested
- The times and pauses that the pacer is given, in a run and from earlier runs, and so that the limit holds as the server sees it.
- What each response means for a charge, retrying, reading the query file and the ledger's file, and what's printed.
- Recovery from kills, power cuts, disk faults and lost replies, and two runs at once. These are simulated, and test/run.py tries the built program against a real socket.
