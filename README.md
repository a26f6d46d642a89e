# paced

Sends an analyst's queued queries to a noisy-answer server, in file order and under the server's request limit. Each query is charged once, however many times it has to be sent, and none is sent that the budget can't cover.

## Running it
`stet build` writes the program to tmp/main. Put the queries in a file, each after its cost in whole micro-units:

    # queries.txt
    250000 count where age > 40
    500000 sum income where region = "north"
    400000 count where smoker

Then pass the budget and the request limit that the server states:

    tmp/main queries.txt --server http://127.0.0.1:8080 --ledger spending --budget 1000000 --limit 10 --window 60s

The answers go to standard output as CSV, as they come, and messages go to standard error:

    paced: starting a new ledger in spending
    position,query,cost,answer,total_spent
    1,count where age > 40,250000,1041.7,250000
    2,"sum income where region = ""north""",500000,88213.2,750000
    paced: stopped before query 3, which costs 400000 with 250000 remaining
    paced: answered 2 of 3, and spent 750000 of 1000000 micro-units

Spending is recorded in the `--ledger` folder. Keep one folder and one file for each budget, and add new queries at the file's end. It's safe to stop the program at any time. The next run prints the answers that it has, and carries on. A run whose ledger has no entries yet says "starting a new ledger" before it sends anything, and then goes on. If you've run before, stop it and check the folder's name.

`--timeout` (10s) limits each request, and `--tries` (5) is how often a query may fail before the run stops. A try that certainly sent none of its request, as when the connection is refused, is one of those, but doesn't count toward `--limit`.

## Reusing an answer
With `--reuse`, a query with exactly the text and cost of an answered one takes the earliest such answer, and isn't sent. Without it, or at another cost, a repeat is sent and charged.

    1,count,5,41.5,5
    paced: query 2 reuses the answer to query 1
    2,count,0,41.5,5

A reused answer costs nothing, waits for nothing and doesn't count toward the limit. It's saved like any other, so later runs print the same row, with or without `--reuse`. Leave its line in its place in the file, at its written cost.

If an earlier run sent the repeat and got no answer, the server may have charged for it. It still reuses the answer, but its cost stays held.

## Seeing what a run would spend
Add `--plan` to a run's options to see what it would do if the server answered every request at once. A plan sends nothing and only reads the ledger, so it also shows how far a run that's going has got.

    position,query,cost,state,will_send,total_spent,remaining,repeats
    1,count,5,answered,no,5,30,
    2,sum y,20,held,yes,25,10,
    3,sum x,10,new,yes,35,0,1
    4,count,7,new,no,42,-7,1
    1,sum x,30,dropped,no,,,
    paced: would send 2 of 3 unanswered queries, in 90s at best, and the whole file needs a budget of 72

| Column | Meaning |
|-|-|
| `cost` | 0 for a query that has reused an answer, or would with budget enough, here and in every sum. Its `state` is `new` until a run has taken the answer |
| `state` | `answered`, `new`, or `held` if it may have been charged and has no answer, as when it's on its way. A hold is `dropped` if the file no longer has its query in its place, or that query reuses an answer. Those come after the file's rows, oldest hold first |
| `will_send` | `no` for a query that's answered or would reuse an answer, and from the first one that the budget can't cover |
| `total_spent` | The file's costs up to and including this row, whether or not they'd be sent |
| `remaining` | `--budget`, less `total_spent` and the costs of all dropped queries |
| `repeats` | The lowest earlier position at which the file, or a dropped query, has the same text. A repeat is still sent and charged, unless it reuses an answer |

The time is from now until the last `yes` could be sent. It allows for the limit, earlier runs' requests, a wait that's left and a request's time to arrive. The budget that's needed includes dropped queries.

A plan is refused as the run would be, and otherwise exits 0, 1 if the run would stop at the budget, or 5 if it can't print. `--moved` and `--forget-wait` count for it, and aren't saved. If it says "no ledger yet" and you've run before, check the folder's name.

## One server for each ledger
A real run that passes its opening checks leaves the ledger belonging to its `--server`, even if it has nothing to send. Once a query is answered or held, a run with another address is refused. Until then any address is accepted, and a ledger from before addresses were saved accepts any address once.

If it's the same server at a new address, pass `--moved`. Answers, holds, keys, waits and the count of requests all carry over, and later runs need the new address.

**Only addresses are compared.** The program can't tell if another server has taken over an address, or if two addresses lead to one server. An address is a scheme, a host, a port and a path. The case of the scheme and host, a default port and a closing slash are ignored. Anything from a `?` on is sent, but is no part of the address and isn't saved.

## A mistaken wait
A wait that the server asks for is kept from run to run, however long it is. If it was a mistake, such as a Unix time in `Retry-After`, stop the run and start one with `--forget-wait`. That drops every wait that was asked of earlier runs, for good. Their requests still count toward `--limit`, one that may be on its way still gets its time to arrive, and any new wait is kept. It may be given with `--moved`.

## A damaged ledger
The ledger is the file ledger.jsonl in the `--ledger` folder, with one entry on each line. If it ends in the start of one entry, cut short with no line end, a run drops that and says so. Anything else that can't be read is damage, even if a power cut left it. A run or a plan then exits 2, gives the line's number, and leaves the ledger as it is. To go on:

1. Copy the ledger's folder, and mend the file if you can. If its LFs have become CRs, change them back. Every line has to end in an LF, even the last.
2. Otherwise delete the damaged line and all that follows it. The ledger now knows nothing of the spending, requests and waits that were there, and the damage can't show how many there were.
3. Let `--timeout` and a whole window pass, and any wait that the server asked for.
4. Ask the server's owner what it has charged. Unless you're sure that each query that was sent is still in its place in the file, take what the ledger has lost off `--budget`, for good.
5. Run the same file, with the same options. A query in its old place has its old key, so it's answered again without a second charge. But if a repeat that was once bought now reuses an answer, take its cost off `--budget` too.

**Whole lines that are lost from the end can't be noticed,** as when an older copy of the ledger is put back. The program takes what's left for the whole ledger, and can then overspend.

## A query with a CR in it
A line with a CR in the middle is refused, but earlier builds sent it as one query. If one was answered, the ledger still expects it, and the line is refused all the same. Copy the ledger's folder, and put a space in place of each such CR, both in that line of the file and in the ledger's `text`, where it's written `\r`. An answered query is never sent again, so that costs nothing. Add the queries that you meant at the file's end.

## Exit codes
| Exit code | Meaning |
|-|-|
| 0 | Every query is answered |
| 1 | The budget can't cover the next query |
| 2 | An option, the file or the ledger is wrong, the ledger belongs to another server, or another run is using it |
| 3 | The server refused a query, or can't be used, as with a bad certificate |
| 4 | A query ran out of tries, so run again later |
| 5 | The ledger or the output couldn't be written |

## The server's protocol
A query is `POST /queries`, with a body such as `{"query": "count where smoker", "cost": 400000}`. Its `Idempotency-Key` header is its position, a dash, and the SHA-256 of its text in hex. The server has to charge a key at most once.

| Response | What the client does |
|-|-|
| 200, `{"answer": 1041.7, "already_charged": false}` | Records the answer and its cost, whether this request was charged or an earlier one |
| 429, or 503 with `Retry-After` | Waits, and sends it again without using up a try |
| None, 408, 409, any other 5xx, or a 2xx that isn't an answer | Sends it again under the same key |
| Any other 4xx, `{"error": "…", "already_charged": false}`, or a redirect | Stops. A 4xx with `false` releases the cost that was held for the query |

Only the first 64 KiB of a body is read. A request that has no answer and may have been charged, as after any 5xx, is also given the rest of `--timeout` to arrive before another is sent.

`Retry-After` is honored on any response, even if its body breaks off or its headers are wrong about how the body is sent. Of several values, in separate headers or joined by commas, the longest is kept.

**A wait can be missed if a response's headers break off, or are over 256 KiB.** After such a 429 or 503, the run says that a wait may have been missed, and waits one `--window`, or longer if a header that did arrive whole asks for that. Such a 503 uses up a try. A reply that breaks off in its first line counts as no response.

## What's proved
These rules start from what the program has read. Reading the query file, the ledger's file, and a response's headers and body is only tested. A query is *held* if the server may have charged for it without answering.

**Spending**
- The ledger's total is the sum of the costs of the answered queries, each counted once and in file order. A reused answer costs 0, and a held query's cost is held once.
- A query is only sent if `--budget` covers it on top of all else that's spent or held. The ledger allows the next query whenever the budget does cover it.
- The answers and holds that a run works from are just those that are saved, when it starts and after every try.
- A held query stays held until the server answers it, or refuses it and says that it has no charge. That the refusal says so is only tested.
- A request is only taken to have charged nothing if it never left, or got a 4xx other than 408 or 409. Only a 200 is taken as an answer.
- Each row has its answer's query, cost and value. Its `total_spent` is the sum of the costs up to that row, so the latest is the ledger's total. Printing those values as CSV, once for each answer, is only tested.

**Queries**
- A query's key depends only on its text and its position, and different positions give different keys. Every request carries its query's key, text and cost, and the HTTP client is told not to repeat it.
- Each answer is recorded for the file's query in that place.
- A run only starts sending if every answered query is still in its place. Nor may a held query have been given another cost or moved down, unless its place has an answer by now. That check refuses no other file.

**Reused answers**
- A reused answer is just the one that the ledger has as bought for an earlier query with the same text and cost, both in the run that takes it and in later ones.
- Reusing an answer sends nothing, changes neither what's spent nor what's held, and doesn't count toward the limit. The answer is taken if the reuse is saved, and not otherwise.
- With `--reuse`, a query that has the text and cost of an earlier one in the file isn't sent, and can only get the earliest one's answer. No other query takes an earlier answer, and none does without `--reuse`.

**The server**
- If a ledger has answers or holds and belongs to another address, nothing is sent and no answer is printed without `--moved`. Working out an address from `--server`, and so which spellings are the same, is only tested.
- The run's address is saved in the ledger before anything is sent or any answer printed, and stays for the rest of the run.
- Neither `--moved` nor `--forget-wait` changes what's spent or held, or removes a saved request.

**The limit**

Each of these is proved by itself, in terms of this machine's clocks. That together they keep to the limit at a real server is only tested, and rests on the limits in NOTES.md.
- A try is left out of the count just if the HTTP client says that it sent nothing, other than for want of a client certificate. It then changes neither the requests that are counted nor a wait, in its own run or once it's saved and read back. Every other try is a request.
- A request is only sent when `--limit` and `--window` have room for it, and no wait is left.
- Such a request takes no window at the server over the limit, provided that each earlier one had arrived by the time that it counts from.
- A request counts from no sooner than its reply, or than the end of its timeout if it may have been charged without an answer. Nothing more is sent until that time has come, and any wait that was read from the reply has passed. If the reply was found to be a 429 or 503 with headers that couldn't all be read, that wait is at least a window.
- The wait and the time left to arrive are saved with the request's outcome. A new run counts the last `--limit` saved requests, and keeps to their waits unless those were forgotten. It gives a request with no saved outcome at least the whole timeout that it was sent with.
- A wait is only forgotten as a run with `--forget-wait` starts. Its request is still counted, and keeps its time to arrive.

**The disk**
- A request is written to the ledger's file, and synced, before it's sent. So is its outcome before the run goes on. That a sync survives a power cut is up to the disk.
- Opening the ledger cuts off at most a last line that has no line end, zero, CR or other control character. It logs a message first, and syncs the rest. That the line is the start of one entry, and that any other end is refused, are only tested.
- Only the code that keeps the ledger writes a file, and only the code that checks the budget and the limit sends a request.

**A plan**
- With `--plan`, nothing is sent, and no file or folder is made or changed.
- Rows are only worked out for a file that fits the ledger, by the check that a run makes.
- A ledger that a plan has read has just the answers and holds that were saved. That the plan finds your ledger, and works from it, is only tested.
- Each row's `cost`, `state`, `will_send`, `total_spent`, `remaining` and `repeats` are as described above, and so are the dropped queries and the budget that's needed. Printing them, and the order of dropped queries, are only tested.
- If every request is answered, the ledger's budget check lets through just the queries marked `yes`, and every reuse before the run stops finds its answer. After each of those, the ledger's total is that row's `total_spent`. That the whole program then sends just those, and has the plan's exit code, is only tested.

## What's checked as it runs
The program stops with a panic if it's about to send any query but the first unanswered one, or to save a reuse that the ledger wouldn't accept, or finds that a request it has sent didn't fit in the window.

## What's only tested
- Reading the query file, the ledger's file, and a response's headers and body. Also the names in a request's JSON, and that different texts have different keys.
- That the code which recovers a response's headers passes each request on once, and unchanged.
- That the program gets on with its work: it retries, waits no longer than it has to, and accepts the ledger that it wrote. So also that it accepts an address when it should, that `--forget-wait` does end a wait, and that a reuse waits for nothing and needs no budget.
- That a run which exits 2 changes neither the address nor a wait, and that nothing from a `?` on is saved or shown in the refusal.
- What's printed, and the exit codes.
- A plan's time and its counts, that it's refused in a run's words, and that it works on a read-only ledger or beside a run.
- Recovery from kills, power cuts, disk faults and lost replies, files that are edited between those, and two runs at once. A line that a power cut has damaged is removed by hand in those tests. These are simulated, and test/run.py tries the built program against a real socket.
