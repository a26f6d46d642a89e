# paced

`paced` is a command for an analyst who studies a sensitive dataset through a server that adds noise to every answer. That server charges each query against a fixed privacy budget, and limits how often it may be asked.

`paced` sends the queries in your file, in order and under that limit, and prints each answer beside its query. It keeps a ledger of what you've spent. Each query is charged once, however many times it has to be sent, and none is sent that the budget can't cover.

## Trying it
From the project's top folder, build the program, and then start the example server, which makes up its answers. Leave that running, and stop it with Ctrl-C when you're done.

    stet build
    python3 example/server.py

Run the rest in another terminal, in the same folder. The example's file has four queries, each after its cost in whole micro-units of the budget:

    $ cat example/queries.txt
    # Each line has a cost in micro-units, and then a query.
    250000 count where age > 40
    500000 sum income where region = "north"
    400000 count where smoker
    250000 count where age > 40

Send them, with a folder for the ledger, and the budget and the request limit that the server states. Here the limit is 10 requests in any 60 seconds.

    $ tmp/main example/queries.txt --server http://127.0.0.1:8080 --ledger tmp/spending --budget 1000000 --limit 10 --window 60s
    paced: starting a new ledger in tmp/spending
    position,query,cost,answer,total_spent
    1,count where age > 40,250000,7328.3,250000
    2,"sum income where region = ""north""",500000,915.1,750000
    paced: stopped before query 3, which costs 400000 with 250000 remaining
    paced: answered 2 of 4, and spent 750000 of 1000000 micro-units

The answers go to standard output as CSV, as they come. The lines that begin with `paced:` go to standard error. This run stopped because the budget couldn't cover the third query. To start the example afresh, delete tmp/spending and restart the server.

## Everyday use
Keep one ledger folder and one query file for each budget. Add new queries at the file's end, since a file is refused unless every answered query is still in its place.

It's safe to stop the program at any time. The next run prints the answers that it has, and carries on. A run whose ledger has no entries yet says "starting a new ledger" before it sends anything, and then goes on. If you've run before, stop it and check the folder's name.

`--timeout` limits each request, to 10s unless you set it. `--tries` is how often a query may fail before the run stops, which is 5 unless you set it. A try that certainly sent none of its request, as when the connection is refused, uses up one of those, but doesn't count toward `--limit`.

If a reply is lost, the server may have charged for a query that has no answer. Such a query is *held*. Its cost isn't in the total spent, but it's kept back from the budget until a later reply settles it. Sending it again costs nothing more.

### Seeing what a run would spend
Add `--plan` to a run's options to see what it would do if the server answered every request at once. A plan sends nothing and only reads the ledger, so it also shows how far a run that's going has got. This one shows what the example above could do next with a larger budget:

    $ tmp/main example/queries.txt --server http://127.0.0.1:8080 --ledger tmp/spending --budget 1200000 --limit 10 --window 60s --plan
    position,query,cost,state,will_send,total_spent,remaining,repeats
    1,count where age > 40,250000,answered,no,250000,950000,
    2,"sum income where region = ""north""",500000,answered,no,750000,450000,
    3,count where smoker,400000,new,yes,1150000,50000,
    4,count where age > 40,250000,new,no,1400000,-200000,1
    paced: would send 1 of 2 unanswered queries, in 0s at best, and the whole file needs a budget of 1400000

| Column | Meaning |
|-|-|
| `cost` | This is the query's cost. It's 0, here and in every sum, if the query has reused an answer (see below), or would with budget enough. |
| `state` | A query is `answered`, `held` or `new`. One that's on its way is `held`, and one that would reuse an answer is `new` until a run has taken it. A hold is `dropped` if the file no longer has its query in its place, or that query reuses an answer. Those rows come after the file's, oldest hold first. |
| `will_send` | This is `no` for a query that's answered or would reuse an answer, and from the first one that the budget can't cover. |
| `total_spent` | This adds up the file's costs up to and including this row, whether or not they'd be sent. |
| `remaining` | This is `--budget`, less `total_spent` and the costs of all dropped queries. |
| `repeats` | This is the lowest earlier position at which the file, or a dropped query, has the same text. |

The time is from now until the last `yes` could be sent. It allows for the limit, earlier runs' requests, a wait that's left and a request's time to arrive. The budget that's needed includes dropped queries.

A plan is refused as the run would be, and otherwise exits 0, 1 if the run would stop at the budget, or 5 if it can't print. `--moved` and `--forget-wait` count for it, and aren't saved. If it says "no ledger yet" and you've run before, check the folder's name.

### Reusing an answer
A repeated query is normally sent and charged again. With `--reuse`, a query with exactly the text and cost of an answered one takes the earliest such answer, and isn't sent. That lets the example finish, since its fourth query repeats its first:

    $ tmp/main example/queries.txt --server http://127.0.0.1:8080 --ledger tmp/spending --budget 1200000 --limit 10 --window 60s --reuse
    position,query,cost,answer,total_spent
    1,count where age > 40,250000,7328.3,250000
    2,"sum income where region = ""north""",500000,915.1,750000
    3,count where smoker,400000,3907.3,1150000
    paced: query 4 reuses the answer to query 1
    4,count where age > 40,0,7328.3,1150000
    paced: answered 4 of 4, and spent 1150000 of 1200000 micro-units

A reused answer costs nothing, waits for nothing and doesn't count toward the limit. It's saved like any other, so later runs print the same row, with or without `--reuse`. Leave its line in its place in the file, at its written cost. A repeat that's held reuses the answer too, but its cost stays held.

### Exit codes
| Exit code | Meaning |
|-|-|
| 0 | Every query is answered. |
| 1 | The budget can't cover the next query. |
| 2 | An option, the file or the ledger is wrong, the ledger belongs to another server, or another run is using it. |
| 3 | The server refused a query, or can't be used, as with a bad certificate. |
| 4 | A query ran out of tries, so run again later. |
| 5 | The ledger or the output couldn't be written. |

## What's proved
The compiler proves these rules for every input. They're about the program's own records, once it has read the file, the ledger and each reply.

- **Spending.** The total is the sum of the costs of the answered queries, each counted once, with a reused answer at 0. A query is only sent if the budget covers it on top of all else that's spent or held. A held query stays held until the server answers it or refuses it.
- **Keys.** Every request carries its query's key, which is the same for every try, and different at each position.
- **The file.** Queries are answered in file order, and a run only sends if every answered query is still in its place.
- **The limit.** A request is only sent when the program's count of requests leaves room in the window, and no wait that it has counted is left. A new run takes over the last `--limit` saved requests, and their waits unless those were forgotten.
- **The disk.** Each request is saved and synced before it's sent, and so is its outcome before the run goes on. A run works from just the answers and holds that are saved. Opening the ledger cuts off at most a last line that has no line end.
- **Reused answers.** A reused answer is the one that was bought for an earlier query with the same text and cost. Taking it sends nothing, and changes neither what's spent nor what's held.
- **One server.** If a ledger has answers or holds and belongs to another address, a run sends nothing and prints no answer without `--moved`. Neither that nor `--forget-wait` changes what's spent or held.
- **Plans.** A plan sends nothing and changes no file. It works out the values in each row as the table above says. If every request is answered, the budget check lets through just the queries marked `yes`.

## What's checked as it runs
The program stops with a panic if it's about to send any query but the first unanswered one, or to save a reuse that the ledger wouldn't accept. It does the same if it finds that a request it has sent didn't fit in the window.

## What's only tested
- Reading is only tested. That covers the query file, the address in `--server`, the ledger's file and whether its end is unfinished or damaged, and each reply, including its wait and whether a refusal says that nothing was charged.
- So are the messages, the exit codes and the printing of rows.
- Tests show that a real server sees no more than its limit. That also rests on the limits in NOTES.md, such as that each request arrives within its timeout.
- Tests show that a request goes out once and unchanged, with the protocol's names in its JSON, and that different texts have different keys.
- Tests show that the program gets on with its work. It retries, waits no longer than it has to, and accepts the ledgers and addresses that it should. `--forget-wait` does end a wait, and a reuse needs no budget and no turn.
- Tests show that a run which exits 2 changes neither the address nor a wait, and that nothing from a `?` on is saved or shown in the refusal.
- Tests show that a plan finds your ledger, even if it's read-only or in use, and that a whole run then sends what the plan said, when it said, with the same exit code. A plan's counts and the order of its dropped queries are only tested too.
- Recovery from kills, power cuts, disk faults, lost replies, edited files and two runs at once is tested in simulation. Those tests remove a line that a power cut has damaged, as you would by hand. Whether a sync survives a real power cut is up to the disk.

`stet prove --thorough` checks the proofs, and `stet test --thorough --scripts` runs the tests. The scripts in test/ try the built program on a real socket, and run this page's examples.

## Rare repairs

### A server that has moved
A ledger belongs to one server. A real run that isn't refused as it starts saves its `--server` there, even if it has nothing to send. Once a query is answered or held, a run with another address is refused. Until then any address is accepted, and a ledger from before addresses were saved accepts any address once.

If it's the same server at a new address, pass `--moved`. Answers, holds, keys, waits and the count of requests all carry over, and later runs need the new address.

**Only addresses are compared.** The program can't tell if another server has taken over an address, or if two addresses lead to one server. An address is a scheme, a host, a port and a path. The case of the scheme and host, a default port and a closing slash are ignored. Anything from a `?` on is sent, but is no part of the address and isn't saved.

### A mistaken wait
A wait that the server asks for is kept from run to run, however long it is. If it was a mistake, such as a Unix time in `Retry-After`, stop the run and start one with `--forget-wait`. That drops every wait that was asked of earlier runs, for good. Their requests still count toward `--limit`, one that may be on its way still gets its time to arrive, and any new wait is kept. It may be given with `--moved`.

### A damaged ledger
The ledger is the file ledger.jsonl in the `--ledger` folder, with one entry on each line. If it ends in the start of one entry, cut short with no line end, a run drops that and says so. Anything else that can't be read is damage, even if a power cut left it. A run or a plan then exits 2, gives the line's number, and leaves the ledger as it is. To go on:

1. Copy the ledger's folder, and mend the file if you can. If its LFs have become CRs, change them back. Every line has to end in an LF, even the last.
2. Otherwise delete the damaged line and all that follows it. The ledger now knows nothing of the spending, requests and waits that were there, and the damage can't show how many there were.
3. Let `--timeout` and a whole window pass, and any wait that the server asked for.
4. Ask the server's owner what it has charged. Unless you're sure that each query that was sent is still in its place in the file, take what the ledger has lost off `--budget`, for good.
5. Run the same file, with the same options. A query in its old place has its old key, so it's answered again without a second charge. But if a repeat that was once bought now reuses an answer, take its cost off `--budget` too.

**Whole lines that are lost from the end can't be noticed,** as when an older copy of the ledger is put back. The program takes what's left for the whole ledger, and can then overspend.

### A query with a CR in it
A line with a CR in the middle is refused, but earlier builds sent it as one query. If one was answered, the ledger still expects it, and the line is refused all the same. Copy the ledger's folder, and put a space in place of each such CR, both in that line of the file and in the ledger's `text`, where it's written `\r`. An answered query is never sent again, so that costs nothing. Add the queries that you meant at the file's end.

## The server's protocol
A query is `POST /queries`, with a body such as `{"query": "count where smoker", "cost": 400000}`. Its `Idempotency-Key` header is its position, a dash, and the SHA-256 of its text in hex. The server has to charge a key at most once.

| Response | What the client does |
|-|-|
| 200, `{"answer": 1041.7, "already_charged": false}` | Records the answer and its cost, whether this request was charged or an earlier one |
| 429, or 503 with `Retry-After` | Waits, and sends it again without using up a try |
| None, 408, 409, any other 5xx, or a 2xx that isn't an answer | Sends it again under the same key |
| Any other 4xx, `{"error": "…", "already_charged": false}`, or a redirect | Stops. A 4xx with `false` releases the cost that was held for the query |

Only the first 64 KiB of a body is read. A request that has no answer and may have been charged, as after any 5xx, is also given the rest of `--timeout` to arrive before another is sent.

`Retry-After` is honored on any response, even if its body breaks off or its headers are wrong about how the body is sent. Of several values, in separate headers or joined by commas, the longest is kept.

**A wait can be missed if a response's headers break off, or are over 256 KiB.** After such a 429 or 503, the run says that a wait may have been missed, and waits one `--window`, or longer if a header that did arrive whole asks for that. That may still be shorter than the wait was, and any other status gets neither the window nor the warning. Such a 503 uses up a try. A reply that breaks off in its first line counts as no response.
