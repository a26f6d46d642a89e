#!/usr/bin/env python3
# Tests the built program, $PROGRAM, against a noisy-answer server on a real socket and clock.
import contextlib
import csv
import http.server
import json
import os
import pathlib
import re
import subprocess
import threading
import time

arrivals = []  # the time and the key of each request
charges = {}
moves = []  # what to do with the next requests, in place of answering them, or the bytes to reply with


class NoisyServer(http.server.BaseHTTPRequestHandler):
    protocol_version = "HTTP/1.1"
    disable_nagle_algorithm = True

    def do_POST(self):
        key = self.headers["Idempotency-Key"]
        arrivals.append((time.monotonic(), key))
        question = json.loads(self.rfile.read(int(self.headers["Content-Length"])))
        move = moves.pop(0) if moves else "answer"
        if move == "ask to wait":
            return self.reply(429, {}, retry_after=2)
        if move == "ask to wait for years":
            return self.reply(400, {}, retry_after=1_800_000_000)

        if isinstance(move, bytes):
            self.close_connection = True
            with contextlib.suppress(ConnectionError):  # The client may not read it all.
                self.wfile.write(move)
            return

        was_charged = key in charges
        charges[key] = question["cost"]
        if move == "answer":
            self.reply(200, {"answer": len(question["query"]) + 0.5, "already_charged": was_charged})
        elif move == "hang":
            with contextlib.suppress(ConnectionResetError):
                self.rfile.read(1)  # This returns when the client gives up.
        self.close_connection = move != "answer"

    def reply(self, status, value, retry_after=None):
        body = json.dumps(value).encode()
        self.send_response(status)
        self.send_header("Content-Length", str(len(body)))
        if retry_after:
            self.send_header("Retry-After", str(retry_after))
        self.end_headers()
        self.wfile.write(body)

    def log_message(self, *_):
        pass


def command(name, queries, options, path=""):
    with open(f"{name}.txt", "w") as file:
        file.writelines(f"{cost} {text}\n" for cost, text in queries)
    url = os.environ["URL"] + path
    return [os.environ["PROGRAM"], f"{name}.txt", "--server", url, "--ledger", name, *options.split()]


def check_run(arguments, exit_code, answered):
    run = subprocess.run(arguments, capture_output=True, text=True, timeout=300)
    assert run.returncode == exit_code, run.stderr
    expected, total = [["position", "query", "cost", "answer", "total_spent"]], 0
    for position, (cost, text) in enumerate(answered, 1):
        total += cost
        expected.append([str(position), text, str(cost), f"{len(text)}.5", str(total)])
    assert list(csv.reader(run.stdout.splitlines())) == expected, run.stdout[:1000]
    assert len(charges) == len(answered) and sum(charges.values()) == total
    return run.stderr


def test_bad_day():
    queries = [(10, "count"), (20, 'sum "pay", net'), (10, "count"), (30, "sum âge"), (31, "count"), (1, "count")]
    arguments = command("bad-day", queries, "--budget 100 --limit 2 --window 2s --timeout 2s")

    # The first run is killed while the server has its second query.
    moves.extend(["answer", "hang", "hang", "ask to wait", "answer", "hang up"])
    with subprocess.Popen(arguments, stdout=subprocess.DEVNULL) as first:
        deadline = time.monotonic() + 60
        while len(charges) < 2 and time.monotonic() < deadline:
            time.sleep(0.01)
        first.kill()

    check_run(arguments, 1, queries[:4])
    times = [at for at, _ in arrivals]
    assert [key.split("-")[0] for _, key in arrivals] == list("12222334"), arrivals
    assert all(later - earlier >= 2 for earlier, later in zip(times, times[2:])), times
    assert times[4] - times[3] >= 2, times


def test_moved_during_a_mistaken_wait():
    queries = [(10, "count"), (20, "sum pay"), (30, "sum age")]
    options = "--budget 100 --limit 10 --window 1s"
    moves.extend(["answer", "ask to wait for years"])
    check_run(command("moved", queries, options, "/old?key=hush"), 3, queries[:1])

    arguments = command("moved", queries[:2], f"{options} --forget-wait", "/new?key=hush")
    refused = subprocess.run(arguments, capture_output=True, text=True, timeout=60)
    assert refused.returncode == 2 and refused.stdout == "" and len(arrivals) == 2, refused
    assert all(word in refused.stderr for word in ["/old", "/new", "--moved"]), refused

    check_run([*arguments, "--moved"], 0, queries[:2])
    check_run(command("moved", queries, options, "/new/"), 0, queries)
    with open("moved/ledger.jsonl") as ledger:
        assert "hush" not in ledger.read() + refused.stderr


def test_waits_in_faulty_headers():
    queries = [(10, "count")]
    moves.extend([
        b"HTTP/1.1 503 Busy\r\nRetry-After: 1, 3\r\n" + b"Transfer-Encoding: chunked\r\n" * 2 + b"\r\n0\r\n\r\n",
        b"HTTP/1.1 429 Busy\r\nRetry-After: 3\r\nPadding: " + b"x" * 1_000_000 + b"\r\n\r\n",
    ])
    options = "--budget 10 --limit 10 --window 1s --timeout 2s --tries 1"
    messages = check_run(command("faulty", queries, options), 0, queries)
    times = [at for at, _ in arrivals]
    assert len(times) == 3 and times[1] - times[0] >= 3 and times[2] - times[1] >= 3, times
    assert messages.count("a wait may have been missed") == 1, messages


def test_long_file():
    count = 1000
    queries = [(7, f"count where id = {n}") for n in range(count)]
    arguments = command("long", queries, f"--budget {7 * count} --limit 100000 --window 1s --timeout 60s")
    check_run(arguments, 0, queries)
    check_run(arguments, 0, queries)
    assert len(arrivals) == count


def plan(arguments, exit_code):
    run = subprocess.run([*arguments, "--plan"], capture_output=True, text=True, timeout=60)
    assert run.returncode == exit_code, run.stderr
    return list(csv.DictReader(run.stdout.splitlines())), run.stderr


def test_plans_during_a_run():
    queries = [(7, f"count where id = {n}") for n in range(300)]
    arguments = command("busy", queries, "--budget 2100 --limit 100 --window 1s --timeout 60s")
    assert "no ledger yet" in plan(arguments, 0)[1] and not os.path.exists("busy")

    with subprocess.Popen(arguments, stdout=subprocess.DEVNULL) as running:
        while running.poll() is None:
            sent_before = len(arrivals)
            states = "".join(row["state"][0] for row in plan(arguments, 0)[0])
            assert re.fullmatch("a*h?n*", states) and len(states.rstrip("n")) >= sent_before, states

    assert running.returncode == 0 and len(arrivals) == 300
    assert "would send 0 of 0" in plan(arguments, 0)[1]


def test_long_plan():
    count, answered, cost = 100_000, 50_000, 10**14
    queries = [(cost, f"count where id = {n % 70_000}") for n in range(count)]
    arguments = command("huge", queries, f"--budget {90_000 * cost} --limit 1 --window 8784h")
    os.mkdir("huge")
    with open("huge/ledger.jsonl", "w") as ledger:
        for position, (_, text) in enumerate(queries[:answered], 1):
            ending = {"outcome": {"answered": "1"}, "at": "2000-01-01T00:00:00Z", "grace_ms": 0, "wait_ms": 0}
            print(json.dumps({"sent": {"position": position, "text": text, "cost": cost}}), file=ledger)
            print(json.dumps({"ended": ending}), file=ledger)

    started = time.monotonic()
    rows, summary = plan(arguments, 1)
    assert time.monotonic() - started < 10
    assert len(rows) == count and not arrivals
    assert list(rows[-1].values())[3:] == ["new", "no", str(count * cost), str(-10_000 * cost), "30000"]
    assert summary == (
        f"paced: would send 40000 of 50000 unanswered queries, in {39_999 * 8784 * 3600}s at best, "
        f"and the whole file needs a budget of {count * cost}\n"
    ), summary


def test_long_file_of_repeats():
    count, distinct = 20_000, 100
    queries = [(7, f"count where id = {n % distinct}") for n in range(count)]
    arguments = command("repeats", queries, f"--budget {7 * distinct} --limit {distinct} --window 1h --timeout 60s")
    planned, summary = plan([*arguments, "--reuse"], 0)
    assert f"would send {distinct} of {count} unanswered queries, in 0s" in summary, summary

    first = subprocess.run([*arguments, "--reuse"], capture_output=True, text=True, timeout=300)
    assert first.returncode == 0 and len(arrivals) == distinct, first.stderr[-1000:]
    assert first.stderr.splitlines()[:-1] == ["paced: starting a new ledger in repeats"] + [
        f"paced: query {n + 1} reuses the answer to query {n % distinct + 1}" for n in range(distinct, count)
    ]
    for row, expected in zip(csv.DictReader(first.stdout.splitlines()), planned, strict=True):
        assert row.pop("answer") == f"{len(row['query'])}.5" and row.items() <= expected.items(), row

    second = subprocess.run(arguments, capture_output=True, text=True, timeout=60)
    assert second.returncode == 0 and second.stdout == first.stdout and len(arrivals) == distinct


def test_long_end_of_a_ledger():
    queries = [(10, "count")]
    arguments = command("unfinished", queries, "--budget 10 --limit 10 --window 1s")
    assert check_run(arguments, 0, queries).startswith("paced: starting a new ledger in unfinished\n")
    ledger = pathlib.Path("unfinished/ledger.jsonl")
    whole = ledger.read_bytes()
    unfinished = whole + b'{"sent":{"position":2,"text":"' + b"x" * 50_000_000

    ledger.write_bytes(unfinished + b"\0")
    refused = subprocess.run(arguments, capture_output=True, text=True, timeout=60)
    assert refused.returncode == 2 and "line 4" in refused.stderr, refused
    assert ledger.read_bytes() == unfinished + b"\0"

    ledger.write_bytes(unfinished)
    assert "dropped an unfinished entry" in check_run(arguments, 0, queries)
    assert ledger.read_bytes() == whole


server = http.server.ThreadingHTTPServer(("127.0.0.1", int(os.environ["PORT"])), NoisyServer)
threading.Thread(target=server.serve_forever, daemon=True).start()
for test in [
    test_bad_day,
    test_moved_during_a_mistaken_wait,
    test_waits_in_faulty_headers,
    test_long_file,
    test_plans_during_a_run,
    test_long_plan,
    test_long_file_of_repeats,
    test_long_end_of_a_ledger,
]:
    arrivals.clear()
    charges.clear()
    test()
