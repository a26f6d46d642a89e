# A stand-in for a noisy-answer server, for README.md's examples: python3 example/server.py [PORT]
#
# It has no data, budget or limit, and makes up each answer from the request's key. It stops once
# it has had no request for half an hour.
import contextlib
import http.server
import json
import sys
import zlib

charged = set()


class Handler(http.server.BaseHTTPRequestHandler):
    def do_POST(self):
        self.rfile.read(int(self.headers["Content-Length"]))
        key = self.headers["Idempotency-Key"]
        reply = {"answer": zlib.crc32(key.encode()) % 100_000 / 10, "already_charged": key in charged}
        charged.add(key)

        body = json.dumps(reply).encode()
        self.send_response(200)
        self.send_header("Content-Length", str(len(body)))
        self.end_headers()
        self.wfile.write(body)


class Server(http.server.HTTPServer):
    timeout = 30 * 60

    def handle_timeout(self):
        sys.exit()


port = int(sys.argv[1]) if len(sys.argv) > 1 else 8080
server = Server(("127.0.0.1", port), Handler)
print(f"listening at http://127.0.0.1:{port}", flush=True)
with contextlib.suppress(KeyboardInterrupt):
    while True:
        server.handle_request()
