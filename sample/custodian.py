"""A pretend custodian to try the runner against: python3 custodian.py PORT POSITIONS.csv

It throttles the first move, and makes the third without answering in time. It stops after ten minutes.
"""
import contextlib
import csv
import http.server
import json
import sys
import threading
import time


class Handler(http.server.BaseHTTPRequestHandler):
    def do_GET(self):
        books = self.server
        books.arrivals.append(time.monotonic())
        if "/moves/" not in self.path:
            positions = [{"asset": asset, "quantity": units} for asset, units in books.held.items()]
            self.reply(200, {"positions": positions, "pending": []})
        elif self.path.rsplit("/", 1)[1] in books.confirmed:
            self.reply(200, {"status": "confirmed"})
        else:
            self.reply(404, {})

    def do_POST(self):
        books = self.server
        books.arrivals.append(time.monotonic())
        move = json.loads(self.rfile.read(int(self.headers["Content-Length"])))
        books.received.append(move)
        if len(books.received) == 1:
            return self.reply(429, {}, retry_after=1)

        change = move["quantity"] if move["kind"] == "post" else -move["quantity"]
        books.held[move["asset"]] = books.held.get(move["asset"], 0) + change
        books.confirmed[move["reference"]] = (move["asset"], change)
        if len(books.received) == 3:
            with contextlib.suppress(ConnectionResetError):
                self.rfile.read(1)  # This ends when the runner gives up on the connection.
        else:
            self.reply(201, {"status": "confirmed"})

    def reply(self, status, value, retry_after=None):
        body = json.dumps(value).encode()
        self.send_response(status)
        self.send_header("Content-Length", str(len(body)))
        if retry_after:
            self.send_header("Retry-After", str(retry_after))
        self.end_headers()
        self.wfile.write(body)

    def log_message(self, *_):
        pass


def start(port, positions_path):
    server = http.server.ThreadingHTTPServer(("127.0.0.1", port), Handler)
    with open(positions_path) as file:
        server.held = {row["asset"]: int(row["quantity"]) for row in csv.DictReader(file)}
    server.arrivals, server.received, server.confirmed = [], [], {}
    threading.Thread(target=server.serve_forever, daemon=True).start()
    return server


if __name__ == "__main__":
    start(int(sys.argv[1]), sys.argv[2])
    time.sleep(600)
