"""Stand-ins for both carriers on the loopback address, for the script in this folder and the demo."""
import datetime
import http.server
import json
import os
import subprocess
import tempfile
import threading
import time
import urllib.parse

NOW = int(time.time())


def days_ago(days):
    return NOW - round(days * 86_400)


def rfc3339(seconds):
    return datetime.datetime.fromtimestamp(seconds, datetime.timezone.utc).isoformat()


class Carriers:
    def __init__(self):
        self.rows = ["order,tracking,shipped"]
        self.long_distance = {}
        self.local = {}

    def ship(self, order, number, days):
        self.rows.append(f"{order},{number},{rfc3339(days_ago(days))}")

    def long_distance_scan(self, number, days, code, place, new_number=None):
        scan = {"time": rfc3339(days_ago(days)), "code": code, "place": place, "new_number": new_number}
        self.long_distance.setdefault(number, []).append(scan)

    def local_scan(self, number, days, status, depot, new_number=None):
        scan = {"timestamp": days_ago(days), "status": status, "depot": depot, "new_number": new_number}
        self.local.setdefault(number, []).append(scan)

    def run(self, program, port=0):
        """Serves the scans for one run of the program, and returns its report."""
        carriers = self

        class Handler(http.server.BaseHTTPRequestHandler):
            protocol_version = "HTTP/1.1"
            disable_nagle_algorithm = True

            def do_POST(self):
                numbers = json.loads(self.rfile.read(int(self.headers["Content-Length"])))["numbers"]
                parcels = {number: carriers.long_distance.get(number, []) for number in numbers}
                self.reply(200 if len(numbers) <= 50 else 400, {"parcels": parcels})

            def do_GET(self):
                events = carriers.local.get(urllib.parse.unquote(self.path.removeprefix("/parcels/")))
                self.reply(200 if events else 404, {"events": events})

            def reply(self, status, value):
                body = json.dumps(value).encode()
                self.send_response(status)
                self.send_header("Content-Length", str(len(body)))
                self.end_headers()
                self.wfile.write(body)

            def log_message(self, *_):
                pass

        class Server(http.server.ThreadingHTTPServer):
            request_queue_size = 64

        with Server(("127.0.0.1", port), Handler) as server, tempfile.NamedTemporaryFile("w") as orders:
            threading.Thread(target=server.serve_forever, daemon=True).start()
            print(*self.rows, sep="\n", file=orders, flush=True)
            url = f"http://127.0.0.1:{server.server_port}"
            settings = {
                "LONG_DISTANCE_URL": url,
                "LONG_DISTANCE_TOKEN": "placeholder-token",
                "LOCAL_URL": url,
                "LOCAL_TOKEN": "placeholder-token",
            }
            command = [program, orders.name]
            try:
                return subprocess.check_output(command, env=os.environ | settings, text=True, timeout=300)
            finally:
                server.shutdown()
