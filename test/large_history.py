#!/usr/bin/env python3
# Runs the built command over real sockets, on two long product lines.
import http.server
import json
import os
import subprocess
import threading

BUILDS = 2_000  # in each line
PARTS = 10  # the changes in each fix
UNDOS = 50_001  # an odd number, so the change ends up withdrawn

records = {}


def add_build(line, number, changes):
    name = f"{line} {number}/rc"  # This has to be escaped in a URL.
    predecessor = f"{line} {number - 1}/rc" if number else None
    build = {"id": name, "predecessor": predecessor, "boards": ["Z1"], "changes": changes}
    records[f"/builds/{line}%20{number}%2Frc"] = build


# Each desk build has a fix. The pro line copies all of the even ones, and part of the odd ones.
for number in range(BUILDS):
    ticket = f"FW-{number}"
    parts = [f"c{number}.{part}" for part in range(PARTS)]
    requires = [{"change": part} for part in parts]
    records[f"/tickets/{ticket}"] = {"id": ticket, "title": "A fault", "requires": requires}
    add_build("desk", number, [{"id": part, "tickets": [ticket]} for part in parts])
    add_build("pro", number, [{"id": f"p{part}", "copy_of": part} for part in parts[number % 2 :]])

# The last pro build undoes part of the first fix, undoes that, and so on.
undos = [{"id": f"u{n}", "undoes": f"u{n - 1}" if n else "pc0.0"} for n in range(UNDOS)]
add_build("pro", BUILDS, undos)


class Lab(http.server.BaseHTTPRequestHandler):
    protocol_version = "HTTP/1.1"
    disable_nagle_algorithm = True

    def do_GET(self):
        body = json.dumps(records[self.path]).encode()
        self.send_response(200)
        self.send_header("Content-Length", str(len(body)))
        self.end_headers()
        self.wfile.write(body)

    def log_message(self, *_):
        pass


class Server(http.server.ThreadingHTTPServer):
    request_queue_size = 32


server = Server(("127.0.0.1", int(os.environ["PORT"])), Lab)
threading.Thread(target=server.serve_forever, daemon=True).start()

url = f"http://127.0.0.1:{server.server_port}"
old, new = f"desk {BUILDS - 1}/rc", f"pro {BUILDS}/rc"
run = subprocess.run(
    [os.environ["PROGRAM"], "--board", "Z1", old, new],
    env={**os.environ, "BUILDS_URL": url, "TICKETS_URL": url},
    capture_output=True,
    text=True,
    timeout=120,
)
assert (run.returncode, run.stderr) == (0, ""), run.stderr

lost = "".join(
    f"  FW-{number}: A fault ({PARTS - 1} of {PARTS} changes, was {PARTS})\n"
    for number in [0, *range(1, BUILDS, 2)]
)
assert run.stdout == (
    f"Release notes for Z1, from build {old} to build {new}\n\n"
    f"Fixes you gain\n  None.\n\nFixes you lose\n{lost}\nFixes you receive only in part\n  None.\n"
), run.stdout[:1000]
