#!/usr/bin/env python3
# Runs the built command over real sockets, on two long product lines.
import http.server
import json
import os
import subprocess
import threading

BUILDS = 2_000  # in each line
PARTS = 10  # the changes in each fix
UNDOS = 50_001  # an odd number, so the change ends up withdrawn

records = {}


def add_build(line, number, changes):
    name = f"{line} {number}/rc"  # This has to be escaped in a URL.
    predecessor = f"{line} {number - 1}/rc" if number else None
    build = {"id": name, "predecessor": predecessor, "boards": ["Z1"], "changes": changes}
    records[f"/builds/{line}%20{number}%2Frc"] = build


# Each desk build has a fix. The pro line copies all of the even ones, and part of the odd ones.
for number in range(BUILDS):
    ticket = f"FW-{number}"
    parts = [f"c{number}.{part}" for part in range(PARTS)]
    requires = [{"change": part} for part in parts]
    records[f"/tickets/{ticket}"] = {"id": ticket, "title": "A fault", "requires": requires}
    add_build("desk", number, [{"id": part, "tickets": [ticket]} for part in parts])
    add_build("pro", number, [{"id": f"p{part}", "copy_of": part} for part in parts[number % 2 :]])

# The last pro build undoes part of the first fix, undoes that, and so on.
undos = [{"id": f"u{n}", "undoes": f"u{n - 1}" if n else "pc0.0"} for n in range(UNDOS)]
add_build("pro", BUILDS, undos)

# No change names this ticket, which requires every change of the desk line.
everything = [(number, f"c{number}.{part}") for number in range(BUILDS) for part in range(PARTS)]
requires = [{"change": change} for _, change in everything]
records["/tickets/ALL"] = {"id": "ALL", "title": "Every fault", "requires": requires}


class Lab(http.server.BaseHTTPRequestHandler):
    protocol_version = "HTTP/1.1"
    disable_nagle_algorithm = True

    def do_GET(self):
        body = json.dumps(records[self.path]).encode()
        self.send_response(200)
        self.send_header("Content-Length", str(len(body)))
        self.end_headers()
        self.wfile.write(body)

    def log_message(self, *_):
        pass


class Server(http.server.ThreadingHTTPServer):
    request_queue_size = 32


server = Server(("127.0.0.1", int(os.environ["PORT"])), Lab)
threading.Thread(target=server.serve_forever, daemon=True).start()

url = f"http://127.0.0.1:{server.server_port}"
old, new = f"desk {BUILDS - 1}/rc", f"pro {BUILDS}/rc"


def output_with(*options):
    run = subprocess.run(
        [os.environ["PROGRAM"], "--board", "Z1", *options, old, new],
        env={**os.environ, "BUILDS_URL": url, "TICKETS_URL": url},
        capture_output=True,
        text=True,
        timeout=120,
    )
    assert (run.returncode, run.stderr) == (0, ""), run.stderr
    return run.stdout


def notes_losing(lines):
    return (
        f"Release notes for Z1, from build {old} to build {new}\n\nFixes you gain\n  None.\n\n"
        f"Fixes you lose\n{lines}\nFixes you receive only in part\n  None.\n"
    )


lost = "".join(
    f"  FW-{number}: A fault ({PARTS - 1} of {PARTS} changes, was {PARTS})\n"
    for number in [0, *range(1, BUILDS, 2)]
)
notes = output_with()
assert notes == notes_losing(lost), notes[:1000]


def state_in_pro(number, change):
    if change == "c0.0":
        return f"withdrawn by u{UNDOS - 1} in build {new}"
    if number % 2 and change.endswith(".0"):
        return "absent"
    return f"in effect by p{change} in build pro {number}/rc"


def account(heading, listing, needs, in_desk, in_pro):
    return (
        f"\n{heading}\n  In the notes: {listing}\n  Build {old}: {in_desk}\n"
        + "".join(f"    needs {c}: in effect by {c} in build desk {n}/rc\n" for n, c in needs)
        + f"  Build {new}: {in_pro}\n"
        + "".join(f"    needs {c}: {state_in_pro(n, c)}\n" for n, c in needs)
    )


accounts = output_with("--why", "FW-0", "--why", "ALL")
assert accounts == (
    f"Tickets for Z1, from build {old} to build {new}\n"
    + account(
        "FW-0: A fault",
        "lost",
        everything[:PARTS],
        "fixed since build desk 0/rc",
        f"not fixed ({PARTS - 1} of {PARTS} changes), last fixed in build pro {BUILDS - 1}/rc",
    )
    + account(
        "ALL: Every fault",
        "not listed, as neither history names it",
        everything,
        f"fixed since build {old}",
        f"not fixed ({len(everything) - BUILDS // 2 - 1} of {len(everything)} changes)",
    )
), accounts[:1000]

# Now the first ticket also lists every undo that was redone, and every redo. It requires no more.
records["/tickets/FW-0"]["requires"] += [{"change": undo["id"]} for undo in undos[:-1]]
notes = output_with()
assert notes == notes_losing(lost), notes[:1000]

# Now each ticket repeats the next, so that one chain of marks runs through them all.
for number in range(BUILDS - 1):
    records[f"/tickets/FW-{number}"]["duplicate_of"] = f"FW-{number + 1}"

also = ", ".join(f"FW-{number}" for number in [0, *range(1, BUILDS - 1, 2)])
line = f"  FW-{BUILDS - 1}: A fault ({PARTS - 1} of {PARTS} changes, was {PARTS}) (also {also})\n"
notes = output_with()
assert notes == notes_losing(line), notes[:1000]
