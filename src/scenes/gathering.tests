// Following the links between records, and refusing those that are missing or disagree.
import json
import server/scenarios { CommandResult, FakeResponse, Peers, run_command }
import ../records { Boards, BuildId, Change, ChangeId, Requirement, Ticket, TicketId }
import ../samples { build, copied, fan_fault, fan_fix, fan_line, requiring, ticket }
import ./answers { listings, notes_for, refusal, upgrade, upgrade_notes }
import ./fake_lab { Lab, serve, with_lab }

with scenarios
with Peers = Lab()

// ## Changes in a third line

test "a ticket may require a change by a copy of a copy in a third line" {
  Peers.records["tickets/FW-6"] =
    `{"id": "FW-6", "title": "Network boot times out", "requires": [{"change": "t2"}]}`
  Peers.records["changes/t2"] = `{"id": "t2", "copy_of": "t1"}`
  Peers.records["changes/t1"] = `{"id": "t1", "copy_of": "s1"}`
  with_lab(() => {
    expect run_command(upgrade) == CommandResult { stdout: upgrade_notes }
  })
}

test "a redo from a third line is followed through its undo to the original's ticket" {
  Peers.records["changes/s1"] = `{"id": "s1", "undoes": "t2"}`
  Peers.records["changes/t2"] = `{"id": "t2", "undoes": "t1"}`
  Peers.records["changes/t1"] = `{"id": "t1", "tickets": ["FW-6"]}`
  with_lab(() => {
    expect run_command(upgrade) == CommandResult { stdout: upgrade_notes }
  })
}

// ## Broken links

test "there are no notes if a record is missing" {
  (path, message) = each(
    ("builds/desk-1.0", "can't read build desk-1.0: the server doesn't have it"),
    ("tickets/FW-3", "can't read ticket FW-3: the server doesn't have it"),
    ("changes/s1", "change s1 is copied or undone, but the build server doesn't have it"),
  )
  Peers.records.swap_remove(path)
  with_lab(() => { expect run_command(upgrade) == refusal(message) })
}

test "an id in a record that can't be asked for is called invalid" {
  (follows, change, required, what) = each<(BuildId, Change, ChangeId, Text)>(
    ("", fan_fix, "c", `build ""`),
    ("a", Change { id: "c", tickets: [""] }, "c", `ticket ""`),
    ("a", fan_fix, "", `change ""`),
    ("a", Change { ..fan_fix, copy_of: "." }, "c", "change ."),
  )
  serve([build("a", none, []), build("b", follows, [change])], [requiring(fan_fault, [required])])
  with_lab(() => {
    expect run_command("--board Z1 a b") == refusal("can't read {what}: that isn't a valid id")
  })
}

test "a ticket that answers to two ids is refused, and not listed twice" {
  Peers.records["tickets/FW-3"] = Peers.records["tickets/FW-6"]
  with_lab(() => {
    expect run_command(upgrade) == refusal("can't read ticket FW-3: the server sent FW-6 instead")
  })
}

test "a history that runs in a circle is refused" {
  Peers.records["builds/desk-1.0"] =
    `{"id": "desk-1.0", "predecessor": "pro-2.0", "boards": ["Z1"], "changes": []}`
  with_lab(() => {
    expect run_command(upgrade) == refusal("build desk-1.0 is among its own predecessors")
  })
}

test "a change that's a copy of its own copy is refused" {
  Peers.records["changes/s1"] = `{"id": "s1", "copy_of": "c9"}`
  with_lab(() => {
    expect run_command(upgrade) == refusal("change c9 is, in the end, a copy or an undo of itself")
  })
}

// ## A change that two builds list

const listed_for_two = Change { id: "c", tickets: ["FW-1", "FW-2"], boards: ["Z1", "Q7"] }

// Two first builds each list c, and b lists it like this.
fn serve_listed_twice(in_b: Change) {
  serve(
    [build("a", none, [listed_for_two]), build("b", none, [in_b])],
    [fan_fault, ticket("FW-2", ["c"])],
  )
}

test "two builds may list the same change, but not differently" {
  build = `{"id": "x", "predecessor": null, "boards": ["Z1"], "changes": [CHANGE]}`
  with_lab(() => {
    Peers.records["builds/x"] = build.replace("CHANGE", `{"id": "c1", "tickets": ["FW-1"]}`)
    expect run_command("--board Z1 desk-1.0 x").stdout.count("  None.\n") == 3

    Peers.records["builds/x"] = build.replace("CHANGE", `{"id": "c1", "boards": ["Z2"]}`)
    expect run_command("--board Z1 desk-1.0 x")
      == refusal("the build server has two different records of change c1")
  })
}

test "two builds may list a change's boards or tickets in another order, or with repeats" {
  boards = each<Boards>(["Z1", "Q7"], ["Q7", "Z1"], ["Z1", "Q7", "Z1"])
  tickets = each<List<TicketId>>(["FW-1", "FW-2"], ["FW-2", "FW-1"], ["FW-2", "FW-2", "FW-1"])
  serve_listed_twice(Change { id: "c", tickets, boards })
  with_lab(() => {
    expect run_command("--board Z1 a b") == notes_for("a", "b")
    expect listings("--board Z1 --why FW-1 a b") == ["not listed"]
  })
}

test "two listings of a change are refused if they differ in more than order and repeats" {
  serve_listed_twice(
    each(
      Change { ..listed_for_two, boards: ["Z1"] },
      Change { ..listed_for_two, boards: none },
      Change { ..listed_for_two, tickets: ["FW-2", "FW-2"] },
      Change { ..listed_for_two, copy_of: "d" },
      Change { ..listed_for_two, undoes: "d" },
    )
  )
  with_lab(() => {
    expect run_command("--board Z1 {each("a b", "b a")}")
      == refusal("the build server has two different records of change c")
  })
}

// ## Other boards' requirements

// FW-1 requires c, which b lists, and on these boards q, which is in neither history.
fn serve_broken_requirement(boards: Boards) {
  requires = [Requirement { change: "c" }, Requirement { change: "q", boards }]
  serve([build("a", none, []), build("b", "a", [fan_fix])], [Ticket { ..fan_fault, requires }])
  Peers.first_answers["changes/q"] = List.filled(
    2,
    each(FakeResponse { status: 403 }, FakeResponse { body: json.encode(copied("q", "gone")) }),
  )
}

test "a broken change that only other boards require stops nothing" {
  serve_broken_requirement(["Q7"])
  with_lab(() => {
    expect run_command("--board Z1 a b") == notes_for("a", "b", gained: fan_line)
    expect listings("--board Z1 --why FW-1 a b") == ["gained"]
  })
}

test "a broken change that this board requires too stops the notes and the account" {
  serve_broken_requirement(["Q7", "Z1"])
  with_lab(() => {
    run = run_command("--board Z1 {each("", "--why FW-1")} a b")
    expect run.exit_code == 1 and run.stdout == ""
    expect run.stderr.contains("change q") or run.stderr.contains("change gone")
  })
}
