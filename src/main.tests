// These tests run the real main against fake servers.
import json
import server/scenarios {
  CommandResult, FakeResponse, Peers, checkpoint, peer_address, run_command,
}
import ./records { Boards, BuildId, Change, ChangeId, Requirement, Ticket, TicketId }
import ./samples { build, copied, fan_fault, fan_fix, fan_line, requiring, ticket }
import ./scenes/answers { listings, notes_for, refusal, upgrade, upgrade_notes }
import ./scenes/fake_lab { Lab, serve, with_lab }

with scenarios
with Peers = Lab()

test "the notes for a move to another line are written, and each record is fetched once" {
  with_lab(() => {
    since = checkpoint()
    expect run_command(upgrade) == CommandResult { stdout: upgrade_notes }
    expect since.outgoing_calls("GET /builds").size == 4
    expect since.outgoing_calls("GET /changes").size == 1  // Only s1 is in neither history.
    expect since.outgoing_calls("GET /tickets").size == 6
  })
}

test "Z2 gets the whole of a fix that Z1 gets in part" {
  with_lab(() => {
    expect run_command("--board Z2 desk-1.1 pro-2.1").stdout
      .contains("Fixes you gain\n  FW-5: Waking from sleep hangs\n  FW-6:")
  })
}

test "nothing differs between a build and itself" {
  with_lab(() => {
    expect run_command("--board Z1 pro-2.1 pro-2.1").stdout.count("  None.\n") == 3
  })
}

test "a ticket may require a change by a copy of a copy in a third line" {
  Peers.records["tickets/FW-6"] =
    `{"id": "FW-6", "title": "Network boot times out", "requires": [{"change": "t2"}]}`
  Peers.records["changes/t2"] = `{"id": "t2", "copy_of": "t1"}`
  Peers.records["changes/t1"] = `{"id": "t1", "copy_of": "s1"}`
  with_lab(() => {
    expect run_command(upgrade) == CommandResult { stdout: upgrade_notes }
  })
}

test "a redo from a third line is followed through its undo to the original's ticket" {
  Peers.records["changes/s1"] = `{"id": "s1", "undoes": "t2"}`
  Peers.records["changes/t2"] = `{"id": "t2", "undoes": "t1"}`
  Peers.records["changes/t1"] = `{"id": "t1", "tickets": ["FW-6"]}`
  with_lab(() => {
    expect run_command(upgrade) == CommandResult { stdout: upgrade_notes }
  })
}

test "the lab is warned of a difference that the notes don't show" {
  Peers.records["tickets/FW-3"] = `{"id": "FW-3", "title": "Keyboard", "requires": []}`
  with_lab(() => {
    run = run_command(upgrade)
    expect run.exit_code == 0 and not run.stdout.contains("FW-3")
    expect run.stderr == "build-notes: warning: change c3 differs, but no ticket accounts for it\n"
  })
}

// ## Failures

test "a misspelled build or board is refused" {
  with_lab(() => {
    expect run_command("--board Z1 desk-1.1 pro-9")
      == refusal("can't read build pro-9: the server doesn't have it")
    expect run_command("--board z1 desk-1.1 pro-2.1")
      == refusal("build desk-1.1 isn't made for the board z1")
  })
}

test "an id on the command line that can't be asked for is called invalid" {
  (arguments, what) = each(
    (`"" pro-2.1`, `build ""`),
    ("desk-1.1 ..", "build .."),
    (`--why "" desk-1.1 pro-2.1`, `ticket ""`),
  )
  with_lab(() => {
    expect run_command("--board Z1 {arguments}")
      == refusal("can't read {what}: that isn't a valid id")
  })
}

test "an id in a record that can't be asked for is called invalid" {
  (follows, change, required, what) = each<(BuildId, Change, ChangeId, Text)>(
    ("", fan_fix, "c", `build ""`),
    ("a", Change { id: "c", tickets: [""] }, "c", `ticket ""`),
    ("a", fan_fix, "", `change ""`),
    ("a", Change { ..fan_fix, copy_of: "." }, "c", "change ."),
  )
  serve([build("a", none, []), build("b", follows, [change])], [requiring(fan_fault, [required])])
  with_lab(() => {
    expect run_command("--board Z1 a b") == refusal("can't read {what}: that isn't a valid id")
  })
}

test "both builds have to be for the board, but their predecessors don't" {
  Peers.records["builds/mini-1"] =
    `{"id": "mini-1", "predecessor": "desk-1.0", "boards": ["M1"], "changes": []}`
  with_lab(() => {
    expect run_command("--board M1 mini-1 mini-1").exit_code == 0
    expect run_command("--board M1 mini-1 desk-1.0")
      == refusal("build desk-1.0 isn't made for the board M1")
  })
}

test "a wrong command line or setting exits with 2" {
  with_lab(() => {
    expect run_command("desk-1.1 pro-2.1").exit_code == 2
    expect run_command("BUILDS_URL=nowhere {upgrade}").exit_code == 2
  })
}

test "each server's setting is needed" {
  (given, missing) = each(("BUILDS_URL", "TICKETS_URL"), ("TICKETS_URL", "BUILDS_URL"))
  settings: [Str] = ["{given}={peer_address("builds")}"]
  scenarios.run(main, autostart: false, settings: settings, () => {
    expect run_command(upgrade)
      == CommandResult { exit_code: 2, stderr: "build-notes: {missing} isn't set\n" }
  })
}

test "a history that runs in a circle is refused" {
  Peers.records["builds/desk-1.0"] =
    `{"id": "desk-1.0", "predecessor": "pro-2.0", "boards": ["Z1"], "changes": []}`
  with_lab(() => {
    expect run_command(upgrade) == refusal("build desk-1.0 is among its own predecessors")
  })
}

test "a change that's a copy of its own copy is refused" {
  Peers.records["changes/s1"] = `{"id": "s1", "copy_of": "c9"}`
  with_lab(() => {
    expect run_command(upgrade) == refusal("change c9 is, in the end, a copy or an undo of itself")
  })
}

test "a ticket that answers to two ids is refused, and not listed twice" {
  Peers.records["tickets/FW-3"] = Peers.records["tickets/FW-6"]
  with_lab(() => {
    expect run_command(upgrade) == refusal("can't read ticket FW-3: the server sent FW-6 instead")
  })
}

test "two builds may list the same change, but not differently" {
  build = `{"id": "x", "predecessor": null, "boards": ["Z1"], "changes": [CHANGE]}`
  with_lab(() => {
    Peers.records["builds/x"] = build.replace("CHANGE", `{"id": "c1", "tickets": ["FW-1"]}`)
    expect run_command("--board Z1 desk-1.0 x").stdout.count("  None.\n") == 3

    Peers.records["builds/x"] = build.replace("CHANGE", `{"id": "c1", "boards": ["Z2"]}`)
    expect run_command("--board Z1 desk-1.0 x")
      == refusal("the build server has two different records of change c1")
  })
}

test "there are no notes if a record is missing" {
  (path, message) = each(
    ("builds/desk-1.0", "can't read build desk-1.0: the server doesn't have it"),
    ("tickets/FW-3", "can't read ticket FW-3: the server doesn't have it"),
    ("changes/s1", "change s1 is copied or undone, but the build server doesn't have it"),
  )
  Peers.records.swap_remove(path)
  with_lab(() => { expect run_command(upgrade) == refusal(message) })
}

// ## Records that make no difference to this board

// FW-1 requires c, which b lists, and on these boards q, which is in neither history.
fn serve_broken_requirement(boards: Boards) {
  requires = [Requirement { change: "c" }, Requirement { change: "q", boards }]
  serve([build("a", none, []), build("b", "a", [fan_fix])], [Ticket { ..fan_fault, requires }])
  Peers.first_answers["changes/q"] = List.filled(
    2,
    each(FakeResponse { status: 403 }, FakeResponse { body: json.encode(copied("q", "gone")) }),
  )
}

test "a broken change that only other boards require stops nothing" {
  serve_broken_requirement(["Q7"])
  with_lab(() => {
    expect run_command("--board Z1 a b") == notes_for("a", "b", gained: fan_line)
    expect listings("--board Z1 --why FW-1 a b") == ["gained"]
  })
}

test "a broken change that this board requires too stops the notes and the account" {
  serve_broken_requirement(["Q7", "Z1"])
  with_lab(() => {
    run = run_command("--board Z1 {each("", "--why FW-1")} a b")
    expect run.exit_code == 1 and run.stdout == ""
    expect run.stderr.contains("change q") or run.stderr.contains("change gone")
  })
}

const listed_for_two = Change { id: "c", tickets: ["FW-1", "FW-2"], boards: ["Z1", "Q7"] }

// Two first builds each list c, and b lists it like this.
fn serve_listed_twice(in_b: Change) {
  serve(
    [build("a", none, [listed_for_two]), build("b", none, [in_b])],
    [fan_fault, ticket("FW-2", ["c"])],
  )
}

test "two builds may list a change's boards or tickets in another order, or with repeats" {
  boards = each<Boards>(["Z1", "Q7"], ["Q7", "Z1"], ["Z1", "Q7", "Z1"])
  tickets = each<List<TicketId>>(["FW-1", "FW-2"], ["FW-2", "FW-1"], ["FW-2", "FW-2", "FW-1"])
  serve_listed_twice(Change { id: "c", tickets, boards })
  with_lab(() => {
    expect run_command("--board Z1 a b") == notes_for("a", "b")
    expect listings("--board Z1 --why FW-1 a b") == ["not listed"]
  })
}

test "two listings of a change are refused if they differ in more than order and repeats" {
  serve_listed_twice(
    each(
      Change { ..listed_for_two, boards: ["Z1"] },
      Change { ..listed_for_two, boards: none },
      Change { ..listed_for_two, tickets: ["FW-2", "FW-2"] },
      Change { ..listed_for_two, copy_of: "d" },
      Change { ..listed_for_two, undoes: "d" },
    )
  )
  with_lab(() => {
    expect run_command("--board Z1 {each("a b", "b a")}")
      == refusal("the build server has two different records of change c")
  })
}

// ## Accounts

test "--why needs a ticket" {
  with_lab(() => {
    run = run_command("{upgrade} --why")
    expect run.exit_code == 2 and run.stdout == ""
  })
}
