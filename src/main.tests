// These tests run the real main against fake servers.
import json
import server/scenarios {
  CommandResult, FakeResponse, Peers, checkpoint, peer_address, run_command,
}
import ./records { Boards, BuildId, Change, ChangeId, Requirement, Ticket, TicketId }
import ./samples {
  build, copied, fan_fault, fan_fix, fan_line, fan_stops, requiring, ticket, undid,
}
import ./scenes/answers {
  accounts_for, both_ways, c_after_u, listings, must_name_boards, notes_for, refusal, stray_warning,
  upgrade, upgrade_notes,
}
import ./scenes/fake_lab { Lab, serve, serve_change, with_lab }

with scenarios
with Peers = Lab()

test "the notes for a move to another line are written, and each record is fetched once" {
  with_lab(() => {
    since = checkpoint()
    expect run_command(upgrade) == CommandResult { stdout: upgrade_notes }
    expect since.outgoing_calls("GET /builds").size == 4
    expect since.outgoing_calls("GET /changes").size == 1  // Only s1 is in neither history.
    expect since.outgoing_calls("GET /tickets").size == 6
  })
}

test "Z2 gets the whole of a fix that Z1 gets in part" {
  with_lab(() => {
    expect run_command("--board Z2 desk-1.1 pro-2.1").stdout
      .contains("Fixes you gain\n  FW-5: Waking from sleep hangs\n  FW-6:")
  })
}

test "nothing differs between a build and itself" {
  with_lab(() => {
    expect run_command("--board Z1 pro-2.1 pro-2.1").stdout.count("  None.\n") == 3
  })
}

test "a ticket may require a change by a copy of a copy in a third line" {
  Peers.records["tickets/FW-6"] =
    `{"id": "FW-6", "title": "Network boot times out", "requires": [{"change": "t2"}]}`
  Peers.records["changes/t2"] = `{"id": "t2", "copy_of": "t1"}`
  Peers.records["changes/t1"] = `{"id": "t1", "copy_of": "s1"}`
  with_lab(() => {
    expect run_command(upgrade) == CommandResult { stdout: upgrade_notes }
  })
}

test "a redo from a third line is followed through its undo to the original's ticket" {
  Peers.records["changes/s1"] = `{"id": "s1", "undoes": "t2"}`
  Peers.records["changes/t2"] = `{"id": "t2", "undoes": "t1"}`
  Peers.records["changes/t1"] = `{"id": "t1", "tickets": ["FW-6"]}`
  with_lab(() => {
    expect run_command(upgrade) == CommandResult { stdout: upgrade_notes }
  })
}

test "a ticket from the shared history is completed by a change that doesn't name it" {
  Peers.records["tickets/FW-1"] =
    `{"id": "FW-1", "title": "Drift", "requires": [{"change": "c1"}, {"change": "c6"}]}`
  with_lab(() => {
    expect run_command(upgrade).stdout.contains("gain\n  FW-1: Drift (2 of 2 changes, was 1)\n")
  })
}

test "a required change that's still being written holds its fix back" {
  Peers.records["tickets/FW-6"] =
    `{"id": "FW-6", "title": "Boot", "requires": [{"change": "s1"}, {"change": "next"}]}`
  with_lab(() => {
    notes = run_command(upgrade).stdout
    expect notes.contains("gain\n  None.\n")
    expect notes.ends_with("  FW-6: Boot (1 of 2 changes, was 0)\n")
  })
}

test "the lab is warned of a difference that the notes don't show" {
  Peers.records["tickets/FW-3"] = `{"id": "FW-3", "title": "Keyboard", "requires": []}`
  with_lab(() => {
    run = run_command(upgrade)
    expect run.exit_code == 0 and not run.stdout.contains("FW-3")
    expect run.stderr == "build-notes: warning: change c3 differs, but no ticket accounts for it\n"
  })
}

// ## Failures

test "a misspelled build or board is refused" {
  with_lab(() => {
    expect run_command("--board Z1 desk-1.1 pro-9")
      == refusal("can't read build pro-9: the server doesn't have it")
    expect run_command("--board z1 desk-1.1 pro-2.1")
      == refusal("build desk-1.1 isn't made for the board z1")
  })
}

test "an id on the command line that can't be asked for is called invalid" {
  (arguments, what) = each(
    (`"" pro-2.1`, `build ""`),
    ("desk-1.1 ..", "build .."),
    (`--why "" desk-1.1 pro-2.1`, `ticket ""`),
  )
  with_lab(() => {
    expect run_command("--board Z1 {arguments}")
      == refusal("can't read {what}: that isn't a valid id")
  })
}

test "an id in a record that can't be asked for is called invalid" {
  (follows, change, required, what) = each<(BuildId, Change, ChangeId, Text)>(
    ("", fan_fix, "c", `build ""`),
    ("a", Change { id: "c", tickets: [""] }, "c", `ticket ""`),
    ("a", fan_fix, "", `change ""`),
    ("a", Change { ..fan_fix, copy_of: "." }, "c", "change ."),
  )
  serve([build("a", none, []), build("b", follows, [change])], [requiring(fan_fault, [required])])
  with_lab(() => {
    expect run_command("--board Z1 a b") == refusal("can't read {what}: that isn't a valid id")
  })
}

test "both builds have to be for the board, but their predecessors don't" {
  Peers.records["builds/mini-1"] =
    `{"id": "mini-1", "predecessor": "desk-1.0", "boards": ["M1"], "changes": []}`
  with_lab(() => {
    expect run_command("--board M1 mini-1 mini-1").exit_code == 0
    expect run_command("--board M1 mini-1 desk-1.0")
      == refusal("build desk-1.0 isn't made for the board M1")
  })
}

test "a wrong command line or setting exits with 2" {
  with_lab(() => {
    expect run_command("desk-1.1 pro-2.1").exit_code == 2
    expect run_command("BUILDS_URL=nowhere {upgrade}").exit_code == 2
  })
}

test "each server's setting is needed" {
  (given, missing) = each(("BUILDS_URL", "TICKETS_URL"), ("TICKETS_URL", "BUILDS_URL"))
  settings: [Str] = ["{given}={peer_address("builds")}"]
  scenarios.run(main, autostart: false, settings: settings, () => {
    expect run_command(upgrade)
      == CommandResult { exit_code: 2, stderr: "build-notes: {missing} isn't set\n" }
  })
}

test "a history that runs in a circle is refused" {
  Peers.records["builds/desk-1.0"] =
    `{"id": "desk-1.0", "predecessor": "pro-2.0", "boards": ["Z1"], "changes": []}`
  with_lab(() => {
    expect run_command(upgrade) == refusal("build desk-1.0 is among its own predecessors")
  })
}

test "a change that's a copy of its own copy is refused" {
  Peers.records["changes/s1"] = `{"id": "s1", "copy_of": "c9"}`
  with_lab(() => {
    expect run_command(upgrade) == refusal("change c9 is, in the end, a copy or an undo of itself")
  })
}

test "a ticket that answers to two ids is refused, and not listed twice" {
  Peers.records["tickets/FW-3"] = Peers.records["tickets/FW-6"]
  with_lab(() => {
    expect run_command(upgrade) == refusal("can't read ticket FW-3: the server sent FW-6 instead")
  })
}

test "two builds may list the same change, but not differently" {
  build = `{"id": "x", "predecessor": null, "boards": ["Z1"], "changes": [CHANGE]}`
  with_lab(() => {
    Peers.records["builds/x"] = build.replace("CHANGE", `{"id": "c1", "tickets": ["FW-1"]}`)
    expect run_command("--board Z1 desk-1.0 x").stdout.count("  None.\n") == 3

    Peers.records["builds/x"] = build.replace("CHANGE", `{"id": "c1", "boards": ["Z2"]}`)
    expect run_command("--board Z1 desk-1.0 x")
      == refusal("the build server has two different records of change c1")
  })
}

test "there are no notes if a record is missing" {
  (path, message) = each(
    ("builds/desk-1.0", "can't read build desk-1.0: the server doesn't have it"),
    ("tickets/FW-3", "can't read ticket FW-3: the server doesn't have it"),
    ("changes/s1", "change s1 is copied or undone, but the build server doesn't have it"),
  )
  Peers.records.swap_remove(path)
  with_lab(() => { expect run_command(upgrade) == refusal(message) })
}

// ## Undos

test "a build that lists a fix after its undo is refused, whatever their boards" {
  undo = undid("u", "c", each<Boards?>(none, ["Z1"], ["Q7"]))
  serve([build("a", none, []), build("b", "a", [undo, fan_fix])])
  with_lab(() => {
    expect run_command("--board Z1 {each("a b", "b a", "b b")}") == refusal(c_after_u)
  })
}

test "a later build can't list an undone fix again, but may list a copy" {
  withdrawn = [build("a", none, []), build("m", "a", [fan_fix, undid("u", "c")])]
  with_lab(() => {
    serve(withdrawn + [build("b", "m", [fan_fix])])
    expect run_command("--board Z1 a b") == refusal(c_after_u)

    serve(withdrawn + [build("b", "m", [copied("c2", "c")])])
    expect run_command("--board Z1 a b") == notes_for("a", "b", gained: fan_line)
  })
}

test "a change may be listed in one history though the other has its undo" {
  serve([build("a", none, [undid("u", "c")]), build("b", none, [fan_fix])])
  with_lab(() => {
    expect run_command("--board Z1 a b") == notes_for("a", "b", gained: fan_line)
  })
}

// Q7's undo is copied into a build without Q7, and the copy names these boards.
fn serve_copied_undo(boards: Boards?) {
  serve([
    build("o", none, [fan_fix], ["Z1", "Q7"]),
    build("x", "o", [undid("u", "c", ["Q7"])], ["Q7"]),
    build("a", "o", []),
    build("b", "a", [copied("u2", "u", boards)]),
  ])
}

test "a copy of Q7's undo, in a build without Q7, has to name its boards" {
  with_lab(() => {
    serve_copied_undo(none)
    expect run_command("--board Z1 {each("a b", "b a", "b b")}") == must_name_boards("u2", "b")

    serve_copied_undo(["Q7"])
    expect run_command("--board Z1 a b") == notes_for("a", "b")

    serve_copied_undo(["Z1"])
    expect run_command("--board Z1 a b") == notes_for("a", "b", lost: fan_line)
  })
}

test "an undo of an old port to Q7 has to name its boards, even if the fix was withdrawn since" {
  ported = [Change { ..fan_fix, boards: ["Z1"] }, copied("p", "c", ["Q7"])]
  since = each<List<Change>>([], [undid("u", "c")])
  serve([build("a", none, ported + since, ["Z1", "Q7"]), build("b", "a", [undid("v", "p")])])
  with_lab(() => {
    expect run_command("--board Z1 a b") == must_name_boards("v", "b")
  })
}

test "a stray that can't withdraw anything does nothing, and gets a warning if one history has it" {
  serve([
    build("x", none, [Change { ..fan_fix, boards: ["Q7"] }, undid("u", "c")], ["Q7"]),
    build("a", none, []),
    build("b", "a", [copied("p", "c"), copied("u2", "u")]),
    build("e", "b", []),
  ])
  warnings: [Str] = [stray_warning("p"), stray_warning("u2")]
  with_lab(() => {
    expect run_command("--board Z1 a b") == notes_for("a", "b", warnings: warnings)
    expect run_command("--board Z1 b a") == notes_for("b", "a", warnings: warnings)
    expect run_command("--board Z1 b e") == notes_for("b", "e")
  })
}

test "a change that both histories list gets one warning if it's only a stray in one" {
  port = copied("p", "c")
  serve([
    build("a", none, [Change { ..fan_fix, boards: ["Q7"] }, port], ["Z1", "Q7"]),
    build("b", "a", [port, port]),
  ])
  with_lab(() => {
    expect run_command("--board Z1 a b") == notes_for("a", "b", warnings: [stray_warning("p")])
  })
}

test "a stray undo that comes before the port to this board doesn't hold it back" {
  serve([
    build("a", none, [Change { ..fan_fix, boards: ["Q7"] }], ["Z1", "Q7"]),
    build("b", "a", [undid("u", "c"), copied("p", "c", ["Z1"])]),
  ])
  with_lab(() => {
    expect run_command("--board Z1 a b")
      == notes_for("a", "b", gained: fan_line, warnings: [stray_warning("u")])
  })
}

// The first try, c, was undone and replaced by d. Build b's line only ever had a copy of d.
fn serve_second_try() {
  builds = [
    build("a", none, []),
    build("x", "a", [fan_fix]),
    build("y", "x", [Change { id: "d", tickets: ["FW-1"] }]),
    build("z", "y", [undid("u", "c")]),
    build("b", "a", [copied("d2", "d")]),
  ]
  serve(builds, [requiring(fan_fault, ["u", "d"])])
}

test "a fix that replaces a first try is whole in a line that never had the first try" {
  serve_second_try()
  with_lab(() => {
    expect run_command("--board Z1 a b") == notes_for("a", "b", gained: fan_line)
    expect run_command("--board Z1 x b") == notes_for("x", "b", gained: fan_line)
    expect run_command("--board Z1 a z") == notes_for("a", "z", gained: fan_line)
    expect run_command("--board Z1 b a") == notes_for("b", "a", lost: fan_line)
    expect run_command("--board Z1 b z") == notes_for("b", "z")
  })
}

test "a fix that replaces a first try is gained by leaving that behind, and lost by getting it" {
  serve_second_try()
  with_lab(() => {
    expect run_command("--board Z1 y b")
      == notes_for("y", "b", gained: "{fan_line} (2 of 2 changes, was 1)")
    expect run_command("--board Z1 b y")
      == notes_for("b", "y", lost: "{fan_line} (1 of 2 changes, was 2)")
  })
}

test "a fix that's whole in neither build only counts an undo that was made" {
  serve_second_try()
  warnings: [Str] = ["change c differs, but no ticket accounts for it"]
  with_lab(() => {
    expect run_command("--board Z1 a x") == notes_for("a", "x", warnings: warnings)
    expect run_command("--board Z1 a y")
      == notes_for("a", "y", in_part: "{fan_line} (1 of 2 changes, was 0)", warnings: warnings)
  })
}

test "a ticket that requires only an undo isn't lost by a customer who never had what it undoes" {
  changes = [fan_fix, Change { id: "u", tickets: ["FW-2"], undoes: "c" }, undid("r", "u")]
  serve([build("a", none, []), build("b", "a", changes)], [fan_fault, ticket("FW-2", ["u"])])
  with_lab(() => {
    expect run_command("--board Z1 a b") == notes_for("a", "b", gained: fan_line)
  })
}

// ## Redos

test "a fix that was copied in again and withdrawn comes back if its first undo is undone" {
  builds = [
    build("a", none, [fan_fix, undid("u", "c"), copied("p", "c"), undid("v", "p")]),
    build("b", "a", [undid("r", "u")]),
    build("z", "b", [undid("w", "r")]),
  ]
  serve(builds)
  with_lab(() => {
    expect run_command("--board Z1 a b") == notes_for("a", "b", gained: fan_line)
    expect run_command("--board Z1 b z") == notes_for("b", "z", lost: fan_line)
    expect run_command("--board Z1 --why FW-1 a b") == accounts_for(
      "a",
      "b",
      """
        FW-1: The fan stalls
          In the notes: gained
          Build a: not fixed (0 of 1 changes)
            needs c: withdrawn by v in build a
          Build b: fixed since build b
            needs c: in effect by r in build b
        """,
    )
  })
}

test "redoing an undo that stands leaves another standing" {
  builds = [
    build("a", none, [fan_fix, undid("u", "c"), undid("v", "c")]),
    build("b", "a", [undid("r", "u")]),
  ]
  serve(builds)
  with_lab(() => { expect run_command("--board Z1 a b") == notes_for("a", "b") })
}

// ## Tickets that require an undo beside what it undoes

const redone_fan_fix = [fan_fix, undid("u", "c"), undid("r", "u")]

test "a ticket that requires an undo and its redo is gained and lost with the change" {
  tickets = [requiring(fan_fault, ["c", "u", "r"])]
  with_lab(() => {
    serve([build("a", none, redone_fan_fix), build("b", "a", [undid("v", "r")])], tickets)
    expect run_command("--board Z1 a b") == notes_for("a", "b", lost: fan_line)

    serve([build("a", none, []), build("b", "a", redone_fan_fix)], tickets)
    expect run_command("--board Z1 a b") == notes_for("a", "b", gained: fan_line)
    expect run_command("--board Z1 --why FW-1 a b") == accounts_for(
      "a",
      "b",
      """
        FW-1: The fan stalls
          In the notes: gained
          Build a: not fixed (0 of 1 changes)
            needs c: absent
          Build b: fixed since build b
            needs c: in effect by r in build b
        """,
    )
  })
}

test "a ticket that requires a change and its undo stops the notes that would list it" {
  serve(
    [build("a", none, [fan_fix]), build("b", "a", [undid("u", "c")])],
    [requiring(fan_fault, ["c", "u"])],
  )
  with_lab(() => {
    expect run_command("--board Z1 {each("", "--why FW-1")} {each("a b", "b a")}")
      == both_ways("FW-1", "c")
  })
}

test "a contradictory ticket is refused through a copy, as a duplicate, or for another change" {
  (required, listed_by_b) = each<(List<ChangeId>, Change)>(
    (["p", "u2"], copied("p2", "p")),
    (["c", "u", "r", "v"], copied("p2", "p")),
    (["c", "u", "d"], Change { id: "d" }),
  )
  changes = [
    Change { id: "c", tickets: ["FW-1", "FW-9"] },
    copied("p", "c"),
    undid("u", "c"),
    copied("u2", "u"),
    undid("r", "u"),
    undid("v", "r"),
  ]
  serve(
    [build("a", none, changes), build("b", "a", [listed_by_b])],
    [requiring(fan_fault, [listed_by_b.id]), requiring(fan_stops, required)],
  )
  with_lab(() => {
    expect run_command("--board Z1 a b") == both_ways("FW-9", "c")
    expect run_command("--board Z1 --why FW-1 --why FW-9 a b") == both_ways("FW-9", "c")
    expect listings("--board Z1 --why FW-1 a b") == ["gained"]
  })
}

test "a contradictory ticket stops nothing if the notes wouldn't list it" {
  builds = [
    build("a", none, [fan_fix, undid("u", "c")]),
    build("b", "a", [Change { id: "d", tickets: ["FW-2"] }]),
  ]
  slow_boot = Ticket { ..ticket("FW-2", ["d"]), title: "Slow boot" }
  serve(builds, [requiring(fan_fault, ["c", "u"]), slow_boot])
  with_lab(() => {
    expect run_command("--board Z1 a b") == notes_for("a", "b", gained: "FW-2: Slow boot")
    expect listings("--board Z1 --why FW-1 --why FW-2 a b") == ["not listed", "gained"]
  })
}

// ## Records that make no difference to this board

// FW-1 requires c, which b lists, and on these boards q, which is in neither history.
fn serve_broken_requirement(boards: Boards) {
  requires = [Requirement { change: "c" }, Requirement { change: "q", boards }]
  serve([build("a", none, []), build("b", "a", [fan_fix])], [Ticket { ..fan_fault, requires }])
  Peers.first_answers["changes/q"] = List.filled(
    2,
    each(FakeResponse { status: 403 }, FakeResponse { body: json.encode(copied("q", "gone")) }),
  )
}

test "a broken change that only other boards require stops nothing" {
  serve_broken_requirement(["Q7"])
  with_lab(() => {
    expect run_command("--board Z1 a b") == notes_for("a", "b", gained: fan_line)
    expect listings("--board Z1 --why FW-1 a b") == ["gained"]
  })
}

test "a broken change that this board requires too stops the notes and the account" {
  serve_broken_requirement(["Q7", "Z1"])
  with_lab(() => {
    run = run_command("--board Z1 {each("", "--why FW-1")} a b")
    expect run.exit_code == 1 and run.stdout == ""
    expect run.stderr.contains("change q") or run.stderr.contains("change gone")
  })
}

const listed_for_two = Change { id: "c", tickets: ["FW-1", "FW-2"], boards: ["Z1", "Q7"] }

// Two first builds each list c, and b lists it like this.
fn serve_listed_twice(in_b: Change) {
  serve(
    [build("a", none, [listed_for_two]), build("b", none, [in_b])],
    [fan_fault, ticket("FW-2", ["c"])],
  )
}

test "two builds may list a change's boards or tickets in another order, or with repeats" {
  boards = each<Boards>(["Z1", "Q7"], ["Q7", "Z1"], ["Z1", "Q7", "Z1"])
  tickets = each<List<TicketId>>(["FW-1", "FW-2"], ["FW-2", "FW-1"], ["FW-2", "FW-2", "FW-1"])
  serve_listed_twice(Change { id: "c", tickets, boards })
  with_lab(() => {
    expect run_command("--board Z1 a b") == notes_for("a", "b")
    expect listings("--board Z1 --why FW-1 a b") == ["not listed"]
  })
}

test "two listings of a change are refused if they differ in more than order and repeats" {
  serve_listed_twice(
    each(
      Change { ..listed_for_two, boards: ["Z1"] },
      Change { ..listed_for_two, boards: none },
      Change { ..listed_for_two, tickets: ["FW-2", "FW-2"] },
      Change { ..listed_for_two, copy_of: "d" },
      Change { ..listed_for_two, undoes: "d" },
    )
  )
  with_lab(() => {
    expect run_command("--board Z1 {each("a b", "b a")}")
      == refusal("the build server has two different records of change c")
  })
}

// ## Accounts

test "--why needs a ticket" {
  with_lab(() => {
    run = run_command("{upgrade} --why")
    expect run.exit_code == 2 and run.stdout == ""
  })
}

test "strays stop the accounts, or get a warning, as they do the notes" {
  with_lab(() => {
    serve_copied_undo(none)
    expect run_command("--board Z1 --why FW-1 a b") == must_name_boards("u2", "b")

    serve([
      build("x", none, [Change { ..fan_fix, boards: ["Q7"] }], ["Q7"]),
      build("a", none, []),
      build("b", "a", [copied("p", "c")]),
    ])
    run = run_command("--board Z1 --why FW-1 a b")
    expect run.exit_code == 0 and run.stderr == "build-notes: warning: {stray_warning("p")}\n"
  })
}

// ## The limits that README.md gives

test "a port that names no boards gets no warning in a build that's also made for the old board" {
  serve([build("a", none, []), build("b", "a", [copied("p", "c")], ["Z1", "Q7"])])
  serve_change(Change { ..fan_fix, boards: ["Q7"] })
  with_lab(() => {
    expect run_command("--board Z1 a b") == notes_for("a", "b")
    expect run_command("--board Z1 --why FW-1 a b") == accounts_for(
      "a",
      "b",
      """
        FW-1: The fan stalls
          In the notes: not listed
          Build a: not fixed (0 of 1 changes)
            needs c: absent
          Build b: not fixed (0 of 1 changes)
            needs c: for other boards as p in build b
        """,
    )
  })
}

test "the warning of an unexplained change comes before that of a stray" {
  serve([build("a", none, []), build("b", "a", [copied("p", "c"), Change { id: "d" }])])
  serve_change(Change { ..fan_fix, boards: ["Q7"] })
  warnings: [Str] = ["change d differs, but no ticket accounts for it", stray_warning("p")]
  with_lab(() => {
    expect run_command("--board Z1 a b") == notes_for("a", "b", warnings: warnings)
  })
}

test "an undo with a misspelled board withdraws nothing, and gets no warning" {
  serve([build("a", none, []), build("b", "a", [fan_fix, undid("u", "c", ["z1"])])])
  with_lab(() => {
    expect run_command("--board Z1 a b") == notes_for("a", "b", gained: fan_line)
  })
}

test "a fix is received in part if one change arrives, though more of them go" {
  builds = [
    build("a", none, [fan_fix, Change { id: "e" }]),
    build("b", "a", [undid("u", "c"), undid("v", "e"), Change { id: "d" }]),
  ]
  serve(builds, [requiring(fan_fault, ["c", "d", "e"])])
  with_lab(() => {
    expect run_command("--board Z1 a b")
      == notes_for("a", "b", in_part: "{fan_line} (1 of 3 changes, was 2)")
  })
}

test "a fix that requires only undos stays in part if one of them is for other boards" {
  builds = [build("a", none, [fan_fix]), build("b", "a", [undid("u", "c")])]
  serve(builds, [requiring(fan_fault, ["u", "v"])])
  serve_change(Change { id: "d", boards: ["Q7"] })
  serve_change(undid("v", "d"))
  with_lab(() => {
    expect run_command("--board Z1 a b")
      == notes_for("a", "b", in_part: "{fan_line} (1 of 2 changes, was 0)")
  })
}

test "a required copy holds its fix back if it gets a 404, and otherwise counts as its original" {
  serve([build("a", none, []), build("b", "a", [fan_fix])], [requiring(fan_fault, ["c", "p"])])
  with_lab(() => {
    expect run_command("--board Z1 a b")
      == notes_for("a", "b", in_part: "{fan_line} (1 of 2 changes, was 0)")

    serve_change(copied("p", "c"))
    expect run_command("--board Z1 a b") == notes_for("a", "b", gained: fan_line)
  })
}

test "an unlisted ticket that requires a change both ways has a line for each in its account" {
  builds = [build("a", none, [fan_fix, undid("u", "c")]), build("b", "a", [])]
  serve(builds, [requiring(fan_fault, ["c", "u"])])
  with_lab(() => {
    expect run_command("--board Z1 a b") == notes_for("a", "b")
    expect run_command("--board Z1 --why FW-1 a b") == accounts_for(
      "a",
      "b",
      """
        FW-1: The fan stalls
          In the notes: not listed
          Build a: not fixed (1 of 2 changes)
            needs c: withdrawn by u in build a
            needs c undone: withdrawn by u in build a
          Build b: not fixed (1 of 2 changes)
            needs c: withdrawn by u in build a
            needs c undone: withdrawn by u in build a
        """,
    )
  })
}

test "a copy of a fix that's listed after a copy of its undo makes the fix afresh" {
  serve([build("a", none, []), build("b", "a", [copied("u2", "u"), copied("p", "c")])])
  serve_change(fan_fix)
  serve_change(undid("u", "c"))
  with_lab(() => {
    expect run_command("--board Z1 a b") == notes_for("a", "b", gained: fan_line)
  })
}
