// What a ticket requires, and which section of the notes that puts it in.
import server/scenarios { Peers, run_command }
import ../records { Change, ChangeId, Ticket }
import ../samples {
  build, copied, fan_fault, fan_fix, fan_line, fan_stops, requiring, ticket, undid,
}
import ./answers { accounts_for, both_ways, listings, notes_for, upgrade }
import ./fake_lab { Lab, serve, serve_change, with_lab }

with scenarios
with Peers = Lab()

// ## Fixes with several parts

test "a ticket from the shared history is completed by a change that doesn't name it" {
  Peers.records["tickets/FW-1"] =
    `{"id": "FW-1", "title": "Drift", "requires": [{"change": "c1"}, {"change": "c6"}]}`
  with_lab(() => {
    expect run_command(upgrade).stdout.contains("gain\n  FW-1: Drift (2 of 2 changes, was 1)\n")
  })
}

test "a required change that's still being written holds its fix back" {
  Peers.records["tickets/FW-6"] =
    `{"id": "FW-6", "title": "Boot", "requires": [{"change": "s1"}, {"change": "next"}]}`
  with_lab(() => {
    notes = run_command(upgrade).stdout
    expect notes.contains("gain\n  None.\n")
    expect notes.ends_with("  FW-6: Boot (1 of 2 changes, was 0)\n")
  })
}

test "a required copy holds its fix back if it gets a 404, and otherwise counts as its original" {
  serve([build("a", none, []), build("b", "a", [fan_fix])], [requiring(fan_fault, ["c", "p"])])
  with_lab(() => {
    expect run_command("--board Z1 a b")
      == notes_for("a", "b", in_part: "{fan_line} (1 of 2 changes, was 0)")

    serve_change(copied("p", "c"))
    expect run_command("--board Z1 a b") == notes_for("a", "b", gained: fan_line)
  })
}

test "a fix is received in part if one change arrives, though more of them go" {
  builds = [
    build("a", none, [fan_fix, Change { id: "e" }]),
    build("b", "a", [undid("u", "c"), undid("v", "e"), Change { id: "d" }]),
  ]
  serve(builds, [requiring(fan_fault, ["c", "d", "e"])])
  with_lab(() => {
    expect run_command("--board Z1 a b")
      == notes_for("a", "b", in_part: "{fan_line} (1 of 3 changes, was 2)")
  })
}

// ## Required undos

// The first try, c, was undone and replaced by d. Build b's line only ever had a copy of d.
fn serve_second_try() {
  builds = [
    build("a", none, []),
    build("x", "a", [fan_fix]),
    build("y", "x", [Change { id: "d", tickets: ["FW-1"] }]),
    build("z", "y", [undid("u", "c")]),
    build("b", "a", [copied("d2", "d")]),
  ]
  serve(builds, [requiring(fan_fault, ["u", "d"])])
}

test "a fix that replaces a first try is whole in a line that never had the first try" {
  serve_second_try()
  with_lab(() => {
    expect run_command("--board Z1 a b") == notes_for("a", "b", gained: fan_line)
    expect run_command("--board Z1 x b") == notes_for("x", "b", gained: fan_line)
    expect run_command("--board Z1 a z") == notes_for("a", "z", gained: fan_line)
    expect run_command("--board Z1 b a") == notes_for("b", "a", lost: fan_line)
    expect run_command("--board Z1 b z") == notes_for("b", "z")
  })
}

test "a fix that replaces a first try is gained by leaving that behind, and lost by getting it" {
  serve_second_try()
  with_lab(() => {
    expect run_command("--board Z1 y b")
      == notes_for("y", "b", gained: "{fan_line} (2 of 2 changes, was 1)")
    expect run_command("--board Z1 b y")
      == notes_for("b", "y", lost: "{fan_line} (1 of 2 changes, was 2)")
  })
}

test "a fix that's whole in neither build only counts an undo that was made" {
  serve_second_try()
  warnings: [Str] = ["change c differs, but no ticket accounts for it"]
  with_lab(() => {
    expect run_command("--board Z1 a x") == notes_for("a", "x", warnings: warnings)
    expect run_command("--board Z1 a y")
      == notes_for("a", "y", in_part: "{fan_line} (1 of 2 changes, was 0)", warnings: warnings)
  })
}

test "a ticket that requires only an undo isn't lost by a customer who never had what it undoes" {
  changes = [fan_fix, Change { id: "u", tickets: ["FW-2"], undoes: "c" }, undid("r", "u")]
  serve([build("a", none, []), build("b", "a", changes)], [fan_fault, ticket("FW-2", ["u"])])
  with_lab(() => {
    expect run_command("--board Z1 a b") == notes_for("a", "b", gained: fan_line)
  })
}

test "a fix that requires only undos stays in part if one of them is for other boards" {
  builds = [build("a", none, [fan_fix]), build("b", "a", [undid("u", "c")])]
  serve(builds, [requiring(fan_fault, ["u", "v"])])
  serve_change(Change { id: "d", boards: ["Q7"] })
  serve_change(undid("v", "d"))
  with_lab(() => {
    expect run_command("--board Z1 a b")
      == notes_for("a", "b", in_part: "{fan_line} (1 of 2 changes, was 0)")
  })
}

// ## An undo that is required beside what it undoes

const redone_fan_fix = [fan_fix, undid("u", "c"), undid("r", "u")]

test "a ticket that requires an undo and its redo is gained and lost with the change" {
  tickets = [requiring(fan_fault, ["c", "u", "r"])]
  with_lab(() => {
    serve([build("a", none, redone_fan_fix), build("b", "a", [undid("v", "r")])], tickets)
    expect run_command("--board Z1 a b") == notes_for("a", "b", lost: fan_line)

    serve([build("a", none, []), build("b", "a", redone_fan_fix)], tickets)
    expect run_command("--board Z1 a b") == notes_for("a", "b", gained: fan_line)
    expect run_command("--board Z1 --why FW-1 a b") == accounts_for(
      "a",
      "b",
      """
        FW-1: The fan stalls
          In the notes: gained
          Build a: not fixed (0 of 1 changes)
            needs c: absent
          Build b: fixed since build b
            needs c: in effect by r in build b
        """,
    )
  })
}

test "a ticket that requires a change and its undo stops the notes that would list it" {
  serve(
    [build("a", none, [fan_fix]), build("b", "a", [undid("u", "c")])],
    [requiring(fan_fault, ["c", "u"])],
  )
  with_lab(() => {
    expect run_command("--board Z1 {each("", "--why FW-1")} {each("a b", "b a")}")
      == both_ways("FW-1", "c")
  })
}

test "a contradictory ticket is refused through a copy, as a duplicate, or for another change" {
  (required, listed_by_b) = each<(List<ChangeId>, Change)>(
    (["p", "u2"], copied("p2", "p")),
    (["c", "u", "r", "v"], copied("p2", "p")),
    (["c", "u", "d"], Change { id: "d" }),
  )
  changes = [
    Change { id: "c", tickets: ["FW-1", "FW-9"] },
    copied("p", "c"),
    undid("u", "c"),
    copied("u2", "u"),
    undid("r", "u"),
    undid("v", "r"),
  ]
  serve(
    [build("a", none, changes), build("b", "a", [listed_by_b])],
    [requiring(fan_fault, [listed_by_b.id]), requiring(fan_stops, required)],
  )
  with_lab(() => {
    expect run_command("--board Z1 a b") == both_ways("FW-9", "c")
    expect run_command("--board Z1 --why FW-1 --why FW-9 a b") == both_ways("FW-9", "c")
    expect listings("--board Z1 --why FW-1 a b") == ["gained"]
  })
}

test "a contradictory ticket stops nothing if the notes wouldn't list it" {
  builds = [
    build("a", none, [fan_fix, undid("u", "c")]),
    build("b", "a", [Change { id: "d", tickets: ["FW-2"] }]),
  ]
  slow_boot = Ticket { ..ticket("FW-2", ["d"]), title: "Slow boot" }
  serve(builds, [requiring(fan_fault, ["c", "u"]), slow_boot])
  with_lab(() => {
    expect run_command("--board Z1 a b") == notes_for("a", "b", gained: "FW-2: Slow boot")
    expect listings("--board Z1 --why FW-1 --why FW-2 a b") == ["not listed", "gained"]
  })
}

test "an unlisted ticket that requires a change both ways has a line for each in its account" {
  builds = [build("a", none, [fan_fix, undid("u", "c")]), build("b", "a", [])]
  serve(builds, [requiring(fan_fault, ["c", "u"])])
  with_lab(() => {
    expect run_command("--board Z1 a b") == notes_for("a", "b")
    expect run_command("--board Z1 --why FW-1 a b") == accounts_for(
      "a",
      "b",
      """
        FW-1: The fan stalls
          In the notes: not listed
          Build a: not fixed (1 of 2 changes)
            needs c: withdrawn by u in build a
            needs c undone: withdrawn by u in build a
          Build b: not fixed (1 of 2 changes)
            needs c: withdrawn by u in build a
            needs c undone: withdrawn by u in build a
        """,
    )
  })
}
