// Histories with undos, redos and strays.
import server/scenarios { Peers, run_command }
import ../records { Boards, Change }
import ../samples { build, copied, fan_fix, fan_line, undid }
import ./answers { accounts_for, c_after_u, must_name_boards, notes_for, refusal, stray_warning }
import ./fake_lab { Lab, serve, serve_change, with_lab }

with scenarios
with Peers = Lab()

// ## A change that comes after its undo

test "a build that lists a fix after its undo is refused, whatever their boards" {
  undo = undid("u", "c", each<Boards?>(none, ["Z1"], ["Q7"]))
  serve([build("a", none, []), build("b", "a", [undo, fan_fix])])
  with_lab(() => {
    expect run_command("--board Z1 {each("a b", "b a", "b b")}") == refusal(c_after_u)
  })
}

test "a later build can't list an undone fix again, but may list a copy" {
  withdrawn = [build("a", none, []), build("m", "a", [fan_fix, undid("u", "c")])]
  with_lab(() => {
    serve(withdrawn + [build("b", "m", [fan_fix])])
    expect run_command("--board Z1 a b") == refusal(c_after_u)

    serve(withdrawn + [build("b", "m", [copied("c2", "c")])])
    expect run_command("--board Z1 a b") == notes_for("a", "b", gained: fan_line)
  })
}

test "a change may be listed in one history though the other has its undo" {
  serve([build("a", none, [undid("u", "c")]), build("b", none, [fan_fix])])
  with_lab(() => {
    expect run_command("--board Z1 a b") == notes_for("a", "b", gained: fan_line)
  })
}

test "a copy of a fix that's listed after a copy of its undo makes the fix afresh" {
  serve([build("a", none, []), build("b", "a", [copied("u2", "u"), copied("p", "c")])])
  serve_change(fan_fix)
  serve_change(undid("u", "c"))
  with_lab(() => {
    expect run_command("--board Z1 a b") == notes_for("a", "b", gained: fan_line)
  })
}

// ## Redos

test "a fix that was copied in again and withdrawn comes back if its first undo is undone" {
  builds = [
    build("a", none, [fan_fix, undid("u", "c"), copied("p", "c"), undid("v", "p")]),
    build("b", "a", [undid("r", "u")]),
    build("z", "b", [undid("w", "r")]),
  ]
  serve(builds)
  with_lab(() => {
    expect run_command("--board Z1 a b") == notes_for("a", "b", gained: fan_line)
    expect run_command("--board Z1 b z") == notes_for("b", "z", lost: fan_line)
    expect run_command("--board Z1 --why FW-1 a b") == accounts_for(
      "a",
      "b",
      """
        FW-1: The fan stalls
          In the notes: gained
          Build a: not fixed (0 of 1 changes)
            needs c: withdrawn by v in build a
          Build b: fixed since build b
            needs c: in effect by r in build b
        """,
    )
  })
}

test "redoing an undo that stands leaves another standing" {
  builds = [
    build("a", none, [fan_fix, undid("u", "c"), undid("v", "c")]),
    build("b", "a", [undid("r", "u")]),
  ]
  serve(builds)
  with_lab(() => { expect run_command("--board Z1 a b") == notes_for("a", "b") })
}

// ## Strays, and other doubts about boards

// Q7's undo is copied into a build without Q7, and the copy names these boards.
fn serve_copied_undo(boards: Boards?) {
  serve([
    build("o", none, [fan_fix], ["Z1", "Q7"]),
    build("x", "o", [undid("u", "c", ["Q7"])], ["Q7"]),
    build("a", "o", []),
    build("b", "a", [copied("u2", "u", boards)]),
  ])
}

test "a copy of Q7's undo, in a build without Q7, has to name its boards" {
  with_lab(() => {
    serve_copied_undo(none)
    expect run_command("--board Z1 {each("a b", "b a", "b b")}") == must_name_boards("u2", "b")

    serve_copied_undo(["Q7"])
    expect run_command("--board Z1 a b") == notes_for("a", "b")

    serve_copied_undo(["Z1"])
    expect run_command("--board Z1 a b") == notes_for("a", "b", lost: fan_line)
  })
}

test "an undo of an old port to Q7 has to name its boards, even if the fix was withdrawn since" {
  ported = [Change { ..fan_fix, boards: ["Z1"] }, copied("p", "c", ["Q7"])]
  since = each<List<Change>>([], [undid("u", "c")])
  serve([build("a", none, ported + since, ["Z1", "Q7"]), build("b", "a", [undid("v", "p")])])
  with_lab(() => {
    expect run_command("--board Z1 a b") == must_name_boards("v", "b")
  })
}

test "a stray that can't withdraw anything does nothing, and gets a warning if one history has it" {
  serve([
    build("x", none, [Change { ..fan_fix, boards: ["Q7"] }, undid("u", "c")], ["Q7"]),
    build("a", none, []),
    build("b", "a", [copied("p", "c"), copied("u2", "u")]),
    build("e", "b", []),
  ])
  warnings: [Str] = [stray_warning("p"), stray_warning("u2")]
  with_lab(() => {
    expect run_command("--board Z1 a b") == notes_for("a", "b", warnings: warnings)
    expect run_command("--board Z1 b a") == notes_for("b", "a", warnings: warnings)
    expect run_command("--board Z1 b e") == notes_for("b", "e")
  })
}

test "a change that both histories list gets one warning if it's only a stray in one" {
  port = copied("p", "c")
  serve([
    build("a", none, [Change { ..fan_fix, boards: ["Q7"] }, port], ["Z1", "Q7"]),
    build("b", "a", [port, port]),
  ])
  with_lab(() => {
    expect run_command("--board Z1 a b") == notes_for("a", "b", warnings: [stray_warning("p")])
  })
}

test "a stray undo that comes before the port to this board doesn't hold it back" {
  serve([
    build("a", none, [Change { ..fan_fix, boards: ["Q7"] }], ["Z1", "Q7"]),
    build("b", "a", [undid("u", "c"), copied("p", "c", ["Z1"])]),
  ])
  with_lab(() => {
    expect run_command("--board Z1 a b")
      == notes_for("a", "b", gained: fan_line, warnings: [stray_warning("u")])
  })
}

test "strays stop the accounts, or get a warning, as they do the notes" {
  with_lab(() => {
    serve_copied_undo(none)
    expect run_command("--board Z1 --why FW-1 a b") == must_name_boards("u2", "b")

    serve([
      build("x", none, [Change { ..fan_fix, boards: ["Q7"] }], ["Q7"]),
      build("a", none, []),
      build("b", "a", [copied("p", "c")]),
    ])
    run = run_command("--board Z1 --why FW-1 a b")
    expect run.exit_code == 0 and run.stderr == "build-notes: warning: {stray_warning("p")}\n"
  })
}

test "the warning of an unexplained change comes before that of a stray" {
  serve([build("a", none, []), build("b", "a", [copied("p", "c"), Change { id: "d" }])])
  serve_change(Change { ..fan_fix, boards: ["Q7"] })
  warnings: [Str] = ["change d differs, but no ticket accounts for it", stray_warning("p")]
  with_lab(() => {
    expect run_command("--board Z1 a b") == notes_for("a", "b", warnings: warnings)
  })
}

test "a port that names no boards gets no warning in a build that's also made for the old board" {
  serve([build("a", none, []), build("b", "a", [copied("p", "c")], ["Z1", "Q7"])])
  serve_change(Change { ..fan_fix, boards: ["Q7"] })
  with_lab(() => {
    expect run_command("--board Z1 a b") == notes_for("a", "b")
    expect run_command("--board Z1 --why FW-1 a b") == accounts_for(
      "a",
      "b",
      """
        FW-1: The fan stalls
          In the notes: not listed
          Build a: not fixed (0 of 1 changes)
            needs c: absent
          Build b: not fixed (0 of 1 changes)
            needs c: for other boards as p in build b
        """,
    )
  })
}

test "an undo with a misspelled board withdraws nothing, and gets no warning" {
  serve([build("a", none, []), build("b", "a", [fan_fix, undid("u", "c", ["z1"])])])
  with_lab(() => {
    expect run_command("--board Z1 a b") == notes_for("a", "b", gained: fan_line)
  })
}
