// What --why says about a ticket.
import json
import server/scenarios { Peers, checkpoint, run_command }
import ../records { Change, Requirement, Ticket }
import ../samples { build, copied, fan_fault, fan_fix, requiring, ticket, undid }
import ./answers { accounts_for, c_after_u, listings, refusal, upgrade }
import ./fake_lab { Lab, serve, with_lab }

with scenarios
with Peers = Lab()

// The change c names FW-3, which only needs it on Q7. FW-2 needs it too, and one that isn't
// written.
fn serve_misnamed_fix(before_it: [Change] = []) {
  changes = before_it + [Change { id: "c", tickets: ["FW-3"] }]
  serve(
    [build("a", none, []), build("b", "a", changes)],
    [
      Ticket { ..ticket("FW-2", ["c", "w"]), title: "Crash" },
      Ticket {
        id: "FW-3",
        title: "Noise",
        requires: [Requirement { change: "c", boards: ["Q7"] }],
      },
    ],
  )
}

// ## Listings and refusals

test "--why lists each given ticket as the notes do, once, and fetches no other" {
  with_lab(() => {
    since = checkpoint()
    expect listings("{upgrade} --why FW-6 --why FW-3 --why FW-6 --why FW-5 --why FW-2")
      == ["gained", "lost", "received only in part", "not listed"]
    expect since.outgoing_calls("GET /tickets").size == 4
  })
}

test "a ticket that the notes never fetch isn't listed, though its fix arrives" {
  Peers.records["tickets/FW-7"] = json.encode(ticket("FW-7", ["c6"]))
  with_lab(() => {
    expect listings("{upgrade} --why FW-7") == ["not listed, as neither history names it"]
  })
}

test "there are no accounts if one of the tickets is missing, or a history is out of order" {
  with_lab(() => {
    serve_misnamed_fix()
    expect run_command("--board Z1 --why FW-3 --why FW-9 a b")
      == refusal("can't read ticket FW-9: the server doesn't have it")

    serve_misnamed_fix([undid("u", "c")])
    expect run_command("--board Z1 --why FW-3 a b") == refusal(c_after_u)
  })
}

// ## Verdicts and needs

test "accounts tell a fix that neither build has from one that both have" {
  with_lab(() => {
    expect run_command("{upgrade} --why FW-4 --why FW-2 --why FW-4") == accounts_for(
      "desk-1.1",
      "pro-2.1",
      """
        FW-4: Memory training is slow
          In the notes: not listed
          Build desk-1.1: not fixed (0 of 1 changes)
            needs c5: absent
          Build pro-2.1: not fixed (0 of 1 changes), last fixed in build pro-2.0
            needs c5: withdrawn by c7 in build pro-2.1

        FW-2: The fan stalls at low speed
          In the notes: not listed
          Build desk-1.1: fixed since build desk-1.1
            needs c2: in effect by c2 in build desk-1.1
          Build pro-2.1: fixed since build pro-2.0
            needs c2: in effect by c4 in build pro-2.0
        """,
    )
  })
}

test "an account names a change for other boards, even if every other ticket is broken" {
  Peers.broken = each<List<Text>>([], [1, 2, 3, 4, 6].map(number => "tickets/FW-{number}"))
  with_lab(() => {
    expect run_command("{upgrade} --why FW-5") == accounts_for(
      "desk-1.1",
      "pro-2.1",
      """
        FW-5: Waking from sleep hangs
          In the notes: received only in part
          Build desk-1.1: not fixed (0 of 2 changes)
            needs c6: absent
            needs c8: absent
          Build pro-2.1: not fixed (1 of 2 changes)
            needs c6: in effect by c6 in build pro-2.0
            needs c8: for other boards as c8 in build pro-2.1
        """,
    )
  })
}

test "a fix with two undos comes back with the second redo, and a later copy doesn't count" {
  builds = [
    build("a", none, [fan_fix]),
    build("m", "a", [undid("u", "c"), undid("v", "c")]),
    build("n", "m", [undid("r", "u")]),
    build("p", "n", [undid("s", "v")]),
    build("q", "p", [copied("c2", "c")]),
  ]
  serve(builds)
  with_lab(() => {
    expect run_command("--board Z1 --why FW-1 n q") == accounts_for(
      "n",
      "q",
      """
        FW-1: The fan stalls
          In the notes: gained
          Build n: not fixed (0 of 1 changes), last fixed in build a
            needs c: withdrawn by v in build m
          Build q: fixed since build p
            needs c: in effect by s in build p
        """,
    )
  })
}

test "builds for other boards neither have a fix nor interrupt it" {
  builds = [
    build("o", none, [fan_fix], ["Q7"]),
    build("a", "o", []),
    build("x", "a", [undid("u", "c")], ["Q7"]),
    build("b", "x", [undid("r", "u")]),
    build("y", "b", [], ["Q7"]),
    build("e", "y", [undid("v", "c")]),
  ]
  serve(builds)
  with_lab(() => {
    expect run_command("--board Z1 --why FW-1 b e") == accounts_for(
      "b",
      "e",
      """
        FW-1: The fan stalls
          In the notes: lost
          Build b: fixed since build a
            needs c: in effect by r in build b
          Build e: not fixed (0 of 1 changes), last fixed in build b
            needs c: withdrawn by v in build e
        """,
    )
  })
}

test "a ticket may need an unknown change, or nothing, and an unexplained change gets no warning" {
  serve_misnamed_fix()
  with_lab(() => {
    expect run_command("--board Z1 --why FW-2 --why FW-3 a b") == accounts_for(
      "a",
      "b",
      """
        FW-2: Crash
          In the notes: not listed, as neither history names it
          Build a: not fixed (0 of 2 changes)
            needs c: absent
            needs w: unknown to the build server
          Build b: not fixed (1 of 2 changes)
            needs c: in effect by c in build b
            needs w: unknown to the build server

        FW-3: Noise
          In the notes: not listed
          Build a: nothing required
          Build b: nothing required
        """,
    )
  })
}

test "no title or id can add a line to an account, or control the terminal" {
  serve(
    [build("a\n", none, [Change { id: "c\r", tickets: ["FW-1"] }]), build("b", "a\n", [])],
    [Ticket { ..requiring(fan_fault, ["c\r"]), title: "Hang\n\u{1b}[2J" }],
  )
  assessed = "  Build b: fixed since build a\u{fffd}\n"
    + "    needs c\u{fffd}: in effect by c\u{fffd} in build a\u{fffd}"
  with_lab(() => {
    expect run_command("--board Z1 --why FW-1 b b") == accounts_for(
      "b",
      "b",
      "FW-1: Hang\u{fffd}\u{fffd}[2J\n  In the notes: not listed\n{assessed}\n{assessed}",
    )
  })
}

// ## Required undos

// FW-1 requires the undo of c, and d by two names. FW-2 requires just the undo, which alone names
// it.
fn serve_required_undo() {
  builds = [
    build("a", none, []),
    build("y", "a", [fan_fix, Change { id: "d", tickets: ["FW-1"] }]),
    build("z", "y", [Change { id: "u", tickets: ["FW-2"], undoes: "c" }]),
    build("b", "a", [copied("d2", "d")]),
  ]
  serve(builds, [
    requiring(fan_fault, ["u", "d2", "d"]),
    Ticket { ..ticket("FW-2", ["u"]), title: "Crash" },
  ])
}

test "a build that never had what's undone has a whole fix, or isn't affected" {
  serve_required_undo()
  with_lab(() => {
    expect run_command("--board Z1 --why FW-1 --why FW-2 y b") == accounts_for(
      "y",
      "b",
      """
        FW-1: The fan stalls
          In the notes: gained
          Build y: not fixed (1 of 2 changes)
            needs c undone: in effect by c in build y
            needs d: in effect by d in build y
          Build b: fixed since build b
            needs c undone: absent
            needs d: in effect by d2 in build b

        FW-2: Crash
          In the notes: not listed, as neither history names it
          Build y: not fixed (0 of 1 changes)
            needs c undone: in effect by c in build y
          Build b: not affected
            needs c undone: absent
        """,
    )
  })
}

test "a ticket that requires only an undo is fixed since the build that made it" {
  serve_required_undo()
  with_lab(() => {
    expect run_command("--board Z1 --why FW-2 b z") == accounts_for(
      "b",
      "z",
      """
        FW-2: Crash
          In the notes: not listed
          Build b: not affected
            needs c undone: absent
          Build z: fixed since build z
            needs c undone: withdrawn by u in build z
        """,
    )
  })
}
