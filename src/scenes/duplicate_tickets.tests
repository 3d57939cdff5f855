// Tickets that are marked as duplicates of others.
import server/scenarios { Peers, run_command }
import ../records { Change, ChangeId, Ticket, TicketId }
import ../samples { build, duplicate, fan_fault, fan_line, fan_stops, requiring, ticket }
import ./answers { accounts_for, circle_at, listings, notes_for }
import ./fake_lab { Lab, serve, with_lab }

with scenarios
with Peers = Lab()

// Build a is empty. Build b follows it and lists c, which names these tickets.
fn serve_reports(tickets: [Ticket]) {
  change = Change { id: "c", tickets: tickets.map(one => one.id) }
  serve([build("a", none, []), build("b", "a", [change])], tickets)
}

test "a duplicate is named on its main ticket's line" {
  serve_reports([fan_fault, fan_stops])
  line = "{fan_line} (also FW-9)"
  with_lab(() => {
    expect run_command("--board Z1 a b") == notes_for("a", "b", gained: line)
    expect run_command("--board Z1 b a") == notes_for("b", "a", lost: line)
  })
}

test "a main ticket's line keeps its place, with its duplicates in the order of their numbers" {
  changes = [
    Change { id: "c", tickets: ["FW-10", "FW-20", "FW-9"] },
    Change { id: "d", tickets: ["FW-15"] },
  ]
  tickets = [
    Ticket { ..fan_fault, id: "FW-20" },
    Ticket { ..fan_stops, duplicate_of: "FW-20" },
    Ticket { ..duplicate("FW-10", "FW-20", ["c"]), title: "No fan" },
    Ticket { ..ticket("FW-15", ["d"]), title: "Slow boot" },
  ]
  serve([build("a", none, []), build("b", "a", changes)], tickets)
  lines = "FW-15: Slow boot\n  FW-20: The fan stalls (also FW-9, FW-10)"
  with_lab(() => {
    expect run_command("--board Z1 a b") == notes_for("a", "b", gained: lines)
  })
}

test "duplicates come after the counts, which are the main ticket's" {
  required = each<List<ChangeId>>(["c", "w"], ["c", "w", "x"])
  serve_reports([requiring(fan_fault, ["c", "w"]), requiring(fan_stops, required)])
  with_lab(() => {
    expect run_command("--board Z1 a b")
      == notes_for("a", "b", in_part: "{fan_line} (1 of 2 changes, was 0) (also FW-9)")
  })
}

test "a duplicate of a duplicate is named on the line where the marks end" {
  changes = [
    Change { id: "c", tickets: ["FW-1"] },
    Change { id: "d", tickets: ["FW-9"] },
    Change { id: "e", tickets: ["FW-10"] },
  ]
  no_fan = Ticket { ..duplicate("FW-10", "FW-9", ["e"]), title: "No fan" }
  serve(
    [build("a", none, []), build("b", "a", changes)],
    [fan_fault, requiring(fan_stops, ["d"]), no_fan],
  )
  with_lab(() => {
    expect run_command("--board Z1 a b")
      == notes_for("a", "b", gained: "{fan_line} (also FW-9, FW-10)")
  })
}

test "a duplicate that wouldn't be listed isn't named, though marks lead through it" {
  tickets = [fan_fault, requiring(fan_stops, [])]
  with_lab(() => {
    serve_reports(tickets)
    expect run_command("--board Z1 a b") == notes_for("a", "b", gained: fan_line)

    serve_reports(tickets + [duplicate("FW-10", "FW-9", ["c"])])
    expect run_command("--board Z1 a b") == notes_for("a", "b", gained: "{fan_line} (also FW-10)")
  })
}

test "a duplicate keeps its line if its main ticket is in another section" {
  counts = "(1 of 2 changes, was 0)"
  with_lab(() => {
    serve_reports([fan_fault, requiring(fan_stops, ["c", "w"])])
    expect run_command("--board Z1 a b")
      == notes_for("a", "b", gained: fan_line, in_part: "FW-9: Fan stops {counts}")

    serve_reports([requiring(fan_fault, ["c", "w"]), fan_stops])
    expect run_command("--board Z1 a b")
      == notes_for("a", "b", gained: "FW-9: Fan stops", in_part: "{fan_line} {counts}")
  })
}

test "all the duplicates of a ticket that isn't listed, or isn't fetched, keep their lines" {
  main_ticket = each<List<Ticket>>([requiring(fan_fault, ["w"])], [])
  no_fan = duplicate("FW-10", each(TicketId("FW-1"), TicketId("FW-9")), ["c"])
  serve_reports(main_ticket + [fan_stops, no_fan])
  with_lab(() => {
    expect run_command("--board Z1 a b")
      == notes_for("a", "b", gained: "FW-9: Fan stops\n  FW-10: About FW-10")
    expect Peers.asked.has("tickets/FW-1") == not main_ticket.is_empty()
  })
}

test "marks that run in a circle are refused, even if the notes would list none of them" {
  command = "--board Z1 {each("a b", "b b")}"
  with_lab(() => {
    serve_reports([Ticket { ..fan_fault, duplicate_of: "FW-9" }, fan_stops])
    expect run_command(command) == circle_at("FW-1")

    serve_reports([fan_fault, Ticket { ..fan_stops, duplicate_of: "FW-9" }])
    expect run_command(command) == circle_at("FW-9")
  })
}

test "a duplicate's account is its own, and its main ticket isn't fetched" {
  serve_reports([fan_fault, fan_stops])
  with_lab(() => {
    expect run_command("--board Z1 --why FW-9 a b") == accounts_for(
      "a",
      "b",
      """
        FW-9: Fan stops
          In the notes: gained
          Build a: not fixed (0 of 1 changes)
            needs c: absent
          Build b: fixed since build b
            needs c: in effect by c in build b
        """,
    )
    expect Peers.asked.filter(path => path.starts_with("tickets/")) == ["tickets/FW-9"]
  })
}

test "a circle of marks doesn't stop the accounts" {
  serve_reports([Ticket { ..fan_fault, duplicate_of: "FW-9" }, fan_stops])
  with_lab(() => {
    expect listings("--board Z1 --why FW-1 --why FW-9 a b") == ["gained", "gained"]
  })
}
