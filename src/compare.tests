import ./records { Change, Requirement }
import ./samples { by_id, copied, history_of, made, undid }

// A move on the board Z1, between builds that have these changes in their histories.
fn move_between(before: [Change], after: [Change]) -> Move {
  Move("Z1", history_of(before), history_of(after), lineage.effects_of(by_id(before + after)))
}

// The model's tests use this, to judge even the tickets that `entries` refuses.
pub fn outcome_of(move: Move, ticket: Ticket) -> Outcome? { move.outcome(ticket) }

fn Move.outcome_requiring(self, changes: [ChangeId]) -> Outcome? {
  @outcome(samples.ticket("FW-1", changes))
}

test "a fix is gained with its last change, and lost with any of them" {
  some_of_it = [made("a")]
  all_of_it = [made("a"), made("b")]
  expect move_between([], some_of_it).outcome_requiring(["a", "b"]) == :partial
  expect move_between(some_of_it, all_of_it).outcome_requiring(["a", "b"]) == :gained
  expect move_between(all_of_it, some_of_it).outcome_requiring(["a", "b"]) == :lost
  expect move_between(some_of_it, []).outcome_requiring(["a", "b"]) == :lost
}

test "trading one part of a fix for another is receiving it in part" {
  expect move_between([made("a")], [made("b")]).outcome_requiring(["a", "b"]) == :partial
}

test "a part that the customer has already isn't listed" {
  expect move_between([made("a")], [made("a"), made("c")]).outcome_requiring(["a", "b"]) is none
}

test "a change that's made and undone, or undone and redone, isn't listed" {
  changes = [made("a"), undid("u", "a"), undid("r", "u")]
  expect move_between([], changes[..2]).outcome_requiring(["a"]) is none
  expect move_between(changes[..1], changes).outcome_requiring(["a"]) is none
}

test "a fix that the other line has as a copy isn't listed, whichever the ticket names" {
  move = move_between([made("a")], [copied("b", "a")])
  expect move.outcome_requiring([each(ChangeId("a"), ChangeId("b"))]) is none
}

test "a change for other boards holds a fix back, unless only they require it" {
  move = move_between([], [made("a"), made("b", ["Z2"])])
  expect move.outcome_requiring(["a", "b"]) == :partial

  requires = [Requirement { change: "a" }, Requirement { change: "b", boards: ["Z2"] }]
  expect move.outcome(Ticket { id: "FW-1", title: "", requires }) == :gained
  expect move.outcome(Ticket { id: "FW-1", title: "", requires: requires[1..] }) is none
}

test "a ticket that requires nothing is never announced" {
  expect move_between([], [made("a")]).outcome_requiring([]) is none
}

test "an undo fixes a regression only for a customer who had it" {
  changes = [made("a"), undid("u", "a"), undid("r", "u")]
  expect move_between(changes[..1], changes[..2]).outcome_requiring(["u"]) == :gained
  expect move_between(changes[..2], changes).outcome_requiring(["u"]) == :lost
  expect move_between([], changes[..2]).outcome_requiring(["u"]) is none
  expect move_between(changes[..2], []).outcome_requiring(["u"]) is none
}

test "a fix that needs only an undo on this board is like any other that needs only undos" {
  move = move_between([made("a"), made("d", ["Z2"])], [undid("u", "a", ["Z2"])])
  requires = [Requirement { change: "u" }, Requirement { change: "d", boards: ["Z2"] }]
  expect move.outcome(Ticket { id: "FW-1", title: "", requires }) is none
}

test "a required undo for other boards only holds a fix back if this board has what it undoes" {
  replaced = [undid("u", "a", ["Z2"]), made("d")]
  expect move_between([], [made("a")] + replaced).outcome_requiring(["u", "d"]) == :partial
  expect move_between([], [made("a", ["Z2"])] + replaced).outcome_requiring(["u", "d"]) == :gained
}

test "a fix that requires a change and its undo is never whole" {
  changes = [made("a"), undid("u", "a")]
  expect move_between([], changes).outcome_requiring(["a", "u"]) is none
  expect move_between(changes, changes[..1]).outcome_requiring(["a", "u"]) == :partial
}

test "an undo isn't required beside its redo, whichever copies of them the ticket names" {
  changes = [made("a"), undid("u", "a"), copied("u2", "u"), undid("r", "u2"), copied("r2", "r")]
  required = [each(ChangeId("u"), ChangeId("u2")), each(ChangeId("r"), ChangeId("r2"))]
  expect move_between(changes[..3], changes).outcome_requiring(required) == :gained
  expect move_between(changes, changes[..3]).outcome_requiring(required) == :lost
}

test "an undo is still required if only other boards require its redo" {
  changes = [made("a"), undid("u", "a"), undid("r", "u")]
  requires = [Requirement { change: "u" }, Requirement { change: "r", boards: ["Z2"] }]
  move = move_between(changes[..2], changes)
  expect move.outcome(Ticket { id: "FW-1", title: "", requires }) == :lost
}

test "copies of one change count as one" {
  move = move_between([], [made("a"), copied("a2", "a")])
  tickets = Map.of_pairs([(TicketId("FW-1"), samples.ticket("FW-1", ["a", "a2", "b"]))])
  progress = Progress { required: 2, before: 0, after: 1 }
  expect move.entries(tickets)
    == [Entry { id: "FW-1", title: "About FW-1", outcome: :partial, progress }]
}

test "a change that no ticket requires is unexplained, unless it makes no difference" {
  move = move_between(
    [made("shared"), made("dropped")],
    [made("shared"), made("a"), made("added"), made("b"), undid("u", "b"), made("c", ["Z2"])],
  )
  tickets = Map.of_pairs([(TicketId("FW-1"), samples.ticket("FW-1", ["a"]))])
  expect move.unexplained(tickets) == ["dropped", "added"]
}
