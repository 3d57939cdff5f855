import ./records { Change }
import ./samples { by_id, copied, history_of, made, undid }

// The status of the change "a" for the board Z1. `elsewhere` has changes from other lines.
fn status_of_a(changes: [Change], elsewhere: [Change] = []) -> Status {
  effects = lineage.effects_of(by_id(changes + elsewhere))
  Firmware("Z1", history_of(changes), effects).status("a")
}

test "a change is made, undone, redone and undone again" {
  changes = [made("a"), undid("u", "a"), undid("r", "u"), undid("v", "r"), copied("r2", "r")]
  expect status_of_a(changes[..0]) == :absent
  expect status_of_a(changes[..1]) == :in_effect
  expect status_of_a(changes[..2]) == :withdrawn
  expect status_of_a(changes[..3]) == :in_effect
  expect status_of_a(changes[..4]) == :withdrawn
  expect status_of_a(changes) == :in_effect
}

// Each way in which a lab can take "a" out and put it back, this many times in all. Each change
// undoes any earlier one that did the opposite, or copies any that did the same.
fn every_back_and_forth(turns: Int) -> List<List<Change>> {
  var histories: List<List<Change>> = [[made("a")]]
  for turn in 1..=turns {
    id = ChangeId("t{turn}")
    histories = histories.flat_map(changes => List.filled_by(turn, at => {
      changes + [
        if (turn - at) % 2 == 1 { undid(id, changes[at].id) } else { copied(id, changes[at].id) },
      ]
    }))
  }

  histories
}

test "a change that goes back and forth is where its last turn left it, however each was recorded" {
  turns = each(1..=7)
  for changes in every_back_and_forth(turns) {
    expect status_of_a(changes) == if turns % 2 == 0 { :in_effect } else { :withdrawn }
  }
}

test "a fresh copy brings back a change that was undone" {
  expect status_of_a([made("a"), undid("u", "a"), copied("b", "a")]) == :in_effect
}

test "one undo withdraws a change, however often it was copied" {
  expect status_of_a([made("a"), copied("b", "a"), copied("c", "b"), undid("u", "b")]) == :withdrawn
}

test "a change or an undo for other boards does nothing" {
  expect status_of_a([made("a", ["Z2"])]) == :absent
  expect status_of_a([made("a"), undid("u", "a", ["Z2"])]) == :in_effect
  expect status_of_a([made("a"), undid("u", "a"), undid("r", "u", ["Z2"])]) == :withdrawn
}

test "undoing the port to another board leaves this board's change" {
  expect status_of_a([made("a", ["Z1"]), copied("b", "a", ["Z2"]), undid("u", "b")]) == :in_effect
}

test "an undo that names this board withdraws the port, even if it points at the original" {
  expect status_of_a([made("a", ["Z2"]), copied("b", "a", ["Z1"]), undid("u", "a", ["Z1"])])
    == :withdrawn
}

test "an undo from a line with other boards is refused after the port, and does nothing before it" {
  elsewhere = [made("a", ["Q7"]), undid("u", "a"), undid("r", "u")]
  changes = [copied("a2", "a", ["Z1"]), copied("u2", "u"), copied("r2", "r")]
  expect status_of_a(changes[..each(2, 3)], elsewhere) fails UnclearUndo {
    change: "u2",
    build: "1",
  }

  expect status_of_a(changes[1..2], elsewhere) == :absent
}

test "a stray undo is refused if a redo brought its change, but not if that only met its own undo" {
  elsewhere = [made("a"), undid("u", "a"), undid("r", "u"), undid("v", "r", ["Q7"])]
  changes = [copied("u2", "u"), copied("r2", "r"), copied("v2", "v")]
  expect status_of_a(changes[1..], elsewhere) fails UnclearUndo { change: "v2", .. }
  expect status_of_a(changes, elsewhere) == :absent
}

test "an undo that inherits this board is no stray, even in a build that's older than the board" {
  changes = [made("a", ["Z3"]), undid("u", "a")]
  effects = lineage.effects_of(by_id(changes))
  expect Firmware("Z3", history_of(changes), effects).status("a") == :withdrawn
}

test "a redo that's copied without its undo counts as a copy of the original" {
  expect status_of_a([copied("r2", "r")], [made("a"), undid("u", "a"), undid("r", "u")])
    == :in_effect
  expect status_of_a([copied("r2", "r")], [made("a", ["Z2"]), undid("u", "a"), undid("r", "u")])
    == :absent
}

test "a redo doesn't bring a change to a board that never had it" {
  expect status_of_a([made("a", ["Z2"]), undid("u", "a", ["Z1", "Z2"]), undid("r", "u")]) == :absent
  expect status_of_a([undid("u", "a"), undid("r", "u")], [made("a")]) == :absent
}

test "a redo whose undo no longer stands only reaches the boards that had what that undid" {
  changes = [
    made("a", ["Z2"]),
    undid("u", "a", ["Z1", "Z2"]),
    copied("p", "a", ["Z1"]),
    undid("v", "p"),
    undid("r", "u"),
  ]
  expect status_of_a(changes) == :withdrawn
  expect status_of_a(changes + [copied("r2", "r", ["Z1"])]) == :in_effect
}

test "a redo for all boards leaves an earlier undo for this one standing" {
  expect status_of_a([made("a"), undid("u", "a", ["Z1"]), undid("v", "a"), undid("r", "v")])
    == :withdrawn
}

test "redoing another board's undo leaves this board's copy of that undo standing" {
  changes = [made("a"), undid("u", "a", ["Z2"]), copied("u2", "u", ["Z1"])]
  expect status_of_a(changes + [undid("r", "u")]) == :withdrawn
  expect status_of_a(changes + [undid("r", "u2")]) == :in_effect
}

test "undoing a redo takes the change from the boards that the redo was for, and no others" {
  ported = [made("a", ["Z2"]), copied("b", "a", ["Z1"])]
  again = [undid("r", "u"), undid("v", "r")]
  expect status_of_a(ported + [undid("u", "a", ["Z1", "Z2"])] + again) == :withdrawn
  expect status_of_a(ported + [undid("u", "b", ["Z2"])] + again) == :in_effect
}

test "an undo and a redo that name another line's boards act on the port if their copies name this one" {
  elsewhere = [made("a", ["Q7"]), undid("u", "a", ["Q7"]), undid("r", "u", ["Q7"])]
  changes = [copied("a2", "a", ["Z1"]), copied("u2", "u", ["Z1"]), copied("r2", "r", ["Z1"])]
  expect status_of_a(changes[..2], elsewhere) == :withdrawn
  expect status_of_a(changes, elsewhere) == :in_effect
  expect status_of_a([changes[0], copied("u2", "u")], elsewhere) fails UnclearUndo { .. }
  expect status_of_a([changes[0], copied("u2", "u", ["Q7"])], elsewhere) == :in_effect
}

test "a redo without its undo counts even in a build that's older than the board" {
  changes = [copied("r2", "r"), made("a", ["Z3"]), undid("u", "a"), undid("r", "u")]
  effects = lineage.effects_of(by_id(changes))
  expect Firmware("Z3", history_of(changes[..1]), effects).status("a") == :in_effect
}

test "a redo that's ported to this board counts, even in the line that has its undo" {
  redone = [made("a", ["Z2"]), undid("u", "a"), undid("r", "u")]
  port = [copied("r2", "r", ["Z1"])]
  expect status_of_a(port, redone) == :in_effect
  expect status_of_a(redone[..] + port) == :in_effect
}

test "copying a redo in again brings the change back, whichever copy of it was undone" {
  redone = [made("a"), undid("u", "a"), undid("r", "u")]
  undo = undid("v", each(ChangeId("r"), ChangeId("a")))
  expect status_of_a(redone + [undo, copied("r2", "r")]) == :in_effect
}

test "a redo for another line's board doesn't reverse an undo for this one" {
  withdrawn = [made("a"), undid("u", "a")]
  expect status_of_a(withdrawn + [copied("r2", "r")], [undid("r", "u", ["Q7"])]) == :withdrawn
}

test "redoing one undo of a redo leaves another standing" {
  withdrawn = [made("a"), undid("u", "a"), undid("r", "u"), undid("v", "r", ["Z1"])]
  expect status_of_a(withdrawn + [undid("w", "r"), undid("x", "w")]) == :withdrawn
}
