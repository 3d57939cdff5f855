import ./records { Change }
import ./samples { by_id, copied, made, undid }

// The state of "a" on Z1 after these changes, with each cause's id. `elsewhere` is other lines.
fn state_of_a(changes: [Change], elsewhere: [Change] = []) -> Text {
  effects = lineage.effects_of(by_id(changes + elsewhere))
  var trail = Trail()
  for line, change in changes {
    trail.add("Z1", effects[change.id], Cause { change: change.id, build: "1", line })
  }

  match trail.state() {
    :in_effect(cause) => "in effect by {Str(cause.change)}"
    :withdrawn(cause) => "withdrawn by {Str(cause.change)}"
    :for_other_boards(cause) => "for other boards as {Str(cause.change)}"
    :unknown => "unknown"
    :absent => "absent"
  }
}

test "a change is in effect by whatever last put it into effect" {
  withdrawn = [made("a"), undid("u", "a")]
  expect state_of_a([made("a")]) == "in effect by a"
  expect state_of_a(withdrawn + [undid("r", "u")]) == "in effect by r"
  expect state_of_a(withdrawn + [copied("b", "a")]) == "in effect by b"
  expect state_of_a([copied("r2", "r")], withdrawn + [undid("r", "u")]) == "in effect by r2"
}

test "a copy or a redo that arrives while it's in effect doesn't count" {
  expect state_of_a([made("a"), copied("b", "a")]) == "in effect by a"
  expect state_of_a([made("a"), undid("u", "a"), copied("b", "a"), undid("r", "u")])
    == "in effect by b"
}

test "a change is withdrawn by the oldest undo that still stands" {
  undone = [made("a"), undid("u", "a"), undid("v", "a"), undid("w", "a"), copied("v2", "v")]
  expect state_of_a(undone) == "withdrawn by u"
  expect state_of_a(undone + [undid("r", "u")]) == "withdrawn by v"
  expect state_of_a(undone + [undid("r", "u"), undid("s", "v2")]) == "withdrawn by w"
  expect state_of_a(undone + [undid("r", "u"), copied("u2", "u")]) == "withdrawn by v"
  expect state_of_a(undone + [copied("b", "a"), copied("w2", "w")]) == "withdrawn by w2"
}

test "an undo and its redo leave a change absent if the board never had it" {
  changes = [undid("u", "a"), undid("r", "u")]
  expect state_of_a(changes[..1], [made("a")]) == "withdrawn by u"
  expect state_of_a(changes, [made("a")]) == "absent"
}

test "a change is for other boards as its oldest copy, until it's ported or undone for this one" {
  others = [copied("b", "a"), copied("c", "a", ["Q7"]), undid("u", "b")]
  elsewhere = [made("a", ["Z2"])]
  expect state_of_a(others, elsewhere) == "for other boards as b"
  expect state_of_a(others + [copied("d", "a", ["Z1"])], elsewhere) == "in effect by d"
  expect state_of_a(others + [undid("v", "a", ["Z1"])], elsewhere) == "withdrawn by v"
}

test "an undo or a redo for other boards isn't a copy for them" {
  elsewhere = [made("a", ["Z2"]), undid("u", "a"), undid("r", "u")]
  expect state_of_a([each(copied("u2", "u"), copied("r2", "r"))], elsewhere) == "absent"
}
