// Returns the effect of the first change. Its sources come after it, so they have to be looked for.
fn first_effect(changes: [Change]) -> Effect {
  effects_of(Map.of(changes, change => (change.id, change)))[changes[0].id]
}

test "a copy of a copy makes the original" {
  expect first_effect([
    Change { id: "c", copy_of: "b" },
    Change { id: "b", copy_of: "a" },
    Change { id: "a" },
  ]) == Effect { original: "a", action: :make }
}

test "undoing a copy undoes the original" {
  expect first_effect([
    Change { id: "u", undoes: "b" },
    Change { id: "b", copy_of: "a" },
    Change { id: "a" },
  ]) == Effect { original: "a", action: :undo("u") }
}

test "undoing a copy of an undo is a redo, and undoing that is a new undo" {
  changes = [
    Change { id: "again", undoes: "r" },
    Change { id: "r", undoes: "u-copy" },
    Change { id: "u-copy", copy_of: "u" },
    Change { id: "u", undoes: "a" },
    Change { id: "a" },
  ]
  expect first_effect(changes[1..]) == Effect { original: "a", action: :redo("u") }
  expect first_effect(changes) == Effect { original: "a", action: :undo("again") }
}

test "a copy has its source's boards unless it names its own" {
  source = Change { id: "a", boards: ["Z1"] }
  expect first_effect([Change { id: "b", copy_of: "a" }, source])
    == Effect { original: "a", action: :make, limit: ["Z1"] }
  expect first_effect([Change { id: "b", copy_of: "a", boards: ["Z2"] }, source])
    == Effect { original: "a", action: :make, limit: ["Z2"] }
}

test "a redo brings a change back only to boards that had it and lost it" {
  expect first_effect([
    Change { id: "r", undoes: "u" },
    Change { id: "u", undoes: "a", boards: ["Z2", "Z3"] },
    Change { id: "a", boards: ["Z1", "Z2"] },
  ]) == Effect { original: "a", action: :redo("u"), limit: ["Z2", "Z3"], target_limit: ["Z2"] }
}

test "links that lead nowhere, or in a circle, are refused" {
  expect first_effect([Change { id: "a", copy_of: "b" }]) fails :unknown("b")
  expect first_effect([Change { id: "a", undoes: "a" }]) fails :circular("a")
  expect first_effect([
    Change { id: "a", copy_of: "b" },
    Change { id: "b", undoes: "c" },
    Change { id: "c", copy_of: "b" },
  ]) fails :circular("b")
}
