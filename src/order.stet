// Refuses a history that lists a change after its own undo, which would pass for making it afresh.
import ./records { Build, ChangeId, changes_of }

pub data OutOfOrder { change: ChangeId, undo: ChangeId }

pub OutOfOrder is Shown {
  fn text(self) -> LogLine {
    "change {Str(@change)} is listed after change {Str(@undo)}, which undoes it"
  }
}

pub fn check(history: [Build]) {
  claim succeeds == is_in_order(history)

  changes = history.flat_map(build => build.changes)
  var undone_by = Map<ChangeId, ChangeId>()
  for at, change in changes {
    invariant every id: ChangeId {
      undone_by.has(id) == any earlier in 0..at { changes[earlier].undoes == id }
    }

    if undone_by.get(change.id) is some(undo) { fail OutOfOrder { change: change.id, undo } }
    if change.undoes is some(target) { undone_by[target] = change.id }
  }
}

// Whether no change comes after one that undoes that very id.
pub spec fn is_in_order(history: [Build]) -> Bool {
  changes = changes_of(history)
  every at, change in changes {
    every earlier in 0..at { changes[earlier].undoes != change.id }
  }
}
