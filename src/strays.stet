// A stray is a copy, an undo or a redo that names no boards, and inherits neither the customer's
// board nor any of its own build's. The records can't say which board it was meant for.
import ./lineage { Effect, Effects }
import ./records { Board, Build, BuildId, Change, ChangeId, allows }

// A stray undo of a change that its history had brought to the board.
pub data UnclearUndo { change: ChangeId, build: BuildId }

pub UnclearUndo is Shown {
  fn text(self) -> LogLine {
    "change {Str(@change)} in build {Str(@build)} has to name its boards: it inherits none of its build's, and may withdraw a change that was brought to this board"
  }
}

// An original that names no boards is for them all, so it's never a stray.
pub fn is_stray(board: Board, build: Build, change: Change, effect: Effect) -> Bool {
  change.boards is none
    and not allows(effect.limit, board)
    and not build.boards.any(other => allows(effect.limit, other))
}

// Returns each change that's a stray in just one of the two histories, once.
pub fn in_just_one(
  board: Board,
  before: [Build],
  after: [Build],
  effects: Effects,
) -> List<ChangeId> {
  earlier = strays_in(board, before, effects)
  later = strays_in(board, after, effects)
  earlier.union(later).into_list().filter(id => earlier.has(id) != later.has(id))
}

fn strays_in(board: Board, history: [Build], effects: Effects) -> Set<ChangeId> {
  var strays = Set<ChangeId>()
  for build in history {
    for change in build.changes {
      if is_stray(board, build, change, effects[change.id]) { strays.add(change.id) }
    }
  }

  strays
}
