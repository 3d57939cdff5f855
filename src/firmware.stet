// Works out which changes are in effect for one board in one build.
import ./lineage { Action, Effect }
import ./records { Board, Build, ChangeId, allows }

pub type Status = absent | in_effect | withdrawn

// For each original change, what has been done to it for this board, oldest first.
pub type Firmware { actions: Map<ChangeId, List<Action>> }

// `history` runs from a first build to the one that's wanted, and `effects` has all its changes.
pub fn Firmware.new(board: Board, history: [Build], effects: Map<ChangeId, Effect>) -> Firmware {
  var actions = Map<ChangeId, List<Action>>(), earlier_undos = Set<ChangeId>()
  for build in history {
    for change in build.changes {
      effect = effects[change.id]
      if action_for(board, effect, build.boards, earlier_undos) is some(action) {
        actions.get_or_insert(effect.original, []).push(action)
      }

      if effect.action is :undo(id) { earlier_undos.add(id) }
    }
  }

  Firmware { actions }
}

// Returns what a change does for this board, or none if it's only for others.
fn action_for(
  board: Board,
  effect: Effect,
  build_boards: [Board],
  earlier_undos: Set<ChangeId>,
) -> Action? {
  if not allows(effect.limit, board) { return none }

  is_targeted = allows(effect.target_limit, board)
  match effect.action {
    :make => :make
    :undo(id) => {
      // An undo that's aimed at none of its build's boards has come from another line. It's meant
      // for the port of its change to this one.
      is_from_elsewhere = not build_boards.any(other => allows(effect.target_limit, other))
      if effect.limit is not none or is_targeted or is_from_elsewhere { :undo(id) } else { none }
    }
    :redo(id) if earlier_undos.has(id) => :redo(id)
    // This line never had the undo, so here the redo is just a copy of the original.
    :redo(_) => if is_targeted { :make } else { none }
  }
}

// Returns each original change that has been made or undone for this board.
pub fn Firmware.originals(self) -> List<ChangeId> { @actions.keys() }

pub fn Firmware.status(self, original: ChangeId) -> Status {
  status_after(@actions.get(original) else return :absent)
}

// An undo stands until it's undone itself, or its change is made afresh.
spec fn is_standing_undo(actions: [Action], at: Int) -> Bool {
  actions.get(at) is some(:undo(id)) and every later in at + 1..actions.size {
    actions[later] != :make and actions[later] != :redo(id)
  }
}

fn status_after(actions: [Action]) -> Status {
  claim (result == :withdrawn) == any at in 0..actions.size { is_standing_undo(actions, at) }
  claim if result != :withdrawn { (result == :in_effect) == actions.has(:make) }

  // Whatever came before, a change that has just been undone is never counted.
  claim if actions.last() is some(:undo(_)) { result != :in_effect }

  var reversed_undos = Set<ChangeId>()
  for at, action in reverse actions {
    invariant every id: ChangeId { reversed_undos.has(id) == actions[at..].has(:redo(id)) }

    match action {
      :make => return :in_effect
      :undo(id) => if not reversed_undos.has(id) { return :withdrawn }
      :redo(id) => reversed_undos.add(id)
    }
  }

  :absent
}
