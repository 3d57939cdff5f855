// Works out which changes are in effect for one board in one build.
part proofs/firmware

import ./lineage { Action, Effect }
import ./records { Board, Build, Change, ChangeId, allows }
import ./timeline { Event, action_at, events_of, is_withdrawn, status_in }

pub type Status = absent | in_effect | withdrawn

// For each original change, what has been done to it for this board, oldest first.
pub type Firmware {
  actions: Map<ChangeId, List<Action>>,
  pub readonly events: ProofOnly<List<Event>>,  // the history that it came from
}
  claim every original: ChangeId {
    kept(@actions, original) == actions_before(@events, @events.size, original)
  }

// `history` runs from a first build to the one that's wanted, and `effects` has all its changes.
pub fn Firmware.new(board: Board, history: [Build], effects: Map<ChangeId, Effect>) -> Firmware {
  spec events = events_of(board, history, effects)
  claim result.events == events

  var actions = Map<ChangeId, List<Action>>()
  var open_undos = Set<ChangeId>()  // those that were made for this board, and not redone for it
  spec var done = 0
  for build_at, build in history {
    invariant done == events_of(board, history[..build_at], effects).size
    invariant every original: ChangeId {
      kept(actions, original) == actions_before(events, done, original)
    }

    invariant every id: ChangeId {
      open_undos.has(id) == timeline.is_open_undo(events, done, id)
    }

    spec start = done
    for change_at, change in build.changes {
      invariant done == start + change_at
      invariant every original: ChangeId {
        kept(actions, original) == actions_before(events, done, original)
      }

      invariant every id: ChangeId {
        open_undos.has(id) == timeline.is_open_undo(events, done, id)
      }

      proof timeline.event_at(board, history, effects, build_at, change_at)
      effect = effects[change.id]
      prove action_for(board, change, effect, build.boards, open_undos)
        == action_at(events, done, effect.original)
      if action_for(board, change, effect, build.boards, open_undos) is some(action) {
        actions.get_or_insert(effect.original, []).push(action)
      }

      if allows(effect.limit, board) {
        if effect.action is :undo(id) { open_undos.add(id) }
        if effect.action is :redo(id) { open_undos.swap_remove(id) }
      }

      spec done += 1
    }
  }

  Firmware { actions, events: proof_only(events) }
}

// Returns what a change does for this board, or none if it's only for others.
fn action_for(
  board: Board,
  change: Change,
  effect: Effect,
  build_boards: [Board],
  open_undos: Set<ChangeId>,
) -> Action? {
  // An undo or a redo that inherits none of its build's boards has come from another line. It's
  // meant for the port of its change to this one.
  is_from_elsewhere = effect.action != :make
    and change.boards is none
    and not build_boards.any(other => allows(effect.limit, other))
  is_allowed = allows(effect.limit, board)
  if not is_allowed and not is_from_elsewhere { return none }

  :redo(id) = effect.action else return effect.action

  // An undo that was made for this board can only be reversed by a redo that is too.
  if open_undos.has(id) {
    return if is_allowed { effect.action } else { none }
  }

  // With no undo to reverse on this board, a redo is just a copy of the original.
  if is_allowed and allows(effect.target_limit, board) { :make } else { effect.action }
}

// Returns each original change that has been made or undone for this board.
pub fn Firmware.originals(self) -> List<ChangeId> { @actions.keys() }

pub fn Firmware.status(self, original: ChangeId) -> Status {
  // Each change has the status that the build's history gives it on this board.
  claim result == status_in(@events, original)

  proof same_makes(@events, @events.size, original)
  proof same_withdrawals(@events, original)
  status_after(@actions.get(original) else return :absent)
}

// An undo stands until it's undone itself, or its change is made afresh.
spec fn is_standing_undo(actions: [Action], at: Int) -> Bool {
  actions.get(at) is some(:undo(id)) and every later in at + 1..actions.size {
    actions[later] != :make and actions[later] != :redo(id)
  }
}

fn status_after(actions: [Action]) -> Status {
  claim (result == :withdrawn) == any at in 0..actions.size { is_standing_undo(actions, at) }
  claim if result != :withdrawn { (result == :in_effect) == actions.has(:make) }

  // Whatever came before, a change that has just been undone is never counted.
  claim if actions.last() is some(:undo(_)) { result != :in_effect }

  var reversed_undos = Set<ChangeId>()
  for at, action in reverse actions {
    invariant every id: ChangeId { reversed_undos.has(id) == actions[at..].has(:redo(id)) }

    match action {
      :make => return :in_effect
      :undo(id) => if not reversed_undos.has(id) { return :withdrawn }
      :redo(id) => reversed_undos.add(id)
    }
  }

  :absent
}
