// Works out which changes are in effect for one board in one build.
part proofs/firmware

import ./lineage { Action, Effect }
import ./records { Board, Build, ChangeId, allows }
import ./strays { UnclearUndo, is_stray }
import ./timeline { Event, action_at, events_of, is_clear, is_withdrawn, status_in }

pub type Status = absent | in_effect | withdrawn

// For each original change, what has been done to it for this board, oldest first.
pub type Firmware {
  actions: Map<ChangeId, List<Action>>,
  pub readonly events: ProofOnly<List<Event>>,  // the history that it came from
}
  claim every original: ChangeId {
    kept(@actions, original) == actions_before(@events, @events.size, original)
  }

// `history` runs from a first build to the one that's wanted, and `effects` has all its changes.
pub fn Firmware.new(board: Board, history: [Build], effects: Map<ChangeId, Effect>) -> Firmware {
  spec events = events_of(board, history, effects)
  claim succeeds == is_clear(events)
  claim if succeeds { result.events == events }

  var actions = Map<ChangeId, List<Action>>()
  var open_undos = Set<ChangeId>()  // those that were made for this board, and not redone for it
  var brought = Set<ChangeId>()     // the originals that this board has had, even if it lost them
  spec var done = 0
  for build_at, build in history {
    invariant done == events_of(board, history[..build_at], effects).size
    invariant is_replay(events, done, actions, open_undos, brought)

    spec start = done
    for change_at, change in build.changes {
      invariant done == start + change_at
      invariant is_replay(events, done, actions, open_undos, brought)

      proof timeline.event_at(board, history, effects, build_at, change_at)
      effect = effects[change.id]
      if allows(effect.limit, board) {
        action = action_for(board, effect, open_undos)
        prove action_at(events, done, effect.original) == some(action)
        actions.get_or_insert(effect.original, []).push(action)
        match action {
          :make => brought.add(effect.original)
          :undo(id) => open_undos.add(id)
          :redo(id) => open_undos.swap_remove(id)
        }
      } else if is_stray(board, build, change, effect)
          and effect.action is :undo(_)
          and brought.has(effect.original) {
        prove timeline.is_unclear_undo(events, done)
        fail UnclearUndo { change: change.id, build: build.id }
      }

      spec done += 1
    }
  }

  Firmware { actions, events: proof_only(events) }
}

// With no undo to reverse on this board, a redo is just a copy of the original.
pub fn action_for(board: Board, effect: Effect, open_undos: Set<ChangeId>) -> Action {
  :redo(id) = effect.action else return effect.action
  if not open_undos.has(id) and allows(effect.target_limit, board) { :make } else { effect.action }
}

// Returns each original change that has been made or undone for this board.
pub fn Firmware.originals(self) -> List<ChangeId> { @actions.keys() }

pub fn Firmware.status(self, original: ChangeId) -> Status {
  // Each change has the status that the build's history gives it on this board.
  claim result == status_in(@events, original)

  proof same_makes(@events, @events.size, original)
  proof same_withdrawals(@events, original)
  status_after(@actions.get(original) else return :absent)
}

// An undo stands until it's undone itself, or its change is made afresh.
spec fn is_standing_undo(actions: [Action], at: Int) -> Bool {
  actions.get(at) is some(:undo(id)) and every later in at + 1..actions.size {
    actions[later] != :make and actions[later] != :redo(id)
  }
}

fn status_after(actions: [Action]) -> Status {
  claim (result == :withdrawn) == any at in 0..actions.size { is_standing_undo(actions, at) }
  claim if result != :withdrawn { (result == :in_effect) == actions.has(:make) }

  // Whatever came before, a change that has just been undone is never counted.
  claim if actions.last() is some(:undo(_)) { result != :in_effect }

  var reversed_undos = Set<ChangeId>()
  for at, action in reverse actions {
    invariant every id: ChangeId { reversed_undos.has(id) == actions[at..].has(:redo(id)) }

    match action {
      :make => return :in_effect
      :undo(id) => if not reversed_undos.has(id) { return :withdrawn }
      :redo(id) => reversed_undos.add(id)
    }
  }

  :absent
}
