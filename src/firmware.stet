// Works out which changes are in effect for one board in one build.
import ./lineage { Action, Effect }
import ./records { Board, Build, ChangeId, allows }
import ./strays { UnclearUndo, is_stray }
import ./timeline { Event, action_at, events_of, is_clear, status_in }

pub type Status = absent | in_effect | withdrawn

pub type Firmware {
  // For each original that has been made or undone for this board, the undos of it that stand.
  standing: Map<ChangeId, Set<ChangeId>>,
  brought: Set<ChangeId>,  // the originals that this board has had, even if it lost them
  pub readonly events: ProofOnly<List<Event>>,  // the history that it came from
}
  claim is_replay(@events, @events.size, @standing, @brought)

// `history` runs from a first build to the one that's wanted, and `effects` has all its changes.
pub fn Firmware.new(board: Board, history: [Build], effects: Map<ChangeId, Effect>) -> Firmware {
  spec events = events_of(board, history, effects)
  claim succeeds == is_clear(events)
  claim if succeeds { result.events == events }

  var standing = Map<ChangeId, Set<ChangeId>>(), brought = Set<ChangeId>()
  spec var done = 0
  for build_at, build in history {
    invariant done == events_of(board, history[..build_at], effects).size
    invariant is_replay(events, done, standing, brought)

    spec start = done
    for change_at, change in build.changes {
      invariant done == start + change_at
      invariant is_replay(events, done, standing, brought)

      proof timeline.event_at(board, history, effects, build_at, change_at)
      effect = effects[change.id]
      if allows(effect.limit, board) {
        edit undos = standing.get_or_insert(effect.original, Set())
        action = action_for(board, effect, undo => undos.has(undo))
        prove action_at(events, done, effect.original) == some(action)
        match action {
          :make => {
            undos = Set()
            brought.add(effect.original)
          }
          :undo(id) => undos.add(id)
          :redo(id) => undos.swap_remove(id)
        }
      } else if is_stray(board, build, change, effect)
          and effect.action is :undo(_)
          and brought.has(effect.original) {
        prove timeline.is_unclear_undo(events, done)
        fail UnclearUndo { change: change.id, build: build.id }
      }

      spec done += 1
    }
  }

  Firmware { standing, brought, events: proof_only(events) }
}

// With no standing undo to reverse on this board, a redo is just a copy of the original.
pub fn action_for(board: Board, effect: Effect, stands: fn(ChangeId) -> Bool) -> Action {
  :redo(id) = effect.action else return effect.action
  if not stands(id) and allows(effect.target_limit, board) { :make } else { effect.action }
}

// Returns each original change that has been made or undone for this board.
pub fn Firmware.originals(self) -> List<ChangeId> { @standing.keys() }

pub fn Firmware.status(self, original: ChangeId) -> Status {
  // Each change has the status that the build's history gives it on this board.
  claim result == status_in(@events, original)

  proof timeline.stands_as_listed(@events, @events.size, original)
  if @standing.get(original) is some(undos) and not undos.is_empty() { return :withdrawn }
  if @brought.has(original) { :in_effect } else { :absent }
}

// ## What the claims mean

// What `Firmware.new` knows once it has gone through the events before `end`.
spec fn is_replay(
  events: [Event],
  end: Int,
  standing: Map<ChangeId, Set<ChangeId>>,
  brought: Set<ChangeId>,
) -> Bool {
  (every original: ChangeId {
    every id: ChangeId {
      (standing.get(original) is some(undos) and undos.has(id))
        == timeline.stands(events, end, original, id)
    }
  })
    and (every id: ChangeId { brought.has(id) == timeline.is_made(events, end, id) })
    and (every at in 0..end { not timeline.is_unclear_undo(events, at) })
}
