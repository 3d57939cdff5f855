// Works out which changes are in effect for one board in one build.
import ./lineage { Effects }
import ./presence { Presence, Status, is_presence }
import ./records { Board, Build, ChangeId, allows }
import ./strays { UnclearUndo, is_stray }
import ./timeline { Event, events_of, is_clear, status_in }

pub type Firmware {
  // Each original that has been made or undone for this board.
  presences: Map<ChangeId, Presence>,
  pub readonly events: ProofOnly<List<Event>>,  // the history that it came from
}
  claim is_replay(@events, @events.size, @presences)

// `history` runs from a first build to the one that's wanted, and `effects` has all its changes.
pub fn Firmware.new(board: Board, history: [Build], effects: Effects) -> Firmware {
  spec events = events_of(board, history, effects)
  claim succeeds == is_clear(events)
  claim if succeeds { result.events == events }

  var presences = Map<ChangeId, Presence>()
  spec var done = 0
  for build_at, build in history {
    invariant done == events_of(board, history[..build_at], effects).size
    invariant is_replay(events, done, presences)

    spec start = done
    for change_at, change in build.changes {
      invariant done == start + change_at
      invariant is_replay(events, done, presences)

      proof timeline.event_at(board, history, effects, build_at, change_at)
      effect = effects[change.id]
      if allows(effect.limit, board) {
        presences.get_or_insert(effect.original, Presence()).apply(board, effect)
      } else if is_stray(board, build, change, effect)
          and effect.action is :undo(_)
          and presences.get(effect.original)?.was_made == true {
        prove timeline.is_unclear_undo(events, done)
        fail UnclearUndo { change: change.id, build: build.id }
      }

      spec done += 1
    }
  }

  Firmware { presences, events: proof_only(events) }
}

// Returns each original change that has been made or undone for this board.
pub fn Firmware.originals(self) -> List<ChangeId> { @presences.keys() }

pub fn Firmware.status(self, original: ChangeId) -> Status {
  // Each change has the status that the build's history gives it on this board.
  claim result == status_in(@events, original)

  proof timeline.stands_as_listed(@events, @events.size, original)
  @presences.get(original)?.status() else :absent
}

// ## What the claims mean

// What `Firmware.new` knows once it has gone through the events before `end`.
spec fn is_replay(events: [Event], end: Int, presences: Map<ChangeId, Presence>) -> Bool {
  (every original: ChangeId {
    is_presence(presences.get(original) else Presence(), events, end, original)
  }) and (every at in 0..end { not timeline.is_unclear_undo(events, at) })
}
