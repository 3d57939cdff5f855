// Works out which changes are in effect for one board in one build.
import ./lineage { Effects }
import ./presence { Presence, Status }
import ./records { Board, Build, ChangeId, allows }
import ./strays { UnclearUndo, is_stray }
import ./timeline { Event, action_at, events_of, is_clear, status_in }

// The notes don't say which change put an original where it is, so they don't keep that.
data NoCause {}

pub type Firmware {
  // Each original that has been made or undone for this board.
  presences: Map<ChangeId, Presence<NoCause>>,
  pub readonly events: ProofOnly<List<Event>>,  // the history that it came from
}
  claim is_replay(@events, @events.size, @presences)

// `history` runs from a first build to the one that's wanted, and `effects` has all its changes.
pub fn Firmware.new(board: Board, history: [Build], effects: Effects) -> Firmware {
  spec events = events_of(board, history, effects)
  claim succeeds == is_clear(events)
  claim if succeeds { result.events == events }

  var presences = Map<ChangeId, Presence<NoCause>>()
  spec var done = 0
  for build_at, build in history {
    invariant done == events_of(board, history[..build_at], effects).size
    invariant is_replay(events, done, presences)

    spec start = done
    for change_at, change in build.changes {
      invariant done == start + change_at
      invariant is_replay(events, done, presences)

      proof timeline.event_at(board, history, effects, build_at, change_at)
      effect = effects[change.id]
      if allows(effect.limit, board) {
        edit so_far = presences.get_or_insert(effect.original, Presence())

        // The code and the timeline agree on whether a redo counts as a copy.
        prove action_at(events, done, effect.original) == some(so_far.action_of(board, effect))
        so_far.apply(board, effect, NoCause {})
      } else if is_stray(board, build, change, effect)
          and effect.action is :undo(_)
          and presences.get(effect.original) is some(had)
          and had.brought_by is not none {
        prove timeline.is_unclear_undo(events, done)
        fail UnclearUndo { change: change.id, build: build.id }
      }

      spec done += 1
    }
  }

  Firmware { presences, events: proof_only(events) }
}

// Returns each original change that has been made or undone for this board.
pub fn Firmware.originals(self) -> List<ChangeId> { @presences.keys() }

pub fn Firmware.status(self, original: ChangeId) -> Status {
  // Each change has the status that the build's history gives it on this board.
  claim result == status_in(@events, original)

  proof timeline.stands_as_listed(@events, @events.size, original)
  @presences.get(original)?.status() else :absent
}

// ## What the claims mean

// What `Firmware.new` knows once it has gone through the events before `end`.
spec fn is_replay(events: [Event], end: Int, presences: Map<ChangeId, Presence<NoCause>>) -> Bool {
  (every original: ChangeId {
    every id: ChangeId {
      (presences.get(original) is some(one) and one.standing_undos.has(id))
        == timeline.stands(events, end, original, id)
    }
  })
    and (every original: ChangeId {
      (presences.get(original) is some(one) and one.brought_by is not none)
        == timeline.is_made(events, end, original)
    })
    and (every at in 0..end { not timeline.is_unclear_undo(events, at) })
}
