// Shows that one pass over a history judges each build as its own whole history would.
part of assessment

spec fn depends_on(fix: Fix, original: ChangeId) -> Bool {
  any goal in fix.goals { goal.original == original }
}

spec fn are_trails(trails: Map<ChangeId, Trail>, fix: Fix, events: [Event], end: Int) -> Bool {
  (every original: ChangeId { trails.has(original) == depends_on(fix, original) })
    and every original, kept in trails { is_trail(kept, events, end, original) }
}

spec fn holds_back(fix: Fix, original: ChangeId, status: Status) -> Bool {
  opaque
  any goal in fix.goals {
    goal.original == original and fix.is_held_back_by(goal, status)
  }
}

spec fn is_holding_back(originals: Set<ChangeId>, fix: Fix, events: [Event], end: Int) -> Bool {
  every original: ChangeId {
    originals.has(original) == holds_back(fix, original, status_at(events, end, original))
  }
}

// An event leaves every other original's trail and status as they are.
proof fn others_stay(trails: Map<ChangeId, Trail>, events: [Event], at: Int) {
  require 0 <= at < events.size
  require every original, kept in trails { is_trail(kept, events, at, original) }

  claim every original, kept in trails {
    if original != events[at].original { is_trail(kept, events, at + 1, original) }
  }

  claim every original: ChangeId {
    if original != events[at].original {
      status_at(events, at + 1, original) == status_at(events, at, original)
    }
  }
}

// What comes after a build has no bearing on what that build has.
proof fn own_history(
  board: Board,
  history: [Build],
  effects: Effects,
  builds: Int,
  fix: Fix,
  holding_back: Set<ChangeId>,
) {
  require 0 <= builds <= history.size

  spec own = events_of(board, history[..builds], effects)
  spec events = events_of(board, history, effects)

  require is_holding_back(holding_back, fix, events, own.size)

  claim holding_back.is_empty() == meets(own, fix.goals)

  prove every original: ChangeId {
    status_in(own, original) == status_at(events, own.size, original)
  } by {
    same_status(own, events, original)
  }

  if holding_back.keys().first() is some(original) { prove not meets(own, fix.goals) }
}

proof fn same_status(own: [Event], events: [Event], original: ChangeId) {
  require own.is_prefix_of(events)
  claim status_in(own, original) == status_at(events, own.size, original)

  same_actions(own, events, own.size, original)
}

proof fn same_actions(own: [Event], events: [Event], end: Int, original: ChangeId) {
  require own.is_prefix_of(events), end <= own.size
  claim every at in 0..end {
    timeline.action_at(own, at, original) == timeline.action_at(events, at, original)
  }

  claim every id: ChangeId {
    timeline.stands(own, end, original, id) == timeline.stands(events, end, original, id)
  }

  if end > 0 { same_actions(own, events, end - 1, original) }
}

proof fn events_are_listed(board: Board, history: [Build], effects: Effects) {
  claim every event in events_of(board, history, effects) {
    lists(history, event.build, event.change)
  }
}

proof fn ends_of_trails(trails: Map<ChangeId, Trail>, events: [Event]) {
  require every original, kept in trails { is_trail(kept, events, events.size, original) }
  claim every original, kept in trails { kept.presence.status() == status_in(events, original) }
}
