// Shows that `timeline` gives the expected status to a change that's plainly in or out of a build.
part of difference

proof fn events_match_changes(board: Board, history: [Build], effects: Effects) {
  spec events = events_of(board, history, effects)
  claim events.size == changes_of(history).size
  claim every at, change in changes_of(history) {
    timeline.has_effect(events[at], board, effect_of(effects, change.id))
  }

  if history.last() is some(last) {
    spec earlier = history[..history.size - 1]
    events_match_changes(board, earlier, effects)
  }
}

spec fn is_traced_history(
  history: [Build],
  known: Map<ChangeId, Change>,
  effects: Effects,
) -> Bool {
  every change in changes_of(history) {
    gather.has_change(known, change) and lineage.is_traced(change.id, known, effects)
  }
}

proof fn plain_cases_agree(
  board: Board,
  history: [Build],
  known: Map<ChangeId, Change>,
  effects: Effects,
) {
  require has_changes_of(known, history)
  require every id, _ in known { lineage.is_traced(id, known, effects) }

  spec events = events_of(board, history, effects)
  claim every original: ChangeId {
    if is_plainly_in(board, history, effects, original) {
      status_in(events, original) == :in_effect
    }
  } by {
    plainly_in(board, history, known, effects, original)
  }

  claim every original: ChangeId {
    if is_plainly_out(board, history, effects, original) {
      status_in(events, original) != :in_effect
    }
  } by {
    plainly_out(board, history, known, effects, original)
  }
}

proof fn plainly_in(
  board: Board,
  history: [Build],
  known: Map<ChangeId, Change>,
  effects: Effects,
  original: ChangeId,
) {
  require is_traced_history(history, known, effects)

  spec events = events_of(board, history, effects)
  claim if is_plainly_in(board, history, effects, original) {
    status_in(events, original) == :in_effect
  }

  events_match_changes(board, history, effects)
  spec changes = changes_of(history)
  prove every at, change in changes {
    if brings(board, effects, change, original) and is_fresh(board, effects, changes, at) {
      action_at(events, at, original) == some(:make)
    }
  } by {
    timeline.stands_as_listed(events, at, original)
  }
}

spec fn is_brought_at(events: [Event], at: Int, original: ChangeId) -> Bool {
  events.get(at) is some(event)
    and event.original == original
    and event.is_for_board
    and event.action is not :undo(_)
}

// The last event before `end` that brings this original to the board, or -1.
spec fn last_brought(events: [Event], end: Int, original: ChangeId) -> Int {
  claim result == -1 or (0 <= result < end and is_brought_at(events, result, original))
  claim every at in result + 1..end { not is_brought_at(events, at, original) }

  if end <= 0 { return -1 }
  if is_brought_at(events, end - 1, original) { return end - 1 }
  last_brought(events, end - 1, original)
}

// Nothing can reverse an undo that comes after the last change that brought the original.
proof fn plainly_out(
  board: Board,
  history: [Build],
  known: Map<ChangeId, Change>,
  effects: Effects,
  original: ChangeId,
) {
  require is_traced_history(history, known, effects)

  spec events = events_of(board, history, effects)
  claim if is_plainly_out(board, history, effects, original) {
    status_in(events, original) != :in_effect
  }

  events_match_changes(board, history, effects)
  spec changes = changes_of(history)
  spec last = last_brought(events, events.size, original)
  prove every at in last + 1..changes.size {
    if takes_out(board, effects, changes[at], original) {
      timeline.is_standing_undo(events, at, events.size, original)
    }
  }
}
