// Says what it means for a change to be in effect for a board, after a history of builds. Only
// claims use this, and it calls none of the code that they're about.
import ./lineage { Action, Effect, Effects, effect_of }
import ./presence { Status }
import ./records { Board, Build, BuildId, Change, ChangeId, covers }

// One line of a build's change list, as one board sees it.
pub data Event {
  change: ChangeId,
  build: BuildId,
  original: ChangeId,
  action: Action,
  is_for_board: Bool,  // by the boards that it names or inherits
  is_stray: Bool,  // it names no boards, and inherits neither this one nor any of its build's
  is_target_for_board: Bool,  // whether the board had what an undo or a redo reverses
}

// All of a history's events, oldest first.
pub spec fn events_of(board: Board, history: [Build], effects: Effects) -> [Event] {
  history.flat_map(build => events_in(board, build, effects))
}

pub spec fn events_in(board: Board, build: Build, effects: Effects) -> [Event] {
  build.changes.map(change => event_of(board, build, change, effects))
}

pub spec fn event_of(board: Board, build: Build, change: Change, effects: Effects) -> Event {
  effect = effect_of(effects, change.id)
  Event {
    change: change.id,
    build: build.id,
    original: effect.original,
    action: effect.action,
    is_for_board: covers(effect.limit, board),
    is_stray: change.boards is none
      and not covers(effect.limit, board)
      and every other in build.boards { not covers(effect.limit, other) },
    is_target_for_board: covers(effect.target_limit, board),
  }
}

// Whether the event is that of a change with this effect.
pub spec fn has_effect(event: Event, board: Board, effect: Effect) -> Bool {
  event.original == effect.original
    and event.action == effect.action
    and event.is_for_board == covers(effect.limit, board)
    and event.is_target_for_board == covers(effect.target_limit, board)
}

// What the event at `at` does to this original on the board. A redo whose undo doesn't stand there
// counts as a copy of the original.
pub spec fn action_at(events: [Event], at: Int, original: ChangeId) -> Action? {
  event = events.get(at) else return none
  if event.original != original or not event.is_for_board { return none }
  if event.action is :redo(id)
      and not stands(events, at, original, id)
      and event.is_target_for_board {
    return :make
  }

  event.action
}

// Whether this undo of the original, or a copy of it, stands after the events before `end`. This
// goes an event at a time, as the code does.
pub spec fn stands(events: [Event], end: Int, original: ChangeId, id: ChangeId) -> Bool {
  if end <= 0 { return false }
  match action_at(events, end - 1, original) {
    some(:make) => false
    some(:undo(undo)) if undo == id => true
    some(:redo(undo)) if undo == id => false
    else => stands(events, end - 1, original, id)
  }
}

// An undo stands until it's undone itself, or its change is made afresh. This says what `stands`
// does in the rule's own words, as an independent check, and the statuses are defined by it.
pub spec fn is_standing_undo(events: [Event], at: Int, end: Int, original: ChangeId) -> Bool {
  action_at(events, at, original) is some(:undo(id)) and every later in at + 1..end {
    action_at(events, later, original) != some(:make)
      and action_at(events, later, original) != some(:redo(id))
  }
}

pub spec fn is_made(events: [Event], end: Int, original: ChangeId) -> Bool {
  any at in 0..end { action_at(events, at, original) == some(:make) }
}

// The status that an original had after the events before `end`.
pub spec fn status_at(events: [Event], end: Int, original: ChangeId) -> Status {
  if any at in 0..end { is_standing_undo(events, at, end, original) } { return :withdrawn }
  if is_made(events, end, original) { :in_effect } else { :absent }
}

pub spec fn status_in(events: [Event], original: ChangeId) -> Status {
  status_at(events, events.size, original)
}

// Whether this is a stray undo of a change that was brought to the board at any time before it.
pub spec fn is_unclear_undo(events: [Event], at: Int) -> Bool {
  events.get(at) is some(event)
    and event.is_stray
    and event.action is :undo(_)
    and is_made(events, at, event.original)
}

pub spec fn is_clear(events: [Event]) -> Bool {
  every at in 0..events.size { not is_unclear_undo(events, at) }
}

// `stands` goes an event at a time, and comes to the same as `is_standing_undo`.
pub proof fn stands_as_listed(events: [Event], end: Int, original: ChangeId) {
  claim every id: ChangeId {
    stands(events, end, original, id) == any at in 0..end {
      action_at(events, at, original) == some(:undo(id))
        and is_standing_undo(events, at, end, original)
    }
  }

  if end > 0 { stands_as_listed(events, end - 1, original) }
}

// Says where in a history's events to find a build's change.
pub proof fn event_at(
  board: Board,
  history: [Build],
  effects: Effects,
  build_at: Int,
  change_at: Int,
) {
  require 0 <= build_at < history.size, 0 <= change_at < history[build_at].changes.size

  spec build = history[build_at]
  spec earlier = events_of(board, history[..build_at], effects)
  claim events_of(board, history, effects).get(earlier.size + change_at)
    == event_of(board, build, build.changes[change_at], effects)
}
