// Follows one original change through a history, to say what put it where it is on the board.
part proofs/trail

import ./lineage { Effect }
import ./presence { Presence }
import ./records { Board, BuildId, ChangeId, allows }
import ./timeline { Event, action_at, is_standing_undo, status_at }

// A change as a history lists it. `line` is how many changes the history lists before it.
pub data Cause { change: ChangeId, build: BuildId, line: Int }

pub type State = in_effect(Cause) | withdrawn(Cause) | for_other_boards(Cause) | unknown | absent

pub type Trail {
  pub readonly presence: Presence<Cause>,
  for_other_boards: Cause?,  // the first time that it was made or copied for them
}

pub fn Trail.new() -> Trail { Trail { presence: Presence(), for_other_boards: none } }

// Adds the history's next change that's about this original.
pub fn Trail.add(edit self, board: Board, effect: Effect, take cause: Cause) {
  spec line = (old cause).line
  claim every events: ProofOnly<List<Event>> {
    if is_trail(old self, events, line, effect.original)
        and is_next(events, board, effect, old cause) {
      is_trail(self, events, line + 1, effect.original)
    }
  } by {
    timeline.stands_as_listed(events, line, effect.original)

    // The code and the timeline agree on whether a redo counts as a copy.
    prove if is_trail(old self, events, line, effect.original)
        and is_next(events, board, effect, old cause)
        and allows(effect.limit, board) {
      action_at(events, line, effect.original) == some((old self).presence.action_of(board, effect))
    }
  }

  if allows(effect.limit, board) {
    @presence.apply(board, effect, cause)
  } else if effect.action is :make and @for_other_boards is none {
    @for_other_boards = cause
  }
}

pub fn Trail.state(self) -> State {
  claim every events: ProofOnly<List<Event>> {
    every original: ChangeId {
      if is_trail(self, events, events.size, original) { is_state(result, events, original) }
    }
  }

  oldest_undo = @presence.standing_undos.values().min_by(undo => undo.line)
  if oldest_undo is some(cause) { return :withdrawn(cause) }
  if @presence.brought_by is some(cause) { return :in_effect(cause) }
  :for_other_boards(@for_other_boards else return :absent)
}

// ## What the claims mean

// Whether this is the state of an original that the build server knows, after these events.
pub spec fn is_state(state: State, events: [Event], original: ChangeId) -> Bool {
  opaque
  end = events.size
  is_absent = status_at(events, end, original) == :absent
  match state {
    :in_effect(cause) =>
      names_its_line(events, end, cause) and has_brought(events, cause.line, end, original)
    :withdrawn(cause) => names_its_line(events, end, cause)
      and is_standing_undo(events, cause.line, end, original)
      and every at in 0..cause.line { not is_standing_undo(events, at, end, original) }
    :for_other_boards(cause) => is_absent
      and names_its_line(events, end, cause)
      and is_first_for_others(events, cause.line, original)
    :absent => is_absent and every at in 0..end { not is_for_others(events, at, original) }
    :unknown => false
  }
}

// Whether the cause names the change and the build of the event at its line, which is before `end`.
spec fn names_its_line(events: [Event], end: Int, cause: Cause) -> Bool {
  cause.line < end
    and events.get(cause.line) is some(event)
    and event.change == cause.change
    and event.build == cause.build
}

// Whether the event at `at` put the original into effect, where it has stayed.
spec fn has_brought(events: [Event], at: Int, end: Int, original: ChangeId) -> Bool {
  status_at(events, at, original) != :in_effect
    and every later in at + 1..=end { status_at(events, later, original) == :in_effect }
}

spec fn is_for_others(events: [Event], at: Int, original: ChangeId) -> Bool {
  events.get(at) is some(event)
    and event.original == original
    and event.action is :make
    and not event.is_for_board
}

spec fn is_first_for_others(events: [Event], at: Int, original: ChangeId) -> Bool {
  is_for_others(events, at, original)
    and every earlier in 0..at { not is_for_others(events, earlier, original) }
}
