// Reads what a ticket requires on one board, and says what a build needs to have that fix.
import ./lineage { Action, Effects, effect_of, is_undo, original_of }
import ./presence { Status }
import ./records { Board, ChangeId, Requirement, Ticket, allows, covers }
import ./timeline { Event, status_in }

// What a required change comes down to, whichever copy of it the ticket names: that an original is
// in effect, or that it's undone.
pub data Goal { original: ChangeId, is_undo: Bool }

pub fn Goal.is_met(self, status: Status) -> Bool {
  status == if @is_undo { :withdrawn } else { :in_effect }
}

// All that a ticket requires on one board.
pub type Fix {
  pub readonly goals: List<Goal>,  // each once, in the order that the ticket first names them
  pub readonly is_more_than_undos: Bool,
}
  claim @is_more_than_undos == any goal in @goals { not goal.is_undo }

// A ticket requires what it lists for this board, but for any undo whose redo it lists too.
pub fn Fix.new(board: Board, effects: Effects, ticket: Ticket) -> Fix {
  claim are_goals_of(board, effects, ticket, result.goals)
  claim result.goals.is_empty() == not any need in ticket.requires { covers(need.boards, board) }

  // A build meets these goals just when it has the ticket's fix.
  claim every events: ProofOnly<List<Event>> {
    meets(events, result.goals) == is_fixed(board, effects, events, ticket)
  } by {
    goals_say_the_same(board, effects, ticket, result.goals, events)
  }

  listed = ticket.requires.filter(need => allows(need.boards, board))
  redone = redone_undos(effects, listed)
  var goals = Set<Goal>()
  for at, need in listed {
    invariant every goal in goals { requires_as(board, effects, ticket, goal) }
    invariant every done in listed[..at] {
      if is_required(board, effects, ticket, done) { goals.has(goal_of(effects, done)) }
    }

    Part { original, action } = part_for(effects, need.change)
    if action is :undo(id) and redone.has(id) { continue }
    goals.add(Goal { original, is_undo: action is :undo(_) })
  }

  Fix { is_more_than_undos: goals.any(goal => not goal.is_undo), goals: goals.into_list() }
}

fn redone_undos(effects: Effects, listed: [Requirement]) -> Set<ChangeId> {
  claim every id: ChangeId {
    result.has(id) == any need in listed { effect_of(effects, need.change).action == :redo(id) }
  }

  var redone = Set<ChangeId>()
  for need in listed {
    if part_for(effects, need.change).action is :redo(id) { redone.add(id) }
  }

  redone
}

// What a change that a ticket lists does, and to which original.
data Part { original: ChangeId, action: Action }

fn part_for(effects: Effects, change: ChangeId) -> Part {
  // The build server doesn't know a change that's still being written, and no build has it.
  effect = effects.get(change) else return Part { original: change, action: :make }
  Part { original: effect.original, action: effect.action }
}

// A build has the fix unless one of its goals holds it back, given the status of that goal's
// original. Beside other changes, an undo isn't needed in a build that never had what it undoes.
pub fn Fix.is_held_back_by(self, goal: Goal, status: Status) -> Bool {
  is_excused = goal.is_undo and status == :absent and @is_more_than_undos
  not goal.is_met(status) and not is_excused
}

// Returns an original that's required both in effect and undone, if there is one.
pub fn Fix.required_both_ways(self) -> ChangeId? {
  claim if result is some(original) {
    has_both_ways(@goals, original)
  } else {
    every goal in @goals { not has_both_ways(@goals, goal.original) }
  }

  undone = Set.of(@goals.filter(goal => goal.is_undo).map(goal => goal.original))
  @goals.first_where(goal => not goal.is_undo and undone.has(goal.original))?.original
}

// ## What the claims mean

pub spec fn is_required(board: Board, effects: Effects, ticket: Ticket, need: Requirement) -> Bool {
  covers(need.boards, board)
    and if effect_of(effects, need.change).action is :undo(id) {
      not any other in ticket.requires {
        covers(other.boards, board) and effect_of(effects, other.change).action == :redo(id)
      }
    }
}

spec fn goal_of(effects: Effects, need: Requirement) -> Goal {
  Goal { original: original_of(effects, need.change), is_undo: is_undo(effects, need.change) }
}

spec fn requires_as(board: Board, effects: Effects, ticket: Ticket, goal: Goal) -> Bool {
  any need in ticket.requires {
    is_required(board, effects, ticket, need) and goal_of(effects, need) == goal
  }
}

// Whether these goals are all that the ticket requires, and no more.
pub spec fn are_goals_of(board: Board, effects: Effects, ticket: Ticket, goals: [Goal]) -> Bool {
  (every goal in goals { requires_as(board, effects, ticket, goal) })
    and every need in ticket.requires {
      if is_required(board, effects, ticket, need) { goals.has(goal_of(effects, need)) }
    }
}

pub spec fn requires_both_ways(
  board: Board,
  effects: Effects,
  ticket: Ticket,
  original: ChangeId,
) -> Bool {
  requires_as(board, effects, ticket, Goal { original, is_undo: false })
    and requires_as(board, effects, ticket, Goal { original, is_undo: true })
}

pub spec fn has_both_ways(goals: [Goal], original: ChangeId) -> Bool {
  goals.has(Goal { original, is_undo: false }) and goals.has(Goal { original, is_undo: true })
}

pub spec fn is_contradictory(board: Board, effects: Effects, ticket: Ticket) -> Bool {
  opaque
  any need in ticket.requires {
    requires_both_ways(board, effects, ticket, original_of(effects, need.change))
  }
}

pub spec fn needs_more_than_undos(board: Board, effects: Effects, ticket: Ticket) -> Bool {
  any need in ticket.requires {
    is_required(board, effects, ticket, need) and not is_undo(effects, need.change)
  }
}

pub spec fn is_met(effects: Effects, events: [Event], need: Requirement) -> Bool {
  status_in(events, original_of(effects, need.change))
    == if is_undo(effects, need.change) { :withdrawn } else { :in_effect }
}

// Whether a build with these events has the ticket's fix. Beside other changes, a required undo is
// as good as made in a build that never had its change.
pub spec fn is_fixed(board: Board, effects: Effects, events: [Event], ticket: Ticket) -> Bool {
  every need in ticket.requires {
    if is_required(board, effects, ticket, need) {
      is_met(effects, events, need)
        or (is_undo(effects, need.change)
          and needs_more_than_undos(board, effects, ticket)
          and status_in(events, original_of(effects, need.change)) == :absent)
    }
  }
}

// `is_fixed` again, for the claims on code that has a ticket's goals but not the ticket. The lemma
// below proves that the two agree.
pub spec fn meets(events: [Event], goals: [Goal]) -> Bool {
  every goal in goals {
    status = status_in(events, goal.original)
    if goal.is_undo {
      status == :withdrawn or (status == :absent and any other in goals { not other.is_undo })
    } else {
      status == :in_effect
    }
  }
}

// ## Lemmas

pub proof fn goals_say_the_same(
  board: Board,
  effects: Effects,
  ticket: Ticket,
  goals: [Goal],
  events: [Event],
) {
  require are_goals_of(board, effects, ticket, goals)
  claim needs_more_than_undos(board, effects, ticket) == any goal in goals { not goal.is_undo }
  claim meets(events, goals) == is_fixed(board, effects, events, ticket)
}

pub proof fn contradictions_agree(board: Board, effects: Effects, ticket: Ticket, goals: [Goal]) {
  require are_goals_of(board, effects, ticket, goals)
  claim every original: ChangeId {
    has_both_ways(goals, original) == requires_both_ways(board, effects, ticket, original)
  }

  claim is_contradictory(board, effects, ticket)
    == any goal in goals { has_both_ways(goals, goal.original) }
}
