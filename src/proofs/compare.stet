// Ties a ticket's goals to the requirements that they came from.
part of compare

spec fn is_goal_of(move: Move, need: Requirement, goal: Goal) -> Bool {
  goal.original == original_of(move, need.change)
    and goal.status == if is_undo(move, need.change) { :withdrawn } else { :in_effect }
}

spec fn are_goals_of(move: Move, ticket: Ticket, goals: [Goal]) -> Bool {
  (every goal in goals {
    any need in ticket.requires {
      is_required(move, ticket, need) and is_goal_of(move, need, goal)
    }
  })
    and every need in ticket.requires {
      if is_required(move, ticket, need) {
        any goal in goals { is_goal_of(move, need, goal) }
      }
    }
}

proof fn goals_say_the_same(move: Move, ticket: Ticket, goals: [Goal], events: [Event]) {
  require are_goals_of(move, ticket, goals)
  claim needs_more_than_undos(move, ticket) == any goal in goals { goal.status == :in_effect }
  claim meets(events, goals) == is_fixed(move, events, ticket)
}
