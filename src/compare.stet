// Decides which tickets the customer gains, loses or receives only in part.
part proofs/compare

import ./firmware { Firmware }
import ./presence { Status }
import ./lineage { Action, Effect }
import ./records { Board, Build, ChangeId, Requirement, Ticket, TicketId, allows }
import ./timeline { Event, effect_of, events_of, is_clear, status_in }

// A customer's move from one build to another.
pub type Move {
  pub readonly board: Board,
  pub readonly effects: Map<ChangeId, Effect>,
  pub readonly before: Firmware,
  pub readonly after: Firmware,
}

pub type Outcome = gained | lost | partial

// How many changes a ticket requires on this board, and how many of those each build has.
pub data Progress { required: Int, before: Int, after: Int }

pub data Entry { id: TicketId, title: Text, outcome: Outcome, progress: Progress }

// What a required change comes down to, whichever copy of it the ticket names.
pub data Goal { original: ChangeId, status: Status }

// A ticket that requires an original change both in effect and undone.
pub data Contradiction { ticket: TicketId, change: ChangeId }

pub Contradiction is Shown {
  fn text(self) -> LogLine {
    "ticket {Str(@ticket)} requires change {Str(@change)} both in effect and undone"
  }
}

// `before` and `after` are the two builds' histories, and `effects` has all their changes.
pub fn Move.new(
  board: Board,
  before: [Build],
  after: [Build],
  take effects: Map<ChangeId, Effect>,
) -> Move {
  claim succeeds
    == (is_clear(events_of(board, before, effects)) and is_clear(events_of(board, after, effects)))

  // The claims on `entries` are about these two histories, as this board sees them.
  claim if succeeds { result.board == board and identical(result.effects, effects) }
  claim if succeeds { result.before.events == events_of(board, before, effects) }
  claim if succeeds { result.after.events == events_of(board, after, effects) }

  Move {
    board,
    before: Firmware(board, before, effects),
    after: Firmware(board, after, effects),
    effects,
  }
}

// Returns an entry for each ticket that the move makes a difference to.
pub fn Move.entries(self, tickets: Map<TicketId, Ticket>) -> List<Entry> {
  // A listed ticket is announced as fixed just when the new build has all that it requires.
  claim every entry in result {
    tickets.get(entry.id) is some(ticket)
      and (entry.outcome == :gained) == is_fixed(self, @after.events, ticket)
  }

  // Nothing is listed for changes that are in effect in both builds, or in neither.
  claim every entry in result {
    tickets.get(entry.id) is some(ticket) and is_touched(self, ticket)
  }

  // Each ticket appears once.
  claim every entry in result { result.count(other => other.id == entry.id) == 1 }

  // No fix comes or goes without a word, unless it requires only undos, and one of the builds never
  // had one of the changes that they undo.
  claim every id, ticket in tickets {
    if must_be_told(self, ticket) {
      any entry in result { entry.id == id and entry.outcome != :partial }
    }
  }

  // Nor does a part of one.
  claim every id, ticket in tickets {
    if has_more(self, @after, @before, ticket) or has_more(self, @before, @after, ticket) {
      any entry in result { entry.id == id }
    }
  }

  claim every entry in result {
    tickets.get(entry.id) is some(ticket)
      and entry.title == ticket.title
      and is_right_outcome(self, ticket, entry.outcome)
  }

  // The notes go by `outcome` and `progress` alone, as a ticket's account does.
  claim every entry in result {
    tickets.get(entry.id) is some(ticket)
      and @outcome(ticket) == entry.outcome
      and @progress(ticket) == entry.progress
  }

  claim every id, ticket in tickets {
    @outcome(ticket) is none or any entry in result { entry.id == id }
  }

  var entries = List<Entry>()
  for id, ticket in tickets {
    invariant every entry in entries {
      not _rest.has(entry.id)
        and tickets.get(entry.id) is some(listed)
        and @outcome(listed) == entry.outcome
        and @progress(listed) == entry.progress
        and listed.title == entry.title
    }

    invariant every done, listed in tickets {
      _rest.has(done) or @outcome(listed) is none or any entry in entries { entry.id == done }
    }

    outcome = @outcome(ticket) else continue
    entries.push(Entry { id, title: ticket.title, outcome, progress: @progress(ticket) })
  }

  entries
}

// Returns the original changes that the customer gains or loses, but that no entry accounts for.
pub fn Move.unexplained(self, tickets: Map<TicketId, Ticket>) -> List<ChangeId> {
  var explained = Set<ChangeId>()
  for _, ticket in tickets {
    goals = @goals(ticket)
    comes_or_goes = @comes_or_goes(goals)
    for goal in goals {
      if comes_or_goes or @affects(goal) { explained.add(goal.original) }
    }
  }

  originals = Set.of(@before.originals() + @after.originals()).into_list()
  originals.filter(original => @differs(original) and not explained.has(original))
}

pub fn Move.outcome(self, ticket: Ticket) -> Outcome? {
  claim if result is some(outcome) {
    (outcome == :gained) == is_fixed(self, @after.events, ticket)
  }

  claim if result is not none { is_touched(self, ticket) }
  claim if must_be_told(self, ticket) { result is some(:gained | :lost) }
  claim if result is some(outcome) {
    is_right_outcome(self, ticket, outcome)
  } else {
    not has_more(self, @after, @before, ticket) and not has_more(self, @before, @after, ticket)
  }

  goals = @goals(ticket)
  proof goals_say_the_same(self, ticket, goals, @before.events)
  proof goals_say_the_same(self, ticket, goals, @after.events)
  if @comes_or_goes(goals) {
    return if is_whole(goals, @after) { :gained } else { :lost }
  }

  if not goals.any(goal => @affects(goal)) { return none }
  if goals.all(goal => goal.is_met(@after)) { return :gained }
  if goals.any(goal => @affects(goal) and goal.is_met(@after)) { :partial } else { :lost }
}

// Call this for each ticket that would be listed. If it requires a change both in effect and
// undone, the records can't say which is meant.
pub fn Move.check_requirements(self, ticket: Ticket) {
  claim succeeds == not is_contradictory(self, ticket)
  claim if fails Contradiction { ticket: id, change } {
    id == ticket.id and requires_both_ways(self, ticket, change)
  }

  goals = @goals(ticket)
  undone = Set.of(goals.filter(goal => goal.status == :withdrawn).map(goal => goal.original))
  if goals.first_where(goal => goal.status == :in_effect and undone.has(goal.original))
      is some(goal) {
    fail Contradiction { ticket: ticket.id, change: goal.original }
  }
}

pub fn Move.progress(self, ticket: Ticket) -> Progress {
  goals = @distinct_goals(ticket)
  Progress {
    required: goals.size,
    before: count_met(goals, @before),
    after: count_met(goals, @after),
  }
}

fn count_met(goals: [Goal], firmware: Firmware) -> Int {
  if is_whole(goals, firmware) { goals.size } else { goals.count(goal => goal.is_met(firmware)) }
}

// A ticket may name several copies of one change, of which this keeps the first.
pub fn Move.distinct_goals(self, ticket: Ticket) -> List<Goal> {
  claim every goal in result { goal.status != :absent }
  claim every events: ProofOnly<List<Event>> {
    meets(events, result) == is_fixed(self, events, ticket)
  } by {
    goals_say_the_same(self, ticket, result, events)
  }

  claim result.is_empty() == not any need in ticket.requires { applies(need, @board) }

  Set.of(@goals(ticket)).into_list()
}

fn Move.goals(self, ticket: Ticket) -> List<Goal> {
  claim are_goals_of(self, ticket, result)

  @required(ticket).map(need => @goal(need.change))
}

// Returns what a ticket lists for this board, but for any undo whose redo it lists too.
fn Move.required(self, ticket: Ticket) -> List<Requirement> {
  claim every need in result {
    ticket.requires.has(need) and is_required(self, ticket, need)
  }

  claim every need in ticket.requires {
    if is_required(self, ticket, need) { result.has(need) }
  }

  listed = ticket.requires.filter(need => allows(need.boards, @board))
  actions = Set.of(listed.map(need => @action(need.change)))
  prove every action in actions {
    any need in ticket.requires {
      applies(need, @board) and effect_of(@effects, need.change).action == action
    }
  }

  prove every need in ticket.requires {
    if applies(need, @board) {
      listed.has(need) and actions.has(effect_of(@effects, need.change).action)
    }
  }

  prove every need in listed {
    is_required(self, ticket, need)
      == not (@action(need.change) is :undo(id) and actions.has(:redo(id)))
  }

  listed.filter(need => not (@action(need.change) is :undo(id) and actions.has(:redo(id))))
}

fn Move.action(self, change: ChangeId) -> Action { @effects.get(change)?.action else :make }

fn Move.goal(self, change: ChangeId) -> Goal {
  // The build server doesn't know a change that's still being written, and no build has it.
  effect = @effects.get(change) else return Goal { original: change, status: :in_effect }
  Goal {
    original: effect.original,
    status: if effect.action is :undo(_) { :withdrawn } else { :in_effect },
  }
}

fn Goal.is_met(self, firmware: Firmware) -> Bool { firmware.status(@original) == @status }

// Whether a build has all of a fix that requires more than undos. It needs no undo of a change that
// it never had.
fn is_whole(goals: [Goal], firmware: Firmware) -> Bool {
  goals.any(goal => goal.status == :in_effect)
    and goals.all(
      goal => (firmware.status(goal.original) == :in_effect) == (goal.status == :in_effect)
    )
}

fn Move.comes_or_goes(self, goals: [Goal]) -> Bool {
  is_whole(goals, @before) != is_whole(goals, @after)
}

// The fix for a regression may be an undo. That's no news to a customer who never had what it
// undid.
fn Move.affects(self, goal: Goal) -> Bool {
  @differs(goal.original) and goal.is_met(@before) != goal.is_met(@after)
}

// Whether this change is in effect in just one of the two builds.
fn Move.differs(self, original: ChangeId) -> Bool {
  (@before.status(original) == :in_effect) != (@after.status(original) == :in_effect)
}

// ## What the claims mean

spec fn applies(need: Requirement, board: Board) -> Bool {
  boards = need.boards else return true
  boards.has(board)
}

pub spec fn is_required(move: Move, ticket: Ticket, need: Requirement) -> Bool {
  applies(need, move.board)
    and if effect_of(move.effects, need.change).action is :undo(id) {
      not any other in ticket.requires {
        applies(other, move.board) and effect_of(move.effects, other.change).action == :redo(id)
      }
    }
}

spec fn original_of(move: Move, change: ChangeId) -> ChangeId {
  move.effects.get(change)?.original else change
}

spec fn is_undo(move: Move, change: ChangeId) -> Bool {
  move.effects.get(change) is some(effect) and effect.action is :undo(_)
}

spec fn is_met(move: Move, events: [Event], need: Requirement) -> Bool {
  status_in(events, original_of(move, need.change))
    == if is_undo(move, need.change) { :withdrawn } else { :in_effect }
}

pub spec fn is_contradictory(move: Move, ticket: Ticket) -> Bool {
  opaque
  any need in ticket.requires {
    requires_both_ways(move, ticket, original_of(move, need.change))
  }
}

spec fn requires_both_ways(move: Move, ticket: Ticket, original: ChangeId) -> Bool {
  requires_as(move, ticket, Goal { original, status: :in_effect })
    and requires_as(move, ticket, Goal { original, status: :withdrawn })
}

spec fn requires_as(move: Move, ticket: Ticket, goal: Goal) -> Bool {
  any need in ticket.requires {
    is_required(move, ticket, need) and is_goal_of(move, need, goal)
  }
}

spec fn needs_more_than_undos(move: Move, ticket: Ticket) -> Bool {
  any need in ticket.requires {
    is_required(move, ticket, need) and not is_undo(move, need.change)
  }
}

// Beside other changes, a required undo is as good as made in a build that never had its change.
pub spec fn is_fixed(move: Move, events: [Event], ticket: Ticket) -> Bool {
  every need in ticket.requires {
    if is_required(move, ticket, need) {
      is_met(move, events, need)
        or (is_undo(move, need.change)
          and needs_more_than_undos(move, ticket)
          and status_in(events, original_of(move, need.change)) == :absent)
    }
  }
}

// Whether a build with these events has all the goals. Beside other changes, an undo is as good as
// made in a build that never had its change.
pub spec fn meets(events: [Event], goals: [Goal]) -> Bool {
  every goal in goals {
    status = status_in(events, goal.original)
    status == goal.status
      or (goal.status == :withdrawn
        and status == :absent
        and any other in goals { other.status == :in_effect })
  }
}

// Whether this is the undo of a change that one of the builds never had.
spec fn is_moot(move: Move, need: Requirement) -> Bool {
  original = original_of(move, need.change)
  is_undo(move, need.change)
    and (status_in(move.before.events, original) == :absent
      or status_in(move.after.events, original) == :absent)
}

spec fn must_be_told(move: Move, ticket: Ticket) -> Bool {
  is_fixed(move, move.before.events, ticket) != is_fixed(move, move.after.events, ticket)
    and (needs_more_than_undos(move, ticket) or not any need in ticket.requires {
      is_required(move, ticket, need) and is_moot(move, need)
    })
}

// Whether `firmware` has a part of this fix that `other` lacks.
spec fn has_more(move: Move, firmware: Firmware, other: Firmware, ticket: Ticket) -> Bool {
  any need in ticket.requires {
    is_required(move, ticket, need)
      and not is_moot(move, need)
      and is_met(move, firmware.events, need)
      and not is_met(move, other.events, need)
  }
}

spec fn is_right_outcome(move: Move, ticket: Ticket, outcome: Outcome) -> Bool {
  ends_fixed = is_fixed(move, move.after.events, ticket)
  if must_be_told(move, ticket) {
    return outcome == if ends_fixed { :gained } else { :lost }
  }

  part_arrives = has_more(move, move.after, move.before, ticket)
  match outcome {
    :gained => part_arrives and ends_fixed
    :partial => part_arrives and not ends_fixed
    :lost => not part_arrives and has_more(move, move.before, move.after, ticket)
  }
}

spec fn is_touched(move: Move, ticket: Ticket) -> Bool {
  any need in ticket.requires {
    is_required(move, ticket, need)
      and (status_in(move.before.events, original_of(move, need.change)) == :in_effect)
        != (status_in(move.after.events, original_of(move, need.change)) == :in_effect)
  }
}
