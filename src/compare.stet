// Decides which tickets the customer gains, loses or receives only in part.
import ./firmware { Firmware, Status }
import ./lineage { Effect }
import ./records { Board, Build, ChangeId, Ticket, TicketId, allows }

// A customer's move from one build to another.
pub type Move { board: Board, effects: Map<ChangeId, Effect>, before: Firmware, after: Firmware }

pub type Outcome = gained | lost | partial

// How many changes a ticket requires on this board, and how many of those each build has.
pub data Progress { required: Int, before: Int, after: Int }

pub data Entry { id: TicketId, title: Text, outcome: Outcome, progress: Progress }

// What a required change comes down to, whichever copy of it the ticket names.
data Goal { original: ChangeId, status: Status }

// `before` and `after` are the two builds' histories, and `effects` has all their changes.
pub fn Move.new(
  board: Board,
  before: [Build],
  after: [Build],
  take effects: Map<ChangeId, Effect>,
) -> Move {
  Move {
    board,
    before: Firmware(board, before, effects),
    after: Firmware(board, after, effects),
    effects,
  }
}

// Returns an entry for each ticket that the move makes a difference to.
pub fn Move.entries(self, tickets: Map<TicketId, Ticket>) -> List<Entry> {
  var entries = List<Entry>()
  for id, ticket in tickets {
    outcome = @outcome(ticket) else continue
    entries.push(Entry { id, title: ticket.title, outcome, progress: @progress(ticket) })
  }

  entries
}

// Returns the original changes that the customer gains or loses, but that no entry accounts for.
pub fn Move.unexplained(self, tickets: Map<TicketId, Ticket>) -> List<ChangeId> {
  var explained = Set<ChangeId>()
  for _, ticket in tickets {
    for goal in @goals(ticket) {
      if @affects(goal) { explained.add(goal.original) }
    }
  }

  originals = Set.of(@before.originals() + @after.originals()).into_list()
  originals.filter(original => @differs(original) and not explained.has(original))
}

fn Move.outcome(self, ticket: Ticket) -> Outcome? {
  goals = @goals(ticket)
  if not goals.any(goal => @affects(goal)) { return none }
  if goals.all(goal => goal.is_met(@after)) { return :gained }
  if goals.any(goal => @affects(goal) and goal.is_met(@after)) { :partial } else { :lost }
}

fn Move.progress(self, ticket: Ticket) -> Progress {
  goals = Set.of(@goals(ticket))  // A ticket may name several copies of one change.
  Progress {
    required: goals.size,
    before: goals.count(goal => goal.is_met(@before)),
    after: goals.count(goal => goal.is_met(@after)),
  }
}

fn Move.goals(self, ticket: Ticket) -> List<Goal> {
  ticket.requires.filter(need => allows(need.boards, @board)).map(need => @goal(need.change))
}

fn Move.goal(self, change: ChangeId) -> Goal {
  // The build server doesn't know a change that's still being written, and no build has it.
  effect = @effects.get(change) else return Goal { original: change, status: :in_effect }
  Goal {
    original: effect.original,
    status: if effect.action is :undo(_) { :withdrawn } else { :in_effect },
  }
}

fn Goal.is_met(self, firmware: Firmware) -> Bool { firmware.status(@original) == @status }

// The fix for a regression may be an undo. That's no news to a customer who never had what it
// undid.
fn Move.affects(self, goal: Goal) -> Bool {
  @differs(goal.original) and goal.is_met(@before) != goal.is_met(@after)
}

// Whether this change is in effect in just one of the two builds.
fn Move.differs(self, original: ChangeId) -> Bool {
  (@before.status(original) == :in_effect) != (@after.status(original) == :in_effect)
}
