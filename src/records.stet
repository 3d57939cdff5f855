// The records that the build server and the ticket server send.
import json { Json }

pub type BuildId = distinct Text
pub type ChangeId = distinct Text
pub type TicketId = distinct Text
pub type Board = distinct Text

// An empty list could mean every board or no board, so it's refused.
pub type Boards = List<Board> where it.size > 0, "must name at least one board"

pub data Build is Json {
  id: BuildId,
  // A first build has to say null. If a missing field ended a history, old fixes would vanish.
  predecessor: BuildId??,
  boards: Boards,
  changes: List<Change>,  // in the order that they were made
} where predecessor is not none, "needs a predecessor, which is null for a first build"

pub data Change is Json {
  id: ChangeId,
  tickets: List<TicketId> = [],
  boards: Boards? = none,
  copy_of: ChangeId? = none,
  undoes: ChangeId? = none,
} where copy_of is none or undoes is none, "can't have both copy_of and undoes"

pub data Ticket is Json {
  id: TicketId,
  title: Text,
  requires: List<Requirement>,
  duplicate_of: TicketId? = none,  // the ticket that this one repeats
}

// With `boards`, only those boards need the change.
pub data Requirement is Json { change: ChangeId, boards: Boards? = none }

// Returns the change that this one copies or undoes.
pub fn Change.source(self) -> ChangeId? { @copy_of else @undoes }

// Whether these differ in no more than the order of their boards and tickets, and in repeats.
pub fn Change.matches(self, other: Change) -> Bool {
  claim result == say_the_same(self, other)

  self == other
    or (Change { ..self, tickets: other.tickets, boards: other.boards } == other
      and have_same_items(@tickets, other.tickets)
      and have_same_items(@boards else [], other.boards else []))
}

fn have_same_items<T: Key + Copy>(first: [T], second: [T]) -> Bool {
  Set.of(first) == Set.of(second)
}

// Whether a limit to certain boards lets this one through. None is no limit.
pub fn allows(limit: List<Board>?, board: Board) -> Bool {
  boards = limit else return true
  boards.has(board)
}

// What `allows` should mean. Claims use this, so that they don't share a slip with the code.
pub spec fn covers(limit: List<Board>?, board: Board) -> Bool {
  if limit is some(boards) {
    any named in boards { named == board }
  }
}

// What `matches` should mean.
pub spec fn say_the_same(first: Change, second: Change) -> Bool {
  first.id == second.id
    and first.copy_of == second.copy_of
    and first.undoes == second.undoes
    and (first.boards is none) == (second.boards is none)
    and (every board: Board { covers(first.boards, board) == covers(second.boards, board) })
    and every id: TicketId { first.tickets.has(id) == second.tickets.has(id) }
}

// All that a history lists, oldest first.
pub spec fn changes_of(history: [Build]) -> [Change] { history.flat_map(build => build.changes) }
