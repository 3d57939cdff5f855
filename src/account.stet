// Says where each ticket that the customer asks about stands, and why.
import ./compare { Move, Outcome, Progress }
import ./difference
import ./gather { Gathered }
import ./records { Board, ChangeId, Ticket, TicketId }
import ./standing { Standing }
import ./strays

pub data Accounts {
  accounts: List<Account>,
  strays: List<ChangeId>,  // those of just one of the two histories
}

pub data Account {
  id: TicketId,
  title: Text,
  listing: Listing,
  progress: Progress,
  before: Standing,
  after: Standing,
}

// What the notes do with a ticket. They never fetch one that's `unnamed`.
pub type Listing = listed(Outcome) | unlisted | unnamed

// Gives each ticket one account, in the order first asked. They all have to have been gathered.
pub fn of(board: Board, gathered: Gathered, asked: [TicketId]) -> Accounts {
  move = difference.trusted_move(board, gathered)
  Accounts {
    accounts: Set.of(asked).into_list().map(id => account_of(move, gathered, gathered.tickets[id])),
    strays: strays.in_just_one(board, gathered.before, gathered.after, move.effects),
  }
}

fn account_of(move: Move, gathered: Gathered, ticket: Ticket) -> Account {
  goals = move.distinct_goals(ticket)
  Account {
    id: ticket.id,
    title: ticket.title,
    listing: listing_of(move, gathered.named, ticket),
    progress: move.progress(ticket),
    before: standing.of(move.board, gathered.before, move.effects, goals),
    after: standing.of(move.board, gathered.after, move.effects, goals),
  }
}

fn listing_of(move: Move, named: Set<TicketId>, ticket: Ticket) -> Listing {
  if not named.has(ticket.id) { return :unnamed }
  :listed(move.outcome(ticket) else return :unlisted)
}
