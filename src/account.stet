// Says where each ticket that the customer asks about assessed, and why.
import ./assessment { Assessment, Verdict, is_assessment }
import ./compare { Entry, Move, Outcome, Progress }
import ./gather { Gathered }
import ./lineage
import ./records { Board, Build, ChangeId, Ticket, TicketId }
import ./requirements { is_contradictory, is_fixed }
import ./strays
import ./timeline { events_of }
import ./trust { is_trusted }

pub data Accounts {
  accounts: List<Account>,
  strays: List<ChangeId>,  // those of just one of the two histories
}

pub data Account {
  id: TicketId,
  title: Text,
  listing: Listing,
  progress: Progress,
  before: Assessment,
  after: Assessment,
}

// What the notes do with a ticket. They never fetch one that's `unnamed`.
pub type Listing = listed(Outcome) | unlisted | unnamed

// Gives each ticket one account, in the order first asked. They all have to have been gathered.
pub fn of(board: Board, gathered: Gathered, asked: [TicketId]) -> Accounts {
  proved require ends_with_board(gathered.before, board) and ends_with_board(gathered.after, board)
  proved require every id in asked { gathered.tickets.get(id)?.id == id }

  // The histories and the given tickets are refused just when the notes refuse them.
  claim if lineage.effects_of(gathered.changes) returns effects {
    succeeds
      == (is_trusted(board, gathered.before, effects)
        and is_trusted(board, gathered.after, effects)
        and trust.checked_move(board, gathered) returns move
        and every id in asked { not stops_notes(move, gathered, gathered.tickets[id]) })
  } else {
    fails
  }

  // No ticket is said to be listed that requires a change both in effect and undone.
  claim if succeeds and lineage.effects_of(gathered.changes) returns effects {
    every one in result.accounts {
      if one.listing is :listed(_) {
        not is_contradictory(board, effects, gathered.tickets[one.id])
      }
    }
  }

  // Each ticket that's asked about has one account, and no other has any.
  claim if succeeds { result.accounts.map(one => one.id) == Set.of(asked).keys() }

  claim if succeeds and trust.checked_move(board, gathered) returns move {
    every one in result.accounts { one == account_of(move, gathered, gathered.tickets[one.id]) }
  }

  move = trust.checked_move(board, gathered)
  ids = Set.of(asked).into_list()

  // So a ticket that stops the accounts is one that was asked about.
  prove every id in ids { asked.has(id) }
  accounts = ids.map(id => account_of(move, gathered, gathered.tickets[id]))
  prove every at, one in accounts { one.id == ids[at] and asked.has(one.id) }
  Accounts {
    accounts,
    strays: strays.in_just_one(board, gathered.before, gathered.after, move.effects),
  }
}

fn account_of(move: Move, gathered: Gathered, ticket: Ticket) -> Account {
  proved require ends_with_board(gathered.before, move.board)
    and ends_with_board(gathered.after, move.board)
  proved require move.before.events == events_of(move.board, gathered.before, move.effects)
  proved require move.after.events == events_of(move.board, gathered.after, move.effects)

  claim succeeds == not stops_notes(move, gathered, ticket)
  claim if succeeds { result.id == ticket.id and result.title == ticket.title }
  claim if succeeds {
    (result.listing is :unnamed) == not gathered.named.has(ticket.id)
  }

  // Each build's assessment is the one that its own history gives this ticket.
  spec required = move.fix(ticket).goals
  claim if succeeds {
    is_assessment(result.before, move.board, gathered.before, move.effects, required)
      and is_assessment(result.after, move.board, gathered.after, move.effects, required)
  }

  // The listing and the counts are those of the notes, whichever other tickets those are made from.
  claim if succeeds and gathered.named.has(ticket.id) {
    every tickets: Map<TicketId, Ticket> {
      if tickets.get(ticket.id) == ticket and move.entries(tickets) returns entries {
        agrees_with(result, entries)
      }
    }
  }

  // A ticket that's listed is gained just if the new build is said to have the fix.
  claim if succeeds and result.listing is :listed(outcome) {
    (outcome == :gained) == (result.after.verdict is :fixed(_))
  }

  // A build is named as having the fix only if it's made for the board, and the notes' rule says
  // that it has the fix.
  claim if succeeds {
    names_fixed_build(result.before.verdict, move, gathered.before, ticket)
      and names_fixed_build(result.after.verdict, move, gathered.after, ticket)
  }

  // A cause is listed by the build that's named with it, in that history.
  claim if succeeds {
    every need in result.before.needs { assessment.names_listed_cause(need.state, gathered.before) }
  }

  claim if succeeds {
    every need in result.after.needs { assessment.names_listed_cause(need.state, gathered.after) }
  }

  fix = move.fix(ticket)
  Account {
    id: ticket.id,
    title: ticket.title,
    listing: listing_of(move, gathered.named, ticket),
    progress: move.progress(ticket),
    before: assessment.of(move.board, gathered.before, move.effects, fix),
    after: assessment.of(move.board, gathered.after, move.effects, fix),
  }
}

fn listing_of(move: Move, named: Set<TicketId>, ticket: Ticket) -> Listing {
  if not named.has(ticket.id) { return :unnamed }
  :listed(move.section_for(ticket) else return :unlisted)
}

// ## What the claims mean

spec fn ends_with_board(history: [Build], board: Board) -> Bool {
  history.last() is some(last) and last.boards.has(board)
}

spec fn stops_notes(move: Move, gathered: Gathered, ticket: Ticket) -> Bool {
  gathered.named.has(ticket.id) and compare.is_refused(move, ticket)
}

spec fn agrees_with(one: Account, entries: [Entry]) -> Bool {
  (one.listing is :listed(_)) == (any entry in entries { entry.id == one.id })
    and every entry in entries {
      if entry.id == one.id {
        one.listing == :listed(entry.outcome) and one.progress == entry.progress
      }
    }
}

spec fn names_fixed_build(verdict: Verdict, move: Move, history: [Build], ticket: Ticket) -> Bool {
  if verdict is :fixed(id) | :not_fixed(some(id)) {
    any at, build in history {
      build.id == id
        and build.boards.has(move.board)
        and is_fixed(
          move.board,
          move.effects,
          events_of(move.board, history[..at + 1], move.effects),
          ticket,
        )
    }
  }
}
