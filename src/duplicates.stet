// Follows the marks on tickets that repeat others.
import ./records { Ticket, TicketId }

pub data Circle { ticket: TicketId }

pub Circle is Shown {
  fn text(self) -> LogLine {
    "ticket {Str(@ticket)} is, in the end, a duplicate of itself"
  }
}

type Tickets = Map<TicketId, Ticket>

// Returns where each ticket's marks end, which is at an unmarked ticket or one that wasn't fetched.
pub fn main_tickets(tickets: Tickets) -> Map<TicketId, TicketId> {
  var mains = Map<TicketId, TicketId>()
  for id, _ in tickets {
    (chain, main) = follow_marks(id, tickets, mains)
    for link in chain { mains[link] = main }
  }

  mains
}

// Returns the tickets on the way from `start` to its main ticket, and that ticket. It skips what's
// already in `mains`, so that a long chain is only followed once.
fn follow_marks(
  start: TicketId,
  tickets: Tickets,
  mains: Map<TicketId, TicketId>,
) -> (Set<TicketId>, TicketId) {
  var chain = Set<TicketId>(), id = start
  loop {
    if mains.get(id) is some(main) { return (chain, main) }
    if not chain.add(id) { fail Circle { ticket: id } }
    id = tickets.get(id)?.duplicate_of else return (chain, id)
  }
}
