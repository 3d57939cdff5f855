// Decides which tickets share a line of the notes, as reports of one fault.
import ./compare { Entry }
import ./records { Ticket, TicketId }

// One line of the notes: a ticket's entry, and the duplicates that are named after it.
pub data Group { entry: Entry, also: List<TicketId> = [] }

pub data Circle { ticket: TicketId }

pub Circle is Shown {
  fn text(self) -> LogLine {
    "ticket {Str(@ticket)} is, in the end, a duplicate of itself"
  }
}

type Tickets = Map<TicketId, Ticket>

// `tickets` are all those that were fetched, and `entries` are for the ones that are listed.
pub fn group(entries: [Entry], tickets: Tickets) -> List<Group> {
  mains = main_tickets(tickets)
  outcomes = Map.of(entries, entry => (entry.id, entry.outcome))

  var own_lines = List<Entry>(), also = Map<TicketId, List<TicketId>>()
  for entry in entries {
    // A duplicate may require other changes than its main ticket. It never leaves its section, or
    // the customer could be promised a fix that they don't get, or not be told of one.
    main = mains[entry.id]
    if main != entry.id and outcomes.get(main) == entry.outcome {
      also.get_or_insert(main, []).push(entry.id)
    } else {
      own_lines.push(entry)
    }
  }

  own_lines.map(entry => Group { entry, also: also.get(entry.id) else [] })
}

// Returns where each ticket's marks end, which is at an unmarked ticket or one that wasn't fetched.
fn main_tickets(tickets: Tickets) -> Map<TicketId, TicketId> {
  var mains = Map<TicketId, TicketId>()
  for id, _ in tickets {
    (chain, main) = follow_marks(id, tickets, mains)
    for link in chain { mains[link] = main }
  }

  mains
}

// Returns the tickets on the way from `start` to its main ticket, and that ticket. It skips what's
// already in `mains`, so that a long chain is only followed once.
fn follow_marks(
  start: TicketId,
  tickets: Tickets,
  mains: Map<TicketId, TicketId>,
) -> (Set<TicketId>, TicketId) {
  var chain = Set<TicketId>(), id = start
  loop {
    if mains.get(id) is some(main) { return (chain, main) }
    if not chain.add(id) { fail Circle { ticket: id } }
    id = tickets.get(id)?.duplicate_of else return (chain, id)
  }
}
