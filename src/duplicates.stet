// Decides which tickets share a line of the notes, as reports of one fault.
part proofs/duplicates

import ./compare { Entry }
import ./records { Ticket, TicketId }

// One line of the notes: a ticket's entry, and the duplicates that are named after it.
pub data Group { entry: Entry, also: List<TicketId> = [] }

pub data Circle { ticket: TicketId }

pub Circle is Shown {
  fn text(self) -> LogLine {
    "ticket {Str(@ticket)} is, in the end, a duplicate of itself"
  }
}

type Tickets = Map<TicketId, Ticket>

// `tickets` are all those that were fetched, and `entries` are for the ones that are listed.
pub fn group(entries: [Entry], tickets: Tickets) -> List<Group> {
  proved require every entry in entries { tickets.has(entry.id) }
  proved require has_distinct_ids(entries)

  // The marks are refused just when they run in a circle, and the error names a ticket of it.
  claim succeeds == every id, _ in tickets { not repeats(tickets, id, id) }
  claim if fails Circle { ticket } { repeats(tickets, ticket, ticket) }

  // Each line is a listed ticket's, and names only listed tickets whose main ticket that is.
  claim if succeeds {
    every line in result {
      entries.has(line.entry) and every id in line.also {
        is_main_of(tickets, line.entry.id, id) and any entry in entries { entry.id == id }
      }
    }
  }

  // A duplicate has no line of its own if its main ticket is listed in the same section.
  claim if succeeds {
    every line in result {
      not any main in entries {
        is_main_of(tickets, main.id, line.entry.id) and main.outcome == line.entry.outcome
      }
    }
  }

  // Whatever the marks say, each listed ticket is still named once, and in its own section.
  claim if succeeds {
    every entry in entries {
      any line in result { times_named(line, entry.id) > 0 }
    }
  }

  claim if succeeds {
    every entry in entries {
      every at, line in result {
        if times_named(line, entry.id) > 0 {
          times_named(line, entry.id) == 1
            and line.entry.outcome == entry.outcome
            and every earlier in 0..at { times_named(result[earlier], entry.id) == 0 }
        }
      }
    }
  }

  // With no marks, each entry has a line to itself.
  claim if every _, ticket in tickets { ticket.duplicate_of is none } {
    succeeds and result == entries.map(entry => Group { entry })
  }

  group_under(entries, hosts_of(entries, tickets))
}

// For each duplicate that gives up its line, returns the ticket on whose line it's named.
fn hosts_of(entries: [Entry], tickets: Tickets) -> Map<TicketId, TicketId> {
  proved require every entry in entries { tickets.has(entry.id) }
  proved require has_distinct_ids(entries)
  claim succeeds == every id, _ in tickets { not repeats(tickets, id, id) }
  claim if fails Circle { ticket } { repeats(tickets, ticket, ticket) }
  claim if succeeds and every _, ticket in tickets { ticket.duplicate_of is none } {
    result.is_empty()
  }

  claim if succeeds {
    every id, host in result {
      is_main_of(tickets, host, id)
        and (any entry in entries { entry.id == id })
        and not result.has(host)
    }
  }

  claim if succeeds {
    every entry in entries {
      if result.get(entry.id) is some(host) {
        any main in entries { main.id == host and main.outcome == entry.outcome }
      } else {
        not any main in entries {
          is_main_of(tickets, main.id, entry.id) and main.outcome == entry.outcome
        }
      }
    }
  }

  proof facts_of_marks(tickets)
  mains = main_tickets(tickets)
  outcomes = Map.of(entries, entry => (entry.id, entry.outcome))
  prove every entry in entries { outcomes.get(entry.id) == entry.outcome }

  // A duplicate may require other changes than its main ticket. It never leaves its section, or the
  // customer could be promised a fix that they don't get, or not be told of one.
  joining = entries.filter(
    entry => mains[entry.id] != entry.id and outcomes.get(mains[entry.id]) == entry.outcome
  )
  Map.of(joining, entry => (entry.id, mains[entry.id]))
}

fn group_under(entries: [Entry], hosts: Map<TicketId, TicketId>) -> List<Group> {
  proved require has_distinct_ids(entries)
  claim if hosts.is_empty() { result == entries.map(entry => Group { entry }) }
  claim every line in result { entries.has(line.entry) and not hosts.has(line.entry.id) }
  claim every entry in entries {
    hosts.has(entry.id) or any line in result { line.entry == entry }
  }

  claim every at, line in result {
    every earlier in 0..at { result[earlier].entry.id != line.entry.id }
  }

  claim every line in result {
    every id: TicketId {
      line.also.count(other => other == id) == if hosts.get(id) == line.entry.id { 1 } else { 0 }
    }
  }

  var also = Map<TicketId, List<TicketId>>()
  for id, host in hosts {
    invariant every main: TicketId, named: TicketId {
      (also.get(main) else []).count(other => other == named)
        == if hosts.get(named) == main and not _rest.has(named) { 1 } else { 0 }
    }

    also.get_or_insert(host, []).push(id)
  }

  entries
    .filter(entry => not hosts.has(entry.id))
    .map(entry => Group { entry, also: also.get(entry.id) else [] })
}

// Returns where each ticket's marks end, which is at an unmarked ticket or one that wasn't fetched.
fn main_tickets(tickets: Tickets) -> Map<TicketId, TicketId> {
  claim succeeds == every id, _ in tickets { not repeats(tickets, id, id) }
  claim if fails Circle { ticket } { repeats(tickets, ticket, ticket) }
  claim if succeeds {
    every id, _ in tickets { result.get(id) is some(main) and ends_at(tickets, id, main) }
  }

  var mains = Map<TicketId, TicketId>()
  proof facts_of_marks(tickets)
  for id, _ in tickets {
    invariant every done, _ in tickets { _rest.has(done) or mains.has(done) }
    invariant every done, end in mains { ends_at(tickets, done, end) }

    (chain, main) = follow_marks(id, tickets, mains)
    for link in chain { mains[link] = main }
  }

  mains
}

// Returns the tickets on the way from `start` to its main ticket, and that ticket. It skips what's
// already in `mains`, so that a long chain is only followed once.
fn follow_marks(
  start: TicketId,
  tickets: Tickets,
  mains: Map<TicketId, TicketId>,
) -> (Set<TicketId>, TicketId) {
  proved require every done, end in mains { ends_at(tickets, done, end) }
  claim if fails Circle { ticket } { tickets.has(ticket) and repeats(tickets, ticket, ticket) }
  claim if succeeds { mains.has(start) or result.0.has(start) }
  claim if succeeds {
    every link in result.0 { ends_at(tickets, link, result.1) }
  }

  var chain = Set<TicketId>(), id = start
  proof facts_of_marks(tickets)
  loop {
    invariant id == start or chain.has(start)
    invariant every link in chain { repeats(tickets, link, id) }

    if mains.get(id) is some(main) { return (chain, main) }
    if not chain.add(id) { fail Circle { ticket: id } }
    id = tickets.get(id)?.duplicate_of else return (chain, id)
  }
}

// ## What the claims mean

spec fn mark_on(tickets: Tickets, id: TicketId) -> TicketId? { tickets.get(id)?.duplicate_of }

// Where this many marks lead, if there are that many.
spec fn after_marks(tickets: Tickets, id: TicketId, steps: Int) -> TicketId? {
  if steps <= 0 { return id }
  mark_on(tickets, try after_marks(tickets, id, steps - 1))
}

spec data Steps { count: Int }  // This Int has no limit.

// Whether a ticket repeats the other, directly or through others.
spec fn repeats(tickets: Tickets, id: TicketId, other: TicketId) -> Bool {
  opaque
  any steps: Steps {
    steps.count > 0 and after_marks(tickets, id, steps.count) == other
  }
}

spec fn is_main_of(tickets: Tickets, main: TicketId, duplicate: TicketId) -> Bool {
  repeats(tickets, duplicate, main) and mark_on(tickets, main) is none
}

spec fn ends_at(tickets: Tickets, id: TicketId, end: TicketId) -> Bool {
  if mark_on(tickets, id) is none { end == id } else { is_main_of(tickets, end, id) }
}

spec fn times_named(line: Group, id: TicketId) -> Int {
  line.also.count(other => other == id) + if line.entry.id == id { 1 } else { 0 }
}

spec fn has_distinct_ids(entries: [Entry]) -> Bool {
  every at, entry in entries {
    every earlier in 0..at { entries[earlier].id != entry.id }
  }
}
