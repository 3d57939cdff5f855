// Follows the links between records, to collect all that the notes depend on.
import tasks
import ./records {
  Board, Build, BuildId, Change, ChangeId, Ticket, TicketId, allows, covers, say_the_same,
}
import ./servers { Servers }

const max_calls_at_once = 8

pub data Gathered {
  // The history of each of the two builds, oldest first.
  before: List<Build>,
  after: List<Build>,
  changes: Map<ChangeId, Change>,
  // The tickets that the histories' changes name, or what those copy or undo.
  named: Set<TicketId>,
  tickets: Map<TicketId, Ticket>,
}

// Which tickets to fetch. The notes need all the named ones.
pub type Wanted = named | only(List<TicketId>)

pub type Mismatch = not_for_board(BuildId, Board) | circular(BuildId) | conflicting(ChangeId)

pub Mismatch is Shown {
  fn text(self) -> LogLine {
    match self {
      :not_for_board(id, board) => "build {Str(id)} isn't made for the board {Str(board)}"
      :circular(id) => "build {Str(id)} is among its own predecessors"
      :conflicting(id) => "the build server has two different records of change {Str(id)}"
    }
  }
}

pub fn between(lab: Servers, board: Board, from: BuildId, to: BuildId, wanted: Wanted) -> Gathered {
  // Each history is whole, and no record of its changes is lost or replaced.
  claim if succeeds {
    is_history_of(from, board, result.before) and is_history_of(to, board, result.after)
  }

  claim if succeeds {
    has_changes_of(result.changes, result.before) and has_changes_of(result.changes, result.after)
  }

  // For the notes, every ticket that a change in either history names is here.
  claim if succeeds and wanted is :named {
    has_tickets_of(result.tickets, result.before) and has_tickets_of(result.tickets, result.after)
  }

  // Otherwise the given tickets are here, and the ticket server is asked for no other.
  claim if succeeds and wanted is :only(ids) {
    every id in ids { result.tickets.get(id)?.id == id }
  }

  claim before Servers.ticket(_, id) {
    if wanted is :only(ids) { ids.has(id) }
  }

  // The search for changes starts only from what the histories' changes copy or undo, and from what
  // the fetched tickets require on this board.
  claim never uses Servers.change except [add_changes]
  claim before add_changes(_, ids, _) {
    every id in ids {
      (any listed_changes(_) returned listed {
        any _, change in listed { change.source() == id }
      }) or any fetch_tickets(_, _) returned tickets { is_required_on(board, tickets, id) }
    }
  }

  // A ticket that a change in either history names is never taken for one that the notes leave out.
  claim if succeeds {
    names_tickets_of(result.named, result.before) and names_tickets_of(result.named, result.after)
  }

  // No record that couldn't be read is passed over.
  claim if succeeds {
    Servers.build never failed and Servers.change never failed and Servers.ticket never failed
  }

  var builds = Map<BuildId, Build>()
  before = history(lab, board, from, edit builds)
  after = history(lab, board, to, edit builds)

  var changes = listed_changes(builds)
  prove has_changes_of(changes, before) and has_changes_of(changes, after)
  add_changes(lab, changes.filter_map((_, change) => change.source()), edit changes)
  prove has_changes_of(changes, before) and has_changes_of(changes, after)

  // Tickets from the shared history count too, since one may require a change that doesn't name it.
  named = named_tickets(changes)
  proof names_listed_tickets(named, changes, before)
  proof names_listed_tickets(named, changes, after)
  tickets = fetch_tickets(lab, if wanted is :only(ids) { Set.of(ids) } else { named })
  prove if wanted is :named {
    has_tickets_of(tickets, before) and has_tickets_of(tickets, after)
  }

  // A ticket may name a change by its copy in a third line.
  needs = tickets.values().flat_map(ticket => ticket.requires)
  required = needs.filter(need => allows(need.boards, board)).map(need => need.change)
  add_changes(lab, required, edit changes)

  Gathered { before, after, changes, named, tickets }
}

fn named_tickets(changes: Map<ChangeId, Change>) -> Set<TicketId> {
  claim every _, change in changes {
    every id in change.tickets { result.has(id) }
  }

  Set.of(changes.values().flat_map(change => change.tickets))
}

fn fetch_tickets(lab: Servers, wanted: Set<TicketId>) -> Map<TicketId, Ticket> {
  claim if succeeds {
    every id in wanted { result.get(id)?.id == id }
  }

  claim if succeeds { Servers.ticket never failed }
  claim Servers.build never called and Servers.change never called

  ids = wanted.keys()
  tickets = tasks.map(ids, max_tasks: max_calls_at_once, id => lab.ticket(id))
  prove every at, id in ids { tickets[at].id == id }
  Map.of(tickets, ticket => (ticket.id, ticket))
}

// Returns a build and all its predecessors, oldest first. Those in `builds` aren't fetched again.
fn history(
  lab: Servers,
  board: Board,
  newest: BuildId,
  edit builds: Map<BuildId, Build>,
) -> List<Build> {
  proved require every id, build in builds { build.id == id }
  claim every id, build in builds { build.id == id }
  claim every id, build in old builds { builds.get(id) == build }
  claim if succeeds {
    every build in result { builds.get(build.id) == build }
  }

  claim if succeeds { is_history_of(newest, board, result) }
  claim if succeeds { Servers.build never failed }
  claim Servers.change never called and Servers.ticket never called

  var chain = Set<BuildId>(), id = newest
  loop {
    spec walked = chain.keys() + [id]

    invariant walked[0] == newest
    invariant chain.is_empty() or (builds.get(newest) is some(build) and build.boards.has(board))
    invariant every at, link in chain.keys() {
      builds.get(link) is some(build) and build.predecessor == some(some(walked[at + 1]))
    }

    if not chain.add(id) { fail Mismatch.circular(id) }
    if not builds.has(id) { builds[id] = lab.build(id) }

    // Its predecessors may be older than the board.
    if id == newest and not builds[id].boards.has(board) { fail Mismatch.not_for_board(id, board) }
    some(some(predecessor)) = builds[id].predecessor else break
    id = predecessor
  }

  oldest_first(chain.into_list(), builds)
}

fn oldest_first(chain: [BuildId], builds: Map<BuildId, Build>) -> List<Build> {
  claim result.size == chain.size
  claim every at, build in result { builds.get(chain[chain.size - 1 - at]) == build }

  chain.reversed().map(link => builds[link])
}

fn listed_changes(builds: Map<BuildId, Build>) -> Map<ChangeId, Change> {
  claim if succeeds {
    every _, build in builds {
      every change in build.changes { has_change(result, change) }
    }
  }

  // A change is only refused if two of its listings really differ.
  claim if fails Mismatch.conflicting(id) {
    any first: Change {
      any second: Change {
        is_in_some_build(builds, id, first)
          and is_in_some_build(builds, id, second)
          and not say_the_same(first, second)
      }
    }
  }

  var changes = Map<ChangeId, Change>()
  for _, build in builds {
    invariant every id, kept in changes { is_in_some_build(builds, id, kept) }

    for change in build.changes {
      if not changes.get_or_insert(change.id, change).matches(change) {
        fail Mismatch.conflicting(change.id)
      }
    }
  }

  changes
}

// Fetches those of `ids` that are new, then their sources, and so on. A change that the server
// doesn't have is left out, and `lineage` refuses any copy or undo of it.
fn add_changes(lab: Servers, take ids: List<ChangeId>, edit changes: Map<ChangeId, Change>) {
  claim every id, change in old changes { changes.get(id) == change }
  claim if succeeds { Servers.change never failed }
  claim Servers.build never called and Servers.ticket never called

  while not ids.is_empty() {
    new_ids = Set.of(ids.filter(id => not changes.has(id))).into_list()
    answers = tasks.map(new_ids, max_tasks: max_calls_at_once, id => lab.change(id))

    ids.clear()
    for answer in answers {
      change = answer else continue
      _ = changes.get_or_insert(change.id, change)
      if change.source() is some(source) { ids.push(source) }
    }
  }
}

// ## What the claims mean

// Whether these builds run from a first build to `newest`, link by link.
pub spec fn is_history_of(newest: BuildId, board: Board, builds: [Build]) -> Bool {
  builds.last() is some(last)
    and last.id == newest
    and last.boards.has(board)
    and builds[0].predecessor is some(none)
    and every at in 1..builds.size { builds[at].predecessor == some(some(builds[at - 1].id)) }
}

// Whether `changes` has each change of these builds.
pub spec fn has_changes_of(changes: Map<ChangeId, Change>, builds: [Build]) -> Bool {
  every build in builds {
    every change in build.changes { has_change(changes, change) }
  }
}

pub spec fn has_change(changes: Map<ChangeId, Change>, change: Change) -> Bool {
  changes.get(change.id) is some(kept) and say_the_same(kept, change)
}

pub spec fn has_tickets_of(tickets: Map<TicketId, Ticket>, builds: [Build]) -> Bool {
  every build in builds {
    every change in build.changes {
      every id in change.tickets { tickets.get(id)?.id == id }
    }
  }
}

spec fn is_in_some_build(builds: Map<BuildId, Build>, id: ChangeId, change: Change) -> Bool {
  change.id == id and any _, build in builds { build.changes.has(change) }
}

spec fn is_required_on(board: Board, tickets: Map<TicketId, Ticket>, id: ChangeId) -> Bool {
  any _, ticket in tickets {
    any need in ticket.requires { need.change == id and covers(need.boards, board) }
  }
}

spec fn names_tickets_of(named: Set<TicketId>, builds: [Build]) -> Bool {
  every build in builds {
    every change in build.changes {
      every id in change.tickets { named.has(id) }
    }
  }
}

// ## Lemmas

proof fn names_listed_tickets(
  named: Set<TicketId>,
  changes: Map<ChangeId, Change>,
  builds: [Build],
) {
  require has_changes_of(changes, builds)
  require every _, change in changes {
    every id in change.tickets { named.has(id) }
  }

  claim names_tickets_of(named, builds)
}
