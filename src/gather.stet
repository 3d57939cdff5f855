// Follows the links between records, to collect all that the notes depend on.
import tasks
import ./records { Board, Build, BuildId, Change, ChangeId, Ticket, TicketId }
import ./servers { Servers }

const max_calls_at_once = 8

pub data Gathered {
  // The history of each of the two builds, oldest first.
  before: List<Build>,
  after: List<Build>,
  changes: Map<ChangeId, Change>,
  tickets: Map<TicketId, Ticket>,
}

pub type Mismatch = not_for_board(BuildId, Board) | circular(BuildId) | conflicting(ChangeId)

pub Mismatch is Shown {
  fn text(self) -> LogLine {
    match self {
      :not_for_board(id, board) => "build {Str(id)} isn't made for the board {Str(board)}"
      :circular(id) => "build {Str(id)} is among its own predecessors"
      :conflicting(id) => "the build server has two different records of change {Str(id)}"
    }
  }
}

pub fn between(lab: Servers, board: Board, from: BuildId, to: BuildId) -> Gathered {
  var builds = Map<BuildId, Build>()
  before = history(lab, board, from, edit builds)
  after = history(lab, board, to, edit builds)

  var changes = listed_changes(builds)
  add_changes(lab, changes.filter_map((_, change) => change.source()), edit changes)

  // Tickets from the shared history count too, since one may require a change that doesn't name it.
  ids = Set.of(changes.values().flat_map(change => change.tickets)).into_list()
  tickets = tasks.map(ids, max_tasks: max_calls_at_once, id => lab.ticket(id))

  // A ticket may name a change by its copy in a third line.
  required = tickets.flat_map(ticket => ticket.requires.map(need => need.change))
  add_changes(lab, required, edit changes)

  Gathered { before, after, changes, tickets: Map.of(tickets, ticket => (ticket.id, ticket)) }
}

// Returns a build and all its predecessors, oldest first. Those in `builds` aren't fetched again.
fn history(
  lab: Servers,
  board: Board,
  newest: BuildId,
  edit builds: Map<BuildId, Build>,
) -> List<Build> {
  var chain = Set<BuildId>(), id = newest
  loop {
    if not chain.add(id) { fail Mismatch.circular(id) }
    if not builds.has(id) { builds[id] = lab.build(id) }

    // Its predecessors may be older than the board.
    if id == newest and not builds[id].boards.has(board) { fail Mismatch.not_for_board(id, board) }
    some(some(predecessor)) = builds[id].predecessor else break
    id = predecessor
  }

  chain.into_list().reversed().map(link => builds[link])
}

fn listed_changes(builds: Map<BuildId, Build>) -> Map<ChangeId, Change> {
  var changes = Map<ChangeId, Change>()
  for _, build in builds {
    for change in build.changes {
      if changes.get_or_insert(change.id, change) != change { fail Mismatch.conflicting(change.id) }
    }
  }

  changes
}

// Fetches those of `ids` that are new, then their sources, and so on. A change that the server
// doesn't have is left out, and `lineage` refuses any copy or undo of it.
fn add_changes(lab: Servers, take ids: List<ChangeId>, edit changes: Map<ChangeId, Change>) {
  while not ids.is_empty() {
    new_ids = Set.of(ids.filter(id => not changes.has(id))).into_list()
    answers = tasks.map(new_ids, max_tasks: max_calls_at_once, id => lab.change(id))

    ids.clear()
    for answer in answers {
      change = answer else continue
      changes[change.id] = change
      if change.source() is some(source) { ids.push(source) }
    }
  }
}
