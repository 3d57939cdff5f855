// Fetches single records from the build server and the ticket server.
import error
import settings
import web
import ./records { Build, BuildId, Change, ChangeId, Ticket, TicketId }

const max_tries = 4
const timeout = 10s  // for each try

// How long one call waits as Retry-After asks, in all. That's in whole seconds, and the pauses that
// the client makes unasked, of 100, 200 and 400 ms, are too short to let another one in.
const max_asked_wait = 2m
const own_pauses = 700ms

pub type Servers { builds: web.Client, tickets: web.Client }

pub fn from_settings() -> Servers {
  builds = settings.url("BUILDS_URL") else fail error.other("BUILDS_URL isn't set")
  tickets = settings.url("TICKETS_URL") else fail error.other("TICKETS_URL isn't set")
  Servers { builds: client_for(builds), tickets: client_for(tickets) }
}

// Every call only reads, so it's safe to try again even after a 500.
fn client_for(url: Url) -> web.Client {
  retry = web.Retry {
    max_attempts: max_tries,
    statuses: [429, 500, 502, 503, 504],
    budget: false,  // That would take tries from one call because others had needed theirs.
    // The client lets a call's waits add up to `timeout + max_delay` for each try, and no pause of
    // its own comes near this. A `time_limit` would count the tries' own time too.
    max_delay: (max_asked_wait + own_pauses) / max_tries - timeout,
  }

  web.Client { site: web.site(url), timeout, retry }
}

pub type Kind = build | change | ticket
pub type Reason = invalid_id | missing | other_id(Text) | call_failed(error.Error)
pub data Unreadable { kind: Kind, id: Text, reason: Reason }

pub Unreadable is Shown {
  fn text(self) -> LogLine {
    reason: LogLine = match @reason {
      :invalid_id => "that isn't a valid id"
      :missing => "the server doesn't have it"
      :other_id(other) => "the server sent {other} instead"
      :call_failed(e) => "{e}"
    }

    "can't read {@kind.name} {@id}: {reason}"
  }
}

pub fn Servers.build(self, id: BuildId) -> Build {
  claim if succeeds { result.id == id }

  build = @builds.get_json<Build>("/builds/{Str(id)}") catch e {
    fail unreadable(:build, Str(id), e)
  }

  check_id(:build, Str(id), Str(build.id))
  build
}

// Returns none if the build server has never seen this change.
pub fn Servers.change(self, id: ChangeId) -> Change? {
  claim if succeeds and result is some(change) { change.id == id }

  change = @builds.get_json<Change>("/changes/{Str(id)}") catch e {
    // A 410 is :missing too, but that change was made, and may be a copy of one that matters.
    if e.cause is :missing and e.code == "404" { return none }
    fail unreadable(:change, Str(id), e)
  }

  check_id(:change, Str(id), Str(change.id))
  change
}

pub fn Servers.ticket(self, id: TicketId) -> Ticket {
  claim if succeeds { result.id == id }

  ticket = @tickets.get_json<Ticket>("/tickets/{Str(id)}") catch e {
    fail unreadable(:ticket, Str(id), e)
  }

  check_id(:ticket, Str(id), Str(ticket.id))
  ticket
}

fn unreadable(kind: Kind, id: Str, take e: error.Error) -> Unreadable {
  reason: Reason = match (e.cause, e.source) {
    // The client wouldn't send the call, and the id is all that varies. It refuses more ids than
    // `Url.is_valid` does, such as %2e%2e.
    (:invalid, :app) => :invalid_id
    (:missing, _) => :missing
    else => :call_failed(e)
  }

  Unreadable { kind, id, reason }
}

fn check_id(kind: Kind, id: Str, received: Str) {
  if received != id { fail Unreadable { kind, id, reason: :other_id(received) } }
}
