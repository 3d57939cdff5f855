// Servers that fail for a while, ask the command to wait, or never answer.
import server/scenarios { CommandResult, FakeResponse, Peers, run_command, set_peer }
import ../records { Change, ChangeId, TicketId }
import ../samples { build, ticket }
import ./answers { expect_unreadable, notes_for, upgrade, upgrade_notes }
import ./fake_lab { Lab, serve, with_lab }

with scenarios
with Peers = Lab()

// Build a is empty, and b has a change for each of this many tickets. Returns the notes.
fn serve_many_tickets(count: Int) -> CommandResult {
  tickets = List.filled_by(count, at => ticket(TicketId("FW-{at}"), [ChangeId("c{at}")]))
  changes = tickets.map(one => Change { id: one.requires[0].change, tickets: [one.id] })
  serve([build("a", none, []), build("b", "a", changes)], tickets)
  notes_for("a", "b", gained: tickets.map(one => "{Str(one.id)}: {one.title}").join("\n  "))
}

fn come_back_in(seconds: Int, status: Int = 429) -> FakeResponse {
  FakeResponse { status, headers: [("retry-after", "{seconds}")] }
}

test "there are no notes if a server doesn't answer" {
  with_lab(() => {
    set_peer(each("builds", "tickets"), each(:down, :stall, :drop, :status(401), :status(500)))
    expect_unreadable(run_command(upgrade))
  })
}

test "whatever calls fail, the notes are whole or there are none" {
  with_lab(() => {
    set_peer(each("builds", "tickets"), :flaky(30))
    run = simulate(() => run_command(upgrade))

    // The simulation also ends the program by SIGKILL and SIGTERM, which give 137 and 143. Either
    // may come just after the notes are written.
    expect run.exit_code is 0 | 1 | 137 | 143
    match run.exit_code {
      0 => expect run.stdout == upgrade_notes
      1 => expect run.stdout == ""
      else => expect run.stdout == upgrade_notes or run.stdout == ""
    }
  })
}

test "a 503 for every fourth of 6,000 tickets doesn't stop the notes" {
  set_time_limit(120s)
  notes = serve_many_tickets(6000)
  Peers.delay_ms = 40
  for at in 0..6000 by 4 {
    Peers.first_answers["tickets/FW-{at}"] = [FakeResponse { status: 503 }]
  }

  with_lab(() => { expect run_command("--board Z1 a b") == notes })
}

test "a server that allows 100 calls in a minute is waited for" {
  notes = serve_many_tickets(150)
  limited = List.filled_by(8, at => "tickets/FW-{100 + at}")  // Only eight are sent at once.
  for path in limited { Peers.first_answers[path] = [come_back_in(60)] }
  with_lab(() => {
    expect run_command("--board Z1 a b") == notes
    for path in limited {
      expect Peers.times[path] is [refused, repeated] and repeated - refused >= 60s
    }
  })
}

test "a server that asks for an hour's wait isn't waited for" {
  _ = serve_many_tickets(150)
  Peers.first_answers["tickets/FW-100"] = [come_back_in(3600)]
  with_lab(() => {
    start = Clock.now()
    run = run_command("--board Z1 a b")
    expect_unreadable(run, "ticket FW-100: ")
    expect Clock.now() - start < 1s
  })
}

// ## One call's tries and waits

// A passing failure, and how many seconds its Retry-After asks for.
type Seconds = Int where 0 <= it <= 130
type PassingStatus = Int where it is 429 | 500 | 502 | 503 | 504
data Setback { status: PassingStatus, wait: Seconds? }
type Setbacks = List<Setback> where it.size <= 5

// The last ticket meets these setbacks, after this many others have each needed all four tries.
fn expect_four_tries_and_two_minutes(setbacks: [Setback], others: Int) {
  notes = serve_many_tickets(others + 1)
  Peers.delay_ms = 3000
  for at in 0..others {
    Peers.first_answers["tickets/FW-{at}"] = List.filled(3, FakeResponse { status: 503 })
  }

  last = "tickets/FW-{others}"
  Peers.first_answers[last] = setbacks.map(one => {
    come_back_in(one.wait else return FakeResponse { status: one.status }, one.status)
  })

  waits = setbacks.map(one => one.wait else 0)
  var tries = 1
  while tries < 4 and tries <= waits.size and waits[..tries].sum() <= 120 { tries += 1 }

  with_lab(() => {
    run = run_command("--board Z1 a b")
    times = Peers.times.get(last) else []
    expect times.size == tries
    for at in 1..tries {
      waited = times[at] - times[at - 1] - 3s
      expect 1s * waits[at - 1] <= waited <= 1s * (waits[at - 1] + 1)
    }

    if tries > setbacks.size {
      expect run == notes
    } else {
      expect_unreadable(run, "ticket FW-{others}: ")
    }
  })
}

test "a call gets four tries and two minutes of waiting, however other calls fared" (
  setbacks: Setbacks,
  has_others: Bool,
) {
  expect_four_tries_and_two_minutes(setbacks, if has_others { 24 } else { 0 })
}

test "a call waits two minutes but not a second more, whichever of its tries are asked to" {
  waits: [Seconds?; 3] = [
    each<Seconds?>(none, 40, 60, 120, 121),
    each<Seconds?>(none, 40, 60, 61),
    each<Seconds?>(none, 1, 40, 41, 120),
  ]
  expect_four_tries_and_two_minutes(waits.map(wait => Setback { status: 429, wait }), 0)
}
