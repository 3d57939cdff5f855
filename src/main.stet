// build-notes --board BOARD [--why TICKET]... FROM TO
//
// Prints what a customer gains, loses and receives in part by moving between two firmware builds.
// With --why, it says instead where those tickets stand in each build, and why.
// BUILDS_URL and TICKETS_URL say where the two servers are.
import cli
import client
import io
import ./account
import ./difference
import ./duplicates
import ./gather
import ./records { Board, BuildId, ChangeId, TicketId }
import ./report
import ./servers { Servers }

// Writes the release notes for a move from the build FROM to the build TO. BUILDS_URL and
// TICKETS_URL say where the servers are.
data Options {
  board: Text,      // the customer's motherboard
  why: List<Text>,  // in place of the notes, say where this ticket stands
  from: Text,
  to: Text,
}

Options is cli.Cli {
  board as "--board BOARD", why as "--why TICKET", from as "FROM", to as "TO"
}

fn write_notes(lab: Servers, board: Board, from: BuildId, to: BuildId) {
  // What's printed is the notes for all of the gathered records, and nothing else.
  claim io.write_stdout.calls.size <= 1
  claim if succeeds { io.write_stdout returned _ }
  claim before io.write_stdout(text) {
    any duplicates.group(_, _) returned groups { text == report.notes(board, from, to, groups) }
  }

  claim before duplicates.group(entries, tickets) {
    any difference.of(_, all) returned found {
      entries == found.entries and identical(tickets, all.tickets)
    }
  }

  claim before difference.of(compared, all) {
    compared == board
      and last gather.between(_, board, from, to, :named) returned gathered
      and identical(all, gathered)
  }

  claim never uses Stdout except [io.write_stdout]

  fetched = gather.between(lab, board, from, to, :named)
  found = difference.of(board, fetched)
  io.write_stdout(report.notes(board, from, to, duplicates.group(found.entries, fetched.tickets)))

  for id in found.unexplained {
    Log.line("build-notes: warning: change {Str(id)} differs, but no ticket accounts for it")
  }

  warn_of_strays(found.strays)
}

fn write_accounts(lab: Servers, board: Board, from: BuildId, to: BuildId, asked: [TicketId]) {
  // What's printed is the accounts from all of the gathered records, and nothing else.
  claim io.write_stdout.calls.size <= 1
  claim if succeeds { io.write_stdout returned _ }
  claim before io.write_stdout(text) {
    any account.of(_, _, _) returned found {
      text == report.accounts(board, from, to, found.accounts)
    }
  }

  claim before account.of(compared, all, ids) {
    compared == board
      and ids == asked
      and last gather.between(_, board, from, to, :only(asked)) returned gathered
      and identical(all, gathered)
  }

  claim never uses Stdout except [io.write_stdout]

  found = account.of(board, gather.between(lab, board, from, to, :only(asked)), asked)
  io.write_stdout(report.accounts(board, from, to, found.accounts))
  warn_of_strays(found.strays)
}

fn warn_of_strays(strays: [ChangeId]) {
  for id in strays {
    Log.line("build-notes: warning: change {Str(id)} inherits none of its build's boards")
  }
}

fn main() -> u8 {
  options = cli.read<Options>("build-notes") catch e { return cli.report(e) }
  lab = servers.from_settings() catch e { return io.report(2, "build-notes: {e}") }

  (board, from, to) = (Board(options.board), BuildId(options.from), BuildId(options.to))
  asked = options.why.map(id => TicketId(id))

  // A call that fails for good is reported once, below.
  with Http = client.new_pool(quiet: true) {
    {
      if asked.is_empty() {
        write_notes(lab, board, from, to)
      } else {
        write_accounts(lab, board, from, to, asked)
      }
    } catch e {
      return io.report(1, "build-notes: {e}")
    }
  }

  0
}
