// build-notes --board BOARD FROM TO
//
// Prints what a customer gains, loses and receives in part by moving between two firmware builds.
// BUILDS_URL and TICKETS_URL say where the two servers are.
import cli
import client
import io
import ./difference
import ./gather
import ./records { Board, BuildId }
import ./report
import ./servers { Servers }

// Writes the release notes for a move from the build FROM to the build TO. BUILDS_URL and
// TICKETS_URL say where the servers are.
data Options {
  board: Text,  // the customer's motherboard
  from: Text,
  to: Text,
}

Options is cli.Cli { board as "--board BOARD", from as "FROM", to as "TO" }

fn write_notes(lab: Servers, board: Board, from: BuildId, to: BuildId) {
  // What's printed is the notes for all of the gathered records, and nothing else.
  claim io.write_stdout.calls.size <= 1
  claim if succeeds { io.write_stdout returned _ }
  claim before io.write_stdout(text) {
    any difference.of(_, _) returned found { text == report.notes(board, from, to, found.entries) }
  }

  claim before difference.of(compared, all) {
    compared == board
      and last gather.between(_, board, from, to) returned gathered
      and identical(all, gathered)
  }

  claim never uses Stdout except [io.write_stdout]

  found = difference.of(board, gather.between(lab, board, from, to))
  io.write_stdout(report.notes(board, from, to, found.entries))

  for id in found.unexplained {
    Log.line("build-notes: warning: change {Str(id)} differs, but no ticket accounts for it")
  }

  for id in found.strays {
    Log.line("build-notes: warning: change {Str(id)} inherits none of its build's boards")
  }
}

fn main() -> u8 {
  options = cli.read<Options>("build-notes") catch e { return cli.report(e) }
  lab = servers.from_settings() catch e { return io.report(2, "build-notes: {e}") }

  // A call that fails for good is reported once, below.
  with Http = client.new_pool(quiet: true) {
    write_notes(lab, Board(options.board), BuildId(options.from), BuildId(options.to)) catch e {
      return io.report(1, "build-notes: {e}")
    }
  }

  0
}
