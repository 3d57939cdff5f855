// What the command prints, for the tests that run it to compare with.
import server/scenarios { CommandResult, run_command }

with scenarios

// ## Notes and accounts

pub const upgrade = "--board Z1 desk-1.1 pro-2.1"

pub const upgrade_notes = """
  Release notes for Z1, from build desk-1.1 to build pro-2.1

  Fixes you gain
    FW-6: Network boot times out

  Fixes you lose
    FW-3: A USB keyboard is missed at boot

  Fixes you receive only in part
    FW-5: Waking from sleep hangs (1 of 2 changes, was 0)

  """

// A run for Z1 that succeeds, with these lines under the three headings.
pub fn notes_for(
  from: Str,
  to: Str,
  gained: Str = "None.",
  lost: Str = "None.",
  in_part: Str = "None.",
  warnings: [Str] = [],
) -> CommandResult {
  CommandResult {
    stdout: "Release notes for Z1, from build {from} to build {to}\n"
      + "\nFixes you gain\n  {gained}\n"
      + "\nFixes you lose\n  {lost}\n"
      + "\nFixes you receive only in part\n  {in_part}\n",
    stderr: warnings.map(warning => "build-notes: warning: {warning}\n").join(""),
  }
}

pub fn stray_warning(id: Str) -> Text { "change {id} inherits none of its build's boards" }

// A run for Z1 that succeeds with no warnings, and prints these accounts.
pub fn accounts_for(from: Str, to: Str, accounts: Str) -> CommandResult {
  CommandResult { stdout: "Tickets for Z1, from build {from} to build {to}\n\n{accounts}\n" }
}

// The lines of a run that say how each ticket is listed.
pub fn listings(command: Str) -> List<Text> {
  run = run_command(command)
  expect run.exit_code == 0 and run.stderr == ""
  run.stdout.lines().filter_map(line => Text(try line.strip_prefix("  In the notes: ")))
}

// ## Refusals

pub fn refusal(message: Str) -> CommandResult {
  CommandResult { exit_code: 1, stderr: "build-notes: {message}\n" }
}

// The run has to print nothing, and fail with one line that begins "can't read" and then `what`.
pub fn expect_unreadable(run: CommandResult, what: Str = "") {
  expect run.exit_code == 1 and run.stdout == ""
  expect run.stderr.starts_with("build-notes: can't read {what}") and run.stderr.count("\n") == 1
}

pub const c_after_u = "change c is listed after change u, which undoes it"

pub fn must_name_boards(stray: Str, listed_by: Str) -> CommandResult {
  refusal(
    "change {stray} in build {listed_by} has to name its boards: it inherits none of its build's, "
      + "and may withdraw a change that was brought to this board"
  )
}

pub fn both_ways(id: Str, change: Str) -> CommandResult {
  refusal("ticket {id} requires change {change} both in effect and undone")
}

pub fn circle_at(id: Str) -> CommandResult {
  refusal("ticket {id} is, in the end, a duplicate of itself")
}
