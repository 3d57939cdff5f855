// Words the notes, and the accounts of single tickets, for the customer.
import printf
import ./account { Account, Listing }
import ./assessment { Need, Assessment }
import ./compare { Outcome, Progress }
import ./duplicates { Group }
import ./records { Board, BuildId, TicketId }
import ./trail { Cause }

table heading(outcome: Outcome) -> Str {
  :gained  => "Fixes you gain"
  :lost    => "Fixes you lose"
  :partial => "Fixes you receive only in part"
}

pub fn notes(board: Board, from: BuildId, to: BuildId, groups: [Group]) -> Text {
  // Read line by line, the notes have each heading above its own outcome's listing, and no more.
  claim result.parts('\n')
    == [title(board, from, to)]
      + ["", "Fixes you gain"]
      + listing(groups, :gained)
      + ["", "Fixes you lose"]
      + listing(groups, :lost)
      + ["", "Fixes you receive only in part"]
      + listing(groups, :partial)
      + [""]

  var lines: List<Text> = [title(board, from, to)]
  for outcome in Outcome.all {
    lines.append(["", heading(outcome)])
    lines.append(listing(groups, outcome))
  }

  page(lines)
}

fn page(lines: [Text]) -> Text {
  proved require every line in lines { not line.has('\n') }
  claim result.parts('\n') == lines + [""]

  var text = ""
  for at, line in lines {
    // The text so far reads back as the lines so far.
    invariant text.parts('\n') == lines[..at] + [""]

    proof one_more_line(text, line)
    text.add("{line}\n")
  }

  text
}

fn title(board: Board, from: BuildId, to: BuildId) -> Text {
  printable("Release notes for {Str(board)}, from build {Str(from)} to build {Str(to)}")
}

// Returns the lines that go under an outcome's heading.
fn listing(groups: [Group], outcome: Outcome) -> List<Text> {
  // Each group with this outcome has one line, and no other group has any.
  spec wanted = groups.filter(group => group.entry.outcome == outcome)
  claim if wanted.is_empty() {
    result == ["  None."]
  } else {
    is_permutation(result, wanted.map(group => group_line(group)))
  }

  // No line can pass for a heading, or for two lines.
  claim every line in result { line.starts_with("  ") and not line.has('\n') }

  section = groups.filter(group => group.entry.outcome == outcome)
  if section.is_empty() { return ["  None."] }
  section.sorted_by(group => sort_key(group.entry.id)).map(group => group_line(group))
}

fn group_line(group: Group) -> Text {
  claim result.starts_with("  ") and not result.has('\n')

  Group { entry, also } = group
  "  " + printable("{Str(entry.id)}: {entry.title}{remark(entry.progress)}{also_words(also)}")
}

// Other people write the titles, so they mustn't be able to start a line or control a terminal.
fn printable(text: Str) -> Text {
  claim not result.has('\n')

  printf.replace_control_chars(text)
}

// Says how much of a fix each build has, unless it's all in one and none in the other.
fn remark(progress: Progress) -> Text {
  Progress { required, before, after } = progress
  if (after - before).abs() == required { return "" }
  " ({after} of {required} changes, was {before})"
}

fn also_words(ids: [TicketId]) -> Text {
  if ids.is_empty() { return "" }
  names = ids.sorted_by(id => sort_key(id)).map(id => Text(id))
  " (also {names.join(", ")})"
}

// Puts FW-9 before FW-10, by comparing each run of digits as a number.
fn sort_key(id: TicketId) -> (List<(List<u8>, Int, List<u8>)>, Text) {
  name = Str(id)
  (name.bytes.chunks_by(byte => byte.is_digit()).map(run => run_key(run)), name)
}

// A number goes where "0" would among other text, and a longer one is larger.
fn run_key(run: [u8]) -> (List<u8>, Int, List<u8>) {
  if not run.all(byte => byte.is_digit()) { return (run, 0, []) }
  digits = run[run.skip(0, "0")..]
  (['0'], digits.size, digits)
}

// ## Accounts

pub fn accounts(board: Board, from: BuildId, to: BuildId, asked: [Account]) -> Text {
  // No title or id can add a line.
  claim result.parts('\n').size == asked.flat_map(one => account_lines(from, to, one)).size + 2

  first = "Tickets for {Str(board)}, from build {Str(from)} to build {Str(to)}"
  lines = [first] + asked.flat_map(one => account_lines(from, to, one))
  page(lines.map(line => printable(line)))
}

fn account_lines(from: BuildId, to: BuildId, one: Account) -> List<Text> {
  Progress { required, before, after } = one.progress
  ["", "{Str(one.id)}: {one.title}", "  In the notes: {listing_words(one.listing)}"]
    + assessment_lines(from, one.before, before, required)
    + assessment_lines(to, one.after, after, required)
}

table listing_words(listed: Listing) -> Str {
  :listed(:gained)  => "gained"
  :listed(:lost)    => "lost"
  :listed(:partial) => "received only in part"
  :unlisted         => "not listed"
  :unnamed          => "not listed, as neither history names it"
}

// The build has `met` of the changes that are required.
fn assessment_lines(build: BuildId, assessed: Assessment, met: Int, required: Int) -> List<Text> {
  not_fixed = "not fixed ({met} of {required} changes)"
  verdict: Text = match assessed.verdict {
    :nothing_required => "nothing required"
    :fixed(since) => "fixed since build {Str(since)}"
    :not_affected => "not affected"
    :not_fixed(none) => not_fixed
    :not_fixed(some(last)) => "{not_fixed}, last fixed in build {Str(last)}"
  }

  ["  Build {Str(build)}: {verdict}"] + assessed.needs.map(need => need_line(need))
}

fn need_line(need: Need) -> Text {
  state: Text = match need.state {
    :in_effect(cause) => "in effect by {cause_words(cause)}"
    :withdrawn(cause) => "withdrawn by {cause_words(cause)}"
    :for_other_boards(cause) => "for other boards as {cause_words(cause)}"
    :unknown => "unknown to the build server"
    :absent => "absent"
  }

  undone = if need.goal.is_undo { " undone" } else { "" }
  "    needs {Str(need.goal.original)}{undone}: {state}"
}

fn cause_words(cause: Cause) -> Text { "{Str(cause.change)} in build {Str(cause.build)}" }

// ## Lemmas

proof fn one_more_line(text: [u8], line: [u8]) {
  require text.is_empty() or text.ends_with("\n"), not line.has('\n')

  spec parts = text.parts('\n')
  claim (text + line + ['\n']).parts('\n') == parts[..parts.size - 1] + [line, []]
}
