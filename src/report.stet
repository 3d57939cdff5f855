// Words the notes for the customer.
import printf
import ./compare { Entry, Outcome, Progress }
import ./records { Board, BuildId, TicketId }

table heading(outcome: Outcome) -> Str {
  :gained  => "Fixes you gain"
  :lost    => "Fixes you lose"
  :partial => "Fixes you receive only in part"
}

pub fn notes(board: Board, from: BuildId, to: BuildId, entries: [Entry]) -> Text {
  var text = line("Release notes for {Str(board)}, from build {Str(from)} to build {Str(to)}")
  for outcome in Outcome.all {
    text.add("\n{heading(outcome)}\n")
    section = entries.filter(entry => entry.outcome == outcome)
    if section.is_empty() { text.add("  None.\n") }
    for entry in section.sorted_by(entry => sort_key(entry.id)) {
      text.add(line("  {Str(entry.id)}: {entry.title}{remark(entry.progress)}"))
    }
  }

  text
}

// Other people write the titles, so they mustn't be able to start a line or control a terminal.
fn line(text: Str) -> Text { "{printf.replace_control_chars(text)}\n" }

// Says how much of a fix each build has, unless it's all in one and none in the other.
fn remark(progress: Progress) -> Text {
  Progress { required, before, after } = progress
  if (after - before).abs() == required { return "" }
  " ({after} of {required} changes, was {before})"
}

// Puts FW-9 before FW-10.
fn sort_key(id: TicketId) -> (Text, Int, Text) {
  name = Str(id)
  prefix_size = name.bytes.find_where(byte => byte.is_digit()) else name.size
  (name.first_bytes(prefix_size), name.size, name)
}
