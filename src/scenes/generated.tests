// Runs the command on generated records, and compares it with the slow model and with itself.
import server/scenarios { CommandResult, Peers, run_command }
import ../generated_lab { Marks, Number, Plan, no_marks }
import ../model { Line }
import ./answers { both_ways, circle_at, expect_unreadable, listings, must_name_boards }
import ./fake_lab { Lab, with_lab }

with scenarios
with Peers = Lab()

// Runs the command on the generated builds. With no tickets to ask about, it writes the notes.
fn ask_why(asked: [Number]) -> CommandResult {
  run_command("--board Z1 old new" + asked.map(number => " --why FW-{number}").join(""))
}

// ## Against the model

// Each error that the model would accept. There are none if the run should succeed.
fn modeled_refusals(plan: Plan, asked: [Number], marks: Marks) -> List<CommandResult> {
  if plan.expected_refusal() is some((stray, listed_by)) {
    return [must_name_boards(Str(stray), Str(listed_by))]
  }

  contradictions = plan.contradictions(asked)
  if not contradictions.is_empty() {
    return contradictions.map(((number, change)) => both_ways("FW-{number}", Str(change)))
  }

  if asked.is_empty() {
    plan.in_circles(marks).map(number => circle_at("FW-{number}"))
  } else {
    []
  }
}

fn expect_as_modeled(plan: Plan, asked: [Number] = [], marks: Marks = no_marks) {
  Peers.records = plan.records(marks)
  with_lab(() => {
    run = ask_why(asked)
    expect Peers.asked.sorted() == plan.expected_calls(asked)

    refusals = modeled_refusals(plan, asked, marks)
    if not refusals.is_empty() {
      expect refusals.has(run)
      return
    }

    (output, warnings) = if asked.is_empty() {
      (plan.expected_notes(marks), plan.expected_warnings())
    } else {
      (plan.expected_accounts(asked), plan.stray_warnings())
    }

    expect run.exit_code == 0
    expect run.stdout == output
    expect run.stderr.lines().map(line => copy line).sorted() == warnings
  })
}

test "the calls, notes and warnings for generated records are the model's" (plan: Plan) {
  expect_as_modeled(plan)
}

test "the notes refuse or warn of a stray as the model does" (plan: Plan, ported_on: Line) {
  expect_as_modeled(plan.with_stray(ported_on))
}

test "the notes judge tickets that require much of one change as the model does" (
  plan: Plan,
  fork: u8,
) {
  expect_as_modeled(plan.about_one_change().forked_at(fork))
}

test "the notes group duplicates as the model does" (plan: Plan, marks: Marks) {
  expect_as_modeled(plan, marks: marks)
}

test "the notes group duplicates as the model does if many tickets are listed" (
  plan: Plan,
  marks: Marks,
) {
  expect_as_modeled(plan.with_many_listed(), marks: marks)
}

test "--why fetches and prints just what the model says" (plan: Plan, asked: [Number; 4]) {
  expect_as_modeled(plan, asked)
}

test "--why agrees with the model if much happens to one change" (plan: Plan) {
  expect_as_modeled(plan.about_one_change(), [8, 9, 10, 11])
}

test "--why agrees with the model if much happens to one change, and the last of it in one line" (
  plan: Plan,
  fork: u8,
  asked: Number,
) {
  expect_as_modeled(plan.about_one_change().forked_at(fork), [asked])
}

test "--why agrees with the model if there's a stray" (plan: Plan, ported_on: Line, asked: Number) {
  expect_as_modeled(plan.with_stray(ported_on), [asked])
}

test "duplicate marks make no difference to --why" (plan: Plan, asked: [Number; 4], marks: Marks) {
  expect_as_modeled(plan, asked, marks)
}

// ## Broken records

fn expect_cut_short_record_to_stop_it(plan: Plan, asked: [Number], pick: u8) {
  paths = plan.expected_calls(asked)
  Peers.records = plan.records()
  Peers.records[paths[Int(pick) % paths.size]] = `{"id": `
  with_lab(() => expect_unreadable(ask_why(asked)))
}

test "there are no notes if any record that they need is cut short" (plan: Plan, pick: u8) {
  expect_cut_short_record_to_stop_it(plan, [], pick)
}

test "there are no accounts if any record that they need is cut short" (plan: Plan, pick: u8) {
  expect_cut_short_record_to_stop_it(plan, [8, 11], pick)
}

// This doesn't use the model.
test "other boards' requirements change nothing, even if every record that just they lead to is broken" (
  plan: Plan,
  asked: Number?,
) {
  why = if asked is some(number) { "--why FW-{number}" } else { "" }
  with_lab(() => {
    Peers.records = plan.without_z2_requirements().records()
    without = run_command("--board Z1 {why} old new")

    Peers.records = plan.records()
    Peers.broken = Peers.records.keys().filter(path => not Peers.asked.has(path))
    expect run_command("--board Z1 {why} old new") == without
  })
}

// ## Accounts against the notes

// What an account should say of the ticket that the notes name with this text.
fn listing_in(notes: Str, text: Str) -> Text {
  sections = notes.split_text("\n\n").list()[1..].map(section => copy section)
  at = sections.find_where(section => section.contains(text)) else return "not listed"
  ["gained", "lost", "received only in part"][at]
}

// How many of the required changes an account says that this build has.
fn count_in(account: Str, tip: Str, required: Int) -> Int {
  if account.contains("  Build {tip}: fixed since") { return required }
  for met in 0..required {
    if account.contains("  Build {tip}: not fixed ({met} of {required} changes)") { return met }
  }

  panic("no count for the build {tip}")
}

test "a ticket's account gives the section that names it, whatever the marks" (
  plan: Plan,
  marks: Marks,
) {
  Peers.records = plan.with_many_listed().records(marks)
  with_lab(() => {
    notes = ask_why([])
    if notes.stderr.ends_with("a duplicate of itself\n") { return }

    for number in 8..=11 {
      expect listings("--board Z1 --why FW-{number} old new")
        == [listing_in(notes.stdout, "FW-{number}")]
    }
  })
}

// This doesn't use the model. The two runs fetch different tickets, and so different changes.
test "an account's listing and counts are those that the notes print" (plan: Plan, asked: Number) {
  Peers.records = plan.records()
  with_lab(() => {
    (notes, why) = (ask_why([]), ask_why([asked]))

    // Only a ticket's own contradiction stops its account.
    if notes.stderr.ends_with("both in effect and undone\n") {
      if notes.stderr.contains("FW-{asked} ") { expect why == notes }
      return
    }

    expect why.exit_code == notes.exit_code
    if notes.exit_code != 0 { return }

    listing = listing_in(notes.stdout, "FW-{asked}:")
    if listing == "not listed" {
      expect why.stdout.contains("  In the notes: not listed")
      return
    }

    expect why.stdout.contains("  In the notes: {listing}\n")

    required = why.stdout.count("    needs ") / 2
    (before, after) = (count_in(why.stdout, "old", required), count_in(why.stdout, "new", required))
    counts = if (after - before).abs() == required {
      ""
    } else {
      " ({after} of {required} changes, was {before})"
    }

    expect notes.stdout.lines().filter(line => line.starts_with("  FW-{asked}:"))
      == ["  FW-{asked}: About FW-{asked}{counts}"]
  })
}
