// Turns a generated story into the two servers' records, and says from the model what the command
// should fetch and print for a move from the build "old" to the build "new".
import json
import ./compare { Outcome, Progress }
import ./model { Limit, Line, Step, id_of }
import ./records { Build, BuildId, Change, ChangeId, Requirement, Ticket, TicketId }

// The tickets are FW-8 to FW-11, so that their order isn't that of their texts.
const first_number = 8
pub type Number = Int where 8 <= it <= 11

// With `skips_z1`, a build that ends here is made for Q7 in place of Z1, unless it ends a line.
data Commit { step: Step, names: [Number?; 2], ends_build: Bool, skips_z1: Bool }
const max_commits = 10
type Commits = List<Commit> where it.size <= max_commits

// `pick` chooses a place in the story, or the one after its end for a change that isn't written
// yet.
data Need { pick: u8, limit: Limit }
type Needs = List<Need> where it.size <= 4

pub data Plan { commits: Commits, tickets: [Needs; 4] }

// What each ticket is marked as a duplicate of. The server has no FW-12.
type Mark = Int where 8 <= it <= 12
pub type Marks = [Mark?; 4]
pub const no_marks: Marks = [none; 4]

fn Plan.story(self) -> List<Step> { @commits.map(commit => commit.step) }

fn Plan.places(self) -> List<Int> { List.filled_by(@commits.size, at => at) }

fn Plan.place_of(self, need: Need) -> Int { Int(need.pick) % (@commits.size + 1) }

fn Plan.named_by(self, at: Int) -> List<Number> { @commits[at].names.filter_map(name => name) }

// A Plan seldom has a stray. This one ends with a change for Z2, its port to Z1 on the given line,
// and a stray undo of it.
pub fn Plan.with_stray(self, ported_on: Line) -> Plan {
  ending = [
    Step { line: :third, kind: :original, limit: :only_z2 },
    Step { line: ported_on, kind: :copy_of(1), limit: :only_z1 },
    Step { line: :new_line, kind: :undoes(2), limit: :unlimited },
  ].map(step => Commit { step, names: [first_number, none], ends_build: false, skips_z1: false })
  Plan { commits: @commits.first_items(max_commits - ending.size) + ending, tickets: @tickets }
}

// A Plan seldom has much happen to one change. In this one, all comes from the first, and both
// lines have it all.
pub fn Plan.about_one_change(self) -> Plan {
  var commits = @commits
  for at, edit commit in commits {
    commit.step.line = :both
    commit.step.kind = match commit.step.kind {
      _ if at == 0 => :original
      :original => :undoes(1)
      :copy_of(distance) => :copy_of(min(distance, at))
      :undoes(distance) => :undoes(min(distance, at))
    }
  }

  Plan { commits, tickets: @tickets }
}

// Moves the steps from the one that `pick` chooses on to the new line.
pub fn Plan.forked_at(self, pick: u8) -> Plan {
  var commits = @commits
  for at, edit commit in commits {
    if at >= Int(pick) % @commits.size { commit.step.line = :new_line }
  }

  Plan { commits, tickets: @tickets }
}

// A Plan seldom lists several tickets. This one has just a change of the old line and one of the
// new, which name every ticket.
pub fn Plan.with_many_listed(self) -> Plan {
  step = Step { line: :old_line, kind: :original, limit: :unlimited }
  going = Commit { step, names: [8, 9], ends_build: false, skips_z1: false }
  coming = Commit { ..going, step: Step { ..step, line: :new_line }, names: [10, 11] }
  Plan { commits: [going, coming], tickets: @tickets }
}

pub fn Plan.without_z2_requirements(self) -> Plan {
  var tickets = @tickets
  for edit needs in tickets { needs.retain(need => need.limit != :only_z2) }
  Plan { commits: @commits, tickets }
}

// ## The records

// Each record is under its path, such as "builds/old".
pub fn Plan.records(self, marks: Marks = no_marks) -> Map<Text, Text> {
  var bodies = Map<Text, Text>()
  for build in @builds() { bodies["builds/{Str(build.id)}"] = json.encode(build) }
  for at in @places() { bodies["changes/c{at}"] = json.encode(@change(at)) }
  for index, needs in @tickets {
    id = "FW-{first_number + index}"
    requires =
      needs.map(need => Requirement { change: id_of(@place_of(need)), boards: need.limit.boards() })
    duplicate_of = marks[index].map(number => TicketId("FW-{number}"))
    bodies["tickets/{id}"] =
      json.encode(Ticket { id: TicketId(id), title: "About {id}", requires, duplicate_of })
  }

  bodies
}

// The lines fork at the first step that they don't share, and both list any shared step after that.
// The third line goes on from the new build.
fn Plan.builds(self) -> List<Build> {
  story = @story()
  fork = story.find_where(step => step.line != :both) else story.size
  later = @places().filter(at => at >= fork)
  @builds_up_to("fork", none, @places()[..fork])
    + @builds_up_to("old", "fork", later.filter(at => story[at].line is :old_line | :both))
    + @builds_up_to("new", "fork", later.filter(at => story[at].line is :new_line | :both))
    + @builds_up_to("third", "new", later.filter(at => story[at].line == :third))
}

// Shares out these changes among builds, of which the last is `tip`.
fn Plan.builds_up_to(self, tip: Str, base: BuildId?, places: [Int]) -> List<Build> {
  var builds = List<Build>(), changes = List<Change>(), predecessor = base
  for index, at in places {
    changes.push(@change(at))
    line = @commits[at].step.line
    next = places.get(index + 1)
    if next is some(other) and @commits[other].step.line == line and not @commits[at].ends_build {
      continue
    }

    id = BuildId(if next is none { "{tip}" } else { "{tip}.{at}" })
    var boards = model.boards_of(line)
    if next is not none and @commits[at].skips_z1 { boards[0] = "Q7" }
    builds.push(Build { id, predecessor: some(predecessor), boards, changes })

    changes = []
    predecessor = id
  }

  if not builds.is_empty() { return builds }
  [Build { id: BuildId(tip), predecessor: some(base), boards: ["Z1"], changes: [] }]
}

fn Plan.change(self, at: Int) -> Change {
  tickets = @named_by(at).map(number => TicketId("FW-{number}"))
  Change { ..model.change_at(@story(), at), tickets }
}

// ## What the command should do

fn Plan.in_histories(self) -> List<Int> { @places().filter(at => @commits[at].step.line != :third) }

fn Plan.with_sources(self, places: [Int]) -> List<Int> {
  if places.is_empty() { return [] }
  places + @with_sources(places.filter_map(at => model.source(@story(), at)))
}

fn Plan.found_tickets(self) -> List<Number> {
  Set.of(@with_sources(@in_histories()).flat_map(at => @named_by(at))).into_list().sorted()
}

fn Plan.needs_on_z1(self, number: Number) -> List<Need> {
  @tickets[number - first_number].filter(need => need.limit != :only_z2)
}

fn Plan.required_on_z1(self, number: Number) -> List<Int> {
  model.required_of(@story(), @needs_on_z1(number).map(need => @place_of(need)))
}

// Here and below, `asked` is the tickets that --why asks about. With none, the run is for the
// notes.
fn Plan.fetched_tickets(self, asked: [Number]) -> List<Number> {
  if asked.is_empty() { @found_tickets() } else { asked }
}

// The paths that it should ask for, sorted.
pub fn Plan.expected_calls(self, asked: [Number]) -> List<Text> {
  fetched = @fetched_tickets(asked)
  needs = fetched.flat_map(number => @needs_on_z1(number))
  wanted = @with_sources(@in_histories() + needs.map(need => @place_of(need)))
  paths = @builds()
      .map(build => "builds/{Str(build.id)}")
      .filter(path => not path.contains("third"))
    + wanted.filter(at => not @in_histories().has(at)).map(at => "changes/c{at}")
    + fetched.map(number => "tickets/FW-{number}")
  Set.of(paths).into_list().sorted()
}

// The stray that it should refuse, if there's one, and its build.
pub fn Plan.expected_refusal(self) -> (ChangeId, BuildId)? {
  stray = id_of(try model.refused_undo(@story()))
  builds = @builds()
  (stray, (try builds.first_where(build => build.changes.any(change => change.id == stray))).id)
}

// The tickets that would be listed but require a change both ways, each with such a change.
pub fn Plan.contradictions(self, asked: [Number]) -> List<(Number, ChangeId)> {
  fetched = @fetched_tickets(asked)
  fetched.filter(number => not @listing(number).starts_with("not listed")).flat_map(number => {
    model.required_both_ways(@story(), @required_on_z1(number)).map(at => (number, id_of(at)))
  })
}

// The tickets that this one repeats, nearest first. Four steps are enough to go round any circle.
fn Plan.repeated_by(self, marks: Marks, number: Mark, steps: Int = 4) -> List<Mark> {
  if steps == 0 or not @found_tickets().any(found => found == number) { return [] }
  next = marks[number - first_number] else return []
  [next] + @repeated_by(marks, next, steps - 1)
}

fn Plan.is_main_of(self, marks: Marks, main: Number, duplicate: Number) -> Bool {
  @repeated_by(marks, duplicate).last() is some(last) and last == main
}

pub fn Plan.in_circles(self, marks: Marks) -> List<Number> {
  @found_tickets().filter(number => @repeated_by(marks, number).has(number))
}

pub fn Plan.expected_notes(self, marks: Marks) -> Text {
  "Release notes for Z1, from build old to build new\n"
    + "\nFixes you gain\n{@section(marks, :gained)}"
    + "\nFixes you lose\n{@section(marks, :lost)}"
    + "\nFixes you receive only in part\n{@section(marks, :partial)}"
}

fn Plan.section(self, marks: Marks, outcome: Outcome) -> Text {
  listed = @found_tickets()
    .filter(number => model.expected_outcome(@story(), @required_on_z1(number)) == outcome)

  var text = ""
  for number in listed {
    if listed.any(main => @is_main_of(marks, main, number)) { continue }

    others = listed.filter(other => @is_main_of(marks, number, other)).map(other => "FW-{other}")
    also = if others.is_empty() { "" } else { " (also {others.join(", ")})" }
    parts = @required_on_z1(number)
    Progress { required, before, after } = model.expected_progress(@story(), parts)
    is_all_or_nothing = (before, after) == (0, required) or (before, after) == (required, 0)
    counts = if is_all_or_nothing { "" } else { " ({after} of {required} changes, was {before})" }
    text.add("  FW-{number}: About FW-{number}{counts}{also}\n")
  }

  if text.is_empty() { "  None.\n" } else { text }
}

// The lines of standard error, sorted.
pub fn Plan.expected_warnings(self) -> List<Text> {
  story = @story()
  explained = @found_tickets()
    .map(number => @required_on_z1(number))
    .flat_map(parts => {
      parts.filter(at => model.is_news(story, at) or model.only_whole_in(story, parts) is not none)
    })
    .map(at => model.original_of(story, at))
  unexplained = @places()
    .filter(
      at => model.source(story, at) is none and model.is_news(story, at) and not explained.has(at)
    )
    .map(at => "build-notes: warning: change c{at} differs, but no ticket accounts for it")
  (unexplained + @stray_warnings()).sorted()
}

// Only the new line has any strays.
pub fn Plan.stray_warnings(self) -> List<Text> {
  @places()
    .filter(at => model.is_stray(@story(), at))
    .map(at => "build-notes: warning: change c{at} inherits none of its build's boards")
}

// ## What it should print with --why

pub fn Plan.expected_accounts(self, asked: [Number]) -> Text {
  var text = "Tickets for Z1, from build old to build new\n"
  for at, number in asked {
    if asked[..at].has(number) { continue }

    text.add("\nFW-{number}: About FW-{number}\n  In the notes: {@listing(number)}\n")
    parts = model.parts_of(@story(), @required_on_z1(number))
    for (tip, line) in [("old", Line.old_line), ("new", Line.new_line)] {
      history = @history(BuildId(tip))
      text.add("  Build {tip}: {@verdict(history, line, parts)}\n")
      for part in parts { text.add("    needs {@need(history, line, part)}\n") }
    }
  }

  text
}

fn Plan.listing(self, number: Number) -> Text {
  if not @found_tickets().has(number) { return "not listed, as neither history names it" }
  match model.expected_outcome(@story(), @required_on_z1(number)) {
    some(:gained) => "gained"
    some(:lost) => "lost"
    some(:partial) => "received only in part"
    none => "not listed"
  }
}

// A build and its predecessors, newest first.
fn Plan.history(self, tip: BuildId) -> List<Build> {
  builds = @builds()
  build = builds.first_where(other => other.id == tip) else panic("no such build")
  some(some(predecessor)) = build.predecessor else return [build]
  [build] + @history(predecessor)
}

fn lists(build: Build, at: Int) -> Bool { build.changes.any(change => change.id == id_of(at)) }

fn Plan.has_fix(self, build: Build, line: Line, parts: [Int]) -> Bool {
  history = @history(build.id)
  last = @places().last_where(at => history.any(other => lists(other, at))) else -1
  model.has_fix(model.as_of(@story(), last + 1), line, parts)
}

fn Plan.verdict(self, history: [Build], line: Line, parts: [Int]) -> Text {
  if parts.is_empty() { return "nothing required" }

  for_z1 = history.filter(build => build.boards.has("Z1"))
  run = for_z1.find_where(build => not @has_fix(build, line, parts)) else for_z1.size
  if run > 0 { return "fixed since build {Str(for_z1[run - 1].id)}" }
  if model.is_unaffected(@story(), line, parts) { return "not affected" }

  met = parts.count(at => model.is_in_effect(@story(), line, at))
  not_fixed = "not fixed ({met} of {parts.size} changes)"
  last = for_z1.first_where(build => @has_fix(build, line, parts)) else return not_fixed
  "{not_fixed}, last fixed in build {Str(last.id)}"
}

fn Plan.need(self, history: [Build], line: Line, part: Int) -> Text {
  original = model.original_of(@story(), part)
  undone = if model.takes_out(@story(), part) { " undone" } else { "" }
  (state, cause) = model.expected_state(@story(), line, original)
  at = cause else return "c{original}{undone}: {state}"
  build = history.first_where(other => lists(other, at)) else panic("no build lists the cause")
  "c{original}{undone}: {state} c{at} in build {Str(build.id)}"
}
