// Generates tangled histories, and compares the notes for the board Z1 with those of a slow model.
// The model knows a change by its place in the story, and calls none of the program's rules.
import ./compare { Contradiction, Entry, Move, Outcome, Progress }
import ./lineage
import ./records { Boards, Build, Change, ChangeId, Ticket, TicketId }
import ./samples

// `both` is the history that the two builds share, and `third` is a line that neither is on.
pub type Line = both | old_line | new_line | third
pub type Limit = unlimited | only_z1 | only_z2

// How far back in the story a change's source is. One that reaches too far is an original.
pub type Distance = Int where 1 <= it <= 4
pub type Kind = original | copy_of(Distance) | undoes(Distance)

pub data Step { line: Line, kind: Kind, limit: Limit }
type Story = List<Step> where it.size <= 12

// ## The model

// A place past the story's end is an original that hasn't been written yet.
pub fn source(story: [Step], at: Int) -> Int? {
  step = try story.get(at)
  match step.kind {
    :copy_of(distance) | :undoes(distance) if distance <= at => at - distance
    else => none
  }
}

pub fn original_of(story: [Step], at: Int) -> Int {
  original_of(story, source(story, at) else return at)
}

// The undos on the way from a change's original to the change itself.
fn undos_behind(story: [Step], at: Int) -> List<Int> {
  var undos = undos_behind(story, source(story, at) else return [])
  if story[at].kind is :undoes(_) { undos.push(at) }
  undos
}

pub fn takes_out(story: [Step], at: Int) -> Bool { undos_behind(story, at).size % 2 == 1 }

// The undo that a change is, copies or reverses.
fn undo_of(story: [Step], at: Int) -> Int? {
  undos_behind(story, at).reversed().get(if takes_out(story, at) { 0 } else { 1 })
}

// What a ticket requires if it lists these changes. An undo isn't required beside a redo of it.
pub fn required_of(story: [Step], listed: [Int]) -> List<Int> {
  redos = listed.filter(at => not takes_out(story, at))
  listed.filter(at => {
    not takes_out(story, at) or redos.all(redo => undo_of(story, redo) != undo_of(story, at))
  })
}

// The originals that are required both in effect and undone.
pub fn required_both_ways(story: [Step], required: [Int]) -> List<Int> {
  undone = required.filter(at => takes_out(story, at)).map(at => original_of(story, at))
  required
    .filter(at => not takes_out(story, at))
    .map(at => original_of(story, at))
    .filter(original => undone.has(original))
}

fn inherited_limit(story: [Step], at: Int) -> Limit {
  if story[at].limit != :unlimited { return story[at].limit }
  inherited_limit(story, source(story, at) else return :unlimited)
}

// A copy, an undo or a redo that names no boards, and inherits neither Z1 nor any of its build's.
pub fn is_stray(story: [Step], at: Int) -> Bool {
  source(story, at) is not none
    and story[at].limit == :unlimited
    and inherited_limit(story, at) == :only_z2
    and not boards_of(story[at].line).has("Z2")
}

// Whether a change and all that it comes from, back to the nearest port, are for this board.
fn traces_to(story: [Step], at: Int, board: Limit) -> Bool {
  step = story[at]
  if step.limit != :unlimited and step.limit != board { return false }
  if step.limit == board and step.kind is :copy_of(_) { return true }
  traces_to(story, source(story, at) else return true, board)
}

data Replay { was_made: Bool, standing: List<Int> }

// Returns what a line has done to this original on Z1.
fn replay(story: [Step], line: Line, original: Int) -> Replay {
  var was_made = false, standing = List<Int>()
  for at, step in story {
    if step.line != line and step.line != :both { continue }
    if original_of(story, at) != original or inherited_limit(story, at) == :only_z2 { continue }

    undo = undo_of(story, at)
    if undo is some(id) and takes_out(story, at) {
      standing.push(id)
    } else if standing.all(id => id != undo) and traces_to(story, at, :only_z1) {
      was_made = true
      standing.clear()
    } else {
      standing.retain(id => id != undo)
    }
  }

  Replay { was_made, standing }
}

// Whether the change at `wanted`, which may be an undo, is in effect at the end of a line.
pub fn is_in_effect(story: [Step], line: Line, wanted: Int) -> Bool {
  Replay { was_made, standing } = replay(story, line, original_of(story, wanted))
  is_withdrawn = not standing.is_empty()
  if takes_out(story, wanted) { is_withdrawn } else { was_made and not is_withdrawn }
}

// Returns the first stray undo of a change that Z1 has had. Only the new line's builds lack Z2.
pub fn refused_undo(story: [Step]) -> Int? {
  for at in 0..story.size {
    if is_stray(story, at)
        and takes_out(story, at)
        and replay(story[..at], :new_line, original_of(story, at)).was_made {
      return at
    }
  }

  none
}

fn differs(story: [Step], at: Int) -> Bool {
  is_in_effect(story, :old_line, at) != is_in_effect(story, :new_line, at)
}

pub fn is_news(story: [Step], at: Int) -> Bool {
  differs(story, at) and differs(story, original_of(story, at))
}

// If a ticket requires both undos and other changes, returns the one line in which it's whole.
pub fn only_whole_in(story: [Step], required: [Int]) -> Line? {
  undone = required.filter(at => takes_out(story, at)).map(at => original_of(story, at))
  others = required.filter(at => not takes_out(story, at))
  if undone.is_empty() or others.is_empty() { return none }

  whole = [Line.old_line, Line.new_line].filter(line => {
    others.all(at => is_in_effect(story, line, at))
      and not undone.any(at => is_in_effect(story, line, at))
  })

  if whole.size == 1 { whole[0] } else { none }
}

pub fn expected_outcome(story: [Step], required: [Int]) -> Outcome? {
  if only_whole_in(story, required) is some(line) {
    return if line == :new_line { :gained } else { :lost }
  }

  news = required.filter(at => is_news(story, at))
  if news.is_empty() { return none }
  if required.all(at => is_in_effect(story, :new_line, at)) { return :gained }
  if news.any(at => is_in_effect(story, :new_line, at)) { :partial } else { :lost }
}

// Changes that do the same to one original count as one.
pub fn parts_of(story: [Step], required: [Int]) -> List<Int> {
  Map.of(required, at => ((original_of(story, at), takes_out(story, at)), at)).values()
}

pub fn expected_progress(story: [Step], required: [Int]) -> Progress {
  parts = parts_of(story, required)
  whole = only_whole_in(story, required)
  Progress {
    required: parts.size,
    before: parts.count(at => whole == :old_line or is_in_effect(story, :old_line, at)),
    after: parts.count(at => whole == :new_line or is_in_effect(story, :new_line, at)),
  }
}

// ## The model of an account

// The story as it was for a build whose history has none of the steps from `end` on.
pub fn as_of(story: [Step], end: Int) -> List<Step> {
  List.filled_by(story.size, at => if at < end {
    story[at]
  } else {
    Step { ..story[at], line: :third }
  })
}

pub fn has_fix(story: [Step], line: Line, required: [Int]) -> Bool {
  others = required.filter(at => not takes_out(story, at))
  if others.is_empty() { return required.all(at => is_in_effect(story, line, at)) }

  undone = required.filter(at => takes_out(story, at)).map(at => original_of(story, at))
  others.all(at => is_in_effect(story, line, at))
    and not undone.any(at => is_in_effect(story, line, at))
}

pub fn is_unaffected(story: [Step], line: Line, required: [Int]) -> Bool {
  required.all(at => {
    takes_out(story, at)
      and not is_in_effect(story, line, at)
      and not is_in_effect(story, line, original_of(story, at))
  })
}

// Returns the words for an original's state, and the place of its cause if it has one.
pub fn expected_state(story: [Step], line: Line, original: Int) -> (Text, Int?) {
  listed = List.filled_by(story.size, at => at).filter(at => {
    (story[at].line == line or story[at].line == :both) and original_of(story, at) == original
  })

  if is_in_effect(story, line, original) {
    return (
      "in effect by",
      listed.last_where(at => not is_in_effect(as_of(story, at), line, original)),
    )
  }

  if listed.first_where(at => still_stands(story, line, at)) is some(undo) {
    return ("withdrawn by", undo)
  }

  copies = listed.filter(at => undos_behind(story, at).is_empty())
  if not copies.is_empty() and copies.all(at => inherited_limit(story, at) == :only_z2) {
    return ("for other boards as", copies[0])
  }

  (if original >= story.size { "unknown to the build server" } else { "absent" }, none)
}

// Whether this is an undo for Z1 that has stood ever since it was made.
fn still_stands(story: [Step], line: Line, at: Int) -> Bool {
  if not takes_out(story, at) or inherited_limit(story, at) == :only_z2 { return false }
  for end in at + 1..=story.size {
    standing = replay(as_of(story, end), line, original_of(story, at)).standing
    if not standing.any(undo => undo == undo_of(story, at)) { return false }
  }

  true
}

// ## The same story as records

pub fn boards_of(line: Line) -> Boards {
  if line == :new_line { ["Z1"] } else { ["Z1", "Z2"] }
}

pub fn id_of(at: Int) -> ChangeId { ChangeId("c{at}") }

pub fn Limit.boards(self) -> Boards? {
  match self {
    :unlimited => none
    :only_z1 => ["Z1"]
    :only_z2 => ["Z2"]
  }
}

pub fn change_at(story: [Step], at: Int) -> Change {
  boards = story[at].limit.boards()
  from = source(story, at) else return samples.made(id_of(at), boards)
  if story[at].kind is :undoes(_) { return samples.undid(id_of(at), id_of(from), boards) }
  samples.copied(id_of(at), id_of(from), boards)
}

fn history(story: [Step], line: Line) -> List<Build> {
  places = List
    .filled_by(story.size, at => at)
    .filter(at => story[at].line == line or story[at].line == :both)
  var builds = samples.history_of(places.map(at => change_at(story, at)))
  for index, at in places { builds[index].boards = boards_of(story[at].line) }
  builds
}

// Returns none if the move is refused, which has to be just when the model says.
fn move_in(story: [Step], from: Line = :old_line, to: Line = :new_line) -> Move? {
  effects =
    lineage.effects_of(samples.by_id(List.filled_by(story.size, at => change_at(story, at))))
  move = Move("Z1", history(story, from), history(story, to), effects) catch e {
    expect refused_undo(story).map(at => id_of(at)) == e.change
    return none
  }

  expect refused_undo(story) is none
  move
}

fn outcome(move: Move, required: [Int]) -> Outcome? {
  compare.outcome_of(move, samples.ticket("FW-1", required.map(at => id_of(at))))
}

// What each ticket would require, if there were one for each change and each pair of changes.
fn possible_tickets(story: [Step]) -> List<[Int; 2]> {
  var tickets = List<[Int; 2]>()
  for first in 0..story.size {
    for second in first..story.size { tickets.push([first, second]) }
  }

  tickets
}

// ## Tests

fn expect_agreement(story: [Step]) {
  move = move_in(story) else return
  var tickets = Map<TicketId, Ticket>(), expected = List<Entry>()
  for number, listed in possible_tickets(story) {
    id = TicketId("FW-{number}")
    ticket = samples.ticket(id, listed.map(at => id_of(at)))
    required = required_of(story, listed)
    section = expected_outcome(story, required) else {
      tickets[id] = ticket
      continue
    }

    progress = expected_progress(story, required)
    if required_both_ways(story, required).is_empty() {
      tickets[id] = ticket
      expected.push(Entry { id, title: "About FW-{number}", outcome: section, progress })
    } else {
      expect outcome(move, listed) == section and move.progress(ticket) == progress
      expect move.entries(Map.of_pairs([(id, ticket)])) fails Contradiction { .. }
    }
  }

  expect move.entries(tickets) == expected
}

test "the notes agree with the model" (story: Story) { expect_agreement(story) }

// Returns each story that has these kinds of step, on any of these lines and for any boards.
fn every_story(kinds: [Kind], lines: [Line]) -> List<List<Step>> {
  var stories: List<List<Step>> = [[]]
  for kind in kinds {
    steps = lines.flat_map(line => Limit.all.map(limit => Step { line, kind, limit }))
    stories = stories.flat_map(story => steps.map(step => story + [step]))
  }

  stories
}

test "the notes agree with the model on a change that's undone and redone, for any lines and boards" {
  for story in every_story([:original, :undoes(1), :undoes(1)], Line.all) {
    expect_agreement(story)
  }
}

test "the notes agree with the model on a first try that's replaced, for any lines and boards" {
  for story in every_story([:original, :undoes(1), :original], Line.all) { expect_agreement(story) }
}

// Generated stories seldom have a chain this long.
test "the notes agree with the model on a port's undo, a copy of that, a redo and a second undo" {
  kinds: [Kind; 6] = [:original, :copy_of(1), :undoes(2), :copy_of(1), :undoes(2), :undoes(1)]
  for story in every_story(kinds[..each(4, 5, 6)], [each(Line.old_line, Line.new_line)]) {
    move = move_in(story) else continue
    expect outcome(move, [0]) == expected_outcome(story, [0])
  }
}

test "a fix that's gained is lost by going back" (story: Story) {
  (some(forward), some(back)) = (move_in(story), move_in(story, :new_line, :old_line)) else return
  for required in possible_tickets(story) {
    expect (outcome(forward, required) is none) == (outcome(back, required) is none)
    if outcome(forward, required) == :gained { expect outcome(back, required) == :lost }
  }
}

test "a change that's made, copied and undone might as well be on another line" (
  story: Story,
  limit: Limit,
) {
  detour = [
    Step { line: :new_line, kind: :original, limit },
    Step { line: :new_line, kind: :copy_of(1), limit: :unlimited },
    Step { line: :new_line, kind: :undoes(2), limit: :unlimited },
  ]
  with_detour = move_in(story + detour) else return
  without = move_in(story + detour.map(step => Step { ..step, line: :third }))
    else panic("only refused without the detour")
  for other in 0..=story.size {
    expect outcome(with_detour, [story.size, other]) == outcome(without, [story.size, other])
  }

  expect outcome(with_detour, [story.size]) is none
}

// ## Laws that don't use the model's idea of what's in effect

// Later changes of the new line, which all come from its first.
data Sequel { is_undo: Bool, distance: Distance, limit: Limit }
type Sequels = List<Sequel> where it.size <= 5

fn new_step(kind: Kind, limit: Limit) -> Step { Step { line: :new_line, kind, limit } }

// Each story in which a change is made, undone and redone, for any boards, and then has these
// sequels. A Story seldom has so much happen to one change.
fn after_a_redo(sequels: [Sequel]) -> List<List<Step>> {
  var rest = List<Step>()
  for at, sequel in sequels {
    distance = min(sequel.distance, 3 + at)
    rest.push(
      new_step(if sequel.is_undo { :undoes(distance) } else { :copy_of(distance) }, sequel.limit)
    )
  }

  every_story([:original, :undoes(1), :undoes(1)], [:new_line]).map(start => start + rest)
}

fn is_first_announced(story: [Step]) -> Bool {
  move_in(story) is some(move) and outcome(move, [0]) == :gained
}

// How far back the next step could find the original, a copy of it or a redo.
fn distances_to_fix(story: [Step]) -> List<Distance> {
  distances: [Distance; 4] = [1, 2, 3, 4]
  distances.filter(back => back <= story.size and not takes_out(story, story.size - back))
}

test "a withdrawn fix comes back with a new port of whatever brought it" (sequels: Sequels) {
  for story in after_a_redo(sequels) {
    for to_source in distances_to_fix(story) {
      ported = story + [new_step(:copy_of(to_source), :only_z1)]
      if not is_first_announced(ported) { continue }

      for to_target in distances_to_fix(ported) {
        undone = ported + [new_step(:undoes(to_target), :only_z1)]
        expect not is_first_announced(undone)
        expect is_first_announced(undone + [new_step(:copy_of(2), :only_z1)])
      }
    }
  }
}

test "an undo that's made and then undone changes nothing" (sequels: Sequels, limit: Limit) {
  for story in after_a_redo(sequels) {
    for to_target in distances_to_fix(story) {
      detour = [new_step(:undoes(to_target), limit), new_step(:undoes(1), :unlimited)]
      if move_in(story + detour) is none { continue }
      expect is_first_announced(story + detour) == is_first_announced(story)
    }
  }
}

fn expect_other_boards_dont_matter(story: [Step]) {
  var for_z1 = copy story
  for at, edit step in for_z1 {
    if inherited_limit(story, at) == :only_z2 { step.line = :third }
  }

  with_them = move_in(story) else return
  without = move_in(for_z1) else panic("refused with no stray")
  for required in possible_tickets(story) {
    expect outcome(with_them, required) == outcome(without, required)
  }
}

test "changes for other boards might as well be on another line" (story: Story) {
  expect_other_boards_dont_matter(story)
}

test "changes for other boards that follow a redo might as well be on another line" (
  sequels: Sequels,
) {
  for story in after_a_redo(sequels) { expect_other_boards_dont_matter(story) }
}
