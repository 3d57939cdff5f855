// Decides which tickets the customer gains, loses or receives only in part.
import ./firmware { Firmware }
import ./lineage { Effects, is_undo, original_of }
import ./records { Board, Build, ChangeId, Requirement, Ticket, TicketId }
import ./requirements {
  Fix, Goal, is_contradictory, is_fixed, is_met, is_required, needs_more_than_undos,
  requires_both_ways,
}
import ./timeline { events_of, is_clear, status_in }

// A customer's move from one build to another.
pub type Move {
  pub readonly board: Board,
  pub readonly effects: Effects,
  pub readonly before: Firmware,
  pub readonly after: Firmware,
}

pub type Outcome = gained | lost | partial

// How many changes a ticket requires on this board, and how many of those each build has.
pub data Progress { required: Int, before: Int, after: Int }

pub data Entry { id: TicketId, title: Text, outcome: Outcome, progress: Progress }

// A ticket that requires an original change both in effect and undone.
pub data Contradiction { ticket: TicketId, change: ChangeId }

pub Contradiction is Shown {
  fn text(self) -> LogLine {
    "ticket {Str(@ticket)} requires change {Str(@change)} both in effect and undone"
  }
}

// `before` and `after` are the two builds' histories, and `effects` has all their changes.
pub fn Move.new(board: Board, before: [Build], after: [Build], take effects: Effects) -> Move {
  claim succeeds
    == (is_clear(events_of(board, before, effects)) and is_clear(events_of(board, after, effects)))

  // The claims on `entries` are about these two histories, as this board sees them.
  claim if succeeds { result.board == board and identical(result.effects, effects) }
  claim if succeeds { result.before.events == events_of(board, before, effects) }
  claim if succeeds { result.after.events == events_of(board, after, effects) }

  Move {
    board,
    before: Firmware(board, before, effects),
    after: Firmware(board, after, effects),
    effects,
  }
}

// Returns an entry for each ticket that the move makes a difference to.
pub fn Move.entries(self, tickets: Map<TicketId, Ticket>) -> List<Entry> {
  // There are none if a ticket that would be listed contradicts itself.
  claim succeeds == every _, ticket in tickets { not is_refused(self, ticket) }

  // A listed ticket is announced as fixed just when the new build has all that it requires.
  claim if succeeds {
    every entry in result {
      tickets.get(entry.id) is some(ticket)
        and (entry.outcome == :gained) == is_fixed(@board, @effects, @after.events, ticket)
    }
  }

  // Nothing is listed for changes that are in effect in both builds, or in neither.
  claim if succeeds {
    every entry in result {
      tickets.get(entry.id) is some(ticket) and is_touched(self, ticket)
    }
  }

  // Each ticket appears once.
  claim if succeeds {
    every entry in result { result.count(other => other.id == entry.id) == 1 }
  }

  // No fix comes or goes without a word, unless it requires only undos, and one of the builds never
  // had one of the changes that they undo.
  claim if succeeds {
    every id, ticket in tickets {
      if must_be_told(self, ticket) {
        any entry in result { entry.id == id and entry.outcome != :partial }
      }
    }
  }

  // Nor does a part of one.
  claim if succeeds {
    every id, ticket in tickets {
      if has_more(self, @after, @before, ticket) or has_more(self, @before, @after, ticket) {
        any entry in result { entry.id == id }
      }
    }
  }

  claim if succeeds {
    every entry in result {
      tickets.get(entry.id) is some(ticket)
        and entry.title == ticket.title
        and is_right_outcome(self, ticket, entry.outcome)
    }
  }

  // The notes go by `outcome` and `progress` alone, as a ticket's account does.
  claim if succeeds {
    every entry in result {
      tickets.get(entry.id) is some(ticket)
        and @outcome(ticket) == entry.outcome
        and @progress(ticket) == entry.progress
    }
  }

  claim if succeeds {
    every id, ticket in tickets {
      @outcome(ticket) is none or any entry in result { entry.id == id }
    }
  }

  var entries = List<Entry>()
  for id, ticket in tickets {
    invariant every entry in entries {
      not _rest.has(entry.id)
        and tickets.get(entry.id) is some(listed)
        and @outcome(listed) == entry.outcome
        and @progress(listed) == entry.progress
        and listed.title == entry.title
    }

    invariant every done, listed in tickets {
      _rest.has(done) or @outcome(listed) is none or any entry in entries { entry.id == done }
    }

    invariant every done, listed in tickets { _rest.has(done) or not is_refused(self, listed) }

    outcome = @section_for(ticket) else continue
    entries.push(Entry { id, title: ticket.title, outcome, progress: @progress(ticket) })
  }

  entries
}

// Returns the original changes that the customer gains or loses, but that no entry accounts for.
pub fn Move.unexplained(self, tickets: Map<TicketId, Ticket>) -> List<ChangeId> {
  var explained = Set<ChangeId>()
  for _, ticket in tickets {
    fix = @fix(ticket)
    comes_or_goes = @comes_or_goes(fix)
    for goal in fix.goals {
      if comes_or_goes or @affects(goal) { explained.add(goal.original) }
    }
  }

  originals = Set.of(@before.originals() + @after.originals()).into_list()
  originals.filter(original => @differs(original) and not explained.has(original))
}

// Returns the section of the notes that lists this ticket, if any does. It fails if one would
// though the ticket requires a change both in effect and undone, as the records can't say which is
// meant.
pub fn Move.section_for(self, ticket: Ticket) -> Outcome? {
  claim succeeds == not is_refused(self, ticket)
  claim if succeeds { result == @outcome(ticket) }
  claim if fails Contradiction { ticket: id, change } {
    id == ticket.id and requires_both_ways(@board, @effects, ticket, change)
  }

  outcome = try @outcome(ticket)
  fix = @fix(ticket)
  proof requirements.contradictions_agree(@board, @effects, ticket, fix.goals)
  change = fix.required_both_ways() else return outcome
  fail Contradiction { ticket: ticket.id, change }
}

// This is private so that no other module can list a ticket without the check above.
fn Move.outcome(self, ticket: Ticket) -> Outcome? {
  claim if result is some(outcome) {
    (outcome == :gained) == is_fixed(@board, @effects, @after.events, ticket)
  }

  claim if result is not none { is_touched(self, ticket) }
  claim if must_be_told(self, ticket) { result is some(:gained | :lost) }
  claim if result is some(outcome) {
    is_right_outcome(self, ticket, outcome)
  } else {
    not has_more(self, @after, @before, ticket) and not has_more(self, @before, @after, ticket)
  }

  fix = @fix(ticket)
  proof requirements.goals_say_the_same(@board, @effects, ticket, fix.goals, @before.events)
  proof requirements.goals_say_the_same(@board, @effects, ticket, fix.goals, @after.events)
  if @comes_or_goes(fix) {
    return if has_fix(@after, fix) { :gained } else { :lost }
  }

  if not fix.goals.any(goal => @affects(goal)) { return none }
  if has_fix(@after, fix) { return :gained }
  if fix.goals.any(goal => @affects(goal) and has_part(@after, goal)) { :partial } else { :lost }
}

pub fn Move.progress(self, ticket: Ticket) -> Progress {
  fix = @fix(ticket)
  Progress {
    required: fix.goals.size,
    before: count_parts(@before, fix),
    after: count_parts(@after, fix),
  }
}

pub fn Move.fix(self, ticket: Ticket) -> Fix { Fix(@board, @effects, ticket) }

fn has_fix(firmware: Firmware, fix: Fix) -> Bool {
  not fix.goals.any(goal => fix.is_held_back_by(goal, firmware.status(goal.original)))
}

fn has_part(firmware: Firmware, goal: Goal) -> Bool { goal.is_met(firmware.status(goal.original)) }

// A build that has the fix counts as having all its parts, even an undo that it didn't need.
fn count_parts(firmware: Firmware, fix: Fix) -> Int {
  if has_fix(firmware, fix) { return fix.goals.size }
  fix.goals.count(goal => has_part(firmware, goal))
}

// Whether just one of the builds has a fix that requires more than undos.
fn Move.comes_or_goes(self, fix: Fix) -> Bool {
  fix.is_more_than_undos and has_fix(@before, fix) != has_fix(@after, fix)
}

// The fix for a regression may be an undo. That's no news to a customer who never had what it
// undid.
fn Move.affects(self, goal: Goal) -> Bool {
  @differs(goal.original) and has_part(@before, goal) != has_part(@after, goal)
}

// Whether this change is in effect in just one of the two builds.
fn Move.differs(self, original: ChangeId) -> Bool {
  (@before.status(original) == :in_effect) != (@after.status(original) == :in_effect)
}

// ## What the claims mean

// Whether the notes would list this ticket, though it requires a change both in effect and undone.
pub spec fn is_refused(move: Move, ticket: Ticket) -> Bool {
  is_contradictory(move.board, move.effects, ticket) and move.outcome(ticket) is not none
}

// Whether this is the undo of a change that one of the builds never had.
spec fn is_moot(move: Move, need: Requirement) -> Bool {
  original = original_of(move.effects, need.change)
  is_undo(move.effects, need.change)
    and (status_in(move.before.events, original) == :absent
      or status_in(move.after.events, original) == :absent)
}

spec fn must_be_told(move: Move, ticket: Ticket) -> Bool {
  is_fixed(move.board, move.effects, move.before.events, ticket)
      != is_fixed(move.board, move.effects, move.after.events, ticket)
    and (needs_more_than_undos(move.board, move.effects, ticket)
      or not any need in ticket.requires {
        is_required(move.board, move.effects, ticket, need) and is_moot(move, need)
      })
}

// Whether `firmware` has a part of this fix that `other` lacks.
spec fn has_more(move: Move, firmware: Firmware, other: Firmware, ticket: Ticket) -> Bool {
  any need in ticket.requires {
    is_required(move.board, move.effects, ticket, need)
      and not is_moot(move, need)
      and is_met(move.effects, firmware.events, need)
      and not is_met(move.effects, other.events, need)
  }
}

spec fn is_right_outcome(move: Move, ticket: Ticket, outcome: Outcome) -> Bool {
  ends_fixed = is_fixed(move.board, move.effects, move.after.events, ticket)
  if must_be_told(move, ticket) {
    return outcome == if ends_fixed { :gained } else { :lost }
  }

  part_arrives = has_more(move, move.after, move.before, ticket)
  match outcome {
    :gained => part_arrives and ends_fixed
    :partial => part_arrives and not ends_fixed
    :lost => not part_arrives and has_more(move, move.before, move.after, ticket)
  }
}

spec fn is_touched(move: Move, ticket: Ticket) -> Bool {
  any need in ticket.requires {
    is_required(move.board, move.effects, ticket, need)
      and (status_in(move.before.events, original_of(move.effects, need.change)) == :in_effect)
        != (status_in(move.after.events, original_of(move.effects, need.change)) == :in_effect)
  }
}
