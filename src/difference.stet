// Goes from the gathered records to what the notes say. Its claims are about what would mislead the
// customer. They read the builds' change lists, and don't use `timeline`'s idea of "in effect".
part proofs/difference

import ./compare { Entry, Move, is_refused }
import ./gather { Gathered, has_changes_of }
import ./lineage { Effects, effect_of, is_undo, original_of }
import ./order { is_in_order }
import ./records { Board, Build, Change, ChangeId, Ticket, changes_of, covers }
import ./requirements { is_contradictory, is_required }
import ./strays
import ./timeline { Event, action_at, events_of, status_in }
import ./trust { is_trusted }

pub data Difference {
  entries: List<Entry>,
  unexplained: List<ChangeId>,  // the original changes that differ, but that no entry accounts for
  strays: List<ChangeId>,       // those of just one of the two histories
}

pub fn of(board: Board, gathered: Gathered) -> Difference {
  proved require has_changes_of(gathered.changes, gathered.before)
  proved require has_changes_of(gathered.changes, gathered.after)

  // Records are refused just when their links are broken, a history can't be trusted, or a ticket
  // that would be listed contradicts itself.
  claim if lineage.effects_of(gathered.changes) returns effects {
    succeeds
      == (is_trusted(board, gathered.before, effects)
        and is_trusted(board, gathered.after, effects)
        and Move(board, gathered.before, gathered.after, effects) returns move
        and every _, ticket in gathered.tickets { not is_refused(move, ticket) })
  } else {
    fails
  }

  // The entries are just those of `Move.entries`, so its claims hold for them too.
  claim if succeeds and lineage.effects_of(gathered.changes) returns effects {
    Move(board, gathered.before, gathered.after, effects) returns expected
      and result.entries == expected.entries(gathered.tickets)
  }

  // There are no notes from a history that lists a change after its own undo.
  claim if succeeds { is_in_order(gathered.before) and is_in_order(gathered.after) }

  // No ticket is listed that requires a change both in effect and undone.
  claim if succeeds and lineage.effects_of(gathered.changes) returns effects {
    every entry in result.entries {
      gathered.tickets.get(entry.id) is some(ticket)
        and not is_contradictory(board, effects, ticket)
    }
  }

  // A fix is never announced if a change that it requires is in no build of the new history, is
  // there only for other boards, or has been undone. Nor is it if what it has to undo is plainly
  // in.
  claim if succeeds and lineage.effects_of(gathered.changes) returns effects {
    every entry in result.entries {
      gathered.tickets.get(entry.id) is some(ticket)
        and not (entry.outcome == :gained and lacks_part(board, gathered.after, effects, ticket))
    }
  }

  // Nothing is listed for changes that were made and then undone, or that both builds have.
  claim if succeeds and lineage.effects_of(gathered.changes) returns effects {
    every entry in result.entries {
      gathered.tickets.get(entry.id) is some(ticket)
        and not is_no_news(board, gathered, effects, ticket)
    }
  }

  // A fix that plainly arrives is announced, and one that plainly goes is listed as lost.
  claim if succeeds and lineage.effects_of(gathered.changes) returns effects {
    every id, ticket in gathered.tickets {
      if lacks_part(board, gathered.before, effects, ticket)
          and has_all(board, gathered.after, effects, ticket) {
        any entry in result.entries { entry.id == id and entry.outcome == :gained }
      }
    }
  }

  claim if succeeds and lineage.effects_of(gathered.changes) returns effects {
    every id, ticket in gathered.tickets {
      if has_all(board, gathered.before, effects, ticket)
          and lacks_part(board, gathered.after, effects, ticket) {
        any entry in result.entries { entry.id == id and entry.outcome == :lost }
      }
    }
  }

  move = trust.checked_move(board, gathered)
  proof plain_cases_agree(board, gathered.before, gathered.changes, move.effects)
  proof plain_cases_agree(board, gathered.after, gathered.changes, move.effects)

  Difference {
    entries: move.entries(gathered.tickets),
    unexplained: move.unexplained(gathered.tickets),
    strays: strays.in_just_one(board, gathered.before, gathered.after, move.effects),
  }
}

// ## What the claims mean

spec fn lacks_part(board: Board, history: [Build], effects: Effects, ticket: Ticket) -> Bool {
  any need in ticket.requires {
    is_required(board, effects, ticket, need)
      and if is_undo(effects, need.change) {
        is_plainly_in(board, history, effects, original_of(effects, need.change))
      } else {
        is_plainly_out(board, history, effects, original_of(effects, need.change))
      }
  }
}

// Whether the fix requires more than undos, and the history has those changes and none of the
// undone ones.
spec fn has_all(board: Board, history: [Build], effects: Effects, ticket: Ticket) -> Bool {
  (any need in ticket.requires {
    is_required(board, effects, ticket, need) and not is_undo(effects, need.change)
  })
    and every need in ticket.requires {
      if is_required(board, effects, ticket, need) {
        if is_undo(effects, need.change) {
          is_plainly_out(board, history, effects, original_of(effects, need.change))
        } else {
          is_plainly_in(board, history, effects, original_of(effects, need.change))
        }
      }
    }
}

spec fn is_no_news(board: Board, gathered: Gathered, effects: Effects, ticket: Ticket) -> Bool {
  every need in ticket.requires {
    if is_required(board, effects, ticket, need) {
      is_plainly_same(board, gathered, effects, original_of(effects, need.change))
    }
  }
}

spec fn is_plainly_same(
  board: Board,
  gathered: Gathered,
  effects: Effects,
  original: ChangeId,
) -> Bool {
  (is_plainly_out(board, gathered.before, effects, original)
      and is_plainly_out(board, gathered.after, effects, original))
    or (is_plainly_in(board, gathered.before, effects, original)
      and is_plainly_in(board, gathered.after, effects, original))
}

// "Plainly in" and "plainly out" say again what `timeline.status_at` does, for the cases that leave
// no doubt. They're an independent check of that definition, so they mustn't use it.

// Whether the history brings the original to this board afresh, with no later undo for this board.
spec fn is_plainly_in(
  board: Board,
  history: [Build],
  effects: Effects,
  original: ChangeId,
) -> Bool {
  opaque
  changes = changes_of(history)
  any at, change in changes {
    brings(board, effects, change, original)
      and is_fresh(board, effects, changes, at)
      and every later in at + 1..changes.size {
        not takes_out(board, effects, changes[later], original)
      }
  }
}

// A redo is as good as a copy if it has the change for this board, which never got its undo or has
// had the change copied in since.
spec fn is_fresh(board: Board, effects: Effects, changes: [Change], at: Int) -> Bool {
  change = changes.get(at) else return false
  effect = effect_of(effects, change.id)
  if effect.action is :redo(id) {
    covers(effect.target_limit, board) and every earlier in 0..at {
      effect_of(effects, changes[earlier].id).action != :undo(id)
        or not is_for(board, effects, changes[earlier])
        or any since in earlier + 1..at {
          brings(board, effects, changes[since], effect.original)
            and effect_of(effects, changes[since].id).action is :make
        }
    }
  }
}

// Whether each change that brings the original to this board, if there's any, is followed by an
// undo of it for this board.
spec fn is_plainly_out(
  board: Board,
  history: [Build],
  effects: Effects,
  original: ChangeId,
) -> Bool {
  opaque
  changes = changes_of(history)
  every at, change in changes {
    if brings(board, effects, change, original) {
      any later in at + 1..changes.size { takes_out(board, effects, changes[later], original) }
    }
  }
}

spec fn brings(board: Board, effects: Effects, change: Change, original: ChangeId) -> Bool {
  original_of(effects, change.id) == original
    and not is_undo(effects, change.id)
    and is_for(board, effects, change)
}

spec fn takes_out(board: Board, effects: Effects, change: Change, original: ChangeId) -> Bool {
  original_of(effects, change.id) == original
    and is_undo(effects, change.id)
    and is_for(board, effects, change)
}

// Unlike `Event.is_for_board`, this reads the boards that a change names from its own record, as an
// independent check of the tracing.
spec fn is_for(board: Board, effects: Effects, change: Change) -> Bool {
  covers(change.boards else effect_of(effects, change.id).limit, board)
}
