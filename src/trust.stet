// Checks that the gathered records can be trusted. The notes and the accounts both begin here, so
// that they refuse the same histories.
import ./compare { Move }
import ./gather { Gathered }
import ./lineage { Effects }
import ./order { is_in_order }
import ./records { Board, Build }
import ./timeline { events_of, is_clear }

pub fn checked_move(board: Board, gathered: Gathered) -> Move {
  effects = lineage.effects_of(gathered.changes)
  order.check(gathered.before)
  order.check(gathered.after)
  Move(board, gathered.before, gathered.after, effects)
}

// ## What the claims mean

pub spec fn is_trusted(board: Board, history: [Build], effects: Effects) -> Bool {
  is_in_order(history) and is_clear(events_of(board, history, effects))
}
