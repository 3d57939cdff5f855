// Says what a make, an undo and a redo do to one original change on one board. The notes and the
// accounts both go by this.
import ./lineage { Action, Effect }
import ./records { Board, ChangeId, allows }

pub type Status = absent | in_effect | withdrawn

// A `Cause` is whatever the caller wants to remember of a change that made a difference.
pub type Presence<Cause> {
  pub readonly brought_by: Cause?,  // what last put it into effect, or none if nothing has made it
  pub readonly standing_undos: Map<ChangeId, Cause>,  // for each, the oldest copy that stands
}

pub fn Presence.new() -> Presence<Cause> { Presence { brought_by: none, standing_undos: Map() } }

// Applies the history's next change that's about this original, and is for this board.
pub fn Presence.apply(edit self, board: Board, effect: Effect, take cause: Cause) {
  proved require allows(effect.limit, board)

  was_in_effect = @status() == :in_effect
  match @action_of(board, effect) {
    :make => if not was_in_effect {
      @standing_undos = Map()
      @brought_by = cause
    }
    :undo(id) => _ = @standing_undos.get_or_insert(id, cause)
    :redo(id) => {
      _ = @standing_undos.swap_remove(id)
      if not was_in_effect and @status() == :in_effect { @brought_by = cause }
    }
  }
}

// With no standing undo to reverse on this board, a redo is just a copy of the original.
pub fn Presence.action_of(self, board: Board, effect: Effect) -> Action {
  :redo(id) = effect.action else return effect.action
  is_copy = not @standing_undos.has(id) and allows(effect.target_limit, board)
  if is_copy { :make } else { effect.action }
}

pub fn Presence.status(self) -> Status {
  if not @standing_undos.is_empty() { return :withdrawn }
  if @brought_by is none { :absent } else { :in_effect }
}
