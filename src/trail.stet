// Follows one original change through a history, to say what put it where it is on the board.
import ./firmware { Status, action_for }
import ./lineage { Action, Effect }
import ./records { Board, BuildId, ChangeId, allows }

// A change as a history lists it. `line` is how many changes the history lists before it.
pub data Cause { change: ChangeId, build: BuildId, line: Int }

pub type State = in_effect(Cause) | withdrawn(Cause) | for_other_boards(Cause) | unknown | absent

pub type Trail {
  brought_by: Cause?,              // what last put it into effect
  standing: Map<ChangeId, Cause>,  // for each undo that stands, the oldest copy that does
  open_undos: Set<ChangeId>,       // those that were made for this board, and not redone for it
  for_other_boards: Cause?,        // the first time that it was made or copied for them
}

pub fn Trail.new() -> Trail {
  Trail { brought_by: none, standing: Map(), open_undos: Set(), for_other_boards: none }
}

// Adds the history's next change that's about this original.
pub fn Trail.add(edit self, board: Board, effect: Effect, take cause: Cause) {
  if not allows(effect.limit, board) {
    if effect.action is :make and @for_other_boards is none { @for_other_boards = cause }
    return
  }

  was_in_effect = @status() == :in_effect
  match action_for(board, effect, @open_undos) {
    :make => if not was_in_effect {
      @standing = Map()
      @brought_by = cause
    }
    :undo(id) => {
      @open_undos.add(id)
      _ = @standing.get_or_insert(id, cause)
    }
    :redo(id) => {
      @open_undos.swap_remove(id)
      @standing.swap_remove(id)
      if not was_in_effect and @status() == :in_effect { @brought_by = cause }
    }
  }
}

pub fn Trail.status(self) -> Status {
  if not @standing.is_empty() { return :withdrawn }
  if @brought_by is none { :absent } else { :in_effect }
}

pub fn Trail.state(self) -> State {
  if @standing.values().min_by(undo => undo.line) is some(oldest) { return :withdrawn(oldest) }
  if @brought_by is some(cause) { return :in_effect(cause) }
  :for_other_boards(@for_other_boards else return :absent)
}
