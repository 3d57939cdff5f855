// Says what a make, an undo and a redo do to one original change on one board. The notes and the
// accounts both go by this.
import ./lineage { Action, Effect }
import ./records { Board, ChangeId, allows }
import ./timeline { Event, status_at }

pub type Status = absent | in_effect | withdrawn

pub type Presence {
  pub readonly was_made: Bool,  // whether the board has had the change, even if it lost it
  pub readonly standing_undos: Set<ChangeId>,
}

pub fn Presence.new() -> Presence { Presence { was_made: false, standing_undos: Set() } }

// Applies the history's next change that's about this original, and is for this board.
pub fn Presence.apply(edit self, board: Board, effect: Effect) {
  proved require allows(effect.limit, board)

  match @action_of(board, effect) {
    :make => {
      @was_made = true
      @standing_undos = Set()
    }
    :undo(id) => @standing_undos.add(id)
    :redo(id) => @standing_undos.swap_remove(id)
  }
}

// With no standing undo to reverse on this board, a redo is just a copy of the original.
fn Presence.action_of(self, board: Board, effect: Effect) -> Action {
  :redo(id) = effect.action else return effect.action
  if not @standing_undos.has(id) and allows(effect.target_limit, board) {
    :make
  } else {
    effect.action
  }
}

pub fn Presence.status(self) -> Status {
  if not @standing_undos.is_empty() { return :withdrawn }
  if @was_made { :in_effect } else { :absent }
}

// ## What the claims mean

// Whether this is the original's presence after the events before `end`.
pub spec fn is_presence(presence: Presence, events: [Event], end: Int, original: ChangeId) -> Bool {
  presence.was_made == timeline.is_made(events, end, original) and every id: ChangeId {
    presence.standing_undos.has(id) == timeline.stands(events, end, original, id)
  }
}

// ## Lemmas

pub proof fn status_is_right(presence: Presence, events: [Event], end: Int, original: ChangeId) {
  require is_presence(presence, events, end, original)
  claim presence.status() == status_at(events, end, original)

  timeline.stands_as_listed(events, end, original)
}
