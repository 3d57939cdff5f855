// Traces copies and undos back to the original change that they're about.
import ./records { Board, Change, ChangeId, covers }

// What a change does to its original. An undo and all its copies hold the undo's id, and a redo
// holds the id of the undo that it reverses. The undo of a redo is a new undo, with its own id.
pub type Action = make | undo(ChangeId) | redo(ChangeId)

pub data Effect {
  original: ChangeId,
  action: Action,
  // The boards that the change names, or else those of the change that it copies or undoes.
  limit: List<Board>? = none,
  // For an undo or a redo, the boards that had what it reverses.
  target_limit: List<Board>? = none,
}

pub type Effects = Map<ChangeId, Effect>

pub type BrokenLink = unknown(ChangeId) | circular(ChangeId)

pub BrokenLink is Shown {
  fn text(self) -> LogLine {
    match self {
      :unknown(id) => "change {Str(id)} is copied or undone, but the build server doesn't have it"
      :circular(id) => "change {Str(id)} is, in the end, a copy or an undo of itself"
    }
  }
}

// Returns the effect of each of the changes.
pub fn effects_of(changes: Map<ChangeId, Change>) -> Effects {
  // Every change is traced to its original, its action and its boards, and nothing else is.
  claim if succeeds {
    every id, _ in changes { result.has(id) }
  }

  claim if succeeds {
    every id, _ in result { is_traced(id, changes, result) }
  }

  // Changes are never refused if they could have been made in some order, each after its source.
  claim every order: Map<ChangeId, Int> {
    if is_possible_order(changes, order) { succeeds }
  }

  var effects = Map<ChangeId, Effect>()
  for id, _ in changes {
    invariant every done, _ in changes { _rest.has(done) or effects.has(done) }

    chain = untraced_chain(id, changes, effects)
    spec known = effects
    for at, link in reverse chain {
      // The chain is traced from its far end, so each link's source comes before it.
      invariant every done in at..chain.size { effects.has(chain[done]) }
      invariant every left in 0..at { not effects.has(chain[left]) }
      invariant every done, _ in known { effects.has(done) }

      change = changes[link]
      effects[link] = match (change.copy_of, change.undoes) {
        (some(source), _) => effects[source].copied_by(change)
        (none, some(target)) => effects[target].undone_by(link, change)
        (none, none) => Effect { original: link, action: :make, limit: change.boards }
      }
    }
  }

  effects
}

// Returns `start`, its source and so on, as far as an original or a change whose effect is known.
fn untraced_chain(
  start: ChangeId,
  changes: Map<ChangeId, Change>,
  effects: Effects,
) -> List<ChangeId> {
  claim if succeeds { effects.has(start) or result.has(start) }
  claim if succeeds {
    every link in result { not effects.has(link) }
  }

  claim if succeeds {
    every at in 0..result.size {
      every earlier in 0..at { result[earlier] != result[at] }
    }
  }

  claim every order: Map<ChangeId, Int> {
    if changes.has(start) and is_possible_order(changes, order) { succeeds }
  }

  var chain = Set<ChangeId>(), id = start
  while not effects.has(id) {
    invariant id == start or chain.has(start)
    invariant every link in chain { not effects.has(link) }
    invariant every order: Map<ChangeId, Int> {
      if changes.has(start) and is_possible_order(changes, order) {
        changes.has(id) and every link in chain { place(order, id) < place(order, link) }
      }
    }

    if not chain.add(id) { fail BrokenLink.circular(id) }
    change = changes.get(id) else fail BrokenLink.unknown(id)
    id = change.source() else break
  }

  chain.into_list()
}

// A copy that names its boards has been ported to them, whichever boards its source was for.
fn Effect.copied_by(self, change: Change) -> Effect {
  if change.boards is none { return self }
  Effect { original: @original, action: @action, limit: change.boards }
}

fn Effect.undone_by(self, id: ChangeId, change: Change) -> Effect {
  action: Action = match @action {
    :make | :redo(_) => :undo(id)
    :undo(undo) => :redo(undo)
  }

  target_limit = both(@limit, @target_limit)
  Effect { original: @original, action, limit: change.boards else @limit, target_limit }
}

// Returns the limit that allows just the boards that both of these allow.
fn both(first: List<Board>?, second: List<Board>?) -> List<Board>? {
  boards = first else return second
  boards.filter(board => records.allows(second, board))
}

// ## What the claims mean

// A change that the build server doesn't have is an original that nobody has made.
pub spec fn effect_of(effects: Effects, id: ChangeId) -> Effect {
  effects.get(id) else Effect { original: id, action: :make }
}

pub spec fn original_of(effects: Effects, id: ChangeId) -> ChangeId {
  effect_of(effects, id).original
}

pub spec fn is_undo(effects: Effects, id: ChangeId) -> Bool {
  effect_of(effects, id).action is :undo(_)
}

pub spec fn is_traced(id: ChangeId, changes: Map<ChangeId, Change>, effects: Effects) -> Bool {
  change = changes.get(id) else return false
  effect = effects.get(id) else return false
  source_id = (change.copy_of else change.undoes)
    else return effect == Effect { original: id, action: :make, limit: change.boards }

  source = effects.get(source_id) else return false
  effect.original == source.original
    and effect.limit == (change.boards else source.limit)
    and holds_own_undo(effect, effects)
    and if change.copy_of is not none {
      is_copy(change, effect, source)
    } else {
      is_reversal(id, effect, source)
    }
}

// The undo whose id an effect holds is about the same original.
spec fn holds_own_undo(effect: Effect, effects: Effects) -> Bool {
  if effect.action is :undo(undo) | :redo(undo) { effects.get(undo)?.original == effect.original }
}

// A copy does just what its source does. One that names its boards is a port to them.
spec fn is_copy(change: Change, effect: Effect, source: Effect) -> Bool {
  effect.action == source.action
    and effect.target_limit == if change.boards is none { source.target_limit } else { none }
}

// An undo does the opposite of its target, and a redo holds the id of the undo that it reverses.
spec fn is_reversal(id: ChangeId, effect: Effect, target: Effect) -> Bool {
  is_opposite = match effect.action {
    :make => false
    :undo(undo) => undo == id and target.action is not :undo(_)
    :redo(undo) => target.action == :undo(undo)
  }

  is_opposite and every board: Board {
    covers(effect.target_limit, board)
      == (covers(target.limit, board) and covers(target.target_limit, board))
  }
}

spec fn is_possible_order(changes: Map<ChangeId, Change>, order: Map<ChangeId, Int>) -> Bool {
  every id, change in changes {
    if (change.copy_of else change.undoes) is some(source) {
      changes.has(source) and place(order, source) < place(order, id)
    }
  }
}

spec fn place(order: Map<ChangeId, Int>, id: ChangeId) -> Int { order.get(id) else 0 }
