// Works out where one fix stands at the end of one history, and which builds have had it.
import ./compare { Goal }
import ./firmware { Status }
import ./lineage { Effect }
import ./records { Board, Build, BuildId, ChangeId }
import ./trail { Cause, State, Trail }

pub data Standing { verdict: Verdict, needs: List<Need> }

pub type Verdict =
  | nothing_required
  | fixed(since: BuildId)
  | not_affected
  | not_fixed(last_fixed: BuildId?)

pub data Need { goal: Goal, state: State }

type Effects = Map<ChangeId, Effect>

// `goals` is what the ticket requires on this board. The history's last build is made for it.
pub fn of(board: Board, history: [Build], effects: Effects, goals: [Goal]) -> Standing {
  Replay { trails, has_fix } = replay(board, history, effects, Fix(goals))
  needs = goals.map(goal => Need {
    goal,
    state: if effects.has(goal.original) { trails[goal.original].state() } else { :unknown },
  })

  verdict: Verdict = if goals.is_empty() {
    :nothing_required
  } else if goals.all(
    goal => goal.status == :withdrawn and trails[goal.original].status() == :absent
  ) {
    :not_affected
  } else {
    fixed_or_not(board, history, has_fix)
  }

  Standing { verdict, needs }
}

// Goes back through the builds that are made for the board, to where the fix came or went.
fn fixed_or_not(board: Board, history: [Build], has_fix: [Bool]) -> Verdict {
  ours = List.filled_by(history.size, at => at).filter(at => history[at].boards.has(board))
  start = (ours.find_last_where(at => not has_fix[at]) else -1) + 1
  if ours.get(start) is some(since) { return :fixed(history[since].id) }
  :not_fixed(ours.last_where(at => has_fix[at]).map(at => history[at].id))
}

// The originals that a ticket needs in effect, and those that it needs undone.
data Fix { made: Set<ChangeId>, undone: Set<ChangeId> }

fn Fix.new(goals: [Goal]) -> Fix {
  var fix = Fix { made: Set(), undone: Set() }
  for goal in goals {
    if goal.status == :in_effect {
      fix.made.add(goal.original)
    } else {
      fix.undone.add(goal.original)
    }
  }

  fix
}

// Whether one of the fix's originals holds it back. Beside other changes, an undo isn't needed in a
// build that never had what it undoes.
fn Fix.is_held_back_by(self, original: ChangeId, status: Status) -> Bool {
  match status {
    :in_effect => @undone.has(original)
    :withdrawn => @made.has(original)
    :absent => @made.has(original) or @made.is_empty()
  }
}

// The trail of each of a fix's originals, and whether each build of the history has the fix.
data Replay { trails: Map<ChangeId, Trail>, has_fix: List<Bool> }

// This takes one pass, however many builds there are and however much the fix requires.
fn replay(board: Board, history: [Build], effects: Effects, fix: Fix) -> Replay {
  originals = fix.made.union(fix.undone).into_list()
  var trails = Map.of(originals, original => (original, Trail()))
  var holding_back = Set.of(originals.filter(original => fix.is_held_back_by(original, :absent)))
  var has_fix = List<Bool>(), line = 0
  for build in history {
    for change in build.changes {
      effect = effects[change.id]
      if edit trails.get(effect.original) is some(trail) {
        trail.add(board, effect, Cause { change: change.id, build: build.id, line })
        if fix.is_held_back_by(effect.original, trail.status()) {
          holding_back.add(effect.original)
        } else {
          holding_back.swap_remove(effect.original)
        }
      }

      line += 1
    }

    has_fix.push(holding_back.is_empty())
  }

  Replay { trails, has_fix }
}
