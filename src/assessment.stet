// Assesses one fix at the end of one history: whether the build has it, which builds have had it,
// and the state of each change that it needs.
part proofs/assessment

import ./lineage { Effects }
import ./presence { Status }
import ./records { Board, Build, BuildId, ChangeId }
import ./requirements { Fix, Goal, meets }
import ./timeline { Event, events_of, status_at, status_in }
import ./trail { Cause, State, Trail, is_trail, status_is_right }

pub data Assessment { verdict: Verdict, needs: List<Need> }

pub type Verdict =
  | nothing_required
  | fixed(since: BuildId)
  | not_affected
  | not_fixed(last_fixed: BuildId?)

pub data Need { goal: Goal, state: State }

// `fix` is what the ticket requires on this board. The history's last build is made for it.
pub fn of(board: Board, history: [Build], effects: Effects, fix: Fix) -> Assessment {
  proved require history.last() is some(last) and last.boards.has(board)

  spec goals = fix.goals
  claim is_assessment(result, board, history, effects, goals)

  // A build is only named if it's made for the board, and has the fix.
  claim if result.verdict is :fixed(id) | :not_fixed(some(id)) {
    any at, build in history {
      build.id == id
        and build.boards.has(board)
        and meets(events_of(board, history[..at + 1], effects), goals)
    }
  }

  claim if not goals.is_empty() {
    (result.verdict is :fixed(_)) == meets(events_of(board, history, effects), goals)
  }

  // A cause is listed by the build that's named with it, in this history.
  claim every need in result.needs { names_listed_cause(need.state, history) }

  proof events_are_listed(board, history, effects)
  Replay { trails, has_fix } = replay(board, history, effects, fix)
  proof ends_of_trails(trails, events_of(board, history, effects))
  prove has_fix == which_meet(board, history, effects, goals)
  prove every goal in goals { trails.has(goal.original) }

  needs = fix.goals.map(goal => Need {
    goal,
    state: if effects.has(goal.original) { trails[goal.original].state() } else { :unknown },
  })

  prove every goal in goals {
    trail.is_state(trails[goal.original].state(), events_of(board, history, effects), goal.original)
  }

  verdict: Verdict = if fix.goals.is_empty() {
    :nothing_required
  } else if fix.goals.all(
    goal => goal.is_undo and trails[goal.original].presence.status() == :absent
  ) {
    :not_affected
  } else {
    fixed_or_not(board, history, has_fix)
  }

  Assessment { verdict, needs }
}

// Goes back through the builds that are made for the board, to where the fix came or went.
fn fixed_or_not(board: Board, history: [Build], has_fix: [Bool]) -> Verdict {
  proved require has_fix.size == history.size
  proved require history.last() is some(last) and last.boards.has(board)
  claim is_fixed_or_not(result, board, history, has_fix)

  ours = List.filled_by(history.size, at => at).filter(at => history[at].boards.has(board))
  start = (ours.find_last_where(at => not has_fix[at]) else -1) + 1
  if ours.get(start) is some(since) { return :fixed(history[since].id) }
  :not_fixed(ours.last_where(at => has_fix[at]).map(at => history[at].id))
}

// The trail of each of a fix's originals, and whether each build of the history has the fix.
data Replay { trails: Map<ChangeId, Trail>, has_fix: List<Bool> }

// This takes one pass, however many builds there are and however much the fix requires.
fn replay(board: Board, history: [Build], effects: Effects, fix: Fix) -> Replay {
  spec events = events_of(board, history, effects)
  claim are_trails(result.trails, fix, events, events.size)
  claim result.has_fix.size == history.size
  claim every at, has in result.has_fix {
    has == meets(events_of(board, history[..at + 1], effects), fix.goals)
  }

  goals_about = fix.goals.group_by(goal => goal.original)
  var trails = Map.of(fix.goals, goal => (goal.original, Trail()))
  var holding_back =
    Set.of(fix.goals.filter(goal => fix.is_held_back_by(goal, :absent)).map(goal => goal.original))
  var has_fix = List<Bool>(), line = 0
  for build_at, build in history {
    invariant line == events_of(board, history[..build_at], effects).size
    invariant are_trails(trails, fix, events, line)
    invariant is_holding_back(holding_back, fix, events, line)
    invariant has_fix.size == build_at
    invariant every at, has in has_fix {
      has == meets(events_of(board, history[..at + 1], effects), fix.goals)
    }

    spec start = line
    for change_at, change in build.changes {
      invariant line == start + change_at
      invariant are_trails(trails, fix, events, line)
      invariant is_holding_back(holding_back, fix, events, line)

      proof timeline.event_at(board, history, effects, build_at, change_at)
      proof others_stay(trails, events, line)
      effect = effects[change.id]
      if edit trails.get(effect.original) is some(followed) {
        cause = Cause { change: change.id, build: build.id, line }
        prove is_trail(followed, events, line, effect.original)
        prove trail.is_next(events, board, effect, cause)
        followed.add(board, effect, cause)
        proof status_is_right(followed, events, line + 1, effect.original)
        status = followed.presence.status()
        is_held_back = goals_about[effect.original].any(goal => fix.is_held_back_by(goal, status))
        prove is_held_back == holds_back(fix, effect.original, status)
        if is_held_back {
          holding_back.add(effect.original)
        } else {
          holding_back.swap_remove(effect.original)
        }
      }

      line += 1
    }

    prove line == events_of(board, history[..build_at + 1], effects).size
    proof own_history(board, history, effects, build_at + 1, fix, holding_back)
    has_fix.push(holding_back.is_empty())
  }

  Replay { trails, has_fix }
}

// ## What the claims mean

// Whether each build has the goals, judged by its own whole history.
spec fn which_meet(board: Board, history: [Build], effects: Effects, goals: [Goal]) -> [Bool] {
  range_list(0, history.size).map(at => meets(events_of(board, history[..at + 1], effects), goals))
}

pub spec fn is_assessment(
  assessed: Assessment,
  board: Board,
  history: [Build],
  effects: Effects,
  goals: [Goal],
) -> Bool {
  is_verdict(assessed.verdict, board, history, effects, goals)
    and assessed.needs.size == goals.size
    and every at, need in assessed.needs {
      need.goal == goals[at] and is_need(need, board, history, effects)
    }
}

spec fn is_verdict(
  verdict: Verdict,
  board: Board,
  history: [Build],
  effects: Effects,
  goals: [Goal],
) -> Bool {
  if goals.is_empty() { return verdict is :nothing_required }

  events = events_of(board, history, effects)
  if every goal in goals { goal.is_undo and status_in(events, goal.original) == :absent } {
    return verdict is :not_affected
  }

  is_fixed_or_not(verdict, board, history, which_meet(board, history, effects, goals))
}

spec fn is_fixed_or_not(verdict: Verdict, board: Board, history: [Build], has_fix: [Bool]) -> Bool {
  end = history.size
  match verdict {
    // Every build for the board has had the fix from that one on, and that's so of no older one.
    :fixed(since) => any at, build in history {
      build.id == since
        and is_unbroken_from(at, board, history, has_fix)
        and every earlier in 0..at { not is_unbroken_from(earlier, board, history, has_fix) }
    }
    :not_fixed(some(last)) => any at, build in history {
      build.id == last
        and at < end - 1
        and counts_as(true, at, board, history, has_fix)
        and every later in at + 1..end { not counts_as(true, later, board, history, has_fix) }
    }
    :not_fixed(none) => every at in 0..end { not counts_as(true, at, board, history, has_fix) }
    :nothing_required | :not_affected => false
  }
}

spec fn is_unbroken_from(at: Int, board: Board, history: [Build], has_fix: [Bool]) -> Bool {
  counts_as(true, at, board, history, has_fix)
    and every later in at..history.size { not counts_as(false, later, board, history, has_fix) }
}

// Whether the build at `at` is made for the board, and has the fix or lacks it, as `is_fixed` says.
spec fn counts_as(
  is_fixed: Bool,
  at: Int,
  board: Board,
  history: [Build],
  has_fix: [Bool],
) -> Bool {
  history.get(at) is some(build) and build.boards.has(board) and has_fix.get(at) == is_fixed
}

spec fn is_need(need: Need, board: Board, history: [Build], effects: Effects) -> Bool {
  if not effects.has(need.goal.original) { return need.state is :unknown }
  trail.is_state(need.state, events_of(board, history, effects), need.goal.original)
}

pub spec fn names_listed_cause(state: State, history: [Build]) -> Bool {
  if state is :in_effect(cause) | :withdrawn(cause) | :for_other_boards(cause) {
    lists(history, cause.build, cause.change)
  }
}

spec fn lists(history: [Build], build_id: BuildId, change_id: ChangeId) -> Bool {
  any build in history {
    build.id == build_id and any change in build.changes { change.id == change_id }
  }
}
