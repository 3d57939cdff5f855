// Ties what a Trail keeps to the history that it has followed.
part of trail

// What a trail holds once it has been given its original's events before `end`.
pub spec fn is_trail(trail: Trail, events: [Event], end: Int, original: ChangeId) -> Bool {
  opaque
  has_standing(trail.presence.standing_undos, events, end, original)
    and has_bringer(trail.presence.brought_by, events, end, original)
    and has_first_for_others(trail.for_other_boards, events, end, original)
}

spec fn has_standing(
  standing: Map<ChangeId, Cause>,
  events: [Event],
  end: Int,
  original: ChangeId,
) -> Bool {
  (every id, cause in standing {
    names_its_line(events, end, cause)
      and action_at(events, cause.line, original) == some(:undo(id))
      and is_standing_undo(events, cause.line, end, original)
  })
    and every at in 0..end {
      if is_standing_undo(events, at, end, original)
          and action_at(events, at, original) is some(:undo(id)) {
        standing.get(id) is some(cause) and cause.line <= at
      }
    }
}

spec fn has_bringer(brought_by: Cause?, events: [Event], end: Int, original: ChangeId) -> Bool {
  cause = brought_by else return not timeline.is_made(events, end, original)
  timeline.is_made(events, end, original)
    and names_its_line(events, end, cause)
    and if status_at(events, end, original) == :in_effect {
      has_brought(events, cause.line, end, original)
    }
}

spec fn has_first_for_others(first: Cause?, events: [Event], end: Int, original: ChangeId) -> Bool {
  cause = first else return every at in 0..end { not is_for_others(events, at, original) }
  names_its_line(events, end, cause) and is_first_for_others(events, cause.line, original)
}

// Whether the cause's line has this effect, as the board sees it.
pub spec fn is_next(events: [Event], board: Board, effect: Effect, cause: Cause) -> Bool {
  names_its_line(events, events.size, cause)
    and events.get(cause.line) is some(event)
    and timeline.has_effect(event, board, effect)
}

pub proof fn status_is_right(trail: Trail, events: [Event], end: Int, original: ChangeId) {
  require is_trail(trail, events, end, original)
  claim trail.presence.status() == status_at(events, end, original)
}
