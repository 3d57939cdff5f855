// Ties the list of actions that a Firmware keeps for a change to the history that it came from.
part of firmware

// What the events before `end` do to this original, oldest first.
spec fn actions_before(events: [Event], end: Int, original: ChangeId) -> [Action] {
  if end <= 0 { return [] }
  earlier = actions_before(events, end - 1, original)
  if action_at(events, end - 1, original) is some(action) { earlier + [action] } else { earlier }
}

spec fn kept(actions: Map<ChangeId, List<Action>>, original: ChangeId) -> [Action] {
  actions.get(original) else []
}

// What `Firmware.new` knows once it has gone through the events before `end`.
spec fn is_replay(
  events: [Event],
  end: Int,
  actions: Map<ChangeId, List<Action>>,
  open_undos: Set<ChangeId>,
  brought: Set<ChangeId>,
) -> Bool {
  (every original: ChangeId {
    kept(actions, original) == actions_before(events, end, original)
  })
    and (every id: ChangeId { open_undos.has(id) == timeline.is_open_undo(events, end, id) })
    and (every id: ChangeId { brought.has(id) == timeline.is_made(events, end, id) })
    and (every at in 0..end { not timeline.is_unclear_undo(events, at) })
}

spec fn has_standing(actions: [Action], id: ChangeId) -> Bool {
  any at in 0..actions.size { actions[at] == :undo(id) and is_standing_undo(actions, at) }
}

spec fn stands_before(events: [Event], end: Int, original: ChangeId, id: ChangeId) -> Bool {
  any at in 0..end {
    action_at(events, at, original) == some(:undo(id))
      and timeline.is_standing_undo(events, at, end, original)
  }
}

proof fn same_undos_stand(events: [Event], end: Int, original: ChangeId, id: ChangeId) {
  claim has_standing(actions_before(events, end, original), id)
    == stands_before(events, end, original, id)

  if end > 0 { same_undos_stand(events, end - 1, original, id) }
}

proof fn same_makes(events: [Event], end: Int, original: ChangeId) {
  claim actions_before(events, end, original).has(:make)
    == any at in 0..end { action_at(events, at, original) == some(:make) }

  if end > 0 { same_makes(events, end - 1, original) }
}

proof fn same_withdrawals(events: [Event], original: ChangeId) {
  spec actions = actions_before(events, events.size, original)
  claim is_withdrawn(events, original)
    == any at in 0..actions.size { is_standing_undo(actions, at) }

  prove every at in 0..actions.size {
    if is_standing_undo(actions, at) { is_withdrawn(events, original) }
  } by {
    if actions[at] is :undo(id) { same_undos_stand(events, events.size, original, id) }
  }

  prove every at in 0..events.size {
    if timeline.is_standing_undo(events, at, events.size, original) {
      any place in 0..actions.size { is_standing_undo(actions, place) }
    }
  } by {
    if action_at(events, at, original) is some(:undo(id)) {
      same_undos_stand(events, events.size, original, id)
    }
  }
}
