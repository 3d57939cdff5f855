// Shows what follows from one ticket's repeating another, by counting the marks between them.
part of duplicates

proof fn steps_add_up(tickets: Tickets, id: TicketId, first: Int, more: Int) {
  require first >= 0, more >= 0
  claim after_marks(tickets, id, first + more)
    == if after_marks(tickets, id, first) is some(midway) {
      after_marks(tickets, midway, more)
    } else {
      none
    }

  if more > 0 { steps_add_up(tickets, id, first, more - 1) }
}

proof fn repeats_after(tickets: Tickets, id: TicketId, other: TicketId, steps: Steps) {
  claim if steps.count > 0 and after_marks(tickets, id, steps.count) == other {
    repeats(tickets, id, other)
  }
}

proof fn first_mark(tickets: Tickets, id: TicketId, other: TicketId) {
  claim if mark_on(tickets, id) == other { repeats(tickets, id, other) }
  claim if repeats(tickets, id, other) { mark_on(tickets, id) is not none }

  repeats_after(tickets, id, other, Steps { count: 1 })
  prove every steps: Steps {
    if steps.count > 0 and after_marks(tickets, id, steps.count) == other {
      mark_on(tickets, id) is not none
    }
  }
}

proof fn through_another(tickets: Tickets, id: TicketId, midway: TicketId, end: TicketId) {
  require repeats(tickets, id, midway), repeats(tickets, midway, end)
  claim repeats(tickets, id, end)

  prove every first: Steps, more: Steps {
    if first.count > 0
        and after_marks(tickets, id, first.count) == midway
        and more.count > 0
        and after_marks(tickets, midway, more.count) == end {
      repeats(tickets, id, end)
    }
  } by {
    steps_add_up(tickets, id, first.count, more.count)
  }
}

// Marks that end can't lead anywhere else, or back to where they began.
proof fn only_one_end(tickets: Tickets, id: TicketId, main: TicketId, other: TicketId) {
  require is_main_of(tickets, main, id), repeats(tickets, id, other)
  claim other != id
  claim if mark_on(tickets, other) is none { other == main }

  prove every to_main: Steps, to_other: Steps {
    if to_main.count > 0
        and after_marks(tickets, id, to_main.count) == main
        and to_other.count > 0
        and after_marks(tickets, id, to_other.count) == other {
      other != id and (mark_on(tickets, other) is not none or other == main)
    }
  } by {
    steps_add_up(tickets, id, to_other.count, to_main.count)
    nothing_past(tickets, id, to_main.count, to_main.count + to_other.count)
    nothing_past(tickets, id, to_main.count, to_other.count)
    nothing_past(tickets, id, to_other.count, to_main.count)
  }
}

proof fn nothing_past(tickets: Tickets, id: TicketId, steps: Int, more: Int) {
  require steps >= 0
  claim if more > steps
      and after_marks(tickets, id, steps) is some(end)
      and mark_on(tickets, end) is none {
    after_marks(tickets, id, more) is none
  }

  if more > steps + 1 { nothing_past(tickets, id, steps, more - 1) }
}

proof fn facts_of_marks(tickets: Tickets) {
  claim every id: TicketId, other: TicketId {
    (if mark_on(tickets, id) == other { repeats(tickets, id, other) })
      and if repeats(tickets, id, other) { mark_on(tickets, id) is not none }
  } by {
    first_mark(tickets, id, other)
  }

  claim every id: TicketId, midway: TicketId, end: TicketId {
    if repeats(tickets, id, midway) and repeats(tickets, midway, end) { repeats(tickets, id, end) }
  } by {
    through_another(tickets, id, midway, end)
  }

  claim every id: TicketId, main: TicketId, other: TicketId {
    if is_main_of(tickets, main, id) and repeats(tickets, id, other) {
      other != id and (mark_on(tickets, other) is not none or other == main)
    }
  } by {
    only_one_end(tickets, id, main, other)
  }
}
