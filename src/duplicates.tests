import ./samples { duplicate, ticket }

fn fetched(tickets: [Ticket]) -> Tickets { Map.of(tickets, one => (one.id, one)) }

test "marks are followed to the end, in whichever order the tickets come" {
  chain = [duplicate("c", "b", []), duplicate("b", "a", []), ticket("a", [])]
  mains = main_tickets(fetched(each(chain[..], chain.reversed())))
  expect mains["a"] == "a" and mains["b"] == "a" and mains["c"] == "a"
}

test "marks end at a ticket that wasn't fetched" {
  expect main_tickets(fetched([duplicate("c", "b", []), duplicate("b", "a", [])]))["c"] == "a"
}

test "the error names a ticket of the circle, and not one that leads into it" {
  tickets = [duplicate("a", "b", []), duplicate("b", "c", []), duplicate("c", "b", [])]
  expect main_tickets(fetched(tickets)) fails Circle { ticket: "b" }
}
