test "a build is read with its changes, and fields that we don't know are skipped" {
  build = json.decode<Build>(
    `{"id": "1.1", "predecessor": "1.0", "boards": ["Z1"], "built_by": "ann", "changes": [`
      + `{"id": "c2", "copy_of": "c1", "boards": ["Z1"], "tickets": ["FW-1"]},`
      + `{"id": "c3", "undoes": "c2"}]}`
  )
  expect build.predecessor == some(some(BuildId("1.0")))
  expect build.changes[0].source() == ChangeId("c1")
  expect build.changes[1] == Change { id: "c3", undoes: "c2" }
}

test "a first build has to say that it has no predecessor" {
  first = json.decode<Build>(`{"id": "1", "predecessor": null, "boards": ["Z1"], "changes": []}`)
  expect first.predecessor is some(none)
  expect json.try_decode<Build>(`{"id": "1", "boards": ["Z1"], "changes": []}`) is none
}

test "a change that could be read in two ways is refused" {
  expect json.try_decode<Change>(`{"id": "c1", "boards": []}`) is none
  expect json.try_decode<Change>(`{"id": "c3", "copy_of": "c1", "undoes": "c2"}`) is none
}

test "a list that's left out isn't taken to be empty" {
  expect json.try_decode<Ticket>(`{"id": "FW-1", "title": "Fan stalls"}`) is none
  expect json.try_decode<Build>(`{"id": "1", "predecessor": null, "boards": ["Z1"]}`) is none
}

test "a ticket may be marked with the id of one that it repeats" {
  record = `{"id": "FW-9", "title": "Fan stops", "requires": [], "duplicate_of": MARK}`
  expect json.decode<Ticket>(record.replace("MARK", `"FW-2"`)).duplicate_of == TicketId("FW-2")
  expect json.decode<Ticket>(record.replace("MARK", "null")).duplicate_of is none
  expect json.try_decode<Ticket>(record.replace("MARK", "2")) is none
}

test allows {
  none, "Z1"         => true
  ["Z1", "Z2"], "Z2" => true
  ["Z1"], "Z10"      => false
}
