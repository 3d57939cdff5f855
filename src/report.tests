import ./compare { Entry }

fn gained(take id: TicketId, title: Str = "Fan stalls", also: [TicketId] = []) -> Group {
  progress = Progress { required: 1, before: 0, after: 1 }
  Group { entry: Entry { id, title, outcome: :gained, progress }, also }
}

test "each outcome has a section, in which tickets are in the order of their numbers" {
  in_part = Entry {
    id: "FW-3",
    title: "Slow wake",
    outcome: :partial,
    progress: Progress { required: 3, before: 0, after: 2 },
  }

  groups = [gained("FW-10"), Group { entry: in_part }, gained("FW-9"), gained("BMC-100")]
  expect notes("Z1", "1.0", "1.1", groups) == """
    Release notes for Z1, from build 1.0 to build 1.1

    Fixes you gain
      BMC-100: Fan stalls
      FW-9: Fan stalls
      FW-10: Fan stalls

    Fixes you lose
      None.

    Fixes you receive only in part
      FW-3: Slow wake (2 of 3 changes, was 0)

    """
}

test "an id with no number is sorted by its letters" {
  expect listing([gained("USB"), gained("FW-9"), gained("BOOT")], :gained)
    == ["  BOOT: Fan stalls", "  FW-9: Fan stalls", "  USB: Fan stalls"]
}

fn expect_order(ids: [TicketId]) {
  expect listing(ids.reversed().map(id => gained(id)), :gained)
    == ids.map(id => "  {Str(id)}: Fan stalls")
  expect also_words(ids.reversed()) == " (also {ids.map(id => Text(id)).join(", ")})"
}

test "projects with a digit in their names aren't mixed together" {
  expect_order(["I2C-9", "I2C-10", "I2S-9", "I2S-10"])
}

test "a number's size counts, and not its zeros or what follows it" {
  expect_order(["FW-0", "FW-009", "FW-9", "FW-9a", "FW-10", "FW-100000000000000000000"])
}

// Ids such as A2B-10, with few choices for the early parts so that those are often equal.
type Letter = u8 where 'A' <= it <= 'B'
type Series = Int where 8 <= it <= 11
type IdParts = (Letter, Series, Letter, u64)

fn id_from(parts: IdParts) -> TicketId {
  (first, series, last, number) = parts
  TicketId("{Char(first)}{series}{Char(last)}-{number}")
}

test "ids are in the order of their parts" (parts: [IdParts; 4]) {
  expect_order(parts.sorted().map(id => id_from(id)))
}

test remark {
  Progress { required: 2, before: 0, after: 2 } => ""
  Progress { required: 2, before: 2, after: 0 } => ""
  Progress { required: 2, before: 1, after: 2 } => " (2 of 2 changes, was 1)"
  Progress { required: 2, before: 1, after: 0 } => " (0 of 2 changes, was 1)"
}

test "a title can't pass for another ticket's line" {
  text = notes("Z1", "1.0", "1.1", [gained("FW-1", "Fan\n  FW-2: Boot")])
  expect text.contains("  FW-1: Fan\u{fffd}  FW-2: Boot\n")
}

test "a duplicate's id can't pass for another ticket's line, or control the terminal" {
  expect listing([gained("FW-1", also: ["FW-2\n\u{1b}[2J"])], :gained)
    == ["  FW-1: Fan stalls (also FW-2\u{fffd}\u{fffd}[2J)"]
}

test "any ticket takes exactly one line" (id: TicketId, title: Text, also: List<TicketId>) {
  expect notes("Z1", "1.0", "1.1", [gained(id, title, also)]).count("\n") == 10
}
