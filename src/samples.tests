// Short ways for tests to write records.
import ./records { Boards, Build, BuildId, Change, ChangeId, Requirement, Ticket, TicketId }

// The usual ticket, which requires c, and its line in the notes. The change c names it.
pub const fan_fault = Ticket { ..ticket("FW-1", ["c"]), title: "The fan stalls" }
pub const fan_line = "FW-1: The fan stalls"
pub const fan_fix = Change { id: "c", tickets: ["FW-1"] }

// A second report of the same fault.
pub const fan_stops = Ticket { ..duplicate("FW-9", "FW-1", ["c"]), title: "Fan stops" }

pub fn made(take id: ChangeId, take boards: Boards? = none) -> Change { Change { id, boards } }

pub fn copied(take id: ChangeId, take source: ChangeId, take boards: Boards? = none) -> Change {
  Change { id, copy_of: source, boards }
}

pub fn undid(take id: ChangeId, take target: ChangeId, take boards: Boards? = none) -> Change {
  Change { id, undoes: target, boards }
}

pub fn build(
  take id: BuildId,
  take follows: BuildId?,
  changes: [Change],
  take boards: Boards = ["Z1"],
) -> Build {
  Build { id, predecessor: some(follows), boards, changes }
}

// A history for the boards Z1 and Z2, with one change in each build.
pub fn history_of(changes: [Change]) -> List<Build> {
  List.filled_by(changes.size, at => Build {
    id: BuildId("{at}"),
    predecessor: some(if at > 0 { BuildId("{at - 1}") } else { none }),
    boards: ["Z1", "Z2"],
    changes: [changes[at]],
  })
}

pub fn by_id(changes: [Change]) -> Map<ChangeId, Change> {
  Map.of(changes, change => (change.id, change))
}

pub fn ticket(take id: TicketId, required: [ChangeId]) -> Ticket {
  Ticket { title: "About {Str(id)}", id, requires: required.map(change => Requirement { change }) }
}

pub fn duplicate(take id: TicketId, take repeated: TicketId, required: [ChangeId]) -> Ticket {
  Ticket { ..ticket(id, required), duplicate_of: repeated }
}

pub fn requiring(report: Ticket, changes: [ChangeId]) -> Ticket {
  Ticket { ..report, requires: changes.map(change => Requirement { change }) }
}
