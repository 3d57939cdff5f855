# Notes

## Rules that must always hold
These go by the records as they're read. The limits in README.md say where that falls short.
1. I'm told that a ticket is fixed only if every change that it requires is in effect for my board.
   A fix that's whole, as below, counts as having them all.
2. A change that was made and then undone between my two builds isn't listed.
3. Each ticket appears once, however often it was copied.
4. If I'm about to gain or lose a fix, I'm told, or I get an error and no notes. That includes any fix
   that requires more than undos and is whole in just one of my builds.
5. A fix that both builds have isn't listed, even if one of them has it as a copy.
6. I never get notes made from part of the records. If one that they need can't be read, I get an
   error instead.
7. I get no notes from a history that lists a change after its own undo.
8. A change that's limited to other boards, by name or inheritance, never brings or takes away my fix.
9. A record that only other boards' requirements lead to never changes or stops my notes.
10. I'm never given notes that list a ticket which requires a change both in effect and undone.
11. A ticket is named after "also" only on the line of a ticket that it repeats, directly or through
    others.
12. An account's listing and counts never disagree with the notes for the same move.
13. A build is named as having a fix only if it's made for my board and has that fix.
14. A change that's named as a cause is listed by the build that's named with it, in that history.

## Other rules
### What a ticket requires
- A ticket that requires nothing on this board is never listed.
- A ticket may name a required change by any copy of it. Copies of one change count as one, and so do
  undos of one change, but a change and its undo count as two, with a line each in an account.
- A required change that's limited to other boards holds a fix back, unless the ticket limits it too.
- A required undo is met while the change that it undoes is withdrawn on this board, whichever boards
  the undo is for. It only gets its ticket listed if that change is in effect in just one of the builds.
  - A ticket that requires only undos is fixed where they're all met, even if the undone changes were
    never there. If some are met and the rest have nothing to undo, it's "not fixed".
  - A ticket that also requires other changes is *whole* where those are in effect and no undone change
    is, whether it was withdrawn or never there. Such a build counts as having all its changes. If just
    one build does, the ticket is gained or lost, and none of its changes gets a warning for differing.
- Whether a ticket requires both an undo and its redo goes by the boards of the two requirements,
  whichever boards the changes themselves name.
- A ticket that requires a change both in effect and undone is never whole, so it would be listed just
  when one of its parts comes or goes. If several would be, the error names one.

### Copies, undos and redos
- An undo takes out every copy of its change on its boards, so undoing a second copy withdraws the
  first too. It stands until it's undone itself, or the change is copied in again, so redoing an undo
  that stands leaves any other standing.
- An undo and its redo bring nothing to a board that never had the change.
- A redo counts as a copy of the original change whenever its undo doesn't stand for this board in
  this line: it was never made, or was redone, or the change has been copied in since. It then only
  reaches the boards that it shares with its undo and with what that undid, unless it's ported by a
  copy that names its own.
- Whether a change is a stray depends on the build that lists it, so one that both histories list may
  be a stray in just one. An undo of a redo counts as an undo, and a redo that counts as a copy has
  brought its change.
- An account calls a stray copy "for other boards", by the boards that it inherits. It says `absent` if
  the history has only a redo for other boards, and neither the change nor a copy.
- A change that's listed after its own undo is refused whatever their boards, and even if the undo has
  been undone since. The error names both changes.
- The warning for a change that no ticket accounts for gives its original's id.

### Duplicates
- A duplicate that keeps its own line does so even if it repeats another duplicate in its section.
- A ticket isn't fetched just because a mark names it, so the marks end at one that wasn't fetched. They
  do lead through a fetched ticket that isn't listed.
- The error for a circle of marks names a ticket of the circle.
- A `duplicate_of` of null is no mark. One that's neither null nor a string makes its ticket unreadable.

### Records and calls
- Both histories are read back to their first builds.
- A broken change that only other tickets require doesn't stop `--why`.
- Ids are compared exactly, including case. A record has to have the id that was asked for.
- An id can't be asked for if it's empty, has a NUL, or has a part that a server could read as `.` or
  `..`. It's called invalid, but only once its record is needed.
- An empty list of boards is refused, and so is a change that two builds list differently. The order of
  its boards and tickets makes no difference, and nor do repeats.
- A call's tries don't depend on how other calls fared, and don't count toward its two minutes of
  waiting. If it's asked for a wait that would go past those, it fails at once.
- Each section is sorted by ticket id, with FW-9 before FW-10. Control characters print as U+FFFD.
