# Notes

## Open questions
None.

## Rules that must always hold
1. I'm told that a ticket is fixed only if every change that it requires is in effect for my board.
   A fix that's whole, as below, counts as having them all.
2. A change that was made and then undone between my two builds isn't listed.
3. Each ticket appears once, however often it was copied.
4. If I'm about to gain or lose a fix, I'm told, or I get an error and no notes.
5. A fix that both builds have isn't listed, even if one of them has it as a copy.
6. I never get notes made from part of the records. If one that they need can't be read, I get an
   error instead.
7. I get no notes from a history that lists a change after its own undo.
8. A change that's limited to other boards, by name or inheritance, never brings or takes away my fix.
9. If a fix that requires more than undos is whole in just one of my builds, I'm told.
10. An account's listing and counts never disagree with the notes for the same move.
11. A build is named as having a fix only if it's made for my board and has that fix.
12. A change that's named as a cause is listed by the build that's named with it, in that history.
13. A ticket is named after "also" only on the line of a ticket that it repeats, directly or through
    others.
14. Where no ticket is marked as a duplicate, the notes are just as they were before there were marks.
15. I'm never given notes that list a ticket which requires a change both in effect and undone.
16. A record that only other boards' requirements lead to never changes or stops my notes.

## Other rules
- The servers' API is the one in README.md, with each build's changes oldest first.
- A ticket that isn't complete in the new build is "in part" if any of its changes arrives, and
  otherwise "lost" if any goes, even if the customer only ever had a part.
- A ticket may name a required change by any copy of it. Several copies count as one change.
- If a ticket requires both an undo and a redo of that undo on this board, the undo isn't required.
  That goes by the boards of the two requirements, whichever boards the changes themselves name.
- A ticket that still requires a change both in effect and undone is never whole, so it would be listed
  just when one of its parts comes or goes. If several would be, the error names one.
- A ticket that requires nothing on this board is never listed.
- A required change that's limited to other boards holds a fix back, unless the ticket limits it too.
- A ticket that the server doesn't have stops the notes, even an old one. It only stops `--why` if
  it's asked about.
- A required change that gets a 404 from the build server is taken as not yet made.
- A ticket may require an undo. That's met while the undone change is withdrawn, but it only gets
  the ticket listed if that change is in effect in one of the two builds.
- But a ticket that requires both undos and other changes on this board is *whole* in a build where
  those others are in effect and no undone change is, whether it was withdrawn or never there. If
  it's whole in just one build, it's gained or lost, that build counts as having all its changes, and
  none of them gets a warning for differing. The other build's count, and a ticket that's whole in
  both or neither, go by the rule above.
- That goes for a required undo that's limited to other boards too: beside other changes, it only
  holds the fix back while the undone change is in effect on this board.
- A ticket that requires only undos isn't listed for a customer who never had what they undo.
- A copy or an undo that names no boards inherits those of the change that it copies or undoes.
- Whether a change is a stray (see README.md) depends on the build that lists it, so one that both
  histories list may be a stray in just one. An undo of a redo counts as an undo, and a redo that
  counts as a copy has brought its change.
- An undo takes out every copy of its change on its boards, so undoing a second copy withdraws the
  first too. It stands until it's undone itself, or the change is copied in again, so redoing an undo
  that stands leaves any other standing.
- An undo and its redo bring nothing to a board that never had the change.
- A redo counts as a copy of the original change whenever its undo doesn't stand for this board in
  this line: it was never made, or was redone, or the change has been copied in since. It then only
  reaches the boards that it shares with its undo and with what that undid, unless it's ported by a
  copy that names its own.
- Both histories are read back to their first builds, with every ticket that's named by their
  changes, or by what those copy or undo. `--why` reads the given tickets in place of those, so a
  broken change that only another ticket requires doesn't stop it either.
- A change that differs between the builds, but that no ticket accounts for, gets a warning on
  standard error, under its original's id. The exit code is still 0.
- In an account, several undos of one change share a line, as they count as one change. A change and
  its undo get a line each.
- A ticket that requires only undos is fixed in a build where they all stand, even if the undone
  changes were never there. If some stand and the rest have nothing to undo, it's "not fixed".
- An account calls a stray copy "for other boards", by the boards that it inherits.
- An account says `absent` if the history has only a redo for other boards, and neither the change nor
  a copy.
- A duplicate that keeps its own line does so even if it repeats another duplicate in its section. One
  whose counts alone differ from its main ticket's doesn't keep it, so only `--why` gives its counts.
- A ticket isn't fetched just because a mark names it, so the marks end at one that wasn't fetched. They
  do lead through a fetched ticket that isn't listed.
- A circle of marks among the fetched tickets stops the notes, even if none of them would be listed. It
  never stops `--why`.
- A `duplicate_of` of null is no mark. One that's neither null nor a string makes its ticket unreadable.
- Ids and boards are compared exactly, including case. A record has to have the id that was asked for.
- An id can't be asked for if it's empty, has a NUL, or has a part that a server could read as `.` or
  `..`. It's called invalid, but only once its record is needed.
- A history is out of order if it lists a change after one whose `undoes` is that very id, whatever
  their boards, and even if the undo has been undone since. The error names both changes.
- An empty list of boards is refused, and so is a change that two builds list differently. The order of
  its boards and tickets makes no difference, and nor do repeats.
- Each section is sorted by ticket id, with FW-9 before FW-10. Control characters print as U+FFFD.
- Each call is tried up to four times, for 10 s each, however other calls fared. It waits as
  Retry-After asks, for up to two minutes in all, not counting its tries. If it's asked for a wait that
  would go past that, it fails at once.
- A record may be up to 16 MiB, and redirects aren't followed.
