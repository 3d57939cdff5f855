# Reviews

## 2027-01-08, at b9d6874
**No bug found.** Every odd answer below follows a rule in README.md or NOTES.md.

### What I tried
All of it ran on the built command, against a fake server.
- About 40 histories by hand: chains of copies, undos and redos, ports between boards, strays, third
  lines, and duplicates whose main ticket is elsewhere.
- 10,000 random sets of records, each run both ways, with and without marks, and with `--why`. Nothing
  panicked, accounts agreed with the notes, and marks only changed the grouping or stopped a circle.
- Ids with `/`, `?`, `%` and `..`, titles with line breaks and escapes, JSON that's cut short or has a
  repeated field, odd URLs and command lines, and a full disk.
- Servers that drop, drip, hang or answer 408, 429 or 503. The notes were whole, or there were none.
- A record of 16 MiB and one a byte over, 950,000 changes in one build, and 30,000 builds with a chain
  of 30,000 marks. None took over 5 s.

### For the owner to decide
These could hurt a customer, worst first. The board is Z1, and the move is from a to b, which follows
it. Unless it says otherwise, a is empty, FW-1 requires c, c names FW-1, u undoes c, and the run exits
with 0 and no warning.

1. **A withdrawn fix can still be announced, if the line has it as a copy.** c and u are in another
   line. Build b lists u2, a copy of u, and then p, a copy of c, as a server that sent the newest first
   would. FW-1 is gained. So it is if an earlier build lists p and then u2, and b lists p again. Only
   an undo of the very id is refused. Should a change that's listed again after any undo of it be
   refused too?
2. **A fix is left out if no change of either history names its ticket,** despite rules 4 and 9. Build
   b lists c. FW-2 requires c too, but c names only FW-1. The notes omit FW-2, while `--why FW-2` says
   that b has the fix and a doesn't. It's the same if FW-1 is marked as a duplicate of FW-2, though the
   command then knows the id. If no other ticket requires the change, there's at least a warning.
3. **A ticket that requires a change and also its undo can never be fixed, and its loss reads as a
   gain.** r undoes u, and FW-1 requires c, u and r, as it would if someone entered all of its changes.
   If b lists all three, FW-1 is in part, "(1 of 2 changes, was 0)". If a lists them and b undoes r,
   the fix is withdrawn, but it's under "Fixes you receive only in part", "(1 of 2 changes, was 1)".
   Should such a ticket be refused, or get a warning?
4. **One fault can still get several lines,** though TICKET.md gives a duplicate none (the first open
   question in NOTES.md). Build b lists c, which all of these tickets require.
   - c names FW-9 and FW-10. FW-10 repeats FW-9, which repeats FW-2. Both get a line under "Fixes you
     gain", though joining them would hide nothing.
   - With the same marks, c names FW-2 and FW-10. Both get a line, since FW-9 is never fetched.
   - c names FW-2 and its duplicate FW-9, and FW-2 also requires a change that isn't made yet. The
     same fault is both gained, as FW-9, and received only in part, as FW-2.
5. **A port that forgets its boards gets no warning in a build that's also made for the old board.** c
   is limited to Q7, in another line. Build b, for Z1 and Q7, lists a copy that names no boards. It's
   no stray, so nothing is said. Likewise, if a has c and a port of it to Z1, and b undoes c and names
   no boards, Z1 is taken to keep the fix.
6. **"In part" can mean less than before.** FW-1 requires c, d and e. Build a has c and e, and b undoes
   both and adds d. It's under "Fixes you receive only in part", "(1 of 3 changes, was 2)".
7. **A fix that requires only undos can stay "in part" for ever.** FW-7 requires the undos of c1 and
   c2, and c2 was only ever for Q7. Build a has c1, and b undoes it. Z1 has neither fault, and is told
   "(1 of 2 changes, was 0)".
8. **A duplicate can be shown with counts that aren't its own,** despite rule 10 (the second open
   question). FW-2 requires c and d, its duplicate FW-9 just c, and b undoes c, which a has with d. The
   line ends "(1 of 2 changes, was 2) (also FW-9)", and `--why FW-9` says "0 of 1 changes".
9. **One bad old ticket stops the notes for every later build.** A ticket that only a's changes name is
   marked as its own duplicate, or is missing. There are no notes, and the exit code is 1, though it
   would never have been listed.

## 2027-01-08, a second look, at a4939f0
**No bug found.** The first gap below comes nearest, as it turns on how one rule is read.

### What I tried
All of it ran on the built command, against a fake server, and went where the review above didn't.
- Records built from a known answer, by a lab that only applies a change that's out and only undoes
  one that's in. About 15,000 sets had their notes, counts, warnings and accounts compared in full. The
  102 that differed all had the shape of gap 1.
- Answers that are gzipped, chunked, ended by closing, or sent over TLS, and nine odd answers for a
  missing change. Nulls, and deep or odd values in ignored fields. Unicode line breaks in titles.
- Servers with a rate limit, one worker, a short backlog or steady passing faults (gap 3).
- 50,000 warnings to a slow reader, a closed or non-blocking output, and signals during a call and
  during the write. No line was lost, and no run that was cut short exited with 0.
- 5,000 tickets on a change with 2,000 undos and redos took 2 s, and 5,000 strays among 1,000 boards
  took 6 s. On 80,000 changes, five accounts took 0.5 s, and 2,000 took 13 s.
- README.md's `stet release` works in a clean clone.

### For the owner to decide
These are new, and worst first. The setting is that of the list above.

1. **A fix that's brought back by undoing an older undo is missed, with no warning.** Build a lists c,
   u, p (a copy of c) and v, which undoes p. Build b lists r, which undoes u, and so puts c's code back.
   The notes are empty, and `--why FW-1` says that b is "not fixed". If a later build undoes r, its
   customer isn't told of the loss. Yet if p undoes u instead of copying c, FW-1 is gained and then
   lost. NOTES.md leaves v standing, as "redoing one undo leaves any other standing". But it also makes
   r a copy if u "has been redone already", and README.md calls copying a change in again a way to
   redo it. Should a redo count as a copy whenever its undo no longer stands?
2. **A misspelled board can get a withdrawn or partial fix announced, with no warning.** Build b lists
   c and u, and u names the board `z1`. FW-1 is gained. So it is if FW-1 also requires d on `z1`, and
   no build has d. If c names `z1`, the notes are empty. Boards are compared exactly, and only a change
   that names none can be a stray. Should a board that no build of either history is made for get a
   warning?
3. **A server that's busy but working can stop the notes.** Each of these exits with 1.
   - A call can get just one of its "up to four" tries. There are 6,000 tickets, each call takes 40 ms,
     and every fourth ticket gets one 503. After 22 s, the run ended on a ticket's first 503.
   - After 100 calls, the server answers 429 with `Retry-After: 60`. The run ends at once, so a history
     with more tickets than a minute's allowance never gets notes.
   - The server answers one call at a time, in 1.5 s, and there are 24 tickets. The command sends eight
     at once, and they time out in the server's queue. It gave up after 41 s.
4. **A customer isn't told that a known fault arrives.** c is a fix that broke something else, which
   FW-7 reports. FW-7 requires only u, which is in another line, and c names both tickets. Build b
   lists c. The notes say that FW-1 is gained and nothing is lost. From b to a, they don't say that
   FW-7's fault goes. The owner has settled that such a ticket isn't listed, but should it get a warning?
5. **A required copy that the server has forgotten holds back a whole fix for ever.** FW-1 requires c
   and p, which was a copy of c in a retired line and now gets a 404. Build b lists c. FW-1 is in part,
   "(1 of 2 changes, was 0)", and only `--why` shows that p is unknown. A mistyped id does the same.
6. **Records that make no difference to Z1 can stop its notes,** with exit code 1.
   - FW-1 also requires q, but only on Q7. The server answers 403 for q, or q copies a change that it
     doesn't have. The second stops `--why FW-1` too.
   - Two builds list the same change, one with the boards Z1 and Q7, and the other with Q7 and Z1.
