# Reviews

## 2027-01-08, at b9d6874
**No bug found.** Every odd answer below follows a rule in README.md or NOTES.md.

### What I tried
All of it ran on the built command, against a fake server.
- About 40 histories by hand: chains of copies, undos and redos, ports between boards, strays, third
  lines, and duplicates whose main ticket is elsewhere.
- 10,000 random sets of records, each run both ways, with and without marks, and with `--why`. Nothing
  panicked, accounts agreed with the notes, and marks only changed the grouping or stopped a circle.
- Ids with `/`, `?`, `%` and `..`, titles with line breaks and escapes, JSON that's cut short or has a
  repeated field, odd URLs and command lines, and a full disk.
- Servers that drop, drip, hang or answer 408, 429 or 503. The notes were whole, or there were none.
- A record of 16 MiB and one a byte over, 950,000 changes in one build, and 30,000 builds with a chain
  of 30,000 marks. None took over 5 s.

### For the owner to decide
These could hurt a customer, worst first. The board is Z1, and the move is from a to b, which follows
it. Unless it says otherwise, a is empty, FW-1 requires c, c names FW-1, u undoes c, and the run exits
with 0 and no warning.

1. **A withdrawn fix can still be announced, if the line has it as a copy.** c and u are in another
   line. Build b lists u2, a copy of u, and then p, a copy of c, as a server that sent the newest first
   would. FW-1 is gained. So it is if an earlier build lists p and then u2, and b lists p again. Only
   an undo of the very id is refused. Should a change that's listed again after any undo of it be
   refused too?
2. **A fix is left out if no change of either history names its ticket,** despite rules 4 and 9. Build
   b lists c. FW-2 requires c too, but c names only FW-1. The notes omit FW-2, while `--why FW-2` says
   that b has the fix and a doesn't. It's the same if FW-1 is marked as a duplicate of FW-2, though the
   command then knows the id. If no other ticket requires the change, there's at least a warning.
3. **A ticket that requires a change and also its undo can never be fixed, and its loss reads as a
   gain.** r undoes u, and FW-1 requires c, u and r, as it would if someone entered all of its changes.
   If b lists all three, FW-1 is in part, "(1 of 2 changes, was 0)". If a lists them and b undoes r,
   the fix is withdrawn, but it's under "Fixes you receive only in part", "(1 of 2 changes, was 1)".
   Should such a ticket be refused, or get a warning?
4. **One fault can still get several lines,** though TICKET.md gives a duplicate none (the first open
   question in NOTES.md). Build b lists c, which all of these tickets require.
   - c names FW-9 and FW-10. FW-10 repeats FW-9, which repeats FW-2. Both get a line under "Fixes you
     gain", though joining them would hide nothing.
   - With the same marks, c names FW-2 and FW-10. Both get a line, since FW-9 is never fetched.
   - c names FW-2 and its duplicate FW-9, and FW-2 also requires a change that isn't made yet. The
     same fault is both gained, as FW-9, and received only in part, as FW-2.
5. **A port that forgets its boards gets no warning in a build that's also made for the old board.** c
   is limited to Q7, in another line. Build b, for Z1 and Q7, lists a copy that names no boards. It's
   no stray, so nothing is said. Likewise, if a has c and a port of it to Z1, and b undoes c and names
   no boards, Z1 is taken to keep the fix.
6. **"In part" can mean less than before.** FW-1 requires c, d and e. Build a has c and e, and b undoes
   both and adds d. It's under "Fixes you receive only in part", "(1 of 3 changes, was 2)".
7. **A fix that requires only undos can stay "in part" for ever.** FW-7 requires the undos of c1 and
   c2, and c2 was only ever for Q7. Build a has c1, and b undoes it. Z1 has neither fault, and is told
   "(1 of 2 changes, was 0)".
8. **A duplicate can be shown with counts that aren't its own,** despite rule 10 (the second open
   question). FW-2 requires c and d, its duplicate FW-9 just c, and b undoes c, which a has with d. The
   line ends "(1 of 2 changes, was 2) (also FW-9)", and `--why FW-9` says "0 of 1 changes".
9. **One bad old ticket stops the notes for every later build.** A ticket that only a's changes name is
   marked as its own duplicate, or is missing. There are no notes, and the exit code is 1, though it
   would never have been listed.
