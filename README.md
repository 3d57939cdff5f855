# Notes Between Two Builds

`build-notes --board BOARD FROM TO` prints the fixes that a customer with that motherboard gains,
loses and receives only in part by moving from one firmware build to another. The builds may be in
different product lines, and TO may be the older one. Copies of a change count as that change, and a
change that was made and then undone counts for nothing. With `--why TICKET`, it says instead where
that ticket stands in each build, and why.

## Running it
Build it, and serve the sample records in example/ in place of the lab's two servers:

    stet release -o out/build-notes
    python3 -m http.server 8000 --bind 127.0.0.1 --directory example

Then, in another terminal:

    $ export BUILDS_URL=http://127.0.0.1:8000 TICKETS_URL=http://127.0.0.1:8000
    $ out/build-notes --board Z1 desk-1.1 pro-2.1
    Release notes for Z1, from build desk-1.1 to build pro-2.1

    Fixes you gain
      FW-6: Network boot times out

    Fixes you lose
      FW-3: A USB keyboard is missed at boot

    Fixes you receive only in part
      FW-5: Waking from sleep hangs (1 of 2 changes, was 0)

FW-2 isn't listed because the pro line has a copy of its fix, and FW-4 because its fix was withdrawn.

It exits with 2 for a wrong command line or setting. It prints no notes, and exits with 1, if a record
can't be read, the records contradict each other, a history lists a change after its own undo, an undo
has to name its boards or a listed ticket requires a change both ways (see the limits below), or FROM or
TO isn't made for the board.

## Duplicate tickets
A ticket may have `duplicate_of`, the id of the ticket that it repeats. Its *main ticket* is where
those marks end. The notes name a duplicate at the end of its main ticket's line, after any counts:

    FW-2: The fan stalls (also FW-9, FW-10)

The line keeps the main ticket's title, counts and place. A duplicate is judged by the changes that it
requires itself, and is only named if those get it listed. It keeps a line of its own if its main
ticket is in another section, isn't listed or wasn't fetched, so that no fix is hidden or wrongly
announced. If the fetched tickets' marks run in a circle, there are no notes, and the error names a
ticket of the circle.

## Asking about a ticket
`--why`, which may be repeated, prints an account of each ticket in place of the notes:

    $ out/build-notes --board Z1 --why FW-4 desk-1.1 pro-2.1
    Tickets for Z1, from build desk-1.1 to build pro-2.1

    FW-4: Memory training is slow
      In the notes: not listed
      Build desk-1.1: not fixed (0 of 1 changes)
        needs c5: absent
      Build pro-2.1: not fixed (0 of 1 changes), last fixed in build pro-2.0
        needs c5: withdrawn by c7 in build pro-2.1

In the notes, a ticket is `gained`, `lost`, `received only in part` or `not listed`. If they would
never fetch it, it's `not listed, as neither history names it`.

A build's standing is the first of these that fits. Only builds that are made for your board count,
each judged by its own whole history.

| Standing | Meaning |
|-|-|
| `nothing required` | The ticket requires nothing on your board |
| `fixed since build B` | Every build from B on has had the fix, and B is the oldest such build |
| `not affected` | It requires only undos, and nothing that they undo is in effect or withdrawn |
| `not fixed (1 of 2 changes)` | Counted as in the notes. `last fixed in build B` names the newest build that had the fix, if any did |

Each required change has a `needs` line under its original's id, which its copies and redos share. A
required undo reads `needs CHANGE undone`, with the id and state of the original that it takes out.
The state is the first of these that fits. B is the build that lists L, whatever its boards.

| State | Meaning |
|-|-|
| `in effect by L in build B` | L last put it into effect. A copy that arrived while it was in effect doesn't count |
| `withdrawn by L in build B` | L is the oldest undo that still stands |
| `for other boards as L in build B` | The history lists it or copies of it, but only for other boards. L is the oldest |
| `unknown to the build server` | That server gives a 404 for it |
| `absent` | None of those |

Only the given tickets are fetched, so a broken ticket elsewhere doesn't matter. Nor do marks: a
duplicate gets its own account, with its own counts, even in a circle. Anything else that stops the
notes stops the accounts too. Strays get their warning, but a change that no ticket accounts for gets
none.

## A limit: changes that don't say which board they're for
A *stray* is a copy, an undo or a redo that names no boards, and inherits neither your board nor any
of its own build's. A copy of Q7's undo, in a build without Q7, is one. The records can't say which
board was meant, and the command doesn't guess.
- A stray undo, or a stray copy of an undo, is refused if its history has already brought that change
  to your board, even if it has been withdrawn since. The error names the stray and its build, and
  there are no notes until the stray names its boards.
- Any other stray does nothing on your board. **So if it's a port that forgot its boards, the notes
  miss it.** If it's a stray in just one of the two histories, standard error gets this line once, and
  the exit code is still 0:

      build-notes: warning: change ID inherits none of its build's boards

## A limit: tickets that require a change both ways
If a ticket requires an undo and also a redo of that undo, both on your board, the undo isn't required.
So a ticket may list a change, its undo and the redo, or copies of them, and it just requires the change.

If it then still requires one change both in effect and undone, the records can't say which is meant.
Where the notes would list that ticket, there are none, and no accounts if `--why` asks about it:

    build-notes: ticket FW-1 requires change c both in effect and undone

Where they wouldn't list it, it stops nothing, and its account has a line for each of the two.

## A limit: misspelled boards
Boards are compared exactly. **A misspelled board, such as `z1` for `Z1`, counts as another board, and
gets no warning.** On a change, it hides the fix. On an undo or a requirement, it can get a withdrawn or
partial fix announced.

## What the servers send
Each answers a GET with JSON. Fields marked `?` may be left out, and any others are ignored.

| Call | Record |
|-|-|
| `BUILDS_URL/builds/ID` | `id`, `predecessor` (null for a first build), the `boards` that it's made for, and its `changes` since the predecessor, oldest first |
| `BUILDS_URL/changes/ID` | One change, as in a build's list: `id`, `tickets?`, the `boards?` that it's limited to, and either `copy_of?` or `undoes?`. It's asked only for changes that are in neither build's history, and not for those that only other boards' requirements lead to |
| `TICKETS_URL/tickets/ID` | `id`, `title`, the id that it's a `duplicate_of?`, and what it `requires`: a list of a `change` and the `boards?` that need it |

A change is redone by undoing its undo, or by copying it in again under a new id.

A busy server only slows the notes down. Each call gets four tries, and waits as `Retry-After` asks for
up to two minutes in all. A call that still fails stops the notes.

## What's proved and what's tested
The proofs begin at the records as they were read. Three limits apply to all of them:
- They cover only the tickets that are fetched. The notes find a ticket through the histories' changes,
  or what those copy or undo. **If none of those names it, it's left out, even if its fix comes or goes.**
- They cover what's decided about each ticket, and which line of the notes it gets. Putting that into
  words, with the right ids, titles, builds and counts, is only tested.
- They don't rule out a panic, or say how long a run takes.

**Proved about gathering** (src/gather.stet, src/lineage.stet)
- Each history runs link by link from a first build to the one that was asked for.
- The notes fetch every ticket that a history's own changes name. `--why` fetches the given tickets
  and no others.
- Two listings of one change are refused just if they differ in more than the order of their boards
  and tickets, and repeats among those.
- The search for other changes starts only from what the histories' changes copy or undo, and from what
  the fetched tickets require on this board. That it follows just their links is only tested.
- There are no notes or accounts if a fetch fails for good. Which answers count as failures is only
  tested. A 404 for a change isn't one.
- Every change is traced to its original and its boards, and a redo to the undo that it reverses.
  Tracing never refuses changes whose links are all there and run in no circle.

**Proved about what's in effect** (src/firmware.stet, by the definition in src/timeline.stet)
- A change is in effect just when the build's history made it for the board, and no undo of it for
  that board still stands. A change that names or inherits only other boards counts for nothing.

**Proved about the fetched tickets** (src/compare.stet)

Here and below, a ticket doesn't require an undo on a board where it requires a redo of that undo.
- A ticket is announced as fixed only if every change that it requires for the board is in effect. A
  required undo is met if any undo of that change stands. If the ticket requires more than undos, it's
  also met if the build never had that change.
- A ticket is listed only if a change that it depends on is in effect in just one of the two builds.
- Each ticket is listed at most once.
- If a fix requires more than undos, and just one build has all of it, it's listed as gained or lost.
- Otherwise, if a part of a fix arrives, the ticket is listed as gained if the fix is then whole, and
  as in part if it isn't. If parts only go, it's listed as lost. Here the undo of a change that one of
  the builds never had doesn't count as arriving or going.

**Proved about duplicates** (src/duplicates.stet)
- Whatever the marks say, each listed ticket is named just once, in its own section, and no other
  ticket is named.
- A ticket is named after "also" just when its main ticket is in the same section, and then on that
  ticket's line. Marks aren't followed through a ticket that wasn't fetched, so a duplicate of one
  keeps its own line.
- Where no ticket is marked, each listed ticket has a line to itself, with its own title and counts.

**Proved about refusals** (src/order.stet, src/firmware.stet, src/difference.stet, src/duplicates.stet)
- There are no notes if either history lists a change after one that undoes that very id. If the undo
  names another copy of the change, or is itself a copy, the change counts as made afresh.
- There are none if a history has a stray undo of a change that it had brought to the board.
- There are none if they would list a ticket that requires a change both in effect and undone.
- There are none if the fetched tickets' marks run in a circle, and the error names one of its tickets.
- Once the records are gathered and their changes traced, nothing else is refused.

**Proved again from the change lists,** in case "in effect" is defined wrongly (src/difference.stet)

A change is *plainly in* a build if it was made or copied for this board, with no later undo for it. A
redo of this board's change counts as a copy if the board never got its undo, or has had the change
copied in since. A change is *plainly out* if it's in no build of the history, is there only for other
boards, or was undone for this board after it was last made, copied or redone for it.
- A fix isn't announced if, in the new build, one of its changes is plainly out, or one that it has to
  undo is plainly in.
- A ticket isn't listed if each of its changes is plainly in both builds, or plainly out of both. So
  a change that was made and then undone lists nothing, unless the older build already had a copy.
- A fix that requires more than undos is listed as gained or lost if, in one build, its changes are
  plainly in and those that it has to undo are plainly out, while the other build has one of them
  plainly the other way.

**Proved about accounts** (src/account.stet, src/standing.stet, src/trail.stet)
- Each given ticket has one account. The same histories are refused as for the notes, and so is a given
  ticket that they would list though it requires a change both ways. But an account may say "gained"
  where another ticket's records would stop the notes altogether.
- Unless it says "neither history names it", an account gives the section and counts that the notes
  work out for that ticket from the same changes. But a duplicate that's named after "also" is printed
  beside its main ticket's counts, which may differ.
- "Neither history names it" is never said of a ticket that a history's own change names.
- A build is named as having a fix only if it's made for the board, and its own history has the fix
  by the rule that the notes use.
- A change that's named as a cause is listed by the build that's named with it, in that history.
- Each standing and each state is the one that the tables above give, apart from the counts.

**Proved about printing** (src/report.stet, src/main.stet)
- The notes are written once. Each listed ticket, with any duplicates that join it, gets exactly one
  line, under its own heading, and no title or id can add a line or pass for a heading.
- The accounts are written once too, and no title or id can add a line to them.

**Only tested**
- Reading the command line, the HTTP calls with their tries, waits and JSON, and that a record is passed
  on as it was sent. These run against fake servers, which also fail.
- That gathering succeeds when the records are sound, and that `main` prints nothing else.
- Fetching the changes that are in neither history, and the tickets that only they name. The proofs
  take a required change that wasn't fetched as not yet made, and "unknown to the build server".
- That the changes which the notes fetch for other tickets make no difference to a ticket's account.
- The "(1 of 2 changes, was 0)" counts, the order of tickets in a section and after "also", the
  warnings, and which changes an error names.
- In an account, the order of the "needs" lines, that copies share one, which tickets are said to be
  named by neither history, and that marks make no difference.

For those, the whole command runs on generated builds and tickets, and its calls, notes, accounts and
warnings are compared with a slow model's. Accounts are also compared with the notes that a second run
prints. A script runs the built command on 4,000 builds with 89,000 changes, with and without `--why`,
with a ticket that lists 50,000 undos and redos, and with a chain of marks through 2,000 tickets.

Five laws are tested without the model: an undo that's then undone changes nothing, a withdrawn fix
comes back if what brought it is ported in again, a change that goes back and forth is where its last
turn left it, changes for other boards make no difference unless they're refused, and nor do other
boards' requirements.

**Checked on every run:** circular links, a copy or an undo of a missing change, a change that two
builds list differently, a record with the wrong id, and that both builds are made for the board.
