# Notes Between Two Builds

`build-notes` tells a customer what will be different if they move their motherboard from one firmware
build to another. It reads the builds' change lists from the lab's build server, and the tickets that
they name from its ticket server. It then prints the fixes that the customer gains, loses and receives
only in part.

    build-notes --board BOARD [--why TICKET]... FROM TO

The two builds may be in different product lines, and TO may be the older one. A copy of a change
counts as that change, and a change that was made and then undone counts for nothing. A change is
redone by undoing its undo, or by copying it in again under a new id.

## Running it
Build it, and serve the sample records in example/ in place of the lab's two servers:

    stet release -o out/build-notes
    python3 -m http.server 8000 --bind 127.0.0.1 --directory example

Then, in another terminal:

    $ export BUILDS_URL=http://127.0.0.1:8000 TICKETS_URL=http://127.0.0.1:8000
    $ out/build-notes --board Z1 desk-1.1 pro-2.1
    Release notes for Z1, from build desk-1.1 to build pro-2.1

    Fixes you gain
      FW-6: Network boot times out

    Fixes you lose
      FW-3: A USB keyboard is missed at boot

    Fixes you receive only in part
      FW-5: Waking from sleep hangs (1 of 2 changes, was 0)

FW-2 isn't listed because the pro line has a copy of its fix, and FW-4 because its fix was withdrawn.

The command exits with 2 for a wrong command line or setting. It prints no notes, and exits with 1, if
a record can't be read, the records contradict each other, or FROM or TO isn't made for the board. The
[limits](#limits) give the other cases that it refuses. A warning goes to standard error, and leaves
the exit code at 0. There's one for each change that's in effect in just one of the builds, but that no
ticket accounts for.

## Reading the notes
A ticket's fix is the changes that it requires on your board. A change is *in effect* in a build if
that build's history made it for your board, and no undo of it still stands there.

| Section | A ticket is listed there if |
|-|-|
| Fixes you gain | TO has the whole fix, and FROM doesn't. |
| Fixes you lose | FROM has some or all of the fix, part of that goes, and no other part arrives. |
| Fixes you receive only in part | A part of the fix arrives, but TO doesn't have the whole of it. Other parts may go, so TO can even have less than FROM. |

Any other ticket is left out. A ticket may also require that a change is undone. If it requires other
changes too, a build that never had the undone change doesn't need the undo. If it requires only undos,
it isn't always listed as the table says (see the limits).

"(1 of 2 changes, was 0)" means that the ticket requires two changes on your board, of which TO has one
and FROM has none. The counts are left out if one build has all the changes and the other has none.

A ticket may be marked as a duplicate of another, and its *main ticket* is where those marks end. The
notes name a duplicate at the end of its main ticket's line, after any counts:

    FW-2: The fan stalls (also FW-9, FW-10)

The line keeps the main ticket's title, counts and place. A duplicate is judged by the changes that it
requires itself, and is only named if those get it listed.

## Asking about a ticket
`--why`, which may be repeated, prints an account of each ticket in place of the notes:

    $ out/build-notes --board Z1 --why FW-4 desk-1.1 pro-2.1
    Tickets for Z1, from build desk-1.1 to build pro-2.1

    FW-4: Memory training is slow
      In the notes: not listed
      Build desk-1.1: not fixed (0 of 1 changes)
        needs c5: absent
      Build pro-2.1: not fixed (0 of 1 changes), last fixed in build pro-2.0
        needs c5: withdrawn by c7 in build pro-2.1

In the notes, a ticket is `gained`, `lost`, `received only in part` or `not listed`. If they would
never fetch it, it's `not listed, as neither history names it`.

A build's verdict is the first of these that fits. Only builds that are made for your board count,
each judged by its own whole history.

| Verdict | Meaning |
|-|-|
| `nothing required` | The ticket requires nothing on your board |
| `fixed since build B` | Every build from B on has had the fix, and B is the oldest such build |
| `not affected` | It requires only undos, and nothing that they undo is in effect or withdrawn |
| `not fixed (1 of 2 changes)` | Counted as in the notes. `last fixed in build B` names the newest build that had the fix, if any did |

Each required change has a `needs` line under its original's id, which its copies and redos share. A
required undo reads `needs CHANGE undone`, with the id and state of the original that it takes out.
The state is the first of these that fits. B is the build that lists L, whatever its boards.

| State | Meaning |
|-|-|
| `in effect by L in build B` | L last put it into effect. A copy that arrived while it was in effect doesn't count |
| `withdrawn by L in build B` | L is the oldest undo that still stands |
| `for other boards as L in build B` | The history lists it or copies of it, but only for other boards. L is the oldest |
| `unknown to the build server` | That server gives a 404 for it |
| `absent` | None of those |

Only the given tickets are fetched, so a broken ticket elsewhere doesn't matter. Nor do marks: a
duplicate gets its own account, with its own counts, even in a circle. Anything else that stops the
notes stops the accounts too. Strays get their warning, but a change that no ticket accounts for gets
none.

## Limits
These can make the notes miss a fix, or announce one wrongly.
- **A ticket that no change names is left out, even if its fix comes or goes.** The notes only find a
  ticket through the two histories' changes, or what those copy or undo. `--why` can still assess it.
- **A misspelled board, such as `z1` for `Z1`, counts as another board, and gets no warning.** On a
  change, it hides the fix. On an undo or a requirement, it can get a withdrawn or partial fix announced.
- **A port that names no boards is missed.** A copy, an undo or a redo that names no boards inherits
  those of its source, so a copy of a change for Q7 does nothing on Z1. It's a *stray* if it inherits
  neither your board nor any of its own build's, and the command doesn't guess which board was meant.
  - A stray undo, or a stray copy of an undo, is refused if its history has already brought that change
    to your board, even if it has been withdrawn since. The error names the stray and its build.
  - Any other stray does nothing. If it's a stray in just one of the two histories, it gets the warning
    `change ID inherits none of its build's boards`, once.
  - In a build that's also made for the old board, such a change is no stray. So a port gets no warning
    there, and nor does an undo that was meant for your board too.
- **A change that's listed after its undo can pass for being made afresh.** That's only refused if the
  undo names that very id. If the undo names another copy, or is itself a copy, the fix is announced.
- **A required copy that gets a 404 holds its fix back,** even if the build has its original. Any change
  that the build server doesn't know is taken as not yet made, and only `--why` says that it's unknown.
- **A fix that requires only undos can stay "in part" for ever.** Each of its undos has to stand on your
  board, even one of a change that your board never had. Such a ticket is also only listed if an undone
  change is in effect in one of your builds and withdrawn in the other. So you aren't told that its
  fault arrives if you come from a build that never had that change.
- **One fault can get several lines.** A duplicate keeps its own line if its main ticket is in another
  section, isn't listed or wasn't fetched, so that no fix is hidden or wrongly announced. One that does
  share a line is shown beside its main ticket's counts, and only `--why` gives its own.

These stop the notes.
- **A ticket can't require a change both in effect and undone.** It may list a change, its undo and the
  redo, or copies of them, since an undo isn't required beside its redo. But if it still requires one
  change both ways, and the notes would list it, there are none, and no accounts if `--why` asks about
  it. If they wouldn't list it, it stops nothing.
- **One bad ticket stops the notes, however old it is,** even if it wouldn't be listed. That's so if a
  ticket that they fetch is missing or unreadable, or if those tickets' marks run in a circle.
- **A slow server with one worker can time out,** since the command makes up to eight calls at once and
  they wait in that server's queue. Each call gets four tries of 10 seconds, and also waits as
  `Retry-After` asks for up to two minutes in all.
- **A record may be up to 16 MiB,** and redirects aren't followed.

## What the servers send
Each answers a GET with JSON. Fields marked `?` may be left out, and any others are ignored.

| Call | Record |
|-|-|
| `BUILDS_URL/builds/ID` | `id`, `predecessor` (null for a first build), the `boards` that it's made for, and its `changes` since the predecessor, oldest first |
| `BUILDS_URL/changes/ID` | One change, as in a build's list: `id`, `tickets?`, the `boards?` that it's limited to, and either `copy_of?` or `undoes?`. It's asked only for changes that are in neither build's history, and not for those that only other boards' requirements lead to |
| `TICKETS_URL/tickets/ID` | `id`, `title`, the id that it's a `duplicate_of?`, and what it `requires`: a list of a `change` and the `boards?` that need it |

## What's proved and what's tested
The proofs begin at the records as they were read. Three limits apply to all of them:
- They cover only the tickets that are fetched. The notes find a ticket through the histories' changes,
  or what those copy or undo. **If none of those names it, it's left out, even if its fix comes or goes.**
- They cover what's decided about each ticket, and which line of the notes it gets. Putting that into
  words, with the right ids, titles, builds and counts, is only tested.
- They don't rule out a panic, or say how long a run takes.

**Proved about gathering** (src/gather.stet, src/lineage.stet)
- Each history runs link by link from a first build to the one that was asked for.
- The notes fetch every ticket that a history's own changes name. `--why` fetches the given tickets
  and no others.
- Two listings of one change are refused just if they differ in more than the order of their boards
  and tickets, and repeats among those.
- The search for other changes starts only from what the histories' changes copy or undo, and from what
  the fetched tickets require on this board. That it follows just their links is only tested.
- There are no notes or accounts if a fetch fails for good. Which answers count as failures is only
  tested. A 404 for a change isn't one.
- Every change is traced to its original and its boards, and a redo to the undo that it reverses.
  Tracing never refuses changes whose links are all there and run in no circle.

**Proved about what's in effect** (src/firmware.stet, by the definition in src/timeline.stet)
- A change is in effect just when the build's history made it for the board, and no undo of it for
  that board still stands. A change that names or inherits only other boards counts for nothing.

**Proved about the fetched tickets** (src/compare.stet)

Here and below, a ticket doesn't require an undo on a board where it requires a redo of that undo.
- A ticket is announced as fixed only if every change that it requires for the board is in effect. A
  required undo is met if any undo of that change stands. If the ticket requires more than undos, it's
  also met if the build never had that change.
- A ticket is listed only if a change that it depends on is in effect in just one of the two builds.
- Each ticket is listed at most once.
- If a fix requires more than undos, and just one build has all of it, it's listed as gained or lost.
- Otherwise, if a part of a fix arrives, the ticket is listed as gained if the fix is then whole, and
  as in part if it isn't. If parts only go, it's listed as lost. Here the undo of a change that one of
  the builds never had doesn't count as arriving or going.

**Proved about duplicates** (src/duplicates.stet)
- Whatever the marks say, each listed ticket is named just once, in its own section, and no other
  ticket is named.
- A ticket is named after "also" just when its main ticket is in the same section, and then on that
  ticket's line. Marks aren't followed through a ticket that wasn't fetched, so a duplicate of one
  keeps its own line.
- Where no ticket is marked, each listed ticket has a line to itself, with its own title and counts.

**Proved about refusals** (src/order.stet, src/firmware.stet, src/difference.stet, src/duplicates.stet)
- There are no notes if either history lists a change after one that undoes that very id. If the undo
  names another copy of the change, or is itself a copy, the change counts as made afresh.
- There are none if a history has a stray undo of a change that it had brought to the board.
- There are none if they would list a ticket that requires a change both in effect and undone.
- There are none if the fetched tickets' marks run in a circle, and the error names one of its tickets.
- Once the records are gathered and their changes traced, nothing else is refused.

**Proved again from the change lists,** in case "in effect" is defined wrongly (src/difference.stet)

A change is *plainly in* a build if it was made or copied for this board, with no later undo for it. A
redo of this board's change counts as a copy if the board never got its undo, or has had the change
copied in since. A change is *plainly out* if it's in no build of the history, is there only for other
boards, or was undone for this board after it was last made, copied or redone for it.
- A fix isn't announced if, in the new build, one of its changes is plainly out, or one that it has to
  undo is plainly in.
- A ticket isn't listed if each of its changes is plainly in both builds, or plainly out of both. So
  a change that was made and then undone lists nothing, unless the older build already had a copy.
- A fix that requires more than undos is listed as gained or lost if, in one build, its changes are
  plainly in and those that it has to undo are plainly out, while the other build has one of them
  plainly the other way.

**Proved about accounts** (src/account.stet, src/standing.stet, src/trail.stet)
- Each given ticket has one account. The same histories are refused as for the notes, and so is a given
  ticket that they would list though it requires a change both ways. But an account may say "gained"
  where another ticket's records would stop the notes altogether.
- Unless it says "neither history names it", an account gives the section and counts that the notes
  work out for that ticket from the same changes. But a duplicate that's named after "also" is printed
  beside its main ticket's counts, which may differ.
- "Neither history names it" is never said of a ticket that a history's own change names.
- A build is named as having a fix only if it's made for the board, and its own history has the fix
  by the rule that the notes use.
- A change that's named as a cause is listed by the build that's named with it, in that history.
- Each standing and each state is the one that the tables above give, apart from the counts.

**Proved about printing** (src/report.stet, src/main.stet)
- The notes are written once. Each listed ticket, with any duplicates that join it, gets exactly one
  line, under its own heading, and no title or id can add a line or pass for a heading.
- The accounts are written once too, and no title or id can add a line to them.

**Only tested**
- Reading the command line, the HTTP calls with their tries, waits and JSON, and that a record is passed
  on as it was sent. These run against fake servers, which also fail.
- That gathering succeeds when the records are sound, and that `main` prints nothing else.
- Fetching the changes that are in neither history, and the tickets that only they name. The proofs
  take a required change that wasn't fetched as not yet made, and "unknown to the build server".
- That the changes which the notes fetch for other tickets make no difference to a ticket's account.
- The "(1 of 2 changes, was 0)" counts, the order of tickets in a section and after "also", the
  warnings, and which changes an error names.
- In an account, the order of the "needs" lines, that copies share one, which tickets are said to be
  named by neither history, and that marks make no difference.

For those, the whole command runs on generated builds and tickets, and its calls, notes, accounts and
warnings are compared with a slow model's. Accounts are also compared with the notes that a second run
prints. A script runs the built command on 4,000 builds with 89,000 changes, with and without `--why`,
with a ticket that lists 50,000 undos and redos, and with a chain of marks through 2,000 tickets.

Five laws are tested without the model: an undo that's then undone changes nothing, a withdrawn fix
comes back if what brought it is ported in again, a change that goes back and forth is where its last
turn left it, changes for other boards make no difference unless they're refused, and nor do other
boards' requirements.

**Checked on every run:** circular links, a copy or an undo of a missing change, a change that two
builds list differently, a record with the wrong id, and that both builds are made for the board.
