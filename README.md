# Notes Between Two Builds

`build-notes` tells a customer what will be different if they move their motherboard from one firmware
build to another. It reads the builds' change lists from the lab's build server, and the tickets that
they name from its ticket server. It then prints the fixes that the customer gains, loses and receives
only in part.

    build-notes --board BOARD [--why TICKET]... FROM TO

The two builds may be in different product lines, and TO may be the older one. A copy of a change
counts as that change, and a change that was made and then undone counts for nothing. A change is
redone by undoing its undo, or by copying it in again under a new id.

## Running it
Build it, and serve the sample records in example/ in place of the lab's two servers:

    stet release -o out/build-notes
    python3 -m http.server 8000 --bind 127.0.0.1 --directory example

Then, in another terminal:

    $ export BUILDS_URL=http://127.0.0.1:8000 TICKETS_URL=http://127.0.0.1:8000
    $ out/build-notes --board Z1 desk-1.1 pro-2.1
    Release notes for Z1, from build desk-1.1 to build pro-2.1

    Fixes you gain
      FW-6: Network boot times out

    Fixes you lose
      FW-3: A USB keyboard is missed at boot

    Fixes you receive only in part
      FW-5: Waking from sleep hangs (1 of 2 changes, was 0)

FW-2 isn't listed because the pro line has a copy of its fix, and FW-4 because its fix was withdrawn.

The command exits with 2 for a wrong command line or setting. It prints no notes, and exits with 1, if
a record can't be read, the records contradict each other, or FROM or TO isn't made for the board. The
[limits](#limits) give the other cases that it refuses. A warning goes to standard error, and leaves
the exit code at 0. There's one for each change that's in effect in just one of the builds, but that no
ticket accounts for.

## Reading the notes
A ticket's fix is the changes that it requires on your board. A change is *in effect* in a build if
that build's history made it for your board, and no undo of it still stands there.

| Section | A ticket is listed there if |
|-|-|
| Fixes you gain | TO has the whole fix, and FROM doesn't. |
| Fixes you lose | FROM has some or all of the fix, part of that goes, and no other part arrives. |
| Fixes you receive only in part | A part of the fix arrives, but TO doesn't have the whole of it. Other parts may go, so TO can even have less than FROM. |

Any other ticket is left out. A ticket may also require that a change is undone. If it requires other
changes too, a build that never had the undone change doesn't need the undo. If it requires only undos,
it isn't always listed as the table says (see the limits).

"(1 of 2 changes, was 0)" means that the ticket requires two changes on your board, of which TO has one
and FROM has none. The counts are left out if one build has all the changes and the other has none.

A ticket may be marked as a duplicate of another, and its *main ticket* is where those marks end. The
notes name a duplicate at the end of its main ticket's line, after any counts:

    FW-2: The fan stalls (also FW-9, FW-10)

The line keeps the main ticket's title, counts and place. A duplicate is judged by the changes that it
requires itself, and is only named if those get it listed.

## Asking about a ticket
`--why`, which may be repeated, prints an account of each ticket in place of the notes:

    $ out/build-notes --board Z1 --why FW-4 desk-1.1 pro-2.1
    Tickets for Z1, from build desk-1.1 to build pro-2.1

    FW-4: Memory training is slow
      In the notes: not listed
      Build desk-1.1: not fixed (0 of 1 changes)
        needs c5: absent
      Build pro-2.1: not fixed (0 of 1 changes), last fixed in build pro-2.0
        needs c5: withdrawn by c7 in build pro-2.1

In the notes, a ticket is `gained`, `lost`, `received only in part` or `not listed`. If they would
never fetch it, it's `not listed, as neither history names it`.

A build's verdict is the first of these that fits. Only builds that are made for your board count,
each judged by its own whole history.

| Verdict | Meaning |
|-|-|
| `nothing required` | The ticket requires nothing on your board |
| `fixed since build B` | Every build from B on has had the fix, and B is the oldest such build |
| `not affected` | It requires only undos, and nothing that they undo is in effect or withdrawn |
| `not fixed (1 of 2 changes)` | Counted as in the notes. `last fixed in build B` names the newest build that had the fix, if any did |

Each required change has a `needs` line under its original's id, which its copies and redos share. A
required undo reads `needs CHANGE undone`, with the id and state of the original that it takes out.
The state is the first of these that fits. B is the build that lists L, whatever its boards.

| State | Meaning |
|-|-|
| `in effect by L in build B` | L last put it into effect. A copy that arrived while it was in effect doesn't count |
| `withdrawn by L in build B` | L is the oldest undo that still stands |
| `for other boards as L in build B` | The history lists it or copies of it, but only for other boards. L is the oldest |
| `unknown to the build server` | That server gives a 404 for it |
| `absent` | None of those |

Only the given tickets are fetched, so a broken ticket elsewhere doesn't matter. Nor do marks: a
duplicate gets its own account, with its own counts, even in a circle. Anything else that stops the
notes stops the accounts too. Strays get their warning, but a change that no ticket accounts for gets
none.

## Limits
These can make the notes miss a fix, or announce one wrongly.
- **A ticket that no change names is left out, even if its fix comes or goes.** The notes only find a
  ticket through the two histories' changes, or what those copy or undo. `--why` can still assess it.
- **A misspelled board, such as `z1` for `Z1`, counts as another board, and gets no warning.** On a
  change, it hides the fix. On an undo or a requirement, it can get a withdrawn or partial fix
  announced.
- **A port that names no boards is missed.** A copy, an undo or a redo that names no boards inherits
  those of its source, so a copy of a change for Q7 does nothing on Z1. It's a *stray* if it inherits
  neither your board nor any of its own build's, and the command doesn't guess which board was meant.
  - A stray undo, or a stray copy of an undo, is refused if its history has already brought that change
    to your board, even if it has been withdrawn since. The error names the stray and its build.
  - Any other stray does nothing. If it's a stray in just one of the two histories, it gets the warning
    `change ID inherits none of its build's boards`, once.
  - In a build that's also made for the old board, such a change is no stray. So a port gets no warning
    there, and nor does an undo that was meant for your board too.
- **A change that's listed after its undo can pass for being made afresh.** That's only refused if the
  undo names that very id. If the undo names another copy, or is itself a copy, the fix is announced.
- **A required copy that gets a 404 holds its fix back,** even if the build has its original. Any change
  that the build server doesn't know is taken as not yet made, and only `--why` says that it's unknown.
- **A fix that requires only undos can stay "in part" for ever.** Each of its undos has to stand on your
  board, even one of a change that your board never had. Such a ticket is also only listed if an
  undone change is in effect in one of your builds and withdrawn in the other. So you aren't told that
  its fault arrives if you come from a build that never had that change.
- **One fault can get several lines.** A duplicate keeps its own line if its main ticket is in another
  section, isn't listed or wasn't fetched, so that no fix is hidden or wrongly announced. One that does
  share a line is shown beside its main ticket's counts, and only `--why` gives its own.

These stop the notes.
- **A ticket can't require a change both in effect and undone.** It may list a change, its undo and the
  redo, or copies of them, since an undo isn't required beside its redo. But if it still requires one
  change both ways, and the notes would list it, there are none, and no accounts if `--why` asks about
  it. The error is `ticket FW-1 requires change c both in effect and undone`. If they wouldn't list it,
  it stops nothing, and its account has a line for each of the two.
- **One bad ticket stops the notes, however old it is,** even if it wouldn't be listed. That's so if a
  ticket that they fetch is missing or unreadable, or if those tickets' marks run in a circle.
- **A slow server with one worker can time out,** since the command makes up to eight calls at once and
  they wait in that server's queue. Each call gets four tries of 10 seconds, and also waits as
  `Retry-After` asks for up to two minutes in all.
- **A record may be up to 16 MiB,** and redirects aren't followed.

## What the servers send
Each answers a GET with JSON. Fields marked `?` may be left out, and any others are ignored.

| Call | Record |
|-|-|
| `BUILDS_URL/builds/ID` | `id`, `predecessor` (null for a first build), the `boards` that it's made for, and its `changes` since the predecessor, oldest first |
| `BUILDS_URL/changes/ID` | One change, as in a build's list: `id`, `tickets?`, the `boards?` that it's limited to, and either `copy_of?` or `undoes?`. It's asked only for changes that are in neither build's history, and not for those that only other boards' requirements lead to |
| `TICKETS_URL/tickets/ID` | `id`, `title`, the id that it's a `duplicate_of?`, and what it `requires`: a list of a `change` and the `boards?` that need it |

## What's proved and what's tested
The proofs begin at the records as they were read, and cover only the tickets that are fetched. They
don't rule out a panic, or say how long a run takes. `stet prove --list-claims` prints every claim.

These things are proved:
- **Each history is whole.** It runs back to a first build, and the notes fetch every ticket
  that its own changes name. There are no notes or accounts if a fetch fails for good.
- **A change is in effect just when** its history made it for your board and no undo of it stands,
  as src/timeline.stet defines that for copies, undos and redos.
- **Each ticket is in the right section.** It's announced as fixed only if the new build has all that it
  requires, apart from an undo that it doesn't need. It's listed only if a change that it depends on is
  in effect in just one of the builds. A fix that requires more than undos is always listed if just one
  build has all of it. In case the definition is wrong, these are proved again straight from the change
  lists, for the changes that are plainly in or out of a build (src/difference.stet).
- **Each listed ticket is named just once,** in its own section, whatever the duplicate marks say. It
  comes after "also" just when its main ticket is in that section.
- **Four things are always refused.** There are no notes if a history lists a change after its own undo,
  a stray undo may withdraw your change, a listed ticket requires a change both ways, or marks run in a
  circle. Once the records are gathered and their links traced, nothing else is refused.
- **An account follows the tables above,** apart from its counts. Unless it says that neither history
  names the ticket, it has the section and counts that the notes work out from the same changes. It may
  still give those where another ticket's records would stop the notes.
- **No title or id can add a line** to the notes or the accounts, or pass for a heading of the notes.

These things are only tested:
- The command line, the HTTP calls with their tries, waits and JSON, and which answers count as failures
  are tested against fake servers, which also fail. So is that gathering succeeds on sound records.
- So is fetching the changes that are in neither history, and the tickets that only they name. The
  proofs take a required change that wasn't fetched as not yet made. That the changes which are fetched
  for other tickets make no difference to an account is only tested too.
- So are the counts, the order of tickets and of "needs" lines, the warnings, and the wording of the
  output and the errors, with the right ids, titles and builds.
- In an account, so are that copies share a line, which tickets neither history names, and that marks
  make no difference.

For those, the whole command runs on generated builds and tickets, and its calls, notes, accounts and
warnings are compared with a slow model's. Some laws are tested without the model, such as that an undo
which is then undone changes nothing. A script runs the built command on 4,000 builds with 89,000
changes. `stet test --thorough --scripts` runs all of these.

Every run checks for circular links, a copy or an undo of a missing change, a change that two builds
list differently, a record with the wrong id, and that both builds are made for the board.
