# Notes Between Two Builds

`build-notes --board BOARD FROM TO` prints the fixes that a customer with that motherboard gains,
loses and receives only in part by moving from one firmware build to another. The builds may be in
different product lines, and TO may be the older one. Copies of a change count as that change, and a
change that was made and then undone counts for nothing.

## Running it
Build it, and serve the sample records in example/ in place of the lab's two servers:

    stet release -o out/build-notes
    python3 -m http.server 8000 --bind 127.0.0.1 --directory example

Then, in another terminal:

    $ export BUILDS_URL=http://127.0.0.1:8000 TICKETS_URL=http://127.0.0.1:8000
    $ out/build-notes --board Z1 desk-1.1 pro-2.1
    Release notes for Z1, from build desk-1.1 to build pro-2.1

    Fixes you gain
      FW-6: Network boot times out

    Fixes you lose
      FW-3: A USB keyboard is missed at boot

    Fixes you receive only in part
      FW-5: Waking from sleep hangs (1 of 2 changes, was 0)

FW-2 isn't listed because the pro line has a copy of its fix, and FW-4 because its fix was withdrawn.

It exits with 2 for a wrong command line or setting. It prints no notes, and exits with 1, if a record
can't be read, the records contradict each other, or FROM or TO isn't made for the board.

## What the servers send
Each answers a GET with JSON. Fields marked `?` may be left out, and any others are ignored.

| Call | Record |
|-|-|
| `BUILDS_URL/builds/ID` | `id`, `predecessor` (null for a first build), the `boards` that it's made for, and its `changes` since the predecessor, oldest first |
| `BUILDS_URL/changes/ID` | One change, as in a build's list: `id`, `tickets?`, the `boards?` that it's limited to, and either `copy_of?` or `undoes?`. It's asked only for changes that are in neither build's history |
| `TICKETS_URL/tickets/ID` | `id`, `title`, and what it `requires`: a list of a `change` and the `boards?` that need it |

A change is redone by undoing its undo, or by copying it in again.

## What's proved and what's tested
These are proved, given which changes are in effect in each build:
- A ticket is announced as fixed only if every change that it requires for the board is in effect.
- A ticket is listed only if a change that it depends on is in effect in just one of the two builds.
- Each ticket is listed at most once.
- A fix that's complete in just one of the builds is listed as gained or lost. For a fix that
  requires an undo, that's only tested.

Two steps of working out what's in effect are proved too. Copies and undos that are traced lead to
the right original. And given what has been done to a change for the board, it's in effect just when
it was made and none of its undos still stands.

The rest is only tested: finding what a history has done for the board (against a slow model, on
generated histories), fetching the records (against fake servers that fail), the counts and the
wording. Circular links and conflicting records are checked on every run. A script runs the built
command on 4,000 builds with 89,000 changes.
