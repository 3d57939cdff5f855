# Notes

## Open questions
- **What do the two servers really send?** SPEC.md gives no API, so the one in README.md is our own.
  It has one predecessor for each build, and no sign-in.
- **Is a ticket fixed on a board if one of its required changes is limited to other boards?** We say
  no, unless the ticket itself says that only those boards require the change.
- **Which boards is a copy or an undo for, if it names none?** We say those of the change that it
  copies or undoes. If that would leave an undo with none of its own build's boards, it's for all of
  them, since it's safer to hold back a fix than to announce one that was withdrawn.
- **Should a ticket that the server doesn't have stop the notes?** We say yes, even an old one, since
  it might be a fix that the customer loses.

## Rules that must always hold
1. I'm told that a ticket is fixed only if every change that it requires is in effect for my board.
2. A change that was made and then undone between my two builds isn't listed.
3. Each ticket appears once, however often it was copied.
4. If I'm about to gain or lose a fix, I'm told.
5. A fix that both builds have isn't listed, even if one of them has it as a copy.
6. I never get notes made from part of the records. If one can't be read, I get an error instead.
