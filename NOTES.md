# Notes

There are no open questions for the owner.

These are the program's rules, by subject. Those marked **Always** must always hold. The rest are the
ones that a user would notice, and that neither SPEC.md nor README.md gives. "Instructor" includes
admins.

## The weave
- **Always:** A setup passes exactly when every crossing of its cloth matches the pattern. Numbering the
  shafts another way never changes a result.
- **Always:** The fewest shafts for a pattern is its number of distinct columns. No setup passes with
  fewer, and there's always one that passes with that many. Extra credit goes to just those that do.
- **Always:** The server works out every result. Nobody can claim one.
- A pattern has 2 to 16 threads and 2 to 16 rows, and a loom has up to 16 shafts.
- Every thread needs a shaft, so a blank column counts as a column. A shaft counts as used just if it
  carries a thread, whether or not it ever rises. That goes for a test piece's terms too.

## People
- **Always:** Apart from an admin named in the server's settings, nobody gets an account without an
  invitation that still stands. Only an admin makes someone an instructor.
- **Always:** Disabling someone, or lowering their role, withdraws every unaccepted invitation that they
  were the last to send, and undoing that doesn't revive them. Whoever raises an invitee's role becomes
  the last sender of the same link. README.md has the exception for older invitations.
- **Always:** A visitor who isn't signed in sees no patterns, attempts or people.
- **Always:** An apprentice never learns another person's email address.
- The sign-in screen tells a visitor to ask an instructor for an invitation.
- After a password is set by a link, "Sign in with it" signs out anyone else who is signed in there.
- Apprentices choose their own names, and two may have the same one. Instructors see the email address
  with the name in the class table, the lists of attempts and an attempt's own screen. Filtering by
  apprentice keeps namesakes apart.

## Patterns
- **Always:** Only an instructor adds, changes, publishes, closes, releases or deletes a pattern, or sees
  a draft. Apprentices see the published ones.
- **Always:** Once a pattern has an attempt or a sitting, its grid and any terms stay as they are, and it
  can't be deleted or hidden.
- All instructors share the patterns and the feedback, and any of them can change either.
- A new pattern is a draft, and so is a copy, which has its original's terms and no sittings. The classic
  weaves are offered while there are no patterns, and are published at once.
- A closed pattern can still be practiced on, and can be reopened.
- If a pattern's grid changes while someone is working on it, their loom shows the new one, and starts
  over if its size has changed. A setup that was sent for the old grid is refused, and isn't counted.

## Attempts
- **Always:** Only an apprentice hands in attempts, only in their own name, and only while the pattern is
  open. A saved attempt is its pattern's size, and has no loose thread.
- **Always:** Whenever Hand in can be pressed, pressing it hands in the setup on the loom, once, or the
  apprentice is told why not.
- **Always:** An attempt is never changed or removed, so nobody loses a pass. An apprentice's attempts at
  a pattern are numbered from 1, with no gap.
- **Always:** An apprentice has 300 attempts at an ordinary pattern. The 301st has to pass, and the 302nd
  has to earn extra credit, so the limit keeps nobody from either.
- **Always:** An instructor sees every attempt, and an apprentice their own. An apprentice sees a
  classmate's setup only after passing that same pattern, and then only that classmate's best pass.
- A setup that doesn't match can be handed in, but an exact repeat of the last attempt can't. The notice
  that it doesn't match yet goes at the next hand-in.
- A refusal at the limit says what would still be accepted: a pass, a pass with the fewest shafts, or
  nothing.
- From a press of Hand in until the server answers, the button is disabled and says "Handing in…". An
  open page keeps trying through an outage of any length. Changes to the loom meanwhile stay, and take
  another press.
- An apprentice's result is their pass with the fewest shafts, and the first of those if they tie. Until
  they pass, it's their latest attempt.
- Extra credit counts however it was reached. The class table marks a result "after a pass", in words,
  exactly when the pattern is ordinary and the apprentice had passed it before the attempt shown. Its
  legend says that classmates' setups were open by then.

## Feedback
- **Always:** Only an instructor writes feedback. An apprentice sees the feedback on their own attempts,
  and never learns anything of a classmate's.
- A note is new from when it's written or changed until its apprentice next hands in an accepted attempt
  at that pattern. Saving the same words changes nothing. A note from before the server kept track of
  that is new only while its attempt is their latest.
- Any new note badges the pattern's card. All new notes show above the loom, each with its attempt's
  number, lowest first.

## Test pieces
- **Always:** The terms give from the grid's fewest shafts to 16, 1 to 5 attempts, and 5 to 180 minutes.
  They're only set, changed or taken away while the pattern is a draft.
- **Always:** Only an apprentice starts a sitting, in their own name, while the test piece is open. The
  server times it, and nothing resets, pauses or removes it, not even closing or starting again.
- **Always:** Every attempt at a test piece was made within its apprentice's one sitting, and within its
  terms. No place is kept for a pass, and no refusal costs an attempt.
- **Always:** Before the release, an apprentice learns nothing of the grid until they start. They learn
  nothing of a classmate's sitting or setup, not even a count of passes, even if they've passed.
- **Always:** Only a closed test piece can be released, and it's never reopened or hidden afterward.
- A published pattern that nobody has begun can be taken back to a draft and given terms, or new ones,
  even if apprentices have seen its grid. A start that was confirmed for the old terms is refused.
- A save that leaves the loom too few shafts is refused, and says how many the grid needs.
- Until they start, an apprentice sees the name, the note and the terms. Starting asks first.
- A sitting ends when its attempts are used, or at the moment that its minutes are up, and the loom says
  so. Nothing is handed in automatically. A hand-in is timed by when it reaches the server, and is
  refused while the server's clock is set back to before the start.
- Until the release, an apprentice's loom has the time and attempts left in view, and no more shafts than
  the terms give. It has no hint, marks, count of differences or word on whether the cloth matches, even
  once the sitting has ended. A handed-in attempt shows its grade and marks at once, but not the fewest
  shafts. An instructor's loom has all the help.
- Releasing asks first. Everyone can then see the grid and practice, and those who passed see
  classmates' setups. If nobody started it, it may still be redrawn or deleted.
- Cards and the class table say which patterns are test pieces, and cards say which are released. With
  no attempt, the table says "Not started", "Started" or, for someone who started, "Nothing handed in"
  once their minutes are up or it's released. Totals include test pieces, and a column counts those
  passed. An attempt's own screen tells instructors how far into the sitting it came, in whole seconds.

## The counts on the cards
- **Always:** Every count of people on a card agrees with the class table.
- **Always:** An apprentice may see how many of the class have passed a pattern, even before passing it,
  unless it's a test piece that isn't released. That count names nobody, and says nothing of misses or
  extra credit.
- The class is everyone who is an apprentice now, and isn't disabled or still only invited. The class
  table and the counts leave out anyone else, whose attempts still show elsewhere.
- A card has a line such as "3 of 12 have passed" or "1 of 12 has passed", which follows new passes and
  changes to the class without a reload. Each person counts once, the reader included, and extra credit
  is a pass. An instructor's card also counts any with extra credit, and any still trying. A draft has
  no line, and nor has any card while the class is empty.
- The cards are "Oldest first" unless someone chooses "Most passed first", which follows the lines as
  they change. Ties then go oldest first, and cards with no line come last, oldest first. The choice is
  each person's own, and stays on that device until they sign out.

## Unsaved work
- **Always:** Neither resetting a password, nor a pattern's being published or started, loses the setup
  or the grid that someone was working on. The exception is a practice loom with more shafts than a test
  piece's terms give. That doesn't carry into the sitting, which begins with a bare loom.
- **Always:** Once an instructor has signed out, nothing of their unsaved patterns is left on that
  device.
- An unfinished setup stays on that device until its owner hands it in or signs out, even if their
  session ends, though someone else's sign-in there may erase it. Where there's none, the loom shows
  their last attempt.
- An unsaved new pattern waits under New pattern, and an unsaved copy under its original's Make a copy.
  Sign out asks first if the device has any of those or an unsaved edit, in any tab, and the instructor
  can stay. "Sign in with it", after someone else's link, erases them without asking.
- If the first attempt or sitting comes while an instructor is redrawing the grid, they can save theirs
  as a new draft, with any terms, or put the old one back and save the rest. If a draft is published
  while they're changing its terms, the editor says that only a draft's terms can change, and offers to
  save the rest without them. If their grid needs more shafts than the published terms give, it offers
  to save both as a new draft instead.

## The screens
- A practice loom only tells an apprentice the fewest shafts once their cloth matches. Hints cost
  nothing, and aren't recorded.
- A drag with a mouse or a pen sets every square that it crosses in the grid where it began, however
  fast it goes, and is one Undo. A finger scrolls instead.
- In a window of 1366 by 768, a loom opens with its threading in view, and its squares shrink to 16
  pixels if that's what it takes. In a shorter one, or under several notes, it may be a scroll away.
- On a pattern's screen, notices are at the top of the window, so that none covers Hint or Hand in.
- A chart or a grid that's wider than the window says that it scrolls sideways. So does the class table,
  above it.
- In a high-contrast theme, light or dark, every grid keeps its own colors and all its marks.
