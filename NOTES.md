# Notes

## Open questions for the owner
- **Should a practice setup carry into a sitting whose terms give fewer shafts than its loom had?**
  That takes an ordinary pattern that's taken back to a draft and made a test piece. For now the sitting
  begins with a bare loom, since it can't have more shafts than the terms give. A setup that fits stays.

## Rules that must always hold
The weave
- A setup passes exactly when every crossing of its cloth matches the pattern.
- Numbering the shafts another way never changes a result.
- The fewest shafts for a pattern is its number of distinct columns. No setup passes with fewer, and
  there's always one that passes with that many.
- Extra credit goes to just those setups that pass with the fewest shafts.
- The server works out every result. Nobody can claim one.

Accounts
- Apart from an admin named in the server's settings, nobody gets an account without an invitation
  that still stands.
- Disabling someone, or lowering their role, withdraws every unaccepted invitation that they were the
  last to send. Undoing that doesn't revive them. README.md has the exception for older invitations.
- Whoever raises an invitee's role becomes their invitation's last sender. The link stays the same.

Apprentices
- An apprentice sees the published patterns, their own attempts and the feedback on them. Test pieces
  have further rules, below.
- An apprentice sees a classmate's setup only after passing that same pattern themselves. It's that
  classmate's best pass, and no other attempt.
- An apprentice may see how many of the class have passed a pattern, even before passing it. That
  count names nobody, and says nothing of misses or extra credit.
- An apprentice never learns another person's email address, or anything of a classmate's feedback.
- Only an apprentice hands in attempts, only in their own name, and only while the pattern is open.
- Whenever Hand in can be pressed, pressing it hands in the setup on the loom, once, or the apprentice
  is told why not.

Instructors, who include admins
- Only an instructor adds, changes, publishes, closes, releases or deletes a pattern, or sees a draft.
- An instructor sees every attempt, and only an instructor writes feedback.
- Only an admin makes someone an instructor.
- Once an instructor has signed out, nothing of their unsaved patterns is left on that device.

The record
- An attempt is never changed or removed, so nobody loses a pass.
- An apprentice's attempts at a pattern are numbered from 1, with no gap.
- An apprentice has 300 attempts at an ordinary pattern. The 301st has to pass, and the 302nd has to
  earn extra credit, so the limit keeps nobody from either.
- Every count of people on a card agrees with the class table.
- A saved attempt is its pattern's size, and has no loose thread.
- Once a pattern has an attempt, its grid stays as it is, and it can't be deleted or hidden.

Test pieces
- Before a test piece is released, an apprentice learns nothing of its grid until they start, and
  nothing of a classmate's sitting or setup, even if they've passed.
- Every attempt at a test piece was made within its apprentice's one sitting, and within its terms.
  No place is kept for a pass, and no refusal costs an attempt.
- Only an apprentice starts a sitting, in their own name, while the test piece is open. The server
  times it, and nothing resets, pauses or removes it.
- The terms give from the grid's fewest shafts to 16, 1 to 5 attempts, and 5 to 180 minutes. They're
  only set, changed or taken away while the pattern is a draft.
- Once anyone has started, the grid and the terms stay as they are, and it can't be deleted or hidden.
- Only a closed test piece can be released, and it's never reopened or hidden afterward.

Neither resetting a password, nor a pattern's being published or started, loses the setup or the grid
that someone was working on.

Visitors who aren't signed in see no patterns, attempts or people.

## Other rules
- The sign-in screen tells a visitor to ask an instructor for an invitation. Accounts that people
  once made for themselves still work.
- Apprentices choose their own names, and two may have the same one. Instructors see the email address
  with the name in the class table, the lists of attempts and an attempt's own screen. Filtering by
  apprentice keeps namesakes apart.
- A pattern has 2 to 16 threads and 2 to 16 rows. A loom has up to 16 shafts, so any pattern can be
  woven.
- Every thread needs a shaft, even one that never rises. So a blank column counts as a column.
- A shaft counts as used if it carries a thread, whether or not it ever rises.
- A setup that doesn't match can be handed in, so that the instructor can help. One with a loose
  thread can't, and nor can an exact repeat of the apprentice's last attempt.
- From a press of Hand in until the server accepts or refuses it, the button is disabled and says
  "Handing in…". An open page keeps trying through an outage of any length, and a sitting's clock goes
  by when the setup arrives. The loom can be changed meanwhile. Those changes stay, and take another
  press.
- The notice that a setup doesn't match yet goes at the next hand-in.
- A refusal at the limit says what would still be accepted: a pass, a pass with the fewest shafts, or
  nothing.
- A drag with a mouse or a pen sets every square that it crosses in the grid where it began, however
  fast it goes, and is one Undo. A finger scrolls instead.
- In a window of 1366 by 768, a loom opens with its threading in view, and its squares shrink to 16
  pixels if that's what it takes. In a shorter one, or under several notes, it may be a scroll away.
- A chart or a grid that's wider than the window says that it scrolls sideways. So does the class
  table, above it.
- In a high-contrast theme, light or dark, every grid keeps its own colors and all its marks.
- On a pattern's screen, notices are at the top of the window, so that none covers Hint or Hand in.
- A practice loom only tells an apprentice the fewest shafts once their cloth matches. Hints cost nothing,
  and aren't recorded.
- An apprentice's result is their pass with the fewest shafts, and the first of those if they tie. A
  later, worse attempt doesn't lower it. Until they pass, it's their latest attempt.
- Extra credit counts however it was reached. The class table marks a result "after a pass", in words,
  exactly when the pattern is ordinary and the apprentice had passed it before the attempt shown. Its
  legend says that classmates' setups were open by then. The mark changes no total.
- A new pattern is a draft. A closed one can still be practiced on, and can be reopened. Closing it
  doesn't open classmates' setups.
- If a pattern's grid changes while someone is working on it, their loom shows the new one, and starts
  over if its size has changed. A setup that was sent for the old grid is refused, and isn't counted.
- If the first attempt or sitting comes while an instructor is redrawing the grid, they can save theirs
  as a new draft, with any terms, or put the old one back and save the rest.
- If a draft is published while an instructor has unsaved changes to its terms, the editor says that
  only a draft's terms can change, and offers to save the rest without them. If their grid needs more
  shafts than the published terms give, it offers to save both as a new draft instead.
- An unsaved new pattern waits under New pattern, and an unsaved copy under its original's Make a copy.
- Sign out asks first if the device has any unsaved new patterns, copies or edits of theirs, in any
  tab, and they can stay. "Sign in with it", after someone else's link, erases them without asking.
- Unfinished work stays on that device until its owner hands it in or signs out, even if their session
  ends. Someone else's sign-in there may erase an apprentice's, though. Where there's none, the loom
  shows their last attempt.
- After a password is set by a link, "Sign in with it" signs out anyone else who is signed in there.
- A note of feedback is new from when it's written or changed until its apprentice next hands in an
  accepted attempt at that pattern. Saving the same words changes nothing. A note from before the
  server kept track of that is new only while its attempt is their latest.
- Any new note badges the pattern's card. All new notes show above the loom, each with its attempt's
  number, lowest first.
- All instructors share the patterns and the feedback, and any of them can change either.
- The classic weaves are offered while there are no patterns, and are published at once.
- The class table leaves out people who are disabled, still only invited, or no longer apprentices.
  So do the cards' counts. Their attempts stay everywhere else.
- A card has a line such as "3 of 12 have passed" or "1 of 12 has passed". Both numbers count the people
  in the class table once each, the reader included, and extra credit is a pass. A draft has no line,
  and nor has any card while the class is empty.
- An instructor's card also counts those with extra credit and those still trying, if there are any.
- The cards are "Oldest first" unless someone chooses "Most passed first". Then ties go oldest first,
  and cards with no line come last, oldest first. The choice is each person's own, and stays on that
  device as unfinished work does, until they sign out.
- The lines and the order follow new passes and changes to the class, without a reload.

Test pieces
- A grid that apprentices have already seen may be made a test piece.
- A released test piece that nobody started may be deleted or redrawn.
- Until the release, an apprentice's card for a test piece doesn't say how many have passed, even if
  they have. So with "Most passed first", it comes last.
- A save that leaves the loom too few shafts is refused, and says how many the grid needs. A copy is a
  draft with the same terms, which nobody has started.
- To change the terms of a published test piece that nobody has started, take it back to a draft. A
  start that was confirmed for the old terms is refused.
- Until they start, an apprentice sees the name, the note and the terms. Starting asks first, and
  starting again changes nothing.
- A sitting ends when its attempts are used, or at the moment that its minutes are up, and the loom
  says so. Nothing is handed in automatically. Closing stops starts and hand-ins, while clocks run on.
- Until the release, an apprentice's loom has the time and attempts left in view, and no more shafts
  than the terms give. It has no hint, marks, count of differences or word on whether the cloth
  matches, even once the sitting has ended. An instructor's loom has all the usual help.
- A handed-in attempt shows its grade and marks at once, but not the fewest shafts until the release.
- If the server's clock is set back to before a sitting began, its hand-ins are refused until then.
- The terms limit the shafts that a setup uses, so an empty shaft isn't counted.
- Releasing asks first. Everyone can then see the grid and practice, and those who passed see
  classmates' setups.
- Cards and the class table say which patterns are test pieces, and cards say which are released. With
  no attempt, the table says "Not started", "Started" or, for someone who started, "Nothing handed in"
  once their minutes are up or it's released. Totals include test pieces, and a column counts those
  passed.
- An attempt's own screen tells instructors how far into the sitting it came, in whole seconds.
