# Notes

## Open questions for the owner
- **Should raising an invitee's role count as sending their invitation?** For now, it doesn't. If one
  admin invites an apprentice, and another makes them an admin before they've accepted, disabling the
  second leaves that invitation standing, as an admin's. The People screen shows it.

## Rules that must always hold
The weave
- A setup passes exactly when every crossing of its cloth matches the pattern.
- Numbering the shafts another way never changes a result.
- The fewest shafts for a pattern is its number of distinct columns. No setup passes with fewer, and
  there's always one that passes with that many.
- Extra credit goes to just those setups that pass with the fewest shafts.
- The server works out every result. Nobody can claim one.

Accounts
- Apart from an admin named in the server's settings, nobody gets an account without an invitation
  that still stands.
- Disabling someone, or lowering their role, withdraws every unaccepted invitation that they were the
  last to send. Undoing that doesn't revive them. README.md has the exception for older invitations.

Apprentices
- An apprentice sees the published patterns, their own attempts and the feedback on them.
- An apprentice sees a classmate's setup only after passing that same pattern themselves. It's that
  classmate's best pass, and no other attempt.
- An apprentice never learns another person's email address, or anything of a classmate's feedback.
- Only an apprentice hands in attempts, only in their own name, and only while the pattern is open.

Instructors, who include admins
- Only an instructor adds, changes, publishes, closes or deletes a pattern, or sees a draft.
- An instructor sees every attempt, and only an instructor writes feedback.
- Only an admin makes someone an instructor.

The record
- An attempt is never changed or removed, so nobody loses a pass.
- An apprentice's attempts at a pattern are numbered from 1, with no gap.
- An apprentice has 300 attempts at a pattern. The 301st has to pass, and the 302nd has to earn
  extra credit, so the limit keeps nobody from either.
- A saved attempt is its pattern's size, and has no loose thread.
- Once a pattern has an attempt, its grid stays as it is, and it can't be deleted or hidden.

Visitors who aren't signed in see no patterns, attempts or people.

## Other rules
- The sign-in screen tells a visitor to ask an instructor for an invitation. Accounts that people
  once made for themselves still work.
- Apprentices choose their own names, and two may have the same one. Instructors see the email address
  with the name in the class table, the lists of attempts and an attempt's own screen. Filtering by
  apprentice keeps namesakes apart.
- A pattern has 2 to 16 threads and 2 to 16 rows. A loom has up to 16 shafts, so any pattern can be
  woven.
- Every thread needs a shaft, even one that never rises. So a blank column counts as a column.
- A shaft counts as used if it carries a thread, whether or not it ever rises.
- A setup that doesn't match can be handed in, so that the instructor can help. One with a loose
  thread can't, and nor can an exact repeat of the apprentice's last attempt.
- A refusal at the limit says what would still be accepted: a pass, a pass with the fewest shafts, or
  nothing.
- A drag with a mouse or a pen sets every square that it crosses in the grid where it began, however
  fast it goes, and is one Undo. A finger scrolls instead.
- In a window of 1366 by 768, a loom opens with its threading in view, and its squares shrink to 16
  pixels if that's what it takes. In a shorter one, or under several notes, it may be a scroll away.
- A chart or a grid that's wider than the window says that it scrolls sideways.
- On a pattern's screen, notices are at the top of the window, so that none covers Hint or Hand in.
- The loom only tells an apprentice the fewest shafts once their cloth matches. Hints cost nothing,
  and aren't recorded.
- An apprentice's result is their pass with the fewest shafts, and the first of those if they tie. A
  later, worse attempt doesn't lower it. Until they pass, it's their latest attempt.
- Extra credit counts however it was reached. The class table marks a result "after a pass", in words,
  exactly when the apprentice had passed that pattern before the attempt shown. Its legend says that
  classmates' setups were open by then. The mark changes no total.
- A new pattern is a draft. A closed one can still be practiced on, and can be reopened. Closing it
  doesn't open classmates' setups.
- If a pattern's grid changes while someone is working on it, their loom shows the new one, and starts
  over if its size has changed. A setup that was sent for the old grid is refused, and isn't counted.
- If the first attempt comes while an instructor is redrawing the grid, they can save theirs as a new
  draft, or put the old one back and save the rest.
- An unsaved new pattern waits under New pattern, and an unsaved copy under its original's Make a copy.
- Unfinished work stays on that device until its owner hands it in or signs out. Where there's none,
  the loom shows their last attempt.
- A note of feedback is new from when it's written or changed until its apprentice next hands in an
  accepted attempt at that pattern. Saving the same words changes nothing. A note from before the
  server kept track of that is new only while its attempt is their latest.
- Any new note badges the pattern's card. All new notes show above the loom, each with its attempt's
  number, lowest first.
- All instructors share the patterns and the feedback, and any of them can change either.
- The classic weaves are offered while there are no patterns, and are published at once.
- The class table leaves out people who are disabled, still only invited, or no longer apprentices.
  Their attempts stay everywhere else.
