# Notes

## Open questions for the owner
Please answer the first two before the app is put online, or its extra credit counts for anything.
- **Should strangers be able to join?** For now, anyone with an email address can join as an
  apprentice, and everyone is in one class. share/joining.stet can make it by invitation only, which
  would stop both of these:
  - An apprentice can pass under a second address, read classmates' setups there, and hand one in as
    their own first attempt. Nothing tells the instructor.
  - Some 80 made-up accounts can save 200,000 attempts at eight patterns. The instructors' list of
    attempts then stops loading, and no attempt can be removed.
- **Does extra credit count if it's copied, or reached by hints?** For now, it does. Passing opens
  classmates' setups, so someone can pass with a shaft for each thread and then copy a leaner setup.
  That attempt's own screen says that it came after a pass, but the class table doesn't. And following
  the hints always ends in extra credit, which nothing records. It could count only on a first pass,
  and the hints could stop at a pass.
- **Which of a classmate's setups open after a pass?** For now, only their best passing one. Attempts
  that don't match, and all feedback, stay between an apprentice and the instructors.
- **Should apprentices choose their own names?** For now, they can take any name at any time, even a
  classmate's or an instructor's. The class table and the attempts show only names, so the two then
  look alike. Those screens could show instructors the email address too.
- **Is 300 attempts at a pattern enough?** The brief sets no limit, but without one a single account
  can fill the instructors' screens until they fail. It's `max_attempts` in src/state.stet.
- **Should an apprentice be told of feedback on an earlier attempt?** For now, only that on their
  latest gets a badge and shows above the loom. The rest waits in their list of attempts, even if
  it's new.

## Rules that must always hold
The weave
- A setup passes exactly when every crossing of its cloth matches the pattern.
- Numbering the shafts another way never changes a result.
- The fewest shafts for a pattern is its number of distinct columns. No setup passes with fewer, and
  there's always one that passes with that many.
- Extra credit goes to just those setups that pass with the fewest shafts.
- The server works out every result. Nobody can claim one.

Apprentices
- An apprentice sees the published patterns, their own attempts and the feedback on them.
- An apprentice sees a classmate's setup only after passing that same pattern themselves.
- Only an apprentice hands in attempts, only in their own name, and only while the pattern is open.

Instructors, who include admins
- Only an instructor adds, changes, publishes, closes or deletes a pattern, or sees a draft.
- An instructor sees every attempt, and only an instructor writes feedback.
- Only an admin makes someone an instructor.

The record
- An attempt is never changed or removed, so nobody loses a pass.
- An apprentice's attempts at a pattern are numbered from 1, with no gap.
- An apprentice has 300 attempts at a pattern. The 301st has to pass, and the 302nd has to earn
  extra credit, so the limit keeps nobody from either.
- A saved attempt is its pattern's size, and has no loose thread.
- Once a pattern has an attempt, its grid stays as it is, and it can't be deleted or hidden.

Visitors who aren't signed in see no patterns, attempts or people.

## Other rules
- A pattern has 2 to 16 threads and 2 to 16 rows. A loom has up to 16 shafts, so any pattern can be
  woven.
- Every thread needs a shaft, even one that never rises. So a blank column counts as a column.
- A shaft counts as used if it carries a thread, whether or not it ever rises.
- A setup that doesn't match can be handed in, so that the instructor can help. One with a loose
  thread can't, and nor can an exact repeat of the apprentice's last attempt.
- The loom only tells an apprentice the fewest shafts once their cloth matches. Hints cost nothing,
  and aren't recorded.
- An apprentice's result is their pass with the fewest shafts, and the first of those if they tie. A
  later, worse attempt doesn't lower it. Until they pass, it's their latest attempt.
- A new pattern is a draft. A closed one can still be practiced on, and can be reopened. Closing it
  doesn't open classmates' setups.
- If a pattern's grid changes while someone is working on it, their loom shows the new one, and starts
  over if its size has changed. A setup that was sent for the old grid is refused, and isn't counted.
- If the first attempt comes while an instructor is redrawing the grid, they can save theirs as a new
  draft, or put the old one back and save the rest.
- Unfinished work stays on that device until its owner hands it in or signs out. Where there's none,
  the loom shows their last attempt.
- Feedback on an apprentice's latest attempt shows above their loom until they hand in another.
- All instructors share the patterns and the feedback, and any of them can change either.
- The classic weaves are offered while there are no patterns, and are published at once.
- The class table leaves out people who are disabled, still only invited, or no longer apprentices.
  Their attempts stay everywhere else.
