# Work Out the Weave

Mill apprentices work backward from a cloth to a loom setup, and any setup that weaves the right cloth passes.

- **An instructor** ticks a pattern on a small grid and publishes it, or starts with eight classic weaves. They see every attempt, have a table of the whole class, and can write feedback.
- **An apprentice** puts each thread on a shaft and chooses which shafts rise in each row. The cloth is drawn as they go, with a mark on every crossing that differs, and they can ask for a hint. Using the fewest shafts earns extra credit, and passing opens their classmates' setups. Each pattern's card says how many of the class have passed it, and anyone can put the most passed first.
- **A test piece** is a pattern that an instructor gives terms while it's a draft: so many shafts, attempts and minutes. An apprentice only sees its grid once they start their one timed sitting, and the loom gives no help. Classmates' setups, and how many have passed, are kept from apprentices until an instructor closes and releases it.

## Starting it
    stet build
    SMTP=log ADMIN_EMAIL=you@example.com ADMIN_PASSWORD=… tmp/main

Open http://127.0.0.1:8080 and sign in as that admin, who can teach, and can make others instructors on the People screen. Any admin can demote or disable another. Nobody can create their own account: an instructor invites each apprentice there, by a link that's mailed to them, and `SMTP=log` prints the mail in place of sending it. The server also starts with no settings, but nobody can sign in until it has them.

Disabling someone, or lowering their role, withdraws the unaccepted invitations that they were the last to send. Raising an invitee's role counts as sending theirs. Invitations from before the server recorded their senders stay, whatever happens to whoever sent them. So after upgrading, look for those on the People screen, and withdraw them or send them again.

**On a shared computer, instructors have to press Sign out.** That removes their unsaved new patterns, copies and edits from the browser. If a session only runs out, or the browser is just closed, those stay in its storage, where the next person could read them, until that instructor next signs in and out there. So do any that were left before Sign out removed them.

To work on it, use `stet run --watch`, `stet test` and `stet prove`. They need Node 22.15 or later, and some tests need Chromium.

## What's proved
Here, "instructor" includes admins.

The weave, for every pattern and setup (share/, and chart.stet and hints.stet in site/src/):
- A setup passes exactly when it's the pattern's size and every crossing matches.
- The count of wrong crossings is right. Each of them is listed once to be marked, and no others are. A loose thread gets no marks.
- Numbering the shafts another way never changes the grade.
- The fewest shafts is the number of distinct columns. No setup passes with fewer, and there's always one that passes with that many.
- Extra credit goes to just the setups that pass with that many.
- A hint only says that something is wrong if the setup doesn't pass.

What's saved, after any change that anyone makes (src/state.stet):
- Only an apprentice hands in an attempt, in their own name, at an open pattern. The server dates it.
- A saved attempt has the grade that its setup earns. It's its pattern's size, and has no loose thread.
- An apprentice's attempts at a pattern are numbered from 1, with no gap. None is added past the limit, which is from 300 to 302, depending on its grade.
- No attempt is changed or removed. A pattern that has one keeps its grid, and can't be deleted or hidden.
- A test piece's loom has enough shafts for its grid, and only a draft's terms can change.
- Only an apprentice starts a sitting, in their own name, at an open test piece. The server dates it, and it's never changed or removed.
- Once someone has started a test piece, it keeps its grid and terms, and can't be deleted or hidden.
- An attempt at a test piece comes during its apprentice's sitting, and within the terms' attempts and shafts.
- Only a closed test piece is released, and it's never reopened or made a draft afterward.
- Only instructors change patterns, write feedback or set someone else's name.
- A note of feedback is saved as new whenever it's written or changed. Saving the same words again leaves it as it was.
- Only an instructor is recorded as an invitation's sender, and only in their own name.

What the server accepts, given saved data that keeps those rules (src/):
- Asking to join without an invitation is always refused, before any code is mailed or used.
- An apprentice can start a test piece exactly when it's open and has the terms that they saw. Starting again doesn't restart the clock.
- An apprentice's setup is accepted exactly when all of these hold. It's then saved as it was sent, with the grade that they're told.
  - The pattern is open, and still has the grid that they saw.
  - The setup is the right size, has no loose thread, and isn't a repeat of their last.
  - It's within the limit on attempts or, at a test piece, within their sitting and its terms.
- At an ordinary pattern, the limit refuses nobody's first 300 attempts. It only refuses a pass, or extra credit, to someone who has already earned as much. That assumes that their latest attempt was itself within the limit.

What the server sends to an apprentice's screens, and to an instructor on the same ones, given the same data (src/):
- An apprentice gets every published pattern and no draft. An instructor gets them all.
- A test piece comes with its grid exactly when the reader has started it, it's released or they're an instructor. Opening an attempt shows the grid to nobody else.
- An apprentice gets their own sitting of a test piece and no other, and an instructor gets everyone's. Each has the right deadline, and says whether that has come.
- An apprentice can list and open just their own attempts, and an instructor everyone's. Each is listed once, with the grade that was saved, and opens with the setup that was saved.
- An opened attempt says how many its apprentice has made at that pattern, when any sitting began, and whether it came after a pass.
- Any feedback that comes with an attempt was written on that attempt. It's called new exactly when the apprentice has handed in nothing at that pattern since.
- The setup that the loom is sent to begin with is the apprentice's own latest.
- Classmates' setups are sent exactly when the reader has passed that pattern and, if it's a test piece, it's released. They get the best pass of everyone else who has passed, even someone who has left the class, and no other attempt.
- Whoever has tried a pattern has one result for it, which only they and the instructors get. It's their pass with the fewest shafts, or else their latest attempt. Later attempts never take a pass away or raise its shafts.
- An attempt or a result is said to come "after a pass" exactly when the pattern is ordinary and that apprentice had already passed it.
- The list of email addresses that an apprentice gets has no entry for anyone else.

The counts on the cards, given a list of the class (`among`, in src/pass_counts.stet). The counting is proved, but it's only tested that the list has the right people, once each, and that the counts are made for the person who asked.
- Every published pattern has a count, unless the class is empty, and no draft has one. Until a test piece is released, only instructors get its count.
- A count says how many people are on the list, and how many of them have passed. Someone who has passed twice counts once.
- Only an instructor's count also says how many have extra credit, and how many have tried without passing. Those numbers are right too.

The compiler also checks which code can look inside a saved attempt or its feedback. That's two functions in src/access.stet, the checks on saved data, and an index of who has passed. And it checks that the page only signs out through one function, in site/src/sign_out.stet. That this erases unsaved patterns is only tested.

### Where the proofs stop
- They trust Stet's store, the server's clock, and that signing in found the right person and role. They say nothing of a call that panics or times out.
- They don't cover the People screen or the designer, which are sent everyone's email addresses, drafts and test pieces' grids. That apprentices are refused those is only tested.
- They don't promise that an attempt comes with its feedback, or that the class table gets every sitting. Those are only tested too.
- They end at what the server sends, and at the list of marks and the kind of hint. None covers how the page draws those, or work that hasn't been saved.
- They say which records a reply shows, and not that nothing else in it gives a secret away. A refusal's wording, or a field or a call that's added later, is left to the tests below.

## What's checked at run time
- Each rule about saved data is also checked at every change.
- If a release with other checks has saved the attempts, the server checks them all as it starts, and won't start if one is unsound.

## What's only tested
- That no count, order or refusal gives a secret away. Tests play a scene with and without one, and compare the replies that an outsider gets. The secrets are a draft, an email address, a test piece's grid before the start, a classmate's sitting and attempts before the release, which classmates have passed and how, that one has missed, and, even for someone who has passed, a classmate's failed attempts, other passes and feedback. Timing isn't compared. The count of passes is no secret, so an apprentice who sees it change, or who is in a very small class, may work out who has passed. Someone who writes their own page can follow the server's clock and tell when something was saved, though not what or by whom.
- That an attempt or a sitting is saved once, through races, lost replies, crashes and restarts.
- That a sitting's loom gives no help, keeps to its shafts and counts down by the server's clock. Once someone has started, their browser has the grid, so only the page holds the help back. src/scenes/test_piece_model.tests compares the server with a plain model of a test piece, over generated steps.
- That the server starts on data from before test pieces, with the same results (test/old_data.py).
- That a link only works while its invitation stands, that disabling or demoting someone withdraws theirs, and that raising an invitee's role makes it the raiser's. src/scenes/invitations.tests compares that with a plain model, through restarts, and races it.
- That the cards count the same people as the class table, and agree with it as people pass, join, leave or change role. An open screen asks for the counts every 2 seconds, so they can be that far behind. The order of the cards, and that the choice is kept, are only tested too.
- That a refusal at the limit names what would still be accepted.
- That feedback reaches its apprentice, whether a result has a new note, the count of attempts beside a result, and whether a classmate's setup is "like yours". src/scenes/course_model.tests compares those with a plain list, over generated courses.
- Everything that the page draws, including its totals and the badge by a pattern's title, and what a hint advises.
- That a drag sets just the squares that it crosses, that the designer's forms keep their unsaved work apart, that the loom's controls are in view, and that a wide class table says that it scrolls. Layout is only tested in Chromium.
- That a loom keeps unfinished work and otherwise follows the last attempt, across two devices, and that a grid which is being redrawn outlasts the pattern's publishing, first sitting or first attempt, whatever was done to its terms.
- That each press of Hand in is handed in once or explained, and that the loom keeps what's changed while one waits. src/scenes/hand_in_button.tests tries that over generated outages and steps. A hand-in that hasn't reached the server is lost if its tab is closed or reloaded, which a desktop browser asks about first.
- That resetting a password keeps all the work that's on the device, and that signing out leaves nothing of an unsaved pattern. test/shared_computer.py searches Chromium's storage for that, as the developer tools would show it. It doesn't look at the browser's files on the disk.
- That the grids and their marks show in a high-contrast theme. test/high_contrast.py reads the pixels that Chromium draws with forced colors emulated, light and dark.
- That an instructor's valid changes are accepted, that visitors are refused, and accounts and roles.
- Size: test/largest.py takes the built server through 3,000 attempts at the largest pattern and a test piece on the widest terms, and src/scenes/long_course.tests opens the instructor's screens on 3,000 in a simulated browser, which doesn't time them. src/scenes/workload.tests gives an apprentice's queries 20,000 attempts, and runs out of time if their work grows as a square. The counts take a lookup for each square of the class table. Timed by hand with 15 apprentices, 200 patterns and 24,000 attempts, they took 4 ms for an apprentice and 13 ms for an instructor. An instructor's page fetches the whole list of attempts, so it's made for a class and not for thousands of people. Timed by hand in Chromium, that list opened in 0.3 s with 48,000 attempts. At about 200,000 it can pass a request's memory limit, and then doesn't open.

## Reading the code
Start with NOTES.md, which has the rules in words. share/ has the weaving, which the page and the server both run. src/state.stet has the data and its rules, src/access.stet says who may see what, src/promises.stet has the terms that claims about replies use, and the rest of src/ is mostly queries and mutations. The page begins at site/src/app.stet. Tests are beside what they test, and those that follow a person through the page are mostly in src/scenes/.

The page uses Stet's look, data table, undo, tabs, menus, dialogs, toasts, tooltips and shortcuts. It leaves out two parts that might have fitted. The data table's `grid` edits the fields of records, where these squares are painted by dragging, so only its rules for the arrow keys are used. extra/zoomable pans by dragging too, so a wide chart scrolls instead, and says so.

## Putting it online
Stet's pages are experimental, and `stet doc KNOWN.pages` lists their known bugs.

Take a backup before you upgrade. A build from before test pieces won't start on data that has one.

For a hosting service, run `stet release --verify --target x86_64-linux-gnu` and then `stet deploy docker`, which adds a Dockerfile and out/backup. Ship everything in out/, and give it these settings. `stet doc DEPLOY BACKUPS` has the rest.
- HOST=0.0.0.0 serves other machines, and PORT is 8080 by default. HOSTS lists the names that people call it by, separated by commas, such as notes.example.com or a router's nas.lan or nas.fritz.box. The server refuses any other, apart from an address or a local name such as localhost.
- STET_BEHIND_PROXY=https says that a proxy in front of it handles TLS. With no proxy, as on a local network, set it to `none`. Passwords and cookies then travel unencrypted.
- DATA is the folder that it saves in, which has to be on a disk that lasts. After the first start, set DATA_THERE=1, so that it won't start empty if that disk is missing. Back it up with `out/backup --from FOLDER --to NEW_FOLDER`, and never with cp.
- ADMIN_EMAIL and ADMIN_PASSWORD add an admin. Use an address that's yours, since its mail can reset the password. If no admin can sign in, a new address adds another.
- SMTP is the mail relay's HOST:PORT, and SMTP_LOGIN is user:password@HOST if it needs a login. MAIL_FROM is the sender's address, and SITE_URL is where a mail's links lead.
