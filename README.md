# Work Out the Weave

Mill apprentices work backward from a cloth to a loom setup, and any setup that weaves the right cloth passes.

- **An instructor** ticks a pattern on a small grid and publishes it, or starts with eight classic weaves. They see every attempt, have a table of the whole class, and can write feedback.
- **An apprentice** puts each thread on a shaft and chooses which shafts rise in each row. The cloth is drawn as they go, with a mark on every crossing that differs, and they can ask for a hint. Using the fewest shafts earns extra credit, and passing opens their classmates' setups. Each pattern's card says how many of the class have passed it, and anyone can put the most passed first.
- **A test piece** is a pattern that an instructor gives terms while it's a draft: so many shafts, attempts and minutes. An apprentice only sees its grid once they start their one timed sitting, and the loom gives no help. Classmates' setups, and how many have passed, are kept from apprentices until an instructor closes and releases it.

## Starting it
    stet build
    SMTP=log ADMIN_EMAIL=you@example.com ADMIN_PASSWORD=… tmp/main

Open http://127.0.0.1:8080 and sign in as that admin, who can teach, and can make others instructors on the People screen. Any admin can demote or disable another. Nobody can create their own account: an instructor invites each apprentice there, by a link that's mailed to them, and `SMTP=log` prints the mail in place of sending it. The server also starts with no settings, but nobody can sign in until it has them.

Disabling someone, or lowering their role, withdraws the unaccepted invitations that they were the last to send. Raising an invitee's role counts as sending theirs. Invitations from before the server recorded their senders stay, whatever happens to whoever sent them. So after upgrading, look for those on the People screen, and withdraw them or send them again.

To work on it, use `stet run --watch`, `stet test` and `stet prove`. They need Node 22.15 or later, and some tests need Chromium.

## What's proved
The weave, for every pattern and setup (share/ and site/src/chart.stet):
- A setup passes exactly when it's the pattern's size and every crossing matches.
- A verdict's count of wrong crossings is the number that don't match. The list of marks for the cloth has each of those once and no others, except that a loose thread gets none.
- Numbering the shafts another way never changes the grade.
- The fewest shafts is the number of distinct columns. No setup passes with fewer, and there's always one that passes with that many.
- Extra credit goes to just the setups that pass with that many, so a leaner pass never loses it.

Saved data, for every mutation (src/state.stet):
- Every attempt is saved with the verdict that its setup earns, by an apprentice, in their own name, at an open pattern. It's that pattern's size, and has no loose thread.
- An apprentice's attempts at a pattern are numbered from 1, with no gap. None is added past the limit for its grade, which is from 300 to 302.
- No attempt is changed or removed, and a pattern that has one keeps its grid and stays in view.
- A test piece's loom has enough shafts for its grid, and only a draft's terms change. Once it has a sitting, it keeps its grid and terms and stays in view. Only a closed one is released, and its stage never changes again.
- A sitting is started by its own apprentice, at an open test piece, and is dated by the server. It's never changed or removed.
- Every attempt is dated by the server. One at a test piece comes within the minutes of its apprentice's sitting, and is within the terms' attempts and shafts.
- Only instructors change patterns, write feedback or set someone else's name.
- A note is saved as new whenever it's written or changed.
- An invitation's sender is only ever recorded by an instructor, in their own name.

What the server replies, for any saved data that keeps those rules (the claims are on the exports):
- Asking to join is always refused, before any code is mailed or used.
- The list of email addresses has only the reader's own, unless they're an instructor.
- An apprentice is sent every published pattern and no draft. An instructor is sent them all. A test piece's grid comes with it exactly when the reader has started it, it's released or they're an instructor, and an attempt only brings its grid to those same people.
- An apprentice can start exactly when the test piece is open and has the terms that they saw. Starting again keeps the first time.
- An apprentice is sent their own sitting of a test piece and no other, and an instructor everyone's, with the right deadline and whether it has come. That the class table's list of all sittings leaves none out is only tested.
- An apprentice's setup is accepted exactly when the pattern is open and still has the grid that they saw, and the setup fits it, has no loose thread, isn't a repeat of their last and is within that limit, or at a test piece, within their sitting and its terms. It's saved as it was sent, with the verdict that they're told.
- At an ordinary pattern, the limit refuses nobody's first 300 attempts. It only refuses a pass, or extra credit, to someone who has already earned as much, provided that their latest attempt was saved under the limit.
- An instructor can list and open every attempt, and an apprentice just their own. Each is listed once, with the verdict that was saved, and opens with the setup that was saved. Its count of attempts is right, and so are when its sitting began and whether it came after a pass, which is never said at a test piece. Any feedback that's sent with it is its own, and is called new exactly when the attempt that it was written after is still the latest. Saving a note's words again leaves it as it was.
- The setup that's sent for the loom to begin with is the apprentice's own latest.
- Classmates' setups are sent exactly when the reader has passed that pattern and, if it's a test piece, it's released. They then get the best pass of each classmate who has passed, and no failed attempt or other pass.
- Whoever has tried a pattern has one result for it, which only they and the instructors are sent. It's their pass with the fewest shafts, or else their latest attempt, and it's said to come after a pass exactly when the pattern is ordinary and an earlier attempt of theirs passed. Later attempts never take a pass away or raise its shafts.

The cards' counts, for any list of who is in the class (`among`, in src/pass_counts.stet). Finding those people, and handing that list and the reader to it, are only tested.
- Unless the class is empty, there's a count for every published pattern and no draft, except that only instructors get one for a test piece that awaits release.
- It says how many people are in the class, and how many of them have a saved pass, each counted once.
- Only an instructor is also told how many of them have extra credit, and how many have tried without passing. Those numbers are right too.

A hint only says that something is wrong if the setup doesn't pass. The compiler also checks that, apart from the rules, the check at a start and an index of who has passed, only two functions in src/access.stet can look inside a saved attempt or its feedback.

### Where the proofs stop
- They trust Stet's store, the server's clock, and that signing in found the right person and role. They say nothing of a call that panics or times out.
- They end at what an export returns, and at the list of marks. None covers how the page draws those.
- They say which rows a reply shows, and not that the rest of it is independent of a secret. A refusal's wording, or a field or an export that's added later, is left to the tests below.

## What's checked at run time
- Each rule about saved data is also checked at every change.
- If a release with other checks has saved the attempts, the server checks them all as it starts, and won't start if one is unsound.

## What's only tested
- That no count, order or refusal gives a secret away. Tests play a scene with and without one, and compare the replies that an outsider gets. The secrets are a draft, an email address, a test piece's grid before the start, a classmate's sitting and attempts before the release, which classmates have passed and how, that one has missed, and, even for someone who has passed, a classmate's failed attempts, other passes and feedback. Timing isn't compared. The count of passes is no secret, so an apprentice who sees it change, or who is in a very small class, may work out who has passed. Someone who writes their own page can follow the server's clock and tell when something was saved, though not what or by whom.
- That an attempt or a sitting is saved once, through races, lost replies, crashes and restarts.
- That a sitting's loom gives no help, keeps to its shafts and counts down by the server's clock. Once someone has started, their browser has the grid, so only the page holds the help back. src/scenes/test_course.tests compares the server with a plain model of a test piece, over generated steps.
- That the server starts on data from before test pieces, with the same results (test/old_data.py).
- That a link only works while its invitation stands, that disabling or demoting someone withdraws theirs, and that raising an invitee's role makes it the raiser's. src/scenes/invitations.tests compares that with a plain model, through restarts, and races it.
- That the cards count the same people as the class table, and agree with it as people pass, join, leave or change role. An open screen asks for the counts every 2 seconds, so they can be that far behind. The order of the cards, and that the choice is kept, are only tested too.
- That a refusal at the limit names what would still be accepted.
- That feedback reaches its apprentice, whether a result has a new note, the count of attempts beside a result, and whether a classmate's setup is "like yours". src/scenes/course.tests compares those with a plain list, over generated courses.
- Everything that the page draws, including its totals and the badge by a pattern's title, and what a hint advises.
- That a drag sets just the squares that it crosses, that the designer's forms keep their unsaved work apart, that the loom's controls are in view, and that a wide class table says that it scrolls. Layout is only tested in Chromium.
- That a loom keeps unfinished work and otherwise follows the last attempt, across two devices, and that a grid which is being redrawn outlasts the pattern's first attempt.
- That an instructor's valid changes are accepted, that visitors are refused, and accounts and roles.
- Size: test/largest.py takes the built server through 3,000 attempts at the largest pattern and a test piece on the widest terms, and src/scenes/long_course.tests opens the instructor's screens on 3,000 in a simulated browser, which doesn't time them. src/scenes/workload.tests gives an apprentice's queries 20,000 attempts, and runs out of time if their work grows as a square. The counts take a lookup for each square of the class table. Timed by hand with 15 apprentices, 200 patterns and 24,000 attempts, they took 4 ms for an apprentice and 13 ms for an instructor. An instructor's page fetches the whole list of attempts, so it's made for a class and not for thousands of people. Timed by hand in Chromium, that list opened in 0.3 s with 48,000 attempts. At about 200,000 it can pass a request's memory limit, and then doesn't open.

## Reading the code
Start with NOTES.md, which has the rules in words. share/ has the weaving, which the page and the server both run. src/state.stet has the data and its rules, src/access.stet says who may see what, src/promises.stet has the terms that claims about replies use, and the rest of src/ is mostly queries and mutations. The page begins at site/src/app.stet. Tests are beside what they test, and those that follow a person through the page are mostly in src/scenes/.

The page uses Stet's look, data table, undo, tabs, menus, dialogs, toasts, tooltips and shortcuts. It leaves out two parts that might have fitted. The data table's `grid` edits the fields of records, where these squares are painted by dragging, so only its rules for the arrow keys are used. extra/zoomable pans by dragging too, so a wide chart scrolls instead, and says so.

## Putting it online
Stet's pages are experimental, and `stet doc KNOWN.pages` lists their known bugs.

Take a backup before you upgrade. A build from before test pieces won't start on data that has one.

For a hosting service, run `stet release --verify --target x86_64-linux-gnu` and then `stet deploy docker`, which adds a Dockerfile and out/backup. Ship everything in out/, and give it these settings. `stet doc DEPLOY BACKUPS` has the rest.
- HOST=0.0.0.0 serves other machines, and PORT is 8080 by default. HOSTS lists the names that people call it by, separated by commas, such as notes.example.com or a router's nas.lan or nas.fritz.box. The server refuses any other, apart from an address or a local name such as localhost.
- STET_BEHIND_PROXY=https says that a proxy in front of it handles TLS. With no proxy, as on a local network, set it to `none`. Passwords and cookies then travel unencrypted.
- DATA is the folder that it saves in, which has to be on a disk that lasts. After the first start, set DATA_THERE=1, so that it won't start empty if that disk is missing. Back it up with `out/backup --from FOLDER --to NEW_FOLDER`, and never with cp.
- ADMIN_EMAIL and ADMIN_PASSWORD add an admin. Use an address that's yours, since its mail can reset the password. If no admin can sign in, a new address adds another.
- SMTP is the mail relay's HOST:PORT, and SMTP_LOGIN is user:password@HOST if it needs a login. MAIL_FROM is the sender's address, and SITE_URL is where a mail's links lead.
