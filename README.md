# Work Out the Weave

Mill apprentices work backward from a cloth to a loom setup, and any setup that weaves the right cloth passes.

- **An instructor** ticks a pattern on a small grid and publishes it, or starts with eight classic weaves. They see every attempt, have a table of the whole class, and can write feedback.
- **An apprentice** puts each thread on a shaft and chooses which shafts rise in each row. The cloth is drawn as they go, with a mark on every crossing that differs, and they can ask for a hint. Using the fewest shafts earns extra credit, and passing opens their classmates' setups.

## Starting it
    stet build
    SMTP=log ADMIN_EMAIL=you@example.com ADMIN_PASSWORD=… tmp/main

Open http://127.0.0.1:8080 and sign in as that admin, who can teach, and can make others instructors on the People screen. Any admin can demote or disable another. Apprentices join with a code that's mailed to them, and `SMTP=log` prints the mail in place of sending it. The server also starts with no settings, but nobody can sign in or join until it has them.

To work on it, use `stet run --watch`, `stet test` and `stet prove`. They need Node 22.15 or later, and some tests need Chromium.

## What's proved
The weave, for every pattern and setup (share/):
- A setup passes exactly when it's the pattern's size and every crossing matches. The crossings that are found to differ are just those that do.
- Numbering the shafts another way never changes the grade.
- The fewest shafts is the number of distinct columns. No setup passes with fewer, and there's always one that passes with that many.
- Extra credit goes to just the setups that pass with that many.

Saved data, for every mutation (src/state.stet):
- Every attempt is saved with the verdict that its setup earns, by an apprentice, in their own name, at an open pattern.
- No attempt is changed or removed, and a pattern that has one keeps its grid and stays in view.
- Only instructors change patterns or write feedback.

Who sees what (src/access.stet):
- Apart from the rules above and an index of who has passed, only two functions can look inside a saved attempt or its feedback. One opens it for just its apprentice and the instructors. The other opens just passing attempts, for just those who have passed the same pattern.
- The functions that fetch patterns never give an apprentice a draft.

A hint only says that something is wrong if the setup doesn't pass.

## What's only tested
- That a good attempt is accepted, and saved once, through races, lost replies, crashes and restarts.
- That each query asks those functions, and passes on no more than it should. Tests play a scene with and without a secret, which is a draft, a classmate's setup or their feedback, and compare the replies that an outsider gets.
- Everything that the page draws, what a hint advises, the count of wrong crossings, the choice of each apprentice's best attempt, and the totals.
- Accounts and roles.
- Size: test/largest.py takes the built server through 3,000 attempts at the largest pattern. An instructor's page fetches the whole list of attempts, so it's made for a class and not for thousands of people.

## Reading the code
Start with NOTES.md, which has the rules in words. share/ has the weaving, which the page and the server both run. src/state.stet has the data and its rules, src/access.stet says who may see what, and the rest of src/ is mostly queries and mutations. The page begins at site/src/app.stet. Tests are beside what they test, and those that follow a person through the page are mostly in src/scenes/.

The page uses Stet's look, data table, undo, tabs, menus, dialogs, toasts, tooltips and shortcuts. It leaves out two parts that might have fitted. The data table's `grid` edits the fields of records, where these squares are painted by dragging, so only its rules for the arrow keys are used. extra/zoomable pans by dragging too, so a wide chart scrolls instead.

## Putting it online
Stet's pages are experimental, and `stet doc KNOWN.pages` lists their known bugs.

For a hosting service, run `stet release --verify --target x86_64-linux-gnu` and then `stet deploy docker`, which adds a Dockerfile and out/backup. Ship everything in out/, and give it these settings. `stet doc DEPLOY BACKUPS` has the rest.
- HOST=0.0.0.0 serves other machines, and PORT is 8080 by default. HOSTS lists the names that people call it by, separated by commas, such as notes.example.com or a router's nas.lan or nas.fritz.box. The server refuses any other, apart from an address or a local name such as localhost.
- STET_BEHIND_PROXY=https says that a proxy in front of it handles TLS. With no proxy, as on a local network, set it to `none`. Passwords and cookies then travel unencrypted.
- DATA is the folder that it saves in, which has to be on a disk that lasts. After the first start, set DATA_THERE=1, so that it won't start empty if that disk is missing. Back it up with `out/backup --from FOLDER --to NEW_FOLDER`, and never with cp.
- ADMIN_EMAIL and ADMIN_PASSWORD add an admin. Use an address that's yours, since its mail can reset the password. If no admin can sign in, a new address adds another.
- SMTP is the mail relay's HOST:PORT, and SMTP_LOGIN is user:password@HOST if it needs a login. MAIL_FROM is the sender's address, and SITE_URL is where a mail's links lead.
