# Work Out the Weave

This is a web app for a class of mill apprentices, who learn to work backward from a cloth to the loom setup that weaves it.

An instructor draws a pattern on a small grid. An apprentice puts each thread on a shaft, a frame that lifts its threads together, and chooses which shafts rise in each row. The app draws their cloth as they go, and marks every crossing that differs. Any setup that weaves the right cloth passes, and one with the fewest shafts earns extra credit. Passing opens their classmates' setups. Instructors see every attempt, and can write feedback on it.

A pattern can also be a test piece, with terms that limit the shafts, attempts and minutes. Each apprentice has one timed sitting with no help, and sees nothing of the others' work until an instructor releases it.

## Try it
You need Stet, and Node 22.15 or later. Run these in this folder, and leave the server running. It saves its data in data/.

    stet build
    SMTP=log ADMIN_EMAIL=ida@example.com ADMIN_PASSWORD=try-the-loom tmp/main

1. Open http://127.0.0.1:8080, and sign in as `ida@example.com` with the password `try-the-loom`. Ida is an admin, who can teach and can make others instructors.
2. Press **Start with the classic weaves**, which publishes eight patterns.
3. Nobody can join without an invitation, so go to **People**. Enter the name `Ann` and the email `ann@example.com`, and press **Invite**.
4. Find Ann's link in the terminal, where `SMTP=log` prints each mail in place of sending it. It begins with `http://127.0.0.1:8080/reset#`. Copy it without the quotes around it.
5. Open the link, type `warp-and-weft`, and press **Set password**. Press **Sign in with it**, which signs Ida out, and sign in as `ann@example.com` with that password.
6. Open **Plain weave**. In the Threading grid, under your cloth, each column is a thread and each line is a shaft. Put threads 1, 3 and 5 on shaft 1, and threads 2, 4 and 6 on shaft 2.
7. In the Lifts grid, beside your cloth, each column is a shaft. Raise shaft 1 in rows 1, 3 and 5, and shaft 2 in rows 2, 4 and 6.
8. Press **Hand in**. The page says "Passed, with extra credit", since it can't be done with fewer than two shafts.

## What's proved
`stet prove` shows that these hold for every input. Here, "instructor" includes admins.

- **Grading is right.** A setup passes exactly when it's the pattern's size and every crossing matches, however its shafts are numbered. The fewest shafts is the number of distinct columns, and just the passes with that many earn extra credit. The wrong crossings are counted and listed correctly, and a hint never finds fault with a pass.
- **The record can be trusted.** Only an apprentice hands in an attempt, in their own name, at an open pattern. It's saved as it was sent, with the grade that it earns, and is never changed or removed. Its pattern then keeps its grid, and can't be deleted or hidden. Only instructors change patterns or write feedback.
- **A fair attempt is accepted.** An apprentice's finished setup for an open pattern's current grid is accepted, unless it repeats their last, or is past the limit on attempts or outside a test piece's sitting and terms.
- **A test piece keeps to its terms.** Each attempt comes within its apprentice's one sitting, and within the terms, which can't change once anyone has started. Starting again doesn't restart the clock, and a released test piece is never reopened.
- **An apprentice's own screens are sent only the records that they may see.** They get no draft, no test piece's grid until they start or it's released, and nobody else's sitting or entry in the list of email addresses. They can list and open just their own attempts. They get each classmate's best pass exactly when they've passed that pattern and, if it's a test piece, it's released.
- **Results and counts are right.** A result is the apprentice's pass with the fewest shafts, or else their latest attempt. Given a list of the class, the cards count it correctly. Only instructors are told how many have extra credit or are still trying, or get a test piece's count before its release. That the list has the right people, and that the counts are made for the person who asked, is only tested.
- **Asking to join without an invitation is always refused.**

The compiler also checks which code can look inside a saved attempt or its feedback, and that the page signs out through just one function. The rules about saved data are checked again at every change. If a release with other checks saved the attempts, the server checks them all as it starts, and won't start if one is unsound.

The proofs trust Stet's store, the server's clock, and that signing in found the right person and role. Those about replies assume that the saved data keeps its rules, and only cover which records today's replies show. None says anything of a call that panics or times out, or of what the page draws.

## What's only tested
- **No count, order or refusal gives a secret away.** Tests play a scene with and without a secret, and compare what an outsider is sent. They don't compare timing.
- **Accounts, roles and invitations work,** an instructor's valid changes are accepted, and visitors are refused. Apprentices are refused the People screen and the designer, which are sent everyone's addresses, drafts and test pieces' grids.
- **An attempt or a sitting is saved once,** through races, lost replies, crashes and restarts. Data from before test pieces still opens.
- **Feedback reaches its apprentice,** and the class table gets every sitting and agrees with the cards. Plain models of a course, a test piece and the invitations are compared with the server over generated steps.
- **The page behaves.** That covers all that it draws, what a hint advises, a sitting's loom and clock, Hand in through an outage, keeping unsaved work, and erasing it at sign-out. Layout and high-contrast themes are only tested in Chromium, the themes by emulation.
- **It copes with a class.** Tests take it through 3,000 attempts at the largest pattern, and give an apprentice's queries 20,000.

## Its limits
- **On a shared computer, instructors have to press Sign out.** If a session only runs out, or the browser is just closed, their unsaved patterns stay in its storage, where the next person could read them. They go when that instructor next signs in and out there, as do any that an older version left.
- It's made for a class, since an instructor's page fetches every attempt. Timed by hand, that list opened in 0.3 seconds with 48,000. At about 200,000 it can pass a request's memory limit, and then doesn't open.
- Once someone has started a test piece, their browser has the grid, and only the page holds the help back. Someone who writes their own page can also tell when something was saved, though not what or by whom.
- An apprentice who sees a count change, or is in a very small class, may work out who has passed. The counts can be 2 seconds behind.
- Deleting a pattern loses an unsaved copy of it, and the notice about unsaved work can quote the editor's labels.
- A hand-in that hasn't reached the server is lost if its tab is closed or reloaded, which a desktop browser asks about first. A setup whose tab closed before the reply comes back as unfinished, and can hide a later pass from that loom.
- Release doesn't warn of a running sitting. An invitation that the mail relay refuses looks sent. A printed class table is cut off.
- Leaving the loom loses Undo, the list of attempts forgets its search, and patterns may share a name. Over plain HTTP, two tabs share one unsaved new pattern.

## Putting it online
Stet's pages are experimental, and `stet doc KNOWN.pages` lists their known bugs.

Take a backup before you upgrade. A build from before test pieces won't start on data that has one. Invitations from before the server recorded their senders stay, even if the sender is disabled or demoted. So after upgrading, look for those on the People screen, and withdraw them or send them again.

For a hosting service, run `stet release --verify --target x86_64-linux-gnu` and then `stet deploy docker`, which adds a Dockerfile and out/backup. Ship everything in out/, and give it these settings. The server starts without them, but nobody can sign in until there's an admin. `stet doc DEPLOY BACKUPS` has the rest.
- HOST=0.0.0.0 serves other machines, and PORT is 8080 by default. HOSTS lists the names that people call it by, separated by commas, such as notes.example.com or a router's nas.lan or nas.fritz.box. The server refuses any other, apart from an address or a local name such as localhost.
- STET_BEHIND_PROXY=https says that a proxy in front of it handles TLS. With no proxy, as on a local network, set it to `none`. Passwords and cookies then travel unencrypted.
- DATA is the folder that it saves in, which has to be on a disk that lasts. After the first start, set DATA_THERE=1, so that it won't start empty if that disk is missing. Back it up with `out/backup --from FOLDER --to NEW_FOLDER`, and never with cp.
- ADMIN_EMAIL and ADMIN_PASSWORD add an admin. Use an address that's yours, since its mail can reset the password. If no admin can sign in, a new address adds another. Any admin can demote or disable any other.
- SMTP is the mail relay's HOST:PORT, and SMTP_LOGIN is user:password@HOST if it needs a login. MAIL_FROM is the sender's address, and SITE_URL is where a mail's links lead.

## Working on it
Use `stet run --watch`, `stet test` and `stet prove`. Some tests need Chromium. NOTES.md has the rules in words, and AGENTS.md says where things are and how to change them.

The page uses Stet's look, data table, undo, tabs, menus, dialogs, toasts, tooltips and shortcuts. It leaves out two parts that might have fitted. The data table's `grid` edits the fields of records, where these squares are painted by dragging, so only its rules for the arrow keys are used. extra/zoomable pans by dragging too, so a wide chart scrolls instead, and says so.
