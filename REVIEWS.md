# Reviews

## 2027-01-09, at 73e4ead
I found three bugs, all to do with an instructor's unsaved work in the designer. I found none in the grading, the counts, the saved data or who may see what.

### What I tried
I used the built server and Chromium, and a few scenes in `stet eval`.
- 938 accepted attempts, sent eight at a time by 29 apprentices, at 14 patterns from 2 by 2 to 16 by 16. Each verdict agreed with a model of my own, and so did the counts after a disabling, a promotion and a killed server. The loom's marks agreed with it on random setups.
- The cards' lines and order, live and after a reload, and the class table's scroll notice at widths from 320 to 1,900.
- A visitor and an apprentice at the instructors' calls, a role that changes under an open screen, and a second person at the same device.
- A sitting whose server is killed as Hand in is pressed, and a test piece that's taken down while Start is asking.
- Two instructors in one editor, and unsaved work through a reload, Back, publishing, a start and a deletion.
- Names with markup, separators, right-to-left text and namesakes, in the filters.
- A data file cut short, on which the server refuses to start, and 240,000 attempts, with which the cards, the class table and the list of attempts all still opened.

I didn't try a pen, another browser, or invitations from before senders were recorded.

### Bugs, worst first
**1. A redrawn grid is lost if someone starts the test piece, and the instructor has also changed a term.**
- Input: publish a test piece with the rows `##.#`, `.##.` and `#.##`, and a loom of 4 shafts. Press Edit and Repeat, and press threads 3 and 4 in row 1, so that the grid needs 5 shafts. An apprentice now starts. Press "Save as a new draft", which is refused with "This grid needs 5 shafts". Type 5 under Shafts. Then reload, or go to Class and press Back.
- Right answer: the redrawn grid is still there, and can be saved as a new draft. NOTES.md promises that when the first sitting comes during a redrawing, and it does come back if Shafts is left alone.
- What happened: the editor has the old grid, locked, and no "Save as a new draft". A notice says "These couldn't be put back", and under it "Yours is below, and can be saved as a new pattern", but the new grid is nowhere. Make a copy has the old one too.
- It also happens with no apprentice. Edit a draft, change a square, tick Test piece and type a number of shafts. Leave by Patterns without saving, publish the draft, and press Edit. The changed square has gone along with the terms. Here, taking it back to a draft brings both back, but nothing says so.

**2. Deleting a pattern loses an unsaved copy of it, with no warning.**
- Input: at a pattern that has no attempts, choose Make a copy, redraw the grid and type a name. Leave by Patterns without saving, and delete the original. Or stay in the form while another instructor deletes it.
- Right answer: the copy can still be saved, or the instructor is at least warned or shown its grid. It's a new pattern, which needs nothing more from its original, and NOTES.md says that an unsaved copy waits.
- What happened: the question was only "Delete Twill?". Afterward, neither the cards nor New pattern mention the copy. Its old address, or the form if it was open, says "That pattern isn't here" and quotes the name and the note, but not the grid. An unsaved redrawing under Edit goes the same way when another instructor deletes the pattern.

**3. The notice about unsaved work quotes the editor's own labels in place of the grid.**
- Input: either of the above. Or change a square in an unsaved copy, have someone rename the original, and reload.
- Right answer: it shows what the instructor entered, or says briefly that there's a changed grid.
- What happened: under "You typed this earlier" or "These couldn't be put back" come some 50 lines that nobody typed: "Tick each square…", "Threads", each number from 2 to 16, "Rows", those numbers again, "Repeat", "Mirror", "Invert", "Clear", "Scroll sideways to see the rest" and the rulers' numbers. In a window of 1366 by 768 they push the form, and the notice's own buttons, out of view.

### For the owner to decide
I saw each of these. They may be what you want.
- **An unsaved test piece stays on a shared computer.** Ida began one under New pattern and signed out, and an apprentice signed in. The page showed the apprentice nothing, but its name and grid were still in the browser's storage, which anyone there can read with the developer tools.
- **A script can sit a test piece.** As README.md says, once someone has started, their browser has the grid, and only the page holds back the help. A program that works out the setup from a grid gets extra credit like anyone else.
- **Releasing doesn't warn that someone is still sitting.** Ann had 29 minutes left. Neither Close nor the question at Release mentioned her, and she's now at "Nothing handed in" for good.
- **In a very small class, the count says who passed.** With two apprentices, "1 of 2 has passed" tells the one who hasn't that the other has. README.md names this.
- **Apprentices get no count on a test piece until it's released,** though the ticket leaves out only drafts. That's the open question in NOTES.md.
- **Start over can't be undone after a look at another tab.** It doesn't ask first, and Undo is disabled after a visit to Attempts, so a setup that wasn't handed in is gone.
- **Two patterns can have the same name,** and a copy begins with its original's. The class table then has two columns with one heading, and the filter by pattern treats them as one.

## 2027-01-09, a second look, at 8b177cb
I looked where the review above didn't, and found four more bugs, all at the loom. I found none in the grades, the saved attempts or who may see what. The program hasn't changed since that review, so its three bugs are still open.

### What I tried
I used the built server and Chromium.
- Hand in while offline, while the server is down, on a slow link, twice in a row, and just before a five-minute sitting ran out. The clock through a change of tab and a restart.
- Unfinished work through an ended session, a changed password, a forgotten one, someone else's sign-in, and Back after signing out.
- Feedback left unsaved across Earlier, Later and a reload, from two instructors at once, and at its longest.
- Invitations to odd, taken, disabled and higher-ranked addresses. 34 of them through a mail relay that was down over a restart, and then refused one address and put off another. ADMIN_EMAIL set to a demoted admin, an apprentice and an invitee.
- Sorting and searching the tables with 55 apprentices, made-up addresses, ten tabs at once, and printing.
- An emulated pen, a 16 by 16 sitting by touch at a phone's size, a grid that's resized during a drag, and forced colors.
- Plain HTTP under a local network's name, terms that change under Start's question, and a pattern that changes under Delete's.

I didn't try a real pen, another browser, a backup, or invitations from before senders were recorded.

### Bugs, worst first
**1. In a high-contrast theme, the pattern, the cloth and the marks are all invisible.**
- Input: turn on forced colors, as a Windows contrast theme does. I used Chromium's emulation of `forced-colors: active`, light and dark. Publish the rows `#.#.` and `.#.#`, hand in a miss, and open the loom or the attempt.
- Right answer: the squares that lie on top can be told from the rest, and each wrong crossing has a mark. SPEC.md says that the app "draws the resulting cloth and marks every crossing that differs", and nobody can work backward from a pattern that they can't see.
- What happened: Pattern and Your cloth are two empty boxes, with no squares and no marks, while the page says "1 crossing differs. Each one is marked on the cloth." The attempt's own screen is the same. The threading, the lifts and the designer's editable grid all show, so nothing suggests that the theme is the reason.

**2. Resetting a forgotten password erases all of an apprentice's unfinished work on that device.**
- Input: Ann ticks setups at two patterns, and hands in neither. Her session ends, as any does after 30 days. I removed the cookies for that. She uses "Forgot your password?", opens the link in the same browser, sets a password, presses "Sign in with it", and signs in.
- Right answer: both setups are there. NOTES.md says that unfinished work stays "until its owner hands it in or signs out", and she did neither. It's still there if she signs in with a password that she remembers.
- What happened: both looms are bare, with no warning, and "Most passed first" is back to "Oldest first". A running sitting's setup goes the same way. The work is still on the device after "Set password", and gone after "Sign in with it".

**3. While one hand-in is waiting, Hand in looks ready, but a corrected setup is silently not sent.**
- Input: start a test piece with those rows and 3 attempts. Set up the loom with one wrong lift. Go offline, or stop the server, and press Hand in. Mend the lift, press Hand in again, and bring the connection back.
- Right answer: the second setup is handed in too, or the page says that it wasn't, or the button can't be pressed while the first is on its way.
- What happened: the button stays enabled and unchanged, and for the first three seconds nothing shows that either press was heard. Then comes "Waiting for the server. Please keep this page open", which reads as if the latest will be sent. Only the first setup is saved, as "Doesn't match". She can press again if she has time and an attempt left. With terms of 1 attempt, her sitting ended on the miss, with the right setup on her loom.

**4. A setup that was handed in comes back as unfinished work, and hides a later pass.**
- Input: on a slow link, Bo hands in a miss, and closes the tab before the reply comes. It's saved as attempt 1. From another device he earns extra credit, as attempt 2. He then opens the pattern on the first device.
- Right answer: the loom shows attempt 2. NOTES.md says that work stays only until it's handed in, and that the loom then shows the last attempt.
- What happened: under the "Extra credit" badge, the loom has the old miss, with "1 crossing differs" and Hand in enabled. A notice says "Your last change may not have been saved", though it was. No result is lost.

### For the owner to decide
I saw each of these. They may be what you want.
- **Someone else's sign-in erases unfinished work.** Ann's session ended without her signing out, Bo signed in at that computer, and her loom was bare when she came back. That keeps it from Bo, but NOTES.md says that it stays until she signs out.
- **An invitation that the mail relay refuses looks as if it was sent.** People says "invited", as for any other, and only the server's log tells of the refusal. So an instructor who mistypes an address isn't told.
- **A printed class table has only three of the eight classic weaves,** on upright paper, and says "Scroll sideways to see the rest". There's no other way to take the results out of the app.
- **The list of attempts forgets its search** when an instructor opens an attempt and presses Back. So going through one apprentice's work means searching again each time.
- **Over plain HTTP on a local network, two tabs share one unsaved new pattern.** The second tab opens with the first one's grid. Saving or discarding it there blanks the form in the first, with no word.
