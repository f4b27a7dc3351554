# Reviews

## 2027-01-08, after "Undo rerun" (96c049a)
**I found no bug.**

### What I tried
- **A model of my own, against the built server.** About 950 classes of up to ten each took 70 random steps: joining, leaving, answering, resizing, pinning, rerunning, undoing, publishing, revising and reopening. Every board and student's view matched. Every rerun did as well as trying every split, for moves, picks and hours.
- **Classes of 24 to 300 that were built from known teams,** and revisions after dropouts, newcomers, new avoids and new size limits. The slowest build took about 3 s.
- **Callers.** A visitor, a stranger, a student and staff on the exports for the roster, drafts, pins and publishing. A repeated request, and someone else's key for one. Ten reruns at once, an undo during a rerun, and a kill during one. Inviting or withdrawing an account that's in use. A 301st student.
- **The page.** A rerun that was lost, late or repeated, and then Undo and Publish. A double click on Rerun, answers from two devices, signing out in another tab, very long names on a phone, and a formula as a name in the CSV.

### For the owner to decide
README.md or NOTES.md allows each of these, but they could hurt a user. Students are numbered in the order that they joined.

1. **"No teams were found" can come again and again when there are plain teams, even among 60.** If it's the first build there's no draft to pin in, so the instructor can't put it right by hand.
   - Teams of 10 to 12, and no lists. Twelve students tick only Monday 9 am to noon, twelve only Tuesday, and so on to Friday. Each day is a team, but 20 builds of 20 found none.
   - Teams of 4 to 5. Student 0 ticks only Saturday 9 am, and students 1 to 3 tick that too. All but student 0 tick Monday 9 am to noon. With no picks, 20 builds of 20 found teams. When each student n picks n + 7, n + 19 and n + 31, counting round from 59 to 0, only 2 of 20 did.
   - The same hours among 300, with ten who share student 0's hour, teams of 5 to 6 and no lists: 1 build of 10 found teams.
2. **A draft often splits friends who could all have stayed together.** Teams are of 4 to 6, everyone has the same hours, and the class is in groups of five who all pick each other. Among 60, 8 builds of 10 split half of the groups. Among 300, 9 of 10 split some, and 5 left one to three students with none of their picks. With teams of exactly 5, every build kept all 60 groups whole. The instructor is shown nothing about picks, so they can't tell that another rerun would be better.
3. **The roster can suggest who asked to avoid whom.** Students 1 and 4 could be pinned together. Student 4 then ticked one more hour and avoided student 1, in one save. The draft went out of date, only student 4's number of free hours changed on the roster, and the pair could no longer be pinned together. That's no proof, but students are told that the instructor isn't told who asked, and NOTES.md says that the instructor isn't told whose answers changed.
4. **You've already settled these, and they're still so.**
   - Pinning each pair and rerunning found all four avoided pairs in a class of 12, in under a second by script.
   - A student who was avoided left, came back under the same name from a second account, and was drafted with the one who avoids them.
   - Names that only look alike both get in, including "Mary-Jo" with two kinds of hyphen, and "O'Neil" with two kinds of apostrophe.
   - A disabled account was published on a team.
   - After leaving, a student got their own avoid list back by repeating their last save. Nobody else could.

## 2027-01-08, a second look (c192455)
**I found four bugs, all in the page.** I saw each in Chromium, against the built server. In the first three, teams are of 2, and Ann, Bo, Cy and Dina all tick Monday at 9 am.

### Bugs, worst first
1. **A name that's typed in the avoid list is dropped, and the screen says "Saved".**
   - *Input.* Dina picks Ann. Ann opens her private list, types "Dina" where it says "Type a name", and presses "Save answers" without choosing the suggestion. The instructor builds and publishes.
   - *Right answer.* Dina is on Ann's list, or Ann is told that she isn't. The card promises "You won't be put on a team with them", and an avoid is the one wish that the app guarantees.
   - *What it did.* "Dina" stayed in the field, the bar showed a green "Saved", and the saved avoid list was empty. Ann was published on a team with Dina, with no notice. It's the same on a phone, and for picks. Enter on a misspelled name, "Deena", also submits the form and shows "Saved".
2. **A classmate who has joined isn't found if a space follows their name.**
   - *Input.* In either list, Ann types "Bo " with a space after it, as a phone's keyboard leaves after a suggested word. Or she types "Mary Jo" for a student who joined with two spaces in that name, or "Edna" for one who joined with U+200B inside it.
   - *Right answer.* The classmate is offered. Those names are drawn just as she typed them, and NOTES.md says that kinds of space and invisible characters don't make a name different.
   - *What it did.* Each time it said "No other classmate matches. They may not have joined yet." Enter after "Bo " then showed "Saved" with an empty list, as in bug 1. So a student can also choose a name that typing it won't find.
3. **A name in the folded avoid list is put on the screen when teams are published.**
   - *Input.* Ann opens her private list, types "Dina" without choosing the suggestion or saving, and folds the list. The instructor publishes.
   - *Right answer.* No name shows. NOTES.md says that the rest of the screen doesn't show what's on the list, and that the notice of unsaved changes "names nobody, is the same whatever they had changed". Dina may be in the next seat.
   - *What it did.* A dark notice appeared over the teams: "This page has changed, and your text may not have been saved. You had typed: “Dina”". Removing a student from the class quoted their typed name in the same way. A name that had been chosen wasn't quoted.
4. **Publish and Undo rerun come back on during a rerun, after a look at another of the class's tabs.** This one is minor.
   - *Input.* In a class of 300, where a rerun takes about 4 s, press Rerun, then Students, and then Teams.
   - *Right answer.* Both stay disabled until the rerun ends, as NOTES.md says, and Rerun still looks busy.
   - *What it did.* Both were enabled, beside "Ready to publish" and the old draft, and Rerun didn't look busy. Publish asked its question, and was then refused because the draft had changed. Nothing wrong was published.

### For the owner to decide
**A revision can move two thirds of the class when six moves would do.** NOTES.md allows it, since the search is limited beyond two moves. But the screen still says "A rerun moves as few students as it can" and "Ready to publish", so the instructor has no reason to look for better.
- Teams are of 4 to 5. Sixty students tick Monday 9 am to noon, and are published in fours, in order: students 0 to 3 on Team 1, and so on. In a revision, a newcomer ticks only Saturday 9 am, and students 8, 12 and 16 add that hour. A rerun moves 5.
- Student 0 then avoids student 1. Now 20 reruns of 20 moved **38 to 45** students. With the four Saturday students pinned to Team 3, a rerun moved **6**.
- A like case among 297, in teams of 3 to 4, moved over 200 in 7 reruns of 10, and 4 in the best of them.

### What else I tried, and found right
I looked where the last review didn't.
- **A real browser.** Painting hours by mouse, touch and keys, dragging a student while another is removed, and Publish after one's own pins, drags and undos, or with a change during its question. Back after signing out, what the device stores, a session that ends over an unsaved list, and an instructor who is demoted or disabled with a class open. Names in several scripts or with markup, their CSV, and posts from another site.
- **Accounts and mail.** Signing up with an invited, disabled or taken address, odd addresses, and ADMIN_EMAIL set to one that's in use. A relay that refuses, delays or hangs on some addresses among good ones, and a restart while it's down.
- **Saved data.** Upgrading from two earlier releases, once in the middle of a revision, and going back, which is refused. Each data file cut short, emptied or missing, and two servers on one folder. I didn't try `stet release` or out/backup.
- **Revisions.** Forty hard or impossible ones among about 300 each took under 2 s. With ordinary timetables, and up to 15 leavers and 15 newcomers, no rerun moved more than one student.
