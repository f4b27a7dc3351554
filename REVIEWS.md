# Reviews

## 2027-01-08, after "Undo rerun" (96c049a)
**I found no bug.**

### What I tried
- **A model of my own, against the built server.** About 950 classes of up to ten each took 70 random steps: joining, leaving, answering, resizing, pinning, rerunning, undoing, publishing, revising and reopening. Every board and student's view matched. Every rerun did as well as trying every split, for moves, picks and hours.
- **Classes of 24 to 300 that were built from known teams,** and revisions after dropouts, newcomers, new avoids and new size limits. The slowest build took about 3 s.
- **Callers.** A visitor, a stranger, a student and staff on the exports for the roster, drafts, pins and publishing. A repeated request, and someone else's key for one. Ten reruns at once, an undo during a rerun, and a kill during one. Inviting or withdrawing an account that's in use. A 301st student.
- **The page.** A rerun that was lost, late or repeated, and then Undo and Publish. A double click on Rerun, answers from two devices, signing out in another tab, very long names on a phone, and a formula as a name in the CSV.

### For the owner to decide
README.md or NOTES.md allows each of these, but they could hurt a user. Students are numbered in the order that they joined.

1. **"No teams were found" can come again and again when there are plain teams, even among 60.** If it's the first build there's no draft to pin in, so the instructor can't put it right by hand.
   - Teams of 10 to 12, and no lists. Twelve students tick only Monday 9 am to noon, twelve only Tuesday, and so on to Friday. Each day is a team, but 20 builds of 20 found none.
   - Teams of 4 to 5. Student 0 ticks only Saturday 9 am, and students 1 to 3 tick that too. All but student 0 tick Monday 9 am to noon. With no picks, 20 builds of 20 found teams. When each student n picks n + 7, n + 19 and n + 31, counting round from 59 to 0, only 2 of 20 did.
   - The same hours among 300, with ten who share student 0's hour, teams of 5 to 6 and no lists: 1 build of 10 found teams.
2. **A draft often splits friends who could all have stayed together.** Teams are of 4 to 6, everyone has the same hours, and the class is in groups of five who all pick each other. Among 60, 8 builds of 10 split half of the groups. Among 300, 9 of 10 split some, and 5 left one to three students with none of their picks. With teams of exactly 5, every build kept all 60 groups whole. The instructor is shown nothing about picks, so they can't tell that another rerun would be better.
3. **The roster can suggest who asked to avoid whom.** Students 1 and 4 could be pinned together. Student 4 then ticked one more hour and avoided student 1, in one save. The draft went out of date, only student 4's number of free hours changed on the roster, and the pair could no longer be pinned together. That's no proof, but students are told that the instructor isn't told who asked, and NOTES.md says that the instructor isn't told whose answers changed.
4. **You've already settled these, and they're still so.**
   - Pinning each pair and rerunning found all four avoided pairs in a class of 12, in under a second by script.
   - A student who was avoided left, came back under the same name from a second account, and was drafted with the one who avoids them.
   - Names that only look alike both get in, including "Mary-Jo" with two kinds of hyphen, and "O'Neil" with two kinds of apostrophe.
   - A disabled account was published on a team.
   - After leaving, a student got their own avoid list back by repeating their last save. Nobody else could.
