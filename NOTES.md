# Notes

## Open questions
None.

## Rules that always hold
Rules 1 to 4 hold at each publishing, for the class as it then is, and until a revision begins.

1. Published teams have every student of the class on exactly one team, and nobody else.
2. Every published team is within the class's size limits.
3. Every published team has an hour when all of its members are free.
4. Nobody is published on a team with someone they asked to avoid.
5. Only its author sees an avoid list, or a list of picks. That goes for instructors and admins too, though an instructor may work out that a pair is kept apart, and guess at picks from the teams.
6. A draft can't be published if anyone's answers, the roster or the size limits have changed since it was built.
7. Teams that are up keep their members, numbers and hours until the instructor publishes or reopens, except that a leaver isn't shown. Unless they're being revised, the rest of the class stays as it is too.
8. Only a student can put themselves in a class, or give their answers.
9. Only an instructor starts a class, and only that instructor can change its settings, draft, pin, undo a rerun, publish, revise, reopen or delete it.
10. A rerun keeps pinned students in place, and teams that ignore a pin can't be published.
11. A student's answers are deleted when they leave or are removed, or when their class is deleted.
12. All that a build gives out from the lists is the teams themselves, or that it found none. That goes for a revision too, which gives no reason for a move. Nobody is shown or sent a count, score or rating made from other people's lists, even for teams that were saved with one.
13. When two students are kept apart, neither which of them asked, nor whether one picked the other, makes any difference to a build or to anything else that the instructor is sent. By rule 6, changing such a pick still puts a draft out of date, as any other change does.
14. In a revision with no newcomer, a rerun moves nobody if the published teams, without their leavers, still keep every rule and pin.
15. Students never see a draft.
16. An undo brings back just the teams, numbers and pins that the last rerun replaced, and changes nothing that a student sees.
17. When a student's screen says "Saved", every name that they can see in their lists is saved.
18. A folded avoid list never puts a name on the screen.

| Who | May see | May do |
|-|-|-|
| A visitor | The sign-in page | Create an account, which is a student's |
| Anyone signed in who has a class's code | Its title, instructor and size limits | Join it, unless they teach it or it's locked |
| A student in a class | Classmates' names and their own answers. While teams are up, every team with its shared hours, their own teammates' email addresses, who is a newcomer, and whether a revision changed their own team | Answer, change their answers or leave, unless it's locked |
| The class's instructor | Its code, the roster with email addresses, who has answered, free hours, and the draft, with its number of teams and fewest shared hours, and what a revision changes | Everything in rule 9, and remove a student |
| Staff and admins | Every account, but nothing of a class that they aren't in | Teach their own classes, and invite or disable people. Admins give roles |

## Other rules
- A class has up to 300 students, and its size limits lie between 2 and 12.
- The week runs from Monday to Sunday, 8 am to 10 pm, in whole hours of the class's local time.
- A student ticks at least one hour, and names up to five classmates to join (their *picks*) and five to avoid. Nobody can be on both lists. The avoid list starts folded, and the rest of the screen doesn't show what's on it, so someone who is avoided is still offered as a pick, and only saving refuses that.
- A typed name is never taken for a classmate until it's chosen from the suggestions. Anything but blanks in either list's field is an unsaved change, and saving then saves nothing. Its message is the same for both lists, and doesn't unfold the avoid list.
- What's typed in either list is never quoted in a notice, whatever takes the form away. Other screens do quote typing that's lost. If keys that were pressed during a slow save can't be entered, the student is only told that some typing wasn't saved.
- No two students in a class go by the same name, so that nobody avoids the wrong person. Capitals, kinds of space and invisible characters don't make a name different, and one with a control character or a direction mark is refused. The lists' suggestions ignore the same things, both in what's typed and in a classmate's name, and accents too.
- Saving answers as they were doesn't put a draft out of date. The instructor isn't told whose answers changed.
- A student who leaves stays on other people's lists, so leaving and coming back doesn't get round an avoid. While they're away, a pick of them counts for nothing.
- An avoid follows an account, and letters that only look alike make different names. The instructor has the roster's addresses to check both.
- A disabled account keeps its place, and is put on a team.
- A student who hasn't answered has no free hours, so there's no draft until they answer or are removed.
- Students can only name those who have joined, and nobody is told of a latecomer except in a revision.
- A student can keep changing their answers until teams are published, and each change puts the draft out of date. Publishing *locks* the class, until the instructor revises the teams, or reopens it, which takes them down.
- If teams are published while a student has unsaved changes on their screen, they see a notice with their teams that those weren't used. It names nobody, is the same whatever they had changed, and lasts until they leave or reload that screen.
- Deleted answers leave the class at once, but may linger on the server for a day, and longer in backups.
- A removed student can come back with the code, until the instructor replaces it.
- While either of two students avoids the other, a pick between them counts for nothing in a build. It stays on its author's list, nothing tells them that it didn't count, and it counts again once the avoid is gone. A draft that an earlier release built keeps its teams until it's rerun.
- The least satisfied student is the one with the fewest of their picks on their team, among those who are missing any. So one student's first pick counts for more than any number of second picks. Ties go to teams with more shared hours, up to three.
- Without avoids or pins, a class of groups that are each free on their own day gets teams on its first build if there are any, and so does one where a single student has only a rare hour, which a few others share. Beyond that the search is limited, so "found none" doesn't mean that none exists. Outside a revision, each rerun starts afresh for everyone who isn't pinned, and may try other numbers of teams. One that finds nothing leaves the last draft as it was, and its warning goes as soon as the pins change.
- Pins and reruns are unlimited. Students are warned, beside their avoid list, that their instructor may guess why a pair can't be pinned together.
- Moving a student pins them in their new team, and the draft then needs a rerun. Unpinning them first puts them back.
- A pinned student who leaves and comes back is still pinned, unless the instructor has rerun the draft or unpinned anyone in between. Undoing that rerun brings the pin back.
- Outside a revision, a pinned team keeps its number, unless a rerun makes too few teams for that. Teams without pins are numbered at random.
- Publish is stopped once if the draft has been changed from elsewhere since the instructor opened the Teams tab, or last reran it or undid a rerun there. It's disabled while that tab's rerun or undo is under way.
- An invitation that staff send again keeps its role. An admin's has the role that they choose.
- An instructor who loses that role can't open their classes until it's given back. Their students still can.

### Undoing a rerun
- "Undo rerun" brings back the draft as it was just before the last rerun, whichever tab made that, and drops any pinning or unpinning since. It asks no question.
- It goes back one step, and there's no redo. The button only shows when there's a rerun to undo, and otherwise the request is refused. A class's first build has none.
- A rerun that's refused or finds no teams doesn't count. One that finds the same teams does.
- It outlasts a reload, a restart and changes to the class, and goes on publishing or reopening. Pressing Reopen on a stale screen, when no teams are up, reopens nothing and leaves it.
- By rules 6 and 10, the draft that comes back is out of date if answers, the roster or the size limits have changed since it was built, and needs a rerun if a student had been moved in it.
- In a revision, the list of changes is that of the draft that came back.
- While a tab's rerun or undo is under way, the other of the two is disabled there.

### Revising published teams
- A revision unlocks the class as reopening does, but its teams stay up, marked as being revised, with the numbers and hours that they were published with. Students see them with their answers form, and are warned beside their avoid list that avoiding a present teammate will split the two, so people may guess.
- The draft starts as the published teams, with the pins that they were published with, so publishing it before anything has changed just ends the revision. Reopening ends it too, takes the teams down, and keeps the draft as it then is, with any gaps in its numbers until it's rerun. The instructor can look at the teams that are up, but the CSV is only offered while the class is locked.
- A *newcomer* is a student who isn't on the teams that are up. They're told that they have no team yet, and classmates see their name.
- A leaver disappears from the teams at once, and so does a team that has nobody left. They have their place again if they come back before the next publishing, though they have to answer again.
- A student is *moved* if their team's number differs from their published one. Placing a newcomer isn't a move. A rerun keeps every rule and pin, and moves as few students as it can. Only then do picks and hours decide.
- After one student joins or leaves, a rerun finds the fewest moves whenever two would do, and is no slower than a build outside a revision. It also finds the fewest for a newcomer with a rare hour and a pair to part, in teams of three or four. When a few unrelated changes can each be settled by a few moves, the other teams stay as they are. Beyond that, the search is limited. A tie is settled at random, so another rerun may move someone else.
- A team keeps its number if anyone stays on it or is pinned to it. An emptied team goes, and leaves a gap in the numbers, on every screen and in the CSV. Nobody can be pinned to a gap. New teams are numbered on from the highest team that's up, even if its members have all just left. So a gap below that is never filled, but a higher number that went in an earlier revision is used again.
- A team *changes* if its members differ from those last published, also by a leaver, or because it's new or has gone. With a draft that's ready to publish, the instructor sees who moves from which team to which, where each newcomer goes, and which teams change, or that none does.
- Publishing replaces the teams in one step, and locks the class. Until the next revision or reopening, students on a changed team see a notice, and the instructor keeps the list of changes, in the past tense, with a button to copy those students' addresses.
