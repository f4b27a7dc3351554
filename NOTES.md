# Notes

## Open questions
None.

## Rules that always hold
1. As they're published, the teams have every student of the class exactly once, and nobody else. Each team is within the size limits, has an hour when all of its members are free, and has nobody whom another member asked to avoid.
2. A draft can't be published if anyone's answers, the roster or the size limits have changed since it was built, even if an undo brought it back.
3. A rerun keeps pinned students in place, and teams that ignore a pin can't be published.
4. Published teams keep their members, numbers and hours until the instructor publishes again or reopens the class, except that a leaver isn't shown. Unless they're being revised, the class is *locked*, and the rest of it stays as it is too.
5. In a revision with no newcomer, a rerun moves nobody if the published teams, without their leavers, still keep every rule and pin.
6. An undo brings back just the teams, numbers and pins that the last rerun replaced, and changes nothing that a student sees.
7. Only its author sees an avoid list, or a list of picks. That goes for instructors and admins too. README.md's limits say what can still be guessed.
8. All that a build or a revision gives out from the lists is the teams themselves, or that it found none. Nobody is given a reason for a move, or a count, score or rating made from other people's lists.
9. When two students are kept apart, neither which of them asked, nor whether one picked the other, makes any difference to a build or to anything else that the instructor is sent. The instructor does see that a draft went out of date, and any hours that were changed in the same save.
10. A folded avoid list never puts a name on the screen, and nothing that's typed in either list is ever quoted in a notice.
11. When a student's screen says "Saved", every name that they can see in their lists is saved.
12. A student's answers are deleted when they leave or are removed, or when their class is deleted.
13. People see and do only what this table allows. So students never see a draft, and only a student can put themselves in a class or give their answers.

| Who | May see | May do |
|-|-|-|
| A visitor | The sign-in page | Create an account, which is a student's |
| Anyone signed in who has a class's code | Its title, instructor and size limits | Join it, unless they teach it or it's locked |
| A student in a class | Classmates' names and their own answers. While there are published teams, every team with its shared hours, their own teammates' email addresses, who is a newcomer, and whether a revision changed their own team | Answer, change their answers or leave, unless it's locked |
| An instructor | In a class of their own, its code, the roster with email addresses, who has answered, free hours, the draft with its number of teams and fewest shared hours, and what a revision changes | Start a class. In their own, change its settings, remove a student, draft, pin, undo a rerun, publish, revise, reopen or delete it |
| Staff and admins | Every account, but nothing of a class that they aren't in | Teach their own classes, and invite or disable people. Admins give roles |

## Other rules

### Accounts and joining
- An invitation that staff send again keeps its role. An admin's has the role that they choose.
- An instructor who loses that role can't open their classes until it's given back. Their students still can.
- No two students in a class go by the same name, so that nobody avoids the wrong person. Capitals, kinds of space and invisible characters don't make a name different, and one with a control character or a direction mark is refused. The lists' suggestions ignore the same things, and accents too.

### Answering
- The week runs from Monday to Sunday, 8 am to 10 pm, in whole hours of the class's local time.
- A student ticks at least one hour, and there's no draft until everyone has. They can only name classmates who have joined, and nobody can be on both lists.
- The avoid list starts folded. Someone who is on it is still offered as a pick, and only saving refuses that.
- A typed name isn't taken for a classmate until it's chosen from the suggestions. The first of those is highlighted as soon as it matches, and Enter chooses the highlighted one.
- Anything but blanks in either list's field is an unsaved change, and saving then saves nothing. Its message is the same for both lists, and doesn't unfold the avoid list.
- If keys that were pressed in a list during a slow save can't be entered, the student is only told that some typing wasn't saved. Other screens quote typing that's lost.
- If teams are published while a student has unsaved changes on their screen, they see a notice with their teams that those weren't used. It's the same whatever they had changed, and lasts until they leave or reload that screen.
- Saving answers as they were doesn't put a draft out of date.
- A student who leaves stays on other people's lists, as "Someone who left", so leaving and coming back doesn't get round an avoid.
- A pick counts for nothing while the one who was picked is away, or while either of the two avoids the other. It stays on its author's list, and nothing tells them that it didn't count.

### Building, pinning and publishing
- The least satisfied student is the one with the fewest of their picks on their team, among those who are missing any. So the search values one student's first pick above any number of second picks. Ties go to teams with more shared hours, up to three.
- Outside a revision, each rerun starts afresh for everyone who isn't pinned, and may try other numbers of teams. A pinned team keeps its number, unless there are then too few teams for that, and the others are numbered at random.
- A rerun that finds nothing leaves the last draft as it was, and its warning goes as soon as the pins change.
- Moving a student pins them in their new team, and the draft then needs a rerun. Unpinning them first puts them back.
- A pinned student who leaves and comes back is still pinned, unless the instructor has rerun the draft or unpinned anyone in between. Undoing that rerun brings the pin back.
- Reopening a class takes its teams down, keeps them as a draft, and unlocks it. Pressing Reopen on a stale screen, when no teams are published, does nothing.
- Publish is stopped once if the draft has been changed from elsewhere since the instructor opened the Teams tab, or last reran it or undid a rerun there.
- While a rerun or an undo is under way, Publish and the other of the two are disabled, but only for as long as the instructor stays on that Teams tab.

### Undoing a rerun
- "Undo rerun" brings back the draft as it was just before the last rerun, whichever tab made that, and drops any pinning or unpinning since. It asks no question.
- It goes back one step, and there's no redo. A rerun that finds the same teams counts. A class's first build doesn't, and nor does a rerun that's refused or finds no teams.
- It outlasts a reload, a restart and changes to the class, and goes on publishing or reopening. The button only shows when there's a rerun to undo.

### Revising published teams
- A revision unlocks the class. Students see the published teams, marked as being revised, with their answers form. The instructor can look at those teams too, but the CSV is only offered while the class is locked.
- The draft starts as the published teams, with the pins that they were published with, so publishing it before anything has changed just ends the revision. Reopening ends it too, and keeps the draft as it then is, with any gaps in its numbers until it's rerun.
- A *newcomer* is a student who isn't on the published teams. They're told that they have no team yet.
- A leaver disappears from the teams at once, and so does a team that has nobody left. They have their place again if they come back before the next publishing, though they have to answer again.
- A student is *moved* if their team's number differs from their published one, so placing a newcomer isn't a move. A rerun looks for the fewest moves, and only then do picks and hours decide. A tie is settled at random, so another rerun may move someone else.
- After one student joins or leaves, a rerun is no slower than a build outside a revision.
- A team keeps its number if anyone stays on it or is pinned to it. An emptied team goes, and leaves a gap in the numbers, on every screen and in the CSV. Nobody can be pinned to a gap.
- New teams are numbered on from the highest published team, even if its members have all just left. So a gap below that is never filled, but a higher number that went in an earlier revision is used again.
- A team *changes* if its members differ from those last published, also by a leaver, or because it's new or has gone. With any draft that's ready to publish, the instructor sees who moves from which team to which, where each newcomer goes, and which teams change, or that none does.
- From publishing a revision until the next one, or until reopening, students on a changed team see a notice. The instructor keeps the list of changes, in the past tense, with a button to copy those students' addresses.
