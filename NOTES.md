# Notes

## Open questions
- **Pins show an instructor which pairs are kept apart. Decide this before a release.** They pin two students together and rerun, and "found none" then usually means that one avoids the other. Trying all 66 pairs of a class of 12 finds every such pair. The app never gives that reason, and acts the same whichever of the two asked. Students are told that their instructor may guess. Pins and "no avoided pair" can't both exist without some of this, but a class could be limited to a few reruns with new pins. Should it be?
- **The totals give picks away, and sometimes who asked to avoid whom. Decide this before a release too.** The brief says "privately", so the instructor only gets totals for the class. But in a class of 12, the totals of 80 fully pinned reruns give the number of picks between every two students. And if one of a pair that's kept apart picked the other, the count of pickers can show which, so the other must have asked. The brief doesn't call for totals, but they're the only way to compare drafts by picks. Should they go?
- **What about a student who never answers?** They have no free hours, so no team of theirs has a common one. The app doesn't invent hours: there's no draft until they answer or the instructor removes them.
- **May answers change after publishing?** Here they can't, since the published teams might then break a rule. The instructor has to reopen the class, which takes the teams down.
- **How soon must deleted answers be gone?** Leaving deletes them from the class at once. But the server keeps its reply to each save for a day, in case that reply was lost, and the reply has the student's lists. Only they can get it again, by repeating the same request, which has those lists in it. The store's files also keep deleted answers for up to a day, and backups keep them for longer.
- **Should students get time to name a latecomer?** They can only name those who have joined, and nobody is told of a newcomer. So teams can be published before someone has had a chance to avoid their teammate. The roster could close before answers open.
- **Should the instructor approve each student?** An avoid follows an account, so someone who leaves and joins from a second account isn't avoided, even under the same name. Letters that only look alike, such as a Latin and a Cyrillic A, also make two names. Only the addresses on the roster show either.
- **Should a disabled account keep its place in a class?** Here it does, and is put on a team, and the instructor isn't told that it's disabled.
- **Should one student be able to hold a class up?** Each change of theirs puts the draft out of date, until they're removed and the code is replaced. Their only limit is 100,000 changes a day, and in a full class each writes about 135 KB to the disk. The instructor could be given a way to freeze answers.

## Rules that always hold
1. Published teams have every student of the class on exactly one team, and nobody else.
2. Every published team is within the class's size limits.
3. Every published team has an hour when all of its members are free.
4. Nobody is published on a team with someone they asked to avoid.
5. Only its author sees an avoid list, or a list of picks. That goes for instructors and admins too, though the first two questions say what an instructor can work out.
6. A draft can't be published if anyone's answers, the roster or the size limits have changed since it was built.
7. While teams are published, they stay as they are, and so does the rest of the class.
8. Only a student can put themselves in a class, or give their answers.
9. Only an instructor starts a class, and only that instructor can change its settings, draft, pin, publish, reopen or delete it.
10. A rerun keeps pinned students in place, and teams that ignore a pin can't be published.
11. A student's answers are deleted when they leave or are removed, or when their class is deleted.

| Who | May see | May do |
|-|-|-|
| A visitor | The sign-in page | Create an account, which is a student's |
| Anyone signed in who has a class's code | Its title, instructor and size limits | Join it, unless they teach it or it's published |
| A student in a class | Classmates' names and their own answers. Once published, every team with its shared hours, and their own teammates' email addresses | Answer, change their answers or leave, until it's published |
| The class's instructor | Its code, the roster with email addresses, who has answered, free hours, the draft, and totals of picks granted | Everything in rule 9, and remove a student |
| Staff and admins | Every account, but nothing of a class that they aren't in | Teach their own classes, and invite or disable people. Admins give roles |

## Other rules
- A class has up to 300 students, and its size limits lie between 2 and 12.
- The week runs from Monday to Sunday, 8 am to 10 pm, in whole hours of the class's local time.
- A student ticks at least one hour, and names up to five classmates to join (their *picks*) and five to avoid. Nobody can be on both lists. The avoid list starts folded, and the rest of the screen doesn't show what's on it, so someone who is avoided is still offered as a pick, and only saving refuses that.
- No two students in a class go by the same name, so that nobody avoids the wrong person. Capitals, kinds of space and invisible characters don't make a name different, and one with a control character or a direction mark is refused.
- Saving answers as they were doesn't put a draft out of date. The instructor isn't told whose answers changed.
- A student who leaves stays on other people's lists, so leaving and coming back doesn't get round an avoid. While they're away, a pick of them counts for nothing, in the search or in the totals.
- A removed student can come back with the code, until the instructor replaces it.
- The least satisfied student is the one with the fewest of their picks on their team, among those who are missing any. So one student's first pick counts for more than any number of second picks. Ties go to teams with more shared hours, up to three.
- The search is limited, so "found none" doesn't mean that none exists. Each rerun starts afresh for everyone who isn't pinned, and may try other numbers of teams. One that finds nothing leaves the last draft as it was.
- Moving a student pins them in their new team, and the draft then needs a rerun. Unpinning them first puts them back.
- A pinned student who leaves and comes back is still pinned, unless the instructor has rerun the draft or unpinned anyone in between.
- A pinned team keeps its number, unless a rerun makes too few teams for that.
- An invitation that staff send again keeps its role. An admin's has the role that they choose.
- An instructor who loses that role can't open their classes until it's given back. Their students still can.
