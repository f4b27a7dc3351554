# Team Picks

Team Picks is a web app that splits a class into project teams, with no public picking of sides.

Students tick the hours when they're free. They can also name up to five classmates whom they'd like to join (their *picks*), and up to five to avoid. Nobody else sees those lists.

The instructor has the app build a draft, which helps the least satisfied student first. They can pin students to a team, rerun the draft, undo the last rerun, and publish the teams with their shared hours. If someone then joins late or drops out, they can revise the teams, moving as few students as the app can.

A class can have up to 300 students, in teams of 2 to 12. NOTES.md has the exact rules, and says who may see what.

## Try it
This example takes four students from signing up to their published teams. You need Stet and a browser.

**1. Start the server** in this folder. It keeps its data in data/.

    ADMIN_EMAIL=ida@example.com ADMIN_PASSWORD=a-long-password stet run

**2. Start a class.** Once the server says that it's listening, open http://127.0.0.1:8080 and sign in with that address and password. Press **New class**, and give it the title Robotics. Set both **Smallest team** and **Largest team** to 2, and press **Start the class**. Then press **Copy link**.

**3. Answer as each of these students.** Use a private window, so that you stay signed in as the instructor in the first.

| Name | Email | Hours to tick | To join | To avoid |
|-|-|-|-|-|
| Bo | bo@example.com | Mon 9 am, Tue 9 am | | |
| Cy | cy@example.com | Mon 9 am, Wed 9 am | | |
| Di | di@example.com | Mon 9 am, Wed 9 am | | |
| Ann | ann@example.com | Mon 9 am, Tue 9 am | Bo | Cy |

Ann goes last, since a student can only name those who have joined. For each of them:

- Open the link, and press **Create an account**. Enter their email, their name and the password `a-long-password`, and press **Join**.
- The server prints a code in your terminal, under "Your code to join". Enter that, and press **Join** again.
- Press **Join the class**, and tick their hours.
- For Ann, type Bo under "Who would you like to join?", and choose him from the suggestions. Then press **Open my private list**, and choose Cy in the same way.
- Press **Save answers**. Then press **Sign out**, unless you're Ann.

**4. Publish the teams.** The instructor's window now says "4 of 4 answered". Press **Go to teams**, and then **Build a draft**. One team is Ann and Bo, and the other is Cy and Di, though either may be Team 1. Press **Publish teams**, and then **Publish**.

Ann's window now shows her team, with Bo's email address and their shared hours, "Mon 9 am–10 am" and "Tue 9 am–10 am". Press Ctrl-C in the terminal to stop the server.

The account that you started with is an admin's. To let someone else teach, make them an instructor on the People screen. An admin can also demote or disable any other admin there. The server starts without those two settings too, but then nobody can teach.

## Its limits

### What can be guessed
- An instructor may work out that a pair is kept apart, since pins and reruns are unlimited, and pinning the two together finds no teams. Students are warned of that. The instructor may also guess at picks from the teams.
- The roster's count of free hours can show whose answers changed. With pins, that can suggest who asked to avoid whom.
- A revision that splits two teammates hints that one avoids the other, though not which. Students are warned of that too.
- A very quick build hints that everyone got all of their picks, since the search then stops early. It doesn't show who asked to avoid whom.
- Deleted answers may linger for a day, in the store's files and in the server's kept reply to their author, and for longer in backups. A team's published hours outlast a leaver's answers until the next revision begins, or the class is reopened.

### What the search can miss
- In a larger class, even one of 60, it may miss better teams. With teams of 4 to 6, groups of five friends are often split, though all could stay whole.
- It may find no teams when some exist, if hours are scarce and hardly any split works, or if many avoids or pins get in the way.
- A revision stops after about as much effort as a build, and may miss better picks or fewer moves. It may miss a move that could serve two changes, and make several more than it needs where hours are scarce or one change takes many moves.
- If there are very many changes, or hardly any teams near the published ones work, a revision may build the class afresh, which moves most students. The instructor isn't told that it did, but sees every move before publishing.
- A class of 300 takes up to about five seconds to build. A rerun after one dropout takes up to about a second, unless it finds nothing.

### Running a class
- An avoid follows an account, so someone who joins from a second one isn't avoided. Letters that only look alike, such as a Latin and a Cyrillic A, make different names. Check the roster's addresses for both.
- A disabled account keeps its place on a team, and the instructor isn't told that it's disabled.
- One student can hold a class up, by not answering or by changing their answers again and again. They can come back after being removed, until the class's code is replaced.
- Nobody is told of a latecomer, except on their class's screen during a revision. So teams can be published before classmates have had a chance to name them.
- Nothing changes after publishing, unless the instructor revises the teams or reopens the class. Nobody is mailed about either, or about a changed team.

### Known faults in the page
- Publish and "Undo rerun" come back on during a rerun, after a look at another of the class's tabs. Nothing wrong gets published.
- A screen reader is told "Added" when a sixth name is refused.

## What's proved
Stet's compiler proves these for every request. The proofs are about what the server saves and sends, and not about the screens. They trust Stet's store and sign-in, and say nothing of timing or of a call that panics.

**The teams keep the rules.** A new draft, and teams as they're published, have every student exactly once and nobody else. Each team is within the size limits, has an hour when all its members are free, and has no avoided pair. A rerun keeps the pins of those who are still in the class. The search itself isn't proved, so these hold because its answer is checked on every build, and the teams again on publishing.

**A stale draft isn't published.** It's refused if answers, the roster or the size limits have changed since it was built, or if it ignores a pin. An instructor's draft that's up to date, keeps the rules and its pins, and hasn't changed since they saw it is accepted.

**Published teams stay put.** A published class doesn't change until it's revised, reopened or deleted. During a revision, its teams keep their members, numbers and hours. If they pass the rerun's check of every rule and pin, once their leavers are taken out, a rerun that isn't refused moves nobody.

**An undo is exact.** The instructor can undo the last rerun, once, until the class is published or reopened. That brings back the very teams, numbers and pins that it replaced, and changes nothing else in the class.

**People act only for themselves.** Only a student can put themselves in a class or give their answers. Just the hours and names that they sent are saved, and their lists are deleted when they leave or the class is deleted. Only its instructor can remove someone else, or change a class's settings or teams. Only an admin can change a role.

**People are sent the right teams.** When a student asks for the teams, they get the published ones and never a draft, with each team's number and hours, and only their own teammates' addresses. Only the instructor can get the roster or the draft. The changes that are listed for a revision are just the real ones, and a student is told that their team changed only once that's published.

**The lists stay private.** A build gives out nothing from them but its teams and their numbers, or that it found none. The search is told just the same whichever of a pair asked to avoid the other. No other request about a class replies or saves differently because of someone else's lists, except that a draft with an avoided pair is never published.

Those last proofs, in src/secrecy.stet, name each request that exists today. The compiler stops a new one from opening someone else's list, comparing it with a guess, running the search or testing a team for avoided pairs, except by calling one of today's. A new one could still tell whether a student has answered, or gave the same lists in two classes, or copy its caller's own lists to where others see them.

## What's checked as it runs
- Only staff can set someone else's name.
- The server won't start if teams that another release published break a rule. The proofs of what people are sent rest on that. Such a release's drafts are only checked when they're published.

## What's only tested
- **A build finds good teams.** On 600 small classes, it does as well as trying every split, and is refused only if no split is allowed. It helps pinned students too. Without avoids or pins, classes of up to 300 get teams at once if they come in groups that are each free on their own day, or if one student has only a rare hour that a few others share. Among 300 with random picks and hours, about one student in twenty gets none of their picks.
- **A revision moves few students, and numbers its teams by the rules.** On 1,000 small revisions, it does as well as trying every split and numbering. With one newcomer at most, it finds the fewest moves whenever two would do. It also finds the fewest for a newcomer with a rare hour and a pair to part, among 60 in fours or 297 in threes. In 40 large classes with two to five unrelated changes, it moves no more students than settling each alone would.
- **Other valid requests are accepted,** and save what was asked for, such as a rerun's teams or a pin. Published teams that still work pass a rerun's check, and an undo outlasts a failed rerun and changes to the class.
- **Nothing else gives the lists away.** The teams' numbers say nothing of them, and a whole build is the same whichever of a pair asked. A folded avoid list doesn't show on the screen, and nothing typed in a list is quoted.
- **No other route shows too much,** such as a draft, an undo or another team's addresses to a student. A new account is a student's.
- **No two classmates have the same name,** whatever blank or invisible characters they add.
- **Data from three earlier releases still opens,** including a class in the middle of a revision.
- **The screens and the CSV are right.** That includes the instructor's view of a draft, who is shown as a newcomer, and when "Saved" is shown. The tests also try stale screens, simultaneous saves, lost replies and restarts.

## Working on it
Every change has to pass these. The tests need Node 22.15 or later, and so does `stet run --watch`, which serves the app on port 8081 and follows your edits.

    stet prove --thorough
    stet test --thorough --scripts

- src/ is the server. class_row.stet and state.stet have the saved data, rules.stet and soundness.stet have its rules, and access.stet says who may do what.
- src/matching.stet gives a class's answers to the search, and src/numbering.stet numbers the teams that come back.
- src/search/ is the search. A build starts in search.stet, and a revision in revision.stet, which tries fewest_moves.stet and then piecemeal.stet.
- site/src/ is the page, and share/ is what both sides use.
- The tests' helpers are in src/sample.tests, src/screens.tests, src/search/sample_classes.tests and test/course.py.
- test/play.sh opens the built page in Chromium. It starts it through dev/chromium.sh, which keeps a busy machine from failing the check as it cleans up.

The page uses Stet's look, data table, sortable board, MultiSelect, tabs, menus, dialogs, toasts, tooltips, avatars and icons. The week's grid isn't a data table, since its cells are toggles to paint by dragging and not records to sort.

## Putting it online
Stet's support for web pages is still experimental.

For a hosting service, run `stet release --verify --target x86_64-linux-gnu` and then `stet deploy docker`, which adds a Dockerfile and out/backup. Ship everything in out/, and give it these settings.
- HOST=0.0.0.0 serves other machines, and PORT is 8080 by default. HOSTS lists the names that people call it by, separated by commas, such as teams.example.com. The server refuses any other, apart from an address or a local name such as localhost.
- STET_BEHIND_PROXY=https says that a proxy in front of it handles TLS. With no proxy, as on a local network, set it to `none`. Passwords and cookies then travel unencrypted.
- DATA is the folder that it saves in, which has to be on a disk that lasts. After the first start, set DATA_THERE=1, so that it won't start empty if that disk is missing.
- ADMIN_EMAIL and ADMIN_PASSWORD add an admin. Use an address that's yours, since its mail can reset the password. If no admin can sign in, a new address adds another.
- SMTP is the mail relay's HOST:PORT, and SMTP_LOGIN is user:password@HOST if it needs a login. MAIL_FROM is the sender's address, and SITE_URL is where a mail's links lead.

Back the data up with `out/backup --from FOLDER --to NEW_FOLDER`, and never with cp. Do that before you upgrade, since going back may need it. A release from before "Undo rerun" won't start on data in which this one has rerun a draft. One from before revisions won't start on data in which a class has been revised, and the one that showed totals of picks won't start on any that this one has written.
