# Team Picks

Splits a class into project teams with no public picking of sides. Students join with a code, tick their free hours, and privately name classmates to join or avoid. The instructor builds a draft, which is improved by swaps that help the least satisfied student first. They can pin or drag students, rerun it, undo the last rerun, and publish the teams with their shared meeting times. When students join late or drop out, Revise teams leaves the published teams up while a rerun moves as few students as it can.

NOTES.md has the rules, who may see what, and any open question.

## Its limits
- **An instructor may work out that a pair is kept apart,** since pins and reruns are unlimited, and pinning the two together finds no teams. They may also guess at picks from the teams. Students are warned of the first.
- **A revision that splits two teammates hints that one avoids the other,** though not which. Students are warned of that too.
- **A very quick build hints that everyone got all of their picks.** The search stops early then, and a build's time isn't hidden. It doesn't show who asked to avoid whom.
- **Deleted answers may linger for a day,** in the store's files and in the server's kept reply to their author, and for longer in backups. A team's shared hours, as published, outlast a leaver's answers until the next revision begins, or the class is reopened.
- **An avoid follows an account,** so someone who joins from a second one isn't avoided. Letters that only look alike, such as a Latin and a Cyrillic A, make different names. Check the roster's addresses for both.
- **A disabled account keeps its place,** and the instructor isn't told that it's disabled.
- **One student can hold a class up,** by not answering or by changing their answers again and again, until they're removed and the code is replaced.
- **Nobody is told of a latecomer,** except on their class's screen during a revision, so teams can be published before classmates have had a chance to name them.
- **Nothing changes after publishing,** unless the instructor revises the teams or reopens the class. Nobody is mailed about either, or about a changed team.

## Starting it
    ADMIN_EMAIL=you@example.com ADMIN_PASSWORD=a-long-password stet run --watch

Open http://127.0.0.1:8081, sign in with those, and choose New class. Students create their own accounts, with a mailed code that `stet run` prints. An admin makes instructors on the People screen, and can demote or disable any other admin. The server also starts with no settings, but then nobody can teach. `stet run --watch` and the tests need Node 22.15 or later.

    stet prove --thorough
    stet test --thorough --scripts

## What's proved
The proofs are about what the server saves and sends, and not about the screens. They trust Stet's store and sign-in, and say nothing of timing or of a call that panics.

**What can be saved.** These are proved for every request, and checked again whenever anything is saved:
- A new draft, and teams as they're published, have every student exactly once, and nobody else. Each team is within the size limits, has an hour when all its members are free, and has nobody who is on another member's avoid list.
- A rerun keeps the pins of those who are still in the class, and adds none. Students who were pinned together stay together, and those pinned apart stay apart. Their team keeps its number if there are still that many teams, and always in a revision.
- A draft can't be published if answers, the roster or the size limits have changed since it was built, or if a student is pinned to a team that it didn't put them on. That goes for a draft that an undo brought back, too.
- A published class doesn't change until it's revised, reopened or deleted. During a revision, the teams that are up keep the members, numbers and hours that they were published with.
- Only a student can put themselves in a class or give their answers, and their lists are deleted from it when they leave or the class is deleted. Only its instructor can remove someone else, or change a class's settings or teams.

The search itself isn't proved. The first two hold because its answer is checked on every build, and the teams again on publishing. That a rerun saves the teams that it found, in place of the old ones, is only tested.

**What's accepted.**
- The instructor can publish a draft that's up to date, keeps the rules and its pins, and hasn't changed since they saw it.
- They can revise a class whenever its teams are up, and only then. That leaves the teams as they are.
- A student's saved answers have just the hours that they sent, and just the names that they sent for each list.
- Unpinning leaves every other pin alone, except that it drops those of students who have left.

**What an undo does.**
- Each rerun that's saved keeps the draft that it replaced, even if it found the same teams, and a first build keeps none. Pinning, unpinning and whatever students do leave that draft alone. Publishing or reopening drops it.
- While one is kept, and only then, the class's instructor is offered an undo, and it's accepted. Everyone else is refused.
- It brings back that draft's very teams, numbers and pins, leaves nothing to undo or redo, and changes nothing else in the class.
- It makes no difference to the teams, answers or class details that anyone else is sent.

**What a revision leaves alone.** If there's no newcomer, and the published teams without their leavers still keep every rule and pin, a rerun moves nobody. What's proved is that teams which pass the rerun's check of that are kept. It's only tested that good teams do pass it, as after a dropout, and that the rerun isn't first refused for a reason such as too few students.

**What people are sent.**
- A class's students get no teams until they're published. Then they and the instructor get the very teams that were checked, each with its number and exactly the hours that all its members ticked. That the instructor gets the right teams and pins *before* publishing is only tested.
- During a revision, students get the published teams, numbers and hours, without the leavers, and never the draft.
- While a revision's draft is ready or published, and only then, the instructor gets its changes. Those list just the students who move or are new, and just the teams whose members differ. A student is told that their team changed if it did, and only once that's published.
- The teams that a student gets have their own teammates' email addresses, and no others. Someone who isn't in the class is refused them, and only its instructor can get its roster or its draft.
- The instructor gets a team's members in order of name, so their order says nothing of anyone's picks or avoid list.

**Who can learn of a student's picks or avoid list** (src/secrecy.stet, src/proofs/kept_apart.stet and src/main.stet). A build's teams depend on those lists, and so does whether it finds any. "Its limits", above, says what an instructor can work out from that.
- Apart from building and publishing, no request about a class gets a different reply or refusal, or saves anything different, because of someone else's lists. Nor does publishing a draft that has no avoided pair, which is checked when it's built.
- When a student changes their answers, whom they name makes no difference to anything that's saved but their own lists.
- A build gives out nothing from the lists but its teams and their numbers, or that it found none. Any other reason for a refusal has nothing to do with the lists.
- The search is told to keep two students apart if either avoids the other, and gets every other pick between classmates. It's told just the same whichever of the two asked, and whether or not one picked the other. Nor does who asked affect whether a revision keeps the published teams.
- These proofs name each request that exists today. The compiler stops a new one from opening someone else's list, comparing it with a guess, running the search or testing a team for avoided pairs, except by calling one of today's. It could still tell whether a student has answered, or gave the same lists in two classes, or copy its caller's own lists to where others see them.

**Roles.** Only an admin can change an account's role. The role that a new account starts with is only tested.

## What's only checked at run time
- Only staff can set someone else's name.
- Published teams that another release saved, or that come from its backup, are checked as the server starts, and it won't start if they break a rule. The proofs of what people are sent rest on that. Such a release's drafts are only checked when they're published.

## What's only tested
- **That a build finds good teams.** On 600 small classes, from saved answers to a draft, it does as well for the least satisfied and for shared hours as trying every split does, and is refused only if no split is allowed. Classes of up to 300 get teams on the first build, whatever their picks, if they come in groups that are each free on their own day, or if one student has only a rare hour that a few others share. In a larger class, even one of 60, it may miss better teams, such as by splitting a group of friends who could have stayed together (REVIEWS.md has an example). It may also find none when some exist, if hours are scarce and hardly any split works, or if many avoids or pins get in the way. A full class of 300 takes up to about five seconds, and in test/large_class.py, whose picks and hours are random, about one student in twenty gets none of their picks.
- **That a revision moves as few students as it can, and numbers its teams by the rules.** On 1,000 small revisions it does as well for moves, and then for picks and hours, as trying every split and numbering does. With one newcomer at most, it tries every way to make two moves, however large the class is. It finds the fewest for a newcomer with a rare hour and a pair to part, wherever they fall among 60 in fours or 297 in threes. In 40 large classes with two to five unrelated changes, it moves no more students than settling each alone would. Among 300, a rerun after one dropout takes from a few milliseconds to about a second, and one that finds nothing takes about as long as a build.
  - Beyond that it stops after about as much effort as a build makes, and may miss better picks, or fewer moves. It may miss a move that could serve two changes, and make several more than it needs where hours are scarce or one change takes many moves.
  - If there are very many changes, or hardly any teams near the published ones work, it may build the class afresh, which moves most students. The instructor isn't told that it did, but sees every move before publishing.
- **That pinned students are helped too.**
- **That the teams' numbers say nothing of the lists.** The proof about builds is for teams that come in the same order.
- **That a whole build is the same whichever of a pair asked.** The proof stops at the search's input.
- **That a folded avoid list doesn't show on its author's screen,** and that nothing typed in either list is quoted when the form goes.
- **That "Saved" is only shown when every name in a student's lists is saved,** and that a typed name stops a save until it's chosen or cleared.
- **That no two students in a class have the same name,** whatever blank or invisible characters they add, and that those don't keep a classmate from being found.
- **That no other route shows a student a draft, or another team's addresses,** and who may read the rest of a class or an account.
- **That the other valid requests are accepted,** and save what was asked for, such as picks and pins.
- **That a class from the release that saved totals keeps its answers, pins and teams,** and sends no totals (test/upgrade.py), and that one which was published before revisions existed can be revised (test/revise_upgraded.py).
- **That an undo outlasts a failed rerun, new settings, a new code and a student's removal,** and doesn't show in anyone else's list of classes or invitation.
- **Who is shown as a newcomer,** and the instructor's view of the teams that are still up.
- **Every screen and the CSV,** along with stale screens, simultaneous saves, lost replies and restarts.

## Finding your way
- src/class_row.stet and src/state.stet have the saved data, src/rules.stet and src/soundness.stet have its rules, and src/access.stet says who may do what.
- src/search/ finds teams, and src/matching.stet gives it a class's answers. If swaps find none, src/search/by_hours.stet makes some to start from. For a revision, src/search/revision.stet leads the search, src/numbering.stet numbers its teams, and src/changes.stet compares them with the published ones.
- site/src/ is the page, and share/ is what both sides use. Stet quotes lost typing in a notice, and site/src/private_typing.stet withholds that for a student's lists.

The page uses Stet's look, data table, sortable board, MultiSelect, tabs, menus, dialogs, toasts, tooltips, avatars and icons. The week's grid isn't a data table, since its cells are toggles to paint by dragging and not records to sort.

## Putting it online
Stet's pages are experimental, and `stet doc KNOWN.pages` lists their known bugs.

Take a backup before you upgrade. A release from before "Undo rerun" won't start on data in which this one has rerun a draft. One from before revisions won't start on data in which a class has been revised, and the one that showed totals of picks won't start on any that this one has written.

For a hosting service, run `stet release --verify --target x86_64-linux-gnu` and then `stet deploy docker`, which adds a Dockerfile and out/backup. Ship everything in out/, and give it these settings. `stet doc DEPLOY BACKUPS` has the rest.
- HOST=0.0.0.0 serves other machines, and PORT is 8080 by default. HOSTS lists the names that people call it by, separated by commas, such as notes.example.com or a router's nas.lan or nas.fritz.box. The server refuses any other, apart from an address or a local name such as localhost.
- STET_BEHIND_PROXY=https says that a proxy in front of it handles TLS. With no proxy, as on a local network, set it to `none`. Passwords and cookies then travel unencrypted.
- DATA is the folder that it saves in, which has to be on a disk that lasts. After the first start, set DATA_THERE=1, so that it won't start empty if that disk is missing. Back it up with `out/backup --from FOLDER --to NEW_FOLDER`, and never with cp.
- ADMIN_EMAIL and ADMIN_PASSWORD add an admin. Use an address that's yours, since its mail can reset the password. If no admin can sign in, a new address adds another.
- SMTP is the mail relay's HOST:PORT, and SMTP_LOGIN is user:password@HOST if it needs a login. MAIL_FROM is the sender's address, and SITE_URL is where a mail's links lead.
