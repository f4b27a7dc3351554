# Team Picks

Splits a class into project teams with no public picking of sides. Students join with a code, tick their free hours, and privately name classmates to join or avoid. The instructor builds a draft, which is improved by swaps that help the least satisfied student first. They can pin or drag students, rerun it, undo the last rerun, and publish the teams with their shared meeting times. When students join late or drop out, Revise teams leaves the published teams up while a rerun moves as few students as it can.

NOTES.md has the rules, who may see what, and any open question.

## Its limits
- **An instructor may work out that a pair is kept apart,** since pins and reruns are unlimited, and pinning the two together finds no teams. They may also guess at picks from the teams. Students are warned of the first.
- **A revision that splits two teammates hints that one avoids the other,** though not which. Students are warned of that too.
- **A very quick build hints that everyone got all of their picks.** The search stops early then, and a build's time isn't hidden. It doesn't show who asked to avoid whom.
- **Deleted answers may linger for a day,** in the store's files and in the server's kept reply to their author, and for longer in backups. A team's shared hours, as published, outlast a leaver's answers until the next revision begins, or the class is reopened.
- **An avoid follows an account,** so someone who joins from a second one isn't avoided. Letters that only look alike, such as a Latin and a Cyrillic A, make different names. Check the roster's addresses for both.
- **A disabled account keeps its place,** and the instructor isn't told that it's disabled.
- **One student can hold a class up,** by not answering or by changing their answers again and again, until they're removed and the code is replaced.
- **Nobody is told of a latecomer,** except on their class's screen during a revision, so teams can be published before classmates have had a chance to name them.
- **Nothing changes after publishing,** unless the instructor revises the teams or reopens the class. Nobody is mailed about either, or about a changed team.

## Starting it
    ADMIN_EMAIL=you@example.com ADMIN_PASSWORD=a-long-password stet run --watch

Open http://127.0.0.1:8081, sign in with those, and choose New class. Students create their own accounts, with a mailed code that `stet run` prints. An admin makes instructors on the People screen, and can demote or disable any other admin. The server also starts with no settings, but then nobody can teach. `stet run --watch` and the tests need Node 22.15 or later.

    stet prove --thorough
    stet test --thorough --scripts

## What's proved
The proofs trust Stet's store and sign-in, and say nothing of timing or of a call that panics.

**What can be saved.** These are proved for every mutation, and checked again whenever anything is saved:
- A new draft, and teams as they're published, revised or not, have every student exactly once, and nobody else. Each team is within the size limits, has an hour when all its members are free, and has nobody who is on another member's avoid list.
- A rerun keeps the pins of those who are still in the class, and adds none. Students who were pinned together stay together, and those pinned apart stay apart. Their team keeps its number if there are still that many teams, and always in a revision.
- Any change to answers, the roster or the size limits raises the class's revision, and only a draft that has the current revision, and follows its pins, can be published. A new draft has the revision of answers that are already saved.
- The draft that an undo brings back isn't checked as a new one, and may be out of date. It can only be one that the class had, with the revision that it had then. None is kept once the class is published or reopened.
- A class doesn't change while it's published and locked, though it can be deleted. During a revision, the teams that are up keep the members, numbers and hours that they were published with, until the instructor publishes or reopens.
- Only a student can put themselves in a class or give their answers, and their lists are deleted from it when they leave or the class is deleted. Only its instructor can remove someone else, or change a class's settings or teams.

The search itself isn't proved. The first two hold because its answer is checked on every build, and the teams again on publishing. The compiler checks that no code outside the state's own module can change a draft's teams or revision, and that only the search makes a draft.

**What's accepted.**
- Its instructor can publish a draft that's up to date, sound and as they saw it, if it follows its pins.
- Its instructor can revise a class just if its teams are up, and that leaves them as they are.
- When answers are saved, they have just the hours that the student ticked, and just the names that they put on each list.
- Unpinning leaves just the other pins of those who are still in the class.

**What an undo does.**
- Each rerun that's saved keeps the draft that it replaced, even if it found the same teams, and a first build keeps none. Pinning, unpinning and whatever students do leave that as it is.
- The class's instructor is offered an undo just if such a draft is kept, and it's then accepted. Everyone else is refused.
- It brings back that draft's very teams, numbers and pins, leaves nothing to undo or redo, and changes nothing else in the class.
- It makes no difference to what six of the eight queries about classes send anyone else, including a student's teams and answers.

**What a revision leaves alone.** If there's no newcomer, and the published teams without their leavers still keep every rule and pin, a build moves nobody. That's unless it's refused for a plain reason, such as too few students, and that those reasons never stop good teams is only tested.

**What people are sent.**
- A class's students get no teams until they're published. Then they and the instructor get the very teams that were checked, each with its number and exactly the hours that all its members ticked. During a revision students get those same teams, numbers and hours, without the leavers, and never the draft.
- While a revision's draft is ready or published, and only then, the instructor gets its changes. Those have just the students who are on a team that they weren't published on, and just the teams whose members differ. A student is told that their team changed just if it did, and only once that's published.
- The teams that a student gets have their own teammates' email addresses, and no others. Someone who isn't in the class is refused them, and only its instructor can get its roster or its draft.
- The instructor gets a team's members in order of name, and they leave the search in order of id, so neither order says anything of the lists.

**Who can learn of a list** (src/secrecy.stet, src/proofs/kept_apart.stet and src/main.stet).
- Replacing someone else's lists changes no reply or refusal of the eight queries about classes, or of thirteen of the fifteen mutations, including pinning, unpinning, undoing and revising. Nor does it change what those save.
- The same goes for publishing, as long as an up-to-date draft is sound with either list.
- When a student changes their answers, whom they name makes no difference to any class, name or other list that's saved.
- A build's teams do depend on the lists, but nothing else in its draft does. With any other lists, a build that finds the same teams gives the very same draft, and saving that adds nothing from the lists. A refusal either comes from the roster, hours, size limits and pins, or says only that no teams were found or that the server is busy.
- A build reads the lists to make the search's input. In that, two students are kept apart if either avoids the other, and a pick between classmates counts unless they are. It's just the same whichever of the two asked, and whether or not one picked the other. A revision also reads them to see whether the published teams still work, and who asked makes no difference to that either.
- Those exports are listed by hand. For any other, the compiler checks that it can't open someone else's list, compare it with a guess, run the search or test a team for avoided pairs, except by calling one of them. It could still tell whether a student has answered, or gave the same lists in two classes, and it could copy its caller's own lists to where others see them.

**Roles.** Stet is only ever asked to change an account's role on behalf of an admin. The role that a new account starts with is only tested.

## What's only checked at run time
- Only staff can set someone else's name.
- Published teams that another release saved, or that come from its backup, are checked as the server starts, and it won't start if they break a rule. The proofs of what people are sent rest on that. Such a release's drafts are only checked when they're published.

## What's only tested
- **That a build finds good teams.** On 600 small classes, from saved answers to a draft, it does as well for the least satisfied and for shared hours as trying every split does, and is refused only if no split is allowed. On a large class it may miss better teams, or the only possible ones. A full class of 300 takes up to about five seconds, and in test/large_class.py, whose picks and hours are random, about one student in twenty gets none of their picks.
- **That a revision moves as few students as it can, and numbers its teams by the rules.** On 1,000 small revisions it does as well for moves, and then for picks and hours, as trying every split and numbering does. With one newcomer at most, it tries every way to make two moves, however large the class is. Beyond that it stops after less effort than a build makes, and may miss fewer moves, or better picks. Among 300, a rerun after one dropout takes from a few milliseconds to about a second, and one that finds nothing takes about as long as a build.
- **That pinned students are helped too.**
- **That the teams' numbers say nothing of the lists.** The proof about builds is for teams that come in the same order.
- **That a whole build is the same whichever of a pair asked.** The proof stops at the search's input.
- **That a folded avoid list doesn't show on its author's screen.**
- **That no two students in a class have the same name,** whatever blank or invisible characters they add.
- **That no other route shows a student a draft, or another team's addresses,** and who may read the rest of a class or an account.
- **That the other valid requests are accepted,** and save what was asked for, such as picks and pins.
- **That a class from the release that saved totals keeps its answers, pins and teams,** and sends no totals (test/upgrade.py), and that one which was published before revisions existed can be revised (test/revise_upgraded.py).
- **That an undo outlasts a failed rerun, new settings, a new code and a student's removal,** and doesn't show in anyone else's list of classes or invitation.
- **Who is shown as a newcomer,** and the instructor's view of the teams that are still up.
- **Every screen and the CSV,** along with stale screens, simultaneous saves, lost replies and restarts.

## Finding your way
- src/class_row.stet and src/state.stet have the saved data, src/rules.stet and src/soundness.stet have its rules, and src/access.stet says who may do what.
- src/search/ finds teams, and src/matching.stet gives it a class's answers. For a revision, src/search/revision.stet leads the search, src/numbering.stet numbers its teams, and src/changes.stet compares them with the published ones.
- site/src/ is the page, and share/ is what both sides use.

The page uses Stet's look, data table, sortable board, MultiSelect, tabs, menus, dialogs, toasts, tooltips, avatars and icons. The week's grid isn't a data table, since its cells are toggles to paint by dragging and not records to sort.

## Putting it online
Stet's pages are experimental, and `stet doc KNOWN.pages` lists their known bugs.

Take a backup before you upgrade. A release from before "Undo rerun" won't start on data in which this one has rerun a draft. One from before revisions won't start on data in which a class has been revised, and the one that showed totals of picks won't start on any that this one has written.

For a hosting service, run `stet release --verify --target x86_64-linux-gnu` and then `stet deploy docker`, which adds a Dockerfile and out/backup. Ship everything in out/, and give it these settings. `stet doc DEPLOY BACKUPS` has the rest.
- HOST=0.0.0.0 serves other machines, and PORT is 8080 by default. HOSTS lists the names that people call it by, separated by commas, such as notes.example.com or a router's nas.lan or nas.fritz.box. The server refuses any other, apart from an address or a local name such as localhost.
- STET_BEHIND_PROXY=https says that a proxy in front of it handles TLS. With no proxy, as on a local network, set it to `none`. Passwords and cookies then travel unencrypted.
- DATA is the folder that it saves in, which has to be on a disk that lasts. After the first start, set DATA_THERE=1, so that it won't start empty if that disk is missing. Back it up with `out/backup --from FOLDER --to NEW_FOLDER`, and never with cp.
- ADMIN_EMAIL and ADMIN_PASSWORD add an admin. Use an address that's yours, since its mail can reset the password. If no admin can sign in, a new address adds another.
- SMTP is the mail relay's HOST:PORT, and SMTP_LOGIN is user:password@HOST if it needs a login. MAIL_FROM is the sender's address, and SITE_URL is where a mail's links lead.
