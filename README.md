# Team Picks

Splits a class into project teams with no public picking of sides. Students join with a code, tick their free hours, and privately name classmates to join or avoid. The instructor builds a draft, which is improved by swaps that help the least satisfied student first. They can pin or drag students, rerun it, and publish the teams with their shared meeting times.

NOTES.md has the rules, who may see what, and the open questions.

## Starting it
    ADMIN_EMAIL=you@example.com ADMIN_PASSWORD=a-long-password stet run --watch

Open http://127.0.0.1:8081, sign in with those, and choose New class. Students create their own accounts, with a mailed code that `stet run` prints. An admin makes instructors on the People screen, and can demote or disable any other admin. The server also starts with no settings, but then nobody can teach. `stet run --watch` and the tests need Node 22.15 or later.

    stet prove --thorough
    stet test --thorough --scripts

## What's proved
These are proved for every mutation, and checked again whenever anything is saved:
- Published teams have every student exactly once, and nobody else. Each is within the size limits, has an hour when all its members are free, and has nobody who is on another member's avoid list. This holds because publishing checks the draft and refuses a bad one. The search itself isn't proved.
- Any change to answers, the roster or the size limits raises the class's revision, and only a draft that has the current revision, and follows its pins, can be published. That a draft keeps the revision it was built from is only tested.
- A class doesn't change while it's published.
- Only a student can put themselves in a class or give their answers, and their lists are deleted when they leave or the class is deleted. Only its instructor can remove someone else, or change a class's settings or teams.

These are proved too:
- The hours worked out for a team are exactly those that all its members ticked.
- Replacing someone else's lists changes nothing in what any of the eight queries about classes returns (src/secrecy.stet). The compiler also checks that only three named functions can open a list. This doesn't cover mutations, and a draft does depend on the lists, so see the first question in NOTES.md.

## What's only tested
- **The search.** On 200 small classes it does as well for the least satisfied as trying every split does. On a large one it may miss better teams, or the only possible ones. A full class of 300 takes about four seconds, and in test/large_class.py, whose picks and hours are random, about one student in twenty gets none of their picks.
- **That a good draft can be published,** that a rerun keeps pins, and that people are shown the teams that were saved.
- **That no reply tells others which of a pair avoids the other,** and who may read a roster, a draft or an email address.
- **Every screen,** along with stale screens, simultaneous saves, lost replies and restarts.

## Finding your way
- src/class_row.stet and src/state.stet have the saved data, src/rules.stet and src/soundness.stet have its rules, and src/access.stet says who may do what.
- src/search/ finds teams, and src/matching.stet gives it a class's answers.
- site/src/ is the page, and share/ is what both sides use.

The page uses Stet's look, data table, sortable board, MultiSelect, tabs, menus, dialogs, toasts, tooltips, avatars and icons. The week's grid isn't a data table, since its cells are toggles to paint by dragging and not records to sort.

## Putting it online
Stet's pages are experimental, and `stet doc KNOWN.pages` lists their known bugs.

For a hosting service, run `stet release --verify --target x86_64-linux-gnu` and then `stet deploy docker`, which adds a Dockerfile and out/backup. Ship everything in out/, and give it these settings. `stet doc DEPLOY BACKUPS` has the rest.
- HOST=0.0.0.0 serves other machines, and PORT is 8080 by default. HOSTS lists the names that people call it by, separated by commas, such as notes.example.com or a router's nas.lan or nas.fritz.box. The server refuses any other, apart from an address or a local name such as localhost.
- STET_BEHIND_PROXY=https says that a proxy in front of it handles TLS. With no proxy, as on a local network, set it to `none`. Passwords and cookies then travel unencrypted.
- DATA is the folder that it saves in, which has to be on a disk that lasts. After the first start, set DATA_THERE=1, so that it won't start empty if that disk is missing. Back it up with `out/backup --from FOLDER --to NEW_FOLDER`, and never with cp.
- ADMIN_EMAIL and ADMIN_PASSWORD add an admin. Use an address that's yours, since its mail can reset the password. If no admin can sign in, a new address adds another.
- SMTP is the mail relay's HOST:PORT, and SMTP_LOGIN is user:password@HOST if it needs a login. MAIL_FROM is the sender's address, and SITE_URL is where a mail's links lead.
