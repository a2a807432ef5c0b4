# Point of Order

A written debate floor for a student senate. Senators join a speaking list and speak once each. A point of order suspends the debate until the chair rules, and an appeal suspends it until the chamber votes. Only the top of that pile can be acted on, and when it's empty the floor returns to the same speaker. Every act goes in the minutes. NOTES.md has the rules.

## Starting it

    ADMIN_EMAIL=you@example.com ADMIN_PASSWORD=a-long-password stet run --watch

That needs Node 22.15 or later. Sign in at http://127.0.0.1:8081, invite some senators under People, and open a debate. `stet run` prints the mail, with each invitation's link. Anyone else can join as an observer. Admins give out the roles, and can demote or disable each other. An admin can preside too, but a senate that doesn't want its chair to choose the voters should keep the two apart.

## What's proved and what's tested

`stet prove --thorough` checks the proofs, which trust Stet's store. `stet test --thorough --scripts` runs the tests, one of which needs Python 3.

**Proved of every mutation,** and checked again at each save (src/state.stet, src/safeguards.stet):
- Only the top of the pile changes, and nothing leaves it without a ruling or a result.
- From the first interruption until the last is settled, no speech is added and the speaking list stays as it was.
- Only the senator at the head of the list speaks, and only once. Nobody jumps the queue, or is taken off it by someone else before their time is up.
- Only a chair opens a debate. Only the one who is presiding rules, and never on their own speech or point.
- A ruling is appealed at most once. Each voter casts only their own vote, once. A vote ends early only if its result is certain.
- No speech, ruling, result or line of the minutes is edited or removed.
- A debate isn't adjourned while anything is pending or open to appeal, and never changes afterward.

**Proved of the functions that decide** (src/guarantees.stet, and the claims beside the code). That the mutations and screens pass on their answers is only tested.
- A speech is accepted in its turn, and so is any senator's point about a speech that hasn't been challenged before.
- The chair is allowed to rule on the top point, unless it's their own case, and to close the top vote once its time is up.
- A new speaker, and a speaker or a vote that was interrupted, gets the whole time limit.
- A tie upholds a ruling, and the missing votes couldn't change a result that's called certain.
- A speech isn't struck unless the chair or the chamber has found against it.
- The one function that can read a speech's words never gives a struck one to an observer.

**Only tested:** just when a speech is struck or restored, who is on an appeal's roll, that only senators raise points, appeal and vote, the deadline for an appeal, the wording of the minutes, accounts, and everything on the page. The tests compare the procedure with a plain model, and play out old screens, races, lost replies, crashes and a chamber of 62 senators.

## The code

- src/debate.stet and src/matters.stet are what's saved. src/in_order.stet decides whether an act is allowed, src/procedure.stet carries it out, and src/floor.stet has the mutations.
- src/access.stet says who may see what. The queries are in agenda, overview, record and minutes.stet.
- site/ is the page, which starts in site/src/app.stet. share/terms.stet has the rules of debate and the time limits.

The page uses Stet's look, data tables, dialogs, menus, icons, avatars, relative times and drafts. It leaves out extra/sortable, since nobody may reorder the speaking list, tabs, since the minutes have an address of their own to link to and print, and toasts, since each act's result stays on the screen.

## Putting it online
Stet's pages are experimental, and `stet doc KNOWN.pages` lists their known bugs.

For a hosting service, run `stet release --verify --target x86_64-linux-gnu` and then `stet deploy docker`, which adds a Dockerfile and out/backup. Ship everything in out/, and give it these settings. `stet doc DEPLOY BACKUPS` has the rest.
- HOST=0.0.0.0 serves other machines, and PORT is 8080 by default. HOSTS lists the names that people call it by, separated by commas, such as notes.example.com or a router's nas.lan or nas.fritz.box. The server refuses any other, apart from an address or a local name such as localhost.
- STET_BEHIND_PROXY=https says that a proxy in front of it handles TLS. With no proxy, as on a local network, set it to `none`. Passwords and cookies then travel unencrypted.
- DATA is the folder that it saves in, which has to be on a disk that lasts. After the first start, set DATA_THERE=1, so that it won't start empty if that disk is missing. Back it up with `out/backup --from FOLDER --to NEW_FOLDER`, and never with cp.
- ADMIN_EMAIL and ADMIN_PASSWORD add an admin. Use an address that's yours, since its mail can reset the password. If no admin can sign in, a new address adds another.
- SMTP is the mail relay's HOST:PORT, and SMTP_LOGIN is user:password@HOST if it needs a login. MAIL_FROM is the sender's address, and SITE_URL is where a mail's links lead.
