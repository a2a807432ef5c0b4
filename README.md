# Point of Order

Point of Order is a web app in which a student senate debates a motion in writing, and then votes on it. Senators join a speaking list and speak once each. A senator who thinks that a speech broke the rules raises a *point of order*, which suspends the debate until the chair rules. An *appeal* against that ruling suspends it until the senate votes. These interruptions pile up, and only the top one can be acted on. When the last is settled, the floor returns to the same speaker. Every act goes in the minutes.

NOTES.md has the rules in full, and the app's Rules screen explains them to senators.

## Holding a first debate

With Stet and Node 22.15 or later installed, start the server from this folder:

    ADMIN_EMAIL=you@example.com ADMIN_PASSWORD=a-long-password stet run

You'll play an admin, who presides, and two senators. Give each a browser profile of their own, or sign out and in as you go.

1. Once it says that it's listening, open http://127.0.0.1:8080, and sign in with that address and password.
2. Under **People**, use **Invite someone** to invite Ann at ann@example.com and Bo at bo@example.com, as senators. The terminal prints each mail. Open its link as that senator, choose a password, and sign in.
3. As the admin, go to **Debates** and press **Open a debate**. Enter the motion "Fund the night bus", and press **Open the floor**.
4. Ann and then Bo click on that motion, and press **Join the speaking list**. Ann writes "Only a fool would walk.", and presses **Deliver speech**. Bo now has the floor.
5. Bo presses **Point of order** on her speech, chooses **Decorum**, gives a reason and presses **Raise the point**. The debate is suspended.
6. The admin gives a reason, and presses **Sustain and strike**. Ann's speech is crossed out.
7. Ann presses **Appeal**, gives a reason and presses **Put it to a vote**. She and Bo both press **Overturn**. Her speech is restored, and the floor returns to Bo.
8. Bo presses **Move to close debate**, and then **Move it**. Both senators press **For**, which opens the vote on the motion, and both press **For** again. The screen reads "Carried, 2 to 0", and **Minutes** has the whole story.

Buttons that vote or rule are unavailable for two seconds when they appear, so that a press meant for something else can't land on them.

## Before you rely on it

- **The senate meets in the open.** Anyone who can reach the server can make an account, and read the debates as an observer.
- **An admin is trusted.** Admins give out the roles, and can demote or disable each other. They can change who may vote, even during a vote, and so the quorum of the next one. They can correct a name, which relabels that person's speeches and ballots in each debate that's still open. The minutes show neither change. An admin can preside too, so keep the two jobs apart if the chair shouldn't choose the voters.
- **A disabled or demoted admin's invitations still work** until they're withdrawn. So when you remove an admin, look under People for anyone who is still invited.
- **A strike hides only so much.** While a speech is struck, observers get neither its words nor the reasons given about it. But they may have read it already, and its words aren't hidden where another speech, or a reason about another, repeats them.
- **A name can mislead.** It can be the same as someone else's or look like it, read like part of a sentence, or use a character that a font draws as a blank.
- **The pause stops only a quick press.** One that comes after the two seconds counts, whatever was meant.
- **Time limits run on while the server is down.**

## What's proved and what's tested

`stet prove --thorough` checks the proofs. `stet test --thorough --scripts` runs the tests, which need Python 3 and Chromium.

### Proved

The proofs are all about the server. They trust Stet's store, and take the caller, their role and the time as Stet gives them. They don't vouch for what another release saved. But several rest on each debate being consistent, with nobody speaking twice and no point ruled on twice, so the server checks that of such data, and won't start if it's false.

- **Speaking.** Only the senator at the head of the list speaks, and only once. Nobody jumps the queue, or is passed over before their time is up.
- **Interruptions.** Only the top matter changes, and it leaves the pile only with a ruling or a result. Until the last is settled, no speech is added and the list stays as it was.
- **Points and appeals.** Only the presiding chair rules, and never on their own speech or point. A ruling is appealed at most once, and only in time. A speech is struck, and a ground is closed, just when rules 12 and 13 in NOTES.md say so.
- **Votes.** A vote's roll is the sitting senators, and each casts only their own ballot, once. No vote ends early while the missing ballots could change its result. Debate is closed and the motion is decided just as rules 18 to 20 say.
- **Fair treatment.** The hourly limit aside, the acts in a debate are accepted when NOTES.md allows them, and the procedure that carries them out doesn't crash. Someone is called on to speak, rule or vote just when that would be accepted. A new speaker, and a speaker or a vote that was interrupted, gets the whole time limit.
- **The record.** No speech, ruling, result or line of the minutes is edited or removed, and the minutes grow just when the debate changes. A debate isn't adjourned sooner than rule 15 allows, and nothing saved about it changes afterward.
- **Names.** Only an admin changes a saved name. Correcting someone's present name saves the one that was typed, if that's allowed, and alters no other name and no debate. What's sent about an adjourned debate doesn't depend on what anyone is called now.
- **What readers are sent.** They get the pile and the speaking list in order, which speeches are struck, whether it's their turn, and the count of each finished vote on closing debate or on the motion.
- **Struck speeches.** Nothing that the five queries about debates send an observer depends on a struck speech's words. The reasons given about it make no difference to what an observer reads of that debate, or to why their act is refused. This doesn't cover how long a reply takes.

The rules about how saved data may change are also checked at each save (src/state.stet).

### Only tested

- **The whole page** is only tested. That includes the pause, which vote a click is sent to, which buttons and grounds are offered, and the times that people are told to wait until.
- **Accounts** are only tested: that only an admin gives out roles or sees email addresses, that a visitor or a disabled user gets nothing, and that the right role is looked up for someone who is called on.
- **The steps around the procedure** are only tested: that each request becomes the right act, and that a speech's words, a motion and a time limit are saved as they were sent. So are the hourly limit, that no other act can be repeated without end, apart from putting the question once in each time limit, and that an appeal ends as soon as its result is certain.
- **The wording of the minutes** and of a vote's outcome is only tested, with their names and counts. So is that writing them doesn't crash, and copies no reason.
- **The other details that a reader is sent** are only tested: what each pending matter says, who voted which way, the count of an open vote or of any appeal, the rulings under a speech, and the names of those who must act. So is that each speech and reason reaches those who may read it, and that the lists of debates are gathered from the entries that the proofs cover.
- **The rest about names** is only tested: which characters are refused or left out, that open debates and new minutes follow a correction, and that all of a debate's names are saved at adjournment or at an upgrade. So is that a correction leaves roles and sessions alone, sends no mail, refuses someone with no account, and doesn't undo another admin's. That only an admin gives someone else their first name is checked at each save, but not proved.

The tests compare both the procedure and the whole server with a plain model, as roles, chairs and names change. They break each rule about saved data on purpose, and play out the example above, old screens, races, lost replies, crashes, an upgrade and a chamber of 62 senators.

## The code

- src/debate.stet and src/matters.stet are what's saved. There, a vote on closing debate or on the motion is a *division*, and share/tally.stet says what its count comes to. src/in_order.stet decides whether an act is allowed, src/procedure.stet carries it out, and src/floor.stet has the requests that make acts.
- src/access.stet says who may see what, src/turn.stet who must act, src/names.stet what a name may be and how it's shown, and src/pacing.stet how often an act may be repeated. The queries are in agenda, overview, record and minutes.stet.
- src/state.stet lists the rules that every change has to keep, and src/safeguards.stet defines most of them. The other proofs are in consistency, guarantees, striking, deciding, privacy and finality.stet, or beside the code that they're about.
- site/ is the page, which starts in site/src/app.stet. share/terms.stet has the rules of debate and the time limits. While you edit, `stet run --watch` serves the page on port 8081, so change a mailed link's port to that.

The page uses Stet's look, data tables, dialogs, menus, icons, avatars, relative times and drafts. Its drafts keep a speech, but not the reason for a point or an appeal, which shouldn't stay on the device after a sign-out. "Close the vote" asks in a dialog of its own, since the ready-made question can't follow late ballots or the pause. It leaves out extra/sortable, since nobody may reorder the speaking list, tabs, since the minutes have an address of their own to link to and print, and toasts, since each act's result stays on the screen.

## Putting it online
Stet's pages are experimental, and `stet doc KNOWN.pages` lists their known bugs.

For a hosting service, run `stet release --verify --target x86_64-linux-gnu` and then `stet deploy docker`, which adds a Dockerfile and out/backup. Ship everything in out/, and give it these settings. `stet doc DEPLOY BACKUPS` has the rest.
- HOST=0.0.0.0 serves other machines, and PORT is 8080 by default. HOSTS lists the names that people call it by, separated by commas, such as notes.example.com or a router's nas.lan or nas.fritz.box. The server refuses any other, apart from an address or a local name such as localhost.
- STET_BEHIND_PROXY=https says that a proxy in front of it handles TLS. With no proxy, as on a local network, set it to `none`. Passwords and cookies then travel unencrypted.
- DATA is the folder that it saves in, which has to be on a disk that lasts. After the first start, set DATA_THERE=1, so that it won't start empty if that disk is missing. Back it up with `out/backup --from FOLDER --to NEW_FOLDER`, and never with cp. Each act saves its whole debate again, so leave several GB free if a debate may have hundreds of appeals or other votes. An earlier release refuses this one's data once it has an adjourned debate, so back up before you upgrade.
- ADMIN_EMAIL and ADMIN_PASSWORD add an admin. Use an address that's yours, since its mail can reset the password. If no admin can sign in, a new address adds another.
- SMTP is the mail relay's HOST:PORT, and SMTP_LOGIN is user:password@HOST if it needs a login. MAIL_FROM is the sender's address, and SITE_URL is where a mail's links lead.
