# Point of Order

A written debate floor for a student senate. Senators join a speaking list and speak once each. A point of order suspends the debate until the chair rules, and an appeal suspends it until the chamber votes. Only the top of that pile can be acted on, and when it's empty the floor returns to the same speaker. The senate decides the motion by a vote, which opens when the chair puts the question or the chamber votes to close debate. Every act goes in the minutes. NOTES.md has the rules.

## Starting it

    ADMIN_EMAIL=you@example.com ADMIN_PASSWORD=a-long-password stet run --watch

That needs Node 22.15 or later. Sign in at http://127.0.0.1:8081, invite some senators under People, and open a debate. `stet run` prints the mail, with each invitation's link. Anyone else can join as an observer. Admins give out the roles and correct names, and can demote or disable each other.

**An admin is trusted.** They can change who may vote, even during a vote, and so the quorum of the next one, and the minutes don't show it. Nor do they show a corrected name, which changes how that person's earlier speeches and ballots are labeled in each debate that's still open. An adjourned debate never changes. An admin can preside too, so a senate that doesn't want its chair to choose the voters should keep the two apart.

**A strike hides only so much.** While a speech is struck, observers get neither its words nor the reasons for the points, rulings and appeals on it. Words that are repeated elsewhere, as in another speech or a reason about one, aren't hidden, and an observer may have read them before the strike.

**The pause stops only a quick press.** For two seconds after a matter reaches the top of the pile on someone's screen, or their own ballot shows as cast, the buttons that vote, rule or close a vote take no press. A later press counts, whatever was meant.

**A name can still mislead.** One with a control character, a line break or a direction control is refused, and so is one of only spaces and default-ignorable characters. But a name can be the same as someone else's or look like it, read like part of a sentence, or use a character that a font draws as a blank.

## What's proved and what's tested

`stet prove --thorough` checks the proofs, which trust Stet's store. `stet test --thorough --scripts` runs the tests, one of which needs Python 3, and another Chromium.

**The proofs are all about the server.** Everything on the page is only tested, including which vote a click is sent to. That goes for the two-second pause too, which the server knows nothing of. The proofs also take each person's role as given: the rule that only an admin gives out roles is tested, and not proved. Below, a *mutation* is a request that changes something, a *query* is one that reads, and a *chair* may be an admin.

**Proved of every mutation,** and checked again at each save (src/state.stet, src/safeguards.stet). These are about changes, so they say nothing of what another release saved. They take the caller, their role and the time from Stet.
- Only a chair opens a debate. It opens empty, with them presiding, and its motion and time limit never change. Only a chair takes it over, and only for themselves.
- Only the senator at the head of the list speaks, and only once. They then leave the list for good. Nobody jumps the queue, or is taken off it by someone else before their time is up.
- The clock restarts just when the pile grows or shrinks, one vote takes another's place, or the floor passes to someone else.
- Only the top of the pile changes. A point leaves it just when it's ruled on, and an appeal or any other vote just when its result is recorded.
- From the first interruption until the last is settled, no speech is added and the speaking list stays as it was.
- Only senators raise points, appeal, move to close debate and vote. A point is about a speech that's neither struck nor under challenge, and that its raiser hasn't challenged before. Its ground isn't one that the chamber has rejected for that speech.
- Only the chair who is presiding rules, and never on their own speech or point.
- A ruling is appealed at most once, and only in time. An appeal ends early only if its result is certain.
- Every vote opens with no ballots, and its roll is just the senators who are neither disabled nor still invited. Each casts only their own ballot, once.
- Each senator moves to close debate at most once, and only while nothing is pending. That vote ends early only if its outcome is certain, and the vote on the motion follows just when it carries.
- Otherwise only the presiding chair opens the vote on the motion, with nothing pending, nobody waiting to speak, a senator to vote and the debate open for one time limit. It ends early only when its whole roll has voted.
- Once a vote on the motion has finished with a quorum, no vote on it or on closing debate opens or finishes again, no speech is added and the list stays as it was.
- A speech, point, ruling or appeal is saved under its maker's account, with the time that it was made, and a speech is never saved without words.
- No speech, ruling, result or line of the minutes is edited or removed, and a debate's minutes grow, at their end, just when it changes.
- A debate isn't adjourned while anything is pending or open to appeal, or less than one time limit after any of its speeches. Its names are saved then, as they stand, and neither it, those names nor its minutes change afterward.
- No name is saved that fails the check for control characters and invisible names (src/names.stet). That check itself is only tested, against Unicode's tables, for every character.
- Once a name is saved, only an admin changes or removes it. Doing so changes no debate, and so no speech, point, ballot, place on a list or clock.

**Proved of every saved debate** (src/consistency.stet). A start also checks this of what another release saved, and the server won't start if it's false. Several proofs below rest on it.
- No senator is on the list twice, has two speeches, or is on the list after speaking.
- Each point that was raised is pending or has one ruling, under a number of its own. Each ruling has at most one appeal.
- Votes on closing debate and on the motion are held one at a time, each under a number of its own, and none follows a decision.

**Proved of the procedure,** which decides what comes of each act (src/guarantees.stet, src/striking.stet, src/deciding.stet, and the claims beside the code).
- A speech is struck just when a point against it was sustained and not overturned, or overruled and then overturned. Nothing but a ruling or a result on that speech strikes or restores it.
- A ground is closed for a speech just when an appeal on it ended with a sustained point overturned, or an overruled point upheld. While a speech stands, it can't be challenged again on a ground that went to a vote.
- The motion is decided just when a vote on it has finished with ballots from more than half of its roll. It's carried just when more of those are For than Against, and no act alters that. Debate is closed just when such a quorum has at least one For, and at least twice as many For as Against.
- A vote on closing debate ends at the first ballot that makes its outcome certain, and the vote on the motion at the ballot that completes its roll. A ballot for a vote that has finished is refused. After a vote with no quorum, the senator who had the floor can speak.
- Joining or leaving the list, a speech, a point, an appeal, moving to close debate, putting the question, a ballot, passing over a speaker, taking the chair and adjourning are each accepted when NOTES.md allows them. The hourly limit on joining, taking the chair and opening debates comes before the procedure, and is only tested. The chair can rule on the top point unless it's their own case, and they or a senator can close the top vote once its time is up.
- The procedure doesn't crash, and records the complaint, verdict, reason or ballot that it was given.
- A new speaker, and a speaker or a vote that was interrupted, gets the whole time limit. That runs on even while the server is down.
- A tie upholds a ruling, and the missing votes couldn't change a result that's called certain.
- Someone is called on to speak, rule or vote just when that would be accepted. If the chair can't rule on the top point, those who could take over and rule are called on instead. Looking up each person's present role, and whether they're disabled, is only tested.
- The server accepts just the acts that the procedure does, and saves its result (`perform` in src/floor.stet). The steps around that are only tested: that each request becomes the right act, that a speech's words and a new debate's motion and time limit are saved as they were sent, and that writing the minutes doesn't crash.

**Proved of correcting a name** (src/people.stet). If the admin was looking at the person's present name, the one that they typed is saved, so long as it's a name that's allowed. No other name changes, and nor does any debate or its minutes. It's only tested that roles and sessions are left alone, that no mail is sent, that someone with no account is refused, and that a form which was already open doesn't undo another admin's correction.

**Proved of the queries.** A debate's *overview* is what its screen is sent besides the speeches, and its *summary* is what the lists of debates are sent.
- The list of speeches marks just the struck ones, and the summary counts them. The summary and the overview have the decision and its count.
- The overview has an entry for each pending matter, the speaking list, and the count of each finished vote on closing debate or on the motion, all in their order. It says whether it's the reader's turn.
- The other details that a reader is sent are only tested: what each pending matter says, who voted which way, the count of an open vote or of any appeal, the rulings under a speech, and the names of those who must act.
- An adjourned debate's overview, speeches, minutes and summary don't depend on what anyone is called now (src/finality.stet). The names that are gathered at adjournment leave out nobody who appears in it. Three things are only tested: that all of those are then saved, that the list of adjourned debates is made from those summaries, and that the first start after an upgrade saves the names of debates that were already adjourned.
- No reply to an observer, and no refusal, depends on a struck speech's words (src/privacy.stet). That covers the five queries about debates, but not timing. Only one function can read a speech's words, and it withholds them only from an observer, while the speech is struck. That each speech then reaches its readers with the right words is only tested.
- The reasons given about a struck speech make no difference to the overview, the speeches or the minutes that an observer reads, to a debate's entry in the lists of debates, or to why an observer's act is refused. Three things are only tested: gathering those entries into the lists, that no reason is copied into the minutes as they're written, and that every other reason reaches every reader.

**Only checked at each save,** and tested: that only an admin gives someone else a name to begin with, as by inviting them.

**Also only tested:**
- An appeal ends as soon as its result is certain.
- No act can be repeated without limit, except putting the question, once in each time limit.
- Which buttons and grounds a screen offers, and the times that people are told to wait until.
- What each line of the minutes says, including its names and counts, and the wording of a vote's outcome.
- Each open debate and each new line of the minutes uses a corrected name.
- Names and minutes are shown without direction controls, and names in a list don't trade places.
- Accounts, who may see an email address, and that a visitor or a disabled user gets nothing.

The tests compare both the procedure and the whole server with a plain model, as roles, chairs and names change. They break each safeguard on purpose, and play out old screens, races, lost replies, crashes, an upgrade and a chamber of 62 senators.

## The code

- src/debate.stet and src/matters.stet are what's saved. There, a vote on closing debate or on the motion is a *division*, and share/tally.stet says what its count comes to. src/in_order.stet decides whether an act is allowed, src/procedure.stet carries it out, and src/floor.stet has the mutations.
- src/access.stet says who may see what, src/turn.stet who must act, src/names.stet what people are called, and src/pacing.stet how often. The queries are in agenda, overview, record and minutes.stet.
- site/ is the page, which starts in site/src/app.stet. share/terms.stet has the rules of debate and the time limits.

The page uses Stet's look, data tables, dialogs, menus, icons, avatars, relative times and drafts. Its drafts keep a speech, but not the reason for a point or an appeal, which shouldn't stay on the device after a sign-out. "Close the vote" asks in a dialog of its own, since the ready-made question can't follow late ballots or the pause. It leaves out extra/sortable, since nobody may reorder the speaking list, tabs, since the minutes have an address of their own to link to and print, and toasts, since each act's result stays on the screen.

## Putting it online
Stet's pages are experimental, and `stet doc KNOWN.pages` lists their known bugs.

For a hosting service, run `stet release --verify --target x86_64-linux-gnu` and then `stet deploy docker`, which adds a Dockerfile and out/backup. Ship everything in out/, and give it these settings. `stet doc DEPLOY BACKUPS` has the rest.
- HOST=0.0.0.0 serves other machines, and PORT is 8080 by default. HOSTS lists the names that people call it by, separated by commas, such as notes.example.com or a router's nas.lan or nas.fritz.box. The server refuses any other, apart from an address or a local name such as localhost.
- STET_BEHIND_PROXY=https says that a proxy in front of it handles TLS. With no proxy, as on a local network, set it to `none`. Passwords and cookies then travel unencrypted.
- DATA is the folder that it saves in, which has to be on a disk that lasts. After the first start, set DATA_THERE=1, so that it won't start empty if that disk is missing. Back it up with `out/backup --from FOLDER --to NEW_FOLDER`, and never with cp. Each act saves its whole debate again, so leave several GB free if a debate may have hundreds of appeals or other votes. An earlier release refuses this one's data once it has an adjourned debate, so back up before you upgrade.
- ADMIN_EMAIL and ADMIN_PASSWORD add an admin. Use an address that's yours, since its mail can reset the password. If no admin can sign in, a new address adds another.
- SMTP is the mail relay's HOST:PORT, and SMTP_LOGIN is user:password@HOST if it needs a login. MAIL_FROM is the sender's address, and SITE_URL is where a mail's links lead.
