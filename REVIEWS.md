# Reviews

Bugs 1 to 5 below have since been fixed, and a corrected name no longer changes an adjourned debate. Bug 6 is still open.

## 2027-01-09, of dee2647

I ran the built server, and drove it over HTTP and in Chromium, at desktop and phone sizes, on the real clock. I tried:
- strangers and each wrong role, repeats, up to eight callers at once, killing the server in mid-debate, and ADMIN_EMAIL set to a member's address
- nested points and appeals, both votes, deadlines passing on open screens, double clicks, and drafts through an interruption, a reload, a demotion and a decision
- blank, long, invisible and shared names, two admins correcting one, and joining or inviting with an address that's already in use
- 40 senators with the longest speeches, 400 points, 40 appeals pending at once and 2,641 lines of minutes. Reading the debate took 25 ms, and no line was lost.

The server's procedure, counts and access rules held in all of those. The bugs are in what the page does with a click, and in names.

### Bugs

Cleo presides over Ann, Bo, Cy, Di, Ed and Flo, as in `six_in_session`.

**1. A click that's aimed at one vote is cast, for good, in the vote that has just replaced it.**
- *Input.* Ed moves to close debate, and Ann, Ed and Flo vote For. Di, who backs the motion but wants to speak, has her pointer on "Against closing debate". Bo votes For, which closes debate. Di clicks, 0.1 s after her screen changes.
- *Right answer.* Her click casts nothing on the motion, unless she's had time to see that vote or confirms it. By rule 9 in NOTES.md, a ballot "counts only in the vote that they were looking at".
- *What it did.* "Against the motion" appeared in the same place, to within a pixel, and took her click. The minutes read "Di voted against the motion.", and her For was then refused. With Ann, Ed and Flo For and Bo and Cy Against, the motion was **lost, 3 to 3**, where her For would have carried it, 4 to 2. A click at 0 s or 0.3 s was cast too, at both 1280 and 390 pixels wide. This can happen to anyone who hasn't voted yet when a closure carries early.
- *Appeals do the same.* Point 1, on Ann's speech, is sustained, and point 2, on Bo's, is overruled. Ann appeals the first. Di is about to click Overturn, to restore Ann's speech, when Cy appeals the second. Her click, 0.1 s after the change, was counted as Overturn on point 2, which is a vote to strike Bo's speech.
- A true double click, a repeated Enter and a press that's held across the change cast nothing in the new vote. But a second tap, 0.8 s after one's own deciding tap, does.

**2. One person's name can turn other people's names, a vote's result and the minutes backwards.**
- *Input.* Someone joins with the name "Zed" followed by U+202E, the invisible right-to-left override. An admin makes them a senator. They move to close debate, they and a senator called Yan vote For, and Ann, Bo and Cy vote Against.
- *Right answer.* The name is refused, or affects only itself. Votes are public by name, and each name "is shown just as it was typed" (NOTES.md).
- *What it did.* The roll call reads "ZednaY ," for "Zed, Yan". The result reads ".3 ot 2 ,deliaf etabed esolc ot evom ehT". The minutes give Zed's ballot as "Zed.etabed gnisolc rof detov", and since they keep the name that they were written with, correcting it won't mend them. This takes someone who means mischief, or a pasted name.

**3. A name that shows as nothing is accepted.** This one is minor.
- *Input.* Under People, correct Bo's name to the one character U+200E, a left-to-right mark.
- *Right answer.* It's refused, as U+200B and U+00A0 are, since "a name isn't blank".
- *What it did.* It was saved. The banner reads " has the floor", and a roll call reads "Against 2 , Flo". The server also accepts U+3164, U+00AD and U+0000 alone.

### For the owner to decide

I saw each of these. README.md or NOTES.md names the first four.
- **An admin can make a roll call say the opposite of how two people voted.** Ann voted For and Bo Against, and the admin swapped their names. The decided vote then showed Bo For and Ann Against. The minutes kept the truth, but nothing says why the two differ. This is the open question in NOTES.md.
- **An admin and one senator can decide a motion in a second.** The admin made five of the six senators observers, Ann closed debate and carried the motion 1 to 0, and the admin gave the roles back. The decision is final, three senators went unheard, and the minutes show no change of role.
- **One ballot can overturn the chair.** Cy appealed his own overruled point, cast the only vote of six, and closed it after three minutes. Ann's speech was struck, 1 to 0.
- **A struck speech stays readable to observers if another speech quotes it.**
- **Time limits run while the server is down.** It was stopped just after Ann's speech was struck, and started three minutes later. She was then too late to appeal, and Bo could be passed over at once, though neither had had a chance to act.
- **A reload loses a half-written ruling, with no notice, if a newer point is on top of its point.** The reason for the top point does come back.

## 2027-01-09, second review, of 5598f8c

The code is the same as above, so I looked elsewhere, with the built server over HTTP and in Chromium, on the real clock. I tried:
- an upgrade from the first release with an appeal pending and a tab open, and going back a release; a data file cut short, damaged, missing or behind a link; and two servers on one folder
- a mail relay that's down, refuses or hangs; used and repeated invitations; joining; and two admins demoting each other at once
- drafts across debates, tabs and accounts; a speech sent offline; a slow first load; and a session or a role ending under an open screen
- markup and line breaks in speeches and reasons, later pages of the minutes, printing them, and second presses on the pile's buttons
- 300 decided debates with 53 senators. The list of debates took 29 ms, a restart took 0.2 s, and every decision was kept.

I found no fault in the server's procedure, counts, access rules or storage. All three bugs are in what people see or press. Bugs 1 to 3 above are still open, so these are numbered on from them.

### Bugs

The senate is the same as above, with a time limit of three minutes.

**4. A second press on one's own ballot closes the vote, and one on a ruling rules on the next point.** This is kin to bug 1, but it needs no race with anyone, and the buttons differ, so mending that one may leave it.
- *Input.* Time is up on the vote on the motion, with Ann For, and Bo and Cy Against. On a phone 390 pixels wide, Di taps "For the motion", and taps the same spot 0.7 s later.
- *Right answer.* Her ballot counts, and the vote stays open. She never chose to close it, and a late ballot counts until someone does (NOTES.md).
- *What it did.* "Close the vote" had moved under her finger, and took the tap without asking. The minutes read "Di closed the vote, as its time was up. The motion was **lost, 2 to 2**." That's final, and Ed's For, which would have carried it, was refused.
- *Appeals do the same,* at 1280 pixels too. Cy appeals an overruled point, he and Ed vote Overturn, and time runs out. Di presses Uphold twice, 0.6 or 0.9 s apart. That closed the vote at 2 to 1, and struck the speech that she was voting to keep.
- *So do rulings.* Cleo has typed "This is not really" on point 1, about Ann's speech, when point 2 lands on top. She gives a reason for point 2, and clicks "Sustain and strike" twice, 0.7 s apart. **Both speeches were struck,** Ann's for the reason "This is not really", and a ruling can't be edited.
- On an appeal, two presses 0.2 s apart were taken as one.

**5. A click beside the form for a point or an appeal throws away its reason.**
- *Input.* Ann's speech is struck. At 1280 pixels, she opens Appeal and writes about 550 characters. She then clicks on the page behind the form, and opens Appeal again.
- *Right answer.* Her text is still there, or she's asked before it goes. She didn't press Cancel, and has only three minutes to appeal. The page keeps a speech's draft, and quotes an unfinished ruling if the chair is taken over.
- *What it did.* The form closed at once, and came back empty. No notice quoted the text. The form for a point does the same, and so does Escape.

**6. If the chair is disabled or demoted with no point pending, no other chair is called on.** This one is minor.
- *Input.* Cal presides, and Bo has the floor. The admin disables Cal, and Bo's time runs out. Cleo, another chair, looks at the debate and at the list of debates.
- *Right answer.* She's called on to take over, since nobody else can pass over Bo. NOTES.md says, "Nobody is named as having to act who can't. If the chair is a party to the top point, or has been demoted or disabled, the other chairs are called on to take over."
- *What it did.* She reads "Cal presiding" and "Time is up, so the chair may move on to the next speaker." She has the usual "Take the chair" button, but nothing on either screen says that Cal is gone, so the list waits for him. If he's made a senator instead, one screen can read both "Cal presiding" and "Cal has the floor".

### For the owner to decide

I saw each of these. NOTES.md allows the first.
- **A restored speech can escape a second challenge.** Ann's speech was struck or under appeal for its first three minutes, so Ed's point on Confidentiality was refused. The chamber restored it, and Cleo adjourned at once. It's public for good, and Ed had only moments in which to object.
- **A disabled admin's invitations still work.** One invited a second address of his own as an admin, was disabled, used the link, and was an admin again. Whoever removes an admin has to withdraw such invitations too, and nothing tells them so.
- **An appellant can push the ballots out of sight.** A reason of "No.", 590 line breaks and a full stop put them 16 screens below where "Go to the pile" leads, and an appeal needs no quorum. A speech of line breaks put the next speaker's form 120 screens down.
- **The time that's left goes by the device's clock.** With that five minutes slow, Bo read "Time is up in 7 minutes" in a turn of three.
- **An invitation can fail without the admin being told.** If the relay refuses the address, only the server's log says so. Disabling and then enabling someone who is invited ends their link.
- **An undelivered speech stays in the browser's storage after signing out.** The next account isn't shown it, but someone at a shared computer could dig it out.
- **A refusal outlasts its cause.** After the floor returned to Bo, his form still read "The debate is suspended", under "You have the floor". Sending the speech again worked.
