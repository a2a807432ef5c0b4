# Reviews

## 2027-01-09, of dee2647

I ran the built server, and drove it over HTTP and in Chromium, at desktop and phone sizes, on the real clock. I tried:
- strangers and each wrong role, repeats, up to eight callers at once, killing the server in mid-debate, and ADMIN_EMAIL set to a member's address
- nested points and appeals, both votes, deadlines passing on open screens, double clicks, and drafts through an interruption, a reload, a demotion and a decision
- blank, long, invisible and shared names, two admins correcting one, and joining or inviting with an address that's already in use
- 40 senators with the longest speeches, 400 points, 40 appeals pending at once and 2,641 lines of minutes. Reading the debate took 25 ms, and no line was lost.

The server's procedure, counts and access rules held in all of those. The bugs are in what the page does with a click, and in names.

### Bugs

Cleo presides over Ann, Bo, Cy, Di, Ed and Flo, as in `six_in_session`.

**1. A click that's aimed at one vote is cast, for good, in the vote that has just replaced it.**
- *Input.* Ed moves to close debate, and Ann, Ed and Flo vote For. Di, who backs the motion but wants to speak, has her pointer on "Against closing debate". Bo votes For, which closes debate. Di clicks, 0.1 s after her screen changes.
- *Right answer.* Her click casts nothing on the motion, unless she's had time to see that vote or confirms it. By rule 9 in NOTES.md, a ballot "counts only in the vote that they were looking at".
- *What it did.* "Against the motion" appeared in the same place, to within a pixel, and took her click. The minutes read "Di voted against the motion.", and her For was then refused. With Ann, Ed and Flo For and Bo and Cy Against, the motion was **lost, 3 to 3**, where her For would have carried it, 4 to 2. A click at 0 s or 0.3 s was cast too, at both 1280 and 390 pixels wide. This can happen to anyone who hasn't voted yet when a closure carries early.
- *Appeals do the same.* Point 1, on Ann's speech, is sustained, and point 2, on Bo's, is overruled. Ann appeals the first. Di is about to click Overturn, to restore Ann's speech, when Cy appeals the second. Her click, 0.1 s after the change, was counted as Overturn on point 2, which is a vote to strike Bo's speech.
- A true double click, a repeated Enter and a press that's held across the change cast nothing in the new vote. But a second tap, 0.8 s after one's own deciding tap, does.

**2. One person's name can turn other people's names, a vote's result and the minutes backwards.**
- *Input.* Someone joins with the name "Zed" followed by U+202E, the invisible right-to-left override. An admin makes them a senator. They move to close debate, they and a senator called Yan vote For, and Ann, Bo and Cy vote Against.
- *Right answer.* The name is refused, or affects only itself. Votes are public by name, and each name "is shown just as it was typed" (NOTES.md).
- *What it did.* The roll call reads "ZednaY ," for "Zed, Yan". The result reads ".3 ot 2 ,deliaf etabed esolc ot evom ehT". The minutes give Zed's ballot as "Zed.etabed gnisolc rof detov", and since they keep the name that they were written with, correcting it won't mend them. This takes someone who means mischief, or a pasted name.

**3. A name that shows as nothing is accepted.** This one is minor.
- *Input.* Under People, correct Bo's name to the one character U+200E, a left-to-right mark.
- *Right answer.* It's refused, as U+200B and U+00A0 are, since "a name isn't blank".
- *What it did.* It was saved. The banner reads " has the floor", and a roll call reads "Against 2 , Flo". The server also accepts U+3164, U+00AD and U+0000 alone.

### For the owner to decide

I saw each of these. README.md or NOTES.md names the first four.
- **An admin can make a roll call say the opposite of how two people voted.** Ann voted For and Bo Against, and the admin swapped their names. The decided vote then showed Bo For and Ann Against. The minutes kept the truth, but nothing says why the two differ. This is the open question in NOTES.md.
- **An admin and one senator can decide a motion in a second.** The admin made five of the six senators observers, Ann closed debate and carried the motion 1 to 0, and the admin gave the roles back. The decision is final, three senators went unheard, and the minutes show no change of role.
- **One ballot can overturn the chair.** Cy appealed his own overruled point, cast the only vote of six, and closed it after three minutes. Ann's speech was struck, 1 to 0.
- **A struck speech stays readable to observers if another speech quotes it.**
- **Time limits run while the server is down.** It was stopped just after Ann's speech was struck, and started three minutes later. She was then too late to appeal, and Bo could be passed over at once, though neither had had a chance to act.
- **A reload loses a half-written ruling, with no notice, if a newer point is on top of its point.** The reason for the top point does come back.
