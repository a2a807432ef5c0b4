# Notes

## Rules that must always hold

### Who may see and do what
- **A visitor** who hasn't signed in sees no debate.
- **An observer** reads the debates and their minutes, and takes no part. Everyone who joins starts as one. While a speech is struck, nothing that an observer is sent depends on its words, or on the reason given for any point, ruling or appeal on it. They still see each ground, who acted, the verdicts and the votes.
- **A senator** also joins speaking lists, speaks, raises points of order, appeals, moves to close debate and votes, and can still read a struck speech and its reasons.
- **A chair** opens debates. In one that they preside over, they rule, pass over a speaker, put the question and adjourn. A chair doesn't speak or vote.
- **An admin** can do what a chair can. Only an admin gives out roles, invites or disables people, corrects names, and sees email addresses.

### The floor
1. Only the senator at the head of the speaking list can speak.
2. Nobody speaks twice in a debate, or is on its speaking list twice.
3. Nobody jumps the queue, and nobody else can take a senator off it before their time is up.

### Interruptions
4. Only the topmost pending matter can be acted on. What's under it stays just as it was.
5. While anything is pending, no speech is accepted and the speaking list doesn't change. So the floor returns to the same speaker, with the list in its former order.
6. Only the debate's chair rules on a point of order, and never on their own speech or their own point.
7. No matter is dropped. A point leaves the pile only with a ruling, and an appeal or any other vote only with a result.
8. A ruling is appealed at most once.
9. Each senator on a vote's roll has one ballot in it. Nobody else can cast it, it can't be changed, and it counts only in the vote that they were looking at.
10. A vote ends before its time is up only if the missing votes couldn't change the result.
11. A ruling is overturned only if more vote to overturn it than to uphold it. A tie upholds it.
12. A speech is struck just when a point against it was sustained and not overturned, or was overruled and then overturned.
13. Once the chamber has rejected a point, no new point is accepted against that speech on that ground. It rejects one when an appeal ends with a sustained point overturned, or an overruled point upheld, even by a tie of 0 to 0. A ruling alone closes no ground, and the bylaws count as one. A point that was raised before its ground was rejected is still ruled on, and may be appealed.

### The record
14. No speech, ruling, result or line of the minutes is ever edited or removed. The minutes have every act, in order, and get no line without one.
15. A debate isn't adjourned while anything is pending or a ruling can still be appealed, or less than one time limit after its latest speech, whatever has become of that speech. Only a new speech restarts that wait. Once adjourned, nothing that it shows ever changes, names included.
16. A debate opens empty. Its motion, background and time limit never change.
17. A speech, point, ruling or appeal bears the name of whoever made it, and the time that they did. No two points in a debate share a number.

### Deciding the motion
18. A motion is decided at most once, only with a quorum, and just as its ballots say. The decision never changes. A quorum is ballots from more than half of the roll, abstentions included. The motion is carried if more vote For than Against, and is otherwise lost.
19. No vote on the motion opens while a senator is waiting to speak, unless the chamber has just voted to close debate. That takes a quorum, at least one For, and at least twice as many For as Against.
20. Once the motion is decided, no speech is accepted, the speaking list doesn't change, and neither vote opens again.

### Names
21. Only an admin can change a name. Nobody else can, not even their own.
22. A correction gives nobody another speech, point or ballot, and alters nobody's role, place on a list or time. It adds no line to any minutes.
23. No name turns other words backwards.

### Presses
24. For two seconds after a debate's screen opens, a matter reaches the top of its pile, or the reader's own ballot shows as cast, no press of theirs casts a ballot, makes a ruling or closes a vote, and those buttons look unavailable. The pause doesn't run while the tab is hidden, other people's ballots don't restart it, and it stops no typing and moves no deadline. A press that begins in it is ignored even if it ends afterward, and is never sent later.

## Other rules that a user would notice

### Speaking, and time
- A speech has up to 4,000 characters. A point, a ruling and an appeal each need a reason, of up to 600.
- A senator who leaves the speaking list, or is passed over, may join it again at its end.
- A debate's time limit, which its chair chooses when opening it, is the least that people get. A late speech or ballot counts until the chair passes over the speaker, or the chair or a senator closes the vote. A speaker or a vote that was interrupted gets the whole limit again.
- In any hour, one person may try to join a list, take a chair or open a debate 60 times in all, and a restart clears the counts. Nothing else is rationed.

### Points and appeals
- Each senator may challenge each speech once, at any time until adjournment, on one of the six grounds that the Rules screen lists. They can't while it's struck, or while a point or an appeal about it is pending. Striking it doesn't give its speaker another turn.
- The form for a point doesn't let a senator choose a rejected ground, and says why. With all six rejected, no point is offered.
- A point or an appeal may interrupt a point, or any vote.
- Business resumes as soon as the chair rules. The ruling may be appealed for one time limit, and stays in force while it's under appeal. Until it's appealed, it isn't pending.
- An appeal needs no quorum. Once its time is up, the votes that were cast decide it, even if there's just one.

### Every vote
- A vote's roll is those who were senators when it opened, apart from any who were disabled or hadn't accepted their invitation. They have to be senators still when they vote, and may abstain.
- Votes are public, by name, as they're cast, and the roll call shows who stayed away. The reasons for points, rulings and appeals are public too, and while their speech is struck an observer's screen says that they're withheld.
- "Close the vote" asks first, naming the vote and how many on its roll haven't voted. The question follows late ballots, and goes if the vote ends or is interrupted.

### Closing debate, and the motion
- While nothing is pending, a senator may move to close debate, once in each debate, whatever comes of it. Moving isn't a ballot. That vote ends as soon as its outcome is certain. If it carries, the vote on the motion opens at once, with a roll and a time limit of its own, even if no senator is left.
- The chair may put the question, any number of times, when nothing is pending, the speaking list is empty, the debate has been open for one time limit, and there's a senator to vote.
- The vote on the motion ends early only when its whole roll has voted. Without a quorum nothing is decided, debate resumes even if it had been closed, and a later vote starts afresh.
- A count gives For and then Against, whichever won. A move to close debate is said to fail for want of a quorum only if the missing ballots could have carried it.
- Once the motion is decided, those on the list are shown as unheard and nobody is told to speak. Points and appeals go on.

### The chair, and changes of role
- Any chair may take over a debate at any moment, even from one who is present, and rule at once. The minutes record that.
- The chair may adjourn as soon as rule 15 allows, and senators may go on speaking until then. Once nothing is pending or open to appeal, the chair reads when the wait ends beside the Adjourn button. They're warned first if senators are still on the list, or if the motion isn't decided, in which case the debate then reads "Not decided".
- Nobody is named as having to act who can't. The other chairs are called on to take over only while a point is on top, and its chair is a party to it or has been demoted or disabled.
- A senator who is disabled or given another role keeps their place on the speaking list and on a vote's roll, in case they return. So the chamber may have to wait out their time, and the quorum stays as it was.

### Names
- A name has up to 100 characters, in any script, and two people may have the same one. Joining, inviting and correcting refuse one with a control character, a line break or one of Unicode's direction controls, and one that has nothing but spaces and default-ignorable characters. The first admin's is "Admin" until it's corrected.
- A name is shown just as it was typed, though the header shortens a long one, and a list of names runs from left to right. A name or a line of the minutes that an earlier release saved is shown without its direction controls, so such a name may show as nothing until it's corrected.
- An admin may correct the name of anyone who has an account, at any time, even their own or that of someone who is disabled or still invited. Nobody is signed out or sent mail. If another admin corrects it while one is typing, the form shows that and asks which to keep.
- An open debate uses a corrected name even for an earlier speech or vote, but each line of the minutes keeps the names that it was written with. An adjourned debate keeps them as they stood at adjournment, or at the upgrade if an earlier release adjourned it.

### Screens and forms
- Closing the form for a point, an appeal or a new debate by Escape or a click beside it keeps what was written and chosen, for that speech or ruling alone. Only Cancel, having it accepted or a reload clears it, and no other account gets it.
- A disabled button gives one reason at a time, and a deadline is given by the clock as well as in round figures. A speech's time is worded from the present, as in "2 hours ago", even in an adjourned debate.
