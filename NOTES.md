# Notes

## Open questions
None.

## Rules that must always hold

### Who may see and do what
- **A visitor** who hasn't signed in sees no debate.
- **An observer** reads the debates and their minutes, and takes no part. Everyone who joins starts as one. While a speech is struck, nothing that an observer is sent depends on its words, or on the reason given for any point, ruling or appeal on it. They still see each ground, who acted, the verdicts and the votes.
- **A senator** also joins speaking lists, speaks, raises points of order, appeals, moves to close debate and votes, and can still read a struck speech and its reasons.
- **A chair** opens debates. In one that they preside over, they rule, pass over a speaker, put the question and adjourn. A chair doesn't speak or vote.
- **An admin** can do what a chair can. Only an admin gives out roles, invites or disables people, corrects names, and sees email addresses.

### The floor
1. Only the senator at the head of the speaking list can speak.
2. Nobody speaks twice in a debate, or is on its speaking list twice.
3. Nobody jumps the queue, and nobody else can take a senator off it before their time is up.

### Interruptions
4. Only the topmost pending matter can be acted on. What's under it stays just as it was.
5. While anything is pending, no speech is accepted and the speaking list doesn't change. So the floor returns to the same speaker, with the list in its former order.
6. Only the debate's chair rules on a point of order, and never on their own speech or their own point.
7. No matter is dropped. A point leaves the pile only with a ruling, and an appeal or any other vote only with a result.
8. A ruling is appealed at most once.
9. Each senator on a vote's roll has one ballot in it. Nobody else can cast it, it can't be changed, and it counts only in the vote that they were looking at.
10. A vote ends before its time is up only if the missing votes couldn't change the result.
11. A ruling is overturned only if more vote to overturn it than to uphold it. A tie upholds it.
12. A speech is struck just when a point against it was sustained and not overturned, or was overruled and then overturned.
13. Once the chamber has rejected a point, no new point is accepted against that speech on that ground. It rejects one when an appeal ends with a sustained point overturned, or an overruled point upheld, even by a tie of 0 to 0.

### The record
14. No speech, ruling, result or line of the minutes is ever edited or removed. The minutes have every act, in order, and get no line without one.
15. A debate isn't adjourned while anything is pending or a ruling can still be appealed, or less than one time limit after its latest speech, whatever has become of that speech. Once adjourned, nothing that it shows ever changes, names included.
16. A debate opens empty. Its motion, background and time limit never change.
17. A speech, point, ruling or appeal bears the name of whoever made it, and the time that they did. No two points in a debate share a number.

### Deciding the motion
18. A motion is decided at most once, only with a quorum, and just as its ballots say. The decision never changes. A quorum is ballots from more than half of the roll, abstentions included. The motion is carried if more vote For than Against, and is otherwise lost.
19. No vote on the motion opens while a senator is waiting to speak, unless the chamber has just voted to close debate. That takes a quorum, at least one For, and at least twice as many For as Against.
20. Once the motion is decided, no speech is accepted, the speaking list doesn't change, and neither vote opens again.

### Names
21. Only an admin can change a name. Nobody else can, not even their own.
22. A correction gives nobody another speech, point or ballot, and alters nobody's role, place on a list or time. It adds no line to any minutes.
23. No name turns other words backwards.

### Presses
24. For two seconds after a matter reaches the top of the pile on someone's screen, or their own ballot shows as cast, no press of theirs casts a ballot, makes a ruling or closes a vote. An ignored press is never sent later.

## Other rules that a user would notice
- Anyone who makes an account may read the debates, as at an open meeting.
- While nothing is pending, a senator may move to close debate, once in each debate, whatever comes of it. Moving isn't a ballot. That vote ends as soon as its outcome is certain, and if it carries, the vote on the motion opens at once, with a roll and a time limit of its own.
- The chair may put the question when nothing is pending, the speaking list is empty, the debate has been open for one time limit, and there's a senator to vote. A ruling that could still be appealed isn't pending.
- The vote on the motion ends early only when its whole roll has voted. Without a quorum nothing is decided, debate resumes even if it had been closed, and a later vote starts afresh.
- An opponent can sometimes do better by staying away, and the quorum stays as it is all the same. With three of six For, the motion is undecided if the others don't vote, and carried if one of them votes Against. The roll call shows who stayed away.
- If no senator is left when debate is closed, the vote on the motion opens all the same, and can be closed without a quorum once its time is up.
- A count gives For and then Against, whichever won. A move to close debate is said to fail for want of a quorum only if the missing ballots could have carried it.
- Once the motion is decided, those on the list are shown as unheard and nobody is told to speak. Points and appeals go on until the chair adjourns.
- A debate ends when its chair adjourns it. If the motion isn't decided, they're warned first, and the debate then reads "Not decided".
- A speech can break six fixed rules, its grounds for a point of order, which the Rules screen lists. The last covers all of the senate's own bylaws.
- A point of order or an appeal may interrupt a point, or any vote. It goes on top of the pile, and is settled first.
- A ruling may be appealed for the debate's time limit, which its chair chooses when opening it. Business resumes as soon as the chair rules, and an appeal suspends it again.
- An appeal needs no quorum. Once its time is up, the votes that were cast decide it, even if there's just one.
- The chair can't stop points that are only meant to delay. One senator may challenge each speech and appeal each ruling, and each new point restarts an overdue vote or speech.
- A senator who leaves the speaking list, or is passed over, may join it again at its end.
- In any hour, one person may try to join a list, take a chair or open a debate 60 times in all. Nothing else is rationed, so that never stops a speech, point, ruling, appeal or vote. A restart clears the counts. The question may be put any number of times, but each vote that decides nothing lasts a whole time limit.
- A speech can't be challenged while it's struck, or while a point or an appeal about it is pending. Each senator may challenge it once.
- A ruling with no appeal closes no ground, and the bylaws count as one. A point that was raised before its ground was rejected is still ruled on, and may be appealed.
- Closing the form for a point, an appeal or a new debate by Escape or a click beside it keeps what was written and chosen, for that speech or ruling alone. Only Cancel, having it accepted or a reload clears it, and no other account gets it.
- The form for a point doesn't let a senator choose a rejected ground, and says why. With all six rejected, no point is offered.
- A speech may be challenged at any time until the debate is adjourned. Striking it doesn't give its speaker another turn.
- Votes are public, by name, as they're cast. So are the reasons for points, rulings and appeals, except while their speech is struck. An observer's screen then says that they're withheld.
- A ruling stays in force while it's under appeal.
- During the pause of rule 24, the buttons that vote, rule or close a vote look unavailable. Opening the debate's screen starts it too, and it doesn't run while the tab is hidden. A press that begins in it is ignored even if it ends afterward. Other people's ballots don't restart it, typing goes on, and no deadline moves.
- "Close the vote" asks first, naming the vote and how many on its roll haven't voted. The question follows late ballots, and goes if the vote ends or is interrupted.
- A vote's roll is those who were senators when it opened, apart from any who were disabled or hadn't accepted their invitation. They have to be senators still when they vote, and may abstain.
- A time limit is the least that people get. A late speech or vote counts until the chair passes over the speaker, or the chair or a senator closes the vote.
- A speaker or a vote that was interrupted gets the whole time limit again.
- Any chair may take over a debate at any moment, even from one who is present, and rule at once. The minutes record that.
- An admin may preside, and may change anyone's role even then. The minutes don't record changes of role.
- A name isn't blank, has up to 100 characters and is shown just as it was typed. The header shortens a long one. Two people may have the same one. The first admin's is "Admin" until it's corrected.
- Joining, inviting and correcting refuse a name with a control character, a line break or one of Unicode's direction controls, and one made only of spaces and default-ignorable characters. Any other is accepted, in any script.
- A name or a line of the minutes that an earlier release saved is shown without its direction controls, so such a name may show as nothing until it's corrected. What's saved isn't rewritten.
- A list of names runs from left to right, whichever way each is written.
- An admin may correct anyone's name under People, at any time. That includes their own, and that of someone who is disabled or still invited, but not of someone with no account. Nobody is signed out or sent mail.
- An open debate then uses the new name, even for an earlier speech or vote. Each line of the minutes keeps the names that it was written with, so they can read "Di joined the speaking list." and later "Diana spoke."
- An adjourned debate keeps each name as it stood at adjournment, on its screen and in the lists. One that an earlier release adjourned keeps those that it showed at the upgrade. Its speeches keep their times, which are still worded from the present, as in "2 hours ago".
- If another admin corrects a name while one is typing, the form shows that and asks which to keep.
- Nobody is named as having to act who can't. If the chair is a party to the top point, or has been demoted or disabled, the other chairs are called on to take over.
- A senator who is disabled or given another role keeps their place on the speaking list and on a vote's roll, in case they return. So the chamber may have to wait out their time, and the quorum stays as it was.
- A speech has up to 4,000 characters. A point, a ruling and an appeal each need a reason, of up to 600.
- The chair may adjourn from exactly one time limit after the latest speech, or at once if there's none. Senators may go on speaking meanwhile, and only a new speech restarts that wait. The chair reads when it ends beside the Adjourn button, once nothing is pending or open to appeal.
- A disabled button gives one reason at a time, and a deadline is given by the clock as well as in round figures.
- The chair may adjourn with senators still on the speaking list, and is warned first.
