# Notes

## Open questions
The brief is silent on these. Each has the answer that the app gives today.

- **May a point of order interrupt another point, or a vote?** Yes. It goes on top of the pile, and is settled first.
- **How long may a ruling be appealed?** For the debate's time limit, which its chair chooses when opening it. Business resumes as soon as the chair rules, and an appeal suspends it again.
- **Does an appeal need a quorum?** No. Once its time is up, the votes that were cast decide it, even if there's just one.
- **Who may read a debate?** Anyone who makes an account, as at an open meeting.
- **Which rules can a speech break?** Six fixed ones, which the Rules screen lists. The last covers the senate's own bylaws.
- **Is there a vote on the motion itself?** No. A debate ends when its chair adjourns it.

Each of these answers permits a harm, so settle them before a real senate relies on the app.

- **May an admin preside?** Yes, so they can make a ruling, demote whoever would overturn it, and close the vote. The minutes don't record changes of role. The alternative is to bar admins from the chair, or to let everyone on a roll vote whatever becomes of their role.
- **May observers read the reasons given about a struck speech?** Yes, so a point about confidentiality that quotes the secret publishes it for good. Each form warns of that. The alternative is to hide the reasons along with the speech.
- **Does overturning a ruling protect the speech?** No. Another senator can make the same complaint, and the chair can strike it again, subject to a new appeal. The alternative is to bar that ground once the chamber has rejected it.
- **May the chair adjourn straight after a speech?** Yes, and then nobody can ever challenge it. The alternative is to wait one time limit after the last speech.
- **Can the chair stop points that are only meant to delay?** No. One senator can challenge each speech and appeal each ruling, which holds off adjournment for up to two time limits a speech. Each new point also restarts an overdue vote or speech. The alternative is a limit on each senator's points.
- **May a chair take over from one who is present?** Yes, at any moment, and rule at once. The alternative is to allow it only once the chair is overdue or can't rule.
- **May two people have the same name?** Yes, and then the roll calls and minutes can't tell them apart. No name can be changed, and the first admin's is "Admin". The alternative is unique names that an admin can correct.

## Rules that must always hold

### Who may see and do what
- **A visitor** who hasn't signed in sees no debate.
- **An observer** reads the debates and their minutes, and takes no part. Everyone who joins starts as one. An observer sees that a speech was struck, and why, but not its words.
- **A senator** also joins speaking lists, speaks, raises points of order, appeals and votes, and can still read a struck speech.
- **A chair** opens debates. In one that they preside over, they rule, pass over a speaker and adjourn. A chair doesn't speak or vote.
- **An admin** can do what a chair can. Only an admin gives out roles, invites or disables people, and sees email addresses.

### The floor
1. Only the senator at the head of the speaking list can speak.
2. Nobody speaks twice in a debate, or is on its speaking list twice.
3. Nobody jumps the queue, and nobody else can take a senator off it before their time is up.

### Interruptions
4. Only the topmost pending matter can be acted on. What's under it stays just as it was.
5. While anything is pending, no speech is accepted and the speaking list doesn't change. So the floor returns to the same speaker, with the list in its former order.
6. Only the debate's chair rules on a point of order, and never on their own speech or their own point.
7. No matter is dropped. A point leaves the pile only with a ruling, and an appeal only with a result.
8. A ruling is appealed at most once.
9. Each senator has one vote on an appeal. Nobody else can cast it, and it can't be changed.
10. A vote ends before its time is up only if the missing votes couldn't change the result.
11. A ruling is overturned only if more vote to overturn it than to uphold it. A tie upholds it.
12. A speech is struck just when a point against it was sustained and not overturned, or was overruled and then overturned.

### The record
13. No speech, ruling, result or line of the minutes is ever edited or removed. The minutes have every act, in order, and get no line without one.
14. A debate isn't adjourned while anything is pending or a ruling can still be appealed. Once adjourned, it never changes.
15. A debate opens empty. Its motion, background and time limit never change.
16. A speech, point, ruling or appeal bears the name of whoever made it, and the time that they did. No two points in a debate share a number.

## Other rules that a user would notice
- A senator who leaves the speaking list, or is passed over, may join it again at its end.
- In any hour, one person may try to join a list, take a chair or open a debate 60 times in all. Nothing else is rationed, so that never stops a speech, point, ruling, appeal or vote. A restart clears the counts.
- A speech can't be challenged while it's struck, or while a point or an appeal about it is pending. Each senator may challenge it once.
- A speech may be challenged at any time until the debate is adjourned. Striking it doesn't give its speaker another turn.
- Votes are public, by name, as they're cast. So are the reasons for points, rulings and appeals, even if they quote a struck speech.
- A ruling stays in force while it's under appeal.
- The voters on an appeal are those who were senators when it was made, apart from any who were disabled or hadn't accepted their invitation. They have to be senators still when they vote, and may abstain.
- A time limit is the least that people get. A late speech or vote counts until the chair passes over the speaker, or the chair or a senator closes the vote.
- A speaker or a vote that was interrupted gets the whole time limit again.
- Any chair may take over a debate, so that an absent one can't hold it up. The minutes record that.
- Nobody is named as having to act who can't. If the chair is a party to the top point, or has been demoted or disabled, the other chairs are called on to take over.
- A senator who is disabled or given another role keeps their place on the speaking list and on an appeal's roll, in case they return. So the chamber may have to wait out their time.
- A speech has up to 4,000 characters. A point, a ruling and an appeal each need a reason, of up to 600.
- The chair may adjourn with senators still on the speaking list, and is warned first.
