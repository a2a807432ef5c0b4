// What each act does to a debate.
import ../share/terms { Ballot, Question, Stance }
import ./acts { Act, Actor }
import ./consistency { is_consistent }
import ./debate { Debate, Speech }
import ./in_order
import ./matters { Appeal, Complaint, Division, Point, Ruling }
import ./safeguards { Change }

// Returns the debate as it is after the act, or fails with the reason that it's out of order.
pub fn apply(debate: Debate, actor: Actor, act: Act, now: Moment) -> Debate {
  claim succeeds == (in_order.refusal(debate, actor, act, now) is none)
  claim if succeeds and is_consistent(debate) { is_consistent(result) }

  // `State.rules` needs these, which are too much to prove afresh for each mutation.
  claim if succeeds {
    change = Change { was: debate, next: result, actor, now }
    safeguards.shows_an_act(debate, result)
      and safeguards.drops_no_matter(change)
      and safeguards.silences_no_speaker(change)
      and safeguards.opens_division_fairly(change)
      and safeguards.ends_division_fairly(change)
      and new_roll_is_the_voters(change, act)
      and if is_consistent(debate) { safeguards.keeps_decision(change) }
  }

  if in_order.refusal(debate, actor, act, now) is some(refusal) { fail refusal }

  var next = copy debate
  carry_out(edit next, actor, act, now)
  if has_moved_on(debate, next) { next.waiting_since = now }
  proof counts_agree_in(debate, next)
  next
}

fn carry_out(edit debate: Debate, actor: Actor, act: Act, now: Moment) {
  // This is proved far sooner here than among the other claims of `apply`.
  claim if is_consistent(old debate) and in_order.refusal(old debate, actor, act, now) is none {
    is_consistent(debate)
  }

  match act {
    :join_list => debate.speaking_list.push(actor.id)
    :leave_list => take_off_list(edit debate, actor.id)
    :speak => {
      debate.speeches.push(Speech { speaker: actor.id, at: now })
      take_off_list(edit debate, actor.id)
    }
    :pass_over(speaker) => take_off_list(edit debate, speaker)
    :raise_point(complaint) => raise_point(edit debate, actor.id, complaint, now)
    :rule(_, verdict, reason) => {
      some(:point(point)) = debate.pile.pop() else panic("only the top point can be ruled on")
      debate.rulings.push(Ruling { point, verdict, reason, chair: actor.id, at: now })
    }
    :appeal(number, reason, voters) => {
      ruling = debate.ruling(number) else panic("only a ruling can be appealed")
      roll: Map<Text, Ballot?> = Map.of(voters, voter => (voter, none))
      debate.pile.push(:appeal(Appeal { ruling, appellant: actor.id, reason, at: now, roll }))
    }
    :vote(_, ballot) => cast_vote(edit debate, actor.id, ballot)
    :close_vote(_) => {
      appeal = lift_appeal(edit debate)
      debate.decided_appeals.push(appeal)
    }
    :move_closure(voters) => open_division(edit debate, :closure, actor.id, voters)
    :put_question(voters) => open_division(edit debate, :motion, actor.id, voters)
    :vote_in_division(_, stance, voters) => vote_in_division(edit debate, actor.id, stance, voters)
    :close_division(_, voters) => {
      division = lift_division(edit debate)
      finish_division(edit debate, division, voters)
    }
    :take_chair => debate.chair = actor.id
    :adjourn(_) => debate.is_adjourned = true
  }
}

// Whether the chamber is now waiting for something else, which gets the whole time limit.
fn has_moved_on(was: Debate, next: Debate) -> Bool {
  was.pile.size != next.pile.size
    or was.finished_divisions.size != next.finished_divisions.size
    or was.speaking_list.first() != next.speaking_list.first()
}

fn take_off_list(edit debate: Debate, senator: Str) {
  debate.speaking_list.retain(listed => listed != senator)
}

fn raise_point(edit debate: Debate, raiser: Str, complaint: Complaint, now: Moment) {
  debate.points_raised += 1
  debate.pile.push(:point(Point { number: debate.points_raised, complaint, raiser, at: now }))
}

fn cast_vote(edit debate: Debate, senator: Str, ballot: Ballot) {
  var appeal = lift_appeal(edit debate)
  appeal.cast(senator, ballot)
  if appeal.is_certain() {
    debate.decided_appeals.push(appeal)
  } else {
    debate.pile.push(:appeal(appeal))
  }
}

fn lift_appeal(edit debate: Debate) -> Appeal {
  some(:appeal(appeal)) = debate.pile.pop() else panic("only the top appeal can be acted on")
  appeal
}

fn open_division(edit debate: Debate, question: Question, opener: Text?, voters: [Text]) {
  number = debate.finished_divisions.size + 1
  roll: Map<Text, Stance?> = Map.of(voters, voter => (voter, none))
  debate.pile.push(:division(Division { number, question, opener, roll }))
}

fn vote_in_division(edit debate: Debate, senator: Str, stance: Stance, voters: [Text]) {
  var division = lift_division(edit debate)
  division.roll[senator] = stance
  if division.tally().ends_early() {
    finish_division(edit debate, division, voters)
  } else {
    debate.pile.push(:division(division))
  }
}

fn finish_division(edit debate: Debate, division: Division, voters: [Text]) {
  debate.finished_divisions.push(division)
  if division.closes_debate() { open_division(edit debate, :motion, none, voters) }
}

fn lift_division(edit debate: Debate) -> Division {
  some(:division(division)) = debate.pile.pop() else panic("only the top division can be acted on")
  division
}

// ## For the claims of `apply`

// The procedure can't see the accounts, so this is its half of the rule that a vote's roll is the
// sitting senators. The other half is that each mutation passes `access.sitting_senators`. The
// proof follows a vote that's moved or put without this help.
spec fn new_roll_is_the_voters(change: Change, act: Act) -> Bool {
  match act {
    :appeal(_, _, voters) => change.next.pile.get(change.was.pile.size) is some(:appeal(appeal))
      and has_just(appeal.roll, voters)
    // Either may close debate, which opens the vote on the motion.
    :vote_in_division(_, _, voters) | :close_division(_, voters) => {
      division = change.new_division() else return true
      has_just(division.roll, voters)
    }
    else => true
  }
}

spec fn has_just<T>(roll: Map<Text, T>, voters: [Text]) -> Bool {
  (every voter in voters { roll.has(voter) }) and every voter, _ in roll { voters.has(voter) }
}

// The safeguards count a roll for themselves, so the proof has to be told that they get what the
// procedure does, for each vote that they look at.
proof fn counts_agree_in(was: Debate, next: Debate) {
  // They ask whether a vote that has just finished could end early, and whether it closed debate.
  claim if next.finished_divisions.last() is some(division) { safeguards.counts_alike(division) }

  // `keeps_decision` asks whether any earlier vote decided the motion.
  claim if is_consistent(was) {
    was.finished_divisions.any(safeguards.is_decision) == was.is_decided()
  }

  if next.finished_divisions.last() is some(division) { safeguards.counts_agree(division) }
  prove every division in was.finished_divisions {
    safeguards.is_decision(division) == division.decides_motion()
  } by {
    safeguards.counts_agree(division)
  }
}
