// What each act does to a debate.
import ../share/terms { Ballot, Question, Stance }
import ./acts { Act, Actor }
import ./consistency { is_consistent }
import ./debate { Debate, Speech }
import ./in_order
import ./matters { Appeal, Complaint, Division, Point, Ruling }
import ./safeguards { Change }

// Returns the debate as it is after the act, or fails with the reason that it's out of order.
pub fn apply(debate: Debate, actor: Actor, act: Act, now: Moment) -> Debate {
  claim succeeds == (in_order.refusal(debate, actor, act, now) is none)

  // Neither an interruption nor the previous speaker eats into anyone's time.
  claim if succeeds
      and (result.pile.size != debate.pile.size
        or result.finished_divisions.size != debate.finished_divisions.size
        or result.speaking_list.first() != debate.speaking_list.first()) {
    result.deadline() == now + debate.pace.limit
  }

  claim if succeeds and now >= debate.waiting_since { result.deadline() >= debate.deadline() }

  claim if succeeds and is_consistent(debate) { is_consistent(result) }

  // These safeguards are too much to prove afresh for each mutation.
  claim if succeeds {
    change = Change { was: debate, next: result, actor, now }
    safeguards.shows_an_act(debate, result)
      and safeguards.drops_no_matter(change)
      and safeguards.silences_no_speaker(change)
      and safeguards.opens_division_fairly(change)
      and safeguards.ends_division_fairly(change)
      and if is_consistent(debate) { safeguards.keeps_decision(change) }
  }

  claim if succeeds and act is :appeal(_, _, voters) {
    result.pile.get(debate.pile.size) is some(:appeal(appeal))
      and (every voter in voters { appeal.roll.has(voter) })
      and every voter, _ in appeal.roll { voters.has(voter) }
  }

  claim if succeeds
      and act is :vote_in_division(_, _, voters) | :close_division(_, voters)
      and (Change { was: debate, next: result, actor, now }).new_division() is some(division) {
    (every voter in voters { division.roll.has(voter) })
      and every voter, _ in division.roll { voters.has(voter) }
  }

  if in_order.refusal(debate, actor, act, now) is some(refusal) { fail refusal }

  var next = copy debate
  carry_out(edit next, actor.id, act, now)
  if has_moved_on(debate, next) { next.waiting_since = now }
  proof {
    if next.finished_divisions.last() is some(division) { safeguards.counts_agree(division) }
  }

  prove every division in debate.finished_divisions {
    safeguards.is_decision(division) == division.decides_motion()
  } by {
    safeguards.counts_agree(division)
  }

  next
}

fn carry_out(edit debate: Debate, actor: Str, act: Act, now: Moment) {
  match act {
    :join_list => debate.speaking_list.push(actor)
    :leave_list => take_off_list(edit debate, actor)
    :speak => {
      debate.speeches.push(Speech { speaker: actor, at: now })
      take_off_list(edit debate, actor)
    }
    :pass_over(speaker) => take_off_list(edit debate, speaker)
    :raise_point(complaint) => raise_point(edit debate, actor, complaint, now)
    :rule(_, verdict, reason) => {
      some(:point(point)) = debate.pile.pop() else panic("only the top point can be ruled on")
      debate.rulings.push(Ruling { point, verdict, reason, chair: actor, at: now })
    }
    :appeal(number, reason, voters) => {
      ruling = debate.ruling(number) else panic("only a ruling can be appealed")
      roll: Map<Text, Ballot?> = Map.of(voters, voter => (voter, none))
      debate.pile.push(:appeal(Appeal { ruling, appellant: actor, reason, at: now, roll }))
    }
    :vote(_, ballot) => cast_vote(edit debate, actor, ballot)
    :close_vote(_) => {
      appeal = lift_appeal(edit debate)
      debate.decided_appeals.push(appeal)
    }
    :move_closure(voters) => open_division(edit debate, :closure, actor, voters)
    :put_question(voters) => open_division(edit debate, :motion, actor, voters)
    :vote_in_division(_, stance, voters) => vote_in_division(edit debate, actor, stance, voters)
    :close_division(_, voters) => {
      division = lift_division(edit debate)
      finish_division(edit debate, division, voters)
    }
    :take_chair => debate.chair = actor
    :adjourn(_) => debate.is_adjourned = true
  }
}

// Whether the chamber is now waiting for something else, which gets the whole time limit.
fn has_moved_on(was: Debate, next: Debate) -> Bool {
  was.pile.size != next.pile.size
    or was.finished_divisions.size != next.finished_divisions.size
    or was.speaking_list.first() != next.speaking_list.first()
}

fn take_off_list(edit debate: Debate, senator: Str) {
  debate.speaking_list.retain(listed => listed != senator)
}

fn raise_point(edit debate: Debate, raiser: Str, complaint: Complaint, now: Moment) {
  debate.points_raised += 1
  debate.pile.push(:point(Point { number: debate.points_raised, complaint, raiser, at: now }))
}

fn cast_vote(edit debate: Debate, senator: Str, ballot: Ballot) {
  var appeal = lift_appeal(edit debate)
  appeal.cast(senator, ballot)
  if appeal.is_certain() {
    debate.decided_appeals.push(appeal)
  } else {
    debate.pile.push(:appeal(appeal))
  }
}

fn lift_appeal(edit debate: Debate) -> Appeal {
  some(:appeal(appeal)) = debate.pile.pop() else panic("only the top appeal can be acted on")
  appeal
}

fn open_division(edit debate: Debate, question: Question, opener: Text?, voters: [Text]) {
  number = debate.finished_divisions.size + 1
  roll: Map<Text, Stance?> = Map.of(voters, voter => (voter, none))
  debate.pile.push(:division(Division { number, question, opener, roll }))
}

fn vote_in_division(edit debate: Debate, senator: Str, stance: Stance, voters: [Text]) {
  var division = lift_division(edit debate)
  division.roll[senator] = stance
  if division.tally().ends_early() {
    finish_division(edit debate, division, voters)
  } else {
    debate.pile.push(:division(division))
  }
}

fn finish_division(edit debate: Debate, division: Division, voters: [Text]) {
  debate.finished_divisions.push(division)
  if division.closes_debate() { open_division(edit debate, :motion, none, voters) }
}

fn lift_division(edit debate: Debate) -> Division {
  some(:division(division)) = debate.pile.pop() else panic("only the top division can be acted on")
  division
}
