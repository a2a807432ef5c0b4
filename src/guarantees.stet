// What senators can count on, in their own terms. safeguards.stet says what may never happen, and
// would be satisfied by a chamber that refused everything, so most of these say what's accepted.
// `stet prove` shows each for every debate, and none of them runs. striking.stet has those about
// struck speeches, and deciding.stet those about the decision.
import ../share/terms { Ballot, Reason, Stance, Verdict }
import ./acts { Act, Actor }
import ./consistency { is_consistent }
import ./debate { Debate }
import ./in_order { refusal }
import ./matters { Appeal, Complaint, Division, Ruling }
import ./procedure { apply }
import ./roles { Role }
import ./striking { should_be_struck, was_rejected }
import ./turn { awaited, calls_on }

// ## The floor

pub proof fn a_senator_can_join_the_list_once(debate: Debate, senator: Actor, now: Moment) {
  claim (refusal(debate, senator, :join_list, now) is none)
    == (is_seated(debate, senator)
      and is_floor_open(debate)
      and not debate.speaking_list.has(senator.id)
      and every speech in debate.speeches { speech.speaker != senator.id })
}

pub proof fn anyone_on_the_list_can_leave_it(debate: Debate, listed: Actor, now: Moment) {
  claim (refusal(debate, listed, :leave_list, now) is none)
    == (not debate.is_adjourned and is_floor_open(debate) and debate.speaking_list.has(listed.id))
}

pub proof fn a_speech_is_accepted_just_in_its_turn(debate: Debate, senator: Actor, now: Moment) {
  claim (refusal(debate, senator, :speak, now) is none)
    == (is_seated(debate, senator)
      and is_floor_open(debate)
      and debate.speaking_list.first() == senator.id
      and every speech in debate.speeches { speech.speaker != senator.id })
}

// An absent speaker can't hold up the list for ever.
pub proof fn the_chair_can_pass_over_a_late_speaker(
  debate: Debate,
  chair: Actor,
  speaker: Text,
  now: Moment,
) {
  claim (refusal(debate, chair, :pass_over(speaker), now) is none)
    == (is_presiding(debate, chair)
      and is_floor_open(debate)
      and debate.speaking_list.first() == speaker
      and is_time_up(debate, now))
}

// ## Interruptions

// One senator's failed point doesn't shield a speech from the others, unless the chamber has
// rejected it, and then only on that ground.
pub proof fn each_senator_gets_a_point_against_a_standing_speech(
  debate: Debate,
  senator: Actor,
  complaint: Complaint,
  now: Moment,
) {
  require is_consistent(debate)

  spec speaker = complaint.speaker
  claim (refusal(debate, senator, :raise_point(complaint), now) is none)
    == (is_seated(debate, senator)
      and (any speech in debate.speeches { speech.speaker == speaker })
      and not should_be_struck(debate, speaker)
      and not was_rejected(debate, speaker, complaint.ground)
      and (every matter in debate.pile { matter.origin()?.complaint.speaker != speaker })
      and every ruling in debate.rulings {
        ruling.point.complaint.speaker != speaker or ruling.point.raiser != senator.id
      })
}

pub proof fn the_chair_can_rule_on_the_top_point(
  debate: Debate,
  chair: Actor,
  verdict: Verdict,
  reason: Reason,
  now: Moment,
) {
  require is_presiding(debate, chair)
  claim if debate.pile.last() is some(:point(point))
      and chair.id != point.raiser
      and chair.id != point.complaint.speaker {
    refusal(debate, chair, :rule(point.number, verdict, reason), now) is none
  }
}

// That holds whatever else is pending.
pub proof fn a_timely_appeal_is_accepted(
  debate: Debate,
  senator: Actor,
  reason: Reason,
  voters: List<Text>,
  now: Moment,
) {
  require is_consistent(debate)
  claim every ruling in debate.rulings {
    (refusal(debate, senator, :appeal(ruling.point.number, reason, voters), now) is none)
      == (is_seated(debate, senator)
        and now < ruling.at + debate.pace.limit
        and not has_been_appealed(debate, ruling))
  }
}

// The time doesn't come into it, so a late vote counts.
pub proof fn each_senator_on_the_roll_can_vote(
  debate: Debate,
  senator: Actor,
  point: Int,
  ballot: Ballot,
  now: Moment,
) {
  claim (refusal(debate, senator, :vote(point, ballot), now) is none)
    == (is_seated(debate, senator)
      and debate.pile.last() is some(:appeal(appeal))
      and appeal.ruling.point.number == point
      and appeal.roll.get(senator.id) is some(none))
}

// Absent senators can't leave a debate suspended for ever, and the chair can't sit on a vote that
// they're losing.
pub proof fn a_late_appeal_can_be_closed(debate: Debate, closer: Actor, point: Int, now: Moment) {
  claim (refusal(debate, closer, :close_vote(point), now) is none)
    == ((is_seated(debate, closer) or is_presiding(debate, closer))
      and debate.pile.last() is some(:appeal(appeal))
      and appeal.ruling.point.number == point
      and is_time_up(debate, now))
}

// ## Closing debate, and the vote on the motion

pub proof fn each_senator_can_move_closure_once(
  debate: Debate,
  senator: Actor,
  voters: List<Text>,
  now: Moment,
) {
  claim (refusal(debate, senator, :move_closure(voters), now) is none)
    == (is_seated(debate, senator)
      and is_floor_open(debate)
      and every division in debate.finished_divisions {
        division.question is :motion or division.opener != senator.id
      })
}

pub proof fn the_chair_can_put_the_question_once_all_are_heard(
  debate: Debate,
  chair: Actor,
  voters: List<Text>,
  now: Moment,
) {
  claim (refusal(debate, chair, :put_question(voters), now) is none)
    == (is_presiding(debate, chair)
      and is_floor_open(debate)
      and debate.speaking_list.is_empty()
      and now >= debate.opened_at + debate.pace.limit
      and voters.size > 0)
}

// The time doesn't come into it, so a late ballot counts.
pub proof fn each_senator_on_a_divisions_roll_can_vote(
  debate: Debate,
  senator: Actor,
  number: Int,
  stance: Stance,
  voters: List<Text>,
  now: Moment,
) {
  claim (refusal(debate, senator, :vote_in_division(number, stance, voters), now) is none)
    == (is_seated(debate, senator)
      and debate.pile.last() is some(:division(division))
      and division.number == number
      and division.roll.get(senator.id) is some(none))
}

pub proof fn a_late_division_can_be_closed(
  debate: Debate,
  closer: Actor,
  number: Int,
  voters: List<Text>,
  now: Moment,
) {
  claim (refusal(debate, closer, :close_division(number, voters), now) is none)
    == ((is_seated(debate, closer) or is_presiding(debate, closer))
      and debate.pile.last() is some(:division(division))
      and division.number == number
      and is_time_up(debate, now))
}

// ## The chair

// An absent chair, or one who is a party to the top point, can't leave a debate stuck.
pub proof fn another_chair_can_take_over(debate: Debate, deputy: Actor, now: Moment) {
  claim (refusal(debate, deputy, :take_chair, now) is none)
    == (not debate.is_adjourned and deputy.role is :chair | :admin and deputy.id != debate.chair)
}

pub proof fn the_chair_can_adjourn_once_all_is_final(debate: Debate, chair: Actor, now: Moment) {
  require is_consistent(debate)
  claim (refusal(debate, chair, :adjourn(debate.speaking_list), now) is none)
    == (is_presiding(debate, chair)
      and debate.pile.is_empty()
      and (every speech in debate.speeches { now >= speech.at + debate.pace.limit })
      and every ruling in debate.rulings {
        now >= ruling.at + debate.pace.limit or has_been_appealed(debate, ruling)
      })
}

// Whatever anyone does, a senator who objects to a speech in time isn't told that it's too late.
pub proof fn no_act_cuts_off_a_timely_point(
  debate: Debate,
  actor: Actor,
  act: Act,
  now: Moment,
  senator: Actor,
  complaint: Complaint,
) {
  require any speech in debate.speeches {
    speech.speaker == complaint.speaker and now < speech.at + debate.pace.limit
  }

  claim if apply(debate, actor, act, now) returns next {
    refusal(next, senator, :raise_point(complaint), now) is not some(:adjourned)
  }
}

// ## Who must act now

// Nobody is told to speak, rule or vote who would be refused, and nobody who could is left out.
pub proof fn people_are_called_on_just_when_they_can_act(
  debate: Debate,
  roles: Map<Text, Role>,
  person: Actor,
  verdict: Verdict,
  reason: Reason,
  ballot: Ballot,
  stance: Stance,
  now: Moment,
) {
  require is_consistent(debate) and role_in(roles, person.id) == person.role

  spec awaiting = awaited(debate, id => role_in(roles, id)).0
  spec is_called_on = calls_on(debate, id => role_in(roles, id), person.id)
  claim is_called_on == awaited(debate, id => role_in(roles, id)).1.has(person.id)
    or awaiting is :new_chair
  claim if is_called_on {
    awaiting is :speech | :ruling | :new_chair | :votes | :closure_votes | :motion_votes
  }

  claim (awaiting is :speech and is_called_on) == (refusal(debate, person, :speak, now) is none)
  claim (awaiting is :ruling and is_called_on)
    == (debate.pile.last() is some(top)
      and refusal(debate, person, :rule(top.number(), verdict, reason), now) is none)
  claim (awaiting is :votes and is_called_on)
    == (debate.pile.last() is some(top)
      and refusal(debate, person, :vote(top.number(), ballot), now) is none)
  claim (awaiting is :closure_votes | :motion_votes and is_called_on)
    == (debate.pile.last() is some(top)
      and refusal(debate, person, :vote_in_division(top.number(), stance, []), now) is none)
}

// A point never waits on a chair who can't rule. Just those who could take over and rule are told.
pub proof fn a_stuck_point_calls_for_a_new_chair(
  debate: Debate,
  roles: Map<Text, Role>,
  deputy: Actor,
  verdict: Verdict,
  reason: Reason,
  now: Moment,
) {
  require role_in(roles, deputy.id) == deputy.role and not debate.is_adjourned

  spec is_stuck = awaited(debate, id => role_in(roles, id)).0 is :new_chair
  claim if debate.pile.last() is some(:point(point)) {
    ruling = Act.rule(point.number, verdict, reason)
    chair = Actor { id: debate.chair, role: role_in(roles, debate.chair) }
    is_stuck == (refusal(debate, chair, ruling, now) is not none)
      and if is_stuck {
        calls_on(debate, id => role_in(roles, id), deputy.id)
          == (apply(debate, deputy, :take_chair, now) returns next
            and refusal(next, deputy, ruling, now) is none)
      }
  }
}

pub proof fn the_top_of_the_pile_is_awaited(debate: Debate, roles: Map<Text, Role>) {
  spec awaiting = awaited(debate, id => role_in(roles, id)).0
  spec ids = awaited(debate, id => role_in(roles, id)).1
  claim (awaiting is :nobody) == debate.is_adjourned
  claim match awaiting {
    :nobody => ids.is_empty()
    :speakers => debate.pile.is_empty() and debate.speaking_list.is_empty() and ids.is_empty()
    :speech => debate.pile.is_empty() and ids.size == 1 and debate.speaking_list.first() == ids[0]
    :next_speaker =>
      debate.pile.is_empty() and not debate.speaking_list.is_empty() and ids.is_empty()
    :new_chair => debate.pile.last() is some(:point(_)) and ids.is_empty()
    :ruling => debate.pile.last() is some(:point(_)) and ids == [debate.chair]
    :votes => debate.pile.last() is some(:appeal(_))
    :closure_votes => debate.pile.last() is some(:division(it)) and it.question is :closure
    :motion_votes => debate.pile.last() is some(:division(it)) and it.question is :motion
    :adjournment => debate.pile.is_empty() and debate.is_decided() and ids.is_empty()
  }
}

// ## What an accepted act does

// Other claims say nothing about a call that panics.
pub fn no_act_crashes(debate: Debate, actor: Actor, act: Act, now: Moment) -> Debate {
  require is_consistent(debate)
  claim never panics

  apply(debate, actor, act, now)
}

// Neither an interruption nor the previous speaker eats into anyone's time.
pub proof fn each_new_wait_gets_the_whole_time_limit(
  debate: Debate,
  actor: Actor,
  act: Act,
  now: Moment,
) {
  claim if apply(debate, actor, act, now) returns next
      and (next.pile.size != debate.pile.size
        or next.finished_divisions.size != debate.finished_divisions.size
        or next.speaking_list.first() != debate.speaking_list.first()) {
    next.deadline() == now + debate.pace.limit
  }

  claim if apply(debate, actor, act, now) returns next and now >= debate.waiting_since {
    next.deadline() >= debate.deadline()
  }
}

// What's recorded is what its sender chose. safeguards.stet can't see that, only the change.
pub proof fn an_act_is_recorded_as_it_was_made(
  debate: Debate,
  actor: Actor,
  act: Act,
  now: Moment,
) {
  claim if apply(debate, actor, act, now) returns next {
    match act {
      :join_list => next.speaking_list == debate.speaking_list + [actor.id]
      :leave_list => not next.speaking_list.has(actor.id)
      :speak => next.speeches.size > debate.speeches.size
      :pass_over(speaker) => not next.speaking_list.has(speaker)
      :raise_point(complaint) => next.pile.size > debate.pile.size
        and next.pile.last() is some(:point(point))
        and point.complaint == complaint
      :rule(number, verdict, reason) => next.rulings.get(debate.rulings.size) is some(ruling)
        and ruling.point.number == number
        and ruling.verdict == verdict
        and ruling.reason == reason
      :appeal(number, reason, _) => next.pile.get(debate.pile.size) is some(:appeal(appeal))
        and appeal.ruling.point.number == number
        and appeal.reason == reason
      :vote(number, ballot) => latest_appeal(debate, next) is some(appeal)
        and appeal.ruling.point.number == number
        and appeal.roll.get(actor.id) == some(some(ballot))
      :close_vote(number) =>
        next.decided_appeals.get(debate.decided_appeals.size)?.ruling.point.number == number
      :move_closure(_) => next.pile.get(debate.pile.size) is some(:division(division))
        and division.question is :closure
      :put_question(_) => next.pile.get(debate.pile.size) is some(:division(division))
        and division.question is :motion
      :vote_in_division(number, stance, _) => latest_division(debate, next) is some(division)
        and division.number == number
        and division.roll.get(actor.id) == some(some(stance))
      :close_division(number, _) =>
        next.finished_divisions.get(debate.finished_divisions.size)?.number == number
      :take_chair => next.chair == actor.id
      :adjourn(_) => next.is_adjourned
    }
  }
}

// ## Helpers

// The appeal that has just been decided, or else the one that's on top.
spec fn latest_appeal(was: Debate, next: Debate) -> Appeal? {
  if next.decided_appeals.get(was.decided_appeals.size) is some(appeal) { return appeal }
  if next.pile.last() is some(:appeal(appeal)) { appeal } else { none }
}

// The division that has just finished, or else the one that's on top.
spec fn latest_division(was: Debate, next: Debate) -> Division? {
  if next.finished_divisions.get(was.finished_divisions.size) is some(division) { return division }
  if next.pile.last() is some(:division(division)) { division } else { none }
}

spec fn has_been_appealed(debate: Debate, ruling: Ruling) -> Bool {
  (any appeal in debate.decided_appeals { appeal.ruling == ruling })
    or any matter in debate.pile { matter is :appeal(appeal) and appeal.ruling == ruling }
}

fn role_in(roles: Map<Text, Role>, id: Str) -> Role { roles.get(id) else :observer }

spec fn is_floor_open(debate: Debate) -> Bool { debate.pile.is_empty() and not debate.is_decided() }

spec fn is_time_up(debate: Debate, now: Moment) -> Bool {
  now >= debate.waiting_since + debate.pace.limit
}

spec fn is_presiding(debate: Debate, actor: Actor) -> Bool {
  actor.role is :chair | :admin and actor.id == debate.chair and not debate.is_adjourned
}

spec fn is_seated(debate: Debate, actor: Actor) -> Bool {
  actor.role is :senator and not debate.is_adjourned
}
