// Decides whether an act is in order: who may do it, and when. The mutations and the page's buttons
// both go by this.
import ./acts { Act, Actor }
import ./debate { Debate }
import ./matters { Complaint }

pub table Refusal      | message: Str {
  not_a_senator        | "Only a senator can do that."
  not_the_chair        | "Only this debate's chair can do that."
  already_listed       | "You're already on the speaking list."
  already_spoke        | "You've already made your speech in this debate."
  not_listed           | "You aren't on the speaking list."
  not_your_turn        | "You don't have the floor, so your speech wasn't delivered."
  floor_has_moved      | "That senator no longer has the floor."
  time_is_not_up       | "The time isn't up yet."
  suspended            | "The debate is suspended. Try again once the pending business is settled."
  no_such_speech       | "There's no such speech in this debate."
  already_decided      | "The chamber has already decided that ground for this speech."
  already_struck       | "That speech has already been struck."
  under_challenge      | "A challenge to that speech is already pending."
  already_challenged   | "You've already raised a point of order about that speech."
  not_on_top           | "That matter is no longer on top of the pile. It has been settled or interrupted."
  own_case             | "You can't rule on your own speech or point. Another chair has to take over."
  no_such_ruling       | "The chair hasn't ruled on that point."
  already_appealed     | "That ruling has already been appealed."
  too_late_to_appeal   | "The time to appeal that ruling has passed."
  // Two pairs of twins, since an appeal and a division each have their own wording.
  not_on_appeal_roll   | "Only those who were senators when the appeal was made can vote on it."
  not_on_division_roll | "Only those who were senators when this vote opened can take part in it."
  voted_on_appeal      | "You've already voted on this appeal."
  voted_in_division    | "You've already cast your ballot in this vote."
  already_moved        | "You've already moved to close this debate."
  senators_waiting     | "The question can't be put while anyone is on the speaking list."
  just_opened          | "The question can't be put until the debate has been open for one time limit."
  no_voters            | "The question can't be put, as there's no senator to vote."
  motion_is_decided    | "The motion has been decided, so the floor is closed."
  not_a_chair          | "Only someone with the role of chair can preside."
  already_presiding    | "You're already in the chair."
  open_to_appeal       | "The debate can't be adjourned while a ruling may still be appealed."
  list_has_changed     | "The speaking list has just changed. Look at it before you adjourn."
  recent_speech        | "The debate can't be adjourned until one time limit after its latest speech."
  adjourned            | "This debate has been adjourned."
}

// Returns why the act is out of order, or none if it's in order.
pub fn refusal(debate: Debate, actor: Actor, act: Act, now: Moment) -> Refusal? {
  if debate.is_adjourned { return :adjourned }
  if role_refusal(debate, actor, act) is some(reason) { return reason }
  if act.is_on_floor() and act is not :adjourn(_) and debate.is_decided() {
    return :motion_is_decided
  }

  if act.is_on_floor() and debate.is_suspended() { return :suspended }

  match act {
    :join_list => joining_refusal(debate, actor.id)
    :leave_list => unless(debate.speaking_list.has(actor.id), :not_listed)
    :speak => speaking_refusal(debate, actor.id)
    :pass_over(speaker) => passing_refusal(debate, speaker, now)
    :raise_point(complaint) => challenge_refusal(debate, actor.id, complaint)
    :rule(number, _, _) => ruling_refusal(debate, actor.id, number)
    :appeal(number, _, _) => appeal_refusal(debate, number, now)
    :vote(number, _) => appeal_ballot_refusal(debate, actor.id, number)
    :close_vote(number) => closing_refusal(debate, debate.top_appeal(number) is not none, now)
    :move_closure(_) => unless(not debate.has_moved_closure(actor.id), :already_moved)
    :put_question(voters) => question_refusal(debate, voters, now)
    :vote_in_division(number, _, _) => division_ballot_refusal(debate, actor.id, number)
    :close_division(number, _) =>
      closing_refusal(debate, debate.top_division(number) is not none, now)
    :take_chair => unless(actor.id != debate.chair, :already_presiding)
    :adjourn(unheard) => adjournment_refusal(debate, unheard, now)
  }
}

fn role_refusal(debate: Debate, actor: Actor, act: Act) -> Refusal? {
  is_senator = actor.role is :senator
  is_chair = actor.role.may_preside() and actor.id == debate.chair
  match act {
    :join_list
      | :speak
      | :raise_point(_)
      | :appeal(_, _, _)
      | :vote(_, _)
      | :move_closure(_)
      | :vote_in_division(_, _, _) => unless(is_senator, :not_a_senator)
    :pass_over(_) | :rule(_, _, _) | :put_question(_) | :adjourn(_) =>
      unless(is_chair, :not_the_chair)
    :take_chair => unless(actor.role.may_preside(), :not_a_chair)
    // If only the chair could close a vote, they could sit on one that they were losing.
    :close_vote(_) | :close_division(_, _) => unless(is_senator or is_chair, :not_a_senator)
    :leave_list => none  // Someone who has lost their seat can still make way.
  }
}

fn joining_refusal(debate: Debate, senator: Str) -> Refusal? {
  if debate.has_spoken(senator) { return :already_spoke }
  unless(not debate.speaking_list.has(senator), :already_listed)
}

fn speaking_refusal(debate: Debate, senator: Str) -> Refusal? {
  if debate.has_spoken(senator) { return :already_spoke }
  unless(debate.has_floor(senator), :not_your_turn)
}

fn passing_refusal(debate: Debate, speaker: Str, now: Moment) -> Refusal? {
  if not debate.has_floor(speaker) { return :floor_has_moved }
  unless(now >= debate.deadline(), :time_is_not_up)
}

fn challenge_refusal(debate: Debate, senator: Str, complaint: Complaint) -> Refusal? {
  Complaint { speaker, ground, .. } = complaint
  if not debate.has_spoken(speaker) { return :no_such_speech }
  if debate.has_rejected(speaker, ground) { return :already_decided }
  if debate.is_challenged(speaker) { return :under_challenge }
  if debate.is_struck(speaker) { return :already_struck }
  unless(
    debate.rulings_on(speaker).all(ruling => ruling.point.raiser != senator),
    :already_challenged,
  )
}

fn ruling_refusal(debate: Debate, chair: Str, number: Int) -> Refusal? {
  point = debate.top_point(number) else return :not_on_top

  // A senator can be made a chair partway through a debate.
  unless(not point.has_party(chair), :own_case)
}

fn appeal_refusal(debate: Debate, number: Int, now: Moment) -> Refusal? {
  ruling = debate.ruling(number) else return :no_such_ruling
  if debate.was_appealed(number) { return :already_appealed }
  unless(now < debate.appeal_deadline(ruling), :too_late_to_appeal)
}

fn question_refusal(debate: Debate, voters: [Text], now: Moment) -> Refusal? {
  if not debate.speaking_list.is_empty() { return :senators_waiting }
  if debate.opening_wait_end(now) is not none { return :just_opened }
  unless(not voters.is_empty(), :no_voters)
}

fn appeal_ballot_refusal(debate: Debate, senator: Str, number: Int) -> Refusal? {
  appeal = debate.top_appeal(number) else return :not_on_top
  ballot = appeal.roll.get(senator) else return :not_on_appeal_roll
  unless(ballot is none, :voted_on_appeal)
}

fn division_ballot_refusal(debate: Debate, senator: Str, number: Int) -> Refusal? {
  division = debate.top_division(number) else return :not_on_top
  stance = division.roll.get(senator) else return :not_on_division_roll
  unless(stance is none, :voted_in_division)
}

fn closing_refusal(debate: Debate, is_on_top: Bool, now: Moment) -> Refusal? {
  if not is_on_top { return :not_on_top }
  unless(now >= debate.deadline(), :time_is_not_up)
}

fn adjournment_refusal(debate: Debate, unheard: [Text], now: Moment) -> Refusal? {
  if debate.rulings.any(ruling => debate.is_open_to_appeal(ruling, now)) { return :open_to_appeal }
  if unheard != debate.speaking_list { return :list_has_changed }
  unless(debate.speech_wait_end(now) is none, :recent_speech)
}

fn unless(is_allowed: Bool, reason: Refusal) -> Refusal? {
  if is_allowed { none } else { reason }
}
