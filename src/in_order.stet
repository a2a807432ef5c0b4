// Decides whether an act is in order: who may do it, and when. The mutations and the page's buttons
// both go by this.
import ./acts { Act, Actor }
import ./debate { Debate }

pub table Refusal | message: Str {
  not_a_senator   | "Only a senator can do that."
  not_the_chair   | "Only this debate's chair can do that."
  already_listed  | "You're already on the speaking list."
  already_spoke   | "You've already made your speech in this debate."
  not_listed      | "You aren't on the speaking list."
  not_your_turn   | "You don't have the floor, so your speech wasn't delivered."
  floor_has_moved | "That senator no longer has the floor."
  time_is_not_up  | "The time isn't up yet."
}

// Returns why the act is out of order, or none if it's in order.
pub fn refusal(debate: Debate, actor: Actor, act: Act, now: Moment) -> Refusal? {
  if role_refusal(debate, actor, act) is some(reason) { return reason }

  match act {
    :join_list => joining_refusal(debate, actor.id)
    :leave_list => unless(debate.speaking_list.has(actor.id), :not_listed)
    :speak => speaking_refusal(debate, actor.id)
    :pass_over(speaker) => passing_refusal(debate, speaker, now)
  }
}

fn role_refusal(debate: Debate, actor: Actor, act: Act) -> Refusal? {
  match act {
    :join_list | :speak => unless(actor.role is :senator, :not_a_senator)
    :pass_over(_) => unless(actor.role.may_preside() and actor.id == debate.chair, :not_the_chair)
    :leave_list => none  // Someone who has lost their seat can still make way.
  }
}

fn joining_refusal(debate: Debate, senator: Str) -> Refusal? {
  if debate.has_spoken(senator) { return :already_spoke }
  unless(not debate.speaking_list.has(senator), :already_listed)
}

fn speaking_refusal(debate: Debate, senator: Str) -> Refusal? {
  if debate.has_spoken(senator) { return :already_spoke }
  unless(debate.has_floor(senator), :not_your_turn)
}

fn passing_refusal(debate: Debate, speaker: Str, now: Moment) -> Refusal? {
  if not debate.has_floor(speaker) { return :floor_has_moved }
  unless(now >= debate.deadline(), :time_is_not_up)
}

fn unless(is_allowed: Bool, reason: Refusal) -> Refusal? {
  if is_allowed { none } else { reason }
}
