// What each act does to a debate.
import ./acts { Act, Actor }
import ./debate { Debate, Speech }
import ./in_order

// Returns the debate as it is after the act, or fails with the reason that it's out of order.
pub fn apply(debate: Debate, actor: Actor, act: Act, now: Moment) -> Debate {
  if in_order.refusal(debate, actor, act, now) is some(refusal) { fail refusal }

  var next = copy debate
  match act {
    :join_list => next.speaking_list.push(actor.id)
    :leave_list => take_off_list(edit next, actor.id)
    :speak => {
      next.speeches.push(Speech { speaker: actor.id, at: now })
      take_off_list(edit next, actor.id)
    }
    :pass_over(speaker) => take_off_list(edit next, speaker)
  }

  if has_moved_on(debate, next) { next.waiting_since = now }
  next
}

// Whether the chamber is now waiting for something else, which gets the whole time limit.
fn has_moved_on(was: Debate, next: Debate) -> Bool {
  was.speaking_list.first() != next.speaking_list.first()
}

fn take_off_list(edit debate: Debate, senator: Str) {
  debate.speaking_list.retain(listed => listed != senator)
}
