// What must be true of every change to a debate. `State.rules` holds each mutation to these. They
// don't use procedure.stet or in_order.stet, so that a mistake there isn't repeated here.
import ./acts { Actor }
import ./debate { Debate }

pub data Change { was: Debate, next: Debate, actor: Actor, now: Moment }

// ## The floor

pub fn is_spoken_in_turn(change: Change) -> Bool {
  Change { was, next, actor, .. } = change
  at_most_adds(was.speeches, next.speeches, speech => {
    speech.speaker == actor.id
      and actor.role is :senator
      and was.speaking_list.first() == actor.id
      and was.speeches.all(earlier => earlier.speaker != actor.id)
  })
}

pub fn keeps_list_fair(change: Change) -> Bool {
  (list, next_list, actor) = (change.was.speaking_list, change.next.speaking_list, change.actor)
  joins = at_most_adds(list, next_list, joiner => {
    joiner == actor.id and actor.role is :senator and not list.has(joiner)
  })

  leaves = next_list == list.filter(listed => listed != actor.id)
  passes_over = list.first() is some(speaker)
    and next_list == list.filter(listed => listed != speaker)
    and change.is_by_chair()
    and change.is_after_deadline()

  joins or leaves or passes_over
}

// ## Helpers

fn Change.is_by_chair(self) -> Bool { @actor.id == @was.chair and @actor.role is :chair | :admin }

fn Change.is_after_deadline(self) -> Bool { @now >= @was.waiting_since + @was.pace.limit }

// Whether the list is as it was, or has just gained an item at its end that `is_allowed` accepts.
fn at_most_adds<T: Equal>(was: [T], next: [T], is_allowed: fn(T) -> Bool) -> Bool {
  next == was
    or (next.size == was.size + 1 and next[..was.size] == was and is_allowed(next[was.size]))
}
