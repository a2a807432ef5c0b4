// Who must act now in a debate, as it's shown to one user.
import server/backend { User }
import ./account { name_of }
import ./debate { Debate }
import ./state { State }

pub type Awaiting = speakers | speech | ruling | votes | nobody

pub data Turn {
  awaiting: Awaiting,
  names: List<Text>,
  is_yours: Bool,
  deadline: Moment,
  is_time_up: Bool,
}

pub fn current(db: State, user: User, debate: Debate, now: Moment) -> Turn {
  (awaiting, ids) = awaited(debate)
  Turn {
    awaiting,
    names: ids.map(id => name_of(db, id)),
    is_yours: ids.has(user.id),
    deadline: debate.deadline(),
    is_time_up: now >= debate.deadline(),
  }
}

// What the chamber is waiting for, and the ids of those who owe it.
pub fn awaited(debate: Debate) -> (Awaiting, List<Text>) {
  if debate.is_adjourned { return (:nobody, []) }
  match debate.pile.last() {
    some(:point(_)) => (:ruling, [debate.chair])
    some(:appeal(appeal)) => (:votes, appeal.roll.filter((_, ballot) => ballot is none).keys())
    none => if debate.speaking_list.first() is some(speaker) {
      (:speech, [speaker])
    } else {
      (:speakers, [])
    }
  }
}
