// Who must act now in a debate, as it's shown to one user. A debate remembers people who have since
// changed roles or been disabled, so `role_of` says what each can do today.
import server/backend { User }
import server/members { Members }
import ../share/terms { Question }
import ./access
import ./debate { Debate }
import ./matters { Point }
import ./names { Names }
import ./roles { Role }

pub type Awaiting =
  | speakers
  | speech
  | next_speaker  // The head of the list can't speak, and has to leave it or be passed over.
  | ruling
  | new_chair  // The chair can't rule on the top point, and another has to take over.
  | votes      // on an appeal
  | closure_votes
  | motion_votes
  | adjournment  // The motion is decided, and nobody has to do anything.
  | nobody

pub data Turn {
  awaiting: Awaiting,
  names: List<Text>,
  is_yours: Bool,
  deadline: Moment,
  is_time_up: Bool,
}

pub fn current(names: Names, accounts: Members, user: User, debate: Debate, now: Moment) -> Turn {
  (awaiting, ids) = awaited(debate, id => access.role_of(accounts, id))
  Turn {
    awaiting,
    names: ids.map(id => names.of(id)),
    is_yours: calls_on(debate, id => access.role_of(accounts, id), user.id),
    deadline: debate.deadline(),
    is_time_up: now >= debate.deadline(),
  }
}

// What the chamber is waiting for, and the ids of those who owe it. No one chair owes a takeover.
pub fn awaited(debate: Debate, role_of: fn(Str) -> Role) -> (Awaiting, List<Text>) {
  if debate.is_adjourned { return (:nobody, []) }
  match debate.pile.last() {
    some(:point(point)) if could_rule(debate.chair, role_of(debate.chair), point) =>
      (:ruling, [debate.chair])
    some(:point(_)) => (:new_chair, [])
    some(:appeal(appeal)) => (:votes, yet_to_vote(appeal.roll, role_of))
    some(:division(division)) => (votes_on(division.question), yet_to_vote(division.roll, role_of))
    none => {
      if debate.is_decided() { return (:adjournment, []) }
      speaker = debate.speaking_list.first() else return (:speakers, [])
      if role_of(speaker) is :senator { (:speech, [speaker]) } else { (:next_speaker, []) }
    }
  }
}

// Whether it's this person's turn.
pub fn calls_on(debate: Debate, role_of: fn(Str) -> Role, person: Str) -> Bool {
  (awaiting, ids) = awaited(debate, role_of)
  if awaiting is :new_chair and debate.pile.last() is some(:point(point)) {
    return could_rule(person, role_of(person), point)
  }

  ids.has(person)
}

table votes_on(question: Question) -> Awaiting {
  :closure => :closure_votes
  :motion  => :motion_votes
}

fn yet_to_vote<T: Copy>(roll: Map<Text, T?>, role_of: fn(Str) -> Role) -> List<Text> {
  roll.filter((_, ballot) => ballot is none).keys().filter(voter => role_of(voter) is :senator)
}

fn could_rule(person: Str, role: Role, point: Point) -> Bool {
  role.may_preside() and not point.has_party(person)
}
