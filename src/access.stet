// Who may see what, and who may open a debate. Queries and mutations get their rows from here.
import calls
import server/backend { User }
import server/members { Members }
import server/private_rows
import ./acts { Act, Actor }
import ./debate { Debate }
import ./in_order
import ./roles { Role }
import ./safeguards { is_sitting }
import ./state { State }

// The role that someone can act in now. If they can't sign in, they can do no more than an
// observer.
pub fn role_of(accounts: Members, id: Str) -> Role {
  account = accounts.get(id) else return :observer
  if account.disabled { :observer } else { roles.with_rank(account.role) }
}

// Someone who can't sign in isn't counted, or every vote would wait for them.
pub fn sitting_senators(accounts: Members) -> List<Text> {
  spec listed = accounts.list().items
  claim every account in listed {
    if is_sitting(account) { result.has(account.id) }
  }

  claim every voter in result {
    any account in listed { account.id == voter and is_sitting(account) }
  }

  accounts.list().items
    .filter(
      member => roles.with_rank(member.role) is :senator
        and not member.disabled
        and not member.invited
    )
    .map(member => member.id)
}

pub fn may_open_debates(user: User) -> Bool { roles.with_rank(user.role).may_preside() }

pub fn check_may_open_debates(user: User) {
  if not may_open_debates(user) { fail calls.forbidden("Only a chair can open a debate.") }
}

// The senate meets in the open, so everyone who is signed in may read these. The newest is first.
pub fn debates(db: State, _user: User, is_open: Bool) -> List<(Text, Debate)> {
  db.debates.all_with_key(it => it.is_open, is_open).reversed().to_list()
}

pub fn debate(db: State, id: Str) -> Debate {
  db.debates.get(id) else fail calls.not_found("There's no such debate.")
}

// A struck speech is kept from observers, and so are the reasons given about it, which may quote
// it. Senators can still read both, so as to judge an appeal.
pub fn may_read(user: User, debate: Debate, speaker: Str) -> Bool {
  roles.with_rank(user.role) is not :observer or not debate.is_struck(speaker)
}

pub fn words(db: State, user: User, id: Str, speaker: Str) -> Text? {
  claim if user.role == Role.observer.rank()
      and db.debates.row(id) is some(saved)
      and saved.is_struck(speaker) {
    result is none
  }

  // Everyone else gets the words that were saved, so nothing is hidden that shouldn't be.
  claim if db.debates.row(id) is some(saved)
      and (roles.with_rank(user.role) is not :observer or not saved.is_struck(speaker))
      and db.words.row((id, speaker)) is some(said) {
    result is some(text)
      and said.read(private_rows.read_as(said.owner)) is some(original)
      and text == original
  }

  if db.debates.read(id, debate => may_read(user, debate, speaker)) != true { return none }
  stored = try db.words.get((id, speaker))
  try stored.read(private_rows.read_as(stored.owner))
}

// The page offers just the acts that this allows, which are those that the server would accept.
pub fn may(user: User, debate: Debate, act: Act, now: Moment) -> Bool {
  in_order.refusal(debate, Actor(user.id, user.role), act, now) is none
}

// A senator can prepare their speech while they wait.
pub fn may_draft(user: User, debate: Debate) -> Bool {
  roles.with_rank(user.role) is :senator
    and not debate.has_spoken(user.id)
    and not debate.is_decided()
    and not debate.is_adjourned
}

pub fn is_presiding(user: User, debate: Debate) -> Bool {
  roles.with_rank(user.role).may_preside() and debate.chair == user.id and not debate.is_adjourned
}
