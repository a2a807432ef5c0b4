// Proves that an observer learns nothing of what a struck speech said, or of the reasons that were
// given about it. Nothing calls this code.
import server/backend { Now, User }
import server/members { Members }
import server/private_rows { Private }
import ../share/terms { SpeechText }
import ./acts { Act, Actor }
import ./agenda { Agenda, OpenDebate, Summary }
import ./debate { Debate }
import ./in_order { refusal }
import ./minutes { MinutesPage }
import ./names { Names }
import ./overview { Overview }
import ./record { ShownSpeech }
import ./rewording {
  has_names, is_secret, keeps_standings, Rewording, same_overview, same_speeches, same_turn,
}
import ./roles { Role }
import ./state { State }

// Every query about debates, with its arguments. Add a case for each new one.
pub type Query =
  | open_debates
  | adjourned_debates
  | overview(id: Text)
  | speeches(id: Text)
  | minutes(id: Text, after: Text?)

// Changing a struck speech's words makes no difference to any reply that an observer gets, or to
// any refusal.
pub fn struck_words_change_no_reply(
  edit db: State,
  accounts: Members,
  user: User,
  now: Now,
  query: Query,
  id: Text,
  speaker: Text,
  other_words: SpeechText,
) -> ProofOnly<Bool> fails nothing {
  claim result

  debate = db.debates.get(id) else return proof_only(true)
  if user.role != Role.observer.rank() or not debate.is_struck(speaker) { return proof_only(true) }

  before = outcome(() => reply_to(db, accounts, user, now, query))
  db.words.put((id, speaker), Private(speaker, other_words))
  after = outcome(() => reply_to(db, accounts, user, now, query))
  proof_only(identical(before, after))
}

// Nor does changing the reasons that were given about it. A proof can't follow the agenda's walk
// over a table that has changed, so the next one covers what the agenda says of each debate.
pub fn struck_reasons_change_no_reply(
  edit db: State,
  accounts: Members,
  user: User,
  now: Now,
  query: Query,
  id: Text,
  rewording: Rewording,
) -> ProofOnly<Bool> fails nothing {
  claim result

  debate = db.debates.get(id) else return proof_only(true)
  if not is_secret(user, debate, rewording) or query is :open_debates | :adjourned_debates {
    return proof_only(true)
  }

  before = outcome(() => reply_to(db, accounts, user, now, query))
  spec earlier = db
  db.debates.put(id, rewording.debate(debate))
  proof {
    if has_names(earlier, id, debate) {
      same_overview(earlier, db, accounts, user, now, id, debate, rewording)
      same_speeches(earlier, db, user, id, debate, rewording)
    }
  }

  after = outcome(() => reply_to(db, accounts, user, now, query))
  prove if query is :minutes(_, _) { identical(before, after) }
  prove if query == :overview(id) { identical(before, after) }
  prove if query == :speeches(id) { identical(before, after) }
  prove if query is :overview(asked) and asked != id { identical(before, after) }
  prove if query is :speeches(asked) and asked != id { identical(before, after) }
  proof_only(identical(before, after))
}

// An adjourned debate's entry is just the summary in this one.
pub proof fn reasons_change_no_entry_on_the_agenda(
  names: Names,
  accounts: Members,
  user: User,
  now: Moment,
  id: Text,
  debate: Debate,
  rewording: Rewording,
) {
  claim identical(
    OpenDebate(names, accounts, user, id, rewording.debate(debate), now),
    OpenDebate(names, accounts, user, id, debate, now),
  )

  keeps_standings(debate, rewording)
  same_turn(names, accounts, user, now, debate, rewording)
}

// An observer can call the mutations too, and reads why they're refused.
pub proof fn reasons_change_no_refusal(
  debate: Debate,
  rewording: Rewording,
  id: Text,
  act: Act,
  now: Moment,
) {
  spec observer = Actor { id, role: :observer }
  claim refusal(rewording.debate(debate), observer, act, now) == refusal(debate, observer, act, now)
}

type Reply =
  | open_debates(Agenda)
  | adjourned_debates(List<Summary>)
  | overview(Overview)
  | speeches(List<ShownSpeech>)
  | minutes(MinutesPage)

fn reply_to(db: State, accounts: Members, user: User, now: Now, query: Query) -> Reply {
  match query {
    :open_debates => :open_debates(agenda.build(user, db, accounts, now))
    :adjourned_debates => :adjourned_debates(agenda.adjourned(user, db))
    :overview(id) => :overview(overview.build(user, db, accounts, now, id))
    :speeches(id) => :speeches(record.speeches(user, db, id))
    :minutes(id, after) => :minutes(minutes.of_debate(user, db, id, after))
  }
}

pub type Outcome<T, E> = replied(T) | refused(E)

pub fn outcome<T, E>(reply: fn() -> T fails E) -> Outcome<T, E> {
  :replied(reply() catch refusal { return :refused(refusal) })
}
