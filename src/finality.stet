// Proves that an adjourned debate reads the same whatever becomes of people's names. Nothing calls
// this code.
import server/backend { Now, User }
import server/members { Members }
import server/store
import ./access
import ./agenda { Summary }
import ./minutes { MinutesPage }
import ./naming { names_in }
import ./overview { Overview }
import ./privacy { outcome }
import ./record { ShownSpeech }
import ./state { State, UserName }

// `names` stands for any number of corrections, and of people who have come or gone.
pub fn names_change_no_adjourned_debate(
  edit db: State,
  accounts: Members,
  user: User,
  now: Now,
  id: Text,
  page: Text?,
  take names: store.Table<Text, UserName>,
) -> ProofOnly<Bool> fails nothing {
  claim result

  debate = db.debates.get(id) else return proof_only(true)
  if not debate.is_adjourned { return proof_only(true) }

  before = outcome(() => readings(db, accounts, user, now, id, page))
  db.names = names
  after = outcome(() => readings(db, accounts, user, now, id, page))
  proof_only(identical(before, after))
}

// All that the queries send about one debate.
fn readings(
  db: State,
  accounts: Members,
  user: User,
  now: Now,
  id: Text,
  page: Text?,
) -> (Summary, Overview, List<ShownSpeech>, MinutesPage) {
  debate = access.debate(db, id)
  (
    Summary(names_in(db, id, debate), id, debate),
    overview.build(user, db, accounts, now, id),
    record.speeches(user, db, id),
    minutes.of_debate(user, db, id, page),
  )
}
