// Proves that an adjourned debate reads the same whatever becomes of people's names. Nothing calls
// this code.
import server/backend { Now, User }
import server/members { Members }
import server/store
import ./access
import ./agenda { Summary }
import ./debate { Debate }
import ./matters { Appeal, Division }
import ./minutes { MinutesPage }
import ./names { Names, names_in, UserName }
import ./overview { Overview }
import ./privacy { outcome }
import ./record { ShownSpeech }
import ./shown { ShownAppeal, ShownDivision, ShownRuling }
import ./state { State }

// `names` stands for any number of corrections, and of people who have come or gone.
pub fn names_change_no_adjourned_debate(
  edit db: State,
  accounts: Members,
  user: User,
  now: Now,
  id: Text,
  page: Text?,
  take names: store.Table<Text, UserName>,
) -> ProofOnly<Bool> fails nothing {
  claim result

  debate = db.debates.get(id) else return proof_only(true)
  if not debate.is_adjourned { return proof_only(true) }

  before = outcome(() => readings(db, accounts, user, now, id, page))
  db.names = names
  after = outcome(() => readings(db, accounts, user, now, id, page))
  proof_only(identical(before, after))
}

// `Debate.people` leaves out nobody who is named once the pile is empty, so saving their names is
// enough.
pub proof fn nobody_is_left_out(debate: Debate, names: Names, saved: Names) {
  require every person in debate.people() { saved.of(person) == names.of(person) }

  claim saved.of(debate.chair) == names.of(debate.chair)
  claim every senator in debate.speaking_list { saved.of(senator) == names.of(senator) }
  claim every speech in debate.speeches { saved.of(speech.speaker) == names.of(speech.speaker) }

  claim every may_read: Bool {
    (every ruling in debate.rulings {
      identical(ShownRuling(saved, ruling, may_read), ShownRuling(names, ruling, may_read))
    })
      and every appeal in debate.decided_appeals {
        identical(ShownAppeal(saved, appeal, may_read), ShownAppeal(names, appeal, may_read))
      }
  }

  claim every division in debate.finished_divisions {
    identical(ShownDivision(saved, division), ShownDivision(names, division))
  }

  prove every appeal in debate.decided_appeals {
    every person in appeal.people() { debate.people().has(person) }
  }

  prove every division in debate.finished_divisions {
    every person in division.people() { debate.people().has(person) }
  }

  prove every appeal in debate.decided_appeals {
    every may_read: Bool {
      identical(ShownAppeal(saved, appeal, may_read), ShownAppeal(names, appeal, may_read))
    }
  } by {
    same_appeal(appeal, names, saved)
  }

  prove every division in debate.finished_divisions {
    identical(ShownDivision(saved, division), ShownDivision(names, division))
  } by {
    same_division(division, names, saved)
  }
}

proof fn same_appeal(appeal: Appeal, names: Names, saved: Names) {
  require every person in appeal.people() { saved.of(person) == names.of(person) }
  claim every may_read: Bool {
    identical(ShownAppeal(saved, appeal, may_read), ShownAppeal(names, appeal, may_read))
  }
}

proof fn same_division(division: Division, names: Names, saved: Names) {
  require every person in division.people() { saved.of(person) == names.of(person) }
  claim identical(ShownDivision(saved, division), ShownDivision(names, division))
}

// All that the queries send about one debate.
fn readings(
  db: State,
  accounts: Members,
  user: User,
  now: Now,
  id: Text,
  page: Text?,
) -> (Summary, Overview, List<ShownSpeech>, MinutesPage) {
  debate = access.debate(db, id)
  (
    Summary(names_in(db, id, debate), id, debate),
    overview.build(user, db, accounts, now, id),
    record.speeches(user, db, id),
    minutes.of_debate(user, db, id, page),
  )
}
