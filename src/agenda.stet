// The senate's debates: opening one, and listing them.
import server/backend { After, Now, Request, Tx, User }
import server/members { Members }
import ../share/tally { Tally }
import ../share/terms { Background, Motion, Pace }
import ./access
import ./consistency { is_consistent }
import ./debate { Debate }
import ./minutes
import ./names { Names, names_in }
import ./pacing
import ./state { database, State }
import ./striking { should_be_struck }
import ./turn { Turn }

pub data Summary {
  id: Text,
  motion: Text,
  chair: Text,
  opened_at: Moment,
  speeches: Int,
  struck: Int,
  decision: Tally?,
}

pub fn Summary.new(names: Names, id: Str, debate: Debate) -> Summary {
  claim result.decision == debate.decision()
  claim if is_consistent(debate) {
    result.struck == debate.speeches.count(speech => should_be_struck(debate, speech.speaker))
  }

  Summary {
    id,
    motion: debate.motion,
    chair: names.of(debate.chair),
    opened_at: debate.opened_at,
    speeches: debate.speeches.size,
    struck: debate.speeches.count(speech => debate.is_struck(speech.speaker)),
    decision: debate.decision(),
  }
}

pub data OpenDebate { summary: Summary, turn: Turn, waiting: Int }

pub fn OpenDebate.new(
  names: Names,
  accounts: Members,
  user: User,
  id: Str,
  debate: Debate,
  now: Moment,
) -> OpenDebate {
  OpenDebate {
    summary: Summary(names, id, debate),
    turn: turn.current(names, accounts, user, debate, now),
    waiting: debate.speaking_list.size,
  }
}

pub data Agenda { debates: List<OpenDebate>, may_open: Bool }

// A query that takes `db` can't read the accounts, so this one fetches both.
export query current(request: Request, user: User, now: Now) -> Agenda {
  claim never uses access.words  // privacy.stet's proof only covers `build`.

  accounts = database.members()
  database.read(request, db => build(user, db, accounts, now))
}

pub fn build(user: User, db: State, accounts: Members, now: Moment) -> Agenda {
  debates = access.debates(db, user, is_open: true)
    .map(((id, debate)) => OpenDebate(names_in(db, id, debate), accounts, user, id, debate, now))

  Agenda { debates, may_open: access.may_open_debates(user) }
}

export query adjourned(user: User, db: State) -> List<Summary> {
  access.debates(db, user, is_open: false)
    .map(((id, debate)) => Summary(names_in(db, id, debate), id, debate))
}

// Returns the new debate's id.
export mutation open(
  user: User,
  motion: Motion,
  background: Background,
  pace: Pace,
) -> After<Opening, Text> {
  pacing.spend_allowance(user)
  After(Opening { motion, background, pace })
}

data Opening { motion: Motion, background: Background, pace: Pace }

Opening is backend.Change {
  fn save(self, user: User, edit db: State, edit tx: Tx) -> Text {
    access.check_may_open_debates(user)
    id = tx.new_id()
    debate = Debate(@motion, @background, @pace, tx.user_id, tx.now)
    db.debates.insert(id, debate)
    minutes.note_opening(edit db, id, debate)
    id
  }
}
