// The senate's debates: opening one, and listing them.
import fields
import server/backend { Now, Tx, User }
import ../share/terms { Background, Motion, Pace }
import ./access
import ./account { name_of }
import ./consistency { is_consistent }
import ./debate { Debate }
import ./minutes
import ./state { State }
import ./striking { should_be_struck }
import ./turn { Turn }

pub data Summary {
  id: Text,
  motion: Text,
  chair: Text,
  opened_at: Moment,
  speeches: Int,
  struck: Int,
}

pub Summary is fields.Fields

fn Summary.new(db: State, id: Str, debate: Debate) -> Summary {
  claim if is_consistent(debate) {
    result.struck == debate.speeches.count(speech => should_be_struck(debate, speech.speaker))
  }

  Summary {
    id,
    motion: debate.motion,
    chair: name_of(db, debate.chair),
    opened_at: debate.opened_at,
    speeches: debate.speeches.size,
    struck: debate.speeches.count(speech => debate.is_struck(speech.speaker)),
  }
}

pub data OpenDebate { summary: Summary, turn: Turn, waiting: Int }
pub data Agenda { debates: List<OpenDebate>, may_open: Bool }

export query current(user: User, db: State, now: Now) -> Agenda {
  debates = access.debates(db, user, is_open: true).map(((id, debate)) => OpenDebate {
    summary: Summary(db, id, debate),
    turn: turn.current(db, user, debate, now),
    waiting: debate.speaking_list.size,
  })

  Agenda { debates, may_open: access.may_open_debates(user) }
}

export query adjourned(user: User, db: State) -> List<Summary> {
  access.debates(db, user, is_open: false).map(((id, debate)) => Summary(db, id, debate))
}

// Returns the new debate's id.
export mutation open(
  user: User,
  edit db: State,
  edit tx: Tx,
  motion: Motion,
  background: Background,
  pace: Pace,
) -> Text {
  access.check_may_open_debates(user)
  id = tx.new_id()
  debate = Debate(motion, background, pace, tx.user_id, tx.now)
  db.debates.insert(id, debate)
  minutes.note_opening(edit db, id, debate)
  id
}
