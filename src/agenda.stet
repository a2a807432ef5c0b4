// The senate's debates: opening one, and listing them.
import server/backend { Tx, User }
import ../share/terms { Background, Motion, Pace }
import ./access
import ./account { name_of }
import ./debate { Debate }
import ./state { State }

pub data OpenDebate { key id: Text, motion: Text, chair: Text, opened_at: Moment }
pub data Agenda { debates: List<OpenDebate>, may_open: Bool }

export query current(user: User, db: State) -> Agenda {
  debates = access.open_debates(db, user).map(((id, debate)) => OpenDebate {
    id,
    motion: debate.motion,
    chair: name_of(db, debate.chair),
    opened_at: debate.opened_at,
  })

  Agenda { debates, may_open: access.may_open_debates(user) }
}

// Returns the new debate's id.
export mutation open(
  user: User,
  edit db: State,
  edit tx: Tx,
  motion: Motion,
  background: Background,
  pace: Pace,
) -> Text {
  access.check_may_open_debates(user)
  id = tx.new_id()
  db.debates.insert(id, Debate(motion, background, pace, tx.user_id, tx.now))
  id
}
