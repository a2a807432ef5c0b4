// Who may see what, and who may open a debate. Queries and mutations get their rows from here.
import calls
import server/backend { User }
import server/private_rows
import ./debate { Debate }
import ./roles
import ./state { State }

pub fn may_open_debates(user: User) -> Bool { roles.with_rank(user.role).may_preside() }

pub fn check_may_open_debates(user: User) {
  if not may_open_debates(user) { fail calls.forbidden("Only a chair can open a debate.") }
}

// The senate meets in the open, so everyone who is signed in may read these. The newest is first.
pub fn open_debates(db: State, _user: User) -> List<(Text, Debate)> {
  db.debates.all().reversed().to_list()
}

pub fn debate(db: State, id: Str) -> Debate {
  db.debates.get(id) else fail calls.not_found("There's no such debate.")
}

pub fn words(db: State, _user: User, id: Str, speaker: Str) -> Text? {
  stored = try db.words.get((id, speaker))
  try stored.read(private_rows.read_as(stored.owner))
}
