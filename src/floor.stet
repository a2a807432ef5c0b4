// What people do in a debate. Each mutation is one act, and procedure.stet decides what comes of
// it.
import calls
import server/backend { After, Tx, User }
import server/private_rows { Private }
import ../share/terms { Ballot, Ground, Reason, SpeechText, Stance, Verdict }
import ./access { sitting_senators }
import ./acts { Act, Actor }
import ./in_order
import ./matters { Complaint }
import ./minutes
import ./names
import ./pacing
import ./procedure
import ./safeguards { Change }
import ./state { State }

export mutation join_list(user: User, id: Text) -> After<PacedAct, ()> {
  paced(user, id, :join_list)
}

export mutation leave_list(edit db: State, edit tx: Tx, id: Text) {
  perform(edit db, tx, id, :leave_list)
}

export mutation speak(edit db: State, edit tx: Tx, id: Text, words: SpeechText) {
  perform(edit db, tx, id, :speak)
  db.words.insert((id, tx.user_id), Private(tx.user_id, words))
}

export mutation pass_over(edit db: State, edit tx: Tx, id: Text, speaker: Text) {
  perform(edit db, tx, id, :pass_over(speaker))
}

export mutation raise_point(
  edit db: State,
  edit tx: Tx,
  id: Text,
  speaker: Text,
  ground: Ground,
  reason: Reason,
) {
  perform(edit db, tx, id, :raise_point(Complaint { speaker, ground, reason }))
}

export mutation rule(
  edit db: State,
  edit tx: Tx,
  id: Text,
  point: Int,
  verdict: Verdict,
  reason: Reason,
) {
  perform(edit db, tx, id, :rule(point, verdict, reason))
}

export mutation appeal(edit db: State, edit tx: Tx, id: Text, point: Int, reason: Reason) {
  perform(edit db, tx, id, :appeal(point, reason, sitting_senators(tx.members)))
}

// This and `close_vote` are for appeals only, and their twins are `vote_in_division` and
// `close_division`. A mutation's name is its address, so they keep theirs.
export mutation vote(edit db: State, edit tx: Tx, id: Text, point: Int, ballot: Ballot) {
  perform(edit db, tx, id, :vote(point, ballot))
}

export mutation close_vote(edit db: State, edit tx: Tx, id: Text, point: Int) {
  perform(edit db, tx, id, :close_vote(point))
}

export mutation move_closure(edit db: State, edit tx: Tx, id: Text) {
  perform(edit db, tx, id, :move_closure(sitting_senators(tx.members)))
}

// This isn't paced, since a vote that leaves the motion undecided lasts a whole time limit.
export mutation put_question(edit db: State, edit tx: Tx, id: Text) {
  perform(edit db, tx, id, :put_question(sitting_senators(tx.members)))
}

export mutation vote_in_division(
  edit db: State,
  edit tx: Tx,
  id: Text,
  number: Int,
  stance: Stance,
) {
  perform(edit db, tx, id, :vote_in_division(number, stance, sitting_senators(tx.members)))
}

export mutation close_division(edit db: State, edit tx: Tx, id: Text, number: Int) {
  perform(edit db, tx, id, :close_division(number, sitting_senators(tx.members)))
}

export mutation take_chair(user: User, id: Text) -> After<PacedAct, ()> {
  paced(user, id, :take_chair)
}

// `unheard` is the speaking list as the chair saw it.
export mutation adjourn(edit db: State, edit tx: Tx, id: Text, unheard: List<Text>) {
  perform(edit db, tx, id, :adjourn(unheard))
}

fn paced(user: User, id: Str, act: Repeatable) -> After<PacedAct, ()> {
  pacing.spend_allowance(user)
  After(PacedAct { id, act })
}

type Repeatable = Act where it is :join_list | :take_chair

data PacedAct { id: Text, act: Repeatable }

PacedAct is backend.Change {
  fn save(self, _: User, edit db: State, edit tx: Tx) { perform(edit db, tx, @id, @act) }
}

fn perform(edit db: State, tx: Tx, id: Str, act: Act) {
  // The server accepts just what's in order for the real caller, and saves what comes of it.
  spec caller = Actor(tx.user_id, tx.role)
  claim succeeds
    == ((old db).debates.row(id) is some(was)
      and in_order.refusal(was, caller, act, tx.now) is none)
  claim if succeeds and (old db).debates.row(id) is some(was) {
    db.debates.row(id) is some(next) and identical(next, procedure.apply(was, caller, act, tx.now))
  }

  claim db.debates.differs_only_at((old db).debates, id)

  actor = Actor(tx.user_id, tx.role)
  debate = access.debate(db, id)
  next = procedure.apply(debate, actor, act, tx.now) catch refusal {
    fail calls.forbidden(refusal.message)
  }

  db.debates.put(id, next)
  if next.is_adjourned { names.make_final(edit db, id, next) }
  minutes.note_act(edit db, id, act, Change { was: debate, next, actor, now: tx.now })
}
