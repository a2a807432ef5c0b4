// A debate with other reasons given about one speech, and the lemmas about it that privacy.stet
// uses. Nothing calls this code.
import server/backend { User }
import server/members { Members }
import ../share/terms { Ground, Reason }
import ./consistency { is_consistent }
import ./debate { Debate }
import ./matters { Appeal, Complaint, Matter, Point, Ruling }
import ./names { Names, names_in }
import ./overview
import ./pending
import ./record
import ./roles { Role }
import ./state { State }
import ./turn

// Puts `reason` in place of that of every point, ruling and appeal on this speaker's speech. Two
// debates that differ only in those reasons are then the same.
pub data Rewording { speaker: Text, reason: Reason }

pub fn Rewording.debate(self, debate: Debate) -> Debate {
  Debate {
    ..debate,
    pile: debate.pile.map(matter => @matter(matter)),
    rulings: debate.rulings.map(ruling => @ruling(ruling)),
    decided_appeals: debate.decided_appeals.map(appeal => @appeal(appeal)),
  }
}

fn Rewording.matter(self, matter: Matter) -> Matter {
  match matter {
    :point(point) => :point(@point(point))
    :appeal(appeal) => :appeal(@appeal(appeal))
    :division(_) => matter
  }
}

fn Rewording.point(self, point: Point) -> Point {
  if point.complaint.speaker != @speaker { return point }
  Point { ..point, complaint: Complaint { ..point.complaint, reason: @reason } }
}

fn Rewording.ruling(self, ruling: Ruling) -> Ruling {
  if ruling.point.complaint.speaker != @speaker { return ruling }
  Ruling { ..ruling, point: @point(ruling.point), reason: @reason }
}

fn Rewording.appeal(self, appeal: Appeal) -> Appeal {
  if appeal.ruling.point.complaint.speaker != @speaker { return appeal }
  Appeal { ..appeal, ruling: @ruling(appeal.ruling), reason: @reason }
}

// Whether the user is an observer, and the speech is struck. Every saved debate is consistent.
pub fn is_secret(user: User, debate: Debate, rewording: Rewording) -> Bool {
  user.role == Role.observer.rank()
    and is_consistent(debate)
    and debate.is_struck(rewording.speaker)
}

// ## What a rewording leaves alone

pub proof fn keeps_standings(debate: Debate, rewording: Rewording) {
  spec other = rewording.debate(debate)
  claim every speaker: Text { other.is_struck(speaker) == debate.is_struck(speaker) }
  claim every speaker: Text {
    other.is_challenged(speaker) == debate.is_challenged(speaker)
  }

  claim every speaker: Text {
    every ground: Ground {
      other.has_rejected(speaker, ground) == debate.has_rejected(speaker, ground)
    }
  }

  claim every speaker: Text {
    identical(other.rejected_grounds(speaker), debate.rejected_grounds(speaker))
  }
}

proof fn keeps_appeals(debate: Debate, rewording: Rewording) {
  spec other = rewording.debate(debate)
  claim every number: Int {
    identical(
      other.decided_appeal(number),
      debate.decided_appeal(number).map(it => rewording.appeal(it)),
    )
  }

  claim every number: Int { other.was_appealed(number) == debate.was_appealed(number) }
}

proof fn keeps_chosen_rulings(
  debate: Debate,
  rewording: Rewording,
  chooses: fn(Ruling) -> Bool,
  chooses_after: fn(Ruling) -> Bool,
) {
  require every ruling in debate.rulings {
    chooses_after(rewording.ruling(ruling)) == chooses(ruling)
  }

  claim identical(
    rewording.debate(debate).rulings.filter(chooses_after),
    debate.rulings.filter(chooses).map(it => rewording.ruling(it)),
  )
}

// ## Each part of a reply, after a rewording

pub proof fn same_turn(
  names: Names,
  accounts: Members,
  user: User,
  now: Moment,
  debate: Debate,
  rewording: Rewording,
) {
  claim identical(
    turn.current(names, accounts, user, rewording.debate(debate), now),
    turn.current(names, accounts, user, debate, now),
  )
}

proof fn same_pile(names: Names, user: User, now: Moment, debate: Debate, rewording: Rewording) {
  require is_secret(user, debate, rewording)

  spec before = pending.pile(names, user, debate, now)
  spec after = pending.pile(names, user, rewording.debate(debate), now)
  claim identical(before, after)

  keeps_standings(debate, rewording)
  prove every i in 0..before.size { identical(before[i], after[i]) }
}

proof fn same_open_to_challenge(user: User, now: Moment, debate: Debate, rewording: Rewording) {
  require is_secret(user, debate, rewording)
  claim identical(
    pending.open_to_challenge(user, debate, now),
    pending.open_to_challenge(user, rewording.debate(debate), now),
  )
}

proof fn same_open_to_appeal(
  names: Names,
  user: User,
  now: Moment,
  debate: Debate,
  rewording: Rewording,
) {
  require is_secret(user, debate, rewording)

  spec other = rewording.debate(debate)
  spec before = pending.open_to_appeal(names, user, debate, now)
  spec after = pending.open_to_appeal(names, user, other, now)
  claim identical(before, after)

  keeps_standings(debate, rewording)
  keeps_appeals(debate, rewording)
  keeps_chosen_rulings(
    debate,
    rewording,
    it => debate.is_open_to_appeal(it, now),
    it => other.is_open_to_appeal(it, now),
  )
  prove every i in 0..before.size { identical(before[i], after[i]) }
}

proof fn same_ruled_points(
  names: Names,
  user: User,
  speaker: Str,
  debate: Debate,
  rewording: Rewording,
) {
  require is_secret(user, debate, rewording)

  spec before = record.ruled_points(names, user, debate, speaker)
  spec after = record.ruled_points(names, user, rewording.debate(debate), speaker)
  claim identical(before, after)

  keeps_standings(debate, rewording)
  keeps_appeals(debate, rewording)
  keeps_chosen_rulings(
    debate,
    rewording,
    it => it.point.complaint.speaker == speaker,
    it => it.point.complaint.speaker == speaker,
  )
  prove every i in 0..before.size { identical(before[i], after[i]) }
}

pub spec fn is_reworded(
  db: State,
  other: State,
  id: Str,
  debate: Debate,
  rewording: Rewording,
) -> Bool {
  identical(db.names, other.names)
    and identical(db.final_names, other.final_names)
    and identical(db.words, other.words)
    and identical(db.debates.row(id), some(debate))
    and identical(other.debates.row(id), some(rewording.debate(debate)))
}

// Otherwise a query about the debate panics, and sends nothing.
pub spec fn has_names(db: State, id: Str, debate: Debate) -> Bool {
  not debate.is_adjourned or db.final_names.row(id) is not none
}

pub proof fn same_overview(
  db: State,
  other: State,
  accounts: Members,
  user: User,
  now: Moment,
  id: Str,
  debate: Debate,
  rewording: Rewording,
) {
  require is_secret(user, debate, rewording) and is_reworded(db, other, id, debate, rewording)
  require has_names(db, id, debate)

  spec before = overview.build(user, db, accounts, now, id)
  spec after = overview.build(user, other, accounts, now, id)
  claim identical(before, after)

  spec names = names_in(db, id, debate)
  same_turn(names, accounts, user, now, debate, rewording)
  same_pile(names, user, now, debate, rewording)
  same_open_to_appeal(names, user, now, debate, rewording)
  same_open_to_challenge(user, now, debate, rewording)
  keeps_standings(debate, rewording)
  prove identical(before.turn, after.turn)
  prove identical(before.pile, after.pile)
  prove identical(before.open_to_appeal, after.open_to_appeal)
  prove identical(before.open_to_challenge, after.open_to_challenge)
  prove identical(before.speaking_list, after.speaking_list)
}

pub proof fn same_speeches(
  db: State,
  other: State,
  user: User,
  id: Text,
  debate: Debate,
  rewording: Rewording,
) {
  require is_secret(user, debate, rewording) and is_reworded(db, other, id, debate, rewording)
  require has_names(db, id, debate)

  spec before = record.speeches(user, db, id)
  spec after = record.speeches(user, other, id)
  claim identical(before, after)

  spec names = names_in(db, id, debate)
  keeps_standings(debate, rewording)
  prove every speech in debate.speeches {
    identical(
      record.ruled_points(names, user, debate, speech.speaker),
      record.ruled_points(names, user, rewording.debate(debate), speech.speaker),
    )
  } by {
    same_ruled_points(names, user, speech.speaker, debate, rewording)
  }

  prove every i in 0..before.size { identical(before[i], after[i]) }
}
