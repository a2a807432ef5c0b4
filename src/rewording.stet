// A debate with other reasons given about one speech, for the proofs in privacy.stet.
import ../share/terms { Reason }
import ./debate { Debate }
import ./matters { Appeal, Complaint, Matter, Point, Ruling }

// Puts `reason` in place of that of every point, ruling and appeal on this speaker's speech. Two
// debates that differ only in those reasons are then the same.
pub data Rewording { speaker: Text, reason: Reason }

pub fn Rewording.debate(self, debate: Debate) -> Debate {
  Debate {
    ..debate,
    pile: debate.pile.map(matter => @matter(matter)),
    rulings: debate.rulings.map(ruling => @ruling(ruling)),
    decided_appeals: debate.decided_appeals.map(appeal => @appeal(appeal)),
  }
}

fn Rewording.matter(self, matter: Matter) -> Matter {
  match matter {
    :point(point) => :point(@point(point))
    :appeal(appeal) => :appeal(@appeal(appeal))
  }
}

fn Rewording.point(self, point: Point) -> Point {
  if point.complaint.speaker != @speaker { return point }
  Point { ..point, complaint: Complaint { ..point.complaint, reason: @reason } }
}

pub fn Rewording.ruling(self, ruling: Ruling) -> Ruling {
  if ruling.point.complaint.speaker != @speaker { return ruling }
  Ruling { ..ruling, point: @point(ruling.point), reason: @reason }
}

pub fn Rewording.appeal(self, appeal: Appeal) -> Appeal {
  if appeal.ruling.point.complaint.speaker != @speaker { return appeal }
  Appeal { ..appeal, ruling: @ruling(appeal.ruling), reason: @reason }
}
