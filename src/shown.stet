// The matters in matters.stet as the page gets them, with people's names filled in.
import ../share/terms { Ballot, Ground, Verdict }
import ./account { name_of }
import ./matters { Appeal, Point, Ruling }
import ./state { State }

pub data ShownPoint {
  number: Int,
  speaker_id: Text,
  speaker: Text,
  raiser: Text,
  ground: Ground,
  reason: Text,
}

pub fn ShownPoint.new(db: State, point: Point) -> ShownPoint {
  ShownPoint {
    number: point.number,
    speaker_id: point.complaint.speaker,
    speaker: name_of(db, point.complaint.speaker),
    raiser: name_of(db, point.raiser),
    ground: point.complaint.ground,
    reason: point.complaint.reason,
  }
}

pub data ShownRuling { point: ShownPoint, verdict: Verdict, reason: Text, chair: Text }

pub fn ShownRuling.new(db: State, ruling: Ruling) -> ShownRuling {
  ShownRuling {
    point: ShownPoint(db, ruling.point),
    verdict: ruling.verdict,
    reason: ruling.reason,
    chair: name_of(db, ruling.chair),
  }
}

pub data Voter { name: Text, ballot: Ballot? }

pub data ShownAppeal {
  ruling: ShownRuling,
  appellant: Text,
  reason: Text,
  roll: List<Voter>,
  overturns: Bool,
}

pub fn ShownAppeal.new(db: State, appeal: Appeal) -> ShownAppeal {
  ShownAppeal {
    ruling: ShownRuling(db, appeal.ruling),
    appellant: name_of(db, appeal.appellant),
    reason: appeal.reason,
    roll: appeal.roll.map((senator, ballot) => Voter { name: name_of(db, senator), ballot }),
    overturns: appeal.overturns(),
  }
}
