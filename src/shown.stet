// The matters in matters.stet as the page gets them, with people's names filled in.
import ../share/terms { Ground, Verdict }
import ./account { name_of }
import ./matters { Point, Ruling }
import ./state { State }

pub data ShownPoint {
  number: Int,
  speaker_id: Text,
  speaker: Text,
  raiser: Text,
  ground: Ground,
  reason: Text,
}

pub fn ShownPoint.new(db: State, point: Point) -> ShownPoint {
  ShownPoint {
    number: point.number,
    speaker_id: point.complaint.speaker,
    speaker: name_of(db, point.complaint.speaker),
    raiser: name_of(db, point.raiser),
    ground: point.complaint.ground,
    reason: point.complaint.reason,
  }
}

pub data ShownRuling { point: ShownPoint, verdict: Verdict, reason: Text, chair: Text }

pub fn ShownRuling.new(db: State, ruling: Ruling) -> ShownRuling {
  ShownRuling {
    point: ShownPoint(db, ruling.point),
    verdict: ruling.verdict,
    reason: ruling.reason,
    chair: name_of(db, ruling.chair),
  }
}
