// The matters in matters.stet as the page gets them, with people's names filled in. A reason is
// none if it's withheld, so pass what `access.may_read` says of the speech that the matter is
// about.
import ../share/tally { Tally }
import ../share/terms { Ballot, Ground, Stance, Verdict }
import ./matters { Appeal, Division, Point, Ruling }
import ./names { Names }

pub data ShownPoint {
  number: Int,
  speaker_id: Text,
  speaker: Text,
  raiser: Text,
  ground: Ground,
  reason: Text?,
}

pub fn ShownPoint.new(names: Names, point: Point, may_read: Bool) -> ShownPoint {
  ShownPoint {
    number: point.number,
    speaker_id: point.complaint.speaker,
    speaker: names.of(point.complaint.speaker),
    raiser: names.of(point.raiser),
    ground: point.complaint.ground,
    reason: if may_read { point.complaint.reason } else { none },
  }
}

pub data ShownRuling { point: ShownPoint, verdict: Verdict, reason: Text?, chair: Text }

pub fn ShownRuling.new(names: Names, ruling: Ruling, may_read: Bool) -> ShownRuling {
  ShownRuling {
    point: ShownPoint(names, ruling.point, may_read),
    verdict: ruling.verdict,
    reason: if may_read { ruling.reason } else { none },
    chair: names.of(ruling.chair),
  }
}

pub data AppealVoter { name: Text, ballot: Ballot? }

pub data ShownAppeal {
  ruling: ShownRuling,
  appellant: Text,
  reason: Text?,
  roll: List<AppealVoter>,
  overturns: Bool,
}

pub fn ShownAppeal.new(names: Names, appeal: Appeal, may_read: Bool) -> ShownAppeal {
  ShownAppeal {
    ruling: ShownRuling(names, appeal.ruling, may_read),
    appellant: names.of(appeal.appellant),
    reason: if may_read { appeal.reason } else { none },
    roll: appeal.roll.map((senator, ballot) => AppealVoter { name: names.of(senator), ballot }),
    overturns: appeal.overturns(),
  }
}

pub data DivisionVoter { name: Text, stance: Stance? }

pub data ShownDivision { key number: Int, opener: Text?, tally: Tally, roll: List<DivisionVoter> }

pub fn ShownDivision.new(names: Names, division: Division) -> ShownDivision {
  ShownDivision {
    number: division.number,
    opener: division.opener.map(opener => names.of(opener)),
    tally: division.tally(),
    roll: division.roll.map((senator, stance) => DivisionVoter { name: names.of(senator), stance }),
  }
}
