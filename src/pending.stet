// The pile of pending business, with what one user can do about each matter in it.
import server/backend { User }
import ../share/terms { Ground }
import ./access
import ./debate { Debate }
import ./matters { Complaint }
import ./names { Names }
import ./shown { ShownAppeal, ShownDivision, ShownPoint, ShownRuling }

pub type ShownMatter = point(ShownPoint) | appeal(ShownAppeal) | division(ShownDivision)

// `number` is the division's, or else that of the point which the matter arose from.
pub data Pending {
  number: Int,
  matter: ShownMatter,
  may_rule: Bool = false,
  may_vote: Bool = false,
  may_close: Bool = false,
}

// The topmost matter is first.
pub fn pile(names: Names, user: User, debate: Debate, now: Moment) -> List<Pending> {
  debate.pile.reversed().map(matter => {
    number = matter.number()
    may_read =
      matter.origin() is some(point) and access.may_read(user, debate, point.complaint.speaker)
    match matter {
      :point(point) => Pending {
        number,
        matter: :point(ShownPoint(names, point, may_read)),
        may_rule: access.may(user, debate, :rule(number, :sustained, any_reason), now),
      }
      :appeal(appeal) => Pending {
        number,
        matter: :appeal(ShownAppeal(names, appeal, may_read)),
        may_vote: access.may(user, debate, :vote(number, :abstain), now),
        may_close: access.may(user, debate, :close_vote(number), now),
      }
      :division(division) => Pending {
        number,
        matter: :division(ShownDivision(names, division)),
        may_vote: access.may(user, debate, :vote_in_division(number, :abstain, []), now),
        may_close: access.may(user, debate, :close_division(number, []), now),
      }
    }
  })
}

// The ids of the speakers whose speeches the user may raise a point of order about.
pub fn open_to_challenge(user: User, debate: Debate, now: Moment) -> List<Text> {
  debate.speeches.map(speech => speech.speaker).filter(speaker => {
    // The grounds that are still open are all treated alike, so any one of them will do.
    ground = Ground.all.first_where(it => not debate.has_rejected(speaker, it)) else return false
    complaint = Complaint { speaker, ground, reason: any_reason }
    access.may(user, debate, :raise_point(complaint), now)
  })
}

pub data Appealable { ruling: ShownRuling, deadline: Moment, may_appeal: Bool }

pub fn open_to_appeal(names: Names, user: User, debate: Debate, now: Moment) -> List<Appealable> {
  debate.rulings.filter(ruling => debate.is_open_to_appeal(ruling, now)).map(ruling => Appealable {
    ruling: ShownRuling(
      names,
      ruling,
      access.may_read(user, debate, ruling.point.complaint.speaker),
    ),
    deadline: debate.appeal_deadline(ruling),
    may_appeal: access.may(user, debate, :appeal(ruling.point.number, any_reason, []), now),
  })
}

// Whether an act is in order doesn't depend on its reason, or on which side it takes.
const any_reason = "…"
