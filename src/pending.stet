// The pile of pending business, with what one user can do about each matter in it.
import server/backend { User }
import ./access
import ./debate { Debate }
import ./matters { Complaint }
import ./shown { ShownPoint }
import ./state { State }

pub type ShownMatter = | point(ShownPoint)

// `number` is that of the point which the matter arose from.
pub data Pending { key number: Int, matter: ShownMatter, may_rule: Bool }

// The topmost matter is first.
pub fn pile(db: State, user: User, debate: Debate, now: Moment) -> List<Pending> {
  debate.pile.reversed().map(matter => {
    number = matter.origin().number
    Pending {
      number,
      matter: match matter {
        :point(point) => :point(ShownPoint(db, point))
        :appeal(appeal) => :point(ShownPoint(db, appeal.ruling.point))
      },
      may_rule: access.may(user, debate, :rule(number, :sustained, any_reason), now),
    }
  })
}

// The ids of the speakers whose speeches the user may raise a point of order about.
pub fn open_to_challenge(user: User, debate: Debate, now: Moment) -> List<Text> {
  debate.speeches.map(speech => speech.speaker).filter(speaker => {
    complaint = Complaint { speaker, ground: :relevance, reason: any_reason }
    access.may(user, debate, :raise_point(complaint), now)
  })
}

// Whether an act is in order doesn't depend on its reason, or on which side it takes.
const any_reason = "…"
