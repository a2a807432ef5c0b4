// The matters that interrupt a debate, as they're saved.
import ../share/tally { Tally }
import ../share/terms { Ballot, Ground, Question, Reason, Stance, Verdict }

// What a senator says is wrong with a speech.
pub data Complaint { speaker: Text, ground: Ground, reason: Reason }

// A debate's points of order are numbered from 1.
pub data Point { number: Int, complaint: Complaint, raiser: Text, at: Moment }

pub fn Point.has_party(self, person: Str) -> Bool {
  person == @raiser or person == @complaint.speaker
}

pub data Ruling { point: Point, verdict: Verdict, reason: Reason, chair: Text, at: Moment }

pub data Appeal {
  ruling: Ruling,
  appellant: Text,
  reason: Reason,
  at: Moment,
  // Each senator who may vote, with their ballot once they have.
  roll: Map<Text, Ballot?>,
}

// A vote on closing debate or on the motion. A debate's divisions are numbered from 1, apart from
// its points.
pub data Division {
  number: Int,
  question: Question,
  // Whoever moved or put the question. It's none for the vote that follows from closing debate.
  opener: Text?,
  roll: Map<Text, Stance?>,
}

pub type Matter = point(Point) | appeal(Appeal) | division(Division)

// The point of order that the matter arose from, if it did.
pub fn Matter.origin(self) -> read Point? {
  match self {
    :point(point) => point
    :appeal(appeal) => appeal.ruling.point
    :division(_) => none
  }
}

// The number by which an act names the matter.
pub fn Matter.number(self) -> Int {
  match self {
    :point(point) => point.number
    :appeal(appeal) => appeal.ruling.point.number
    :division(division) => division.number
  }
}

// ## Who appears in a matter

pub fn Ruling.people(self) -> List<Text> { [@point.complaint.speaker, @point.raiser, @chair] }
pub fn Appeal.people(self) -> List<Text> { @ruling.people() + [@appellant] + @roll.keys() }

pub fn Division.people(self) -> List<Text> {
  if @opener is some(opener) { @roll.keys() + [opener] } else { @roll.keys() }
}

// ## Counting an appeal

pub fn Appeal.votes(self, ballot: Ballot) -> Int { @roll.values().count(cast => cast == ballot) }
pub fn Appeal.missing_votes(self) -> Int { @roll.values().count(cast => cast is none) }

// It takes a majority of those who took a side, so a tie upholds the ruling.
pub fn Appeal.overturns(self) -> Bool {
  spec ballots = @roll.values()
  claim result
    == (ballots.count(cast => cast is some(:overturn))
      > ballots.count(cast => cast is some(:uphold)))

  @votes(:overturn) > @votes(:uphold)
}

// Whether the result goes against whoever raised the point, whichever way the chair had ruled.
pub fn Appeal.rejects_point(self) -> Bool { (@ruling.verdict is :sustained) == @overturns() }

// Whether the result would be the same however the missing votes were cast.
pub fn Appeal.is_certain(self) -> Bool {
  lead = @votes(:overturn) - @votes(:uphold)
  lead > @missing_votes() or lead + @missing_votes() <= 0
}

pub fn Appeal.cast(edit self, voter: Str, ballot: Ballot) {
  claim @roll.get(voter) == some(some(ballot))

  // Ending a vote early robs nobody. One more ballot would leave the result the same, and still
  // certain, so any number of them would too.
  claim if old @is_certain() and (old @roll).get(voter) is some(none) {
    @overturns() == old @overturns() and @is_certain()
  }

  @roll[voter] = ballot
}

// ## Counting a division

pub fn Division.tally(self) -> Tally {
  claim result.roll_size() == @roll.size

  ballots = @roll.values()
  Tally {
    question: @question,
    in_favor: ballots.count(cast => cast is some(:in_favor)),
    against: ballots.count(cast => cast is some(:against)),
    abstaining: ballots.count(cast => cast is some(:abstain)),
    missing: ballots.count(cast => cast is none),
  }
}

// Whether the motion is carried or lost by this division, once it has finished.
pub fn Division.decides_motion(self) -> Bool {
  @question is :motion and @tally().outcome() is not :no_quorum
}

pub fn Division.closes_debate(self) -> Bool {
  @question is :closure and @tally().outcome() is :carried
}
