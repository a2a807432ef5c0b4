// What senators can count on, in their own terms. safeguards.stet says what may never happen, and
// would be satisfied by a chamber that refused everything, so most of these say what's accepted.
// `stet prove` shows each for every debate, and none of them runs.
import ../share/terms { Reason, Verdict }
import ./acts { Actor }
import ./debate { Debate }
import ./in_order { refusal }
import ./matters { Complaint }

pub proof fn a_speech_is_accepted_just_in_its_turn(debate: Debate, senator: Actor, now: Moment) {
  claim (refusal(debate, senator, :speak, now) is none)
    == (is_seated(debate, senator)
      and debate.pile.is_empty()
      and debate.speaking_list.first() == senator.id
      and every speech in debate.speeches { speech.speaker != senator.id })
}

pub proof fn any_senator_can_challenge_a_speech(
  debate: Debate,
  senator: Actor,
  complaint: Complaint,
  now: Moment,
) {
  require is_seated(debate, senator)
  require any speech in debate.speeches { speech.speaker == complaint.speaker }
  require every matter in debate.pile { matter.origin().complaint.speaker != complaint.speaker }
  require every ruling in debate.rulings { ruling.point.complaint.speaker != complaint.speaker }
  claim refusal(debate, senator, :raise_point(complaint), now) is none
}

// Absent senators can't leave a debate suspended for ever.
pub proof fn the_chair_can_settle_the_top_matter(
  debate: Debate,
  verdict: Verdict,
  reason: Reason,
  now: Moment,
) {
  require not debate.is_adjourned

  spec chair = Actor { id: debate.chair, role: :chair }
  claim if debate.pile.last() is some(:point(point))
      and chair.id != point.raiser
      and chair.id != point.complaint.speaker {
    refusal(debate, chair, :rule(point.number, verdict, reason), now) is none
  }

  claim if debate.pile.last() is some(:appeal(appeal))
      and now >= debate.waiting_since + debate.pace.limit {
    refusal(debate, chair, :close_vote(appeal.ruling.point.number), now) is none
  }
}

spec fn is_seated(debate: Debate, actor: Actor) -> Bool {
  actor.role is :senator and not debate.is_adjourned
}
