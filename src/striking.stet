// Just when a speech is struck, and when the chamber has rejected a point, which are rules 12 and
// 13 in NOTES.md. `stet prove` shows each of these for every debate, and none of them runs.
import ../share/terms { Ground, Reason }
import ./acts { Act, Actor }
import ./consistency { is_consistent }
import ./debate { Debate }
import ./in_order { refusal }
import ./matters { Appeal, Complaint, Ruling }
import ./procedure { apply }

// ## The rule

// `Debate.is_struck` claims to equal this, which shares nothing with it, not even the vote count.
pub spec fn should_be_struck(debate: Debate, speaker: Str) -> Bool {
  any ruling in debate.rulings { strikes(debate, ruling, speaker) }
}

pub spec fn strikes(debate: Debate, ruling: Ruling, speaker: Str) -> Bool {
  is_point_upheld = match ruling.verdict {
    :sustained => not was_overturned(debate, ruling)
    :overruled => was_overturned(debate, ruling)
  }

  ruling.point.complaint.speaker == speaker and is_point_upheld
}

pub spec fn was_overturned(debate: Debate, ruling: Ruling) -> Bool {
  any appeal in debate.decided_appeals { appeal.ruling == ruling and has_majority(appeal) }
}

pub spec fn has_majority(appeal: Appeal) -> Bool {
  ballots = appeal.roll.values()
  ballots.count(cast => cast is some(:overturn)) > ballots.count(cast => cast is some(:uphold))
}

pub spec fn was_rejected(debate: Debate, speaker: Str, ground: Ground) -> Bool {
  any appeal in debate.decided_appeals {
    appeal.ruling.point.complaint.speaker == speaker
      and appeal.ruling.point.complaint.ground == ground
      and (appeal.ruling.verdict, has_majority(appeal)) is (:sustained, true) | (:overruled, false)
  }
}

// ## What it means for a speaker

// Nothing but the settling of a challenge to a speech can strike it or restore it. So a point
// that's only been raised silences nobody, and a ruling stays in force while it's under appeal.
pub proof fn only_its_own_case_touches_a_speech(
  debate: Debate,
  actor: Actor,
  act: Act,
  now: Moment,
  speaker: Str,
) {
  require is_consistent(debate)
  claim if apply(debate, actor, act, now) returns next
      and next.is_struck(speaker) != debate.is_struck(speaker) {
    next.pile.size < debate.pile.size
      and debate.pile.last() is some(top)
      and top.origin()?.complaint.speaker == speaker
  }
}

pub proof fn a_ruling_takes_effect_at_once(debate: Debate, chair: Actor, act: Act, now: Moment) {
  require is_consistent(debate)
  claim if act is :rule(_, verdict, _)
      and debate.pile.last() is some(:point(point))
      and apply(debate, chair, act, now) returns next {
    speaker = point.complaint.speaker
    next.is_struck(speaker) == (verdict is :sustained or debate.is_struck(speaker))
  }
}

// Whoever wins an appeal gets what they asked for, and losing one changes nothing.
pub proof fn the_chamber_has_the_last_word(debate: Debate, actor: Actor, act: Act, now: Moment) {
  require is_consistent(debate)
  claim if apply(debate, actor, act, now) returns next
      and next.decided_appeals.get(debate.decided_appeals.size) is some(appeal) {
    speaker = appeal.ruling.point.complaint.speaker
    is_struck_otherwise = any other in debate.rulings {
      other != appeal.ruling and strikes(debate, other, speaker)
    }

    match (has_majority(appeal), appeal.ruling.verdict) {
      (false, _) => next.is_struck(speaker) == debate.is_struck(speaker)
      (true, :overruled) => next.is_struck(speaker)
      (true, :sustained) => next.is_struck(speaker) == is_struck_otherwise
    }
  }

  // A result bears on its own ruling and no other.
  prove if apply(debate, actor, act, now) returns next
      and next.decided_appeals.get(debate.decided_appeals.size) is some(appeal) {
    next.rulings == debate.rulings
      and debate.rulings.has(appeal.ruling)
      and not was_overturned(debate, appeal.ruling)
      and was_overturned(next, appeal.ruling) == has_majority(appeal)
      and every other in debate.rulings {
        other == appeal.ruling or was_overturned(next, other) == was_overturned(debate, other)
      }
  }
}

// A speaker who comes through a vote with their speech standing never has to win it again.
pub proof fn a_vote_that_clears_a_speech_is_final(
  debate: Debate,
  challenger: Actor,
  reason: Reason,
  now: Moment,
) {
  require is_consistent(debate)
  claim every appeal in debate.decided_appeals {
    complaint = Complaint { ..appeal.ruling.point.complaint, reason }
    debate.is_struck(complaint.speaker)
      or refusal(debate, challenger, :raise_point(complaint), now) is not none
  }
}
