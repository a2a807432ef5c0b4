// What closing debate and the vote on the motion come to, which are rules 18 to 20 in NOTES.md.
// `stet prove` shows each of these for every debate, and none of them runs.
import ../share/tally { Tally }
import ../share/terms { Stance }
import ./acts { Act, Actor }
import ./consistency { is_consistent }
import ./debate { Debate }
import ./in_order { refusal }
import ./matters { Division }
import ./procedure { apply }

// ## The rules

// These count the roll afresh, and share nothing with share/tally.stet.
pub spec fn is_quorate(division: Division) -> Bool {
  2 * division.roll.values().count(cast => cast is not none) > division.roll.size
}

pub spec fn should_carry(division: Division) -> Bool {
  ayes = division.roll.values().count(cast => cast is some(:in_favor))
  noes = division.roll.values().count(cast => cast is some(:against))
  is_quorate(division) and match division.question {
    :closure => ayes >= 1 and ayes >= 2 * noes
    :motion => ayes > noes
  }
}

pub spec fn should_decide(division: Division) -> Bool {
  division.question is :motion and is_quorate(division)
}

pub proof fn a_vote_comes_to_what_its_ballots_say(division: Division) {
  spec tally = division.tally()
  spec ballots = division.roll.values()
  claim tally.in_favor == ballots.count(cast => cast is some(:in_favor))
    and tally.against == ballots.count(cast => cast is some(:against))
    and tally.abstaining == ballots.count(cast => cast is some(:abstain))
    and tally.roll_size() == division.roll.size
  claim (tally.ballots() >= tally.quorum()) == is_quorate(division)
  claim (tally.outcome() is :carried) == should_carry(division)
  claim division.decides_motion() == should_decide(division)
}

// Just one vote decides the motion, and it's the first on the motion to have a quorum.
pub proof fn the_decision_is_that_of_the_one_quorate_vote(debate: Debate) {
  require is_consistent(debate)

  spec finished = debate.finished_divisions
  claim debate.is_decided() == any division in finished { should_decide(division) }
  claim every i, division in finished {
    if should_decide(division) {
      i == finished.size - 1 and debate.decision() == division.tally()
    }
  }

  prove every division in finished { division.decides_motion() == should_decide(division) } by {
    a_vote_comes_to_what_its_ballots_say(division)
  }
}

pub proof fn no_act_alters_a_decision(debate: Debate, actor: Actor, act: Act, now: Moment) {
  require is_consistent(debate) and debate.is_decided()
  claim if apply(debate, actor, act, now) returns next { next.decision() == debate.decision() }
}

// ## When a vote ends

// A ballot ends its vote just when the count calls for that.
pub proof fn a_vote_ends_with_its_deciding_ballot(
  debate: Debate,
  actor: Actor,
  act: Act,
  now: Moment,
) {
  claim if act is :vote_in_division(_, _, _) and apply(debate, actor, act, now) returns next {
    match next.finished_divisions.get(debate.finished_divisions.size) {
      some(finished) => finished.tally().ends_early()
      none => next.pile.last() is some(:division(open)) and not open.tally().ends_early()
    }
  }
}

// `later` is the same vote after any number of the missing senators have voted.
pub proof fn ending_early_robs_nobody(tally: Tally, later: Tally) {
  require later.question == tally.question and later.roll_size() == tally.roll_size()
  require later.in_favor >= tally.in_favor
    and later.against >= tally.against
    and later.abstaining >= tally.abstaining
  claim if tally.ends_early() { later.outcome() == tally.outcome() }
  claim if tally.question is :motion { tally.ends_early() == (tally.missing == 0) }
}

// A closure stays open only while the missing senators could take it either way.
pub proof fn a_closure_waits_only_while_in_doubt(tally: Tally, all_for: Tally, all_against: Tally) {
  require tally.question is :closure and not tally.ends_early()
  require all_for.question is :closure and all_against.question is :closure
  require all_for.in_favor == tally.in_favor + tally.missing and all_for.against == tally.against
  require all_against.in_favor == tally.in_favor
    and all_against.against == tally.against + tally.missing
  require all_for.missing == 0
  claim all_for.outcome() is :carried and all_against.outcome() is not :carried
}

// ## What it means for a senator

// However late it arrives, a ballot for a vote that has finished lands in no other.
pub proof fn a_finished_vote_takes_no_ballot(
  debate: Debate,
  senator: Actor,
  stance: Stance,
  voters: List<Text>,
  now: Moment,
) {
  require is_consistent(debate)
  claim every division in debate.finished_divisions {
    refusal(debate, senator, :vote_in_division(division.number, stance, voters), now) is not none
  }
}

// A senator loses their turn only to a vote in which most of the roll took part.
pub proof fn a_thin_vote_silences_nobody(
  debate: Debate,
  actor: Actor,
  act: Act,
  now: Moment,
  speaker: Actor,
) {
  require is_consistent(debate) and speaker.role is :senator and debate.has_floor(speaker.id)
  claim if apply(debate, actor, act, now) returns next
      and next.finished_divisions.get(debate.finished_divisions.size) is some(division)
      and not is_quorate(division) {
    refusal(next, speaker, :speak, now) is none
  }

  if apply(debate, actor, act, now) returns next
      and next.finished_divisions.last() is some(division) {
    a_vote_comes_to_what_its_ballots_say(division)
  }
}

// Nobody can hurry a vote on the motion past senators who haven't had their time, so the chair
// can't flood the record with such votes either.
pub proof fn a_missing_senator_gets_their_whole_time(
  debate: Debate,
  actor: Actor,
  act: Act,
  now: Moment,
) {
  claim if apply(debate, actor, act, now) returns next
      and next.finished_divisions.get(debate.finished_divisions.size) is some(division)
      and division.question is :motion
      and now < debate.waiting_since + debate.pace.limit {
    should_decide(division) and every _, stance in division.roll { stance is not none }
  }

  if apply(debate, actor, act, now) returns next
      and next.finished_divisions.last() is some(division) {
    a_vote_comes_to_what_its_ballots_say(division)
  }
}
