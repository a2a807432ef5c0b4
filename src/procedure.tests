import ../share/terms { Ground, Pace, Stance, Verdict }
import ./in_order { Refusal }
import ./matters { Complaint }

// ## The floor

test "senators speak in the order that they joined, once each" {
  var sitting = Sitting()
  expect sitting.act("cy", :speak) fails Refusal.not_your_turn
  expect sitting.act("cy", :join_list) fails Refusal.already_listed
  expect sitting.act("ann", each(Act.join_list, Act.speak)) fails Refusal.already_spoke
  for senator in ["bo", "cy"] { sitting.act(senator, :speak) }
  expect sitting.debate.speeches.map(speech => speech.speaker) == ["ann", "bo", "cy"]
  expect sitting.debate.speaking_list == ["di"]
}

test "a senator who leaves the list joins it again at its end" {
  var sitting = Sitting()
  sitting.act("cy", :leave_list)
  expect sitting.act("cy", :leave_list) fails Refusal.not_listed
  sitting.act("cy", :join_list)
  expect sitting.debate.speaking_list == ["bo", "di", "cy"]
}

test "neither the chair nor an observer can join the list" {
  var sitting = Sitting()
  expect sitting.act(each("chair", "observer"), :join_list) fails Refusal.not_a_senator
}

test "the chair can pass over a speaker only once their own time is up" {
  var sitting = Sitting()
  sitting.now += 179s
  sitting.act("ed", :join_list)
  expect sitting.act("chair", :pass_over("bo")) fails Refusal.time_is_not_up
  sitting.now += 1s
  expect sitting.act(each("cy", "deputy"), :pass_over("bo")) fails Refusal.not_the_chair
  sitting.act("chair", :pass_over("bo"))
  expect sitting.act("chair", :pass_over("bo")) fails Refusal.floor_has_moved
  expect sitting.act("chair", :pass_over("cy")) fails Refusal.time_is_not_up
  expect sitting.debate.speaking_list == ["cy", "di", "ed"]
}

// The other tests use the shortest limit, and the proofs hold whatever the limits are.
test "each time limit is as long as its label says" {
  expect Pace.all.map(pace => (pace.label, pace.limit))
    == [("3 minutes", 3m), ("30 minutes", 30m), ("24 hours", 24h)]
}

// ## Points of order

test "nothing happens on the floor while a point is pending" {
  var sitting = two_points()
  sitting.now += 1h
  expect sitting.act("cy", each(Act.speak, Act.leave_list)) fails Refusal.suspended
  expect sitting.act("ed", :join_list) fails Refusal.suspended
  expect sitting.act("chair", :pass_over("cy")) fails Refusal.suspended
}

test "points are settled in reverse order, and the speaker then gets their whole time again" {
  var sitting = two_points()
  sitting.now += 1h
  expect sitting.rule(1, :sustained) fails Refusal.not_on_top
  sitting.rule(2, :overruled)
  expect sitting.rule(2, :sustained) fails Refusal.not_on_top
  expect sitting.act("cy", :speak) fails Refusal.suspended
  sitting.rule(1, :sustained)
  expect sitting.debate.speaking_list == ["cy", "di"]
  expect sitting.debate.is_struck("ann") and not sitting.debate.is_struck("bo")
  expect sitting.act("chair", :pass_over("cy")) fails Refusal.time_is_not_up
  sitting.act("cy", :speak)
}

test "a point has to be about a speech that stands, and each senator gets one for each speech" {
  var sitting = Sitting()
  expect sitting.challenge("cy", "bo") fails Refusal.no_such_speech
  expect sitting.challenge(each("chair", "observer"), "ann") fails Refusal.not_a_senator
  sitting.challenge("cy", "ann")
  expect sitting.challenge("di", "ann") fails Refusal.under_challenge
  sitting.rule(1, :overruled)
  expect sitting.challenge("cy", "ann") fails Refusal.already_challenged
  sitting.challenge("di", "ann")
  sitting.rule(2, :sustained)
  expect sitting.challenge("ed", "ann") fails Refusal.already_struck
  expect sitting.act("ann", :join_list) fails Refusal.already_spoke
}

test "only the debate's chair rules, and only while they're still a chair" {
  (sitting, ruling) = (two_points(), Act.rule(2, :sustained, "Yes."))
  actor = each(actor_named("ed"), actor_named("deputy"), Actor { id: "chair", role: :senator })
  expect apply(sitting.debate, actor, ruling, sitting.now) fails Refusal.not_the_chair
}

// ## Appeals

test "a majority overturns a ruling, whichever way it went" {
  verdict = each(Verdict.sustained, Verdict.overruled)
  var sitting = under_appeal(verdict)
  for senator in ["ann", "bo"] { sitting.act(senator, :vote(1, :overturn)) }
  expect sitting.debate.is_struck("ann") == (verdict is :sustained)
  expect sitting.act("bo", :speak) fails Refusal.suspended
  sitting.act("cy", :vote(1, :overturn))
  expect sitting.debate.is_struck("ann") == (verdict is :overruled)
  expect sitting.debate.speaking_list == ["bo", "cy", "di"] and not sitting.debate.is_suspended()
  expect sitting.act("di", :vote(1, :uphold)) fails Refusal.not_on_top
}

test "a speech stays struck until no point against it stands" {
  var sitting = Sitting()
  sitting.challenge("cy", "ann")
  sitting.rule(1, :overruled)
  sitting.challenge("di", "ann")
  sitting.rule(2, :sustained)
  for point in [1, 2] {
    sitting.appeal("bo", point)
    for senator in ["bo", "cy", "di"] { sitting.act(senator, :vote(point, :overturn)) }
    expect sitting.debate.is_struck("ann")  // In the end that's by point 1 alone.
  }
}

test "half of the chamber is enough to uphold a ruling, which is then final" {
  var sitting = under_appeal()
  expect sitting.appeal("bo", 1) fails Refusal.already_appealed
  for senator in ["cy", "di"] { sitting.act(senator, :vote(1, :uphold)) }
  expect sitting.debate.is_struck("ann") and not sitting.debate.is_suspended()
  expect sitting.appeal("bo", 1) fails Refusal.already_appealed
}

test "only senators on the roll vote, once each" {
  var sitting = under_appeal()
  sitting.act("ann", :vote(1, :abstain))
  expect sitting.act("ann", :vote(1, :overturn)) fails Refusal.voted_on_appeal
  expect sitting.act("ed", :vote(1, :overturn)) fails Refusal.not_on_appeal_roll
  expect sitting.act(each("chair", "observer"), :vote(1, :uphold)) fails Refusal.not_a_senator
}

test "once its time is up, a vote can be closed on the ballots that were cast" {
  var sitting = under_appeal()
  sitting.now += 179s
  sitting.act("ann", :vote(1, :overturn))
  expect sitting.act("chair", :close_vote(1)) fails Refusal.time_is_not_up
  sitting.now += 1s
  expect sitting.act("observer", :close_vote(1)) fails Refusal.not_a_senator
  sitting.act(each("chair", "ann"), :close_vote(1))
  expect not sitting.debate.is_struck("ann") and not sitting.debate.is_suspended()
}

test "a ruling can be appealed until its time has passed, even if the debate has moved on" {
  var sitting = Sitting()
  sitting.challenge("cy", "ann")
  expect sitting.appeal("ann", 1) fails Refusal.no_such_ruling
  sitting.rule(1, :sustained)
  sitting.now += 179s
  sitting.act("bo", :speak)
  var late = Sitting { ..sitting, now: sitting.now + 1s }
  expect late.appeal("ann", 1) fails Refusal.too_late_to_appeal
  sitting.appeal("ann", 1)
}

test "a vote can be interrupted, and goes on from where it was" {
  var sitting = two_points()
  sitting.rule(2, :sustained)
  sitting.rule(1, :sustained)
  sitting.appeal("ann", 1)
  sitting.act("cy", :vote(1, :uphold))
  sitting.appeal("bo", 2)
  sitting.now += 1h
  expect sitting.act("di", each(Act.vote(1, :uphold), Act.close_vote(1))) fails Refusal.not_on_top
  sitting.act("chair", :close_vote(2))
  expect sitting.act("chair", :close_vote(1)) fails Refusal.time_is_not_up
  sitting.act("di", :vote(1, :uphold))
  expect not sitting.debate.is_suspended()
}

// ## Deciding the motion

test "the question can be put from exactly one time limit after opening, if nobody is waiting" {
  now = Moment.epoch()
  var sitting = Sitting { debate: Debate("Tea", "", :meeting, "chair", now), now }
  sitting.act("ann", :join_list)
  sitting.now += 1m
  sitting.act("ann", :speak)
  sitting.now += 119s
  expect sitting.act("chair", :put_question(four)) fails Refusal.just_opened
  sitting.now += 1s
  expect sitting.act(each("ann", "deputy"), :put_question(four)) fails Refusal.not_the_chair
  sitting.act("bo", :join_list)
  expect sitting.act("chair", :put_question(four)) fails Refusal.senators_waiting
  sitting.act("bo", :leave_list)
  sitting.challenge("cy", "ann")
  expect sitting.act("chair", :put_question(four)) fails Refusal.suspended
  sitting.rule(1, :sustained)
  sitting.act("chair", :put_question(four))
}

// ## The chair

test "the chair can't escape a challenge by adjourning" {
  var sitting = two_points()
  adjourn = Act.adjourn(["cy", "di"])
  expect sitting.act("chair", adjourn) fails Refusal.suspended
  for point in [2, 1] { sitting.rule(point, :sustained) }
  sitting.now += 179s
  expect sitting.act("chair", adjourn) fails Refusal.open_to_appeal
  sitting.now += 1s
  expect sitting.act(each("ann", "deputy"), adjourn) fails Refusal.not_the_chair
  sitting.act("chair", adjourn)
  expect sitting.act("cy", :speak) fails Refusal.adjourned
}

test "the chair can adjourn from exactly one time limit after the latest speech" {
  var sitting = Sitting()
  if each(false, true) {
    sitting.now += 2m
    sitting.act("bo", :speak)
  }

  sitting.now += 179s
  sitting.act("ed", :join_list)
  sitting.act("cy", :leave_list)
  adjourn = Act.adjourn(copy sitting.debate.speaking_list)
  expect sitting.act("chair", adjourn) fails Refusal.recent_speech
  sitting.now += 1s
  sitting.act("chair", adjourn)
}

test "a debate in which nobody has spoken can be adjourned at once" {
  now = Moment.epoch()
  var sitting = Sitting { debate: Debate("Tea", "", :meeting, "chair", now), now }
  sitting.act("chair", :adjourn([]))
}

test "the wait after a speech is the same if it has been struck for good" {
  var sitting = Sitting()
  sitting.now += 10s
  sitting.challenge("bo", "ann")
  sitting.now += 10s
  sitting.rule(1, :sustained)
  sitting.appeal("ann", 1)
  sitting.now += 40s
  for senator in ["bo", "di"] { sitting.act(senator, :vote(1, :uphold)) }
  expect sitting.debate.is_struck("ann") and not sitting.debate.is_suspended()

  adjourn = Act.adjourn(["bo", "cy", "di"])
  sitting.now = Moment.epoch() + 179s
  expect sitting.act("chair", adjourn) fails Refusal.recent_speech
  sitting.now += 1s
  sitting.act("chair", adjourn)
}

test "another chair can take over, even during an interruption" {
  var sitting = two_points()
  expect sitting.act(each("ann", "observer"), :take_chair) fails Refusal.not_a_chair
  sitting.act("deputy", :take_chair)
  expect sitting.rule(2, :sustained) fails Refusal.not_the_chair
  sitting.act("deputy", :rule(2, :sustained, "Yes."))
}

test "a senator who is made chair can't rule on their own speech or point" {
  sitting = two_points()
  promoted = Actor { id: each("bo", "di"), role: :chair }
  debate = apply(sitting.debate, promoted, :take_chair, sitting.now)
  expect apply(debate, promoted, :rule(2, :overruled, "No."), sitting.now) fails Refusal.own_case
}

// ## Helpers

pub const four: List<Text> = ["ann", "bo", "cy", "di"]

pub data Sitting { debate: Debate, now: Moment }

// Ann has spoken, Bo has the floor, and Cy and Di are waiting. The time limit is three minutes.
pub fn Sitting.new() -> Sitting {
  now = Moment.epoch()
  var sitting = Sitting { debate: Debate("Fund the night bus", "", :meeting, "chair", now), now }
  for senator in ["ann", "bo", "cy", "di"] { sitting.act(senator, :join_list) }
  sitting.act("ann", :speak)
  sitting
}

pub fn Sitting.act(edit self, id: Str, act: Act) {
  @debate = apply(@debate, actor_named(id), act, @now)
}

pub fn Sitting.challenge(edit self, raiser: Str, speaker: Str, ground: Ground = :decorum) {
  @act(raiser, :raise_point(Complaint { speaker, ground, reason: "That was rude." }))
}

pub fn Sitting.rule(edit self, point: Int, verdict: Verdict) {
  @act("chair", :rule(point, verdict, "So ruled."))
}

pub fn Sitting.appeal(edit self, appellant: Str, point: Int) {
  @act(appellant, :appeal(point, "That's too harsh.", four))
}

// Ann has appealed the ruling on her speech, and none of the four senators has voted.
pub fn under_appeal(verdict: Verdict = :sustained) -> Sitting {
  var sitting = Sitting()
  sitting.challenge("cy", "ann")
  sitting.rule(1, verdict)
  sitting.appeal("ann", 1)
  sitting
}

// Point 1 is against Ann's speech, and point 2 against Bo's. Cy was about to speak.
pub fn two_points() -> Sitting {
  var sitting = Sitting()
  sitting.act("bo", :speak)
  sitting.challenge("cy", "ann")
  sitting.challenge("di", "bo")
  sitting
}

pub fn Sitting.vote(edit self, stance: Stance, voters: [Str]) {
  number = @debate.finished_divisions.size + 1
  for voter in voters { @act(voter, :vote_in_division(number, stance, four)) }
}

// Ann has moved to close debate, and none of the four senators has voted.
pub fn closure_moved() -> Sitting {
  var sitting = Sitting()
  sitting.act("ann", :move_closure(four))
  sitting
}

// Debate has been closed, 3 to 0, and nobody has voted on the motion.
pub fn motion_open() -> Sitting {
  var sitting = closure_moved()
  sitting.vote(:in_favor, ["ann", "bo", "cy"])
  sitting
}

// The motion has then been carried, 4 to 0.
pub fn motion_carried() -> Sitting {
  var sitting = motion_open()
  sitting.vote(:in_favor, ["ann", "bo", "cy", "di"])
  sitting
}

pub fn actor_named(id: Str) -> Actor {
  Actor {
    id,
    role: match id {
      "chair" | "deputy" => :chair
      "observer" => :observer
      "admin" => :admin
      else => :senator
    },
  }
}
