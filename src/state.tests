// These tests break each rule in `State.rules` on purpose. The mutations never do, so nothing else
// would notice if a rule were weakened or removed.
import ../share/terms { Ballot, Question, Stance, Verdict }
import ./acts { Act }
import ./debate { Speech }
import ./matters { Appeal, Complaint, Division, Point, Ruling }
import ./procedure {
  actor_named, closure_moved, four, motion_carried, motion_open, Sitting, two_points, under_appeal,
}

// ## Names

test "only an admin can set someone else's name" {
  var after = State {}
  after.names.put("ann", "Ann")
  expect broken_rule(State {}, after, each("ann", "admin")) is none
  expect broken_rule(State {}, after, each("bo", "chair"))
    == "only an admin can set someone else's name"
}

test "only an admin can change a name, even one's own" {
  owner = each("ann", "chair", "observer", "admin")
  var before = State {}, corrected = State {}
  before.names.put(owner, "Ann")
  corrected.names.put(owner, "Anne")
  after = each(corrected, State {})
  expect broken_rule(before, after, "admin") is none
  if owner != "admin" {
    expect broken_rule(before, after, owner) == "only an admin can change a name"
  }
}

test "a new name can be read, though an old one may stay" {
  var before = State {}, after = State {}
  after.names.put("zed", each("Zed\u{202e}", "\u{ad}"))
  expect broken_rule(before, after, "zed") == "a new name can be read"
  before.names.put("zed", "Zed")
  expect broken_rule(before, after, "admin") == "a new name can be read"
  expect broken_rule(after, before, "admin") is none and broken_rule(after, after, "zed") is none
}

test "correcting a name changes no debate" {
  var before = State {}
  var after = state_with(Debate("Tea", "", :meeting, "admin", Moment.epoch()))
  expect broken_rule(before, after, "admin") is none
  before.names.put("ann", "Ann")
  after.names.put("ann", "Anne")
  expect broken_rule(before, after, "admin") == "correcting a name changes no debate"
}

test "an adjourned debate keeps the names that it ended with" {
  (rule, now) = ("an adjourned debate keeps the names that it ended with", Moment.epoch())
  open = Debate("Tea", "", :meeting, "chair", now)
  var before = state_with(open)
  before.names.put("chair", "Cleo")
  var after = saved(before, Debate { ..open, is_adjourned: true }, now)
  after.final_names.put("1", chair_called("Cleo"))
  expect broken_rule(before, after, "chair") is none

  var nameless = copy after, misnamed = copy after, too_soon = copy before
  nameless.final_names.remove("1")
  misnamed.final_names.put("1", chair_called("Pat"))
  too_soon.final_names.put("1", chair_called("Cleo"))
  expect broken_rule(before, each(nameless, misnamed, too_soon), "chair") == rule

  // Not even an admin can bring them up to date.
  after.names.put("chair", "Pat")
  misnamed.names.put("chair", "Pat")
  nameless.names.put("chair", "Pat")
  expect broken_rule(after, each(misnamed, nameless), "admin") == rule
}

fn chair_called(name: UserName) -> Map<Text, UserName> { Map.of([name], it => ("chair", it)) }

// ## The debate's terms

test "only a chair opens a debate, and none is removed" {
  rule = "only a chair opens a debate, and none is removed"
  opened = state_with(Debate("Tea", "", :meeting, "chair", Moment.epoch()))
  expect broken_rule(State {}, opened, "chair") is none
  expect broken_rule(State {}, opened, "ann") == rule
  expect broken_rule(opened, State {}, "chair") == rule
}

test "a debate opens empty, with its opener presiding" {
  blank = Debate("Tea", "", :meeting, "chair", Moment.epoch())
  used = after_appeal().debate
  forged = each(
    Debate { ..blank, chair: "deputy" },
    Debate { ..blank, opened_at: blank.opened_at + 1s },
    Debate { ..blank, waiting_since: blank.opened_at + 1s },
    Debate { ..blank, speaking_list: ["ann"] },
    Debate { ..blank, speeches: used.speeches },
    Debate { ..blank, pile: two_points().debate.pile },
    Debate { ..blank, points_raised: 1 },
    Debate { ..blank, rulings: used.rulings },
    Debate { ..blank, decided_appeals: used.decided_appeals },
    Debate { ..blank, finished_divisions: motion_carried().debate.finished_divisions },
    Debate { ..blank, is_adjourned: true },
  )

  expect broken_rule(State {}, state_with(forged), "chair")
    == "a debate opens empty, with its opener presiding"
}

test "the motion and the time limit never change" {
  rule = "the motion and the time limit never change"
  expect broken_by(Sitting(), "chair", debate => debate.motion = "Scrap the night bus") == rule
  expect broken_by(Sitting(), "chair", debate => debate.background = "It's free.") == rule
  expect broken_by(Sitting(), "chair", debate => debate.pace = :week) == rule
  expect broken_by(Sitting(), "chair", debate => debate.opened_at += 1s) == rule
}

test "only a chair takes the chair, and only for themselves" {
  rule = "only a chair takes the chair, and only for themselves"
  taker = each("deputy", "admin")
  expect broken_by(Sitting(), taker, debate => debate.chair = taker) is none
  usurper = each("ann", "observer")
  expect broken_by(Sitting(), usurper, debate => debate.chair = usurper) == rule
  expect broken_by(Sitting(), "chair", debate => debate.chair = "deputy") == rule
}

// ## Interruptions

test "an interruption freezes the floor" {
  rule = "an interruption freezes the floor"
  expect broken_by(two_points(), "cy", debate => add_speech(edit debate, "cy")) == rule
  expect broken_by(two_points(), "ed", debate => debate.speaking_list.push("ed")) == rule
}

test "only the top of the pile changes" {
  rule = "only the top of the pile changes"
  expect broken_by(two_points(), "chair", debate => debate.pile.reverse()) == rule
  expect broken_by(two_points(), "chair", debate => debate.pile.clear()) == rule
  expect broken_by(two_points(), "chair", debate => rule_on(edit debate, 0)) == rule
}

test "a senator raises a point in their own name, and it gets the next number" {
  rule = "a senator raises a point in their own name, and it gets the next number"
  expect broken_by_new_point(Sitting(), "cy", _ => {}) is none
  expect broken_by_new_point(Sitting(), each("observer", "chair"), _ => {}) == rule
  expect broken_by_new_point(Sitting(), "cy", point => point.raiser = "di") == rule
  expect broken_by_new_point(Sitting(), "cy", point => point.at += 1s) == rule
  expect broken_by_new_point(Sitting(), "cy", point => point.number = each(0, 2)) == rule
  expect broken_by(two_points(), "cy", debate => debate.points_raised = 1) == rule

  raising = Act.raise_point(Complaint { speaker: "ann", ground: :decorum, reason: "Rude." })
  expect broken_after(ruled(:overruled), "di", raising, debate => {
    debate.points_raised = 1
    edit_point(edit debate, point => point.number = 1)
  }) == rule
}

test "a point is about a speech that's open to challenge" {
  rule = "a point is about a speech that's open to challenge"
  expect broken_by_new_point(ruled(:overruled), "di", _ => {}) is none
  expect broken_by_new_point(ruled(:overruled), "cy", _ => {}) == rule
  expect broken_by_new_point(each(ruled(:sustained), two_points()), "ed", _ => {}) == rule
  expect broken_by_new_point(Sitting(), "cy", point => point.complaint.speaker = "bo") == rule
}

test "a point that the chamber has rejected isn't raised again" {
  rule = "a point that the chamber has rejected isn't raised again"
  (verdict, ballot) =
    each((Verdict.sustained, Ballot.overturn), (Verdict.overruled, Ballot.abstain))
  var sitting = under_appeal(verdict)
  sitting.act("ann", :vote(1, ballot))
  sitting.now += 3m
  sitting.act("chair", :close_vote(1))
  sitting.act("bo", :speak)
  expect broken_by_new_point(sitting, "di", _ => {}) == rule
  expect broken_by_new_point(sitting, "di", point => point.complaint.ground = :bylaws) is none
  expect broken_by_new_point(sitting, "di", point => point.complaint.speaker = "bo") is none
}

test "only the chair rules, and only on the top point" {
  rule = "only the chair rules, and only on the top point"
  var sitting = two_points()
  expect broken_by(sitting, "chair", debate => rule_on(edit debate, 1)) is none
  expect broken_by(sitting, each("ed", "deputy"), debate => rule_on(edit debate, 1)) == rule

  ruling = Act.rule(2, :sustained, "Yes.")
  expect broken_after(sitting, "chair", ruling, debate => debate.rulings[0].chair = "deputy")
    == rule
  expect broken_after(sitting, "chair", ruling, debate => debate.rulings[0].at -= 3m) == rule
  expect broken_after(sitting, "chair", ruling, debate => debate.rulings[0].point.number = 1)
    == rule

  // The point can't stay on the pile, or have another matter slipped into its place.
  stand_in = each(sitting.debate.pile[1], under_appeal().debate.pile[0])
  expect broken_after(sitting, "chair", ruling, debate => debate.pile.push(stand_in)) == rule

  sitting.rule(2, :sustained)
  expect broken_by(sitting, "chair", debate => debate.rulings[0].verdict = :overruled) == rule
}

test "neither another chair nor a demoted one rules, even in their own name" {
  var sitting = two_points()
  (presiding, ruler) = each(("chair", "deputy"), ("ed", "ed"))
  sitting.debate.chair = presiding
  expect broken_by(sitting, ruler, debate => {
    rule_on(edit debate, 1)
    debate.rulings[0].chair = ruler
  }) == "only the chair rules, and only on the top point"
}

test "the chair doesn't rule on their own speech or point" {
  var sitting = Sitting()
  sitting.challenge("cy", "ann")
  is_their_speech = each(true, false)
  edit_point(edit sitting.debate, point => {
    if is_their_speech { point.complaint.speaker = "chair" } else { point.raiser = "chair" }
  })

  expect broken_by(sitting, "chair", debate => rule_on(edit debate, 0))
    == "only the chair rules, and only on the top point"
}

test "no matter is dropped" {
  rule = "no matter is dropped"
  expect broken_by(two_points(), "chair", debate => debate.pile.truncate(1)) == rule
  expect broken_by(under_appeal(), "chair", debate => debate.pile.clear()) == rule
  expect broken_by(two_points(), "di", debate => edit_point(edit debate, it => it.raiser = "ed"))
    == rule
  expect broken_by_appeal_edit(appeal => appeal.ruling.verdict = :overruled) == rule
  expect broken_by_appeal_edit(appeal => appeal.appellant = "bo") == rule
  expect broken_by_appeal_edit(appeal => appeal.reason = "No reason.") == rule
  expect broken_by_appeal_edit(appeal => appeal.at += 1s) == rule
}

// ## Appeals

test "a ruling is appealed once" {
  rule = "a ruling is appealed once"
  (appeal, sitting) = (under_appeal().debate.pile[0], each(under_appeal(), after_appeal()))
  expect broken_by(sitting, "ann", debate => debate.pile.push(appeal)) == rule

  // An appeal is against a ruling that was made, and starts with no votes.
  expect broken_by_new_appeal(_ => {}) is none
  expect broken_by_new_appeal(it => it.ruling.verdict = :overruled) == rule
  expect broken_by_new_appeal(it => it.roll["ann"] = :overturn) == rule
}

test "a senator appeals in their own name, and in time" {
  rule = "a senator appeals in their own name, and in time"
  expect broken_by_new_appeal(_ => {}, delay: 179s) is none
  expect broken_by_new_appeal(_ => {}, delay: 3m) == rule
  expect broken_by_new_appeal(_ => {}, user_id: each("observer", "chair")) == rule
  expect broken_by_new_appeal(appeal => appeal.appellant = "bo") == rule
  expect broken_by_new_appeal(appeal => appeal.at += 1s) == rule
}

test "a vote in doubt stays open" {
  rule = "a vote in doubt stays open"
  var sitting = under_appeal()
  sitting.now += 179s
  expect broken_by(sitting, "chair", debate => close_vote(edit debate)) == rule
  sitting.now += 1s
  expect broken_after(sitting, each("chair", "bo"), :close_vote(1), _ => {}) is none
  expect broken_by(sitting, each("observer", "deputy"), debate => close_vote(edit debate)) == rule

  // A result isn't recorded while its appeal is still pending, or taken back afterward.
  expect broken_after(sitting, "chair", :close_vote(1), debate => debate.pile = sitting.debate.pile)
    == rule
  expect broken_by(after_appeal(), "chair", debate => debate.decided_appeals.clear()) == rule
}

// ## Closing debate, and deciding the motion

test "a decision is final, and closes the floor" {
  (rule, sitting) = ("a decision is final, and closes the floor", motion_carried())
  expect broken_by_new_point(sitting, "cy", _ => {}) is none
  expect broken_by(sitting, "bo", debate => add_speech(edit debate, "bo")) == rule
  expect broken_by(sitting, "ed", debate => debate.speaking_list.push("ed")) == rule
  expect broken_by(sitting, "chair", debate => debate.finished_divisions.truncate(1)) == rule
  expect broken_by(sitting, "bo", debate => debate.finished_divisions[1].roll["bo"] = :against)
    == rule
  expect broken_by_new_division(sitting, "bo", each(:closure, :motion), _ => {}) == rule
}

test "the motion isn't put over a waiting senator, unless debate was just closed" {
  rule = "the motion isn't put over a waiting senator, unless debate was just closed"
  expect broken_by_closure(_ => {}) is none

  // An earlier closure doesn't count, if the vote that it led to had no quorum.
  var (resumed, failing) = (motion_open(), closure_moved())
  resumed.now += 3m
  resumed.act("chair", :close_division(2, four))
  expect broken_by_new_division(resumed, "chair", :motion, _ => {}) == rule

  stances: List<Stance> =
    each([:in_favor, :in_favor], [:in_favor, :against, :abstain], [:abstain, :abstain, :abstain])
  for i, stance in stances { failing.vote(stance, [four[i]]) }
  failing.now += 3m
  expect broken_after(failing, "chair", :close_division(1, four), debate => {
    debate.pile = motion_open().debate.pile
  }) == rule
}

test "closure is moved and the question is put only in order" {
  rule = "closure is moved and the question is put only in order"
  expect broken_by_new_division(Sitting(), "ann", :closure, _ => {}) is none
  expect broken_by_new_division(Sitting(), each("chair", "observer"), :closure, _ => {}) == rule
  expect broken_by_new_division(two_points(), "ann", :closure, _ => {}) == rule
  expect broken_by_new_division(Sitting(), "ann", :closure, it => it.opener = "bo") == rule
  expect broken_by_new_division(Sitting(), "ann", :closure, it => it.number = 2) == rule
  expect broken_by_new_division(Sitting(), "ann", :closure, it => it.roll["ann"] = :in_favor)
    == rule
  expect broken_by_closure(debate => edit_division(edit debate, it => it.opener = "cy")) == rule

  var sitting = closure_moved()
  sitting.vote(:against, ["bo", "cy"])
  expect broken_by_new_division(sitting, "ann", :closure, _ => {}) == rule
  expect broken_by_new_division(sitting, "bo", :closure, _ => {}) is none

  sitting.debate.speaking_list.clear()
  sitting.now += 179s
  expect broken_by_new_division(sitting, "chair", :motion, it => it.roll["ann"] = none) == rule
  sitting.now += 1s
  expect broken_by_new_division(sitting, each("bo", "deputy"), :motion, it => it.roll["ann"] = none)
    == rule
  expect broken_by_new_division(sitting, "chair", :motion, _ => {}) == rule

  // This gets as far as the rule on rolls, since the server has no accounts here.
  expect broken_by_new_division(sitting, "chair", :motion, it => it.roll["ann"] = none)
    == "a vote's roll is the sitting senators"
}

test "a vote on a question runs its course, and stays on the record" {
  rule = "a vote on a question runs its course, and stays on the record"
  var (closure, motion) = (closure_moved(), motion_open())
  closure.vote(each(:in_favor, :against), ["ann"])
  motion.vote(:in_favor, ["ann", "bo", "cy"])
  motion.now += 179s
  expect broken_by(each(closure, motion), "chair", debate => finish_division(edit debate)) == rule
  motion.now += 1s
  expect broken_after(motion, each("chair", "di"), :close_division(2, []), _ => {}) is none
  expect broken_by(motion, each("observer", "deputy"), debate => finish_division(edit debate))
    == rule

  // Closing debate has to open the vote on the motion, and its record isn't edited afterward.
  expect broken_by_closure(debate => debate.pile.clear()) == rule
  expect broken_by(motion, "di", debate => debate.finished_divisions[0].roll["di"] = :against)
    == rule
}

test "a vote on a question isn't dropped or changed, and has only each senator's own ballot" {
  var sitting = motion_open()
  sitting.vote(:in_favor, ["ann"])
  dropped = "no matter is dropped"
  expect broken_by(sitting, "chair", debate => debate.pile.clear()) == dropped
  expect broken_by_division_edit(sitting, "ann", it => it.number = 3) == dropped
  expect broken_by_division_edit(sitting, "ann", it => it.question = :closure) == dropped
  expect broken_by_division_edit(sitting, "ann", it => it.opener = "ann") == dropped

  forged = "a senator casts only their own vote, once"
  expect broken_by_division_edit(sitting, "bo", it => it.roll["bo"] = :against) is none
  expect broken_by_division_edit(sitting, "ann", it => it.roll[each("ann", "bo", "ed")] = :against)
    == forged
  expect broken_by_division_edit(sitting, "bo", it => { _ = it.roll.swap_remove("di") }) == forged
}

// ## Every vote's roll

test "a senator casts only their own vote, once" {
  rule = "a senator casts only their own vote, once"
  var sitting = under_appeal()
  sitting.act("ann", :vote(1, :overturn))
  expect broken_by(sitting, "bo", debate => set_ballot(edit debate, "bo", :uphold)) is none
  expect broken_by(
    sitting,
    "ann",
    debate => set_ballot(edit debate, each("ann", "bo", "ed"), :uphold),
  ) == rule

  // Being on the roll isn't enough for someone who has since lost their seat.
  edit_appeal(edit sitting.debate, appeal => appeal.roll["observer"] = none)
  expect broken_by(sitting, "observer", debate => set_ballot(edit debate, "observer", :uphold))
    == rule
}

test "a vote's roll is the sitting senators" {
  expect broken_by_new_appeal(appeal => appeal.roll["stranger"] = none)
    == "a vote's roll is the sitting senators"
  expect broken_by_new_division(Sitting(), "ann", :closure, it => it.roll["stranger"] = none)
    == "a vote's roll is the sitting senators"
  expect broken_by_closure(debate => edit_division(edit debate, it => it.roll["stranger"] = none))
    == "a vote's roll is the sitting senators"

  [ann, bo, cy, di, ed] = ["ann", "bo", "cy", "di", "ed"].map(id => {
    members.Member { id, name: id, role: Role.senator.rank() }
  }) else never

  expect is_roll_of([ann, bo, cy, di])
  expect not is_roll_of([ann, bo, cy]) and not is_roll_of([ann, bo, cy, di, ed])

  unseated = each(
    members.Member { ..ed, disabled: true },
    members.Member { ..ed, invited: true },
    members.Member { ..ed, role: Role.observer.rank() },
    members.Member { ..ed, role: Role.chair.rank() },
  )
  expect is_roll_of([ann, bo, cy, di, unseated])
}

// ## The floor

test "a senator speaks once, in their turn" {
  rule = "a senator speaks once, in their turn"
  var sitting = Sitting()
  expect broken_after(sitting, "bo", :speak, _ => {}) is none
  expect broken_by(sitting, "cy", debate => add_speech(edit debate, each("bo", "cy"))) == rule
  expect broken_by(sitting, "bo", debate => add_speech(edit debate, "cy")) == rule
  expect broken_by(sitting, "ann", debate => debate.speeches.clear()) == rule
  expect broken_after(sitting, "bo", :speak, debate => debate.speeches[1].at += 1s) == rule
  expect broken_after(sitting, "bo", :speak, debate => debate.speeches[0].at += 1s) == rule
  sitting.debate.speaking_list = ["observer"]
  expect broken_by(sitting, "observer", debate => add_speech(edit debate, "observer")) == rule
  sitting.debate.speaking_list = ["ann"]
  expect broken_by(sitting, "ann", debate => add_speech(edit debate, "ann")) == rule
}

test "the speaking list is fair" {
  rule = "the speaking list is fair"
  expect broken_by(Sitting(), "ed", debate => debate.speaking_list.push("ed")) is none
  expect broken_by(Sitting(), "ed", debate => debate.speaking_list.insert(1, "ed")) == rule
  expect broken_by(Sitting(), "cy", debate => debate.speaking_list.push("cy")) == rule
  expect broken_by(Sitting(), each("cy", "chair"), debate => debate.speaking_list = ["cy", "di"])
    == rule
  outsider = each("observer", "chair")
  expect broken_by(Sitting(), outsider, debate => debate.speaking_list.push(outsider)) == rule
  expect broken_by(Sitting(), "cy", debate => debate.speaking_list.push("ed")) == rule
}

test "only the chair passes over a speaker, and only the one whose time is up" {
  rule = "the speaking list is fair"
  var sitting = Sitting()
  sitting.now += 3m
  expect broken_after(sitting, "chair", :pass_over("bo"), _ => {}) is none
  expect broken_by(sitting, "chair", debate => debate.speaking_list = ["bo", "di"]) == rule
  expect broken_by(sitting, each("cy", "deputy"), debate => debate.speaking_list = ["cy", "di"])
    == rule
}

test "a senator who has spoken is off the list for good" {
  rule = "a senator who has spoken is off the list for good"
  expect broken_by(Sitting(), "bo", debate => add_speech(edit debate, "bo")) == rule
  expect broken_by(Sitting(), "ann", debate => debate.speaking_list.push("ann")) == rule
}

test "a speech's words never change" {
  var before = State {}, after = State {}
  before.words.put(("1", "ann"), Private("ann", "Yes."))
  after.words.put(("1", "ann"), Private("ann", "No."))
  expect broken_rule(before, after, "ann") == "a speech's words never change"
}

test "a speech is saved with its speaker's own words" {
  rule = "a speech is saved with its speaker's own words"
  var sitting = Sitting()
  before = state_with(sitting.debate)
  sitting.act("bo", :speak)
  spoken = saved(before, sitting.debate, sitting.now)
  expect broken_rule(before, spoken, "bo") is none

  var wordless = copy spoken, misowned = copy spoken, ghostwritten = copy spoken
  wordless.words.remove(("1", "bo"))
  misowned.words.put(("1", "bo"), Private("cy", "I agree."))
  ghostwritten.words.put(("1", "cy"), Private("cy", "I resign."))
  var unspoken = copy before
  unspoken.words.put(("1", "bo"), Private("bo", "I agree."))
  expect broken_rule(before, each(wordless, misowned, ghostwritten, unspoken), "bo") == rule
}

// ## The clock, and adjourning

test "the clock restarts just when the chamber waits for something new" {
  rule = "the clock restarts just when the chamber waits for something new"
  var (floor, point) = (Sitting(), two_points())
  (earlier, ruling) = (floor.now, Act.rule(2, :sustained, "Yes."))
  floor.now += 1m
  point.now += 1m
  expect broken_by(floor, "chair", debate => debate.waiting_since += each(-1s, 1m)) == rule
  expect broken_after(floor, "bo", :speak, debate => debate.waiting_since = earlier) == rule
  expect broken_by_closure(debate => debate.waiting_since = earlier) == rule
  expect broken_after(point, "chair", ruling, _ => {}) is none
  expect broken_after(point, "chair", ruling, debate => debate.waiting_since = earlier) == rule
}

test "adjourning cuts off no challenge, and is final" {
  rule = "adjourning cuts off no challenge, and is final"
  var sitting = two_points()
  expect broken_by(sitting, "chair", debate => debate.is_adjourned = true) == rule
  for point in [2, 1] { sitting.rule(point, :sustained) }
  expect broken_by(sitting, "chair", debate => debate.is_adjourned = true) == rule
  sitting.now += 3m
  expect broken_by(sitting, "ann", debate => debate.is_adjourned = true) == rule
  expect broken_by(sitting, "chair", debate => debate.is_adjourned = true) is none
  sitting.debate.is_adjourned = true
  expect broken_by(sitting, "chair", debate => debate.is_adjourned = false) == rule
}

test "a debate stays open for a time limit after each speech" {
  rule = "a debate stays open for a time limit after each speech"
  var sitting = Sitting()
  sitting.now += 2m
  sitting.act("bo", :speak)
  sitting.now += 179s
  expect broken_by(sitting, "chair", debate => debate.is_adjourned = true) == rule
  sitting.now += 1s
  expect broken_by(sitting, "chair", debate => debate.is_adjourned = true) is none
}

// ## The minutes

test "every act goes in the minutes, and stays there" {
  rule = "every act goes in the minutes, and stays there"
  var unminuted = State {}
  unminuted.debates.put("2", Debate("Tea", "", :meeting, "chair", Moment.epoch()))
  expect broken_rule(State {}, unminuted, "chair") == rule

  before = state_with(Sitting().debate)
  var overwritten = copy before, erased = copy before
  overwritten.minutes.put(("1", 0), Minute { at: Moment.epoch(), depth: 0, text: "Ann spoke." })
  erased.minutes.remove(("1", 0))
  expect broken_rule(before, each(overwritten, erased), "chair") == rule
}

test "minutes are added at the end, until adjournment" {
  rule = "minutes are added at the end, until adjournment"
  (sitting, now) = (Sitting(), Moment.epoch())
  expect broken_after(sitting, "ed", :join_list, _ => {}) is none
  expect broken_by_minute(sitting.debate, each(("1", -1), ("1", 2), ("2", 0)), now) == rule
  expect broken_by_minute(sitting.debate, ("1", 1), now + 1s) == rule
  expect broken_by_minute(Debate { ..sitting.debate, is_adjourned: true }, ("1", 1), now) == rule
}

test "nothing is minuted unless the debate changed" {
  expect broken_by_minute(Sitting().debate, ("1", 1), Moment.epoch())
    == "nothing is minuted unless the debate changed"
}

// ## What an earlier release saved

// A start checks that each saved debate is consistent, and the other rules only judge changes.
test "a debate saved with a repeated ground or a quick adjournment opens, and can go on" {
  var sitting = under_appeal()
  for senator in ["ann", "bo", "di"] { sitting.act(senator, :vote(1, :overturn)) }
  expect is_consistent(Debate { ..sitting.debate, is_adjourned: true })

  sitting.challenge("di", "ann", ground: :bylaws)
  edit_point(edit sitting.debate, point => point.complaint.ground = :decorum)
  expect is_consistent(sitting.debate)
  expect broken_after(sitting, "chair", :rule(2, :sustained, "Yes."), _ => {}) is none
  sitting.rule(2, :sustained)
  expect is_consistent(sitting.debate) and sitting.debate.is_struck("ann")
}

// ## Helpers

// The chair has just ruled on Cy's point about Ann's speech.
fn ruled(verdict: Verdict) -> Sitting {
  var sitting = Sitting()
  sitting.challenge("cy", "ann")
  sitting.rule(1, verdict)
  sitting
}

// The chamber has upheld the ruling that struck Ann's speech.
fn after_appeal() -> Sitting {
  var sitting = under_appeal()
  for senator in ["cy", "di"] { sitting.act(senator, :vote(1, :uphold)) }
  sitting
}

fn edit_point(edit debate: Debate, make_edit: fn(edit Point)) {
  if edit debate.pile[debate.pile.size - 1] is :point(point) { make_edit(edit point) }
}

fn edit_appeal(edit debate: Debate, make_edit: fn(edit Appeal)) {
  if edit debate.pile[debate.pile.size - 1] is :appeal(appeal) { make_edit(edit appeal) }
}

fn edit_division(edit debate: Debate, make_edit: fn(edit Division)) {
  if edit debate.pile[debate.pile.size - 1] is :division(division) { make_edit(edit division) }
}

fn finish_division(edit debate: Debate) {
  if debate.pile.pop() is some(:division(division)) { debate.finished_divisions.push(division) }
}

fn set_ballot(edit debate: Debate, voter: Str, ballot: Ballot) {
  edit_appeal(edit debate, appeal => appeal.roll[voter] = ballot)
}

fn close_vote(edit debate: Debate) {
  if debate.pile.pop() is some(:appeal(appeal)) { debate.decided_appeals.push(appeal) }
}

fn rule_on(edit debate: Debate, position: Int) {
  :point(point) = debate.pile.remove(position) else never
  debate.rulings.push(Ruling {
    point,
    verdict: :sustained,
    reason: "Yes.",
    chair: "chair",
    at: point.at,
  })
}

fn add_speech(edit debate: Debate, speaker: Str) {
  debate.speeches.push(Speech { speaker, at: Moment.epoch() })
}

// A state whose only debate has the id "1".
fn state_with(debate: Debate) -> State { saved(State {}, debate, Moment.epoch()) }

// Saves debate 1 as a mutation would, with the words of any new speech, a line of minutes, and its
// names if it's adjourned.
fn saved(before: State, debate: Debate, now: Moment) -> State {
  var state = copy before
  state.debates.put("1", debate)
  if debate.is_adjourned { state.final_names.put("1", Map()) }
  for speech in debate.speeches {
    key = ("1", speech.speaker)
    if not state.words.has(key) { state.words.put(key, Private(speech.speaker, "I agree.")) }
  }

  state.minutes.put(("1", state.minutes.count_under("1")), minute_at(now))
  state
}

fn minute_at(at: Moment) -> Minute { Minute { at, depth: 0, text: "Something happened." } }

// Returns the rule that stops this person from making the edit, if any does.
fn broken_by(sitting: Sitting, user_id: Str, make_edit: fn(edit Debate)) -> Text? {
  var next = copy sitting.debate
  make_edit(edit next)
  before = state_with(sitting.debate)
  broken_rule(before, saved(before, next, sitting.now), user_id, now: sitting.now)
}

// The same for an act that's in order, with `tamper` slipped into the same change.
fn broken_after(sitting: Sitting, user_id: Str, act: Act, tamper: fn(edit Debate)) -> Text? {
  var acted = copy sitting
  acted.act(user_id, act)
  broken_by(sitting, user_id, debate => {
    debate = copy acted.debate
    tamper(edit debate)
  })
}

// This person raises a point about Ann's speech, whether or not that's in order.
fn broken_by_new_point(sitting: Sitting, user_id: Str, tamper: fn(edit Point)) -> Text? {
  broken_by(sitting, user_id, debate => {
    debate.points_raised += 1
    complaint = Complaint { speaker: "ann", ground: :decorum, reason: "Rude." }
    var point = Point { number: debate.points_raised, complaint, raiser: user_id, at: sitting.now }
    tamper(edit point)
    debate.pile.push(:point(point))
  })
}

// The same for an appeal, `delay` after its ruling.
fn broken_by_new_appeal(
  tamper: fn(edit Appeal),
  user_id: Str = "ann",
  delay: Duration = 0s,
) -> Text? {
  var sitting = ruled(:sustained)
  sitting.now += delay
  broken_by(sitting, user_id, debate => {
    (ruling, at) = (debate.rulings[0], sitting.now)
    var appeal = Appeal { ruling, appellant: user_id, reason: "Unfair.", at, roll: Map() }
    tamper(edit appeal)
    debate.pile.push(:appeal(appeal))
    debate.waiting_since = at
  })
}

fn broken_by_appeal_edit(tamper: fn(edit Appeal)) -> Text? {
  broken_by(under_appeal(), "ann", debate => edit_appeal(edit debate, tamper))
}

// This person opens a vote with nobody on its roll, whether or not that's in order.
fn broken_by_new_division(
  sitting: Sitting,
  user_id: Str,
  question: Question,
  tamper: fn(edit Division),
) -> Text? {
  broken_by(sitting, user_id, debate => {
    number = debate.finished_divisions.size + 1
    var division = Division { number, question, opener: user_id, roll: Map() }
    tamper(edit division)
    debate.pile.push(:division(division))
    debate.waiting_since = sitting.now
  })
}

fn broken_by_division_edit(sitting: Sitting, user_id: Str, tamper: fn(edit Division)) -> Text? {
  broken_by(sitting, user_id, debate => edit_division(edit debate, tamper))
}

// A minute into the vote, Cy casts the ballot that closes debate.
fn broken_by_closure(tamper: fn(edit Debate)) -> Text? {
  var sitting = closure_moved()
  sitting.vote(:in_favor, ["ann", "bo"])
  sitting.now += 1m
  broken_after(sitting, "cy", :vote_in_division(1, :in_favor, []), tamper)
}

fn broken_by_minute(debate: Debate, key: (Str, Int), at: Moment) -> Text? {
  before = state_with(debate)
  var after = copy before
  after.minutes.put((key.0, key.1), minute_at(at))
  broken_rule(before, after, "chair")
}

// Whether a roll of Ann, Bo, Cy and Di is right for a server with these accounts.
fn is_roll_of(accounts: [members.Member]) -> Bool {
  (was, next) = (ruled(:sustained).debate, under_appeal().debate)
  change = Change { was, next, actor: actor_named("ann"), now: Moment.epoch() }
  safeguards.has_full_roll(change, () => accounts)
}

// The server has no accounts here, so the only roll that it accepts is an empty one.
fn broken_rule(before: State, after: State, user_id: Str, now: Moment = Moment.epoch()) -> Text? {
  var tx = saved_state.fake_tx(user_id, now, actor_named(user_id).role.rank())
  saved_state.run_rules(before, after, edit tx)
  tx.broken_rule.map(rule => "{rule.text()}")
}
