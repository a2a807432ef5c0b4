// Compares the procedure with a plain model of NOTES.md, over long sittings in which people try
// things at random. The model has no pile. It keeps every point in one list, and the one that was
// raised or appealed most recently is on top. It keeps the votes on a question in another.
import random
import ../share/tally { Tally }
import ../share/terms { Ballot, Ground, Reason, Stance, Verdict }
import ./matters { Complaint }
import ./procedure { actor_named, apply, Sitting }
import ./roles { Role }
import ./turn { Awaiting }

test "the procedure agrees with a plain model" (seed: u32) { _ = compare_sitting(seed) }

// Otherwise the comparison could pass on refusals alone.
test "the random sittings get every kind of act accepted, and each vote ends in every way" {
  var kinds = Set<Int>(), endings = Set<(Bool, Bool, Bool)>()
  for seed in 0..30 {
    (accepted, polls) = compare_sitting(u32(seed))
    for act in accepted { kinds.add(kind_of(act)) }
    for poll in polls.filter(it => not it.is_open) {
      endings.add((poll.is_closure, poll.is_quorate(), poll.carries()))
    }
  }

  expect kinds.size == 15 and endings.size == 6
}

// pacing.tests shows that those two are limited. Any other act that could be repeated for ever,
// alone or in turn with others, would let someone flood the minutes. The question can be put
// again, but only once in each time limit.
test "a sitting runs out of acts, unless people join the list or take the chair" (seed: u32) {
  var (debate, now) = (Sitting().debate, Moment.epoch())
  var model = Model {}, dice = random.new(seed), refused_in_a_row = 0, questions = 0
  while refused_in_a_row < 200 {
    now += 2s
    model.clock += 2
    (who, act) = some_move(model, edit dice, may_divide: seed % 2 == 0, may_adjourn: false)
    if act is :join_list | :take_chair { continue }
    refused_in_a_row += 1
    debate = apply(debate, actor_named(who), act, now) catch _ { continue }
    refused_in_a_row = 0
    expect model.accepts(who, act)

    if act is :put_question(_) { questions += 1 }
    expect questions <= model.clock / 180

    // Three leave the list. Each of four senators challenges each of four speeches, and each point
    // can lead to a ruling, an appeal and four votes or closings. So can each question, and each
    // senator's closure can lead to two of those votes.
    votes = questions * (1 + 4) + model.movers.size * (1 + 4 + 4)
    expect model.movers.size <= 4 and model.accepted <= 3 + 4 * 4 * (1 + 1 + 1 + 4) + votes
  }
}

// Returns the acts that were accepted, and the votes on a question.
fn compare_sitting(seed: u32) -> (List<Act>, List<Poll>) {
  var (debate, now) = (Sitting().debate, Moment.epoch())
  var model = Model {}, dice = random.new(seed), accepted = List<Act>()
  voting_steps = dice.below(300)  // A decision closes the floor, so the votes often come late.
  for steps_left in reverse 0..300 {
    seconds = [0, 0, 0, 0, 1, 20, 60][dice.below(7)]
    now += 1s * seconds
    model.clock += seconds
    _ = model.maybe_change_role(edit dice)

    (who, act) = some_move(
      model,
      edit dice,
      may_divide: steps_left < voting_steps,
      may_adjourn: steps_left < 30,
    )
    actor = Actor { id: who, role: model.roles[who] }
    if model.accepts(who, act) {
      debate = apply(debate, actor, act, now)
      accepted.push(act)
    } else {
      expect apply(debate, actor, act, now) fails _
    }

    expect debate.speaking_list == model.list and debate.chair == model.chair
    expect debate.pile.map(matter => matter.number()) == model.pile()
    expect debate.finished_divisions.map(it => it.tally()) == model.finished_counts()
    expect debate.decision().map(it => it.outcome() is :carried) == model.is_carried()
    expect turn.awaited(debate, id => model.roles[id]) == model.awaited()
    expect debate.deadline() == Moment.epoch() + 1s * model.time_up
    for person in everyone { expect debate.is_struck(person) == model.is_struck(person) }

    // Adjourning ends a sitting, so until near its end this only asks whether the chair could.
    (chair, adjourning) = (model.chair, Act.adjourn(model.list))
    expect model.would_accept(chair, adjourning)
      == (refusal(debate, Actor { id: chair, role: model.roles[chair] }, adjourning, now) is none)
  }

  (accepted, model.polls)
}

// ## Drawing what happens next

pub const everyone: List<Text> = ["ann", "bo", "cy", "di", "chair", "deputy", "observer"]

// Now and then an admin gives someone another role, or their first one back. Returns who that was.
pub fn Model.maybe_change_role(edit self, edit dice: random.Rng) -> Text? {
  if dice.below(15) != 0 { return none }
  who = one_of(everyone, edit dice)
  is_restored = @roles[who] != Model {}.roles[who]
  @roles[who] = if is_restored { Model {}.roles[who] } else { one_of(Role.all, edit dice) }
  who
}

// Half of the moves are tried by someone who could make them, if there is anyone.
pub fn some_move(
  model: Model,
  edit dice: random.Rng,
  may_divide: Bool,
  may_adjourn: Bool,
) -> (Text, Act) {
  is_dividing = may_divide and dice.below(3) == 0
  act = if is_dividing {
    some_division_act(model, edit dice)
  } else {
    some_act(model, edit dice, may_adjourn)
  }

  entitled = model.able_to(act)
  is_anyone = entitled.is_empty() or dice.below(2) == 0
  (one_of(if is_anyone { everyone } else { entitled }, edit dice), act)
}

fn some_act(model: Model, edit dice: random.Rng, may_adjourn: Bool) -> Act {
  speaker = one_of(everyone + model.spoken + model.list, edit dice)
  challenged = if dice.below(4) == 0 { speaker } else { one_of(model.spoken, edit dice) }
  ground = if dice.below(2) == 0 { Ground.decorum } else { one_of(Ground.all, edit dice) }
  top = model.pending().last() else model.cases.size
  point = if dice.below(2) == 0 { top } else { model.cases.size + 1 - dice.below(4) }
  reason: Reason = "Reason {model.accepted}."  // No two accepted acts have the same one.
  match dice.below(if may_adjourn { 15 } else { 13 }) {
    0 => :join_list
    1 => :leave_list
    2 => :speak
    3 => :pass_over(speaker)
    4 => :raise_point(Complaint { speaker: challenged, ground, reason })
    5 | 6 => :rule(point, one_of(Verdict.all, edit dice), reason)
    7 => :appeal(point, reason, model.senators())
    8..=10 => :vote(point, one_of(Ballot.all, edit dice))
    11 => :close_vote(point)
    12 => :take_chair
    13 => :adjourn(model.list)
    else => :adjourn([speaker])
  }
}

fn some_division_act(model: Model, edit dice: random.Rng) -> Act {
  number = model.polls.size + [0, 0, 0, 0, -1, 1][dice.below(6)]
  stance = if dice.below(3) == 0 { Stance.in_favor } else { one_of(Stance.all, edit dice) }
  match dice.below(8) {
    0 => :move_closure(model.senators())
    1 => :put_question(model.senators())
    2 | 3 => :close_division(number, model.senators())
    else => :vote_in_division(number, stance, model.senators())
  }
}

fn one_of<T: Copy>(choices: [T], edit dice: random.Rng) -> T { choices[dice.below(choices.size)] }

table kind_of(act: Act) -> Int {
  :join_list                 => 0
  :leave_list                => 1
  :speak                     => 2
  :pass_over(_)              => 3
  :raise_point(_)            => 4
  :rule(_, _, _)             => 5
  :appeal(_, _, _)           => 6
  :vote(_, _)                => 7
  :close_vote(_)             => 8
  :take_chair                => 9
  :adjourn(_)                => 10
  :put_question(_)           => 11
  :vote_in_division(_, _, _) => 12
  :close_division(_, _)      => 13
  :move_closure(_)           => 14
}

// ## The model

pub type Stage = raised | ruled | appealed | final

pub data Case {
  raiser: Text,
  speaker: Text,
  ground: Ground,
  order: Int,
  reasons: List<Text>,
  stage: Stage = :raised,
  strikes: Bool = false,
  ruled_at: Int = 0,
  yet_to_vote: List<Text> = [],
  margin: Int = 0,  // Votes to overturn, less votes to uphold.
}

pub data Poll {
  is_closure: Bool,
  roll_size: Int,
  yet_to_vote: List<Text>,
  ballots: List<Stance> = [],
  is_open: Bool = true,
}

pub data Model {
  roles: Map<Text, Role> = Map.of(everyone, who => (who, actor_named(who).role)),
  chair: Text = "chair",
  is_adjourned: Bool = false,
  list: List<Text> = ["bo", "cy", "di"],
  spoken: List<Text> = ["ann"],
  cases: List<Case> = [],
  polls: List<Poll> = [],
  movers: List<Text> = [],
  accepted: Int = 0,
  clock: Int = 0,
  time_up: Int = 180,
  last_spoken_at: Int = 0,
}

pub fn Model.pending(self) -> List<Int> {
  numbers = List.filled_by(@cases.size, i => i + 1)
  numbers
    .filter(n => @cases[n - 1].stage is :raised | :appealed)
    .sorted_by(n => @cases[n - 1].order)
}

// The numbers of all that's pending. A poll opens when nothing else is, so it's at the bottom.
pub fn Model.pile(self) -> List<Int> {
  if @is_polling() { [@polls.size] + @pending() } else { @pending() }
}

fn Model.is_polling(self) -> Bool { @polls.any(it => it.is_open) }

// This is none while the motion is undecided.
pub fn Model.is_carried(self) -> Bool? {
  @polls.first_where(it => not it.is_open and not it.is_closure and it.is_quorate())?.carries()
}

pub fn Model.finished_counts(self) -> List<Tally> {
  @polls.filter(it => not it.is_open).map(it => Tally {
    question: if it.is_closure { :closure } else { :motion },
    in_favor: it.votes(:in_favor),
    against: it.votes(:against),
    abstaining: it.votes(:abstain),
    missing: it.yet_to_vote.size,
  })
}

pub fn Model.is_struck(self, speaker: Str) -> Bool {
  @cases.any(it => it.speaker == speaker and it.strikes)
}

pub fn Model.has_rejected(self, speaker: Str, ground: Ground) -> Bool {
  @cases.any(
    it => it.speaker == speaker and it.ground == ground and it.stage is :final and not it.strikes
  )
}

pub fn Model.hides(self, speaker: Str, viewer: Str) -> Bool {
  @roles[viewer] is :observer and @is_struck(speaker)
}

pub fn Model.senators(self) -> List<Text> { everyone.filter(who => @roles[who] is :senator) }

// Those who are awaited are those whose act would be accepted.
pub fn Model.awaited(self) -> (Awaiting, List<Text>) {
  if @is_adjourned { return (:nobody, []) }
  if @pending().last() is some(number) {
    if @cases[number - 1].stage is :appealed { return (:votes, @able_to(:vote(number, :uphold))) }
    rulers = @able_to(:rule(number, :overruled, "No."))
    return (if rulers.is_empty() { :new_chair } else { :ruling }, rulers)
  }

  if @polls.last() is some(poll) and poll.is_open {
    voters = @able_to(:vote_in_division(@polls.size, :abstain, []))
    return (if poll.is_closure { :closure_votes } else { :motion_votes }, voters)
  }

  if @is_carried() is not none { return (:adjournment, []) }
  if @list.is_empty() { return (:speakers, []) }
  speakers = @able_to(:speak)
  (if speakers.is_empty() { :next_speaker } else { :speech }, speakers)
}

pub fn Model.calls_on(self, who: Str) -> Bool {
  (awaiting, names) = @awaited()
  if awaiting is not :new_chair { return names.has(who) }
  var trial = copy self
  trial.accepts(who, :take_chair) and trial.awaited().0 is :ruling
}

fn Model.able_to(self, act: Act) -> List<Text> { everyone.filter(who => @would_accept(who, act)) }

pub fn Model.would_accept(self, who: Str, act: Act) -> Bool {
  var trial = copy self
  trial.accepts(who, act)
}

fn Model.has_standing(self, who: Str, act: Act) -> Bool {
  (is_senator, is_a_chair) = (@roles[who] is :senator, @roles[who] is :chair | :admin)
  match act {
    :leave_list => true
    :take_chair => is_a_chair and who != @chair
    :pass_over(_) | :rule(_, _, _) | :put_question(_) | :adjourn(_) => is_a_chair and who == @chair
    :close_vote(_) | :close_division(_, _) => is_senator or (is_a_chair and who == @chair)
    else => is_senator
  }
}

pub fn Model.accepts(edit self, who: Str, act: Act) -> Bool {
  if @is_adjourned or not @has_standing(who, act) { return false }

  before = copy self
  is_accepted = match act {
    :take_chair => {
      @chair = who
      true
    }
    :raise_point(complaint) => @accepts_point(who, complaint)
    :rule(n, _, _) | :appeal(n, _, _) | :vote(n, _) | :close_vote(n) =>
      1 <= n <= @cases.size and @accepts_on_case(who, act, n)
    :vote_in_division(n, _, _) | :close_division(n, _) =>
      @is_polling() and n == @polls.size and @pending().is_empty() and @accepts_in_poll(who, act)
    else => @pile().is_empty() and @accepts_on_floor(who, act)
  }

  if is_accepted { @accepted += 1 }
  if @pile() != before.pile() or @list.first() != before.list.first() { @time_up = @clock + 180 }

  is_accepted
}

fn Model.accepts_on_floor(edit self, who: Str, act: Act) -> Bool {
  if @is_carried() is not none and act is not :adjourn(_) { return false }
  match act {
    :join_list if not @list.has(who) and not @spoken.has(who) => @list.push(who)
    :leave_list if @list.has(who) => @list.retain(it => it != who)
    :speak if @list.first() == who => {
      @spoken.push(@list.remove(0))
      @last_spoken_at = @clock
    }
    :pass_over(speaker) if @list.first() == speaker and @clock >= @time_up => _ = @list.remove(0)
    :move_closure(_) if not @movers.has(who) => {
      @movers.push(who)
      @open_poll(is_closure: true)
    }
    :put_question(_) if @list.is_empty() and @clock >= 180 and not @senators().is_empty() =>
      @open_poll(is_closure: false)
    :adjourn(unheard) if unheard == @list and @has_waited_to_adjourn() => @is_adjourned = true
    else => return false
  }

  true
}

fn Model.has_waited_to_adjourn(self) -> Bool {
  @clock - @last_spoken_at >= 180 and not @cases.any(it => it.is_appealable(@clock))
}

fn Model.accepts_point(edit self, raiser: Str, complaint: Complaint) -> Bool {
  Complaint { speaker, ground, reason } = complaint
  is_barred = @cases.any(
    it => it.speaker == speaker
      and (it.strikes or it.raiser == raiser or it.stage is :raised | :appealed)
  )
  if is_barred or @has_rejected(speaker, ground) or not @spoken.has(speaker) { return false }
  @cases.push(Case { raiser, speaker, ground, order: @accepted, reasons: [reason] })
  true
}

fn Model.accepts_on_case(edit self, who: Str, act: Act, number: Int) -> Bool {
  is_top = @pending().last() == number
  var case = copy @cases[number - 1]
  is_party = who == case.raiser or who == case.speaker
  is_voting = is_top and case.stage is :appealed
  match act {
    :rule(_, verdict, _) if is_top and case.stage is :raised and not is_party => {
      case = Case { ..case, stage: :ruled, strikes: verdict is :sustained, ruled_at: @clock }
    }
    :appeal(_, _, _) if case.is_appealable(@clock) => {
      case = Case { ..case, stage: :appealed, order: @accepted, yet_to_vote: @senators() }
    }
    :vote(_, ballot) if is_voting and case.yet_to_vote.has(who) => case.vote(who, ballot)
    :close_vote(_) if is_voting and @clock >= @time_up => case.decide()
    else => return false
  }

  if act is :rule(_, _, reason) | :appeal(_, reason, _) { case.reasons.push(reason) }
  @cases[number - 1] = case
  true
}

fn Case.is_appealable(self, clock: Int) -> Bool { @stage is :ruled and clock < @ruled_at + 180 }

fn Case.vote(edit self, who: Str, ballot: Ballot) {
  @yet_to_vote.retain(it => it != who)
  if ballot is :overturn { @margin += 1 }
  if ballot is :uphold { @margin -= 1 }
  left = @yet_to_vote.size
  if (@margin - left > 0) == (@margin + left > 0) { @decide() }
}

fn Case.decide(edit self) {
  @stage = :final
  if @margin > 0 { @strikes = not @strikes }
}

fn Model.open_poll(edit self, is_closure: Bool) {
  @polls.push(Poll { is_closure, roll_size: @senators().size, yet_to_vote: @senators() })
}

fn Model.accepts_in_poll(edit self, who: Str, act: Act) -> Bool {
  var poll = copy @polls[@polls.size - 1]
  match act {
    :vote_in_division(_, stance, _) if poll.yet_to_vote.has(who) => {
      poll.yet_to_vote.retain(it => it != who)
      poll.ballots.push(stance)
      poll.is_open = if poll.is_closure {
        poll.is_in_doubt()
      } else {
        not poll.yet_to_vote.is_empty()
      }
    }
    :close_division(_, _) if @clock >= @time_up => poll.is_open = false
    else => return false
  }

  @polls[@polls.size - 1] = poll
  if poll.is_closure and not poll.is_open and poll.carries() { @open_poll(is_closure: false) }
  true
}

fn Poll.votes(self, stance: Stance) -> Int { @ballots.count(it => it == stance) }
fn Poll.is_quorate(self) -> Bool { 2 * @ballots.size > @roll_size }

fn Poll.carries(self) -> Bool {
  (ayes, noes) = (@votes(:in_favor), @votes(:against))
  @is_quorate() and if @is_closure { ayes > 0 and ayes >= 2 * noes } else { ayes > noes }
}

// Whether any number of the missing senators could change the outcome, by all voting one way.
fn Poll.is_in_doubt(self) -> Bool {
  for stance in Stance.all {
    var trial = copy self
    for _ in @yet_to_vote {
      trial.ballots.push(stance)
      if trial.carries() != @carries() { return true }
    }
  }

  false
}
