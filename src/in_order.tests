// Compares the procedure with a plain model of NOTES.md, over long sittings in which people try
// things at random. The model has no pile. It keeps every point in one list, and the one that was
// raised or appealed most recently is on top.
import random
import ../share/terms { Ballot, Verdict }
import ./matters { Complaint }
import ./procedure { Sitting }

test "the procedure agrees with a plain model" (seed: u32) {
  var sitting = Sitting(), model = Model {}, dice = random.new(seed)
  for _ in 0..300 {
    seconds = [0, 0, 0, 0, 1, 20, 60][dice.below(7)]
    sitting.now += 1s * seconds
    model.clock += seconds

    who = ["ann", "bo", "cy", "di", "chair"][dice.below(5)]
    act = some_act(model, dice.below(11), dice.below(12), dice.below(3))
    expect model.accepts(who, act) != (sitting.act(who, act) fails _)

    debate = sitting.debate
    expect debate.speaking_list == model.list
    expect debate.pile.map(matter => matter.origin().number) == model.pending()
    for senator in senators { expect debate.is_struck(senator) == model.is_struck(senator) }
  }
}

const senators: List<Text> = ["ann", "bo", "cy", "di"]

fn some_act(model: Model, kind: Int, choice: Int, points_back: Int) -> Act {
  (senator, point) = (senators[choice % 4], model.cases.size - points_back)
  match kind {
    0 => :join_list
    1 => :leave_list
    2 => :speak
    3 => :pass_over(senator)
    4 => :raise_point(Complaint { speaker: senator, ground: :decorum, reason: "Rude." })
    5 | 6 => :rule(point, Verdict.all[choice % 2], "So ruled.")
    7 => :appeal(point, "Unfair.", senators)
    8 | 9 => :vote(point, Ballot.all[choice % 3])
    else => :close_vote(point)
  }
}

type Stage = raised | ruled | appealed | final

data Case {
  raiser: Text,
  speaker: Text,
  order: Int,
  stage: Stage = :raised,
  strikes: Bool = false,
  ruled_at: Int = 0,
  voted: List<Text> = [],
  margin: Int = 0,  // Votes to overturn, less votes to uphold.
}

data Model {
  list: List<Text> = ["bo", "cy", "di"],
  spoken: List<Text> = ["ann"],
  cases: List<Case> = [],
  accepted: Int = 0,
  clock: Int = 0,
  time_up: Int = 180,
}

fn Model.pending(self) -> List<Int> {
  numbers = List.filled_by(@cases.size, i => i + 1)
  numbers
    .filter(n => @cases[n - 1].stage is :raised | :appealed)
    .sorted_by(n => @cases[n - 1].order)
}

fn Model.is_struck(self, speaker: Str) -> Bool {
  @cases.any(it => it.speaker == speaker and it.strikes)
}

fn Model.accepts(edit self, who: Str, act: Act) -> Bool {
  is_for_chair = act is :pass_over(_) | :rule(_, _, _)
  if act is not :close_vote(_) and is_for_chair != (who == "chair") { return false }

  before = copy self
  is_accepted = match act {
    :raise_point(complaint) => @accepts_point(who, complaint.speaker)
    :rule(n, _, _) | :appeal(n, _, _) | :vote(n, _) | :close_vote(n) =>
      1 <= n <= @cases.size and @accepts_on_case(who, act, n)
    else => @pending().is_empty() and @accepts_on_floor(who, act)
  }

  if is_accepted { @accepted += 1 }
  if @pending() != before.pending() or @list.first() != before.list.first() {
    @time_up = @clock + 180
  }

  is_accepted
}

fn Model.accepts_on_floor(edit self, who: Str, act: Act) -> Bool {
  match act {
    :join_list if not @list.has(who) and not @spoken.has(who) => @list.push(who)
    :leave_list if @list.has(who) => @list.retain(it => it != who)
    :speak if @list.first() == who => @spoken.push(@list.remove(0))
    :pass_over(speaker) if @list.first() == speaker and @clock >= @time_up => _ = @list.remove(0)
    else => return false
  }

  true
}

fn Model.accepts_point(edit self, raiser: Str, speaker: Str) -> Bool {
  is_barred = @cases.any(
    it => it.speaker == speaker
      and (it.strikes or it.raiser == raiser or it.stage is :raised | :appealed)
  )
  if is_barred or not @spoken.has(speaker) { return false }
  @cases.push(Case { raiser, speaker, order: @accepted })
  true
}

fn Model.accepts_on_case(edit self, who: Str, act: Act, number: Int) -> Bool {
  is_top = @pending().last() == number
  var case = copy @cases[number - 1]
  is_voting = is_top and case.stage is :appealed
  match act {
    :rule(_, verdict, _) if is_top and case.stage is :raised => {
      case = Case { ..case, stage: :ruled, strikes: verdict is :sustained, ruled_at: @clock }
    }
    :appeal(_, _, _) if case.stage is :ruled and @clock < case.ruled_at + 180 => {
      case = Case { ..case, stage: :appealed, order: @accepted }
    }
    :vote(_, ballot) if is_voting and not case.voted.has(who) => case.vote(who, ballot)
    :close_vote(_) if is_voting and @clock >= @time_up => case.decide()
    else => return false
  }

  @cases[number - 1] = case
  true
}

fn Case.vote(edit self, who: Str, ballot: Ballot) {
  @voted.push(who)
  if ballot is :overturn { @margin += 1 }
  if ballot is :uphold { @margin -= 1 }
  left = senators.size - @voted.size
  if (@margin - left > 0) == (@margin + left > 0) { @decide() }
}

fn Case.decide(edit self) {
  @stage = :final
  if @margin > 0 { @strikes = not @strikes }
}
