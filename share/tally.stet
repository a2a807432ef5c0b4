// The count of a vote on closing debate or on the motion: what it comes to, and how that's said.
import ./terms { Question }

// `missing` counts those on the roll who haven't voted.
pub data Tally {
  question: Question,
  in_favor: Size,
  against: Size,
  abstaining: Size,
  missing: Size,
}

pub type Outcome = carried | lost | no_quorum

pub fn Tally.ballots(self) -> Int { @in_favor + @against + @abstaining }
pub fn Tally.roll_size(self) -> Int { @ballots() + @missing }

// The fewest ballots that are more than half of the roll.
pub fn Tally.quorum(self) -> Int { @roll_size() / 2 + 1 }

// What the vote comes to if it ends now.
pub fn Tally.outcome(self) -> Outcome {
  if @ballots() >= @quorum() {
    return if carries(@question, @in_favor, @against) { :carried } else { :lost }
  }

  // A closure can be voted down before it has a quorum.
  if @question is :closure and not @could_carry() { :lost } else { :no_quorum }
}

// Whether the vote ends without waiting for its time. Senators want their votes on the motion to be
// on the record, so that one waits for them all.
pub fn Tally.ends_early(self) -> Bool {
  match @question {
    :closure => not @could_carry() or carries(:closure, @in_favor, @against + @missing)
    :motion => @missing == 0
  }
}

fn Tally.could_carry(self) -> Bool { carries(@question, @in_favor + @missing, @against) }

fn carries(question: Question, in_favor: Int, against: Int) -> Bool {
  match question {
    :closure => in_favor >= 1 and in_favor >= 2 * against
    :motion => in_favor > against
  }
}

// ## In words

// For comes first, whichever side won.
pub fn Tally.score(self) -> Text {
  if @abstaining == 0 { return "{@in_favor} to {@against}" }
  "{@in_favor} to {@against}, with {@abstaining} abstaining"
}

// How a finished vote is announced, on the screen and in the minutes.
pub fn Tally.announcement(self) -> Text {
  words = outcome_words(@question, @outcome())
  if @outcome() is not :no_quorum { return "{words}, {@score()}." }
  needed = @quorum().with_noun("was", "were")
  "{words} for want of a quorum: {@ballots()} voted, and {needed} needed. The count was {@score()}."
}

table outcome_words(question: Question, outcome: Outcome) -> Str {
  :closure | :carried   => "The move to close debate carried"
  :closure | _          => "The move to close debate failed"
  :motion  | :carried   => "The motion was carried"
  :motion  | :lost      => "The motion was lost"
  :motion  | :no_quorum => "The motion wasn't decided"
}
