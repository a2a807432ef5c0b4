// The chamber's vocabulary, which the server and the page share. A form shows the message that
// follows each `where`.

pub type Motion = Text
  where not it.is_blank() and it.char_count() <= 200, "State the motion in up to 200 characters."

pub type Background = Text
  where it.char_count() <= 2_000, "Keep the background to 2,000 characters."

// A debate's time limit is how long a senator gets to speak, to appeal a ruling or to vote.
pub table Pace | limit: Duration | label: Str   | suits: Str {
  meeting      | 3m              | "3 minutes"  | "a live meeting"
  evening      | 30m             | "30 minutes" | "an evening"
  week         | 24h             | "24 hours"   | "a week between meetings"
}

pub const longest_speech = 4_000

pub type SpeechText = Text
  where not it.is_blank() and it.char_count() <= longest_speech,
    "Write a speech of up to 4,000 characters."

// The rules of debate, one of which a point of order says that a speech broke.
pub table Ground | title: Str            | wording: Str {
  relevance      | "Relevance"           | "Keep to the motion."
  personalities  | "No personal attacks" | "Answer the argument, and leave people's character and motives alone."
  decorum        | "Decorum"             | "Use language that's fit for the chamber."
  accuracy       | "Fair quotation"      | "Don't misstate what someone has said."
  confidence     | "Confidentiality"     | "Don't reveal private or closed-session matters."
  bylaws         | "The bylaws"          | "Follow the senate's other rules. Say which one."
}

pub type Reason = Text
  where not it.is_blank() and it.char_count() <= 600, "Give a reason of up to 600 characters."

// What becomes of a point of order. If it's sustained, the speech is struck.
pub type Verdict = sustained | overruled

// A senator's vote on an appeal, which says what should become of the ruling.
pub table Ballot | label: Str {
  uphold         | "Uphold"
  overturn       | "Overturn"
  abstain        | "Abstain"
}

// What the chamber can vote on, besides an appeal. Closure is the closing of debate.
pub table Question | subject: Str {
  closure          | "closing debate"
  motion           | "the motion"
}

// A senator's vote on such a question.
pub table Stance | label: Str {
  in_favor       | "For"
  against        | "Against"
  abstain        | "Abstain"
}
