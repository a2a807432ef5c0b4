// A debate's minutes, which are written as each act happens. They never quote a speech, since it
// may be struck later.
import server/backend { User }
import ../share/terms { Stance }
import ./access
import ./acts { Act }
import ./debate { Debate }
import ./matters { Appeal }
import ./names { name_of, without_direction_controls }
import ./safeguards { Change }
import ./state { Minute, State }

// ## Writing

pub fn note_opening(edit db: State, id: Str, debate: Debate) {
  text: Text = "{name_of(db, debate.chair)} opened the debate."
  append(edit db, id, Minute { at: debate.opened_at, depth: 0, text })
}

pub fn note_act(edit db: State, id: Str, act: Act, change: Change) {
  // The rules about the minutes are proved from these, whatever the lines say.
  spec first = (old db).minutes.count_in(:under(id))
  claim identical(db, State { ..old db, minutes: db.minutes })
    and db.minutes.count_in(:under(id)) > first
  claim every key: (Text, Int) {
    identical(db.minutes.row(key), (old db).minutes.row(key))
      or (key.0 == id
        and first <= key.1 < db.minutes.count_in(:under(id))
        and (old db).minutes.row(key) is none
        and db.minutes.row(key)?.at == change.now)
  }

  (at, depth) = (change.now, max(change.was.depth(), change.next.depth()))
  text: Text = "{name_of(db, change.actor.id)} {deed(db, act, change)}."
  append(edit db, id, Minute { at, depth, text })
  for outcome in outcomes(db, change) { append(edit db, id, Minute { at, depth, text: outcome }) }
  if change.next.pile.size < change.was.pile.size and resumption(db, change.next) is some(resumed) {
    append(edit db, id, Minute { at, depth: change.next.depth(), text: resumed })
  }
}

fn append(edit db: State, id: Str, minute: Minute) {
  db.minutes.insert((id, db.minutes.count_under(id)), minute)
}

fn deed(db: State, act: Act, change: Change) -> Text {
  match act {
    :join_list => "joined the speaking list"
    :leave_list => "left the speaking list"
    :speak => "spoke"
    :pass_over(speaker) => "passed over {name_of(db, speaker)}, whose time was up"
    :raise_point(complaint) => {
      speaker = name_of(db, complaint.speaker)
      "raised point of order {change.next.points_raised} on {speaker}'s speech ({complaint.ground.title})"
    }
    :rule(point, verdict, _) => "{verdict.name} point {point}"
    :appeal(point, _, _) => "appealed the ruling on point {point}"
    :vote(_, :abstain) => "abstained"
    :vote(_, ballot) => "voted to {ballot.name}"
    :close_vote(_) | :close_division(_, _) => "closed the vote, as its time was up"
    :move_closure(_) => "moved to close debate"
    :put_question(_) => "put the question"
    :vote_in_division(number, stance, _) => {
      division = change.was.top_division(number) else panic("only the top division is voted in")
      "{ballot_words(stance)} {division.question.subject}"
    }
    :take_chair => "took the chair"
    :adjourn(_) => "adjourned the debate"
  }
}

table ballot_words(stance: Stance) -> Str {
  :in_favor => "voted for"
  :against  => "voted against"
  :abstain  => "abstained on"
}

fn outcomes(db: State, change: Change) -> List<Text> {
  Change { was, next, .. } = change
  if next.finished_divisions.get(was.finished_divisions.size) is some(division) {
    result = division.tally().announcement()
    return if division.closes_debate() {
      [result, "The vote on the motion opened."]
    } else {
      [result]
    }
  }

  // Unless a point or an appeal has left the pile, nothing has been settled.
  point = was.pile.get(next.pile.size)?.origin() else return []
  var lines = next.decided_appeals[was.decided_appeals.size..].map(result_of)
  speaker = point.complaint.speaker
  fate: Str = match (was.is_struck(speaker), next.is_struck(speaker)) {
    (false, true) => "was struck"
    (true, false) => "was restored"
    (true, true) => "remained struck"
    (false, false) => "stood"
  }

  lines.push("{name_of(db, speaker)}'s speech {fate}.")
  lines
}

fn result_of(appeal: Appeal) -> Text {
  (uphold, overturn) = (appeal.votes(:uphold), appeal.votes(:overturn))
  if appeal.overturns() {
    return "The chamber overturned the ruling, {overturn} to {uphold}."
  }

  "The chamber upheld the ruling, {uphold} to {overturn}."
}

// Once the motion is decided, there's no floor to return to.
fn resumption(db: State, debate: Debate) -> Text? {
  match debate.pile.last() {
    some(:point(point)) => "Business returned to point {point.number}."
    some(:appeal(appeal)) => "The vote on point {appeal.ruling.point.number} resumed."
    some(:division(division)) => "The vote on {division.question.subject} resumed."
    none => {
      if debate.is_decided() { return none }
      speaker = debate.speaking_list.first() else return "The debate resumed."
      "The floor returned to {name_of(db, speaker)}."
    }
  }
}

// ## Reading

const page_size = 500

pub data Line { at: Moment, depth: Int, text: Text }

// `next` is what to pass as `after` for the following page, if there is one.
pub data MinutesPage { motion: Text, lines: List<Line>, next: Text? }

export query of_debate(_user: User, db: State, id: Text, after: Text?) -> MinutesPage {
  debate = access.debate(db, id)
  page = db.minutes.all().under(id).page(after else "", page_size, (_, minute) => Line {
    at: minute.at,
    depth: minute.depth,
    text: without_direction_controls(minute.text),
  })

  MinutesPage { motion: debate.motion, lines: page.items, next: page.next }
}
