// A debate as it's saved, and what can be read from one. People appear in it by their account ids.
import ../share/tally { Tally }
import ../share/terms { Background, Ground, Motion, Pace }
import ./consistency { is_consistent }
import ./matters { Appeal, Division, Matter, Point, Ruling }
import ./striking { should_be_struck, was_rejected }

// A senator speaks only once, so a speech is known by its speaker. Its words are saved apart.
pub data Speech { speaker: Text, at: Moment }

pub data Debate {
  motion: Motion,
  background: Background,
  pace: Pace,
  chair: Text,
  opened_at: Moment,
  // When the chamber began to wait for whoever has to act now.
  waiting_since: Moment,
  // The senator at its head has the floor.
  speaking_list: List<Text> = [],
  speeches: List<Speech> = [],
  // The matters that are pending, with the topmost last. While it has any, the debate is suspended.
  pile: List<Matter> = [],
  points_raised: Int = 0,
  rulings: List<Ruling> = [],
  decided_appeals: List<Appeal> = [],
  finished_divisions: List<Division> = [],
  is_adjourned: Bool = false,
}

pub fn Debate.new(
  motion: Motion,
  background: Background,
  pace: Pace,
  chair: Str,
  now: Moment,
) -> Debate {
  Debate { motion, background, pace, chair, opened_at: now, waiting_since: now }
}

// The id of everyone who appears in the debate, once nothing is pending. Some come more than once.
pub fn Debate.people(self) -> List<Text> {
  [@chair]
    + @speaking_list
    + @speeches.map(speech => speech.speaker)
    + @rulings.flat_map(ruling => ruling.people())
    + @decided_appeals.flat_map(appeal => appeal.people())
    + @finished_divisions.flat_map(division => division.people())
}

pub fn Debate.has_floor(self, senator: Str) -> Bool { @speaking_list.first() == senator }

pub fn Debate.has_spoken(self, senator: Str) -> Bool {
  @speeches.any(speech => speech.speaker == senator)
}

// When the time is up for whoever has to act now.
pub fn Debate.deadline(self) -> Moment { @waiting_since + @pace.limit }

// When the wait to adjourn after the latest speech will be over, or none if there's no such wait.
pub fn Debate.speech_wait_end(self, now: Moment) -> Moment? {
  end = (try @speeches.map(speech => speech.at).max()) + @pace.limit
  if now < end { end } else { none }
}

// When the debate will have been open long enough to put the question, or none if it has been.
pub fn Debate.opening_wait_end(self, now: Moment) -> Moment? {
  end = @opened_at + @pace.limit
  if now < end { end } else { none }
}

pub fn Debate.is_suspended(self) -> Bool { not @pile.is_empty() }

// How many levels down the debate is. An appeal is one level above the point that it arose from.
pub fn Debate.depth(self) -> Int { @pile.size + @pile.count(matter => matter is :appeal(_)) }

// The point that's on top of the pile, if it has this number.
pub fn Debate.top_point(self, number: Int) -> Point? {
  if @pile.last() is some(:point(point)) and point.number == number { point } else { none }
}

// The appeal that's on top of the pile, if it arose from the point with this number.
pub fn Debate.top_appeal(self, number: Int) -> Appeal? {
  if @pile.last() is some(:appeal(appeal)) and appeal.ruling.point.number == number {
    appeal
  } else {
    none
  }
}

// The division that's on top of the pile, if it has this number.
pub fn Debate.top_division(self, number: Int) -> Division? {
  if @pile.last() is some(:division(division)) and division.number == number {
    division
  } else {
    none
  }
}

// The count by which the motion was carried or lost. No division follows the one that decides it.
pub fn Debate.decision(self) -> Tally? {
  last = try @finished_divisions.last()
  if last.decides_motion() { last.tally() } else { none }
}

pub fn Debate.is_decided(self) -> Bool { @decision() is not none }

pub fn Debate.has_moved_closure(self, senator: Str) -> Bool {
  @finished_divisions.any(division => division.question is :closure and division.opener == senator)
}

pub fn Debate.ruling(self, number: Int) -> Ruling? {
  @rulings.first_where(ruling => ruling.point.number == number)
}

pub fn Debate.decided_appeal(self, number: Int) -> Appeal? {
  @decided_appeals.first_where(appeal => appeal.ruling.point.number == number)
}

pub fn Debate.was_appealed(self, number: Int) -> Bool {
  @decided_appeal(number) is not none
    or @pile.any(matter => matter is :appeal(appeal) and appeal.ruling.point.number == number)
}

pub fn Debate.appeal_deadline(self, ruling: Ruling) -> Moment { ruling.at + @pace.limit }

pub fn Debate.is_open_to_appeal(self, ruling: Ruling, now: Moment) -> Bool {
  now < @appeal_deadline(ruling) and not @was_appealed(ruling.point.number)
}

pub fn Debate.is_challenged(self, speaker: Str) -> Bool {
  @pile.any(matter => matter.origin()?.complaint.speaker == speaker)
}

pub fn Debate.rulings_on(self, speaker: Str) -> List<Ruling> {
  @rulings.filter(ruling => ruling.point.complaint.speaker == speaker)
}

// Overturning a ruling reverses it, whichever way it went. Until then it's in force.
pub fn Debate.is_struck(self, speaker: Str) -> Bool {
  claim if is_consistent(self) { result == should_be_struck(self, speaker) }

  // Nobody is silenced unless the chair or the chamber has found against their own speech.
  claim if result {
    any ruling in @rulings {
      ruling.point.complaint.speaker == speaker
        and (ruling.verdict is :sustained or any appeal in @decided_appeals {
          appeal.ruling.point.number == ruling.point.number and appeal.overturns()
        })
    }
  }

  @rulings.any(ruling => {
    ruling.point.complaint.speaker == speaker
      and (ruling.verdict is :sustained) != @is_overturned(ruling)
  })
}

fn Debate.is_overturned(self, ruling: Ruling) -> Bool {
  @decided_appeal(ruling.point.number) is some(appeal) and appeal.overturns()
}

// Whether the chamber has rejected a point against this speech on this ground.
pub fn Debate.has_rejected(self, speaker: Str, ground: Ground) -> Bool {
  claim result == was_rejected(self, speaker, ground)

  @decided_appeals.any(appeal => {
    complaint = appeal.ruling.point.complaint
    complaint.speaker == speaker and complaint.ground == ground and appeal.rejects_point()
  })
}

pub fn Debate.rejected_grounds(self, speaker: Str) -> List<Ground> {
  Ground.all.filter(ground => @has_rejected(speaker, ground))
}
