// What's true of every saved debate, whatever its history. safeguards.stet is about one change at a
// time. Speakers and the numbers of points are used as keys everywhere, and this says that they can
// be.
import ./debate { Debate }

pub fn is_consistent(debate: Debate) -> Bool {
  has_each_senator_once(debate)
    and has_each_point_once(debate)
    and has_each_appeal_once(debate)
    and has_divisions_in_order(debate)
}

// A senator has at most one speech or one place on the list, and never both.
fn has_each_senator_once(debate: Debate) -> Bool {
  Debate { speaking_list, speeches, .. } = debate
  all_pairs(speaking_list, (a, b) => a != b)
    and all_pairs(speeches, (a, b) => a.speaker != b.speaker)
    and speeches.all(speech => not speaking_list.has(speech.speaker))
}

// Each point that was raised is either pending or ruled on, under a number of its own.
fn has_each_point_once(debate: Debate) -> Bool {
  Debate { pile, rulings, points_raised, .. } = debate
  points_raised == rulings.size + pile.count(matter => matter is :point(_))
    and pile.all(matter => matter is :division(_) or 1 <= matter.number() <= points_raised)
    and rulings.all(ruling => 1 <= ruling.point.number <= points_raised)
    and all_pairs(pile, (a, b) => a.origin()?.number != b.origin()?.number)
    and all_pairs(rulings, (a, b) => a.point.number != b.point.number)
    and pile.all(matter => match matter {
      :point(point) => rulings.all(ruling => ruling.point.number != point.number)
      :appeal(appeal) => rulings.has(appeal.ruling)
      :division(_) => true
    })
}

// A decided appeal is against a ruling on the record, which has no other appeal.
fn has_each_appeal_once(debate: Debate) -> Bool {
  Debate { pile, rulings, decided_appeals, .. } = debate
  all_pairs(decided_appeals, (a, b) => a.ruling.point.number != b.ruling.point.number)
    and decided_appeals.all(appeal => {
      rulings.has(appeal.ruling)
        and pile.all(matter => matter.origin()?.number != appeal.ruling.point.number)
    })
}

// Divisions are held one at a time under all other business, and none follows a decision.
fn has_divisions_in_order(debate: Debate) -> Bool {
  Debate { pile, finished_divisions: finished, .. } = debate
  are_finished_in_order = every i, division in finished {
    division.number == i + 1 and (i == finished.size - 1 or not division.decides_motion())
  }

  are_finished_in_order and every i, matter in pile {
    matter is not :division(_)
      or (i == 0 and matter.number() == finished.size + 1 and not debate.is_decided())
  }
}

fn all_pairs<T>(items: [T], are_apart: fn(T, T) -> Bool) -> Bool {
  every i in 0..items.size {
    every j in 0..i { are_apart(items[i], items[j]) }
  }
}
