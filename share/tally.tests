test "a quorum is more than half of the roll" {
  expect [0, 1, 2, 5, 6, 7].map(size => counted(:motion, 0, 0, 0, size).quorum())
    == [1, 1, 2, 3, 4, 4]
}

test announced {
  :motion, 4, 1, 1, 0  => "The motion was carried, 4 to 1, with 1 abstaining."
  :motion, 1, 0, 3, 2  => "The motion was carried, 1 to 0, with 3 abstaining."
  :motion, 2, 2, 0, 2  => "The motion was lost, 2 to 2."
  :motion, 1, 3, 0, 2  => "The motion was lost, 1 to 3."
  :motion, 0, 0, 6, 0  => "The motion was lost, 0 to 0, with 6 abstaining."
  :closure, 4, 2, 0, 0 => "The move to close debate carried, 4 to 2."
  :closure, 3, 2, 1, 0 => "The move to close debate failed, 3 to 2, with 1 abstaining."
  :closure, 0, 0, 6, 0 => "The move to close debate failed, 0 to 0, with 6 abstaining."
  :closure, 0, 3, 0, 3 => "The move to close debate failed, 0 to 3."
}

test "a vote with no quorum says how many were needed" {
  expect announced(:motion, 2, 1, 0, 3)
    == "The motion wasn't decided for want of a quorum: 3 voted, and 4 were needed. The count was 2 to 1."
  expect announced(:motion, 0, 0, 0, each(0, 1))
    == "The motion wasn't decided for want of a quorum: 0 voted, and 1 was needed. The count was 0 to 0."
  expect announced(:closure, 3, 0, 0, 3)
    == "The move to close debate failed for want of a quorum: 3 voted, and 4 were needed. The count was 3 to 0."
}

test "a closure ends early just when every way to finish it comes to the same" {
  tally = counted(:closure, each(0..6), each(0..4), each(0..3), each(0..5))
  var endings = Set<Bool>()
  for more_for in 0..=tally.missing {
    for more_against in 0..=tally.missing - more_for {
      for more_abstaining in 0..=tally.missing - more_for - more_against {
        (in_favor, against) = (tally.in_favor + more_for, tally.against + more_against)
        ballots = in_favor + against + tally.abstaining + more_abstaining
        endings.add(2 * ballots > tally.roll_size() and in_favor > 0 and in_favor >= 2 * against)
      }
    }
  }

  expect tally.ends_early() == (endings.size == 1)
  expect endings.has(tally.outcome() is :carried)
}

test "the vote on the motion waits for its whole roll" {
  expect not counted(:motion, 5, 0, 0, 1).ends_early()
  expect counted(:motion, 5, 0, 1, 0).ends_early()
}

fn counted(
  question: Question,
  in_favor: Size,
  against: Size,
  abstaining: Size,
  missing: Size,
) -> Tally {
  Tally { question, in_favor, against, abstaining, missing }
}

fn announced(
  question: Question,
  in_favor: Size,
  against: Size,
  abstaining: Size,
  missing: Size,
) -> Text {
  counted(question, in_favor, against, abstaining, missing).announcement()
}
