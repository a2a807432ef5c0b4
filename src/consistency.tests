// The proof that every debate is consistent would still pass if `is_consistent` asked for less.
import ./matters { Division }
import ./procedure { closure_moved, motion_carried, motion_open, Sitting, two_points }

test "a senator is in a debate once" {
  expect not is_consistent_after(debate => debate.speaking_list.push(each("di", "ann")))
  expect not is_consistent_after(debate => debate.speeches[1].speaker = "ann")
}

test "no point goes missing, and no two share a number" {
  expect is_consistent_after(_ => {})
  expect not is_consistent_after(debate => debate.pile.truncate(1))
  expect not is_consistent_after(debate => {
    if edit debate.pile[1] is :point(point) { point.number = each(0, 1, 2, 3, 5) }
  })

  expect not is_consistent_after(debate => debate.rulings[0].point.number = each(0, 1, 3, 4, 5))
}

test "an appeal is against a ruling that was made, and is its only one" {
  expect not is_consistent_after(debate => debate.rulings[each(1, 2)].verdict = :sustained)
  expect not is_consistent_after(debate => debate.pile.push(copy debate.pile[0]))
  expect not is_consistent_after(debate => {
    appeal = copy debate.decided_appeals[0]
    if each(true, false) {
      debate.decided_appeals.push(appeal)
    } else {
      debate.pile.push(:appeal(appeal))
    }
  })
}

test "divisions are numbered in order, lie under all else, and never follow a decision" {
  (open, decided) = (motion_open().debate, motion_carried().debate)
  expect is_consistent(open) and is_consistent(decided)
  expect not is_consistent(Debate { ..open, pile: closure_moved().debate.pile })
  expect not is_consistent_after(debate => debate.pile.push(closure_moved().debate.pile[0]))

  (closure, motion) = (decided.finished_divisions[0], decided.finished_divisions[1])
  third = Division { ..motion, number: 3 }
  expect not is_consistent(Debate { ..decided, finished_divisions: [closure, third] })
  expect not is_consistent(Debate { ..decided, finished_divisions: [closure, motion, third] })
  expect not is_consistent(Debate { ..decided, pile: [:division(third)] })
}

// The chair has overruled points 2, 1 and 3. The ruling on point 1 was upheld, and that on point 3
// is under appeal, with point 4 on top of it.
fn is_consistent_after(make_edit: fn(edit Debate)) -> Bool {
  var sitting = two_points()
  for point in [2, 1] { sitting.rule(point, :overruled) }
  sitting.appeal("cy", 1)
  for senator in ["ann", "bo"] { sitting.act(senator, :vote(1, :uphold)) }
  sitting.challenge("di", "ann", ground: :relevance)
  sitting.rule(3, :overruled)
  sitting.appeal("di", 3)
  sitting.challenge("cy", "bo")
  make_edit(edit sitting.debate)
  is_consistent(sitting.debate)
}
