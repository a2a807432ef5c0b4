import ./in_order { Refusal }

// ## The floor

test "senators speak in the order that they joined, once each" {
  var sitting = Sitting()
  expect sitting.act("cy", :speak) fails Refusal.not_your_turn
  expect sitting.act("cy", :join_list) fails Refusal.already_listed
  expect sitting.act("ann", each(Act.join_list, Act.speak)) fails Refusal.already_spoke
  for senator in ["bo", "cy"] { sitting.act(senator, :speak) }
  expect sitting.debate.speeches.map(speech => speech.speaker) == ["ann", "bo", "cy"]
  expect sitting.debate.speaking_list == ["di"]
}

test "a senator who leaves the list joins it again at its end" {
  var sitting = Sitting()
  sitting.act("cy", :leave_list)
  expect sitting.act("cy", :leave_list) fails Refusal.not_listed
  sitting.act("cy", :join_list)
  expect sitting.debate.speaking_list == ["bo", "di", "cy"]
}

test "neither the chair nor an observer can join the list" {
  var sitting = Sitting()
  expect sitting.act(each("chair", "observer"), :join_list) fails Refusal.not_a_senator
}

test "the chair can pass over a speaker only once their own time is up" {
  var sitting = Sitting()
  sitting.now += 179s
  sitting.act("ed", :join_list)
  expect sitting.act("chair", :pass_over("bo")) fails Refusal.time_is_not_up
  sitting.now += 1s
  expect sitting.act(each("cy", "deputy"), :pass_over("bo")) fails Refusal.not_the_chair
  sitting.act("chair", :pass_over("bo"))
  expect sitting.act("chair", :pass_over("bo")) fails Refusal.floor_has_moved
  expect sitting.act("chair", :pass_over("cy")) fails Refusal.time_is_not_up
  expect sitting.debate.speaking_list == ["cy", "di", "ed"]
}

// ## Helpers

pub data Sitting { debate: Debate, now: Moment }

// Ann has spoken, Bo has the floor, and Cy and Di are waiting. The time limit is three minutes.
pub fn Sitting.new() -> Sitting {
  now = Moment.epoch()
  var sitting = Sitting { debate: Debate("Fund the night bus", "", :meeting, "chair", now), now }
  for senator in ["ann", "bo", "cy", "di"] { sitting.act(senator, :join_list) }
  sitting.act("ann", :speak)
  sitting
}

pub fn Sitting.act(edit self, id: Str, act: Act) {
  @debate = apply(@debate, actor_named(id), act, @now)
}

pub fn actor_named(id: Str) -> Actor {
  Actor {
    id,
    role: match id {
      "chair" | "deputy" => :chair
      "observer" => :observer
      "admin" => :admin
      else => :senator
    },
  }
}
