// Closing debate, and the vote on the motion that follows. These scenes call the server directly.
import server/scenarios { kill, start, wait }
import ./account { signed_in }
import ./floor
import ./main { play }
import ./people
import ./senate { closure_in_doubt, closure_moved, debate_closed, not_on_top, seat, Senate }

with scenarios

test "two to one closes debate, and the vote on the motion opens with no ballots and its whole time" {
  play(() => {
    senate = closure_in_doubt()
    expect senate.bo.refusal(Server.floor.speak(senate.debate, "I walk."))
      .starts_with("The debate is suspended.")
    expect senate.overview().turn.awaiting is :closure_votes
      and senate.overview().turn.names == ["Di"]

    wait(4m)
    senate.vote(1, :in_favor, [senate.di])
    expect senate.last_minutes(9) == [
      "Ed moved to close debate.",
      "Ann voted for closing debate.",
      "Ed voted for closing debate.",
      "Flo voted for closing debate.",
      "Bo voted against closing debate.",
      "Cy voted against closing debate.",
      "Di voted for closing debate.",
      "The move to close debate carried, 4 to 2.",
      "The vote on the motion opened.",
    ]

    turn = senate.overview().turn
    expect turn.awaiting is :motion_votes and turn.names.size == 6
    wait(179s)
    expect senate.di.refusal(Server.floor.close_division(senate.debate, 2))
      == "The time isn't up yet."
  })
}

test "a closure that fails returns the floor, and only its mover can't move it again" {
  play(() => {
    senate = closure_in_doubt()
    Senate { debate, chair, bo, di, ed, flo, .. } = senate
    wait(4m)
    senate.vote(1, :abstain, [di])
    expect senate.last_minutes(2) == [
      "The move to close debate failed, 3 to 2, with 1 abstaining.",
      "The floor returned to Bo.",
    ]
    expect waiting(senate) == ["Bo", "Di", "Cy"]

    wait(179s)
    expect chair.refusal(Server.floor.pass_over(debate, bo.id)) == "The time isn't up yet."
    expect ed.refusal(Server.floor.move_closure(debate))
      == "You've already moved to close this debate."
    expect chair.refusal(Server.floor.move_closure(debate)) == "Only a senator can do that."
    flo.send(Server.floor.move_closure(debate))
    expect di.refusal(Server.floor.move_closure(debate)).starts_with("The debate is suspended.")
  })
}

test "a closure fails at the third ballot against it" {
  play(() => {
    senate = closure_moved()
    senate.vote(1, :against, [senate.ann, senate.bo, senate.cy])
    expect senate.last_minutes(2)
      == ["The move to close debate failed, 0 to 3.", "The floor returned to Bo."]
  })
}

test "a closure carries at the fourth ballot for it, and a fifth isn't counted on the motion" {
  play(() => {
    senate = closure_moved()
    senate.vote(1, :in_favor, [senate.ann, senate.bo, senate.cy, senate.di])
    expect senate.flo.refusal(Server.floor.vote_in_division(senate.debate, 1, :in_favor))
      == not_on_top
    expect senate.overview().pile[0].matter is :division(shown)
      and shown.tally.question is :motion
      and shown.tally.ballots() == 0
  })
}

test "a closure that's closed with three ballots fails for want of a quorum" {
  play(() => {
    senate = closure_moved()
    senate.vote(1, :in_favor, [senate.ann, senate.bo, senate.cy])
    wait(3m)
    senate.chair.send(Server.floor.close_division(senate.debate, 1))
    expect senate.last_minutes(2) == [
      "The move to close debate failed for want of a quorum: 3 voted, and 4 were needed. The count was 3 to 0.",
      "The floor returned to Bo.",
    ]
  })
}

test "a closure can carry when it's closed, and the motion then gets a roll of its own" {
  play(() => {
    senate = closure_moved()
    senate.vote(1, :in_favor, [senate.ann, senate.bo, senate.cy])
    senate.vote(1, :against, [senate.di])
    _ = seat("Gus", :senator)
    signed_in("admin").send(Server.people.set_disabled(senate.flo.id, true))
    wait(3m)
    senate.di.send(Server.floor.close_division(senate.debate, 1))
    expect senate.overview().pile[0].matter is :division(shown)
      and shown.roll.map(voter => voter.name) == ["Ann", "Bo", "Cy", "Di", "Ed", "Gus"]
  })
}

test "if no senator is left when debate is closed, the vote on the motion decides nothing" {
  play(() => {
    senate = closure_moved()
    Senate { debate, chair, ann, bo, cy, di, ed, flo } = senate
    senate.vote(1, :in_favor, [ann, bo, cy])
    senate.vote(1, :abstain, [di])
    admin = signed_in("admin")
    for senator in [ann, bo, cy, di, ed, flo] {
      admin.send(Server.people.set_role(senator.id, :observer))
    }

    for number in [1, 2] {
      wait(3m)
      chair.send(Server.floor.close_division(debate, number))
    }

    expect senate.last_minutes(2)[0].starts_with("The motion wasn't decided for want of a quorum")
  })
}

test "a point interrupts the vote on the motion, and debate resumes if that has no quorum" {
  play(() => {
    senate = debate_closed()
    Senate { debate, chair, ann, bo, cy, di, .. } = senate
    senate.vote(2, :in_favor, [ann, bo])
    cy.send(Server.floor.raise_point(debate, ann.id, :decorum, "Rude."))
    wait(1h)
    expect di.refusal(Server.floor.vote_in_division(debate, 2, :in_favor)) == not_on_top
    expect chair.refusal(Server.floor.close_division(debate, 2)) == not_on_top

    chair.send(Server.floor.rule(debate, 1, :sustained, "It was."))
    expect senate.last_minutes(2) == ["Ann's speech was struck.", "The vote on the motion resumed."]
    expect senate.overview().turn.names == ["Cy", "Di", "Ed", "Flo"]
    wait(179s)
    expect chair.refusal(Server.floor.close_division(debate, 2)) == "The time isn't up yet."
    wait(1s)
    chair.send(Server.floor.close_division(debate, 2))
    expect senate.last_minutes(2) == [
      "The motion wasn't decided for want of a quorum: 2 voted, and 4 were needed. The count was 2 to 0.",
      "The floor returned to Bo.",
    ]
    expect waiting(senate) == ["Bo", "Di", "Cy"]
    bo.send(Server.floor.speak(debate, "I walk."))
  })
}

test "an appeal interrupts a closure with the same number, and neither gets the other's ballots" {
  play(() => {
    senate = closure_in_doubt()
    Senate { debate, chair, ann, bo, cy, di, .. } = senate
    cy.send(Server.floor.raise_point(debate, ann.id, :decorum, "Rude."))
    chair.send(Server.floor.rule(debate, 1, :sustained, "It was."))
    ann.send(Server.floor.appeal(debate, 1, "It wasn't."))
    expect di.refusal(Server.floor.vote_in_division(debate, 1, :abstain)) == not_on_top
    for voter in [ann, bo, cy] { voter.send(Server.floor.vote(debate, 1, :uphold)) }
    expect senate.last_minutes(1) == ["The vote on closing debate resumed."]
    expect di.refusal(Server.floor.vote(debate, 1, :abstain)) == not_on_top

    kill()
    start([])
    senate.vote(1, :in_favor, [di])
    expect senate.last_minutes(2)[0] == "The move to close debate carried, 4 to 2."
  })
}

fn waiting(senate: Senate) -> List<Text> {
  senate.overview().speaking_list.map(listed => listed.name)
}
