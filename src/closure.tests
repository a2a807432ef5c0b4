// Closing debate, and the vote on the motion that follows. These scenes call the server directly.
import server/scenarios { kill, start, wait }
import ./account { signed_in }
import ./deciding { not_on_top }
import ./floor
import ./main { play }
import ./people
import ./senate { closure_in_doubt, debate_closed, seat, Six, six_in_session }

with scenarios

test "two to one closes debate, and the vote on the motion opens with no ballots and its whole time" {
  play(() => {
    six = closure_in_doubt()
    expect six.bo.refusal(Server.floor.speak(six.debate, "I walk."))
      .starts_with("The debate is suspended.")
    expect six.overview().turn.awaiting is :closure_votes and six.overview().turn.names == ["Di"]

    wait(4m)
    six.vote(1, :in_favor, [six.di])
    expect six.last_minutes(9) == [
      "Ed moved to close debate.",
      "Ann voted for closing debate.",
      "Ed voted for closing debate.",
      "Flo voted for closing debate.",
      "Bo voted against closing debate.",
      "Cy voted against closing debate.",
      "Di voted for closing debate.",
      "The move to close debate carried, 4 to 2.",
      "The vote on the motion opened.",
    ]

    turn = six.overview().turn
    expect turn.awaiting is :motion_votes and turn.names.size == 6
    wait(179s)
    expect six.di.refusal(Server.floor.close_division(six.debate, 2)) == "The time isn't up yet."
  })
}

test "a closure that fails returns the floor, and only its mover can't move it again" {
  play(() => {
    six = closure_in_doubt()
    Six { debate, chair, bo, di, ed, flo, .. } = six
    wait(4m)
    six.vote(1, :abstain, [di])
    expect six.last_minutes(2) == [
      "The move to close debate failed, 3 to 2, with 1 abstaining.",
      "The floor returned to Bo.",
    ]
    expect waiting(six) == ["Bo", "Di", "Cy"]

    wait(179s)
    expect chair.refusal(Server.floor.pass_over(debate, bo.id)) == "The time isn't up yet."
    expect ed.refusal(Server.floor.move_closure(debate))
      == "You've already moved to close this debate."
    expect chair.refusal(Server.floor.move_closure(debate)) == "Only a senator can do that."
    flo.send(Server.floor.move_closure(debate))
    expect di.refusal(Server.floor.move_closure(debate)).starts_with("The debate is suspended.")
  })
}

test "a closure fails at the third ballot against it" {
  play(() => {
    six = moved()
    six.vote(1, :against, [six.ann, six.bo, six.cy])
    expect six.last_minutes(2)
      == ["The move to close debate failed, 0 to 3.", "The floor returned to Bo."]
  })
}

test "a closure carries at the fourth ballot for it, and a fifth isn't counted on the motion" {
  play(() => {
    six = moved()
    six.vote(1, :in_favor, [six.ann, six.bo, six.cy, six.di])
    expect six.flo.refusal(Server.floor.vote_in_division(six.debate, 1, :in_favor)) == not_on_top
    expect six.overview().pile[0].matter is :division(shown)
      and shown.tally.question is :motion
      and shown.tally.ballots() == 0
  })
}

test "a closure that's closed with three ballots fails for want of a quorum" {
  play(() => {
    six = moved()
    six.vote(1, :in_favor, [six.ann, six.bo, six.cy])
    wait(3m)
    six.chair.send(Server.floor.close_division(six.debate, 1))
    expect six.last_minutes(2) == [
      "The move to close debate failed for want of a quorum: 3 voted, and 4 were needed. The count was 3 to 0.",
      "The floor returned to Bo.",
    ]
  })
}

test "a closure can carry when it's closed, and the motion then gets a roll of its own" {
  play(() => {
    six = moved()
    six.vote(1, :in_favor, [six.ann, six.bo, six.cy])
    six.vote(1, :against, [six.di])
    _ = seat("Gus", :senator)
    signed_in("admin").send(Server.people.set_disabled(six.flo.id, true))
    wait(3m)
    six.di.send(Server.floor.close_division(six.debate, 1))
    expect six.overview().pile[0].matter is :division(shown)
      and shown.roll.map(voter => voter.name) == ["Ann", "Bo", "Cy", "Di", "Ed", "Gus"]
  })
}

test "if no senator is left when debate is closed, the vote on the motion decides nothing" {
  play(() => {
    six = moved()
    Six { debate, chair, ann, bo, cy, di, ed, flo } = six
    six.vote(1, :in_favor, [ann, bo, cy])
    six.vote(1, :abstain, [di])
    admin = signed_in("admin")
    for senator in [ann, bo, cy, di, ed, flo] {
      admin.send(Server.people.set_role(senator.id, :observer))
    }

    for number in [1, 2] {
      wait(3m)
      chair.send(Server.floor.close_division(debate, number))
    }

    expect six.last_minutes(2)[0].starts_with("The motion wasn't decided for want of a quorum")
  })
}

test "a point interrupts the vote on the motion, and debate resumes if that has no quorum" {
  play(() => {
    six = debate_closed()
    Six { debate, chair, ann, bo, cy, di, .. } = six
    six.vote(2, :in_favor, [ann, bo])
    cy.send(Server.floor.raise_point(debate, ann.id, :decorum, "Rude."))
    wait(1h)
    expect di.refusal(Server.floor.vote_in_division(debate, 2, :in_favor)) == not_on_top
    expect chair.refusal(Server.floor.close_division(debate, 2)) == not_on_top

    chair.send(Server.floor.rule(debate, 1, :sustained, "It was."))
    expect six.last_minutes(2) == ["Ann's speech was struck.", "The vote on the motion resumed."]
    expect six.overview().turn.names == ["Cy", "Di", "Ed", "Flo"]
    wait(179s)
    expect chair.refusal(Server.floor.close_division(debate, 2)) == "The time isn't up yet."
    wait(1s)
    chair.send(Server.floor.close_division(debate, 2))
    expect six.last_minutes(2) == [
      "The motion wasn't decided for want of a quorum: 2 voted, and 4 were needed. The count was 2 to 0.",
      "The floor returned to Bo.",
    ]
    expect waiting(six) == ["Bo", "Di", "Cy"]
    bo.send(Server.floor.speak(debate, "I walk."))
  })
}

test "an appeal interrupts a closure with the same number, and neither gets the other's ballots" {
  play(() => {
    six = closure_in_doubt()
    Six { debate, chair, ann, bo, cy, di, .. } = six
    cy.send(Server.floor.raise_point(debate, ann.id, :decorum, "Rude."))
    chair.send(Server.floor.rule(debate, 1, :sustained, "It was."))
    ann.send(Server.floor.appeal(debate, 1, "It wasn't."))
    expect di.refusal(Server.floor.vote_in_division(debate, 1, :abstain)) == not_on_top
    for voter in [ann, bo, cy] { voter.send(Server.floor.vote(debate, 1, :uphold)) }
    expect six.last_minutes(1) == ["The vote on closing debate resumed."]
    expect di.refusal(Server.floor.vote(debate, 1, :abstain)) == not_on_top

    kill()
    start([])
    six.vote(1, :in_favor, [di])
    expect six.last_minutes(2)[0] == "The move to close debate carried, 4 to 2."
  })
}

// Ed has moved to close debate, and nobody has voted.
fn moved() -> Six {
  six = six_in_session()
  six.ed.send(Server.floor.move_closure(six.debate))
  six
}

fn waiting(six: Six) -> List<Text> { six.overview().speaking_list.map(listed => listed.name) }
