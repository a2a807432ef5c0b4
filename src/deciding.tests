// The vote on the motion. These scenes call the server directly, as anyone could.
import server/scenarios { wait }
import ../share/terms { Stance }
import ./account { signed_in }
import ./agenda
import ./floor
import ./main { play }
import ./people
import ./senate { not_on_top, question_put, seat, Senate }

with scenarios

const is_decided = "The motion has been decided, so the floor is closed."

test "the vote on the motion waits for its whole roll, and its decision closes the floor" {
  play(() => {
    senate = question_put()
    Senate { debate, chair, ann, bo, cy, di, ed, flo } = senate
    senate.vote(1, :in_favor, [ann, bo, cy, di])
    expect senate.overview().turn.names == ["Ed", "Flo"]
    expect ann.refusal(Server.floor.vote_in_division(debate, 1, :against))
      == "You've already cast your ballot in this vote."

    senate.vote(1, :against, [ed])
    senate.vote(1, :abstain, [flo])
    expect senate.last_minutes(8) == [
      "Cleo put the question.",
      "Ann voted for the motion.",
      "Bo voted for the motion.",
      "Cy voted for the motion.",
      "Di voted for the motion.",
      "Ed voted against the motion.",
      "Flo abstained on the motion.",
      "The motion was carried, 4 to 1, with 1 abstaining.",
    ]
    expect bo.refusal(Server.floor.join_list(debate)) == is_decided
    expect bo.refusal(Server.floor.move_closure(debate)) == is_decided
    expect chair.refusal(Server.floor.put_question(debate)) == is_decided
  })
}

test "without a quorum nothing is decided, and a later vote starts afresh" {
  play(() => {
    senate = question_put()
    Senate { debate, chair, ann, bo, cy, di, ed, .. } = senate
    senate.vote(1, :in_favor, [ann, bo])
    senate.vote(1, :against, [cy])
    wait(179s)
    expect chair.refusal(Server.floor.adjourn(debate, [])).starts_with("The debate is suspended.")
    for closer in [chair, di] {
      expect closer.refusal(Server.floor.close_division(debate, 1)) == "The time isn't up yet."
    }

    wait(1s)
    di.send(Server.floor.close_division(debate, 1))
    expect senate.last_minutes(3) == [
      "Di closed the vote, as its time was up.",
      "The motion wasn't decided for want of a quorum: 3 voted, and 4 were needed. The count was 2 to 1.",
      "The debate resumed.",
    ]

    chair.send(Server.floor.put_question(debate))
    expect ed.refusal(Server.floor.vote_in_division(debate, 1, :in_favor)) == not_on_top
    expect senate.overview().turn.names == ["Ann", "Bo", "Cy", "Di", "Ed", "Flo"]
    wait(3m)
    expect ed.refusal(Server.floor.close_division(debate, 1)) == not_on_top
  })
}

test "a late ballot counts, an abstention makes the quorum, and a tie loses" {
  play(() => {
    senate = question_put()
    (stance, outcome) = each(
      (Stance.abstain, "The motion was carried, 2 to 1, with 1 abstaining."),
      (Stance.against, "The motion was lost, 2 to 2."),
    )
    senate.vote(1, :in_favor, [senate.ann, senate.bo])
    senate.vote(1, :against, [senate.cy])
    wait(4m)
    senate.vote(1, stance, [senate.di])
    senate.di.send(Server.floor.close_division(senate.debate, 1))
    expect senate.last_minutes(1) == [outcome]
  })
}

test "if everyone abstains, the motion is lost" {
  play(() => {
    senate = question_put()
    senate.vote(1, :abstain, [senate.ann, senate.bo, senate.cy, senate.di, senate.ed, senate.flo])
    expect senate.last_minutes(1) == ["The motion was lost, 0 to 0, with 6 abstaining."]
  })
}

test "the roll and the quorum are fixed when the vote opens" {
  play(() => {
    senate = question_put()
    Senate { debate, chair, ann, bo, cy, di, ed, flo } = senate
    (gus, admin) = (seat("Gus", :senator), signed_in("admin"))
    for senator in [ed, flo] { admin.send(Server.people.set_disabled(senator.id, true)) }

    voting = Server.floor.vote_in_division(debate, 1, :in_favor)
    expect gus.refusal(voting).starts_with("Only those who were senators when this vote opened")
    for outsider in [chair, seat("Olga", :observer)] {
      expect outsider.refusal(voting) == "Only a senator can do that."
    }

    expect senate.overview().pile[0].matter is :division(shown) and shown.tally.quorum() == 4
    senate.vote(1, :in_favor, [ann, bo])
    senate.vote(1, :against, [cy])
    senate.vote(1, :abstain, [di])
    expect senate.overview().turn.awaiting is :motion_votes
      and senate.overview().turn.names.is_empty()
    wait(3m)
    ann.send(Server.floor.close_division(debate, 1))
    expect senate.last_minutes(1) == ["The motion was carried, 2 to 1, with 1 abstaining."]
  })
}

test "the question can't be put with no senator to vote" {
  play(() => {
    chair = seat("Cleo", :chair)
    debate = chair.send(Server.agenda.open("Tea", "", :meeting))
    signed_in("admin").send(Server.people.invite("Ed", "ed@example.com", :senator))
    wait(3m)
    expect chair.refusal(Server.floor.put_question(debate))
      == "The question can't be put, as there's no senator to vote."
    _ = seat("Ann", :senator)
    chair.send(Server.floor.put_question(debate))
  })
}
