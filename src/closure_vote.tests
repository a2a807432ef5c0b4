// The vote on closing debate, up to the opening of the vote on the motion. motion_vote.tests goes
// on from there.
import test_tabs { css }
import server/scenarios { kill, start, wait }
import ./account { signed_in }
import ./floor
import ./main { play }
import ./people
import ./senate {
  catch_up, closure_in_doubt, closure_moved, headline, in_session, not_on_top, pile_shown,
  roll_call, seat, Senate, speaking_list,
}

with scenarios, test_tabs

// ## Calling the server directly, as anyone could

test "two to one closes debate, and the vote on the motion opens with no ballots and its whole time" {
  play(() => {
    senate = closure_in_doubt()
    expect senate.bo.refusal(Server.floor.speak(senate.debate, "I walk."))
      .starts_with("The debate is suspended.")
    expect senate.overview().turn.awaiting is :closure_votes
      and senate.overview().turn.names == ["Di"]

    wait(4m)
    senate.vote(1, :in_favor, [senate.di])
    expect senate.last_minutes(9) == [
      "Ed moved to close debate.",
      "Ann voted for closing debate.",
      "Ed voted for closing debate.",
      "Flo voted for closing debate.",
      "Bo voted against closing debate.",
      "Cy voted against closing debate.",
      "Di voted for closing debate.",
      "The move to close debate carried, 4 to 2.",
      "The vote on the motion opened.",
    ]

    turn = senate.overview().turn
    expect turn.awaiting is :motion_votes and turn.names.size == 6
    wait(179s)
    expect senate.di.refusal(Server.floor.close_division(senate.debate, 2))
      == "The time isn't up yet."
  })
}

test "a closure that fails returns the floor, and only its mover can't move it again" {
  play(() => {
    senate = closure_in_doubt()
    Senate { debate, chair, bo, di, ed, flo, .. } = senate
    wait(4m)
    senate.vote(1, :abstain, [di])
    expect senate.last_minutes(2) == [
      "The move to close debate failed, 3 to 2, with 1 abstaining.",
      "The floor returned to Bo.",
    ]
    expect senate.waiting() == ["Bo", "Di", "Cy"]

    wait(179s)
    expect chair.refusal(Server.floor.pass_over(debate, bo.id)) == "The time isn't up yet."
    expect ed.refusal(Server.floor.move_closure(debate))
      == "You've already moved to close this debate."
    expect chair.refusal(Server.floor.move_closure(debate)) == "Only a senator can do that."
    flo.send(Server.floor.move_closure(debate))
    expect di.refusal(Server.floor.move_closure(debate)).starts_with("The debate is suspended.")
  })
}

test "a closure fails at the third ballot against it" {
  play(() => {
    senate = closure_moved()
    senate.vote(1, :against, [senate.ann, senate.bo, senate.cy])
    expect senate.last_minutes(2)
      == ["The move to close debate failed, 0 to 3.", "The floor returned to Bo."]
  })
}

test "a closure carries at the fourth ballot for it, and a fifth isn't counted on the motion" {
  play(() => {
    senate = closure_moved()
    senate.vote(1, :in_favor, [senate.ann, senate.bo, senate.cy, senate.di])
    expect senate.flo.refusal(Server.floor.vote_in_division(senate.debate, 1, :in_favor))
      == not_on_top
    expect senate.overview().pile[0].matter is :division(shown)
      and shown.tally.question is :motion
      and shown.tally.ballots() == 0
  })
}

test "a closure stays open through five abstentions, and one ballot for it then carries it" {
  play(() => {
    senate = closure_moved()
    senate.vote(1, :abstain, [senate.ann, senate.bo, senate.cy, senate.di, senate.ed])
    expect senate.overview().turn.awaiting is :closure_votes
    senate.vote(1, :in_favor, [senate.flo])
    expect senate.last_minutes(2) == [
      "The move to close debate carried, 1 to 0, with 5 abstaining.",
      "The vote on the motion opened.",
    ]
  })
}

test "a closure that's closed with three ballots fails for want of a quorum" {
  play(() => {
    senate = closure_moved()
    senate.vote(1, :in_favor, [senate.ann, senate.bo, senate.cy])
    wait(3m)
    senate.chair.send(Server.floor.close_division(senate.debate, 1))
    expect senate.last_minutes(2) == [
      "The move to close debate failed for want of a quorum: 3 voted, and 4 were needed. The count was 3 to 0.",
      "The floor returned to Bo.",
    ]
  })
}

test "a closure can carry when it's closed, and the motion then gets a roll of its own" {
  play(() => {
    senate = closure_moved()
    senate.vote(1, :in_favor, [senate.ann, senate.bo, senate.cy])
    senate.vote(1, :against, [senate.di])
    _ = seat("Gus", :senator)
    signed_in("admin").send(Server.people.set_disabled(senate.flo.id, true))
    wait(3m)
    senate.di.send(Server.floor.close_division(senate.debate, 1))
    expect senate.overview().pile[0].matter is :division(shown)
      and shown.roll.map(voter => voter.name) == ["Ann", "Bo", "Cy", "Di", "Ed", "Gus"]
  })
}

test "if no senator is left when debate is closed, the vote on the motion decides nothing" {
  play(() => {
    senate = closure_moved()
    Senate { debate, chair, ann, bo, cy, di, ed, flo } = senate
    senate.vote(1, :in_favor, [ann, bo, cy])
    senate.vote(1, :abstain, [di])
    admin = signed_in("admin")
    for senator in [ann, bo, cy, di, ed, flo] {
      admin.send(Server.people.set_role(senator.id, :observer))
    }

    for number in [1, 2] {
      wait(3m)
      chair.send(Server.floor.close_division(debate, number))
    }

    expect senate.last_minutes(2)[0].starts_with("The motion wasn't decided for want of a quorum")
  })
}

test "an appeal interrupts a closure with the same number, and neither gets the other's ballots" {
  play(() => {
    senate = closure_in_doubt()
    Senate { debate, chair, ann, bo, cy, di, .. } = senate
    cy.send(Server.floor.raise_point(debate, ann.id, :decorum, "Rude."))
    chair.send(Server.floor.rule(debate, 1, :sustained, "It was."))
    ann.send(Server.floor.appeal(debate, 1, "It wasn't."))
    expect di.refusal(Server.floor.vote_in_division(debate, 1, :abstain)) == not_on_top
    for voter in [ann, bo, cy] { voter.send(Server.floor.vote(debate, 1, :uphold)) }
    expect senate.last_minutes(1) == ["The vote on closing debate resumed."]
    expect di.refusal(Server.floor.vote(debate, 1, :abstain)) == not_on_top

    kill()
    start([])
    senate.vote(1, :in_favor, [di])
    expect senate.last_minutes(2)[0] == "The move to close debate carried, 4 to 2."
  })
}

// ## Through the page

test "the pile shows a closure's count, its quorum, what it takes and who must still vote" {
  set_time_limit(2m)
  play(() => {
    senate = in_session()
    Senate { debate, ann, bo, cy, di, ed, flo, .. } = senate
    (tab, gallery) = (ed.watch(debate), seat("Olga", :observer).watch(debate))
    tab.click("Move to close debate")
    tab.click("Move it")
    expect headline(tab) == "You must vote on closing debate"
    expect tab.title() == "Your turn · Fund the night bus"
    tab.click("For closing debate")
    senate.vote(1, :in_favor, [ann, flo])
    senate.vote(1, :against, [bo, cy])
    catch_up()
    for screen in [tab, gallery] {
      expect headline(screen) == "Di must vote on closing debate"
      expect pile_shown(screen)
        == ["Vote on closing debate: Now", "Debate on the motion: Suspended"]
      expect roll_call(screen)
        == ["For 3", "Ann, Ed, Flo", "Against 2", "Bo, Cy", "Yet to vote 1", "Di"]
      expect screen.texts(css(".pile p")) == [
        "Ed moved to close debate.",
        "5 of 6 voted. The quorum is 4, abstentions included.",
        "To carry, it needs at least one For, and at least twice as many For as Against.",
        "It will resume unless the motion is decided.",
      ]
      expect screen.count(css(".pile button")) == 0
    }

    di.watch(debate).click("Abstain on closing debate")
    catch_up()
    expect headline(tab) == "Bo has the floor" and speaking_list(tab) == ["Bo", "Di", "Cy"]
    expect gallery.texts(css(".division p"))
      == ["Ed moved to close debate. The move to close debate failed, 3 to 2, with 1 abstaining."]
    expect roll_call(gallery) == ["For 3", "Ann, Ed, Flo", "Against 2", "Bo, Cy", "Abstain 1", "Di"]
    expect not tab.is_visible("Move to close debate")
    expect flo.watch(debate).is_visible("Move to close debate")
  })
}

test "a ballot on closing debate that arrives late is refused, and isn't cast on the motion" {
  play(() => {
    senate = closure_moved()
    senate.vote(1, :in_favor, [senate.ann, senate.bo, senate.cy])
    tab = senate.flo.watch(senate.debate)
    tab.set_network(:late_request(2s))
    tab.click("For closing debate")
    senate.vote(1, :in_favor, [senate.di])
    tab.set_network(:ok)
    catch_up()
    expect tab.screen().contains(not_on_top) and headline(tab) == "You must vote on the motion"
    expect tab.is_visible("0 of 6 voted. The quorum is 4, abstentions included.")
  })
}

test "the ballot that closes debate isn't cast again on the motion if its reply is lost" {
  play(() => {
    senate = closure_in_doubt()
    tab = senate.di.watch(senate.debate)
    tab.set_network(each(:lost_request(1), :lost_reply(1), :repeat(5s)))
    tab.click("For closing debate")
    wait(45s)
    expect tab.texts(css(".pile p"))[..2]
      == ["The chamber closed debate.", "0 of 6 voted. The quorum is 4, abstentions included."]
    expect not tab.screen().contains(not_on_top)
  })
}

test "a vote lies under a point that has the same number, and offers no ballot meanwhile" {
  play(() => {
    Senate { debate, chair, ann, cy, di, .. } = closure_in_doubt()
    cy.send(Server.floor.raise_point(debate, ann.id, :decorum, "Rude."))
    (tab, bench) = (di.watch(debate), chair.watch(debate))
    expect pile_shown(tab) == [
      "Point of order 1: Now",
      "Vote on closing debate: Suspended",
      "Debate on the motion: Suspended",
    ]
    expect tab.count(css(".pile button")) == 0 and tab.is_visible("Speaks if debate resumes")

    bench.type("Reason for your ruling", "It wasn't.")
    bench.click("Overrule")
    catch_up()
    expect headline(tab) == "You must vote on closing debate"
      and tab.is_visible("For closing debate")
  })
}
