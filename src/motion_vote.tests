// The vote on the motion, from putting the question to what people see once it's decided.
import test_tabs { css }
import server/scenarios { kill, start, wait }
import ../share/terms { Stance }
import ./account { signed_in }
import ./agenda
import ./floor
import ./main { play }
import ./people
import ./senate {
  catch_up, debate_closed, headline, not_on_top, pile_shown, question_put, roll_call, seat, Senate,
}

with scenarios, test_tabs

const is_decided = "The motion has been decided, so the floor is closed."

// ## Putting the question

test "the question can't be put with no senator to vote" {
  play(() => {
    chair = seat("Cleo", :chair)
    debate = chair.send(Server.agenda.open("Tea", "", :meeting))
    signed_in("admin").send(Server.people.invite("Ed", "ed@example.com", :senator))
    wait(3m)
    expect chair.refusal(Server.floor.put_question(debate))
      == "The question can't be put, as there's no senator to vote."
    _ = seat("Ann", :senator)
    chair.send(Server.floor.put_question(debate))
  })
}

test "the chair reads one reason at a time why the question can't be put, and then puts it" {
  set_time_limit(2m)
  play(() => {
    (chair, ann, admin) = (seat("Cleo", :chair), seat("Ann", :senator), signed_in("admin"))
    debate = chair.send(Server.agenda.open("Tea", "", :meeting))
    bench = chair.watch(debate)
    for (call, obstacle) in [
      (Server.floor.join_list(debate), "You can put the question once nobody is waiting to speak."),
      (Server.floor.move_closure(debate), "You can put the question once nothing is pending."),
      (
        Server.floor.vote_in_division(debate, 1, :against),
        "You can put the question once nobody is waiting to speak.",
      ),
      (
        Server.floor.leave_list(debate),
        "You can't put the question until Mar 1, 2027, 9:03:00 AM, one time limit after the debate opened.",
      ),
    ] {
      ann.send(call)
      catch_up()
      expect bench.is_disabled("Put the question") and bench.texts(css(".obstacle")) == [obstacle]
    }

    wait(3m)
    expect bench.is_enabled("Put the question") and bench.count(css(".obstacle")) == 0
    admin.send(Server.people.set_role(ann.id, :observer))
    catch_up()
    expect bench.texts(css(".obstacle"))
      == ["You can put the question once there's a senator to vote."]

    admin.send(Server.people.set_role(ann.id, :senator))
    catch_up()
    bench.click("Put the question")
    bench.click("Open the vote")
    expect headline(bench) == "Ann must vote on the motion"
  })
}

// ## The vote

test "the vote on the motion waits for its whole roll, and its decision closes the floor" {
  play(() => {
    senate = question_put()
    Senate { debate, chair, ann, bo, cy, di, ed, flo } = senate
    senate.vote(1, :in_favor, [ann, bo, cy, di])
    expect senate.overview().turn.names == ["Ed", "Flo"]
    expect ann.refusal(Server.floor.vote_in_division(debate, 1, :against))
      == "You've already cast your ballot in this vote."

    senate.vote(1, :against, [ed])
    senate.vote(1, :abstain, [flo])
    expect senate.last_minutes(8) == [
      "Cleo put the question.",
      "Ann voted for the motion.",
      "Bo voted for the motion.",
      "Cy voted for the motion.",
      "Di voted for the motion.",
      "Ed voted against the motion.",
      "Flo abstained on the motion.",
      "The motion was carried, 4 to 1, with 1 abstaining.",
    ]
    expect bo.refusal(Server.floor.join_list(debate)) == is_decided
    expect bo.refusal(Server.floor.move_closure(debate)) == is_decided
    expect chair.refusal(Server.floor.put_question(debate)) == is_decided
  })
}

test "without a quorum nothing is decided, and a later vote starts afresh" {
  play(() => {
    senate = question_put()
    Senate { debate, chair, ann, bo, cy, di, ed, .. } = senate
    senate.vote(1, :in_favor, [ann, bo])
    senate.vote(1, :against, [cy])
    wait(179s)
    expect chair.refusal(Server.floor.adjourn(debate, [])).starts_with("The debate is suspended.")
    for closer in [chair, di] {
      expect closer.refusal(Server.floor.close_division(debate, 1)) == "The time isn't up yet."
    }

    wait(1s)
    di.send(Server.floor.close_division(debate, 1))
    expect senate.last_minutes(3) == [
      "Di closed the vote, as its time was up.",
      "The motion wasn't decided for want of a quorum: 3 voted, and 4 were needed. The count was 2 to 1.",
      "The debate resumed.",
    ]

    chair.send(Server.floor.put_question(debate))
    expect ed.refusal(Server.floor.vote_in_division(debate, 1, :in_favor)) == not_on_top
    expect senate.overview().turn.names == ["Ann", "Bo", "Cy", "Di", "Ed", "Flo"]
    wait(3m)
    expect ed.refusal(Server.floor.close_division(debate, 1)) == not_on_top
  })
}

test "a late ballot counts, an abstention makes the quorum, and a tie loses" {
  play(() => {
    senate = question_put()
    (stance, outcome) = each(
      (Stance.abstain, "The motion was carried, 2 to 1, with 1 abstaining."),
      (Stance.against, "The motion was lost, 2 to 2."),
    )
    senate.vote(1, :in_favor, [senate.ann, senate.bo])
    senate.vote(1, :against, [senate.cy])
    wait(4m)
    senate.vote(1, stance, [senate.di])
    senate.di.send(Server.floor.close_division(senate.debate, 1))
    expect senate.last_minutes(1) == [outcome]
  })
}

test "if everyone abstains, the motion is lost" {
  play(() => {
    senate = question_put()
    senate.vote(1, :abstain, [senate.ann, senate.bo, senate.cy, senate.di, senate.ed, senate.flo])
    expect senate.last_minutes(1) == ["The motion was lost, 0 to 0, with 6 abstaining."]
  })
}

test "the roll and the quorum are fixed when the vote opens" {
  play(() => {
    senate = question_put()
    Senate { debate, chair, ann, bo, cy, di, ed, flo } = senate
    (gus, admin) = (seat("Gus", :senator), signed_in("admin"))
    for senator in [ed, flo] { admin.send(Server.people.set_disabled(senator.id, true)) }

    voting = Server.floor.vote_in_division(debate, 1, :in_favor)
    expect gus.refusal(voting).starts_with("Only those who were senators when this vote opened")
    for outsider in [chair, seat("Olga", :observer)] {
      expect outsider.refusal(voting) == "Only a senator can do that."
    }

    expect senate.overview().pile[0].matter is :division(shown) and shown.tally.quorum() == 4
    senate.vote(1, :in_favor, [ann, bo])
    senate.vote(1, :against, [cy])
    senate.vote(1, :abstain, [di])
    expect senate.overview().turn.awaiting is :motion_votes
      and senate.overview().turn.names.is_empty()
    wait(3m)
    ann.send(Server.floor.close_division(debate, 1))
    expect senate.last_minutes(1) == ["The motion was carried, 2 to 1, with 1 abstaining."]
  })
}

test "a point interrupts the vote on the motion, and debate resumes if that has no quorum" {
  play(() => {
    senate = debate_closed()
    Senate { debate, chair, ann, bo, cy, di, .. } = senate
    senate.vote(2, :in_favor, [ann, bo])
    cy.send(Server.floor.raise_point(debate, ann.id, :decorum, "Rude."))
    wait(1h)
    expect di.refusal(Server.floor.vote_in_division(debate, 2, :in_favor)) == not_on_top
    expect chair.refusal(Server.floor.close_division(debate, 2)) == not_on_top

    chair.send(Server.floor.rule(debate, 1, :sustained, "It was."))
    expect senate.last_minutes(2) == ["Ann's speech was struck.", "The vote on the motion resumed."]
    expect senate.overview().turn.names == ["Cy", "Di", "Ed", "Flo"]
    wait(179s)
    expect chair.refusal(Server.floor.close_division(debate, 2)) == "The time isn't up yet."
    wait(1s)
    chair.send(Server.floor.close_division(debate, 2))
    expect senate.last_minutes(2) == [
      "The motion wasn't decided for want of a quorum: 2 voted, and 4 were needed. The count was 2 to 0.",
      "The floor returned to Bo.",
    ]
    expect senate.waiting() == ["Bo", "Di", "Cy"]
    bo.send(Server.floor.speak(debate, "I walk."))
  })
}

test "a late vote on the motion is closed from the pile, and keeps who didn't vote" {
  play(() => {
    senate = question_put()
    tab = senate.di.watch(senate.debate)
    expect headline(tab) == "You must vote on the motion" and not tab.is_visible("Close the vote")
    expect senate.ed.client.open_tab("/").texts(css(".now.yours"))
      == ["You must vote on the motion"]
    expect tab.is_visible("To carry, it needs more For than Against. A tie loses.")
    senate.vote(1, :in_favor, [senate.ann, senate.bo])
    senate.cy.watch(senate.debate).click("Against the motion")
    wait(3m + 5s)
    tab.click("Abstain on the motion")
    tab.click("Close the vote")
    tab.click("End the vote")
    expect tab.texts(css(".division p"))
      == ["Cleo put the question. The motion was carried, 2 to 1, with 1 abstaining."]
    expect roll_call(tab)
      == ["For 2", "Ann, Bo", "Against 1", "Cy", "Abstain 1", "Di", "Didn't vote 2", "Ed, Flo"]
  })
}

// ## Once the motion is decided

test "the debate and both lists of debates give the decision and its count, to an observer too" {
  set_time_limit(2m)
  play(() => {
    (stance, decision) = each(
      (Stance.in_favor, "Carried, 4 to 1, with 1 abstaining"),
      (Stance.against, "Lost, 2 to 3, with 1 abstaining"),
    )
    senate = question_put()
    olga = seat("Olga", :observer)
    (tab, agenda) = (olga.watch(senate.debate), olga.client.open_tab("/"))
    senate.vote(1, :in_favor, [senate.ann, senate.bo])
    senate.vote(1, stance, [senate.cy, senate.di])
    senate.vote(1, :against, [senate.ed])
    catch_up()
    expect tab.count(css(".decision")) == 0 and agenda.count(css(".badge")) == 0

    senate.vote(1, :abstain, [senate.flo])
    catch_up()
    expect tab.texts(css(".decision")) == [decision]
    expect agenda.texts(css(".debate-card .badge")) == [decision]

    bench = senate.chair.watch(senate.debate)
    expect not bench.is_visible("Put the question")
    bench.click("Adjourn")
    expect bench.is_visible("The debate can't be reopened.")
    bench.click("End the debate")
    catch_up()
    expect tab.texts(css(".decision")) == [decision] and tab.count(css(".division")) == 1
    expect agenda.texts(css("tbody .badge")) == [decision]
  })
}

test "a decision leaves the list unheard, and outlasts a strike, adjournment and a restart" {
  set_time_limit(2m)
  play(() => {
    senate = debate_closed()
    Senate { debate, chair, ann, bo, cy, di, ed, flo } = senate
    senate.vote(2, :in_favor, [ann, bo, cy, di, ed, flo])
    tab = bo.watch(debate)
    expect tab.is_visible("Not heard") and tab.is_visible("Bo, Di, Cy") and pile_shown(tab) == []
    expect headline(tab) == "The floor is closed" and tab.title() == "Fund the night bus"
    expect tab.texts(css("main button")) == ["Point of order"]
    expect bo.client.open_tab("/").texts(css(".debate-card small"))
      == ["Cleo presiding · 1 speech · 3 unheard"]

    wait(3m)
    for (person, call) in [
      (bo, Server.floor.speak(debate, "I walk.")),
      (di, Server.floor.leave_list(debate)),
      (chair, Server.floor.pass_over(debate, bo.id)),
    ] {
      expect person.refusal(call) == is_decided
    }

    cy.send(Server.floor.raise_point(debate, ann.id, :decorum, "Rude."))
    catch_up()
    expect pile_shown(tab) == ["Point of order 1: Now"]
    chair.send(Server.floor.rule(debate, 1, :sustained, "It was."))
    expect senate.last_minutes(2) == ["Cleo sustained point 1.", "Ann's speech was struck."]

    wait(3m)
    chair.send(Server.floor.adjourn(debate, [bo.id, di.id, cy.id]))
    kill()
    start([])
    tab.reload()
    expect tab.texts(css(".decision")) == ["Carried, 6 to 0"] and tab.count(css(".struck")) == 1
    expect tab.texts(css(".division p")) == [
      "Ed moved to close debate. The move to close debate carried, 4 to 2.",
      "The chamber closed debate. The motion was carried, 6 to 0.",
    ]
  })
}
