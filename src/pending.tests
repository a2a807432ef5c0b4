// Interruptions, through the page.
import test_tabs { BrowserTab, css }
import server/scenarios { wait }
import ./account { signed_in }
import ./floor
import ./main { play }
import ./senate {
  after_ruling, catch_up, headline, in_session, pile_shown, question_asked, roll_call, seat, Senate,
  speaking_list,
}
import ./people

with scenarios, test_tabs

test "a point suspends the debate, and sustaining it strikes the speech" {
  play(() => {
    Senate { debate, chair, cy, .. } = in_session()
    (senator, bench) = (cy.watch(debate), chair.watch(debate))
    raise_point(senator, "Ann")
    expect headline(senator) == "Cleo must rule on a point of order"
    expect pile_shown(senator) == ["Point of order 1: Now", "Debate on the motion: Suspended"]
    expect senator.texts(css(".pile p"))
      == ["Cy says that Ann's speech broke a rule: Decorum", "The floor will return to Bo."]
    expect senator.texts(css(".speech .badge")) == ["Under challenge"]
    expect senator.is_visible("Speaking list, frozen") and senator.is_visible("Gets the floor back")
    expect not senator.is_visible("Overrule") and not senator.is_visible("Leave the list")

    catch_up()
    expect headline(bench) == "You must rule on a point of order"
    bench.type("Reason for your ruling", "Nobody here is a fool.")
    bench.click("Sustain and strike")
    catch_up()
    expect pile_shown(senator) == ["Debate on the motion: Now"]
    expect headline(senator) == "Bo has the floor"
    expect speaking_list(senator) == ["Bo", "Di", "Cy (you)"]
    expect senator.texts(css(".speech-count")) == ["1 speech, 1 struck"]
    expect not senator.is_visible("Point of order on Ann's speech")
    expect senator.texts(css("del")) == ["Only a fool would walk."]
    expect senator.texts(css(".settled q")) == ["That was rude.", "Nobody here is a fool."]

    observer = seat("Olga", :observer).watch(debate)
    expect observer.is_visible("This speech was struck from the record.")
    expect observer.is_visible("Cleo sustained the point") and observer.count(css(".words")) == 0
  })
}

test "a second point is ruled on first, and the chair's unfinished ruling waits under it" {
  play(() => {
    Senate { debate, chair, ann, bo, cy, .. } = in_session()
    bo.send(Server.floor.speak(debate, "I walk."))
    cy.send(Server.floor.raise_point(debate, ann.id, :decorum, "Rude."))
    bench = chair.watch(debate)
    bench.type("Reason for your ruling", "It was rude.")
    ann.send(Server.floor.raise_point(debate, bo.id, :relevance, "So what?"))
    catch_up()
    expect pile_shown(bench)
      == ["Point of order 2: Now", "Point of order 1: Suspended", "Debate on the motion: Suspended"]
    expect chair.refusal(Server.floor.rule(debate, 1, :sustained, "Yes."))
      .starts_with("That matter is no longer on top")

    bench.type("Reason for your ruling", "Walking is relevant.")
    bench.click("Overrule")
    catch_up()
    expect bench.value("Reason for your ruling") == "It was rude."
    bench.click("Sustain and strike")
    expect bench.texts(css(".struck h3")) == ["Ann"]
    expect bench.texts(css(".speech-count")) == ["2 speeches, 1 struck"]
    expect bench.texts(css(".settled h4")) == ["Point of order 1", "Point of order 2"]
    expect headline(bench) == "Di has the floor"
  })
}

test "a speech from an old screen is refused, and can be sent again once the floor returns" {
  play(() => {
    Senate { debate, chair, ann, bo, cy, .. } = in_session()
    tab = bo.watch(debate)
    tab.type("Your speech", "I walk.")
    tab.set_network(:late_request(2s))
    tab.click("Deliver speech")
    cy.send(Server.floor.raise_point(debate, ann.id, :decorum, "Rude."))
    tab.set_network(:ok)
    catch_up()
    expect tab.is_visible(
      "The debate is suspended. Try again once the pending business is settled."
    )
    expect tab.count(css(".speech")) == 1 and tab.is_disabled("Deliver speech")

    chair.send(Server.floor.rule(debate, 1, :overruled, "It's a figure of speech."))
    catch_up()
    tab.click("Deliver speech")
    expect tab.texts(css(".speech .words")) == ["Only a fool would walk.", "I walk."]
  })
}

test "an appeal goes on top of its point, and overturning the ruling restores the speech" {
  play(() => {
    Senate { debate, ann, bo, cy, di, ed, flo, .. } = after_ruling(:sustained)
    wait(30s)
    tab = ann.watch(debate)
    expect tab.texts(css(".appealable small")) == ["Final in 2 minutes, at 9:03:01 AM on Mar 1"]
    expect tab.texts(css(".appealable p")) == ["Point 1, on Ann's speech, was sustained"]
    tab.click("Appeal the ruling on point 1")
    tab.type("Why is the ruling wrong?", "I named nobody.")
    tab.click("Put it to a vote")
    expect pile_shown(tab) == [
      "Appeal on point 1: Now",
      "Point of order 1: Suspended",
      "Debate on the motion: Suspended",
    ]
    expect headline(tab) == "You must vote on an appeal" and not tab.is_visible("Open to appeal")
    expect tab.texts(css(".choices small")) == ["Strike speech", "Dismiss point", "Take no side"]

    tab.click("Vote to overturn")
    for voter in [bo, ed] { voter.send(Server.floor.vote(debate, 1, :overturn)) }
    for voter in [cy, flo] { voter.send(Server.floor.vote(debate, 1, :uphold)) }
    catch_up()
    expect roll_call(tab)
      == ["Uphold 2", "Cy, Flo", "Overturn 3", "Ann, Bo, Ed", "Yet to vote 1", "Di"]
    expect tab.count(css(".seat")) == 6 and tab.count(css(".seat.side-overturn")) == 3
    expect headline(tab) == "Di must vote on an appeal" and not tab.is_visible("Vote to uphold")

    di.send(Server.floor.vote(debate, 1, :abstain))
    catch_up()
    expect tab.is_visible("The chamber overturned the ruling") and tab.count(css(".struck")) == 0
    expect roll_call(tab) == ["Uphold 2", "Cy, Flo", "Overturn 3", "Ann, Bo, Ed", "Abstain 1", "Di"]
    expect headline(tab) == "Bo has the floor" and speaking_list(tab) == ["Bo", "Di", "Cy"]
    expect seat("Olga", :observer).watch(debate).is_visible("Only a fool would walk.")
  })
}

test "a tied vote is closed once its time is up, and upholds the ruling" {
  play(() => {
    Senate { debate, chair, ann, bo, cy, .. } = after_ruling(:overruled)
    cy.send(Server.floor.appeal(debate, 1, "It was rude."))
    (tab, bench) = (bo.watch(debate), chair.watch(debate))
    expect tab.texts(css(".choices small")) == ["Dismiss point", "Strike speech", "Take no side"]
    expect bench.count(css(".pile button")) == 0

    cy.send(Server.floor.vote(debate, 1, :overturn))
    ann.send(Server.floor.vote(debate, 1, :uphold))
    catch_up()
    expect headline(bench) == "4 senators must vote on an appeal"
    wait(3m + 5s)
    bench.click("Close the vote")
    expect question_asked(bench) == [
      "Close the vote on the appeal on point 1?",
      "4 senators haven't voted. No ballot is accepted once it's closed.",
    ]
    bench.click("End the vote")
    expect bench.is_visible("The chamber upheld the ruling") and bench.count(css(".struck")) == 0
    expect roll_call(bench)
      == ["Uphold 1", "Ann", "Overturn 1", "Cy", "Didn't vote 4", "Bo, Di, Ed, Flo"]
  })
}

test "an appeal needs no quorum, so one ballot overturns a ruling once time is up" {
  play(() => {
    senate = after_ruling(:sustained)
    Senate { debate, ann, bo, di, .. } = senate
    ann.send(Server.floor.appeal(debate, 1, "I named nobody."))
    ann.send(Server.floor.vote(debate, 1, :overturn))
    bo.send(Server.floor.vote(debate, 1, :abstain))
    tab = di.watch(debate)
    expect tab.texts(css(".roll-call dt"))
      == ["Uphold 0", "Overturn 1", "Abstain 1", "Yet to vote 4"]
    expect tab.texts(css(".ballots + small"))
      == ["Votes are public and final. A tie upholds the ruling."]
    expect not tab.screen().lower_ascii().contains("quorum")

    wait(3m + 5s)
    tab.click("Close the vote")
    expect question_asked(tab)[1].starts_with("4 senators haven't voted.")
    tab.click("End the vote")
    expect tab.texts(css(".roll-call dt")).last() == "Didn't vote 4"
    expect senate.last_minutes(3) == [
      "The chamber overturned the ruling, 1 to 0.",
      "Ann's speech was restored.",
      "The floor returned to Bo.",
    ]
  })
}

test "a senator who takes too long over an appeal is told so" {
  play(() => {
    Senate { debate, chair, ann, .. } = after_ruling(:sustained)
    expect not chair.watch(debate).is_visible("Appeal the ruling on point 1")
    tab = ann.watch(debate)
    tab.click("Appeal the ruling on point 1")
    tab.type("Why is the ruling wrong?", "I named nobody.")
    wait(3m + 5s)
    tab.click("Put it to a vote")
    expect tab.is_visible("The time to appeal that ruling has passed.")
    expect tab.count(css(".appealable")) == 0
  })
}

test "a chair who is a party to the point is told why they can't rule" {
  play(() => {
    Senate { debate, ann, cy, .. } = in_session()
    cy.send(Server.floor.raise_point(debate, ann.id, :decorum, "Rude."))
    signed_in("admin").send(Server.people.set_role(ann.id, :chair))
    ann.send(Server.floor.take_chair(debate))
    tab = ann.watch(debate)
    expect tab.is_visible("This is your own speech or point, so another chair has to take over.")
    expect not tab.is_visible("Overrule")
  })
}

test "whoever writes a reason is told when observers can read it" {
  play(() => {
    Senate { debate, chair, ann, bo, cy, .. } = in_session()
    (senator, note) =
      (cy.watch(debate), "Observers can read this, except while the speech is struck.")
    senator.click("Point of order on Ann's speech")
    expect senator.is_visible(note)
    bo.send(Server.floor.raise_point(debate, ann.id, :confidence, "That's private."))
    expect chair.watch(debate).is_visible(note)
    chair.send(Server.floor.rule(debate, 1, :sustained, "It is."))
    appellant = ann.watch(debate)
    appellant.click("Appeal the ruling on point 1")
    expect appellant.is_visible(note)
  })
}

fn raise_point(tab: BrowserTab, speaker: Str) {
  tab.click("Point of order on {speaker}'s speech")
  tab.click("Decorum")
  tab.type("How did it break that rule?", "That was rude.")
  tab.click("Raise the point")
}
