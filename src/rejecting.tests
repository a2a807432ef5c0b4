// Once the chamber has rejected a point, its ground is closed for that speech.
import test_tabs { css }
import server/scenarios { wait }
import ../share/terms { Ground }
import ./floor
import ./main { play }
import ./minutes
import ./senate { after_ruling, catch_up, headline, in_session, seat, Senate }

with scenarios, test_tabs

const already_decided = "The chamber has already decided that ground for this speech."

test "overturning a strike closes that ground, but no other ground or speech" {
  play(() => {
    Senate { debate, chair, ann, bo, cy, di, ed, .. } = after_ruling(:sustained)
    ann.send(Server.floor.appeal(debate, 1, "I named nobody."))
    for senator in [ann, bo, di, ed] { senator.send(Server.floor.vote(debate, 1, :overturn)) }

    minutes_before = di.send(Server.minutes.of_debate(debate, none))
    for senator in [di, cy] {
      expect senator.refusal(Server.floor.raise_point(debate, ann.id, :decorum, "Still rude."))
        == already_decided
    }

    expect di.send(Server.minutes.of_debate(debate, none)) == minutes_before
    di.send(Server.floor.raise_point(debate, ann.id, :relevance, "So what?"))
    chair.send(Server.floor.rule(debate, 2, :overruled, "It's relevant."))
    bo.send(Server.floor.speak(debate, "Only a fool would ride."))
    di.send(Server.floor.raise_point(debate, bo.id, :decorum, "Rude."))
  })
}

test "a vote of 0 to 0 closes the ground of an overruled point, and a ruling alone doesn't" {
  play(() => {
    Senate { debate, ann, bo, cy, di, .. } = after_ruling(:overruled)
    is_appealed = each(true, false)
    if is_appealed { cy.send(Server.floor.appeal(debate, 1, "It was rude.")) }
    wait(3m)
    if is_appealed { bo.send(Server.floor.close_vote(debate, 1)) }
    expect di.refusal(Server.floor.raise_point(debate, ann.id, :decorum, "Still rude."))
      == if is_appealed { already_decided } else { "It wasn't refused." }
  })
}

test "a point that was raised before the result is still ruled on, and may be appealed" {
  play(() => {
    Senate { debate, chair, ann, bo, cy, di, ed, .. } = after_ruling(:overruled)
    di.send(Server.floor.raise_point(debate, ann.id, :decorum, "Still rude."))
    cy.send(Server.floor.appeal(debate, 1, "It was rude."))
    for senator in [ann, bo, ed] { senator.send(Server.floor.vote(debate, 1, :uphold)) }

    chair.send(Server.floor.rule(debate, 2, each(:overruled, :sustained), "So ruled."))
    expect bo.refusal(Server.floor.raise_point(debate, ann.id, :decorum, "Very rude."))
      == already_decided
    di.send(Server.floor.appeal(debate, 2, "Think again."))
  })
}

test "a ground that's rejected while the form is open can't be chosen, or sent" {
  play(() => {
    Senate { debate, ann, bo, cy, di, ed, .. } = after_ruling(:overruled)
    tab = di.watch(debate)
    tab.click("Point of order on Ann's speech")
    tab.click("Decorum")
    tab.type("How did it break that rule?", "Still rude.")
    cy.send(Server.floor.appeal(debate, 1, "It was rude."))
    for senator in [ann, bo, ed] { senator.send(Server.floor.vote(debate, 1, :uphold)) }
    catch_up()
    expect Ground.all.filter(ground => tab.is_disabled(ground.title)) == [:decorum]
    expect tab.is_visible("Decorum. The chamber has already decided this ground.")
    tab.click("Raise the point")
    expect tab.is_visible(already_decided)

    tab.click("Relevance")
    tab.click("Raise the point")
    expect tab.is_visible("Di says that Ann's speech broke a rule: Relevance")
  })
}

test "a point is offered until all six grounds have been rejected" {
  set_time_limit(2m)
  play(() => {
    Senate { debate, chair, ann, bo, cy, di, ed, flo } = in_session()
    raisers = [ann, bo, cy, di, ed, flo]
    tab = seat("Gus", :senator).watch(debate)
    for i, ground in Ground.all {
      expect tab.is_visible("Point of order on Ann's speech")
      raisers[i].send(Server.floor.raise_point(debate, ann.id, ground, "It broke this rule."))
      chair.send(Server.floor.rule(debate, i + 1, :overruled, "It didn't."))
      raisers[i].send(Server.floor.appeal(debate, i + 1, "It did."))
      for voter in raisers[..4] { voter.send(Server.floor.vote(debate, i + 1, :uphold)) }
      catch_up()
    }

    expect headline(tab) == "Bo has the floor"
    expect not tab.is_visible("Point of order on Ann's speech")
  })
}
