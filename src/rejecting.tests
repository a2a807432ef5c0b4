// Once the chamber has rejected a point, its ground is closed for that speech.
import test_tabs { css }
import server/scenarios { wait }
import ./floor
import ./main { play }
import ./minutes
import ./senate { after_ruling, catch_up, in_session, seat, Senate }

with scenarios, test_tabs

const already_decided = "The chamber has already decided that ground for this speech."

test "overturning a strike closes that ground, but no other ground or speech" {
  play(() => {
    Senate { debate, chair, ann, bo, cy, di } = after_ruling(:sustained)
    ann.send(Server.floor.appeal(debate, 1, "I named nobody."))
    for senator in [ann, bo, di] { senator.send(Server.floor.vote(debate, 1, :overturn)) }

    minutes_before = di.send(Server.minutes.of_debate(debate, none))
    for senator in [di, cy] {
      expect senator.refusal(Server.floor.raise_point(debate, ann.id, :decorum, "Still rude."))
        == already_decided
    }

    expect di.send(Server.minutes.of_debate(debate, none)) == minutes_before
    di.send(Server.floor.raise_point(debate, ann.id, :relevance, "So what?"))
    chair.send(Server.floor.rule(debate, 2, :overruled, "It's relevant."))
    bo.send(Server.floor.speak(debate, "Only a fool would ride."))
    di.send(Server.floor.raise_point(debate, bo.id, :decorum, "Rude."))
  })
}

test "a vote of 0 to 0 closes the ground of an overruled point, and a ruling alone doesn't" {
  play(() => {
    Senate { debate, ann, bo, cy, di, .. } = after_ruling(:overruled)
    is_appealed = each(true, false)
    if is_appealed { cy.send(Server.floor.appeal(debate, 1, "It was rude.")) }
    wait(3m)
    if is_appealed { bo.send(Server.floor.close_vote(debate, 1)) }
    expect di.refusal(Server.floor.raise_point(debate, ann.id, :decorum, "Still rude."))
      == if is_appealed { already_decided } else { "It wasn't refused." }
  })
}

test "a point that was raised before the result is still ruled on, and may be appealed" {
  play(() => {
    Senate { debate, chair, ann, bo, cy, di } = after_ruling(:overruled)
    di.send(Server.floor.raise_point(debate, ann.id, :decorum, "Still rude."))
    cy.send(Server.floor.appeal(debate, 1, "It was rude."))
    for senator in [ann, bo] { senator.send(Server.floor.vote(debate, 1, :uphold)) }

    chair.send(Server.floor.rule(debate, 2, each(:overruled, :sustained), "So ruled."))
    expect bo.refusal(Server.floor.raise_point(debate, ann.id, :decorum, "Very rude."))
      == already_decided
    di.send(Server.floor.appeal(debate, 2, "Think again."))
  })
}
