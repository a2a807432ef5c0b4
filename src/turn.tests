// Who is told that they must act, once someone has changed roles or been disabled.
import test_tabs { css }
import server/scenarios { wait }
import ./account { signed_in }
import ./floor
import ./main { play }
import ./people
import ./senate { after_ruling, catch_up, headline, in_session, Seat, seat, Senate }

with scenarios, test_tabs

test "a point that its chair can't rule on calls for another chair" {
  set_time_limit(2m)
  play(() => {
    Senate { debate, chair, ann, bo, cy, .. } = in_session()
    cy.send(Server.floor.raise_point(debate, ann.id, :decorum, "Rude."))
    match each(Obstacle.demoted, Obstacle.disabled, Obstacle.own_speech) {
      :demoted => demote(chair)
      :disabled => disable(chair)
      :own_speech => {
        signed_in("admin").send(Server.people.set_role(ann.id, :chair))
        ann.send(Server.floor.take_chair(debate))
      }
    }

    deputy = seat("Dev", :chair).watch(debate)
    expect headline(ann.watch(debate)) == "Another chair must take over to rule on a point of order"
    expect bo.client.open_tab("/").texts(css(".now"))
      == ["Another chair must take over to rule on a point of order"]
    expect headline(deputy) == "Take the chair to rule on a point of order"
    deputy.click("Take the chair")
    deputy.click("Take it")
    expect headline(deputy) == "You must rule on a point of order"
  })
}

type Obstacle = demoted | disabled | own_speech

test "another chair is called on only once a point is on top" {
  play(() => {
    Senate { debate, chair, ann, cy, .. } = in_session()
    deputy = seat("Dev", :chair).watch(debate)
    disable(chair)
    wait(3m + 5s)
    expect headline(deputy) == "Bo has the floor" and deputy.title() == "Fund the night bus"
    cy.send(Server.floor.raise_point(debate, ann.id, :decorum, "Rude."))
    catch_up()
    expect headline(deputy) == "Take the chair to rule on a point of order"
    expect deputy.title() == "Your turn · Fund the night bus"
  })
}

test "a speaker who has lost their seat isn't told to speak, and keeps their place" {
  play(() => {
    Senate { debate, chair, bo, .. } = in_session()
    demote(bo)
    tab = bo.watch(debate)
    expect headline(tab) == "The next speaker is no longer a senator"
    expect tab.title() == "Fund the night bus" and not tab.is_visible("Write your speech")
    expect tab.texts(css(".speaking-list small")) == ["No longer a senator", "Next", "2 ahead"]

    wait(30s)
    expect chair.watch(debate).texts(css(".turn p"))
      == ["The chair may move on in 2 minutes, at 9:03:01 AM on Mar 1."]
    signed_in("admin").send(Server.people.set_role(bo.id, :senator))
    catch_up()
    expect headline(tab) == "You have the floor"
  })
}

test "nobody who has lost their seat is asked to vote" {
  play(() => {
    Senate { debate, ann, bo, cy, di, ed, flo, .. } = after_ruling(:sustained)
    ann.send(Server.floor.appeal(debate, 1, "I named nobody."))
    for senator in [bo, ed] { demote(senator) }
    for senator in [di, flo] { disable(senator) }
    tab = bo.watch(debate)
    expect headline(tab) == "Ann and Cy must vote on an appeal"

    for voter in [ann, cy] { voter.send(Server.floor.vote(debate, 1, :overturn)) }
    catch_up()
    expect headline(tab) == "Nobody else can vote on the appeal"
  })
}

fn demote(person: Seat) {
  signed_in("admin").send(Server.people.set_role(person.id, :observer))
}

fn disable(person: Seat) {
  signed_in("admin").send(Server.people.set_disabled(person.id, true))
}
