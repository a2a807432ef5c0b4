// The minutes and the debates are kept for good, so nobody may add to them without end.
import test_tabs
import server/scenarios
import server/scenarios { wait }
import ./agenda
import ./floor
import ./main { play }
import ./senate { in_session, seat, Senate }

with scenarios

const too_often = "You've done that too many times in the last hour. Try again later."

test "a senator who keeps leaving and joining the list is stopped, but can still take part" {
  play(() => {
    Senate { debate, ann, cy, di, .. } = in_session()  // Cy has joined once.
    for _ in 1..60 {
      cy.send(Server.floor.leave_list(debate))
      cy.send(Server.floor.join_list(debate))
    }

    cy.send(Server.floor.leave_list(debate))
    expect cy.refusal(Server.floor.join_list(debate)) == too_often
    di.send(Server.floor.leave_list(debate))
    di.send(Server.floor.join_list(debate))
    cy.send(Server.floor.raise_point(debate, ann.id, :decorum, "Rude."))
  })
}

// in_order.tests shows that every other act runs out, or has to wait out a time limit. Sixty is
// enough to open a term's motions at one sitting, or to join the list in each of them.
test "whatever can be repeated for ever can be done sixty times in an hour, and no more" {
  set_time_limit(2m)
  play(() => {
    (cleo, dev, ann) = (seat("Cleo", :chair), seat("Dev", :chair), seat("Ann", :senator))
    opening = Server.agenda.open("Tea", "", :meeting)
    debate = dev.send(opening)
    wait(1h + 1m)

    repeated = each(Repeatable.opening, Repeatable.joining, Repeatable.taking_the_chair)
    for round in 1..=62 {
      if round == 62 { wait(1h + 1m) }
      reply = match repeated {
        :opening => cleo.client.post_call(opening)
        :joining => ann.client.post_call(Server.floor.join_list(debate))
        :taking_the_chair => cleo.client.post_call(Server.floor.take_chair(debate))
      }

      if round == 61 {
        expect reply.status() == 403 and reply.contains(too_often)
        continue
      }

      expect reply.status() == 200
      if repeated is :joining { ann.send(Server.floor.leave_list(debate)) }
      if repeated is :taking_the_chair { dev.send(Server.floor.take_chair(debate)) }
    }
  })
}

type Repeatable = opening | joining | taking_the_chair

test "a debate whose opening loses its reply is opened once" with test_tabs {
  play(() => {
    chair = seat("Cleo", :chair)
    tab = chair.client.open_tab("/")
    tab.click("Open a debate")
    tab.type("Motion", "Tea")
    tab.set_network(each(:lost_request(1), :lost_reply(1), :repeat(5s)))
    tab.click("Open the floor")
    wait(45s)
    expect tab.is_visible("The floor is open")
    expect chair.send(Server.agenda.current()).debates.size == 1
  })
}
