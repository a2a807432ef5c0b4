// The minutes and the debates are kept for good, so nobody may add to them without end.
import server/scenarios
import ./floor
import ./main { play }
import ./senate { in_session, Senate }

with scenarios

const too_often = "You've done that too many times in the last hour. Try again later."

test "a senator who keeps leaving and joining the list is stopped, but can still take part" {
  play(() => {
    Senate { debate, ann, cy, di, .. } = in_session()  // Cy has joined once.
    for _ in 1..60 {
      cy.send(Server.floor.leave_list(debate))
      cy.send(Server.floor.join_list(debate))
    }

    cy.send(Server.floor.leave_list(debate))
    expect cy.refusal(Server.floor.join_list(debate)) == too_often
    di.send(Server.floor.leave_list(debate))
    di.send(Server.floor.join_list(debate))
    cy.send(Server.floor.raise_point(debate, ann.id, :decorum, "Rude."))
  })
}
