// These scenes call the server directly, as anyone could.
import server/scenarios { anonymous, wait }
import ./main { play }
import ./record
import ./senate { in_session, seat, Senate }

with scenarios

test "a speech is saved only in its speaker's turn, and only once" {
  play(() => {
    Senate { debate, bo, cy, .. } = in_session()
    expect cy.refusal(Server.floor.speak(debate, "Me first."))
      == "You don't have the floor, so your speech wasn't delivered."
    bo.send(Server.floor.speak(debate, "I walk."))
    expect bo.refusal(Server.floor.speak(debate, "And another thing."))
      == "You've already made your speech in this debate."
    speeches = cy.send(Server.record.speeches(debate))
    expect speeches.filter_map(speech => speech.words) == ["Only a fool would walk.", "I walk."]
  })
}

test "a late speech counts until the chair passes over its speaker" {
  play(() => {
    Senate { debate, chair, bo, di, .. } = in_session()
    wait(4m)
    bo.send(Server.floor.speak(debate, "Better late."))
    expect chair.refusal(Server.floor.pass_over(debate, bo.id))
      == "That senator no longer has the floor."
    expect chair.refusal(Server.floor.pass_over(debate, di.id)) == "The time isn't up yet."
    wait(3m)
    chair.send(Server.floor.pass_over(debate, di.id))
    expect di.refusal(Server.floor.speak(debate, "Too late."))
      .starts_with("You don't have the floor")
  })
}

test "an observer can't take part, and a visitor can't even read" {
  play(() => {
    (debate, observer) = (in_session().debate, seat("Olga", :observer))
    expect observer.refusal(Server.floor.join_list(debate)) == "Only a senator can do that."
    expect observer.refusal(Server.floor.join_list("made-up")) == "There's no such debate."
    expect anonymous().send(Server.record.speeches(debate)) fails e and e.kind is :signed_out
  })
}
