// An admin corrects people's names.
import test_tabs { css, open_tab }
import server/scenarios { TestClient, anonymous, checkpoint, wait }
import ./account { mailed_code, signed_in }
import ./floor
import ./main { play }
import ./minutes
import ./people { id_of }
import ./reset
import ./senate {
  catch_up, correction, headline, roll_call, seat, Six, six_in_session, speaking_list,
}

with scenarios, test_tabs

test "a name is corrected during a vote, and nobody gets another ballot" {
  play(() => {
    (six, admin) = (six_in_session(), signed_in("admin"))
    Six { debate, chair, ann, ed, flo, .. } = six
    ed.send(Server.floor.move_closure(debate))
    six.vote(1, :in_favor, [ann])
    (tab, deadline) = (chair.watch(debate), six.overview().turn.deadline)
    wait(1m)
    _ = admin.send(correction(ann.id, "Ann", "Anne"))
    _ = admin.send(correction(flo.id, "Flo", "Florence"))
    catch_up()
    expect roll_call(tab)
      == ["For 1", "Anne", "Against 0", "", "Yet to vote 5", "Bo, Cy, Di, Ed, Florence"]
    expect tab.is_visible("1 of 6 voted. The quorum is 4, abstentions included.")
    expect six.overview().turn.deadline == deadline

    ballot = Server.floor.vote_in_division(debate, 1, :in_favor)
    expect ann.refusal(ballot) == "You've already cast your ballot in this vote."
    flo.send(ballot)
    expect six.last_minutes(2)
      == ["Ann voted for closing debate.", "Florence voted for closing debate."]
  })
}

test "a new name brings no second speech, point or move to close debate" {
  play(() => {
    six = six_in_session()
    Six { debate, chair, ann, bo, cy, di, .. } = six
    point = Server.floor.raise_point(debate, ann.id, :decorum, "Sorry.")
    ann.send(point)
    chair.send(Server.floor.rule(debate, 1, :overruled, "No need."))
    ann.send(Server.floor.move_closure(debate))
    six.vote(1, :against, [bo, cy, di])

    again = [Server.floor.join_list(debate), point, Server.floor.move_closure(debate)]
    refusals = again.map(call => ann.refusal(call))
    expect not refusals.has("It wasn't refused.")
    _ = signed_in("admin").send(correction(ann.id, "Ann", "Anne"))
    expect again.map(call => ann.refusal(call)) == refusals
  })
}

test "only an admin can correct a name, even one's own" {
  play(() => {
    Six { chair, ann, bo, .. } = six_in_session()
    (olga, admin) = (seat("Olga", :observer), signed_in("admin"))
    before = admin.send(Server.people.list())
    for (person, name) in [(chair, "Cleo"), (bo, "Bo"), (olga, "Olga")] {
      expect person.send(correction(ann.id, "Ann", "Anne")) fails e and e.kind is :forbidden
      expect person.send(correction(person.id, name, "Me")) fails e and e.kind is :forbidden
    }

    expect anonymous().send(correction(ann.id, "Ann", "Anne")) fails e and e.kind is :signed_out
    expect admin.send(Server.people.list()) == before
  })
}

test "someone who is invited keeps their link, and someone who is disabled stays so" {
  play(() => {
    (flo, admin, since) = (seat("Flo", :senator), signed_in("admin"), checkpoint())
    admin.send(Server.people.invite("Gsu", "gus@example.com", :senator))
    admin.send(Server.people.set_disabled(flo.id, true))
    code = mailed_code("gus", since)
    _ = admin.send(correction(id_of(admin, "gus"), "Gsu", "Gus"))
    _ = admin.send(correction(flo.id, "Flo", "Florence"))
    wait(1m)
    expect since.outgoing_calls("MAIL").size == 1  // That's the invitation.
    expect names(admin) == ["Admin", "Florence", "Gus"]

    anonymous().send(Server.reset.set_password(code, "a-password"))
    expect signed_in("gus").send(Server.account.me()) == account.Me { name: "Gus", role: :senator }
    expect anonymous().send(Server.account.sign_in("flo@example.com", "a-password")) fails _
    expect flo.send(Server.account.me()) fails e and e.kind is :signed_out
  })
}

test "someone with no account can't be given a name" {
  play(() => {
    admin = signed_in("admin")
    admin.send(Server.people.invite("Hla", "hal@example.com", :senator))
    withdrawn = id_of(admin, "hal")
    admin.send(Server.people.withdraw(withdrawn))
    for id in [withdrawn, "nobody", ""] {
      expect admin.send(correction(id, "Hla", "Hal")) fails e and e.kind is :not_found
    }
  })
}

test "of two senators with one name, only the first on the list is told to speak" {
  play(() => {
    Six { debate, chair, bo, cy, .. } = six_in_session()
    [watching, first, second] = [chair, bo, cy].map(it => it.watch(debate)) else never
    _ = signed_in("admin").send(correction(cy.id, "Cy", "Bo"))
    catch_up()
    expect speaking_list(watching) == ["Bo", "Di", "Bo"]
    expect speaking_list(second) == ["Bo", "Di", "Bo (you)"]
    expect headline(first) == "You have the floor" and headline(second) == "Bo has the floor"
    expect cy.send(Server.floor.speak(debate, "I'm Bo.")) fails e and e.kind is :forbidden
    bo.send(Server.floor.speak(debate, "I walk."))
  })
}

fn names(admin: TestClient) -> List<Text> { admin.send(Server.people.list()).map(it => it.name) }
