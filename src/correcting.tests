// An admin corrects people's names.
import test_tabs { BrowserTab, css }
import server/scenarios { anonymous, checkpoint, kill, start, wait }
import ./account { mailed_code, signed_in }
import ./agenda
import ./floor
import ./main { play }
import ./minutes
import ./people { everyones_names, id_of }
import ./reset
import ./senate {
  after_ruling, catch_up, closure_moved, correction, headline, in_session, roll_call, seat, Senate,
  speaking_list,
}

with scenarios, test_tabs

test "a name is corrected during a vote, and nobody gets another ballot" {
  play(() => {
    (senate, admin) = (closure_moved(), signed_in("admin"))
    Senate { debate, chair, ann, flo, .. } = senate
    senate.vote(1, :in_favor, [ann])
    (tab, deadline) = (chair.watch(debate), senate.overview().turn.deadline)
    wait(1m)
    _ = admin.send(correction(ann.id, "Ann", "Anne"))
    _ = admin.send(correction(flo.id, "Flo", "Florence"))
    catch_up()
    expect roll_call(tab)
      == ["For 1", "Anne", "Against 0", "", "Yet to vote 5", "Bo, Cy, Di, Ed, Florence"]
    expect tab.is_visible("1 of 6 voted. The quorum is 4, abstentions included.")
    expect senate.overview().turn.deadline == deadline

    ballot = Server.floor.vote_in_division(debate, 1, :in_favor)
    expect ann.refusal(ballot) == "You've already cast your ballot in this vote."
    flo.send(ballot)
    expect senate.last_minutes(2)
      == ["Ann voted for closing debate.", "Florence voted for closing debate."]
  })
}

test "a new name brings no second speech, point or move to close debate" {
  play(() => {
    senate = in_session()
    Senate { debate, chair, ann, bo, cy, di, .. } = senate
    point = Server.floor.raise_point(debate, ann.id, :decorum, "Sorry.")
    ann.send(point)
    chair.send(Server.floor.rule(debate, 1, :overruled, "No need."))
    ann.send(Server.floor.move_closure(debate))
    senate.vote(1, :against, [bo, cy, di])

    again = [Server.floor.join_list(debate), point, Server.floor.move_closure(debate)]
    refusals = again.map(call => ann.refusal(call))
    expect not refusals.has("It wasn't refused.")
    _ = signed_in("admin").send(correction(ann.id, "Ann", "Anne"))
    expect again.map(call => ann.refusal(call)) == refusals
  })
}

test "only an admin can correct a name, even one's own" {
  play(() => {
    Senate { chair, ann, bo, .. } = in_session()
    (olga, admin) = (seat("Olga", :observer), signed_in("admin"))
    before = admin.send(Server.people.list())
    for (person, name) in [(chair, "Cleo"), (bo, "Bo"), (olga, "Olga")] {
      expect person.send(correction(ann.id, "Ann", "Anne")) fails e and e.kind is :forbidden
      expect person.send(correction(person.id, name, "Me")) fails e and e.kind is :forbidden
    }

    expect anonymous().send(correction(ann.id, "Ann", "Anne")) fails e and e.kind is :signed_out
    expect admin.send(Server.people.list()) == before
  })
}

test "someone who is invited keeps their link, and someone who is disabled stays so" {
  play(() => {
    (flo, admin, since) = (seat("Flo", :senator), signed_in("admin"), checkpoint())
    admin.send(Server.people.invite("Gsu", "gus@example.com", :senator))
    admin.send(Server.people.set_disabled(flo.id, true))
    code = mailed_code("gus", since)
    _ = admin.send(correction(id_of(admin, "gus"), "Gsu", "Gus"))
    _ = admin.send(correction(flo.id, "Flo", "Florence"))
    wait(1m)
    expect since.outgoing_calls("MAIL").size == 1  // That's the invitation.
    expect everyones_names(admin) == ["Admin", "Florence", "Gus"]

    anonymous().send(Server.reset.set_password(code, "a-password"))
    expect signed_in("gus").send(Server.account.me()) == account.Me { name: "Gus", role: :senator }
    expect anonymous().send(Server.account.sign_in("flo@example.com", "a-password")) fails _
    expect flo.send(Server.account.me()) fails e and e.kind is :signed_out
  })
}

test "someone with no account can't be given a name" {
  play(() => {
    admin = signed_in("admin")
    admin.send(Server.people.invite("Hla", "hal@example.com", :senator))
    withdrawn = id_of(admin, "hal")
    admin.send(Server.people.withdraw(withdrawn))
    for id in [withdrawn, "nobody", ""] {
      expect admin.send(correction(id, "Hla", "Hal")) fails e and e.kind is :not_found
    }
  })
}

test "of two senators with one name, only the first on the list is told to speak" {
  play(() => {
    Senate { debate, chair, bo, cy, .. } = in_session()
    [watching, first, second] = [chair, bo, cy].map(it => it.watch(debate)) else never
    _ = signed_in("admin").send(correction(cy.id, "Cy", "Bo"))
    catch_up()
    expect speaking_list(watching) == ["Bo", "Di", "Bo"]
    expect speaking_list(second) == ["Bo", "Di", "Bo (you)"]
    expect headline(first) == "You have the floor" and headline(second) == "Bo has the floor"
    expect cy.send(Server.floor.speak(debate, "I'm Bo.")) fails e and e.kind is :forbidden
    bo.send(Server.floor.speak(debate, "I walk."))
  })
}

test "no old name is left in the speeches, the pile or the form for an appeal" {
  play(() => {
    (Senate { debate, chair, ann, bo, cy, .. }, admin) =
      (after_ruling(:sustained), signed_in("admin"))
    tab = bo.watch(debate)
    tab.click("Appeal the ruling on point 1")
    for (person, was, now) in [(chair, "Cleo", "Pat"), (ann, "Ann", "Hanna"), (cy, "Cy", "Si")] {
      _ = admin.send(correction(person.id, was, now))
    }

    catch_up()
    expect tab.texts(css("dialog .statement p"))
      == ["Si says that Hanna's speech broke a rule: Decorum", "Pat sustained the point"]
    tab.type("Why is the ruling wrong?", "She named nobody.")
    tab.click("Put it to a vote")
    expect tab.texts(css(".speech h3")) == ["Hanna"]
      and roll_call(tab).has("Hanna, Bo, Si, Di, Ed, Flo")
    for was in ["Cleo", "Ann", "Cy"] { expect not tab.screen().contains(was) }
  })
}

test "the list of open debates follows a correction, and an adjourned debate doesn't" {
  play(() => {
    cleo = seat("Cleo", :chair)
    [_, tea] = ["Cake", "Tea"].map(it => cleo.send(Server.agenda.open(it, "", :meeting))) else never
    cleo.send(Server.floor.adjourn(tea, []))
    tab = cleo.client.open_tab("/")
    _ = signed_in("admin").send(correction(cleo.id, "Cleo", "Clio"))
    catch_up()
    expect tab.is_visible("Clio presiding · 0 speeches · 0 waiting to speak")
    expect tab.texts(css("tbody .name-cell")) == ["Cleo"]
    expect cleo.send(Server.minutes.of_debate(tea, none)).lines.map(line => line.text)
      == ["Cleo opened the debate.", "Cleo adjourned the debate."]
  })
}

test "an adjourned debate keeps each name as it stood at adjournment" {
  set_time_limit(2m)
  play(() => {
    (senate, admin) = (in_session(), signed_in("admin"))
    Senate { debate, chair, ann, bo, cy, di, ed, flo } = senate
    cy.send(Server.floor.raise_point(debate, ann.id, :decorum, "Rude."))
    chair.send(Server.floor.rule(debate, 1, :overruled, "It wasn't."))
    cy.send(Server.floor.appeal(debate, 1, "It was."))
    for voter in [ann, bo, ed] { voter.send(Server.floor.vote(debate, 1, :uphold)) }
    ed.send(Server.floor.move_closure(debate))
    senate.vote(1, :in_favor, [ann, bo, ed, flo])
    senate.vote(2, :in_favor, [ann, di, ed, flo])
    senate.vote(2, :against, [bo, cy])
    wait(3m)
    chair.send(Server.floor.adjourn(debate, [bo.id, di.id, cy.id]))
    tea = chair.send(Server.agenda.open("Tea", "", :meeting))
    tab = ed.watch(debate)
    (sent, shown) = (ed.read_record(debate), tab.texts(css("main")))
    expect tab.is_visible("Bo, Di, Cy") and roll_call(tab).has("Ann, Di, Ed, Flo")

    for (person, was, now) in [
      (ann, "Ann", "Bo"),
      (bo, "Bo", "Ann"),
      (chair, "Cleo", "Pat"),
      (cy, "Cy", "Cyrus"),
      (di, "Di", "Diana"),
    ] {
      _ = admin.send(correction(person.id, was, now))
    }

    catch_up()
    expect tab.texts(css("main")) == shown and ed.read_record(debate) == sent
    kill()
    start([])
    tab.reload()
    expect tab.texts(css("main")) == shown and ed.read_record(debate) == sent

    tab.visit("/debates/{tea}")
    expect tab.texts(css(".particulars"))[0].starts_with("Pat presiding")
    expect ed.send(Server.minutes.of_debate(tea, none)).lines.map(line => line.text)
      == ["Cleo opened the debate."]
    chair.send(Server.floor.adjourn(tea, []))
    _ = admin.send(correction(chair.id, "Pat", "Patricia"))
    tab.reload()
    expect tab.texts(css(".particulars"))[0].starts_with("Pat presiding")
    tab.click("Debates")
    expect tab.texts(css("tbody .name-cell")) == ["Pat", "Cleo"]
  })
}

// ## On the People screen

test "a corrected name reaches every open screen, and the next line of the minutes" {
  play(() => {
    senate = in_session()
    Senate { debate, chair, bo, di, .. } = senate
    (cleos, hers, office) = (chair.watch(debate), di.watch(debate), people_screen())
    (deadline, written) = (senate.overview().turn.deadline, senate.last_minutes(6))
    wait(1m)
    open_form(office, "di")
    expect office.value("Name") == "Di"
    save(office, "Diana")
    expect not office.is_visible("Save")
    expect names_shown(office) == ["Admin", "Cleo", "Ann", "Bo", "Cy", "Diana", "Ed", "Flo"]

    catch_up()
    expect speaking_list(cleos) == ["Bo", "Diana", "Cy"]
    expect senate.overview().turn.deadline == deadline
    expect header(hers) == "Diana senator"
    bo.send(Server.floor.speak(debate, "I walk."))
    di.send(Server.floor.speak(debate, "I cycle."))
    expect written.has("Di joined the speaking list.")
    expect senate.last_minutes(8) == written + ["Bo spoke.", "Diana spoke."]
  })
}

test "the first admin corrects their own name for good, and can change nothing else of theirs" {
  play(() => {
    (_, admin, office) = (in_session(), signed_in("admin"), people_screen())
    office.click("Change admin@example.com")
    expect office.texts(css("[role=menuitem]")) == ["Correct name"]
    office.click("Correct name")
    save(office, "Senate Clerk")
    expect header(office) == "Senate Clerk admin"

    debate = admin.send(Server.agenda.open("Tea", "", :meeting))
    office.visit("/debates/{debate}")
    expect office.texts(css(".particulars"))[0].starts_with("Senate Clerk presiding")
    office.click("Minutes")
    expect office.texts(css(".minutes p")) == ["Senate Clerk opened the debate."]

    kill()
    start([])
    office.visit("/people")
    expect names_shown(office)[0] == "Senate Clerk"
    id = id_of(admin, "admin")
    for call in [Server.people.set_role(id, :chair), Server.people.set_disabled(id, true)] {
      expect admin.send(call) fails e and e.kind is :forbidden
    }
  })
}

test "Cancel saves nothing, and the form opens afresh" {
  play(() => {
    (_, office) = (seat("Bo", :senator), people_screen())
    open_form(office, "bo")
    office.type("Name", "Bob")
    office.click("Cancel")
    (login, name) = each(("bo", "Bo"), ("admin", "Admin"))
    open_form(office, login)
    expect office.value("Name") == name and everyones_names(signed_in("admin")) == ["Admin", "Bo"]
  })
}

test "the form refuses a name that's blank or too long" {
  play(() => {
    (_, office) = (seat("Bo", :senator), people_screen())
    open_form(office, "bo")
    save(office, each("", "   ", "B".repeat(101)))
    expect office.is_visible("Enter a name of up to 100 characters.")
    expect everyones_names(signed_in("admin")) == ["Admin", "Bo"]
  })
}

test "a name of 100 characters, or one that looks like markup, is shown as it was typed" {
  play(() => {
    (Senate { debate, chair, .. }, office) = (in_session(), people_screen())
    name = each("B".repeat(100), "é".repeat(100), "<b>Bo</b>")
    open_form(office, "bo")
    save(office, name)
    tab = chair.watch(debate)
    expect names_shown(office)[3] == name and speaking_list(tab) == [name, "Di", "Cy"]
    expect headline(tab) == "{name} has the floor"
  })
}

test "a name of 100 characters fits every screen, and leaves the buttons in sight" {
  set_time_limit(2m)
  play(() => {
    (Senate { debate, bo, ed, .. }, admin) = (in_session(), signed_in("admin"))
    admin.send(Server.floor.adjourn(admin.send(Server.agenda.open("Tea", "", :meeting)), []))
    for (id, name) in [(bo.id, "Bo"), (id_of(admin, "admin"), "Admin")] {
      _ = admin.send(correction(id, name, "W".repeat(100)))
    }

    (his, office) = (bo.watch(debate), people_screen())
    expect_to_fit(his)
    expect_to_fit(office)
    ed.send(Server.floor.move_closure(debate))
    for address in ["/debates/{debate}", "/debates/{debate}/minutes", "/"] {
      office.visit(address)
      expect_to_fit(office)
    }
  })
}

fn expect_to_fit(tab: BrowserTab) {
  for width in [320, 390, 844, 1280] {
    tab.resize(width, 800)
    expect not tab.overflows_horizontally(css("html"))
    expect tab.bounding_boxes(css("td, button")).all(box => box.x + box.width <= F64(width))
  }
}

test "the form says so if the invitation has been withdrawn" {
  play(() => {
    admin = signed_in("admin")
    admin.send(Server.people.invite("Hla", "hal@example.com", :senator))
    office = people_screen()
    open_form(office, "hal")
    admin.send(Server.people.withdraw(id_of(admin, "hal")))
    if each(false, true) { catch_up() }
    save(office, "Hal")
    expect office.is_visible("That person no longer has an account.")
    expect everyones_names(admin) == ["Admin"]
  })
}

test "a form that was open doesn't silently undo another admin's correction" {
  play(() => {
    (di, dev, office) = (seat("Di", :senator), seat("Dev", :admin), people_screen())
    open_form(office, "di")
    office.type("Name", "Diane")
    _ = dev.send(correction(di.id, "Di", "Diana"))
    if each(false, true) { catch_up() }
    office.click("Save")
    catch_up()
    expect everyones_names(dev.client) == ["Admin", "Diana", "Dev"]
    expect office.value("Name") == "Diane" and office.has_text(css("dialog"), "Diana")
  })
}

fn people_screen() -> BrowserTab { signed_in("admin").open_tab("/people") }

fn open_form(office: BrowserTab, login: Str) {
  office.click("Change {login}@example.com")
  office.click("Correct name")
}

fn save(office: BrowserTab, name: Str) {
  office.type("Name", name)
  office.click("Save")
}

fn names_shown(office: BrowserTab) -> List<Text> { office.texts(css("tbody tr > :first-child")) }
fn header(tab: BrowserTab) -> Text { tab.texts(css(".me .wide-only")).join("") }
