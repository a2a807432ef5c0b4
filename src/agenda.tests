import test_tabs { css, open_tab }
import server/scenarios { anonymous, wait }
import ./account { join_by_form }
import ./main { play }
import ./people { invited }
import ./senate { after_ruling, Senate }
import ./floor

test "a chair opens debates, which are listed newest first" with scenarios, test_tabs {
  play(() => {
    tab = invited("Cleo", :chair).0.open_tab("/")
    for motion in ["Fund the night bus", "Keep the library open"] {
      tab.click("Open a debate")
      tab.type("Motion", motion)
      tab.click("Open the floor")
      tab.visit("/")
    }

    expect tab.texts(css(".debate-card h2")) == ["Keep the library open", "Fund the night bus"]
  })
}

test "a debate needs a motion" with scenarios, test_tabs {
  play(() => {
    tab = invited("Cleo", :chair).0.open_tab("/")
    tab.click("Open a debate")
    tab.type("Motion", " ")
    tab.click("Open the floor")
    expect tab.is_visible("State the motion in up to 200 characters.")
  })
}

test "a newcomer sees the agenda and the rules until they sign out" with scenarios, test_tabs {
  play(() => {
    tab = open_tab("/")
    join_by_form(tab, "ann")
    expect tab.is_visible("No debate is open") and not tab.is_visible("Open a debate")
    tab.click("Rules")
    expect tab.is_visible("Keep to the motion.")
    expect tab.texts(css("main h2"))[2..]
      == ["Closing debate", "The vote on the motion", "In both votes"]
    tab.click("Debates")
    open_tab("/").click("Sign out")
    expect tab.is_visible("Sign in") and not tab.is_visible("No debate is open")
    expect anonymous().send(Server.agenda.current()) fails e and e.kind is :signed_out
  })
}

test "only a chair can open a debate" with scenarios {
  play(() => {
    (caller, _) = invited("Ann", each(:observer, :senator))
    expect caller.send(Server.agenda.open("Abolish the chair", "", :meeting)) fails e
      and e.message == "Only a chair can open a debate."
  })
}

test "the agenda says who must act, and keeps adjourned debates apart" with scenarios, test_tabs {
  play(() => {
    Senate { debate, chair, bo, cy, di, .. } = after_ruling(:sustained)
    for senator in [bo, di] { senator.send(Server.floor.speak(debate, "I agree.")) }
    _ = chair.send(Server.agenda.open("Tea", "", :week))
    tab = cy.client.open_tab("/")
    expect tab.texts(css(".now")) == ["The floor is open", "You have the floor"]
    expect tab.texts(css(".debate-card small"))[1]
      == "Cleo presiding · 3 speeches · 1 waiting to speak"

    wait(3m)
    chair.send(Server.floor.adjourn(debate, [cy.id]))
    tab.reload()
    expect tab.texts(css(".debate-card h2")) == ["Tea"]
    expect tab.texts(css("tbody tr > *"))
      == ["Fund the night bus", "Not decided", "Mar 1, 2027", "Cleo", "3", "1"]
  })
}
