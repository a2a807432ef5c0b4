// What people see once the motion has been decided.
import test_tabs { css }
import server/scenarios { kill, start, wait }
import ../share/terms { Stance }
import ./floor
import ./main { play }
import ./senate { catch_up, debate_closed, headline, pile_shown, question_put, seat, Senate }

with scenarios, test_tabs

test "the debate and both lists of debates give the decision and its count, to an observer too" {
  set_time_limit(2m)
  play(() => {
    (stance, decision) = each(
      (Stance.in_favor, "Carried, 4 to 1, with 1 abstaining"),
      (Stance.against, "Lost, 2 to 3, with 1 abstaining"),
    )
    senate = question_put()
    olga = seat("Olga", :observer)
    (tab, agenda) = (olga.watch(senate.debate), olga.client.open_tab("/"))
    senate.vote(1, :in_favor, [senate.ann, senate.bo])
    senate.vote(1, stance, [senate.cy, senate.di])
    senate.vote(1, :against, [senate.ed])
    catch_up()
    expect tab.count(css(".decision")) == 0 and agenda.count(css(".badge")) == 0

    senate.vote(1, :abstain, [senate.flo])
    catch_up()
    expect tab.texts(css(".decision")) == [decision]
    expect agenda.texts(css(".debate-card .badge")) == [decision]

    bench = senate.chair.watch(senate.debate)
    expect not bench.is_visible("Put the question")
    bench.click("Adjourn")
    expect bench.is_visible("The debate can't be reopened.")
    bench.click("End the debate")
    catch_up()
    expect tab.texts(css(".decision")) == [decision] and tab.count(css(".division")) == 1
    expect agenda.texts(css("tbody .badge")) == [decision]
  })
}

test "a decision leaves the list unheard, and outlasts a strike, adjournment and a restart" {
  set_time_limit(2m)
  play(() => {
    senate = debate_closed()
    Senate { debate, chair, ann, bo, cy, di, ed, flo } = senate
    senate.vote(2, :in_favor, [ann, bo, cy, di, ed, flo])
    tab = bo.watch(debate)
    expect tab.is_visible("Not heard") and tab.is_visible("Bo, Di, Cy") and pile_shown(tab) == []
    expect headline(tab) == "The floor is closed" and tab.title() == "Fund the night bus"
    expect tab.texts(css("main button")) == ["Point of order"]
    expect bo.client.open_tab("/").texts(css(".debate-card small"))
      == ["Cleo presiding · 1 speech · 3 unheard"]

    wait(3m)
    for (person, call) in [
      (bo, Server.floor.speak(debate, "I walk.")),
      (di, Server.floor.leave_list(debate)),
      (chair, Server.floor.pass_over(debate, bo.id)),
    ] {
      expect person.refusal(call) == "The motion has been decided, so the floor is closed."
    }

    cy.send(Server.floor.raise_point(debate, ann.id, :decorum, "Rude."))
    catch_up()
    expect pile_shown(tab) == ["Point of order 1: Now"]
    chair.send(Server.floor.rule(debate, 1, :sustained, "It was."))
    expect senate.last_minutes(2) == ["Cleo sustained point 1.", "Ann's speech was struck."]

    wait(3m)
    chair.send(Server.floor.adjourn(debate, [bo.id, di.id, cy.id]))
    kill()
    start([])
    tab.reload()
    expect tab.texts(css(".decision")) == ["Carried, 6 to 0"] and tab.count(css(".struck")) == 1
    expect tab.texts(css(".division p")) == [
      "Ed moved to close debate. The move to close debate carried, 4 to 2.",
      "The chamber closed debate. The motion was carried, 6 to 0.",
    ]
  })
}
