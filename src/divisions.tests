// The votes on closing debate and on the motion, through the page.
import test_tabs { css }
import server/scenarios { wait }
import ./account { signed_in }
import ./agenda
import ./floor
import ./main { play }
import ./people
import ./senate {
  catch_up, closure_in_doubt, closure_moved, headline, in_session, not_on_top, pile_shown,
  question_put, roll_call, seat, Senate, speaking_list,
}

with scenarios, test_tabs

test "the chair reads one reason at a time why the question can't be put, and then puts it" {
  set_time_limit(2m)
  play(() => {
    (chair, ann, admin) = (seat("Cleo", :chair), seat("Ann", :senator), signed_in("admin"))
    debate = chair.send(Server.agenda.open("Tea", "", :meeting))
    bench = chair.watch(debate)
    for (call, obstacle) in [
      (Server.floor.join_list(debate), "You can put the question once nobody is waiting to speak."),
      (Server.floor.move_closure(debate), "You can put the question once nothing is pending."),
      (
        Server.floor.vote_in_division(debate, 1, :against),
        "You can put the question once nobody is waiting to speak.",
      ),
      (
        Server.floor.leave_list(debate),
        "You can't put the question until Mar 1, 2027, 9:03:00 AM, one time limit after the debate opened.",
      ),
    ] {
      ann.send(call)
      catch_up()
      expect bench.is_disabled("Put the question") and bench.texts(css(".obstacle")) == [obstacle]
    }

    wait(3m)
    expect bench.is_enabled("Put the question") and bench.count(css(".obstacle")) == 0
    admin.send(Server.people.set_role(ann.id, :observer))
    catch_up()
    expect bench.texts(css(".obstacle"))
      == ["You can put the question once there's a senator to vote."]

    admin.send(Server.people.set_role(ann.id, :senator))
    catch_up()
    bench.click("Put the question")
    bench.click("Open the vote")
    expect headline(bench) == "Ann must vote on the motion"
  })
}

test "the pile shows a closure's count, its quorum, what it takes and who must still vote" {
  set_time_limit(2m)
  play(() => {
    senate = in_session()
    Senate { debate, ann, bo, cy, di, ed, flo, .. } = senate
    (tab, gallery) = (ed.watch(debate), seat("Olga", :observer).watch(debate))
    tab.click("Move to close debate")
    tab.click("Move it")
    expect headline(tab) == "You must vote on closing debate"
    expect tab.title() == "Your turn · Fund the night bus"
    tab.click("For closing debate")
    senate.vote(1, :in_favor, [ann, flo])
    senate.vote(1, :against, [bo, cy])
    catch_up()
    for screen in [tab, gallery] {
      expect headline(screen) == "Di must vote on closing debate"
      expect pile_shown(screen)
        == ["Vote on closing debate: Now", "Debate on the motion: Suspended"]
      expect roll_call(screen)
        == ["For 3", "Ann, Ed, Flo", "Against 2", "Bo, Cy", "Yet to vote 1", "Di"]
      expect screen.texts(css(".pile p")) == [
        "Ed moved to close debate.",
        "5 of 6 voted. The quorum is 4, abstentions included.",
        "To carry, it needs at least one For, and at least twice as many For as Against.",
        "It will resume unless the motion is decided.",
      ]
      expect screen.count(css(".pile button")) == 0
    }

    di.watch(debate).click("Abstain on closing debate")
    catch_up()
    expect headline(tab) == "Bo has the floor" and speaking_list(tab) == ["Bo", "Di", "Cy"]
    expect gallery.texts(css(".division p"))
      == ["Ed moved to close debate. The move to close debate failed, 3 to 2, with 1 abstaining."]
    expect roll_call(gallery) == ["For 3", "Ann, Ed, Flo", "Against 2", "Bo, Cy", "Abstain 1", "Di"]
    expect not tab.is_visible("Move to close debate")
    expect flo.watch(debate).is_visible("Move to close debate")
  })
}

test "a late vote on the motion is closed from the pile, and keeps who didn't vote" {
  play(() => {
    senate = question_put()
    tab = senate.di.watch(senate.debate)
    expect headline(tab) == "You must vote on the motion" and not tab.is_visible("Close the vote")
    expect senate.ed.client.open_tab("/").texts(css(".now.yours"))
      == ["You must vote on the motion"]
    expect tab.is_visible("To carry, it needs more For than Against. A tie loses.")
    senate.vote(1, :in_favor, [senate.ann, senate.bo])
    senate.cy.watch(senate.debate).click("Against the motion")
    wait(3m + 5s)
    tab.click("Abstain on the motion")
    tab.click("Close the vote")
    tab.click("End the vote")
    expect tab.texts(css(".division p"))
      == ["Cleo put the question. The motion was carried, 2 to 1, with 1 abstaining."]
    expect roll_call(tab)
      == ["For 2", "Ann, Bo", "Against 1", "Cy", "Abstain 1", "Di", "Didn't vote 2", "Ed, Flo"]
  })
}

test "a ballot on closing debate that arrives late is refused, and isn't cast on the motion" {
  play(() => {
    senate = closure_moved()
    senate.vote(1, :in_favor, [senate.ann, senate.bo, senate.cy])
    tab = senate.flo.watch(senate.debate)
    tab.set_network(:late_request(2s))
    tab.click("For closing debate")
    senate.vote(1, :in_favor, [senate.di])
    tab.set_network(:ok)
    catch_up()
    expect tab.screen().contains(not_on_top) and headline(tab) == "You must vote on the motion"
    expect tab.is_visible("0 of 6 voted. The quorum is 4, abstentions included.")
  })
}

test "the ballot that closes debate isn't cast again on the motion if its reply is lost" {
  play(() => {
    senate = closure_in_doubt()
    tab = senate.di.watch(senate.debate)
    tab.set_network(each(:lost_request(1), :lost_reply(1), :repeat(5s)))
    tab.click("For closing debate")
    wait(45s)
    expect tab.texts(css(".pile p"))[..2]
      == ["The chamber closed debate.", "0 of 6 voted. The quorum is 4, abstentions included."]
    expect not tab.screen().contains(not_on_top)
  })
}

test "a vote lies under a point that has the same number, and offers no ballot meanwhile" {
  play(() => {
    Senate { debate, chair, ann, cy, di, .. } = closure_in_doubt()
    cy.send(Server.floor.raise_point(debate, ann.id, :decorum, "Rude."))
    (tab, bench) = (di.watch(debate), chair.watch(debate))
    expect pile_shown(tab) == [
      "Point of order 1: Now",
      "Vote on closing debate: Suspended",
      "Debate on the motion: Suspended",
    ]
    expect tab.count(css(".pile button")) == 0 and tab.is_visible("Speaks if debate resumes")

    bench.type("Reason for your ruling", "It wasn't.")
    bench.click("Overrule")
    catch_up()
    expect headline(tab) == "You must vote on closing debate"
      and tab.is_visible("For closing debate")
  })
}
