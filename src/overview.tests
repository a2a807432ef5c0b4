// The debate's screen, as each kind of person uses it.
import test_tabs { css }
import server/scenarios { wait }
import ./main { play }
import ./senate { after_ruling, catch_up, headline, in_session, seat, Senate, speaking_list }
import ./agenda
import ./floor

with scenarios, test_tabs

test "a speech is shown to everyone, and the floor passes to the next senator" {
  play(() => {
    Senate { debate, bo, di, .. } = in_session()
    (speaker, next) = (bo.watch(debate), di.watch(debate))
    expect headline(speaker) == "You have the floor" and headline(next) == "Bo has the floor"
    expect speaking_list(next) == ["Bo", "Di (you)", "Cy"]
    expect next.texts(css(".speaking-list small")) == ["Has the floor", "Next", "2 ahead"]
    expect next.is_disabled("Deliver speech")

    speaker.type("Your speech", "I walk.")
    speaker.click("Deliver speech")
    catch_up()
    expect next.texts(css(".speech h3")) == ["Ann", "Bo"]
    expect next.texts(css(".speech .words")) == ["Only a fool would walk.", "I walk."]
    expect next.texts(css(".speech-count")) == ["2 speeches"]
    expect headline(next) == "You have the floor" and next.is_enabled("Deliver speech")
    expect not speaker.is_visible("Deliver speech")
      and not speaker.is_visible("Join the speaking list")
  })
}

test "a new debate's floor goes to the first senator who asks" {
  play(() => {
    debate = seat("Cleo", :chair).send(Server.agenda.open("Tea", "It's cold.", :week))
    tab = seat("Ann", :senator).watch(debate)
    expect tab.is_visible("Cleo presiding · Opened Mar 1, 2027 · Time limit of 24 hours")
    expect tab.is_visible("It's cold.") and tab.is_visible("Nobody has spoken.")
    expect headline(tab) == "The floor is open"
    tab.click("Join the speaking list")
    expect headline(tab) == "You have the floor"
    expect tab.texts(css(".turn p"))[0].ends_with(", at 9:00:00 AM on Mar 2.")
  })
}

test "a senator gives up their place, and joins again at the end" {
  play(() => {
    Senate { debate, di, .. } = in_session()
    tab = di.watch(debate)
    tab.click("Leave the list")
    tab.click("Give it up")
    tab.click("Join the speaking list")
    expect speaking_list(tab) == ["Bo", "Cy", "Di (you)"]
  })
}

test "a draft lasts through a reload, and one that's too long is explained" {
  set_time_limit(2m)
  play(() => {
    Senate { debate, bo, .. } = in_session()
    (tab, too_long) = (bo.watch(debate), "a".repeat(4_001))
    tab.type("Your speech", too_long)
    wait(2s)
    tab.reload()
    tab.click("Deliver speech")
    expect tab.is_visible("Write a speech of up to 4,000 characters.")
    expect tab.value("Your speech") == too_long
  })
}

test "the chair is offered to pass over a speaker once their time is up" {
  play(() => {
    Senate { debate, chair, cy, .. } = in_session()
    tab = chair.watch(debate)
    wait(30s)  // Two and a half minutes are left, which is shown rounded down.
    expect tab.texts(css(".turn p")) == ["Time is up in 2 minutes, at 9:03:01 AM on Mar 1."]
    expect not tab.is_visible("Pass over Bo")
    wait(3m + 5s)
    expect tab.is_visible("Time is up, so the chair may move on to the next speaker.")
    expect not cy.watch(debate).is_visible("Pass over Bo")
    tab.click("Pass over Bo")
    expect speaking_list(tab) == ["Di", "Cy"]
  })
}

test "an observer reads the debate, and is offered nothing to do" {
  play(() => {
    tab = seat("Olga", :observer).watch(in_session().debate)
    expect tab.is_visible("Only a fool would walk.") and tab.count(css("main button")) == 0
  })
}

test "the chair is warned of who won't be heard, and stopped if that has just changed" {
  play(() => {
    Senate { debate, chair, bo, cy, .. } = in_session()
    wait(3m)
    bench = chair.watch(debate)
    bench.click("Adjourn")
    expect bench.is_visible(
      "The motion hasn't been decided. 3 senators on the list won't be heard, and the debate can't be reopened."
    )
    bo.send(Server.floor.speak(debate, "I walk."))
    catch_up()
    bench.click("End the debate")
    expect bench.is_visible("The speaking list has just changed. Look at it before you adjourn.")

    wait(3m)
    bench.click("Adjourn")
    bench.click("End the debate")
    for tab in [bench, cy.watch(debate)] {
      expect headline(tab) == "This debate is adjourned" and tab.is_visible("Di, Cy")
      expect tab.texts(css(".decision")) == ["Not decided"]
      expect tab.count(css("main button")) == 0
    }
  })
}

test "a second chair takes over, but can't adjourn while a ruling may be appealed" {
  play(() => {
    Senate { debate, chair, .. } = after_ruling(:sustained)
    tab = seat("Dev", :chair).watch(debate)
    expect not tab.is_visible("Adjourn")
    tab.click("Take the chair")
    tab.click("Take it")
    expect tab.has_text(css(".particulars"), "Dev presiding") and tab.is_disabled("Adjourn")
    wait(3m + 5s)
    expect tab.is_enabled("Adjourn")
    expect chair.refusal(Server.floor.adjourn(debate, []))
      == "Only this debate's chair can do that."
  })
}

test "a tab in the background says when it's their turn" {
  play(() => {
    Senate { debate, bo, di, .. } = in_session()
    tab = di.watch(debate)
    expect tab.title() == "Fund the night bus"
    tab.hide()
    bo.send(Server.floor.speak(debate, "I walk."))
    wait(25s)
    expect tab.title() == "Your turn · Fund the night bus"
  })
}

test "the chair can read why they can't adjourn, one reason at a time and with no mouse" {
  play(() => {
    Senate { debate, chair, bo, .. } = after_ruling(:sustained)
    (tab, why) = (chair.watch(debate), "You can adjourn once nothing is pending or open to appeal.")
    wait(1m)
    bo.send(Server.floor.speak(debate, "I walk."))
    catch_up()
    expect tab.is_disabled("Adjourn") and tab.texts(css(".wait")) == [why]
    wait(2m)
    expect tab.is_disabled("Adjourn") and tab.texts(css(".wait")) == [waiting_until("9:04:01")]
    wait(1m)
    expect tab.is_enabled("Adjourn") and not tab.is_visible(why)
  })
}

test "the chair reads how long the latest speech holds off adjourning, and needn't reload" {
  set_time_limit(2m)
  play(() => {
    Senate { debate, chair, bo, .. } = in_session()  // Ann spoke at 9:00:01.
    tab = chair.watch(debate)
    expect tab.is_disabled("Adjourn") and tab.texts(css(".wait")) == [waiting_until("9:03:01")]
    wait(2m)
    bo.send(Server.floor.speak(debate, "I walk."))
    wait(179s)
    expect tab.is_disabled("Adjourn") and tab.texts(css(".wait")) == [waiting_until("9:05:01")]
    catch_up()
    expect tab.is_enabled("Adjourn") and tab.count(css(".wait")) == 0
  })
}

fn waiting_until(time: Str) -> Text {
  "You can't adjourn until Mar 1, 2027, {time} AM, one time limit after the latest speech."
}

// A keyboard can't reach a tooltip, so each has to repeat what's written elsewhere. The roll call
// names each seat, and the Rules screen has each rule's wording. A time is shown in round figures.
test "nothing in a debate is explained only by a tooltip" {
  set_time_limit(2m)
  play(() => {
    Senate { debate, chair, ann, bo, cy, .. } = in_session()
    tabs = [chair, seat("Dev", :chair), bo, seat("Olga", :observer)].map(it => it.watch(debate))
    for (person, call) in [
      (cy, Server.floor.leave_list(debate)),
      (cy, Server.floor.raise_point(debate, ann.id, :decorum, "Rude.")),
      (chair, Server.floor.rule(debate, 1, :sustained, "It was.")),
      (ann, Server.floor.appeal(debate, 1, "It wasn't.")),
      (ann, Server.floor.vote(debate, 1, :uphold)),
      (cy, Server.floor.vote(debate, 1, :uphold)),
    ] {
      person.send(call)
      catch_up()
      for tab in tabs {
        expect tab.texts(css("[title]:not(.seat, .statement b, time)")).is_empty()
      }
    }
  })
}
