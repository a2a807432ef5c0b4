// Interruptions, through the page.
import test_tabs { BrowserTab, css }
import server/scenarios
import ./floor
import ./main { play }
import ./senate { catch_up, headline, in_session, pile_shown, seat, Senate, speaking_list }

with scenarios, test_tabs

test "a point suspends the debate, and sustaining it strikes the speech" {
  play(() => {
    Senate { debate, chair, cy, .. } = in_session()
    (senator, bench) = (cy.watch(debate), chair.watch(debate))
    raise_point(senator, "Ann")
    expect headline(senator) == "Cleo must rule on a point of order"
    expect pile_shown(senator) == ["Point of order 1: Now", "Debate on the motion: Suspended"]
    expect senator.texts(css(".pile p"))
      == ["Cy says that Ann's speech broke a rule: Decorum", "The floor will return to Bo."]
    expect senator.texts(css(".speech .badge")) == ["Under challenge"]
    expect not senator.is_visible("Overrule") and not senator.is_visible("Leave the list")

    catch_up()
    expect headline(bench) == "You must rule on a point of order"
    bench.type("Reason for your ruling", "Nobody here is a fool.")
    bench.click("Sustain and strike")
    catch_up()
    expect pile_shown(senator) == ["Debate on the motion: Now"]
    expect headline(senator) == "Bo has the floor"
    expect speaking_list(senator) == ["Bo", "Di", "Cy (you)"]
    expect senator.texts(css(".speech-count")) == ["1 speech, 1 struck"]
    expect senator.texts(css("del")) == ["Only a fool would walk."]
    expect senator.texts(css(".settled q")) == ["That was rude.", "Nobody here is a fool."]

    observer = seat("Olga", :observer).watch(debate)
    expect observer.is_visible("This speech was struck from the record.")
    expect observer.is_visible("Cleo sustained the point") and observer.count(css(".words")) == 0
  })
}

test "a second point is ruled on first, and the chair's unfinished ruling waits under it" {
  play(() => {
    Senate { debate, chair, ann, bo, cy, .. } = in_session()
    bo.send(Server.floor.speak(debate, "I walk."))
    cy.send(Server.floor.raise_point(debate, ann.id, :decorum, "Rude."))
    bench = chair.watch(debate)
    bench.type("Reason for your ruling", "It was rude.")
    ann.send(Server.floor.raise_point(debate, bo.id, :relevance, "So what?"))
    catch_up()
    expect pile_shown(bench)
      == ["Point of order 2: Now", "Point of order 1: Suspended", "Debate on the motion: Suspended"]
    expect chair.refusal(Server.floor.rule(debate, 1, :sustained, "Yes."))
      .starts_with("That matter is no longer on top")

    bench.type("Reason for your ruling", "Walking is relevant.")
    bench.click("Overrule")
    catch_up()
    expect bench.value("Reason for your ruling") == "It was rude."
    bench.click("Sustain and strike")
    expect bench.texts(css(".struck h3")) == ["Ann"]
    expect bench.texts(css(".speech-count")) == ["2 speeches, 1 struck"]
    expect bench.texts(css(".settled h4")) == ["Point of order 1", "Point of order 2"]
    expect headline(bench) == "Di has the floor"
  })
}

test "a speech from an old screen is refused, and can be sent again once the floor returns" {
  play(() => {
    Senate { debate, chair, ann, bo, cy, .. } = in_session()
    tab = bo.watch(debate)
    tab.type("Your speech", "I walk.")
    tab.set_network(:late_request(2s))
    tab.click("Deliver speech")
    cy.send(Server.floor.raise_point(debate, ann.id, :decorum, "Rude."))
    tab.set_network(:ok)
    catch_up()
    expect tab.is_visible(
      "The debate is suspended. Try again once the pending business is settled."
    )
    expect tab.count(css(".speech")) == 1 and tab.is_disabled("Deliver speech")

    chair.send(Server.floor.rule(debate, 1, :overruled, "It's a figure of speech."))
    catch_up()
    tab.click("Deliver speech")
    expect tab.texts(css(".speech .words")) == ["Only a fool would walk.", "I walk."]
  })
}

fn raise_point(tab: BrowserTab, speaker: Str) {
  tab.click("Point of order on {speaker}'s speech")
  tab.click("Decorum")
  tab.type("How did it break that rule?", "That was rude.")
  tab.click("Raise the point")
}
