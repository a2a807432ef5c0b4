// What an observer can read of the challenges to a speech.
import test_tabs { BrowserTab, css }
import server/scenarios { wait }
import ./floor
import ./main { play }
import ./senate { catch_up, in_session, Seat, seat, Senate }

with scenarios, test_tabs

test "the reasons about a struck speech are withheld from observers until it's restored" {
  set_time_limit(2m)
  play(() => {
    Senate { debate, chair, ann, bo, cy, di, ed, .. } = in_session()
    olga = seat("Olga", :observer)
    bo.send(Server.floor.raise_point(debate, ann.id, :confidence, "She gave the bid, 4,200"))
    chair.send(Server.floor.rule(debate, 1, :sustained, "4,200 was sealed"))
    expect not is_sent(olga, debate, "4,200")
    ann.send(Server.floor.appeal(debate, 1, "4,200 is public"))
    ann.send(Server.floor.vote(debate, 1, :overturn))
    expect not is_sent(olga, debate, "4,200") and is_sent(di, debate, "4,200")

    gallery = olga.watch(debate)
    expect gallery.texts(css(".pile .statement > *")) == [
      "Ann appealed",
      withheld,
      "Bo says that Ann's speech broke a rule: Confidentiality",
      withheld,
      "Cleo sustained the point",
      withheld,
    ]
    expect gallery.texts(css(".roll-call dd")) == ["", "Ann", "Bo, Cy, Di, Ed, Flo"]
    for insider in [di, chair] {
      expect insider.watch(debate).texts(css(".pile q"))
        == ["4,200 is public", "She gave the bid, 4,200", "4,200 was sealed"]
    }

    for senator in [di, cy, ed] { senator.send(Server.floor.vote(debate, 1, :overturn)) }
    catch_up()
    expect gallery.is_visible("Only a fool would walk.") and not gallery.is_visible(withheld)
    expect reasons(gallery) == ["She gave the bid, 4,200", "4,200 was sealed", "4,200 is public"]
  })
}

test "a strike also hides the earlier reasons about that speech, and none about another" {
  set_time_limit(2m)
  play(() => {
    Senate { debate, chair, ann, bo, cy, di, .. } = in_session()
    olga = seat("Olga", :observer)
    bo.send(Server.floor.raise_point(debate, ann.id, :relevance, "Fools aren't the motion."))
    chair.send(Server.floor.rule(debate, 1, :overruled, "Fools ride buses."))
    gallery = olga.watch(debate)
    expect reasons(gallery) == ["Fools aren't the motion.", "Fools ride buses."]

    di.send(Server.floor.raise_point(debate, ann.id, :decorum, "Fools is rude."))
    chair.send(Server.floor.rule(debate, 2, :sustained, "Fools is out of order."))
    catch_up()
    expect reasons(gallery).is_empty() and not is_sent(olga, debate, "Fools")

    bo.send(Server.floor.speak(debate, "I walk."))
    cy.send(Server.floor.raise_point(debate, bo.id, :relevance, "So what?"))
    chair.send(Server.floor.rule(debate, 3, :overruled, "It's relevant."))
    wait(3m)
    chair.send(Server.floor.adjourn(debate, [di.id, cy.id]))
    catch_up()
    expect reasons(gallery) == ["So what?", "It's relevant."]
    expect gallery.count(css(".statement p", text: withheld)) == 4
    expect not is_sent(olga, debate, "Fools")
  })
}

const withheld = "The reason is withheld while the speech is struck."

fn reasons(tab: BrowserTab) -> List<Text> { tab.texts(css("q")) }

fn is_sent(reader: Seat, debate: Str, text: Str) -> Bool {
  reader.read_everything(debate).any(reply => reply.contains(text))
}
