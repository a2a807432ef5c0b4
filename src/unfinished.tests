// What's been written in a form is kept if the form is closed by accident.
import random
import test_tabs { BrowserTab, css }
import server/scenarios
import ../share/terms { Ground }
import ./account { sign_in_by_form, signed_in }
import ./agenda
import ./floor
import ./main { play }
import ./people
import ./senate { after_ruling, catch_up, in_session, seat, Senate }

with scenarios, test_tabs

const why = "Why is the ruling wrong?"
const how = "How did it break that rule?"

test "an appeal's reason outlasts a click beside the form and Escape, but not Cancel" {
  set_time_limit(2m)
  play(() => {
    Senate { debate, ann, .. } = after_ruling(:sustained)
    (tab, reason) = (ann.watch(debate), "No names.\n".repeat(55))
    tab.click("Appeal the ruling on point 1")
    tab.type(why, reason)
    click_beside(tab)
    tab.click("Appeal the ruling on point 1")
    expect tab.value(why) == reason
    tab.press("escape")
    tab.click("Appeal the ruling on point 1")
    expect tab.value(why) == reason
    tab.click("Cancel")
    tab.click("Appeal the ruling on point 1")
    expect tab.value(why) == ""
  })
}

test "a point's ground and reason are kept for that speech alone, and can then be sent" {
  play(() => {
    Senate { debate, bo, cy, .. } = in_session()
    bo.send(Server.floor.speak(debate, "I walk."))
    tab = cy.watch(debate)
    tab.click("Point of order on Bo's speech")
    tab.click("Decorum")
    tab.type(how, "He swore.")
    tab.press("escape")
    tab.click("Point of order on Ann's speech")
    expect tab.value(how) == "" and tab.count(css("dialog :checked")) == 0
    tab.press("escape")
    tab.click("Point of order on Bo's speech")
    expect tab.value(how) == "He swore." and tab.is_checked("Decorum")

    tab.click("Raise the point")
    expect tab.is_visible("Cy says that Bo's speech broke a rule: Decorum")
    expect tab.texts(css(".pile q")) == ["He swore."]
  })
}

test "a point's ground and reason outlast a visit to the minutes, but stay off the device" {
  play(() => {
    Senate { debate, di, .. } = in_session()
    tab = di.watch(debate)
    begin_point(tab)
    tab.press("escape")
    tab.click("Minutes")
    tab.click("Back to the debate")
    tab.click("Point of order on Ann's speech")
    expect tab.value(how) == "Rude." and tab.is_checked("Decorum")
    expect tab.stored_keys(:local) == [] and tab.stored_keys(:session) == []

    tab.press("escape")
    tab.reload()
    tab.click("Point of order on Ann's speech")
    expect tab.value(how) == "" and tab.count(css("dialog :checked")) == 0
  })
}

test "a point that's refused keeps its ground and reason" {
  play(() => {
    Senate { debate, chair, ann, cy, di, .. } = in_session()
    tab = di.watch(debate)
    begin_point(tab)
    cy.send(Server.floor.raise_point(debate, ann.id, :relevance, "So what?"))
    tab.click("Raise the point")
    expect tab.is_visible("A challenge to that speech is already pending.")
    tab.press("escape")
    chair.send(Server.floor.rule(debate, 1, :overruled, "It's relevant."))
    catch_up()
    tab.click("Point of order on Ann's speech")
    expect tab.value(how) == "Rude." and tab.is_checked("Decorum")
  })
}

fn begin_point(tab: BrowserTab) {
  tab.click("Point of order on Ann's speech")
  tab.click("Decorum")
  tab.type(how, "Rude.")
}

// Two debates have the same speakers and the same numbers for their points, so a form that was
// known by less than its debate and its subject would get another's text.
test "each form has just what was last written in it, unless that was canceled" (seed: u32) {
  set_time_limit(5m)
  play(() => {
    Senate { chair, ann, bo, cy, di, .. } = in_session()
    for motion in ["Tea", "Cake"] {
      debate = chair.send(Server.agenda.open(motion, "", :week))
      for i, speaker in [ann, bo] {
        speaker.send(Server.floor.join_list(debate))
        speaker.send(Server.floor.speak(debate, "I agree."))
        cy.send(Server.floor.raise_point(debate, speaker.id, :decorum, "Rude."))
        chair.send(Server.floor.rule(debate, i + 1, :overruled, "It wasn't."))
      }
    }

    tab = di.client.open_tab("/")
    tab.click("Tea")
    var dice = random.new(seed), motion: Text = "Tea"
    var written = Map<Text, (Text, Ground?)>()
    for step in 0..15 {
      if dice.below(4) == 0 {
        motion = if motion == "Tea" { "Cake" } else { "Tea" }
        tab.click("Debates")
        tab.click(motion)
      }

      (button, field) = forms[dice.below(forms.size)]
      tab.click(button)
      edit kept = written.get_or_insert("{motion}: {button}", ("", none))
      chosen = if field == how {
        Ground.all.first_where(it => tab.is_checked(it.title))
      } else {
        none
      }

      expect (tab.value(field), chosen) == kept

      if dice.below(2) == 0 {
        kept.0 = if dice.below(5) == 0 { "" } else { "Reason {step}." }
        tab.type(field, kept.0)
      }

      if field == how and dice.below(2) == 0 {
        ground = Ground.all[dice.below(Ground.all.size)]
        tab.click(ground.title)
        kept.1 = ground
      }

      if dice.below(4) == 0 {
        tab.click("Cancel")
        kept = ("", none)
      } else {
        tab.press("escape")
      }
    }
  })
}

const forms: List<(Text, Text)> = [
  ("Point of order on Ann's speech", how), ("Point of order on Bo's speech", how),
  ("Appeal the ruling on point 1", why), ("Appeal the ruling on point 2", why),
]

test "a reason doesn't reach the next account in the same tab" {
  play(() => {
    Senate { debate, di, .. } = after_ruling(:overruled)
    (tab, (button, field)) = (di.watch(debate), each(forms[0], forms[2]))
    tab.click(button)
    tab.type(field, "Between ourselves.")
    tab.press("escape")
    if each(true, false) {
      tab.click("Sign out")
    } else {
      signed_in("admin").send(Server.people.set_disabled(di.id, true))
      catch_up()
    }

    sign_in_by_form(tab, "bo", "a-password")
    if not tab.is_visible(button) { tab.click("Fund the night bus") }
    tab.click(button)
    expect tab.value(field) == "" and not tab.screen().contains("Between ourselves.")
  })
}

test "the form for a new debate keeps what was written too, until it's canceled or accepted" {
  play(() => {
    tab = seat("Cleo", :chair).client.open_tab("/")
    fields: List<Text> = ["Motion", "Background (optional)", css("select")]
    tab.click("Open a debate")
    for i, entry in ["Tea", "We're thirsty.", "3 minutes, for a live meeting"] {
      tab.type(fields[i], entry)
    }

    tab.press("escape")
    tab.click("Open a debate")
    expect fields.map(it => tab.value(it)) == ["Tea", "We're thirsty.", "meeting"]
    if each(true, false) {
      tab.click("Cancel")
    } else {
      tab.click("Open the floor")
      expect tab.is_visible("We're thirsty.") and tab.screen().contains("Time limit of 3 minutes")
      tab.click("Debates")
    }

    tab.click("Open a debate")
    expect fields.map(it => tab.value(it)) == ["", "", "evening"]
  })
}

test "the short forms for inviting someone and correcting a name keep nothing" {
  play(() => {
    (_, office) = (seat("Bo", :senator), signed_in("admin").open_tab("/people"))
    office.click("Invite someone")
    office.type("Their name", "Gus")
    office.press("escape")
    office.click("Invite someone")
    expect office.value("Their name") == ""
    office.press("escape")

    office.click("Change bo@example.com")
    office.click("Correct name")
    office.type("Name", "Bob")
    office.press("escape")
    office.click("Change bo@example.com")
    office.click("Correct name")
    expect office.value("Name") == "Bo"
  })
}

// The backdrop counts as part of the dialog.
fn click_beside(tab: BrowserTab) {
  tab.point_at(css("dialog"), -20.0, 20.0)
  tab.pointer_down()
  tab.pointer_up()
  expect tab.count(css("dialog")) == 0
}
