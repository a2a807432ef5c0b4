// What's been written in a form is kept if the form is closed by accident.
import test_tabs { BrowserTab, css }
import server/scenarios
import ./floor
import ./main { play }
import ./senate { after_ruling, in_session, Senate }

with scenarios, test_tabs

const why = "Why is the ruling wrong?"
const how = "How did it break that rule?"

test "an appeal's reason outlasts a click beside the form and Escape, but not Cancel" {
  set_time_limit(2m)
  play(() => {
    Senate { debate, ann, .. } = after_ruling(:sustained)
    (tab, reason) = (ann.watch(debate), "No names.\n".repeat(55))
    tab.click("Appeal the ruling on point 1")
    tab.type(why, reason)
    click_beside(tab)
    tab.click("Appeal the ruling on point 1")
    expect tab.value(why) == reason
    tab.press("escape")
    tab.click("Appeal the ruling on point 1")
    expect tab.value(why) == reason
    tab.click("Cancel")
    tab.click("Appeal the ruling on point 1")
    expect tab.value(why) == ""
  })
}

test "a point's ground and reason are kept for that speech alone, and can then be sent" {
  play(() => {
    Senate { debate, bo, cy, .. } = in_session()
    bo.send(Server.floor.speak(debate, "I walk."))
    tab = cy.watch(debate)
    tab.click("Point of order on Bo's speech")
    tab.click("Decorum")
    tab.type(how, "He swore.")
    tab.press("escape")
    tab.click("Point of order on Ann's speech")
    expect tab.value(how) == "" and tab.count(css("dialog :checked")) == 0
    tab.press("escape")
    tab.click("Point of order on Bo's speech")
    expect tab.value(how) == "He swore." and tab.is_checked("Decorum")

    tab.click("Raise the point")
    expect tab.is_visible("Cy says that Bo's speech broke a rule: Decorum")
    expect tab.texts(css(".pile q")) == ["He swore."]
  })
}

// The backdrop counts as part of the dialog.
fn click_beside(tab: BrowserTab) {
  tab.point_at(css("dialog"), -20.0, 20.0)
  tab.pointer_down()
  tab.pointer_up()
  expect tab.count(css("dialog")) == 0
}
