// The example in README.md, step by step. If this has to change, so does that.
import test_tabs { BrowserTab, css, open_tab }
import server/scenarios { checkpoint }
import ./account { mailed_code, sign_in_by_form }
import ./main { play }
import ./senate { catch_up, headline }

test "a first debate runs as README.md shows it" with scenarios, test_tabs {
  set_time_limit(2m)
  play(() => {
    admin = open_tab("/")
    sign_in_by_form(admin, "admin", "a-password")
    admin.click("People")
    (ann, bo) = (invite(admin, "Ann"), invite(admin, "Bo"))

    admin.click("Debates")
    admin.click("Open a debate")
    admin.type("Motion", "Fund the night bus")
    admin.click("Open the floor")

    each_presses([ann, bo], "Fund the night bus")
    each_presses([ann, bo], "Join the speaking list")
    ann.type("Your speech", "Only a fool would walk.")
    ann.click("Deliver speech")
    expect headline(ann) == "Bo has the floor"

    each_presses([bo], "Point of order on Ann's speech")
    bo.click("Decorum")
    bo.type("How did it break that rule?", "That was rude.")
    bo.click("Raise the point")

    catch_up()
    admin.type("Reason for your ruling", "It was.")
    admin.click("Sustain and strike")
    expect admin.texts(css("del")) == ["Only a fool would walk."]

    each_presses([ann], "Appeal the ruling on point 1")
    ann.type("Why is the ruling wrong?", "I named nobody.")
    ann.click("Put it to a vote")
    each_presses([ann, bo], "Vote to overturn")
    expect bo.count(css("del")) == 0 and headline(bo) == "You have the floor"

    bo.click("Move to close debate")
    bo.click("Move it")
    each_presses([ann, bo], "For closing debate")
    each_presses([ann, bo], "For the motion")
    expect bo.texts(css(".decision")) == ["Carried, 2 to 0"]
    bo.click("Minutes")
    expect bo.texts(css(".minutes p")).last() == "The motion was carried, 2 to 0."
  })
}

// Returns the new senator's own tab, once they've followed their link and signed in.
fn invite(admin: BrowserTab, name: Str) -> BrowserTab {
  (login, since) = (name.lower_ascii(), checkpoint())
  admin.click("Invite someone")
  admin.type("Their name", name)
  admin.type("Their email", "{login}@example.com")
  admin.click("Invite")

  tab = open_tab("/reset#{mailed_code(login, since)}", browser: login)
  tab.type("Password", "a-password")
  tab.click("Set password")
  tab.click("Sign in with it")
  sign_in_by_form(tab, login, "a-password")
  tab
}

fn each_presses(tabs: [BrowserTab], label: Str) {
  catch_up()
  for tab in tabs { tab.click(label) }
}
