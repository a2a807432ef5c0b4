// Which names are accepted, and that none garbles what's round it.
import test_tabs { open_tab }
import server/scenarios { anonymous, checkpoint, TestClient, wait }
import ./account { mailed_code, signed_in }
import ./main { play }
import ./people
import ./senate { correction, seat }

with scenarios, test_tabs

const unreadable: List<Text> = [
  "Zed\u{202e}",
  "Zed\u{2067}",
  "Bo\nAnn spoke.",
  "\u{0}",
  "\u{ad}",
  "\u{200e}",
  "\u{3164}",
]

const refusal =
  "A name has to be visible, with no line break, control character or change of text direction."

test "joining, inviting and correcting all refuse a name that can't be read" {
  play(() => {
    (bo, admin, since) = (seat("Bo", :senator), signed_in("admin"), checkpoint())
    for name in unreadable {
      replies = [
        anonymous().post_call(Server.account.join(name, "zed@example.com", "a-password", none)),
        admin.post_call(Server.people.invite(name, "zed@example.com", :senator)),
        admin.post_call(correction(bo.id, "Bo", name)),
      ]

      expect replies.all(reply => reply.status() == 400 and reply.contains(refusal))
    }

    wait(1m)
    expect names(admin) == ["Admin", "Bo"] and since.outgoing_calls("MAIL").is_empty()
  })
}

test "a name in any script is accepted, and saved as it was typed" {
  play(() => {
    name: Text = each("Zoë", "王芳", "שרה", "Ali\u{200c}Reza")
    (bo, admin, since) = (seat("Bo", :senator), signed_in("admin"), checkpoint())
    anonymous().send(Server.account.join(name, "cy@example.com", "a-password", none))
    code = mailed_code("cy", since)
    anonymous().send(Server.account.join(name, "cy@example.com", "a-password", code))
    admin.send(Server.people.invite(name, "di@example.com", :senator))
    _ = admin.send(correction(bo.id, "Bo", name))
    expect names(admin) == ["Admin", name, name, name]
  })
}

test "each form says why it refuses a name" {
  play(() => {
    (name, office) = (each("Zed\u{202e}", "\u{3164}"), signed_in("admin").open_tab("/people"))
    office.click("Change admin@example.com")
    office.click("Correct name")
    office.type("Name", name)
    office.click("Save")
    expect office.is_visible(refusal)
    office.click("Cancel")

    office.click("Invite someone")
    office.type("Their name", name)
    office.type("Their email", "zed@example.com")
    office.click("Invite")
    expect office.is_visible(refusal)

    tab = open_tab("/")
    tab.click("Create an account")
    tab.type("Email", "zed@example.com")
    tab.type("Name", name)
    tab.type("Password", "a-password")
    tab.click("Join")
    expect tab.is_visible(refusal) and names(signed_in("admin")) == ["Admin"]
  })
}

fn names(admin: TestClient) -> List<Text> { admin.send(Server.people.list()).map(it => it.name) }
