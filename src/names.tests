// Which names are accepted, and that none garbles what's round it.
import test_tabs { BrowserTab, css, open_tab }
import server/scenarios { anonymous, checkpoint, wait }
import ./account { mailed_code, signed_in }
import ./floor
import ./main { play }
import ./people { everyones_names }
import ./senate { correction, headline, in_session, seat, Senate }

with scenarios, test_tabs

// ## Each character

test "each character is refused in a name, or left out of an old one, just as Unicode's tables say" {
  set_time_limit(2m)
  refused = having(["Control", "Line_Separator", "Paragraph_Separator", "Bidi_Control"])
  directional = having(["Bidi_Control"])
  invisible = having(["White_Space", "Default_Ignorable_Code_Point"])
  for code in 0..=0x10ffff {
    c = Char.of(u32(code)) else continue
    expect is_readable("A{c}b") == not refused.has(code)
    expect is_readable("{c}") == (not refused.has(code) and not invisible.has(code))
    kept: Text = if directional.has(code) { "" } else { "{c}" }
    expect without_direction_controls("A{c}b{c}") == "A{kept}b{kept}"
  }
}

expect not is_readable("") and not is_readable(" \u{ad}\u{3000}\u{3164} ")
expect is_readable(" \u{ad}a\u{3164} ")

// The code points that have any of these properties.
fn having(properties: [Str]) -> Set<Int> {
  var codes = Set<Int>()
  for property in properties {
    ranges = unicode.property_ranges(property) else panic("no property {property}")
    for range in ranges.chunks(2) {
      for code in range[0]..=range[1] { codes.add(code) }
    }
  }

  codes
}

// ## On the server and the page

const unreadable: List<Text> = [
  "Zed\u{202e}",
  "Zed\u{2067}",
  "Bo\nAnn spoke.",
  "\u{0}",
  "\u{ad}",
  "\u{200e}",
  "\u{3164}",
]

const refusal =
  "A name has to be visible, with no line break, control character or change of text direction."

test "joining, inviting and correcting all refuse a name that can't be read" {
  play(() => {
    (bo, admin, since) = (seat("Bo", :senator), signed_in("admin"), checkpoint())
    for name in unreadable {
      replies = [
        anonymous().post_call(Server.account.join(name, "zed@example.com", "a-password", none)),
        admin.post_call(Server.people.invite(name, "zed@example.com", :senator)),
        admin.post_call(correction(bo.id, "Bo", name)),
      ]

      expect replies.all(reply => reply.status() == 400 and reply.contains(refusal))
    }

    wait(1m)
    expect everyones_names(admin) == ["Admin", "Bo"] and since.outgoing_calls("MAIL").is_empty()
  })
}

test "a name in any script is accepted, and saved as it was typed" {
  play(() => {
    name: Text = each("Zoë", "王芳", "שרה", "Ali\u{200c}Reza")
    (bo, admin, since) = (seat("Bo", :senator), signed_in("admin"), checkpoint())
    anonymous().send(Server.account.join(name, "cy@example.com", "a-password", none))
    code = mailed_code("cy", since)
    anonymous().send(Server.account.join(name, "cy@example.com", "a-password", code))
    admin.send(Server.people.invite(name, "di@example.com", :senator))
    _ = admin.send(correction(bo.id, "Bo", name))
    expect everyones_names(admin) == ["Admin", name, name, name]
  })
}

test "each form says why it refuses a name" {
  play(() => {
    (name, why): (Text, Text) = each(
      ("Zed\u{202e}", refusal),
      ("\u{3164}", refusal),
      ("B".repeat(101), "Enter a name of up to 100 characters."),
    )
    office = signed_in("admin").open_tab("/people")
    office.click("Change admin@example.com")
    office.click("Correct name")
    office.type("Name", name)
    office.click("Save")
    expect office.is_visible(why)
    office.click("Cancel")

    office.click("Invite someone")
    office.type("Their name", name)
    office.type("Their email", "zed@example.com")
    office.click("Invite")
    expect office.is_visible(why)

    tab = open_tab("/")
    tab.click("Create an account")
    tab.type("Email", "zed@example.com")
    tab.type("Name", name)
    tab.type("Password", "a-password")
    tab.click("Join")
    expect tab.is_visible(why) and everyones_names(signed_in("admin")) == ["Admin"]
  })
}

// Side by side, two such names would trade places, and so would the halves of those that mix
// scripts.
test "names that are written from right to left keep their order in each list" {
  set_time_limit(2m)
  play(() => {
    (Senate { debate, chair, ann, bo, cy, di, ed, flo }, admin) = (in_session(), signed_in("admin"))
    listed: List<Text> = ["Bo שרה", "דוד", "علي Di"]
    for i, (person, was) in [(bo, "Bo"), (cy, "Cy"), (di, "Di")] {
      _ = admin.send(correction(person.id, was, listed[i]))
    }

    ann.send(Server.floor.move_closure(debate))
    for voter in [ann, ed, flo] {
      voter.send(Server.floor.vote_in_division(debate, 1, :in_favor))
    }

    tab = chair.watch(debate)
    expect headline(tab) == "Bo שרה, דוד, and علي Di must vote on closing debate"
    expect from_the_left(tab, ".turn h2") == listed
    expect from_the_left(tab, ".roll-call dd:last-child") == listed
    expect from_the_left(chair.client.open_tab("/"), ".now") == listed

    wait(3m)
    chair.send(Server.floor.close_division(debate, 1))
    chair.send(Server.floor.adjourn(debate, [bo.id, di.id, cy.id]))
    tab.reload()
    expect from_the_left(tab, "aside p") == [listed[0], listed[2], listed[1]]
  })
}

// The names that an element keeps apart, in the order that they're drawn.
fn from_the_left(tab: BrowserTab, selector: Str) -> List<Text> {
  (texts, boxes) = (tab.texts(css("{selector} bdi")), tab.bounding_boxes(css("{selector} bdi")))
  List.filled_by(texts.size, i => i).sorted_by(i => boxes[i].x.to_int() else 0).map(i => texts[i])
}
