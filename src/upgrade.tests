// Starts on what an earlier release saved. old_data/ is the data folder of a scene that was played
// on commit 9fb55eb, when an adjourned debate had no names of its own and any name was accepted.
//
// - "Fund the night bus" was decided and adjourned, and "Flo" was then corrected to "Florence".
// - In "Tea", which is open, Zed and Yan have failed to close debate. His name ends in U+202E.
// - The observer nil@example.com is named U+200E, and two@example.com has a line break.
import calls { ExportCall }
import test_tabs { css }
import server/scenarios { kill, start, stored_rows, TestClient, wait }
import ./account { signed_in }
import ./agenda
import ./floor
import ./main { play_on }
import ./people { id_of }
import ./senate { correction, roll_call, Seat }

with scenarios, test_tabs

const old_data = embed "old_data/"

fn upgraded(scene: fn()) {
  paths: List<Text> = old_data.map(((name, _)) => "data/{name}")
  play_on(List.filled_by(paths.size, i => (paths[i][..], old_data[i].1[..])), () => {
    wait(48h)  // Until the old scene's requests are forgotten, this one's would pass for repeats.
    scene()
  })
}

test "a debate that an earlier release adjourned keeps the names that it showed at the upgrade" {
  upgraded(() => {
    admin = signed_in("admin")
    reader = Seat { client: signed_in("ed"), id: id_of(admin, "ed") }
    debate = admin.send(Server.agenda.adjourned())[0].id
    before = reader.read_record(debate)
    for (login, was, now) in [
      ("ann", "Ann", "Bo"), ("bo", "Bo", "Ann"), ("cleo", "Cleo", "Pat"), ("cy", "Cy", "Cyrus"),
      ("di", "Di", "Diana"), ("flo", "Florence", "Flo"),
    ] {
      _ = admin.send(correction(id_of(admin, login), was, now))
    }

    expect reader.read_record(debate) == before
    kill()
    start([])
    expect reader.read_record(debate) == before

    tab = reader.watch(debate)
    expect roll_call(tab).ends_with(["For 4", "Ann, Di, Ed, Florence", "Against 2", "Bo, Cy"])
    tab.click("Debates")
    expect tab.texts(css("tbody .name-cell")) == ["Cleo"]
    expect tab.is_visible("Pat presiding · 1 speech · 0 waiting to speak")
  })
}

test "a name that was saved with a direction control turns nothing backwards" {
  upgraded(() => {
    tab = signed_in("zed").open_tab("/")
    tab.click("Tea")
    expect roll_call(tab)[..2] == ["For 2", "Zed, Yan"]
    expect tab.texts(css(".division p"))
      == ["Zed moved to close debate. The move to close debate failed, 2 to 3."]
    tab.click("Minutes")
    expect tab.texts(css(".minutes p")).has("Zed voted for closing debate.")
  })
}

test "no reply has a direction control, whatever someone with an old name does" {
  upgraded(() => {
    admin = signed_in("admin")
    login = each("zed", "nil")
    (person, id) = (signed_in(login), id_of(admin, login))
    debate = admin.send(Server.agenda.current()).debates[0].summary.id
    steps: List<(TestClient, ExportCall<()>)> = [
      (admin, Server.people.set_role(id, :senator)),
      (person, Server.floor.join_list(debate)),
      (person, Server.floor.speak(debate, "I agree.")),
      (person, Server.floor.raise_point(debate, id, :decorum, "Sorry.")),
      (signed_in("cleo"), Server.floor.rule(debate, 1, :overruled, "No need.")),
      (person, Server.floor.appeal(debate, 1, "I insist.")),
      (person, Server.floor.vote(debate, 1, :uphold)),
      (person, Server.floor.close_vote(debate, 1)),
      (admin, Server.people.set_role(id, :chair)),
      (person, Server.floor.take_chair(debate)),
      (person, Server.floor.adjourn(debate, [])),
    ]

    for i, (caller, call) in steps {
      if i == 7 { wait(3m) }
      caller.send(call)
      replies = Seat { client: person, id }.read_everything(debate)
        + [person.post_call(Server.account.me()), admin.post_call(Server.people.list())]
      for control in ["\u{202e}", "\u{200e}", `\u202e`, `\u200e`] {
        expect not replies.any(reply => reply.contains(control))
      }
    }
  })
}

test "a name that would now be refused can still be corrected" {
  upgraded(() => {
    (office, login) = (signed_in("admin").open_tab("/people"), each("zed", "nil", "two"))
    office.click("Change {login}@example.com")
    office.click("Correct name")
    office.type("Name", "Zed")
    office.click("Save")
    expect not office.is_visible("Save")
      and signed_in(login).send(Server.account.me()).name == "Zed"
    if login == "zed" {
      expect not stored_rows("names").any(row => row.value.contains("\u{202e}"))
    }
  })
}
