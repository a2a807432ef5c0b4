import calls { ExportCall }
import test_tabs
import server/access_test { Customer }
import server/scenarios { TestClient, anonymous, wait }
import server/two_worlds
import ../share/terms { Reason }
import ./account { joined, signed_in }
import ./main { play }
import ./people { invited }
import ./senate { catch_up, in_session, Seat, seat, Senate }
import ./agenda
import ./floor
import ./record
import ./overview
import ./minutes

// This fails if a user can see or change what's another's, or use what's only for admins. It finds
// each export by itself. What the app is meant to share is listed here.
test "each route keeps users apart" with scenarios {
  set_time_limit(5m)
  access_test.run(play, set_up_users, [
    :shared("/_calls/account/join"),
    :shared("/_calls/reset/*"),
    :shared("/_calls/agenda/current"),
    :shared("/_calls/agenda/adjourned"),
    :shared("/_calls/minutes/of_debate"),
    :shared("/_calls/overview/of_debate"),
    :shared("/_calls/record/speeches"),
    :shared_input("/_calls/floor/*", "id"),
  ])
}

// The test above lets a `:shared` route send anything. This one plays a scene twice, changing only
// a secret, and fails if any route then sends an outsider something different.
test "only an admin can tell what a member's email address is" with scenarios {
  set_time_limit(5m)
  two_worlds.run(play, worlds => {
    (admin, (bo, _)) = (signed_in("admin"), invited("bo", :chair))
    _ = worlds.secretly_either(
      owner: admin,
      outsiders: [bo, anonymous()],
      () => admin.post_call(Server.people.invite("Ann", "ann@example.com", :senator)),
      () => admin.post_call(Server.people.invite("Ann", "amy@example.com", :senator)),
    )
  })
}

test "an observer can't tell what a struck speech said" with scenarios {
  set_time_limit(5m)
  two_worlds.run(play, worlds => {
    Senate { debate, chair, ann, bo, .. } = in_session()
    _ = worlds.secretly_either(
      owner: bo.client,
      outsiders: [seat("Olga", :observer).client, anonymous()],
      () => bo.client.post_call(Server.floor.speak(debate, "Ann failed chemistry.")),
      () => bo.client.post_call(Server.floor.speak(debate, "Ann owes the bar money.")),
    )
    ann.send(Server.floor.raise_point(debate, bo.id, :confidence, "That's private."))
    chair.send(Server.floor.rule(debate, 1, :sustained, "It is."))
  })
}

// This tries every route, so it would also notice a reason that was copied into the minutes.
test "an observer can't tell what reason was given about a struck speech" with scenarios {
  set_time_limit(5m)
  secret_step = each(0, 1, 2)
  two_worlds.run(play, worlds => {
    Senate { debate, chair, ann, cy, .. } = in_session()
    olga = seat("Olga", :observer)
    for step in 0..3 {
      author = [cy, chair, ann][step].client
      if step != secret_step {
        author.send(challenge_step(step, debate, ann.id, "It's plain."))
        continue
      }

      _ = worlds.secretly_either(
        owner: author,
        outsiders: [olga.client, anonymous()],
        () => author.post_call(challenge_step(step, debate, ann.id, "The bid was 4,200.")),
        () => author.post_call(challenge_step(step, debate, ann.id, "She named the bidder.")),
      )
    }
  })
}

fn challenge_step(step: Int, debate: Str, speaker: Str, reason: Reason) -> ExportCall<()> {
  match step {
    0 => Server.floor.raise_point(debate, speaker, :confidence, reason)
    1 => Server.floor.rule(debate, 1, :sustained, reason)
    else => Server.floor.appeal(debate, 1, reason)
  }
}

test "a senator who is disabled loses the debate at once, even with its id and an open tab"
    with scenarios, test_tabs {
  play(() => {
    Senate { debate, ann, bo, di, .. } = in_session()
    (tab, admin) = (di.watch(debate), signed_in("admin"))
    expect tab.is_visible("Only a fool would walk.")
    admin.send(Server.people.set_disabled(di.id, true))
    bo.send(Server.floor.speak(debate, "I walk."))
    catch_up()
    expect not tab.screen().contains("I walk.")

    // Di now has the floor, so these would otherwise be in order.
    expect di.send(Server.record.speeches(debate)) fails e and e.kind is :signed_out
    expect di.send(Server.overview.of_debate(debate)) fails e and e.kind is :signed_out
    expect di.send(Server.minutes.of_debate(debate, none)) fails e and e.kind is :signed_out
    speech = Server.floor.speak(debate, "I'm still here.")
    for call in [speech, Server.floor.raise_point(debate, ann.id, :decorum, "Rude.")] {
      expect di.send(call) fails e and e.kind is :signed_out
    }

    admin.send(Server.people.set_disabled(di.id, false))
    signed_in("di").send(speech)
  })
}

// This is called for each of two users, on one server. If the test can't make an export work, it
// prints a line to add here, and a release waits for that.
fn set_up_users(name: Str) -> Customer {
  (signed_out, admin) = (joined("old-{name}"), signed_in("admin"))
  expect signed_out.post("/_calls/sign_out", "").status() == 204
  ((chair, _), (leaver, leaver_id)) = (invited(name, :chair), invited("left-{name}", :admin))
  senator = seat("senator-{name}", :senator)
  (observer, disabled) = (seat("observer-{name}", :observer), seat("disabled-{name}", :admin))
  admin.send(Server.people.set_disabled(disabled.id, true))
  hold_debate(chair, leaver, senator, ["a", "b"].map(it => seat("{it}-{name}", :senator)))
  Customer {
    people: [chair, senator.client],
    staff: [copy admin],  // They may see every user's data.
    staff_only: ["/_calls/people/*"],
    refused: [
      (signed_out, all_but_the_way_in),
      (anonymous(), all_but_the_way_in),
      (disabled.client, all_but_the_way_in),
      (observer.client, "/_calls/floor/* /_calls/agenda/open"),
    ],
    // A leaver isn't tried on what's shared, so the test notes that it had no id to try them with.
    // `disabled`, above, is tried on every route, with the debate's id.
    leavers: [(leaver, admin.new_call(Server.people.set_disabled(leaver_id, true)))],
  }
}

const all_but_the_way_in = "/_calls/* except /_calls/account/join /_calls/account/sign_in /_calls/reset/* /_calls/session /_calls/sign_out"

// Most acts work only at the right moment, which the access test can't find by itself.
fn hold_debate(chair: TestClient, deputy: TestClient, senator: Seat, unheard: [Seat]) {
  id = chair.send(Server.agenda.open("Fund the night bus", "", :meeting))
  senator.send(Server.floor.join_list(id))
  senator.send(Server.floor.leave_list(id))
  senator.send(Server.floor.join_list(id))
  wait(3m)
  chair.send(Server.floor.pass_over(id, senator.id))
  senator.send(Server.floor.join_list(id))
  senator.send(Server.floor.speak(id, "Only a fool would walk."))
  senator.send(Server.floor.raise_point(id, senator.id, :decorum, "That was rude."))
  chair.send(Server.floor.rule(id, 1, :sustained, "It was."))
  senator.send(Server.floor.appeal(id, 1, "It wasn't."))
  senator.send(Server.floor.vote(id, 1, :abstain))
  wait(3m)
  chair.send(Server.floor.close_vote(id, 1))
  chair.send(Server.floor.put_question(id))
  senator.send(Server.floor.vote_in_division(id, 1, :in_favor))
  wait(3m)
  chair.send(Server.floor.close_division(id, 1))
  senator.send(Server.floor.move_closure(id))
  wait(3m)
  chair.send(Server.floor.close_division(id, 2))
  deputy.send(Server.floor.take_chair(id))
  chair.send(Server.floor.take_chair(id))
  for other in unheard { other.send(Server.floor.join_list(id)) }
  chair.send(Server.floor.adjourn(id, unheard.map(other => other.id)))
}
