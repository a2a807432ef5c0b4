// What happens between people. Most of these scenes call the server directly, as anyone could.
import calls { ExportCall }
import tasks
import test_tabs
import server/scenarios { anonymous, kill, start, wait }
import ./account { signed_in }
import ./main { play }
import ./overview
import ./people
import ./record
import ./senate {
  after_ruling, closure_in_doubt, correction, in_session, pile_shown, question_put, Seat, seat,
  Senate, two_points,
}
import ./agenda

with scenarios

test "a speech is saved only in its speaker's turn, and only once" {
  play(() => {
    Senate { debate, bo, cy, .. } = in_session()
    expect cy.refusal(Server.floor.speak(debate, "Me first."))
      == "You don't have the floor, so your speech wasn't delivered."
    bo.send(Server.floor.speak(debate, "I walk."))
    expect bo.refusal(Server.floor.speak(debate, "And another thing."))
      == "You've already made your speech in this debate."
    speeches = cy.send(Server.record.speeches(debate))
    expect speeches.filter_map(speech => speech.words) == ["Only a fool would walk.", "I walk."]
  })
}

test "a late speech counts until the chair passes over its speaker" {
  play(() => {
    Senate { debate, chair, bo, di, .. } = in_session()
    wait(4m)
    bo.send(Server.floor.speak(debate, "Better late."))
    expect chair.refusal(Server.floor.pass_over(debate, bo.id))
      == "That senator no longer has the floor."
    expect chair.refusal(Server.floor.pass_over(debate, di.id)) == "The time isn't up yet."
    wait(3m)
    chair.send(Server.floor.pass_over(debate, di.id))
    expect di.refusal(Server.floor.speak(debate, "Too late."))
      .starts_with("You don't have the floor")
  })
}

test "a speech can still be challenged if the chair tries to adjourn a second later" {
  play(() => {
    Senate { debate, chair, ann, bo, cy, di, .. } = in_session()
    wait(1s)
    expect chair.refusal(Server.floor.adjourn(debate, [bo.id, di.id, cy.id]))
      == "The debate can't be adjourned until one time limit after its latest speech."
    bo.send(Server.floor.raise_point(debate, ann.id, :decorum, "Rude."))
  })
}

test "an observer can't take part, and a visitor can't even read" {
  play(() => {
    (debate, observer) = (in_session().debate, seat("Olga", :observer))
    expect observer.refusal(Server.floor.join_list(debate)) == "Only a senator can do that."
    expect observer.refusal(Server.floor.join_list("made-up")) == "There's no such debate."
    expect anonymous().send(Server.record.speeches(debate)) fails e and e.kind is :signed_out
  })
}

test "an appeal's voters are the senators who could sign in when it was made" {
  play(() => {
    Senate { debate, ann, bo, di, .. } = after_ruling(:sustained)
    admin = signed_in("admin")
    admin.send(Server.people.invite("Gus", "gus@example.com", :senator))
    admin.send(Server.people.set_disabled(di.id, true))
    ann.send(Server.floor.appeal(debate, 1, "I named nobody."))
    expect ann.send(Server.overview.of_debate(debate)).turn.names
      == ["Ann", "Bo", "Cy", "Ed", "Flo"]

    voting = Server.floor.vote(debate, 1, :uphold)
    expect seat("Hal", :senator).refusal(voting).starts_with("Only those who were senators")
    admin.send(Server.people.set_role(bo.id, :observer))
    expect bo.refusal(voting) == "Only a senator can do that."
  })
}

test "a second ballot and a new senator's are refused, in words that suit the kind of vote" {
  play(() => {
    senate = question_put()
    Senate { debate, chair, ann, cy, .. } = senate
    senate.vote(1, :in_favor, [ann])
    cy.send(Server.floor.raise_point(debate, ann.id, :decorum, "Rude."))
    chair.send(Server.floor.rule(debate, 1, :sustained, "It was."))
    ann.send(Server.floor.appeal(debate, 1, "It wasn't."))
    on_appeal = Server.floor.vote(debate, 1, :overturn)
    ann.send(on_appeal)
    gus = seat("Gus", :senator)
    expect ann.refusal(on_appeal) == "You've already voted on this appeal."
    expect gus.refusal(on_appeal)
      == "Only those who were senators when the appeal was made can vote on it."

    wait(3m)
    chair.send(Server.floor.close_vote(debate, 1))
    on_motion = Server.floor.vote_in_division(debate, 1, :in_favor)
    expect ann.refusal(on_motion) == "You've already cast your ballot in this vote."
    expect gus.refusal(on_motion)
      == "Only those who were senators when this vote opened can take part in it."
  })
}

// ## At the same moment

test "a speech that races a point of order is either before it or refused" {
  play(() => {
    Senate { debate, ann, bo, cy, .. } = in_session()
    replies = simulate(only: [], () => tasks.map_index(2, i => match i {
      0 => bo.client.post_call(Server.floor.speak(debate, "I walk."))
      else => cy.client.post_call(Server.floor.raise_point(debate, ann.id, :decorum, "Rude."))
    }))

    lines = ann.send(Server.minutes.of_debate(debate, none)).lines
    expect lines.last()?.text == "Cy raised point of order 1 on Ann's speech (Decorum)."
    was_refused = replies[0].contains("The debate is suspended.")
    expect ann.send(Server.record.speeches(debate)).size == if was_refused { 1 } else { 2 }
    list = ann.send(Server.overview.of_debate(debate)).speaking_list
    expect list[0].name == if was_refused { "Bo" } else { "Di" }
  })
}

test "when six senators appeal and vote at once, there's one appeal, and it ends at four votes" {
  play(() => {
    Senate { debate, ann, bo, cy, di, ed, flo, .. } = after_ruling(:sustained)
    senators = [ann, bo, cy, di, ed, flo]
    simulate(only: [], () => {
      expect accepted_at_once(senators, Server.floor.appeal(debate, 1, "Unfair.")) == 1
      expect accepted_at_once(senators, Server.floor.vote(debate, 1, :overturn)) == 4
    })

    expect not ann.send(Server.record.speeches(debate))[0].is_struck
  })
}

test "of an adjournment and a point of order that race, just one is accepted" {
  play(() => {
    (chair, ann) = (signed_in("admin"), seat("Ann", :senator))
    debate = chair.send(Server.agenda.open("Tea", "", :meeting))
    ann.send(Server.floor.join_list(debate))
    ann.send(Server.floor.speak(debate, "Tea is for fools."))
    wait(3m)
    statuses = simulate(only: [], () => tasks.map_index(2, i => match i {
      0 => chair.post_call(Server.floor.adjourn(debate, [])).status()
      else =>
        ann.client.post_call(Server.floor.raise_point(debate, ann.id, :decorum, "Sorry.")).status()
    }))

    expect statuses.sorted() == [200, 403]
    awaiting = ann.send(Server.overview.of_debate(debate)).turn.awaiting
    expect awaiting == if statuses[0] == 200 { :nobody } else { :ruling }
  })
}

test "when six senators move and vote at once, there's one closure, and no ballot spills over" {
  play(() => {
    senate = in_session()
    Senate { debate, ann, bo, cy, di, ed, flo, .. } = senate
    senators = [ann, bo, cy, di, ed, flo]
    simulate(only: [], () => {
      expect accepted_at_once(senators, Server.floor.move_closure(debate)) == 1
      expect accepted_at_once(senators, Server.floor.vote_in_division(debate, 1, :in_favor)) == 4
      expect accepted_at_once(senators, Server.floor.vote_in_division(debate, 2, :against)) == 6
    })

    expect senate.overview().finished_divisions.map(it => it.tally.score()) == ["4 to 0", "0 to 6"]
  })
}

test "of putting the question and joining the list, just one is accepted" {
  play(() => {
    (chair, ann) = (signed_in("admin"), seat("Ann", :senator))
    debate = chair.send(Server.agenda.open("Tea", "", :meeting))
    wait(3m)
    statuses = simulate(only: [], () => tasks.map_index(2, i => match i {
      0 => chair.post_call(Server.floor.put_question(debate)).status()
      else => ann.client.post_call(Server.floor.join_list(debate)).status()
    }))

    expect statuses.sorted() == [200, 403]
    awaiting = ann.send(Server.overview.of_debate(debate)).turn.awaiting
    expect awaiting == if statuses[0] == 200 { :motion_votes } else { :speech }
  })
}

test "a ballot that races the closing of its vote is either counted or refused" {
  play(() => {
    senate = question_put()
    Senate { debate, chair, ann, bo, cy, di, .. } = senate
    senate.vote(1, :in_favor, [ann, bo, cy])
    wait(3m)
    statuses = simulate(only: [], () => tasks.map_index(2, i => match i {
      0 => di.client.post_call(Server.floor.vote_in_division(debate, 1, :against)).status()
      else => chair.client.post_call(Server.floor.close_division(debate, 1)).status()
    }))

    expect statuses[0] is 200 | 403 and statuses[1] == 200
    expect senate.overview().decision?.score()
      == if statuses[0] == 200 { some("3 to 1") } else { none }
  })
}

test "when two admins correct a senator's name as she votes twice, one of each is accepted" {
  play(() => {
    senate = question_put()
    (ann, admins) = (senate.ann, [signed_in("admin"), seat("Dev", :admin).client])
    names = ["Anne", "Anna"]
    statuses = simulate(only: [], () => tasks.map_index(4, i => match i {
      0 | 1 => admins[i].post_call(correction(ann.id, "Ann", names[i])).status()
      else =>
        ann.client.post_call(Server.floor.vote_in_division(senate.debate, 1, :against)).status()
    }))

    expect statuses[..2].sorted() == [200, 400] and statuses[2..].sorted() == [200, 403]
    :division(vote) = senate.overview().pile[0].matter else panic("no vote")
    expect vote.roll.filter(voter => voter.stance is not none).map(voter => voter.name)
      == [if statuses[0] == 200 { "Anne" } else { "Anna" }]
  })
}

fn accepted_at_once(senators: [Seat], call: ExportCall<()>) -> Int {
  replies = tasks.map_index(senators.size, i => senators[i].client.post_call(call))
  expect replies.all(reply => reply.status() is 200 | 403)
  replies.count(reply => reply.status() == 200)
}

// ## When things break

test "the pile, its votes and the speaking list survive a restart" {
  play(() => {
    Senate { debate, ann, bo, cy, di, .. } = after_ruling(:sustained)
    ann.send(Server.floor.appeal(debate, 1, "I named nobody."))
    for voter in [cy, di] { voter.send(Server.floor.vote(debate, 1, :uphold)) }
    before = bo.send(Server.overview.of_debate(debate))
    kill()
    start([])
    expect bo.send(Server.overview.of_debate(debate)) == before
    bo.send(Server.floor.vote(debate, 1, :uphold))
    bo.send(Server.floor.speak(debate, "I walk."))
  })
}

test "a speech is saved whole and once, even if the server crashes or its disk fails" {
  play(() => {
    Senate { debate, bo, .. } = in_session()
    (retrying, speech) =
      (bo.client.with_header("idempotency-key", "speech"), Server.floor.speak(debate, "I walk."))
    _ = simulate(() => retrying.post_call(speech))
    retrying.send(speech)
    expect bo.send(Server.record.speeches(debate))[1..].map(it => it.words) == [some("I walk.")]
    expect bo.send(Server.overview.of_debate(debate)).turn.names == ["Di"]
  })
}

test "closing debate opens one vote on the motion, even if the server crashes or its disk fails" {
  play(() => {
    senate = closure_in_doubt()
    retrying = senate.di.client.with_header("idempotency-key", "ballot")
    ballot = Server.floor.vote_in_division(senate.debate, 1, :in_favor)
    _ = simulate(() => retrying.post_call(ballot))
    retrying.send(ballot)
    shown = senate.overview()
    expect shown.finished_divisions.size == 1 and shown.pile.map(it => it.number) == [2]
    expect shown.turn.names.size == 6
  })
}

test "a correction is saved, even if the server crashes or its disk fails" {
  play(() => {
    di = seat("Di", :senator)
    retrying = signed_in("admin").with_header("idempotency-key", "correction")
    _ = simulate(() => retrying.post_call(correction(di.id, "Di", "Diana")))
    expect retrying.send(correction(di.id, "Di", "Diana")) == "Diana"
    expect di.send(Server.account.me()) == account.Me { name: "Diana", role: :senator }
  })
}

test "a ruling whose reply is lost doesn't also settle the point under it" with test_tabs {
  play(() => {
    Senate { debate, chair, .. } = two_points()
    tab = chair.watch(debate)
    tab.type("Reason for your ruling", "It wasn't.")
    tab.set_network(each(:lost_request(1), :lost_reply(1), :repeat(5s)))
    tab.click("Overrule")
    wait(45s)
    expect pile_shown(tab) == ["Point of order 1: Now", "Debate on the motion: Suspended"]
    expect tab.value("Reason for your ruling") == ""
      and not tab.screen().contains("no longer on top")
  })
}
