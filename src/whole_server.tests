// Plays random sittings through the real server, beside the model in in_order.tests. That covers
// what lies around the procedure: the mutations, the accounts, the store and the queries.
import calls { ExportCall }
import random
import server/scenarios { kill, start, wait }
import ../share/terms { Ground }
import ./account { signed_in }
import ./acts { Act }
import ./agenda
import ./floor
import ./in_order { everyone, Model, some_move }
import ./main { play }
import ./matters { Complaint }
import ./overview
import ./pending { Pending }
import ./people
import ./record
import ./senate { correction, Seat, seat }

test "the server agrees with a plain model" (seed: u32) with scenarios {
  set_time_limit(5m)
  play(() => {
    var model = Model {}, dice = random.new(seed)
    var chamber = Chamber.like(model)
    admin = signed_in("admin")
    voting_steps = dice.below(150)
    for steps_left in reverse 0..100 {
      // Requests take a little time too, so no wait ends near a deadline.
      if dice.below(8) == 0 {
        wait(120s)
        model.clock += 120
      }

      if model.maybe_change_role(edit dice) is some(who) {
        admin.send(Server.people.set_role(chamber.id_of(who), model.roles[who]))
      }

      // The model hears nothing of this, since a name makes no difference to what anyone may do.
      // People are given each other's names, so those are often shared or swapped.
      if dice.below(8) == 0 {
        (who, name) = (everyone[dice.below(everyone.size)], everyone[dice.below(everyone.size)])
        _ = admin.send(correction(chamber.id_of(who), chamber.names[who], name))
        chamber.names[who] = name
        if not model.is_adjourned { chamber.names_shown[who] = name }
      }

      if dice.below(50) == 0 {
        kill()
        start([])
      }

      (who, act) = some_move(
        model,
        edit dice,
        may_divide: steps_left < voting_steps,
        may_adjourn: steps_left < 15,
      )
      reply = chamber.seats[who].client.post_call(chamber.call_for(who, act))
      expect reply.status() == if model.accepts(who, act) { 200 } else { 403 }

      viewer = everyone[dice.below(everyone.size)]
      check_overview(chamber, model, viewer)
      check_speeches(chamber, model, viewer)
      if reply.status() == 200 {
        for reader in [viewer, "observer"] { check_reasons(chamber, model, reader) }
      }
    }
  })
}

fn check_overview(chamber: Chamber, model: Model, viewer: Str) {
  shown = chamber.seats[viewer].send(Server.overview.of_debate(chamber.debate))
  (awaiting, awaited) = model.awaited()
  expect shown.chair == chamber.names_shown[model.chair]
  expect shown.speaking_list.map(it => chamber.who_is(it.id)) == model.list
  expect shown.speaking_list.map(it => it.name) == chamber.names_of(model.list)
  expect shown.pile.map(it => it.number) == model.pile().reversed()
  expect shown.finished_divisions.map(it => it.tally) == model.finished_counts()
  expect shown.decision.map(it => it.outcome() is :carried) == model.is_carried()
  expect shown.turn.awaiting == awaiting
  expect shown.turn.names.sorted() == chamber.names_of(awaited).sorted()
  expect shown.turn.is_yours == model.calls_on(viewer)
  expect shown.turn.is_time_up == (model.clock >= model.time_up)

  // The screen offers just what the server would accept.
  offers: List<(Bool, Act)> = [
    (shown.may_join, :join_list),
    (shown.may_leave, :leave_list),
    (shown.may_speak, :speak),
    (shown.may_take_chair, :take_chair),
    (shown.may_move_closure, :move_closure(model.senators())),
    (shown.may_put_question, :put_question(model.senators())),
    (shown.may_adjourn, :adjourn(model.list)),
  ]
    + shown.speaking_list.map(it => (it.may_pass_over, Act.pass_over(chamber.who_is(it.id))))
    + shown.pile.flat_map(offers_on)

  for (is_offered, act) in offers { expect is_offered == model.would_accept(viewer, act) }
  for speaker in model.spoken {
    expect shown.open_to_challenge.has(chamber.id_of(speaker)) == Ground.all.any(ground => {
      model.would_accept(viewer, :raise_point(Complaint { speaker, ground, reason: "No." }))
    })
  }
}

fn offers_on(entry: Pending) -> List<(Bool, Act)> {
  Pending { number, matter, may_rule, may_vote, may_close } = entry
  if matter is :division(_) {
    return [
      (may_vote, :vote_in_division(number, :against, [])),
      (may_close, :close_division(number, [])),
    ]
  }

  [
    (may_rule, :rule(number, :overruled, "No.")),
    (may_vote, :vote(number, :uphold)),
    (may_close, :close_vote(number)),
  ]
}

fn check_speeches(chamber: Chamber, model: Model, viewer: Str) {
  speeches = chamber.seats[viewer].send(Server.record.speeches(chamber.debate))
  expect speeches.map(speech => chamber.who_is(speech.speaker_id)) == model.spoken
  expect speeches.map(speech => speech.speaker) == chamber.names_of(model.spoken)
  for speech in speeches {
    speaker = chamber.who_is(speech.speaker_id)
    is_hidden = model.hides(speaker, viewer)
    expect speech.is_struck == model.is_struck(speaker)
    expect speech.rejected_grounds == Ground.all.filter(it => model.has_rejected(speaker, it))
    expect speech.words == if is_hidden { none } else { some(words_of(speaker)) }
  }
}

// Every reason reaches everyone, except that none about a struck speech reaches an observer.
fn check_reasons(chamber: Chamber, model: Model, viewer: Str) {
  replies = chamber.seats[viewer].read_everything(chamber.debate)
  for case in model.cases {
    for reason in case.reasons {
      expect replies.any(reply => reply.contains(reason)) == not model.hides(case.speaker, viewer)
    }
  }
}

fn words_of(speaker: Str) -> Text { "This is {speaker} speaking." }

// The model knows people by the names that they began with, and the server by their ids. `names`
// has what each is called now, and `names_shown` what the debate calls them.
pub data Chamber {
  debate: Text,
  seats: Map<Text, Seat>,
  names: Map<Text, Text>,
  names_shown: Map<Text, Text>,
}

// Seats a new model's people, and brings a debate to the same point.
pub fn Chamber.like(model: Model) -> Chamber {
  seats = Map.of(everyone, who => (who, seat(who, model.roles[who])))
  debate = seats[model.chair].send(Server.agenda.open("Fund the night bus", "", :meeting))
  for who in model.spoken + model.list { seats[who].send(Server.floor.join_list(debate)) }
  for who in model.spoken { seats[who].send(Server.floor.speak(debate, words_of(who))) }
  names: Map<Text, Text> = Map.of(everyone, who => (who, who))
  Chamber { debate, seats, names, names_shown: names }
}

fn Chamber.id_of(self, who: Str) -> Text { @seats[who].id }
fn Chamber.names_of(self, people: [Text]) -> List<Text> { people.map(who => @names_shown[who]) }

fn Chamber.who_is(self, id: Str) -> Text {
  everyone.first_where(who => @id_of(who) == id) else panic("not seated")
}

pub fn Chamber.call_for(self, who: Str, act: Act) -> ExportCall<()> {
  match act {
    :join_list => Server.floor.join_list(@debate)
    :leave_list => Server.floor.leave_list(@debate)
    :speak => Server.floor.speak(@debate, words_of(who))
    :pass_over(speaker) => Server.floor.pass_over(@debate, @id_of(speaker))
    :raise_point(it) => Server.floor.raise_point(@debate, @id_of(it.speaker), it.ground, it.reason)
    :rule(point, verdict, reason) => Server.floor.rule(@debate, point, verdict, reason)
    :appeal(point, reason, _) => Server.floor.appeal(@debate, point, reason)
    :vote(point, ballot) => Server.floor.vote(@debate, point, ballot)
    :close_vote(point) => Server.floor.close_vote(@debate, point)
    :move_closure(_) => Server.floor.move_closure(@debate)
    :put_question(_) => Server.floor.put_question(@debate)
    :vote_in_division(number, stance, _) => Server.floor.vote_in_division(@debate, number, stance)
    :close_division(number, _) => Server.floor.close_division(@debate, number)
    :take_chair => Server.floor.take_chair(@debate)
    :adjourn(unheard) => Server.floor.adjourn(@debate, unheard.map(listed => @id_of(listed)))
  }
}
