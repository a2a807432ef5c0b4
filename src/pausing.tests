// The pile's buttons pause when what they're for has changed, and closing a vote asks first.
import random
import test_tabs { BrowserTab, css }
import server/scenarios { wait }
import ./floor
import ./in_order { Model, some_move }
import ./main { play }
import ./senate {
  catch_up, closure_in_doubt, closure_moved, headline, in_session, pile_shown, question_asked,
  question_put, roll_call, Seat, Senate, two_points,
}
import ./whole_server { Chamber }

with scenarios, test_tabs

test "a press that was meant for closing debate casts nothing on the motion" {
  set_time_limit(5m)
  play(() => {
    senate = closure_moved()
    Senate { debate, ann, bo, cy, di, ed, flo, .. } = senate
    senate.vote(1, :in_favor, [ann, ed, flo])
    tab = watch_at_each_width(di, debate)
    wait(3s)
    senate.vote(1, :in_favor, [bo])
    appeared = when(() => tab.is_visible("Against the motion"))
    press_at(appeared + 100ms, tab, "Against the motion")
    senate.vote(2, :in_favor, [ann])
    press_at(appeared + 1900ms, tab, "Against the motion")
    expect roll_call(tab)[..4] == ["For 1", "Ann", "Against 0", ""]

    press_at(appeared + 2100ms, tab, "For the motion")
    senate.vote(2, :in_favor, [ed, flo])
    senate.vote(2, :against, [bo, cy])
    expect senate.last_minutes(1) == ["The motion was carried, 4 to 2."]
  })
}

test "a press casts nothing in an appeal that has just landed, or has just returned" {
  set_time_limit(5m)
  play(() => {
    senate = two_points()
    Senate { debate, chair, ann, bo, cy, di, ed, .. } = senate
    chair.send(Server.floor.rule(debate, 2, :overruled, "It wasn't."))
    chair.send(Server.floor.rule(debate, 1, :sustained, "It was."))
    ann.send(Server.floor.appeal(debate, 1, "I named nobody."))
    tab = watch_at_each_width(di, debate)
    wait(3s)
    cy.send(Server.floor.appeal(debate, 2, "Think again."))
    landed = when(() => pile_shown(tab)[0] == "Appeal on point 2: Now")
    press_at(landed + 100ms, tab, "Vote to overturn")
    wait(each(0s, 3s))
    for voter in [ann, bo, ed] { voter.send(Server.floor.vote(debate, 2, :uphold)) }
    returned = when(() => pile_shown(tab)[0] == "Appeal on point 1: Now")
    press_at(returned + 500ms, tab, "Vote to overturn")
    expect not senate.last_minutes(8).any(line => line.starts_with("Di "))

    press_at(returned + 3s, tab, "Vote to overturn")
    expect senate.last_minutes(2) == ["The vote on point 1 resumed.", "Di voted to overturn."]
  })
}

test "a second tap on a late ballot doesn't close the vote, and a later one asks first" {
  set_time_limit(5m)
  play(() => {
    senate = question_put()
    senate.vote(1, :in_favor, [senate.ann])
    senate.vote(1, :against, [senate.bo, senate.cy])
    tab = watch_at_each_width(senate.di, senate.debate)
    wait(3m + 5s)
    tab.tap("For the motion")
    wait(700ms)
    press(tab, "Close the vote", by: :finger)
    wait(3s)
    expect senate.last_minutes(1) == ["Di voted for the motion."] and tab.count(css("dialog")) == 0

    tab.tap("Close the vote")
    expect question_asked(tab) == [
      "Close the vote on the motion?",
      "2 senators haven't voted. No ballot is accepted once it's closed.",
    ]
    tab.click("Cancel")
    senate.vote(1, :in_favor, [senate.ed])
    bench = senate.chair.watch(senate.debate)
    bench.click("Close the vote")
    bench.click("End the vote")
    expect senate.last_minutes(2)
      == ["Cleo closed the vote, as its time was up.", "The motion was carried, 3 to 2."]
  })
}

test "a second press on a ruling doesn't rule on the next point" {
  set_time_limit(5m)
  play(() => {
    Senate { debate, chair, ann, bo, cy, .. } = in_session()
    bo.send(Server.floor.speak(debate, "I walk."))
    cy.send(Server.floor.raise_point(debate, ann.id, :decorum, "Rude."))
    bench = watch_at_each_width(chair, debate)
    bench.type("Reason for your ruling", "This is not really")
    cy.send(Server.floor.raise_point(debate, bo.id, :relevance, "So what?"))
    _ = when(() => pile_shown(bench)[0] == "Point of order 2: Now")
    bench.type("Reason for your ruling", "That isn't the motion.")
    wait(3s)
    press(bench, "Sustain and strike")
    wait(700ms)
    press(bench, "Sustain and strike")
    wait(3s)
    expect bench.texts(css(".struck h3")) == ["Bo"]
    expect bench.texts(css(".settled q")) == ["So what?", "That isn't the motion."]
    expect headline(bench) == "You must rule on a point of order"
    expect bench.value("Reason for your ruling") == "This is not really"
  })
}

// This looks at every button in the pile, so it covers any that's added.
test "whatever happens, the pile's buttons are unavailable just while its top is new" (seed: u32) {
  set_time_limit(5m)
  play(() => {
    var model = Model {}, dice = random.new(seed)
    chamber = Chamber.like(model)
    viewer = ["chair", "bo", "di"][dice.below(3)]
    tab = chamber.seats[viewer].watch(chamber.debate)
    var changed_at = Clock.now()
    for _ in 0..150 {
      (who, act) = some_move(model, edit dice, may_divide: true, may_adjourn: false)
      was_on_top = top_matter(model)
      if not model.accepts(who, act) { continue }
      is_own_ballot = who == viewer and act is :vote(_, _) | :vote_in_division(_, _, _)
      was_shown = outline(tab)
      chamber.seats[who].send(chamber.call_for(who, act))
      if is_own_ballot or top_matter(model) != was_on_top {
        changed_at = when(() => outline(tab) != was_shown)
      }

      for gap in [0ms, 700ms, 1250ms, 100ms][..1 + dice.below(4)] {
        wait(gap)
        age = Clock.now() - changed_at
        if age < 2s - 20ms { expect tab.texts(css(".pile button:enabled")) == [] }
        if age > 2s + 20ms { expect tab.texts(css(".pile button:disabled")) == [] }
      }

      // The model's clock leaves out the short waits, which never add up to a time limit.
      if dice.below(4) == 0 {
        wait(200s)
        model.clock += 200
      }
    }
  })
}

fn outline(tab: BrowserTab) -> (List<Text>, Int) { (pile_shown(tab), tab.count(css(".ballots"))) }

fn top_matter(model: Model) -> Text {
  if model.pending().last() is some(point) { return "{model.cases[point - 1].stage.name} {point}" }
  if model.pile().is_empty() { "the debate" } else { "vote {model.polls.size}" }
}

test "a press that begins in the pause does nothing, however and whenever it ends" {
  set_time_limit(5m)
  play(() => {
    (senate, tab, label) = one_press_away(each(:ruling, :appeal, :question, :closing))
    (means, written) = (each(Means.pointer, Means.finger), senate.last_minutes(1))
    wait(1700ms)
    hold(tab, label, means)
    wait(each(0ms, 400ms))
    release(tab, means)
    wait(1m)
    expect senate.last_minutes(1) == written and tab.count(css("dialog")) == 0

    tab.press_in(label, "enter")
    expect senate.last_minutes(1) != written or tab.count(css("dialog")) == 1
  })
}

test "a vote that opens while the tab is hidden gets its pause when the tab is shown" {
  play(() => {
    senate = in_session()
    tab = senate.di.watch(senate.debate)
    tab.hide()
    senate.ed.send(Server.floor.move_closure(senate.debate))
    wait(1m)
    tab.show()
    wait(1900ms)
    expect tab.is_disabled("For closing debate")
    wait(200ms)
    expect tab.is_enabled("For closing debate")
  })
}

test "the question follows late ballots, and its answer keeps to the pause" {
  play(() => {
    senate = closure_moved()
    wait(3m)
    tab = senate.di.watch(senate.debate)
    tab.click("Close the vote")
    expect tab.is_focused("Cancel")
    senate.vote(1, :in_favor, [senate.ann])
    wait(1s)
    expect question_asked(tab) == [
      "Close the vote on closing debate?",
      "5 senators haven't voted. No ballot is accepted once it's closed.",
    ]
    expect tab.is_enabled("End the vote")

    senate.vote(1, :against, [senate.di])
    wait(1s)
    expect tab.is_disabled("End the vote")
    tab.press("escape")
    catch_up()
    expect question_asked(tab) == []
      and senate.last_minutes(1) == ["Di voted against closing debate."]
  })
}

test "the question goes when its vote leaves the top, and doesn't come back for the next" {
  play(() => {
    senate = closure_in_doubt()
    wait(3m)
    bench = senate.chair.watch(senate.debate)
    bench.click("Close the vote")
    expect question_asked(bench)[1].starts_with("1 senator hasn't voted.")
    if each(true, false) {
      senate.vote(1, :in_favor, [senate.di])
    } else {
      senate.cy.send(Server.floor.raise_point(senate.debate, senate.ann.id, :decorum, "Rude."))
      senate.chair.send(Server.floor.rule(senate.debate, 1, :overruled, "It wasn't."))
    }

    catch_up()
    expect question_asked(bench) == []
    wait(3m)
    expect question_asked(bench) == [] and bench.is_enabled("Close the vote")
  })
}

test "an ignored press doesn't spoil a later answer to the question" {
  set_time_limit(2m)
  play(() => {
    (senate, tab, label) = one_press_away(:closing)
    press(tab, label)
    wait(3s)
    tab.press_in(label, "enter")
    tab.click("End the vote")
    expect senate.last_minutes(3)[0] == "Cleo closed the vote, as its time was up."
  })
}

type Business = ruling | appeal | question | closing

// Returns a screen that has just been opened, and the button on it that would do the business.
fn one_press_away(business: Business) -> (Senate, BrowserTab, Text) {
  senate = if business is :ruling | :appeal { two_points() } else { question_put() }
  match business {
    :ruling => {
      bench = senate.chair.watch(senate.debate)
      bench.type("Reason for your ruling", "It was.")
      (senate, bench, "Sustain and strike")
    }
    :appeal => {
      senate.chair.send(Server.floor.rule(senate.debate, 2, :sustained, "It was."))
      senate.bo.send(Server.floor.appeal(senate.debate, 2, "It wasn't."))
      (senate, senate.di.watch(senate.debate), "Vote to uphold")
    }
    :question => (senate, senate.di.watch(senate.debate), "For the motion")
    :closing => {
      wait(3m)
      (senate, senate.chair.watch(senate.debate), "Close the vote")
    }
  }
}

fn watch_at_each_width(person: Seat, debate: Str) -> BrowserTab {
  tab = person.watch(debate)
  tab.resize(each(1280, 390), 800)
  tab
}

type Means = pointer | finger

// A step that names a button waits until it's available, so this presses the place where it is.
fn press(tab: BrowserTab, label: Str, by: Means = :pointer) {
  hold(tab, label, by)
  release(tab, by)
}

fn hold(tab: BrowserTab, label: Str, by: Means) {
  (pile, button) = (tab.bounding_box(css(".pile")), tab.bounding_box(label))
  (x, y) = (button.x - pile.x + button.width / 2.0, button.y - pile.y + button.height / 2.0)
  if by is :finger { return tab.finger_down(css(".pile"), x, y) }
  tab.point_at(css(".pile"), x, y)
  tab.pointer_down()
}

fn release(tab: BrowserTab, by: Means) {
  if by is :finger { tab.finger_up() } else { tab.pointer_up() }
}

fn press_at(time: Moment, tab: BrowserTab, label: Str) {
  wait(time - Clock.now())
  press(tab, label)
}

// Waits until a screen shows something, and returns the time, to within 20 ms.
fn when(is_shown: fn() -> Bool) -> Moment {
  for _ in 0..150 {
    if is_shown() { return Clock.now() }
    wait(20ms)
  }

  panic("it never showed")
}
