// The senate that the scenes share.
import calls { Edit, ExportCall }
import test_tabs { BrowserTab, css }
import server/scenarios { Reply, TestClient, wait }
import ../share/terms { Stance, Verdict }
import ./agenda
import ./floor
import ./minutes
import ./overview
import ./people { invited }
import ./record
import ./roles

pub data Seat { client: TestClient, id: Text }

// It has six senators, so a quorum is four.
pub data Senate {
  debate: Text,
  chair: Seat,
  ann: Seat,
  bo: Seat,
  cy: Seat,
  di: Seat,
  ed: Seat,
  flo: Seat,
}

pub fn seat(name: Str, role: roles.Role) -> Seat {
  (client, id) = invited(name, role)
  Seat { client, id }
}

// ## Where a scene can start

// Cleo is in the chair, and the time limit is three minutes. Ann spoke at 9:00:01, Bo has the
// floor, and Di and then Cy are waiting.
pub fn in_session() -> Senate {
  chair = seat("Cleo", :chair)
  [ann, bo, cy, di, ed, flo] =
    ["Ann", "Bo", "Cy", "Di", "Ed", "Flo"].map(name => seat(name, :senator)) else never
  debate = chair.send(Server.agenda.open("Fund the night bus", "", :meeting))
  for senator in [ann, bo, di, cy] { senator.send(Server.floor.join_list(debate)) }
  ann.send(Server.floor.speak(debate, "Only a fool would walk."))
  Senate { debate, chair, ann, bo, cy, di, ed, flo }
}

// Cy has raised a point of order about Ann's speech, and Cleo has just ruled on it.
pub fn after_ruling(verdict: Verdict) -> Senate {
  senate = in_session()
  senate.cy.send(Server.floor.raise_point(senate.debate, senate.ann.id, :decorum, "Rude."))
  senate.chair.send(Server.floor.rule(senate.debate, 1, verdict, "So ruled."))
  senate
}

// Bo has spoken too. Cy has raised point 1 on Ann's speech, and point 2 on his.
pub fn two_points() -> Senate {
  senate = in_session()
  senate.bo.send(Server.floor.speak(senate.debate, "I walk."))
  for speaker in [senate.ann, senate.bo] {
    senate.cy.send(Server.floor.raise_point(senate.debate, speaker.id, :decorum, "Rude."))
  }

  senate
}

// Cleo has just put the question, as vote 1, with nobody left on the list.
pub fn question_put() -> Senate {
  senate = in_session()
  for senator in [senate.bo, senate.cy, senate.di] {
    senator.send(Server.floor.leave_list(senate.debate))
  }

  wait(3m)
  senate.chair.send(Server.floor.put_question(senate.debate))
  senate
}

// Ed has moved to close debate, as vote 1, and nobody has voted.
pub fn closure_moved() -> Senate {
  senate = in_session()
  senate.ed.send(Server.floor.move_closure(senate.debate))
  senate
}

// Three are then for it and two against, and Di hasn't voted.
pub fn closure_in_doubt() -> Senate {
  senate = closure_moved()
  senate.vote(1, :in_favor, [senate.ann, senate.ed, senate.flo])
  senate.vote(1, :against, [senate.bo, senate.cy])
  senate
}

// Di has then voted for it, which opened vote 2, on the motion.
pub fn debate_closed() -> Senate {
  senate = closure_in_doubt()
  senate.vote(1, :in_favor, [senate.di])
  senate
}

// ## Calling the server

// Casts ballots on closing debate or on the motion.
pub fn Senate.vote(self, number: Int, stance: Stance, voters: [Seat]) {
  for voter in voters {
    voter.send(Server.floor.vote_in_division(@debate, number, stance))
  }
}

pub fn Senate.overview(self) -> overview.Overview {
  @chair.send(Server.overview.of_debate(@debate))
}

pub fn Senate.waiting(self) -> List<Text> { @overview().speaking_list.map(listed => listed.name) }

pub fn Senate.last_minutes(self, count: Int) -> List<Text> {
  lines = @chair.send(Server.minutes.of_debate(@debate, none)).lines
  lines[lines.size - count..].map(line => line.text)
}

// The call with which an admin who sees the name `was` corrects it.
pub fn correction(id: Str, was: Text, now: Text) -> ExportCall<Text> {
  Server.people.correct_name(id, Edit.of(was, now))
}

pub fn Seat.send<T: Owned>(self, call: ExportCall<T>) -> T { @client.send(call) }

// Returns the words with which the server refuses the call.
pub fn Seat.refusal(self, call: ExportCall<()>) -> Text {
  @send(call) catch error { return error.message }
  "It wasn't refused."
}

pub const not_on_top =
  "That matter is no longer on top of the pile. It has been settled or interrupted."

// What each of the queries about debates sends this person.
pub fn Seat.read_everything(self, debate: Str) -> List<Reply> {
  replies: List<Reply> = [
    @client.post_call(Server.agenda.current()),
    @client.post_call(Server.agenda.adjourned()),
    @client.post_call(Server.overview.of_debate(debate)),
    @client.post_call(Server.record.speeches(debate)),
    @client.post_call(Server.minutes.of_debate(debate, none)),
  ]

  expect replies.all(reply => reply.status() == 200)
  replies
}

// All that this person is sent about an adjourned debate, apart from whether its clock has run out,
// which no screen shows.
pub fn Seat.read_record(
  self,
  debate: Str,
) -> (agenda.Summary?, overview.Overview, List<record.ShownSpeech>, minutes.MinutesPage) {
  var shown = @send(Server.overview.of_debate(debate))
  shown.turn.is_time_up = true
  (
    @send(Server.agenda.adjourned()).first_where(summary => summary.id == debate),
    shown,
    @send(Server.record.speeches(debate)),
    @send(Server.minutes.of_debate(debate, none)),
  )
}

// ## Reading the debate's screen

pub fn Seat.watch(self, debate: Str) -> BrowserTab { @client.open_tab("/debates/{debate}") }

// Waits for other people's changes to reach every tab.
pub fn catch_up() { wait(3s) }

pub fn headline(tab: BrowserTab) -> Text { tab.texts(css(".turn h2")).join("") }
pub fn speaking_list(tab: BrowserTab) -> List<Text> { tab.texts(css(".speaking-list b")) }
pub fn roll_call(tab: BrowserTab) -> List<Text> { tab.texts(css(".roll-call > *")) }
pub fn question_asked(tab: BrowserTab) -> List<Text> { tab.texts(css("dialog hgroup > *")) }

// Each matter's heading and status, from the top down.
pub fn pile_shown(tab: BrowserTab) -> List<Text> {
  parts = tab.texts(css(".pile header > *"))
  List.filled_by(parts.size / 2, i => "{parts[2 * i]}: {parts[2 * i + 1]}")
}
