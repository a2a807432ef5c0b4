// Where a debate stands now, and what the user can do about it.
import server/backend { Now, Request, User }
import server/members { Members }
import ../share/tally { Tally }
import ../share/terms { Pace }
import ./access
import ./names { names_in }
import ./pending { Appealable, Pending }
import ./shown { ShownDivision }
import ./state { database, State }
import ./turn { Turn }

pub data Listed { key id: Text, name: Text, is_you: Bool, may_pass_over: Bool }

pub data Overview {
  id: Text,
  motion: Text,
  background: Text,
  pace: Pace,
  chair: Text,
  is_presiding: Bool,
  opened_at: Moment,
  decision: Tally?,
  turn: Turn,
  pile: List<Pending>,
  open_to_challenge: List<Text>,
  open_to_appeal: List<Appealable>,
  speaking_list: List<Listed>,
  finished_divisions: List<ShownDivision>,
  may_join: Bool,
  may_leave: Bool,
  may_draft: Bool,
  may_speak: Bool,
  may_take_chair: Bool,
  may_move_closure: Bool,
  may_put_question: Bool,
  opening_wait_end: Moment?,
  may_adjourn: Bool,
  speech_wait_end: Moment?,
}

// A query that takes `db` can't read the accounts, so this one fetches both.
export query of_debate(request: Request, user: User, now: Now, id: Text) -> Overview {
  claim never uses access.words  // privacy.stet's proof only covers `build`.

  accounts = database.members()
  database.read(request, db => build(user, db, accounts, now, id))
}

pub fn build(user: User, db: State, accounts: Members, now: Moment, id: Str) -> Overview {
  // The screen gets the whole pile from the top down, the list in its order, who must act, and
  // what has been voted on.
  claim if db.debates.row(id) is some(saved) {
    succeeds
      and result.pile.map(matter => matter.number)
        == saved.pile.reversed().map(matter => matter.number())
      and result.speaking_list.map(listed => listed.id) == saved.speaking_list
      and result.decision == saved.decision()
      and result.finished_divisions.map(it => it.tally)
        == saved.finished_divisions.map(it => it.tally())
      and result.turn.awaiting == turn.awaited(saved, it => access.role_of(accounts, it)).0
      and result.turn.is_yours == turn.calls_on(saved, it => access.role_of(accounts, it), user.id)
  }

  debate = access.debate(db, id)
  names = names_in(db, id, debate)
  Overview {
    id,
    motion: debate.motion,
    background: debate.background,
    pace: debate.pace,
    chair: names.of(debate.chair),
    is_presiding: access.is_presiding(user, debate),
    opened_at: debate.opened_at,
    decision: debate.decision(),
    turn: turn.current(names, accounts, user, debate, now),
    pile: pending.pile(names, user, debate, now),
    open_to_challenge: pending.open_to_challenge(user, debate, now),
    open_to_appeal: pending.open_to_appeal(names, user, debate, now),
    speaking_list: debate.speaking_list.map(senator => Listed {
      id: senator,
      name: names.of(senator),
      is_you: senator == user.id,
      may_pass_over: access.may(user, debate, :pass_over(senator), now),
    }),
    finished_divisions: debate.finished_divisions.map(division => ShownDivision(names, division)),
    may_join: access.may(user, debate, :join_list, now),
    may_leave: access.may(user, debate, :leave_list, now),
    may_draft: access.may_draft(user, debate),
    may_speak: access.may(user, debate, :speak, now),
    may_take_chair: access.may(user, debate, :take_chair, now),
    may_move_closure: access.may(user, debate, :move_closure([]), now),
    // Nobody but the chair has to wait for a walk over the accounts.
    may_put_question: access.is_presiding(user, debate)
      and access.may(user, debate, :put_question(access.sitting_senators(accounts)), now),
    opening_wait_end: debate.opening_wait_end(now),
    may_adjourn: access.may(user, debate, :adjourn(debate.speaking_list), now),
    speech_wait_end: debate.speech_wait_end(now),
  }
}
