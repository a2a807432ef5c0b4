// What the server saves, and the rules that it follows. Rows are held in memory, and each change is
// synced to a log on disk before the reply is sent.
import server/members
import server/private_rows { Private }
import server/saved_state { Tx }
import server/store
import ../share/terms { SpeechText }
import ./acts { Actor }
import ./consistency { is_consistent }
import ./debate { Debate }
import ./names { is_readable, UserName }
import ./roles { Role }
import ./safeguards {
  adjourns_cleanly, casts_only_own_vote, challenges_standing_speech, Change, closes_vote_fairly,
  drops_no_matter, ends_division_fairly, freezes_floor, has_full_roll, is_appealed_in_time,
  is_appealed_once, is_blank_slate, is_raised_by_senator, is_ruled_by_chair, is_spoken_in_turn,
  keeps_clock_honest, keeps_decision, keeps_list_fair, keeps_speakers_off_list, keeps_terms,
  leaves_time_to_challenge, opens_division_fairly, passes_chair_fairly, reopens_no_vote,
  shows_an_act, silences_no_speaker, touches_only_top,
}

pub data DebateIndexes { is_open: store.Index<Bool> }

pub DebateIndexes is store.Indexes<Text, Debate> {
  fn add_keys(edit self, _id: Text, debate: Debate) { @is_open.add(not debate.is_adjourned) }
}

// A line of a debate's minutes. `depth` is how many interruptions deep the chamber was.
pub data Minute { at: Moment, depth: Int, text: Text }

pub type State {
  // By user id. Show these to others, and not email addresses.
  pub names: store.Table<Text, UserName> = store.Table(),
  pub debates: store.Table<Text, Debate, store.InMemory, DebateIndexes> = store.Table(),  // by id
  // By debate, and then by user id: what people were called when it was adjourned.
  pub final_names: store.Table<Text, Map<Text, UserName>> = store.Table(),
  // What was said, by debate and speaker. Only access.stet can look inside these.
  pub words: store.Table<(Text, Text), Private<SpeechText>> = store.Table(),
  pub minutes: store.Table<(Text, Int), Minute> = store.Table(),  // by debate and line
}

pub State is store.Tables

pub const database = saved_state.Database<State>.new()

// Users sign in with an email address that they've shown is theirs. Their session is in a cookie.
pub const store_options: saved_state.Options = saved_state.Options {
  members: members.Options {
    token_transport: :cookie,
    names: :confirmed_emails,
    // So that an admin who leaves can be removed by another. Any admin can then demote or disable
    // the rest.
    top_role: Role.admin.rank(),
  },
}

pub State is saved_state.Stored {
  keeps_members = true
  keeps_jobs = true
  staff_role = Role.admin.rank()  // The lowest rank for an export that takes `Staff`.

  // This runs after every change, whichever mutation, job or sign-up made it. If a rule is broken,
  // nothing is saved, and the log names the first. state.tests breaks each one on purpose, and
  // relies on this order where an edit breaks several.
  fn rules(before: State, after: State, edit tx: Tx) {
    // A new table won't compile until it's listed here, so give it rules too.
    State { names, debates: _, final_names: _, words, minutes: _ } = after
    save = Save { before, after }

    // ## Names
    // This is the one rule that's only checked at each save, and not proved.
    tx.guard_rule(
      "only an admin can set someone else's name",
      save.sets_only_own_name(tx) or roles.with_rank(tx.role) is :admin,
    )

    // Someone who joins chooses their name, and that's the last that they may do to it.
    changes_no_name = names.all_old_rows(before.names, _ => false)
    keep(
      edit tx,
      "only an admin can change a name",
      changes_no_name or tx.role >= Role.admin.rank(),
    )
    keep(edit tx, "a new name can be read", save.are_new_names_readable())
    keep(
      edit tx,
      "correcting a name changes no debate",
      changes_no_name or save.changes_no_debate(),
    )
    keep(
      edit tx,
      "an adjourned debate keeps the names that it ended with",
      save.keeps_final_names(),
    )

    // ## The debate's terms
    keep(edit tx, "only a chair opens a debate, and none is removed", save.is_opened_by_chair(tx))
    keep(edit tx, "a debate opens empty, with its opener presiding", save.is_opened_blank(tx))
    save.keep(edit tx, "the motion and the time limit never change", keeps_terms)
    save.keep(edit tx, "only a chair takes the chair, and only for themselves", passes_chair_fairly)

    // ## Interruptions
    save.keep(edit tx, "an interruption freezes the floor", freezes_floor)
    save.keep(edit tx, "only the top of the pile changes", touches_only_top)
    save.keep(
      edit tx,
      "a senator raises a point in their own name, and it gets the next number",
      is_raised_by_senator,
    )
    save.keep(
      edit tx,
      "a point is about a speech that's open to challenge",
      challenges_standing_speech,
    )
    save.keep(edit tx, "a point that the chamber has rejected isn't raised again", reopens_no_vote)
    save.keep(edit tx, "only the chair rules, and only on the top point", is_ruled_by_chair)
    save.keep(edit tx, "no matter is dropped", drops_no_matter)

    // ## Appeals
    save.keep(edit tx, "a ruling is appealed once", is_appealed_once)
    save.keep(edit tx, "a senator appeals in their own name, and in time", is_appealed_in_time)
    save.keep(edit tx, "a vote in doubt stays open", closes_vote_fairly)

    // ## Closing debate, and deciding the motion
    // This one's proof needs the saved debates to be consistent, which `keep` can't say. The
    // procedure looks for a decision in the last division only, and the safeguard in all of them.
    // `skips_proof` lets off the tests that break a rule on purpose, as `keep` does.
    is_decision_kept = save.all_edits(tx, keeps_decision)
    tx.guard_rule("a decision is final, and closes the floor", is_decision_kept)
    if not tx.skips_proof {
      proved require if before.is_valid() { is_decision_kept }
    }

    save.keep(
      edit tx,
      "the motion isn't put over a waiting senator, unless debate was just closed",
      silences_no_speaker,
    )
    save.keep(
      edit tx,
      "closure is moved and the question is put only in order",
      opens_division_fairly,
    )
    save.keep(
      edit tx,
      "a vote on a question runs its course, and stays on the record",
      ends_division_fairly,
    )

    // ## Every vote's roll
    save.keep(edit tx, "a senator casts only their own vote, once", casts_only_own_vote)
    keep(edit tx, "a vote's roll is the sitting senators", save.has_full_rolls(tx))

    // ## The floor
    save.keep(edit tx, "a senator speaks once, in their turn", is_spoken_in_turn)
    save.keep(edit tx, "the speaking list is fair", keeps_list_fair)
    save.keep(edit tx, "a senator who has spoken is off the list for good", keeps_speakers_off_list)
    keep(edit tx, "a speech's words never change", words.all_old_rows(before.words, _ => false))
    keep(
      edit tx,
      "a speech is saved with its speaker's own words",
      save.pairs_words_with_speech(tx),
    )

    // ## The clock, and adjourning
    save.keep(
      edit tx,
      "the clock restarts just when the chamber waits for something new",
      keeps_clock_honest,
    )
    save.keep(edit tx, "adjourning cuts off no challenge, and is final", adjourns_cleanly)
    save.keep(
      edit tx,
      "a debate stays open for a time limit after each speech",
      leaves_time_to_challenge,
    )

    // ## The minutes
    keep(edit tx, "every act goes in the minutes, and stays there", save.minutes_every_act())
    keep(edit tx, "minutes are added at the end, until adjournment", save.minutes_only_at_end(tx))
    keep(edit tx, "nothing is minuted unless the debate changed", save.minutes_only_acts())
  }

  // Walking a debate takes quadratic time, so that's only done for a new one. At a start, every
  // saved debate counts as new. It's proved that an edit keeps a debate consistent.
  fn invariants(before: State, after: State, edit checks: saved_state.Checks) {
    starts_consistent = after.debates.all_changes(before.debates, (_, was, next) => {
      was is not none or (next is some(debate) and is_consistent(debate))
    })

    checks.guard_rule(
      "each senator, point, appeal and decision is in a debate once",
      starts_consistent,
    )
    proved require if before.is_valid() and checks.have_passed() { after.is_valid() }
  }
}

spec fn State.is_valid(self) -> Bool {
  every id: Text {
    if @debates.row(id) is some(debate) { is_consistent(debate) }
  }
}

pub proof fn new_state_is_valid() { claim State {}.is_valid() }

// ## Keeping a rule

// The state on each side of a change.
data Save { before: read State, after: read State }

// The rule is checked at each save, and `stet prove` shows that no mutation or job can break it.
// Call this and `Save.keep` from `rules` itself, since only a function that has a `proved require`
// of its own hands theirs on to the mutations.
fn keep(edit tx: Tx, name: Literal, holds: Bool) {
  is_kept = tx.keeps_rule(name, holds)
  proved require is_kept
}

// The same for a rule from safeguards.stet, which judges each debate that has been edited.
fn Save.keep(self, edit tx: Tx, name: Literal, safeguard: fn(Change) -> Bool) {
  is_kept = tx.keeps_rule(name, @all_edits(tx, safeguard))
  proved require is_kept
}

fn Save.all_edits(self, tx: Tx, safeguard: fn(Change) -> Bool) -> Bool {
  @after.debates.all_changes(@before.debates, (_, old_row, new_row) => {
    was = old_row else return true
    next = new_row else return true
    safeguard(Change { was, next, actor: Actor(tx.user_id, tx.role), now: tx.now })
  })
}

// ## Names

fn Save.sets_only_own_name(self, tx: Tx) -> Bool {
  @after.names.all_changes(@before.names, (member_id, _, _) => member_id == tx.user_id)
}

fn Save.are_new_names_readable(self) -> Bool {
  @after.names.all_new_values(@before.names, name => name, name => is_readable(name))
}

fn Save.changes_no_debate(self) -> Bool {
  @after.debates.all_changes(@before.debates, (_, _, _) => false)
}

fn Save.keeps_final_names(self) -> Bool {
  State { debates, final_names, .. } = @after
  are_saved = debates.all_changes(@before.debates, (id, _, next) => {
    next?.is_adjourned != true or final_names.has(id)
  })

  are_as_they_stood = final_names.all_changes(@before.final_names, (id, was, saved) => {
    was is none
      and debates.read(id, debate => debate.is_adjourned) == true
      and saved is some(called)
      and called.all((person, name) => @before.names.get(person) == name)
  })

  are_saved and are_as_they_stood
}

// ## The debate's terms

fn Save.is_opened_by_chair(self, tx: Tx) -> Bool {
  role = roles.with_rank(tx.role)
  @after.debates.all_changes(@before.debates, (_, was, next) => {
    next is not none and (was is not none or role is :chair | :admin)
  })
}

fn Save.is_opened_blank(self, tx: Tx) -> Bool {
  @after.debates.all_changes(@before.debates, (_, was, next) => {
    was is not none
      or (next is some(debate) and is_blank_slate(debate, Actor(tx.user_id, tx.role), tx.now))
  })
}

// ## Every vote's roll

fn Save.has_full_rolls(self, tx: Tx) -> Bool {
  @all_edits(tx, change => has_full_roll(change, () => tx.members.list().items))
}

// ## The floor

fn Save.pairs_words_with_speech(self, tx: Tx) -> Bool {
  State { debates, words, .. } = @after
  words_have_speech = words.all_changes(@before.words, ((id, speaker), _, saved) => {
    speaker == tx.user_id and saved?.owner == speaker and @adds_speech(id)
  })

  speech_has_words = debates.all_changes(@before.debates, (id, _, _) => {
    not @adds_speech(id) or words.has((id, tx.user_id))
  })

  words_have_speech and speech_has_words
}

fn Save.adds_speech(self, id: Str) -> Bool {
  earlier = @before.debates.read(id, debate => debate.speeches.size) else return false
  @after.debates.read(id, debate => debate.speeches.size > earlier) == true
}

// ## The minutes

fn Save.minutes_every_act(self) -> Bool {
  @after.minutes.all_old_rows(@before.minutes, _ => false)
    and @after.debates.all_changes(@before.debates, (id, _, _) => {
      @after.minutes.count_under(id) > @before.minutes.count_under(id)
    })
}

fn Save.minutes_only_at_end(self, tx: Tx) -> Bool {
  @after.minutes.all_changes(@before.minutes, ((id, line), _, minute) => {
    @before.minutes.count_under(id) <= line < @after.minutes.count_under(id)
      and minute?.at == tx.now
      and @after.debates.has(id)
      and @before.debates.read(id, debate => debate.is_adjourned) != true
  })
}

fn Save.minutes_only_acts(self) -> Bool {
  @after.minutes.all_changes(@before.minutes, ((id, _), _, _) => @acts_in(id))
}

// Whether the change opened this debate, or did something in it.
fn Save.acts_in(self, id: Str) -> Bool {
  @before.debates.read(id, was => {
    @after.debates.read(id, next => shows_an_act(was, next)) == true
  }) != false
}
