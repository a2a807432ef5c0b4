// What the server saves, and the rules that it follows. Rows are held in memory, and each change is
// synced to a log on disk before the reply is sent.
import server/members
import server/private_rows { Private }
import server/saved_state
import server/store
import ../share/terms { SpeechText }
import ./acts { Actor }
import ./consistency { is_consistent }
import ./debate { Debate }
import ./names { is_readable, UserName }
import ./roles { Role }
import ./safeguards { Change }

pub data DebateIndexes { is_open: store.Index<Bool> }

pub DebateIndexes is store.Indexes<Text, Debate> {
  fn add_keys(edit self, _id: Text, debate: Debate) { @is_open.add(not debate.is_adjourned) }
}

// A line of a debate's minutes. `depth` is how many interruptions deep the chamber was.
pub data Minute { at: Moment, depth: Int, text: Text }

pub type State {
  // By user id. Show these to others, and not email addresses.
  pub names: store.Table<Text, UserName> = store.Table(),
  pub debates: store.Table<Text, Debate, store.InMemory, DebateIndexes> = store.Table(),  // by id
  // By debate, and then by user id: what people were called when it was adjourned.
  pub final_names: store.Table<Text, Map<Text, UserName>> = store.Table(),
  // What was said, by debate and speaker. Only access.stet can look inside these.
  pub words: store.Table<(Text, Text), Private<SpeechText>> = store.Table(),
  pub minutes: store.Table<(Text, Int), Minute> = store.Table(),  // by debate and line
}

pub State is store.Tables

pub const database = saved_state.Database<State>.new()

// Users sign in with an email address that they've shown is theirs. Their session is in a cookie.
pub const store_options: saved_state.Options = saved_state.Options {
  members: members.Options {
    token_transport: :cookie,
    names: :confirmed_emails,
    // So that an admin who leaves can be removed by another. Any admin can then demote or disable
    // the rest.
    top_role: Role.admin.rank(),
  },
}

pub State is saved_state.Stored {
  keeps_members = true
  keeps_jobs = true
  staff_role = Role.admin.rank()  // The lowest rank for an export that takes `Staff`.

  // This runs after every change, whichever mutation, job or sign-up made it. If a rule is broken,
  // nothing is saved. state.tests breaks each one on purpose.
  fn rules(before: State, after: State, edit tx: saved_state.Tx) {
    // A new table won't compile until it's listed here.
    State { names, debates, final_names, words, minutes } = after
    actor = Actor(tx.user_id, tx.role)

    only_own_name = names.all_changes(before.names, (member_id, _, _) => member_id == actor.id)
    tx.guard_rule(
      "only an admin can set someone else's name",
      only_own_name or actor.role is :admin,
    )

    // Someone who joins chooses their name, and that's the last that they may do to it.
    changes_no_name = names.all_old_rows(before.names, _ => false)
    kept_names = tx.keeps_rule(
      "only an admin can change a name",
      changes_no_name or tx.role >= Role.admin.rank(),
    )
    proved require kept_names

    kept_names_readable = tx.keeps_rule(
      "a new name can be read",
      names.all_new_values(before.names, name => name, name => is_readable(name)),
    )
    proved require kept_names_readable

    changes_no_debate = debates.all_changes(before.debates, (_, _, _) => false)
    kept_debates_apart =
      tx.keeps_rule("correcting a name changes no debate", changes_no_name or changes_no_debate)
    proved require kept_debates_apart

    are_names_saved = debates.all_changes(before.debates, (id, _, next) => {
      next?.is_adjourned != true or final_names.has(id)
    })

    are_names_as_they_stood = final_names.all_changes(before.final_names, (id, was, saved) => {
      was is none
        and debates.read(id, debate => debate.is_adjourned) == true
        and saved is some(called)
        and called.all((person, name) => before.names.get(person) == name)
    })

    kept_final_names = tx.keeps_rule(
      "an adjourned debate keeps the names that it ended with",
      are_names_saved and are_names_as_they_stood,
    )
    proved require kept_final_names

    opened_by_chair = debates.all_changes(before.debates, (_, was, next) => {
      next is not none and (was is not none or actor.role is :chair | :admin)
    })

    kept_debates =
      tx.keeps_rule("only a chair opens a debate, and none is removed", opened_by_chair)
    proved require kept_debates

    opened_blank = debates.all_changes(before.debates, (_, was, next) => {
      was is not none or (next is some(debate) and safeguards.is_blank_slate(debate, actor, tx.now))
    })

    kept_openings = tx.keeps_rule("a debate opens empty, with its opener presiding", opened_blank)
    proved require kept_openings

    kept_words =
      tx.keeps_rule("a speech's words never change", words.all_old_rows(before.words, _ => false))
    proved require kept_words

    is_minuted = minutes.all_old_rows(before.minutes, _ => false)
      and debates.all_changes(before.debates, (id, _, _) => {
        minutes.count_under(id) > before.minutes.count_under(id)
      })

    kept_minutes = tx.keeps_rule("every act goes in the minutes, and stays there", is_minuted)
    proved require kept_minutes

    kept_turns = tx.keeps_rule(
      "a senator speaks once, in their turn",
      all_edits(before, after, tx, safeguards.is_spoken_in_turn),
    )
    proved require kept_turns

    kept_list = tx.keeps_rule(
      "the speaking list is fair",
      all_edits(before, after, tx, safeguards.keeps_list_fair),
    )
    proved require kept_list

    kept_floor = tx.keeps_rule(
      "an interruption freezes the floor",
      all_edits(before, after, tx, safeguards.freezes_floor),
    )
    proved require kept_floor

    kept_pile = tx.keeps_rule(
      "only the top of the pile changes",
      all_edits(before, after, tx, safeguards.touches_only_top),
    )
    proved require kept_pile

    kept_rulings = tx.keeps_rule(
      "only the chair rules, and only on the top point",
      all_edits(before, after, tx, safeguards.is_ruled_by_chair),
    )
    proved require kept_rulings

    kept_matters = tx.keeps_rule(
      "no matter is dropped",
      all_edits(before, after, tx, safeguards.drops_no_matter),
    )
    proved require kept_matters

    kept_appeals = tx.keeps_rule(
      "a ruling is appealed once",
      all_edits(before, after, tx, safeguards.is_appealed_once),
    )
    proved require kept_appeals

    kept_ballots = tx.keeps_rule(
      "a senator casts only their own vote, once",
      all_edits(before, after, tx, safeguards.casts_only_own_vote),
    )
    proved require kept_ballots

    kept_results = tx.keeps_rule(
      "a vote in doubt stays open",
      all_edits(before, after, tx, safeguards.closes_vote_fairly),
    )
    proved require kept_results

    is_decision_kept = all_edits(before, after, tx, safeguards.keeps_decision)
    tx.guard_rule("a decision is final, and closes the floor", is_decision_kept)
    if not tx.skips_proof {
      proved require if before.is_valid() { is_decision_kept }
    }

    kept_hearing = tx.keeps_rule(
      "the motion isn't put over a waiting senator, unless debate was just closed",
      all_edits(before, after, tx, safeguards.silences_no_speaker),
    )
    proved require kept_hearing

    kept_questions = tx.keeps_rule(
      "closure is moved and the question is put only in order",
      all_edits(before, after, tx, safeguards.opens_division_fairly),
    )
    proved require kept_questions

    kept_divisions = tx.keeps_rule(
      "a vote on a question runs its course, and stays on the record",
      all_edits(before, after, tx, safeguards.ends_division_fairly),
    )
    proved require kept_divisions

    kept_ending = tx.keeps_rule(
      "adjourning cuts off no challenge, and is final",
      all_edits(before, after, tx, safeguards.adjourns_cleanly),
    )
    proved require kept_ending

    kept_last_word = tx.keeps_rule(
      "a debate stays open for a time limit after each speech",
      all_edits(before, after, tx, safeguards.leaves_time_to_challenge),
    )
    proved require kept_last_word

    kept_terms = tx.keeps_rule(
      "the motion and the time limit never change",
      all_edits(before, after, tx, safeguards.keeps_terms),
    )
    proved require kept_terms

    kept_chair = tx.keeps_rule(
      "only a chair takes the chair, and only for themselves",
      all_edits(before, after, tx, safeguards.passes_chair_fairly),
    )
    proved require kept_chair

    kept_clock = tx.keeps_rule(
      "the clock restarts just when the chamber waits for something new",
      all_edits(before, after, tx, safeguards.keeps_clock_honest),
    )
    proved require kept_clock

    kept_speakers = tx.keeps_rule(
      "a senator who has spoken is off the list for good",
      all_edits(before, after, tx, safeguards.keeps_speakers_off_list),
    )
    proved require kept_speakers

    kept_points = tx.keeps_rule(
      "a senator raises a point in their own name, and it gets the next number",
      all_edits(before, after, tx, safeguards.is_raised_by_senator),
    )
    proved require kept_points

    kept_targets = tx.keeps_rule(
      "a point is about a speech that's open to challenge",
      all_edits(before, after, tx, safeguards.challenges_standing_speech),
    )
    proved require kept_targets

    kept_rejections = tx.keeps_rule(
      "a point that the chamber has rejected isn't raised again",
      all_edits(before, after, tx, safeguards.reopens_no_vote),
    )
    proved require kept_rejections

    kept_appellants = tx.keeps_rule(
      "a senator appeals in their own name, and in time",
      all_edits(before, after, tx, safeguards.is_appealed_in_time),
    )
    proved require kept_appellants

    words_have_speech = words.all_changes(before.words, ((id, speaker), _, saved) => {
      speaker == actor.id and saved?.owner == speaker and adds_speech(before, after, id)
    })

    speech_has_words = debates.all_changes(before.debates, (id, _, _) => {
      not adds_speech(before, after, id) or words.has((id, actor.id))
    })

    kept_speeches = tx.keeps_rule(
      "a speech is saved with its speaker's own words",
      words_have_speech and speech_has_words,
    )
    proved require kept_speeches

    only_adds_at_end = minutes.all_changes(before.minutes, ((id, line), _, minute) => {
      before.minutes.count_under(id) <= line < minutes.count_under(id)
        and minute?.at == tx.now
        and debates.has(id)
        and before.debates.read(id, debate => debate.is_adjourned) != true
    })

    kept_order = tx.keeps_rule("minutes are added at the end, until adjournment", only_adds_at_end)
    proved require kept_order

    only_records_acts =
      minutes.all_changes(before.minutes, ((id, _), _, _) => acts_in(before, after, id))

    kept_record = tx.keeps_rule("nothing is minuted unless the debate changed", only_records_acts)
    proved require kept_record

    kept_roll = tx.keeps_rule(
      "a vote's roll is the sitting senators",
      all_edits(
        before,
        after,
        tx,
        change => safeguards.has_full_roll(change, () => tx.members.list().items),
      ),
    )
    proved require kept_roll
  }

  // Walking a debate takes quadratic time, so that's only done for a new one. At a start, every
  // saved debate counts as new. It's proved that an edit keeps a debate consistent.
  fn invariants(before: State, after: State, edit checks: saved_state.Checks) {
    starts_consistent = after.debates.all_changes(before.debates, (_, was, next) => {
      was is not none or (next is some(debate) and is_consistent(debate))
    })

    checks.guard_rule(
      "each senator, point, appeal and decision is in a debate once",
      starts_consistent,
    )
    proved require if before.is_valid() and checks.have_passed() { after.is_valid() }
  }
}

spec fn State.is_valid(self) -> Bool {
  every id: Text {
    if @debates.row(id) is some(debate) { is_consistent(debate) }
  }
}

pub proof fn new_state_is_valid() { claim State {}.is_valid() }

// Whether `rule` accepts each debate that the change has edited.
fn all_edits(before: State, after: State, tx: saved_state.Tx, rule: fn(Change) -> Bool) -> Bool {
  after.debates.all_changes(before.debates, (_, old_row, new_row) => {
    was = old_row else return true
    next = new_row else return true
    rule(Change { was, next, actor: Actor(tx.user_id, tx.role), now: tx.now })
  })
}

// Whether the change opened this debate, or did something in it.
fn acts_in(before: State, after: State, id: Str) -> Bool {
  before.debates.read(id, was => {
    after.debates.read(id, next => safeguards.shows_an_act(was, next)) == true
  }) != false
}

fn adds_speech(before: State, after: State, id: Str) -> Bool {
  earlier = before.debates.read(id, debate => debate.speeches.size) else return false
  after.debates.read(id, debate => debate.speeches.size > earlier) == true
}
