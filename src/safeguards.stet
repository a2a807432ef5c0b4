// What must be true of every change to a debate. `State.rules` holds each mutation to these. They
// don't use procedure.stet or in_order.stet, so that a mistake there isn't repeated here.
import server/members { Member }
import ../share/terms { Stance }
import ./acts { Actor }
import ./debate { Debate }
import ./matters { Appeal, Division, Matter }
import ./roles { Role }

// It borrows both debates, since one is made for each safeguard at each save.
pub data Change { was: read Debate, next: read Debate, actor: Actor, now: Moment }

// ## The debate's terms

// Every field is named, so a new one won't compile until it's been thought about here.
pub fn is_blank_slate(debate: Debate, opener: Actor, now: Moment) -> Bool {
  Debate {
    motion: _,
    background: _,
    pace: _,
    chair,
    opened_at,
    waiting_since,
    speaking_list,
    speeches,
    pile,
    points_raised,
    rulings,
    decided_appeals,
    finished_divisions,
    is_adjourned,
  } = debate

  chair == opener.id
    and opened_at == now
    and waiting_since == now
    and speaking_list.is_empty()
    and speeches.is_empty()
    and pile.is_empty()
    and points_raised == 0
    and rulings.is_empty()
    and decided_appeals.is_empty()
    and finished_divisions.is_empty()
    and not is_adjourned
}

pub fn keeps_terms(change: Change) -> Bool {
  Change { was, next, .. } = change
  next.motion == was.motion
    and next.background == was.background
    and next.pace == was.pace
    and next.opened_at == was.opened_at
}

pub fn passes_chair_fairly(change: Change) -> Bool {
  Change { was, next, actor, .. } = change
  next.chair == was.chair or (next.chair == actor.id and actor.role is :chair | :admin)
}

// ## The floor

pub fn is_spoken_in_turn(change: Change) -> Bool {
  Change { was, next, actor, .. } = change
  at_most_adds(was.speeches, next.speeches, speech => {
    speech.speaker == actor.id
      and speech.at == change.now
      and actor.role is :senator
      and was.speaking_list.first() == actor.id
      and was.speeches.all(earlier => earlier.speaker != actor.id)
  })
}

pub fn keeps_list_fair(change: Change) -> Bool {
  (list, next_list, actor) = (change.was.speaking_list, change.next.speaking_list, change.actor)
  joins = at_most_adds(list, next_list, joiner => {
    joiner == actor.id and actor.role is :senator and not list.has(joiner)
  })

  leaves = next_list == list.filter(listed => listed != actor.id)
  passes_over = list.first() is some(speaker)
    and next_list == list.filter(listed => listed != speaker)
    and change.is_by_chair()
    and change.is_after_deadline()

  joins or leaves or passes_over
}

pub fn keeps_speakers_off_list(change: Change) -> Bool {
  Change { was, next, actor, .. } = change
  has_just_spoken = next.speeches.size > was.speeches.size
  has_just_joined = next.speaking_list.size > was.speaking_list.size
  if has_just_spoken { return not next.speaking_list.has(actor.id) }
  not has_just_joined or was.speeches.all(speech => speech.speaker != actor.id)
}

// ## Interruptions

// This covers the change that suspends a debate, the one that resumes it, and all between.
pub fn freezes_floor(change: Change) -> Bool {
  Change { was, next, .. } = change
  if was.pile.is_empty() and next.pile.is_empty() { return true }
  next.speaking_list == was.speaking_list and next.speeches == was.speeches
}

pub fn touches_only_top(change: Change) -> Bool {
  (pile, next_pile) = (change.was.pile, change.next.pile)
  if next_pile.size > pile.size { return at_most_adds(pile, next_pile, _ => true) }
  below_top = max(0, pile.size - 1)
  next_pile.size >= below_top and next_pile[..below_top] == pile[..below_top]
}

pub fn is_raised_by_senator(change: Change) -> Bool {
  Change { was, next, actor, now } = change
  some(:point(point)) = change.new_matter() else return next.points_raised == was.points_raised
  point.raiser == actor.id
    and actor.role is :senator
    and point.at == now
    and point.number == next.points_raised
    and next.points_raised - 1 == was.points_raised
}

pub fn challenges_standing_speech(change: Change) -> Bool {
  some(:point(point)) = change.new_matter() else return true
  (was, speaker) = (change.was, point.complaint.speaker)
  was.speeches.any(speech => speech.speaker == speaker)
    and not was.is_struck(speaker)
    and was.pile.all(matter => matter.origin()?.complaint.speaker != speaker)
    and was.rulings.all(ruling => {
      ruling.point.complaint.speaker != speaker or ruling.point.raiser != point.raiser
    })
}

// The same complaint comes back after a vote only if that vote found against the speech.
pub fn reopens_no_vote(change: Change) -> Bool {
  some(:point(point)) = change.new_matter() else return true
  change.was.decided_appeals.all(appeal => {
    earlier = appeal.ruling.point.complaint
    found_against_speech = match appeal.ruling.verdict {
      :sustained => not appeal.overturns()
      :overruled => appeal.overturns()
    }

    earlier.speaker != point.complaint.speaker
      or earlier.ground != point.complaint.ground
      or found_against_speech
  })
}

pub fn is_ruled_by_chair(change: Change) -> Bool {
  at_most_adds(change.was.rulings, change.next.rulings, ruling => {
    change.is_by_chair()
      and ruling.chair == change.actor.id
      and ruling.at == change.now
      and change.was.pile.last() == some(:point(ruling.point))
      and change.next.pile.size < change.was.pile.size
      and change.actor.id != ruling.point.raiser
      and change.actor.id != ruling.point.complaint.speaker
  })
}

// The top matter either stays where it is, or goes on the record.
pub fn drops_no_matter(change: Change) -> Bool {
  Change { was, next, .. } = change
  top = was.pile.last() else return true
  in_its_place = next.pile.get(was.pile.size - 1)
  match top {
    :point(point) => in_its_place == some(top) or next.rulings.get(was.rulings.size)?.point == point
    // Only its roll may differ.
    :appeal(appeal) => change.top_appeal_afterward() is some(later)
      and later.ruling == appeal.ruling
      and later.appellant == appeal.appellant
      and later.reason == appeal.reason
      and later.at == appeal.at
    :division(division) => change.top_division_afterward() is some(later)
      and later.number == division.number
      and later.question == division.question
      and later.opener == division.opener
  }
}

// ## Appeals

pub fn is_appealed_in_time(change: Change) -> Bool {
  some(:appeal(appeal)) = change.new_matter() else return true
  appeal.appellant == change.actor.id
    and change.actor.role is :senator
    and appeal.at == change.now
    and change.now < appeal.ruling.at + change.was.pace.limit
}

pub fn is_appealed_once(change: Change) -> Bool {
  was = change.was
  some(:appeal(appeal)) = change.new_matter() else return true
  number = appeal.ruling.point.number
  was.rulings.has(appeal.ruling)
    and appeal.roll.all((_, ballot) => ballot is none)
    and was.decided_appeals.all(earlier => earlier.ruling.point.number != number)
    and not was.pile.any(matter => matter is :appeal(other) and other.ruling.point.number == number)
}

pub fn closes_vote_fairly(change: Change) -> Bool {
  at_most_adds(change.was.decided_appeals, change.next.decided_appeals, appeal => {
    change.was.pile.last() is some(:appeal(_))
      and change.next.pile.size < change.was.pile.size
      and (change.actor.role is :senator or change.is_by_chair())
      and (appeal.is_certain() or change.is_after_deadline())
  })
}

// ## Every vote's roll

// The chamber is neither packed nor purged. `members` lists every account, which only a new vote
// needs.
pub fn has_full_roll(change: Change, members: fn() -> List<Member>) -> Bool {
  if change.new_matter() is some(:appeal(appeal)) { return seats_just(appeal.roll, members()) }
  division = change.new_division() else return true
  seats_just(division.roll, members())
}

fn seats_just<T>(roll: Map<Text, T>, accounts: [Member]) -> Bool {
  accounts.all(account => not is_sitting(account) or roll.has(account.id))
    and roll.all((voter, _) => accounts.any(account => account.id == voter and is_sitting(account)))
}

pub fn casts_only_own_vote(change: Change) -> Bool {
  match change.was.pile.last() {
    some(:appeal(appeal)) => change.top_appeal_afterward() is some(later)
      and adds_only_own_ballot(appeal.roll, later.roll, change.actor)
    some(:division(division)) => change.top_division_afterward() is some(later)
      and adds_only_own_ballot(division.roll, later.roll, change.actor)
    else => true
  }
}

fn adds_only_own_ballot<T: Equal + Copy>(
  roll: Map<Text, T?>,
  later: Map<Text, T?>,
  actor: Actor,
) -> Bool {
  later.size == roll.size and roll.all((voter, ballot) => {
    is_theirs_to_cast = voter == actor.id and actor.role is :senator and ballot is none
    later.get(voter) is some(cast) and (cast == ballot or is_theirs_to_cast)
  })
}

// ## Closing debate, and deciding the motion

pub fn silences_no_speaker(change: Change) -> Bool {
  division = change.new_division() else return true
  division.question is :closure or change.was.speaking_list.is_empty() or change.closes_debate()
}

pub fn opens_division_fairly(change: Change) -> Bool {
  Change { was, next, actor, now } = change
  division = change.new_division() else return true
  is_theirs = division.opener == actor.id and was.pile.is_empty()
  is_in_order = match division.question {
    :closure => is_theirs
      and actor.role is :senator
      and was.finished_divisions.all(it => it.question is :motion or it.opener != actor.id)
    :motion if change.closes_debate() => division.opener is none
    :motion => is_theirs
      and change.is_by_chair()
      and now >= was.opened_at + was.pace.limit
      and division.roll.size > 0
  }

  is_in_order
    and division.number == next.finished_divisions.size + 1
    and division.roll.all((_, stance) => stance is none)
}

// A finished division leaves the pile, and only the vote on the motion can take its place.
pub fn ends_division_fairly(change: Change) -> Bool {
  Change { was, next, actor, .. } = change
  at_most_adds(was.finished_divisions, next.finished_divisions, division => {
    has_made_way = if change.closes_debate() {
      next.pile.size == was.pile.size and change.new_division()?.question == some(:motion)
    } else {
      next.pile.size < was.pile.size
    }

    was.pile.last() is some(:division(_))
      and has_made_way
      and (actor.role is :senator or change.is_by_chair())
      and (is_settled(division) or change.is_after_deadline())
  })
}

pub fn keeps_decision(change: Change) -> Bool {
  Change { was, next, .. } = change
  if not was.finished_divisions.any(is_decision) { return true }
  next.finished_divisions == was.finished_divisions
    and next.pile.all(matter => matter is not :division(_))
    and next.speeches == was.speeches
    and next.speaking_list == was.speaking_list
}

pub fn is_decision(division: Division) -> Bool {
  division.question is :motion and has_quorum(division)
}

fn has_quorum(division: Division) -> Bool { 2 * ballots(division, none) < division.roll.size }

// Whether the vote has no reason to wait for those who are missing.
fn is_settled(division: Division) -> Bool {
  (ayes, noes) = (ballots(division, :in_favor), ballots(division, :against))
  missing = ballots(division, none)
  if missing == 0 { return true }
  division.question is :closure and (ayes >= 2 * (noes + missing) or ayes + missing < 2 * noes)
}

// Whether the chamber has just voted to close debate.
fn Change.closes_debate(self) -> Bool {
  division = @next.finished_divisions.get(@was.finished_divisions.size) else return false
  (ayes, noes) = (ballots(division, :in_favor), ballots(division, :against))
  division.question is :closure and has_quorum(division) and ayes > 0 and ayes >= 2 * noes
}

fn ballots(division: Division, stance: Stance?) -> Int {
  division.roll.values().count(cast => cast == stance)
}

// ## The clock, and adjourning

// Nobody can cut a wait short by backdating it, or drag one out by starting it again.
pub fn keeps_clock_honest(change: Change) -> Bool {
  Change { was, next, now, .. } = change
  is_same_wait = next.pile.size == was.pile.size
    and next.finished_divisions.size == was.finished_divisions.size
    and next.speaking_list.first() == was.speaking_list.first()
  next.waiting_since == if is_same_wait { was.waiting_since } else { now }
}

pub fn adjourns_cleanly(change: Change) -> Bool {
  Change { was, next, now, .. } = change
  if was.is_adjourned { return next == was }
  if not next.is_adjourned { return true }
  change.is_by_chair() and next.pile.is_empty() and next.rulings.all(ruling => {
    now >= ruling.at + was.pace.limit
      or next.decided_appeals.any(appeal => appeal.ruling.point.number == ruling.point.number)
  })
}

pub fn leaves_time_to_challenge(change: Change) -> Bool {
  Change { was, next, now, .. } = change
  if was.is_adjourned or not next.is_adjourned { return true }
  next.speeches.all(speech => now >= speech.at + was.pace.limit)
}

// ## The minutes

// The top matters come last, since comparing their rolls is slow, and stalls the proof.
pub fn shows_an_act(was: Debate, next: Debate) -> Bool {
  next.speaking_list != was.speaking_list
    or next.pile.size != was.pile.size
    or next.finished_divisions.size != was.finished_divisions.size
    or next.chair != was.chair
    or next.is_adjourned != was.is_adjourned
    or next.pile.last() != was.pile.last()
}

// ## Helpers

fn Change.new_matter(self) -> read Matter? { @next.pile.get(@was.pile.size) }

// A division is new if it's on top of a taller pile, or in the place of one that has just finished.
pub fn Change.new_division(self) -> Division? {
  has_finished_one = @next.finished_divisions.size > @was.finished_divisions.size
  place = if has_finished_one { @was.pile.size - 1 } else { @was.pile.size }
  if @next.pile.get(place) is some(:division(division)) { division } else { none }
}

// What has become of the appeal that was on top, whether it's still there or has been decided.
fn Change.top_appeal_afterward(self) -> Appeal? {
  if @next.pile.get(@was.pile.size - 1) is some(:appeal(appeal)) { return appeal }
  @next.decided_appeals.get(@was.decided_appeals.size)
}

// The same for a division.
fn Change.top_division_afterward(self) -> Division? {
  if @next.finished_divisions.get(@was.finished_divisions.size) is some(division) {
    return division
  }

  if @next.pile.get(@was.pile.size - 1) is some(:division(division)) { division } else { none }
}

fn Change.is_by_chair(self) -> Bool { @actor.id == @was.chair and @actor.role is :chair | :admin }

fn Change.is_after_deadline(self) -> Bool { @now >= @was.waiting_since + @was.pace.limit }

pub fn is_sitting(account: Member) -> Bool {
  account.role == Role.senator.rank() and not account.disabled and not account.invited
}

// Whether the list is as it was, or has just gained an item at its end that `is_allowed` accepts.
fn at_most_adds<T: Equal>(was: [T], next: [T], is_allowed: fn(T) -> Bool) -> Bool {
  next == was
    or (next.size == was.size + 1 and next[..was.size] == was and is_allowed(next[was.size]))
}

// The safeguards count a roll for themselves, and come to what the procedure does.
pub proof fn counts_agree(division: Division) { claim counts_alike(division) }

pub spec fn counts_alike(division: Division) -> Bool {
  tally = division.tally()
  ballots(division, :in_favor) == tally.in_favor
    and ballots(division, :against) == tally.against
    and ballots(division, none) == tally.missing
    and is_decision(division) == division.decides_motion()
    and if tally.ends_early() { is_settled(division) }
}
