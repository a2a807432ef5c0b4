// A division, which is a vote on closing debate or on the motion, while it's open and once it has
// finished.
import ../../share/terms { Question, Stance }
import ../../src/floor
import ../../src/pending { Pending }
import ../../src/shown { ShownDivision }
import ./close_vote { CloseVoteButton }
import ./pause { pause_on, PausingButton }
import ./roll_call { Bench, RollCall, Seats }

pub view PendingDivision(id: Text, division: ShownDivision, offers: Pending, pause: pause_on) {
  live open = benches(division, missing: "Yet to vote")
  tally = division.tally

  <p>{opening(division)}</p>
  <Seats benches={@open}/>
  <RollCall benches={@open}/>
  <p class="quorum">
    "{tally.ballots()} of {tally.roll_size()} voted. The quorum is {tally.quorum()}, abstentions included."
  </p>
  <p>{what_it_takes(tally.question)}</p>

  // One vote can follow another at once, so each button says which it's for.
  if offers.may_vote {
    <div class="choices ballots">
      for stance in Stance.all {
        <PausingButton
          pause={pause}
          aria-label="{stance.label} {object(stance, tally.question)}"
          on.press={await Server.floor.vote_in_division(id, division.number, stance)}
        >
          {stance.label}<small>{object(stance, tally.question)}</small>
        </PausingButton>
      }
    </div>
  }
  if offers.may_close {
    <CloseVoteButton
      subject={tally.question.subject}
      missing={tally.missing}
      pause={pause}
      on.confirm={await Server.floor.close_division(id, division.number)}
    />
  }
  <small class="muted">"Votes are public and final."</small>
}

table what_it_takes(question: Question) -> Str {
  :closure => "To carry, it needs at least one For, and at least twice as many For as Against."
  :motion  => "To carry, it needs more For than Against. A tie loses."
}

fn object(stance: Stance, question: Question) -> Text {
  if stance is :abstain { "on {question.subject}" } else { question.subject }
}

pub view FinishedDivisions(divisions: List<ShownDivision>) {
  if not divisions.is_empty() {
    <section class="stack">
      <h2 class="eyebrow">"Finished votes"</h2>
      for division in divisions {
        <article class="card stack division">
          <h3>"Vote on {division.tally.question.subject}"</h3>
          <p>"{opening(division)} " <b>{division.tally.announcement()}</b></p>
          <RollCall benches={benches(division, missing: "Didn't vote")}/>
        </article>
      }
    </section>
  }
}

fn opening(division: ShownDivision) -> Text {
  opener = division.opener else return "The chamber closed debate."
  match division.tally.question {
    :closure => "{opener} moved to close debate."
    :motion => "{opener} put the question."
  }
}

const sides: List<(Literal, Stance?)> = [
  ("for", some(:in_favor)), ("against", some(:against)), ("abstain", some(:abstain)),
  ("missing", none),
]

fn benches(division: ShownDivision, missing: Str) -> List<Bench> {
  sides.map(((side, stance)) => Bench {
    side,
    label: stance?.label else missing,
    names: division.roll.filter(voter => voter.stance == stance).map(voter => voter.name),
  })
}
