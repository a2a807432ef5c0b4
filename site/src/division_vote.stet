// A division, which is a vote on closing debate or on the motion, while it's open and once it has
// finished.
import ../../share/terms { Question, Stance }
import ../../src/floor
import ../../src/pending { Pending }
import ../../src/shown { ShownDivision }
import ./ballots { BallotButtons }
import ./close_vote { CloseVoteButton }
import ./pause { pause_on }
import ./roll_call { FinalRoll, OpenRoll }

pub view PendingDivision(id: Text, division: ShownDivision, offers: Pending, pause: pause_on) {
  tally = division.tally

  <p>{opening(division)}</p>
  <OpenRoll roll={roll(division)}/>
  <p class="quorum">
    "{tally.ballots()} of {tally.roll_size()} voted. The quorum is {tally.quorum()}, abstentions included."
  </p>
  <p>{what_it_takes(tally.question)}</p>

  // One vote can follow another at once, so each button says which it's for.
  if offers.may_vote {
    <BallotButtons
      pause={pause}
      spoken={(stance: Stance) => "{stance.label} {object(stance, tally.question)}"}
      hint={stance => object(stance, tally.question)}
      on.cast={await Server.floor.vote_in_division(id, division.number, value)}
    />
  }
  if offers.may_close {
    <CloseVoteButton
      subject={tally.question.subject}
      missing={tally.missing}
      pause={pause}
      on.confirm={await Server.floor.close_division(id, division.number)}
    />
  }
  <small class="muted">"Votes are public and final."</small>
}

table what_it_takes(question: Question) -> Str {
  :closure => "To carry, it needs at least one For, and at least twice as many For as Against."
  :motion  => "To carry, it needs more For than Against. A tie loses."
}

fn object(stance: Stance, question: Question) -> Text {
  if stance is :abstain { "on {question.subject}" } else { question.subject }
}

pub view FinishedDivisions(divisions: List<ShownDivision>) {
  if not divisions.is_empty() {
    <section class="stack">
      <h2 class="eyebrow">"Finished votes"</h2>
      for division in divisions {
        <article class="card stack division">
          <h3>"Vote on {division.tally.question.subject}"</h3>
          <p>"{opening(division)} " <b>{division.tally.announcement()}</b></p>
          <FinalRoll roll={roll(division)}/>
        </article>
      }
    </section>
  }
}

fn opening(division: ShownDivision) -> Text {
  opener = division.opener else return "The chamber closed debate."
  match division.tally.question {
    :closure => "{opener} moved to close debate."
    :motion => "{opener} put the question."
  }
}

fn roll(division: ShownDivision) -> List<(Text, Stance?)> {
  division.roll.map(voter => (voter.name, voter.stance))
}
