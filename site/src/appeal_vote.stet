// The vote on an appeal, while it's open and once it has been decided.
import ../../share/terms { Ballot, Verdict }
import ../../src/floor
import ../../src/pending { Pending }
import ../../src/shown { ShownAppeal }
import ./ballots { BallotButtons }
import ./close_vote { CloseVoteButton }
import ./pause { pause_on }
import ./roll_call { FinalRoll, OpenRoll }
import ./statements { AppealText }

pub view PendingAppeal(id: Text, appeal: ShownAppeal, offers: Pending, pause: pause_on) {
  <AppealText appeal={appeal}/>
  <OpenRoll roll={roll(appeal)}/>
  if offers.may_vote {
    <BallotButtons
      pause={pause}
      spoken={(ballot: Ballot) => "Vote to {ballot.name}"}
      hint={ballot => consequence(appeal.ruling.verdict, ballot)}
      on.cast={await Server.floor.vote(id, offers.number, value)}
    />
  }
  if offers.may_close {
    <CloseVoteButton
      subject="the appeal on point {offers.number}"
      missing={appeal.roll.count(voter => voter.ballot is none)}
      pause={pause}
      on.confirm={await Server.floor.close_vote(id, offers.number)}
    />
  }
  <small class="muted">"Votes are public and final. A tie upholds the ruling."</small>
}

table consequence(verdict: Verdict, ballot: Ballot) -> Str {
  _          | :abstain  => "Take no side"
  :sustained | :uphold   => "Strike speech"
  :overruled | :overturn => "Strike speech"
  _          | _         => "Dismiss point"
}

pub view DecidedAppeal(appeal: ShownAppeal) {
  <AppealText appeal={appeal}/>
  <p>
    "The chamber "
    <b>
      if appeal.overturns { "overturned" } else { "upheld" }
    </b>
    " the ruling"
  </p>
  <FinalRoll roll={roll(appeal)}/>
}

fn roll(appeal: ShownAppeal) -> List<(Text, Ballot?)> {
  appeal.roll.map(voter => (voter.name, voter.ballot))
}
