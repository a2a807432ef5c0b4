// The vote on an appeal, while it's open and once it has been decided.
import ../../share/terms { Ballot, Verdict }
import ../../src/floor
import ../../src/pending { Pending }
import ../../src/shown { ShownAppeal }
import ./close_vote { CloseVoteButton }
import ./pause { pause_on, PausingButton }
import ./points { ReasonText }
import ./roll_call { Bench, RollCall, Seats }

pub view PendingAppeal(id: Text, appeal: ShownAppeal, offers: Pending, pause: pause_on) {
  live open = benches(appeal, missing: "Yet to vote")

  <AppealText appeal={appeal}/>
  <Seats benches={@open}/>
  <RollCall benches={@open}/>
  if offers.may_vote {
    <div class="choices ballots">
      for ballot in Ballot.all {
        <PausingButton
          pause={pause}
          aria-label="Vote to {ballot.name}"
          on.press={await Server.floor.vote(id, offers.number, ballot)}
        >
          {ballot.label}<small>{consequence(appeal.ruling.verdict, ballot)}</small>
        </PausingButton>
      }
    </div>
  }
  if offers.may_close {
    <CloseVoteButton
      subject="the appeal on point {offers.number}"
      missing={appeal.roll.count(voter => voter.ballot is none)}
      pause={pause}
      on.confirm={await Server.floor.close_vote(id, offers.number)}
    />
  }
  <small class="muted">"Votes are public and final. A tie upholds the ruling."</small>
}

table consequence(verdict: Verdict, ballot: Ballot) -> Str {
  _          | :abstain  => "Take no side"
  :sustained | :uphold   => "Strike speech"
  :overruled | :overturn => "Strike speech"
  _          | _         => "Dismiss point"
}

pub view DecidedAppeal(appeal: ShownAppeal) {
  <AppealText appeal={appeal}/>
  <p>
    "The chamber "
    <b>
      if appeal.overturns { "overturned" } else { "upheld" }
    </b>
    " the ruling"
  </p>
  <RollCall benches={benches(appeal, missing: "Didn't vote")}/>
}

view AppealText(appeal: ShownAppeal) {
  <div class="statement">
    <p>"{appeal.appellant} appealed"</p><ReasonText reason={appeal.reason}/>
  </div>
}

const sides: List<(Literal, Ballot?)> = [
  ("uphold", some(:uphold)), ("overturn", some(:overturn)), ("abstain", some(:abstain)),
  ("missing", none),
]

fn benches(appeal: ShownAppeal, missing: Str) -> List<Bench> {
  sides.map(((side, ballot)) => Bench {
    side,
    label: ballot?.label else missing,
    names: appeal.roll.filter(voter => voter.ballot == ballot).map(voter => voter.name),
  })
}
