// The vote on an appeal, while it's open and once it has been decided.
import ../../share/terms { Ballot, Verdict }
import ../../src/floor
import ../../src/pending { Pending }
import ../../src/shown { ShownAppeal }
import ./points { ReasonText }

pub view PendingAppeal(id: Text, appeal: ShownAppeal, offers: Pending) {
  <AppealText appeal={appeal}/>
  <div class="benches" aria-hidden="true">
    for side, ballot in sides key side {
      for i, name in voters(appeal, ballot) key i {
        <span class="seat side-{ballot?.name else "missing"}" title={name}></span>
      }
    }
  </div>
  <RollCall appeal={appeal} missing="Yet to vote"/>
  if offers.may_vote {
    <div class="choices">
      for ballot in Ballot.all {
        <button
          aria-label="Vote to {ballot.name}"
          on.click={await Server.floor.vote(id, offers.number, ballot)}
        >
          {ballot.label}<small>{consequence(appeal.ruling.verdict, ballot)}</small>
        </button>
      }
    </div>
  }
  if offers.may_close {
    <button class="primary" on.click={await Server.floor.close_vote(id, offers.number)}>
      "Close the vote"
    </button>
  }
  <small class="muted">"Votes are public and final. A tie upholds the ruling."</small>
}

table consequence(verdict: Verdict, ballot: Ballot) -> Str {
  _          | :abstain  => "Take no side"
  :sustained | :uphold   => "Strike speech"
  :overruled | :overturn => "Strike speech"
  _          | _         => "Dismiss point"
}

pub view DecidedAppeal(appeal: ShownAppeal) {
  <AppealText appeal={appeal}/>
  <p>
    "The chamber "
    <b>
      if appeal.overturns { "overturned" } else { "upheld" }
    </b>
    " the ruling"
  </p>
  <RollCall appeal={appeal} missing="Didn't vote"/>
}

view AppealText(appeal: ShownAppeal) {
  <div class="statement">
    <p>"{appeal.appellant} appealed"</p><ReasonText reason={appeal.reason}/>
  </div>
}

view RollCall(appeal: ShownAppeal, missing: Str) {
  <dl class="roll-call">
    for side, ballot in sides key side {
      names = voters(appeal, ballot)
      if names.is_empty() and ballot is none | some(:abstain) { continue }
      <dt class="side-{ballot?.name else "missing"}">
        "{ballot?.label else missing} " <b>{names.size}</b>
      </dt>
      <dd>{names.join(", ")}</dd>
    }
  </dl>
}

const sides: List<Ballot?> = [some(:uphold), some(:overturn), some(:abstain), none]

fn voters(appeal: ShownAppeal, ballot: Ballot?) -> List<Text> {
  appeal.roll.filter(voter => voter.ballot == ballot).map(voter => voter.name)
}
