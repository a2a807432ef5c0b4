// The rulings that are open to appeal, and the form for appealing one. appeal_vote.stet has the
// vote that follows.
import icons { Icon }
import ../../src/overview { Overview }
import ../../src/shown { ShownRuling }
import ./layout { Deadline }
import ./statements { PointText, PublicReasonNote, RulingText }
import ./unsent { KeptForm, KeptLongField, Purpose }

pub view OpenToAppeal(debate: Overview) {
  // The dialog outlasts its row, so that someone who is too late is told why.
  var chosen: ShownRuling? = none

  if not debate.open_to_appeal.is_empty() {
    <section class="stack">
      <h2 class="eyebrow">"Open to appeal"</h2>
      <ul class="list appealable">
        for entry in debate.open_to_appeal key entry.ruling.point.number {
          point = entry.ruling.point
          <li>
            <div>
              <p>
                "Point {point.number}, on {point.speaker}'s speech, was {entry.ruling.verdict.name}"
              </p>
              <small>"Final " <Deadline at={entry.deadline}/></small>
            </div>
            if entry.may_appeal {
              <button
                aria-label="Appeal the ruling on point {point.number}"
                on.click={@chosen = entry.ruling}
              >
                <Icon name={icons.scale}/>"Appeal"
              </button>
            }
          </li>
        }
      </ul>
    </section>
  }
  if @chosen is some(ruling) {
    // While the row is there, it has any name that has been corrected since.
    row = debate.open_to_appeal.first_where(it => it.ruling.point.number == ruling.point.number)
    <AppealDialog id={debate.id} ruling={row?.ruling else ruling} on.close={@chosen = none}/>
  }
}

view AppealDialog(id: Text, ruling: ShownRuling, on.close) {
  purpose = Purpose.appeal(id, ruling.point.number)

  <KeptForm
    purpose={purpose}
    label="Appeal the ruling"
    accept="Put it to a vote"
    on.close={on.close()}
  >
    <hgroup>
      <h2>"Appeal the ruling"</h2>
      <p>"This suspends all other business until the chamber has voted."</p>
    </hgroup>
    <PointText point={ruling.point}/>
    <RulingText ruling={ruling}/>
    <KeptLongField
      purpose={purpose}
      label="Why is the ruling wrong?"
      name="reason"
      required
      autofocus
    />
    <PublicReasonNote/>
  </KeptForm>
}
