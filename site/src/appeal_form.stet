// The rulings that are open to appeal, and the form for appealing one. appeal_vote.stet has the
// vote that follows.
import icons { Icon }
import widgets/dialog { Dialog }
import ../../src/floor
import ../../src/overview { Overview }
import ../../src/shown { ShownRuling }
import ./layout { Deadline, LongField }
import ./statements { PointText, PublicReasonNote, RulingText }

pub view OpenToAppeal(debate: Overview) {
  // The dialog outlasts its row, so that someone who is too late is told why.
  var chosen: ShownRuling? = none

  if not debate.open_to_appeal.is_empty() {
    <section class="stack">
      <h2 class="eyebrow">"Open to appeal"</h2>
      <ul class="list appealable">
        for entry in debate.open_to_appeal key entry.ruling.point.number {
          point = entry.ruling.point
          <li>
            <div>
              <p>
                "Point {point.number}, on {point.speaker}'s speech, was {entry.ruling.verdict.name}"
              </p>
              <small>"Final " <Deadline at={entry.deadline}/></small>
            </div>
            if entry.may_appeal {
              <button
                aria-label="Appeal the ruling on point {point.number}"
                on.click={@chosen = entry.ruling}
              >
                <Icon name={icons.scale}/>"Appeal"
              </button>
            }
          </li>
        }
      </ul>
    </section>
  }
  if @chosen is some(ruling) {
    // While the row is there, it has any name that has been corrected since.
    row = debate.open_to_appeal.first_where(it => it.ruling.point.number == ruling.point.number)
    <AppealDialog id={debate.id} ruling={row?.ruling else ruling} on.close={@chosen = none}/>
  }
}

// Reasons by debate and point, kept as a point's are in point_form.stet.
var unsent = Map<(Text, Int), Text>()

view AppealDialog(id: Text, ruling: ShownRuling, on.close) {
  live key = (id, ruling.point.number)

  fn finish() {
    _ = @unsent.swap_remove(@key)
    on.close()
  }

  <Dialog aria-label="Appeal the ruling" on.close={on.close()}>
    <form
      on.submit={
        // allow(unchecked-edit): the field has only their own unsent words.
        await Server.floor.appeal(id, ruling.point.number, form)
        finish()
      }
    >
      <hgroup>
        <h2>"Appeal the ruling"</h2>
        <p>"This suspends all other business until the chamber has voted."</p>
      </hgroup>
      <PointText point={ruling.point}/>
      <RulingText ruling={ruling}/>
      <LongField
        label="Why is the ruling wrong?"
        name="reason"
        value={@unsent.get(@key) else ""}
        on.input={@unsent[@key] = value}
        required
        autofocus
      />
      <PublicReasonNote/>
      <footer>
        <button type="button" on.click={finish()}>"Cancel"</button>
        <button class="primary">"Put it to a vote"</button>
      </footer>
    </form>
  </Dialog>
}
