// A point of order that's waiting in the pile, with the form on which the chair rules.
import ../../src/floor
import ../../src/overview { Overview }
import ../../src/shown { ShownPoint }
import ./layout { LongField }
import ./pause { pause_on, PausingButton }
import ./statements { PointText, PublicReasonNote }

pub view PendingPoint(debate: Overview, point: ShownPoint, may_rule: Bool, pause: pause_on) {
  <PointText point={point}/>

  if debate.is_presiding and debate.pile.first()?.number == point.number and not may_rule {
    <p class="alert warning">
      "This is your own speech or point, so another chair has to take over."
    </p>
  }

  // The form is only hidden while the point is interrupted, so that it keeps what was typed.
  if debate.is_presiding {
    <form hidden={not may_rule} on.submit={await Server.floor.rule(debate.id, point.number, form)}>
      <LongField label="Reason for your ruling" name="reason" required/>
      <PublicReasonNote/>
      <div class="choices">
        <PausingButton pause={pause} class="danger" name="verdict" value="sustained">
          "Sustain and strike"
        </PausingButton>
        <PausingButton pause={pause} name="verdict" value="overruled">"Overrule"</PausingButton>
      </div>
    </form>
  }
}
