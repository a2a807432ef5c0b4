// Raising a point of order, and ruling on one.
import widgets/dialog { Dialog }
import ../../share/terms { Ground }
import ../../src/floor
import ../../src/overview { Overview }
import ../../src/record { ShownSpeech }
import ../../src/shown { ShownPoint, ShownRuling }
import ./layout { LongField }
import ./pause { pause_on, PausingButton }

data UnsentPoint { ground: Ground? = none, reason: Text = "" }

// By debate and speaker, so that closing the form by accident loses nothing. The page is loaded
// afresh for another account.
var unsent = Map<(Text, Text), UnsentPoint>()

pub view PointDialog(id: Text, speech: ShownSpeech, on.close) {
  live key = (id, speech.speaker_id)
  live kept = @unsent.get(@key) else UnsentPoint {}

  fn finish() {
    _ = @unsent.swap_remove(@key)
    on.close()
  }

  <Dialog aria-label="Raise a point of order" on.close={on.close()}>
    <form
      on.submit={
        // allow(unchecked-edit): the fields have only their own unsent words.
        await Server.floor.raise_point(id, speech.speaker_id, form)
        finish()
      }
    >
      <hgroup>
        <h2>"Raise a point of order"</h2>
        <p>"This suspends all other business until the chair rules."</p>
      </hgroup>
      <fieldset name="ground">
        <legend>"Which rule did {speech.speaker}'s speech break?"</legend>
        for ground in Ground.all {
          is_closed = speech.rejected_grounds.has(ground)
          <label>
            <input
              type="radio"
              name="ground"
              value={ground.name}
              aria-label={ground.title}
              disabled={is_closed}
              checked={@kept.ground == ground}
              on.change={@unsent[@key] = UnsentPoint { ..@kept, ground }}
              required
            />
            <span class.muted={is_closed}>
              <b>"{ground.title}. "</b>
              if is_closed {
                "The chamber has already decided this ground."
              } else {
                {ground.wording}
              }
            </span>
          </label>
        }
      </fieldset>
      <LongField
        label="How did it break that rule?"
        name="reason"
        value={@kept.reason}
        on.input={@unsent[@key] = UnsentPoint { ..@kept, reason: value }}
        required
      />
      <PublicReasonNote/>
      <footer>
        <button type="button" on.click={finish()}>"Cancel"</button>
        <button class="primary">"Raise the point"</button>
      </footer>
    </form>
  </Dialog>
}

pub view PendingPoint(debate: Overview, point: ShownPoint, may_rule: Bool, pause: pause_on) {
  <PointText point={point}/>

  if debate.is_presiding and debate.pile.first()?.number == point.number and not may_rule {
    <p class="alert warning">
      "This is your own speech or point, so another chair has to take over."
    </p>
  }

  // The form is only hidden while the point is interrupted, so that it keeps what was typed.
  if debate.is_presiding {
    <form hidden={not may_rule} on.submit={await Server.floor.rule(debate.id, point.number, form)}>
      <LongField label="Reason for your ruling" name="reason" required/>
      <PublicReasonNote/>
      <div class="choices">
        <PausingButton pause={pause} class="danger" name="verdict" value="sustained">
          "Sustain and strike"
        </PausingButton>
        <PausingButton pause={pause} name="verdict" value="overruled">"Overrule"</PausingButton>
      </div>
    </form>
  }
}

// A point is public while it waits for a ruling, and stays so if the speech stands.
pub view PublicReasonNote() {
  <small class="muted">"Observers can read this, except while the speech is struck."</small>
}

pub view PointText(point: ShownPoint) {
  <div class="statement">
    <p>
      "{point.raiser} says that "
      <a href="#speech-{point.speaker_id}">"{point.speaker}'s speech"</a>
      " broke a rule: " <b title={point.ground.wording}>{point.ground.title}</b>
    </p>
    <ReasonText reason={point.reason}/>
  </div>
}

pub view RulingText(ruling: ShownRuling) {
  <div class="statement">
    <p>"{ruling.chair} " <b>{ruling.verdict.name}</b> " the point"</p>
    <ReasonText reason={ruling.reason}/>
  </div>
}

pub view ReasonText(reason: Text?) {
  match reason {
    some(text) => <q>{text}</q>
    none => <p class="muted">"The reason is withheld while the speech is struck."</p>
  }
}
