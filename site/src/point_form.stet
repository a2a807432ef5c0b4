// The form for raising a point of order.
import ../../share/terms { Ground }
import ../../src/record { ShownSpeech }
import ./statements { PublicReasonNote }
import ./unsent { keep, kept, KeptForm, KeptLongField, Purpose }

pub view PointDialog(id: Text, speech: ShownSpeech, on.close) {
  purpose = Purpose.point(id, speech.speaker_id)

  <KeptForm
    purpose={purpose}
    label="Raise a point of order"
    accept="Raise the point"
    on.close={on.close()}
  >
    <hgroup>
      <h2>"Raise a point of order"</h2>
      <p>"This suspends all other business until the chair rules."</p>
    </hgroup>
    <fieldset name="ground">
      <legend>"Which rule did {speech.speaker}'s speech break?"</legend>
      for ground in Ground.all {
        is_closed = speech.rejected_grounds.has(ground)
        <label>
          <input
            type="radio"
            name="ground"
            value={ground.name}
            aria-label={ground.title}
            disabled={is_closed}
            checked={kept(purpose, "ground") == ground.name}
            on.change={keep(purpose, "ground", ground.name)}
            required
          />
          <span class.muted={is_closed}>
            <b>"{ground.title}. "</b>
            if is_closed {
              "The chamber has already decided this ground."
            } else {
              {ground.wording}
            }
          </span>
        </label>
      }
    </fieldset>
    <KeptLongField purpose={purpose} label="How did it break that rule?" name="reason" required/>
    <PublicReasonNote/>
  </KeptForm>
}
