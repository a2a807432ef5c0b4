// The form for raising a point of order.
import widgets/dialog { Dialog }
import ../../share/terms { Ground }
import ../../src/floor
import ../../src/record { ShownSpeech }
import ./layout { LongField }
import ./statements { PublicReasonNote }

data UnsentPoint { ground: Ground? = none, reason: Text = "" }

// By debate and speaker, so that closing the form by accident loses nothing. The page is loaded
// afresh for another account.
var unsent = Map<(Text, Text), UnsentPoint>()

pub view PointDialog(id: Text, speech: ShownSpeech, on.close) {
  live key = (id, speech.speaker_id)
  live kept = @unsent.get(@key) else UnsentPoint {}

  fn finish() {
    _ = @unsent.swap_remove(@key)
    on.close()
  }

  <Dialog aria-label="Raise a point of order" on.close={on.close()}>
    <form
      on.submit={
        // allow(unchecked-edit): the fields have only their own unsent words.
        await Server.floor.raise_point(id, speech.speaker_id, form)
        finish()
      }
    >
      <hgroup>
        <h2>"Raise a point of order"</h2>
        <p>"This suspends all other business until the chair rules."</p>
      </hgroup>
      <fieldset name="ground">
        <legend>"Which rule did {speech.speaker}'s speech break?"</legend>
        for ground in Ground.all {
          is_closed = speech.rejected_grounds.has(ground)
          <label>
            <input
              type="radio"
              name="ground"
              value={ground.name}
              aria-label={ground.title}
              disabled={is_closed}
              checked={@kept.ground == ground}
              on.change={@unsent[@key] = UnsentPoint { ..@kept, ground }}
              required
            />
            <span class.muted={is_closed}>
              <b>"{ground.title}. "</b>
              if is_closed {
                "The chamber has already decided this ground."
              } else {
                {ground.wording}
              }
            </span>
          </label>
        }
      </fieldset>
      <LongField
        label="How did it break that rule?"
        name="reason"
        value={@kept.reason}
        on.input={@unsent[@key] = UnsentPoint { ..@kept, reason: value }}
        required
      />
      <PublicReasonNote/>
      <footer>
        <button type="button" on.click={finish()}>"Cancel"</button>
        <button class="primary">"Raise the point"</button>
      </footer>
    </form>
  </Dialog>
}
