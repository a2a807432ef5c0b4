// The form with which a chair opens a debate.
import router
import widgets/dialog { Dialog }
import ../../share/terms { Pace }
import ../../src/agenda
import ./layout { Field, LongField }

data UnsentDebate { motion: Text = "", background: Text = "", pace: Pace = :evening }

// This outlasts the form, so that closing it by accident loses nothing.
var unsent = UnsentDebate {}

pub view OpenDialog(on.close) {
  <Dialog aria-label="New debate" on.close={on.close()}>
    <form
      on.submit={
        // allow(unchecked-edit): the fields have only their own unsent words.
        id = await Server.agenda.open(form)
        @unsent = UnsentDebate {}
        router.push("/debates/{id}")
      }
    >
      <h2>"New debate"</h2>
      <Field
        label="Motion"
        name="motion"
        value={@unsent.motion}
        on.input={@unsent.motion = value}
        placeholder="That the senate…"
        required
        autofocus
      />
      <LongField
        label="Background (optional)"
        name="background"
        value={@unsent.background}
        on.input={@unsent.background = value}
      />
      <label>
        "Time limit"
        <select name="pace" value={@unsent.pace} on.change={@unsent.pace = value}>
          for pace in Pace.all {
            <option value={pace.name}>"{pace.label}, for {pace.suits}"</option>
          }
        </select>
        <small>"How long a senator gets to speak, to appeal a ruling or to vote."</small>
      </label>
      <footer>
        <button
          type="button"
          on.click={
            @unsent = UnsentDebate {}
            on.close()
          }
        >
          "Cancel"
        </button>
        <button class="primary">"Open the floor"</button>
      </footer>
    </form>
  </Dialog>
}
