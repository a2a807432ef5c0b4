// The form with which a chair opens a debate.
import router
import widgets/dialog { Dialog }
import ../../share/terms { Pace }
import ../../src/agenda
import ./layout { Field, LongField }

pub view OpenDialog(on.close) {
  <Dialog aria-label="New debate" on.close={on.close()}>
    <form
      on.submit={
        id = await Server.agenda.open(form)
        router.push("/debates/{id}")
      }
    >
      <h2>"New debate"</h2>
      <Field label="Motion" name="motion" placeholder="That the senate…" required autofocus/>
      <LongField label="Background (optional)" name="background"/>
      <label>
        "Time limit"
        <select name="pace" value="evening">
          for pace in Pace.all {
            <option value={pace.name}>"{pace.label}, for {pace.suits}"</option>
          }
        </select>
        <small>"How long a senator gets to speak, to appeal a ruling or to vote."</small>
      </label>
      <footer>
        <button type="button" on.click={on.close()}>"Cancel"</button>
        <button class="primary">"Open the floor"</button>
      </footer>
    </form>
  </Dialog>
}
