// What the forms for a point, an appeal and a new debate share. Closing one by accident loses
// nothing, since what's been entered is kept here until it's accepted or canceled.
import router
import widgets/dialog { Dialog }
import ../../src/agenda
import ../../src/floor
import ./layout { Field, LongField }

// What a form is for. Each purpose has entries of its own.
pub type Purpose =
  | point(debate: Text, speaker: Text)
  | appeal(debate: Text, point: Int)
  | new_debate

// By purpose, and then by the field's name. They're only in memory, since a reason shouldn't stay
// on the device after a sign-out, and the page is loaded afresh for another account.
var unsent = Map<Purpose, Map<Text, Text>>()

pub fn kept(purpose: Purpose, field: Str) -> Text? { (try @unsent.get(purpose)).get(field) }

pub fn keep(purpose: Purpose, field: Str, entry: Str) {
  @unsent.get_or_insert(purpose, Map())[field] = entry
}

fn forget(purpose: Purpose) { _ = @unsent.swap_remove(purpose) }

// `children` has the fields, which are named for the parameters of the purpose's mutation.
pub view KeptForm(purpose: Purpose, label: Str, accept: Str, on.close, children: view()) {
  fn finish() {
    forget(purpose)
    on.close()
  }

  <Dialog aria-label={label} on.close={on.close()}>
    <form
      on.submit={
        // allow(unchecked-edit): the fields start from the writer's unsent words, and nothing saved.
        match purpose {
          :point(id, speaker) => {
            await Server.floor.raise_point(id, speaker, form)
            finish()
          }
          :appeal(id, point) => {
            await Server.floor.appeal(id, point, form)
            finish()
          }
          :new_debate => {
            id = await Server.agenda.open(form)
            forget(purpose)
            router.push("/debates/{id}")
          }
        }
      }
    >
      children()
      <footer>
        <button type="button" on.click={finish()}>"Cancel"</button>
        <button class="primary">{accept}</button>
      </footer>
    </form>
  </Dialog>
}

pub view KeptField(purpose: Purpose, label: Str, name: Literal, ...input) {
  <Field
    label={label}
    name={name}
    value={kept(purpose, name) else ""}
    on.input={keep(purpose, name, value)}
    ...
  />
}

pub view KeptLongField(purpose: Purpose, label: Str, name: Literal, ...textarea) {
  <LongField
    label={label}
    name={name}
    value={kept(purpose, name) else ""}
    on.input={keep(purpose, name, value)}
    ...
  />
}
