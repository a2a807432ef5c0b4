// The form with which a chair opens a debate.
import ../../share/terms { Pace }
import ./unsent { keep, kept, KeptField, KeptForm, KeptLongField, Purpose }

pub view OpenDialog(on.close) {
  purpose = Purpose.new_debate

  <KeptForm purpose={purpose} label="New debate" accept="Open the floor" on.close={on.close()}>
    <h2>"New debate"</h2>
    <KeptField
      purpose={purpose}
      label="Motion"
      name="motion"
      placeholder="That the senate…"
      required
      autofocus
    />
    <KeptLongField purpose={purpose} label="Background (optional)" name="background"/>
    <label>
      "Time limit"
      <select
        name="pace"
        value={kept(purpose, "pace") else Pace.evening.name}
        on.change={keep(purpose, "pace", value)}
      >
        for pace in Pace.all {
          <option value={pace.name}>"{pace.label}, for {pace.suits}"</option>
        }
      </select>
      <small>"How long a senator gets to speak, to appeal a ruling or to vote."</small>
    </label>
  </KeptForm>
}
