// How a vote's roll has divided, on an appeal or on a question.
import ./name_list { NameList }

// Those who cast one kind of ballot, or none. `side` names their color in roll_call.css.
pub data Bench { key side: Literal, label: Text, names: List<Text> }

pub view Seats(benches: List<Bench>) {
  <div class="benches" aria-hidden="true">
    for bench in benches {
      for i, name in bench.names key i { <span class="seat side-{bench.side}" title={name}></span> }
    }
  </div>
}

pub view RollCall(benches: List<Bench>) {
  <dl class="roll-call">
    for bench in benches {
      if bench.names.is_empty() and (bench.side == "abstain" or bench.side == "missing") {
        continue
      }
      <dt class="side-{bench.side}">"{bench.label} " <b>{bench.names.size}</b></dt>
      <dd><NameList names={bench.names}/></dd>
    }
  </dl>
}
