// How a vote's roll has divided, on an appeal or in a division. A roll is each senator's name, with
// their ballot if they've cast one.
import ./ballots { Choice }
import ./name_list { NameList }

pub view OpenRoll<T: Choice + Copy + Owned + Equal>(roll: List<(Text, T?)>) {
  live open = benches(roll, missing: "Yet to vote")

  <Seats benches={@open}/>
  <RollCall benches={@open}/>
}

pub view FinalRoll<T: Choice + Copy + Owned + Equal>(roll: List<(Text, T?)>) {
  <RollCall benches={benches(roll, missing: "Didn't vote")}/>
}

// Those who cast one kind of ballot, or none.
data Bench { key side: Literal, label: Text, names: List<Text> }

fn benches<T: Choice + Copy + Equal>(roll: [(Text, T?)], missing: Str) -> List<Bench> {
  var ballots = T.choices().map(choice => some(choice))
  ballots.push(none)
  ballots.map(ballot => Bench {
    side: ballot?.side() else "missing",
    label: ballot?.caption() else missing,
    names: roll.filter(((_, cast)) => cast == ballot).map(((name, _)) => name),
  })
}

view Seats(benches: List<Bench>) {
  <div class="benches" aria-hidden="true">
    for bench in benches {
      for i, name in bench.names key i { <span class="seat side-{bench.side}" title={name}></span> }
    }
  </div>
}

view RollCall(benches: List<Bench>) {
  <dl class="roll-call">
    for bench in benches {
      if bench.names.is_empty() and (bench.side == "abstain" or bench.side == "missing") {
        continue
      }
      <dt class="side-{bench.side}">"{bench.label} " <b>{bench.names.size}</b></dt>
      <dd><NameList names={bench.names}/></dd>
    }
  </dl>
}
