// The ballots that a senator chooses among, in either kind of vote.
import ../../share/terms { Ballot, Stance }
import ./pause { pause_on, PausingButton }

// A ballot on an appeal or in a division. `side` names its color in roll_call.css.
pub trait Choice {
  choices() -> List<Self> uses nothing
  caption(self) -> Str uses nothing
  side(self) -> Literal uses nothing
}

pub Ballot is Choice {
  fn choices() -> List<Ballot> { Ballot.all }
  fn caption(self) -> Str { @label }
  fn side(self) -> Literal {
    match self {
      :uphold => "uphold"
      :overturn => "overturn"
      :abstain => "abstain"
    }
  }
}

pub Stance is Choice {
  fn choices() -> List<Stance> { Stance.all }
  fn caption(self) -> Str { @label }
  fn side(self) -> Literal {
    match self {
      :in_favor => "for"
      :against => "against"
      :abstain => "abstain"
    }
  }
}

// `spoken` is what a screen reader calls a button, and `hint` is its small print.
pub view BallotButtons<T: Choice + Copy + Owned + Key>(
  pause: pause_on,
  spoken: fn(T) -> Text,
  hint: fn(T) -> Text,
  on.cast: T,
) {
  <div class="choices ballots">
    for choice in T.choices() key choice {
      <PausingButton pause={pause} aria-label={spoken(choice)} on.press={await on.cast(choice)}>
        {choice.caption()}<small>{hint(choice)}</small>
      </PausingButton>
    }
  </div>
}
