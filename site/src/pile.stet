// The pile of pending business. The debate is at the bottom until its motion is decided, and each
// interruption lies on what it suspended.
import ../../src/overview { Overview }
import ../../src/pending { Pending }
import ./appeal_vote { PendingAppeal }
import ./division_vote { PendingDivision }
import ./pause { pause_on }
import ./ruling_form { PendingPoint }
import ./statements { PointText, RulingText }

pub view Pile(debate: Overview) {
  live pause = pause_on(top_business(debate.pile))

  <section id="pending" class="stack" on.pointerdown={@pause.begin_press()}>
    <h2 class="eyebrow">"Pending business"</h2>
    <ol class="pile">
      for position, entry in debate.pile key (entry.matter is :division(_), entry.number) {
        <MatterSheets debate={debate} entry={entry} is_top={position == 0} pause={@pause}/>
      }
      if debate.decision is none { <DebateSheet debate={debate}/> }
    </ol>
  </section>
}

// This changes when another matter reaches the top, or the reader's own ballot shows as cast.
// Other people's ballots make no difference to it.
fn top_business(pile: [Pending]) -> Text {
  top = pile.first() else return "the debate"
  kind: Str = match top.matter {
    :point(_) => "point"
    :appeal(_) => "appeal"
    :division(_) => "division"
  }

  "{kind} {top.number}{if top.may_vote { ", to vote on" } else { "" }}"
}

// An appeal brings its point back into the pile, and lies on top of it.
view MatterSheets(debate: Overview, entry: Pending, is_top: Bool, pause: pause_on) {
  match entry.matter {
    :point(point) => {
      <Sheet class="awaiting-ruling" heading="Point of order {entry.number}" is_top={is_top}>
        <PendingPoint debate={debate} point={point} may_rule={entry.may_rule} pause={pause}/>
      </Sheet>
    }
    :appeal(appeal) => {
      <Sheet class="awaiting-votes" heading="Appeal on point {entry.number}" is_top={is_top}>
        <PendingAppeal id={debate.id} appeal={appeal} offers={entry} pause={pause}/>
      </Sheet>
      <Sheet class="awaiting-ruling" heading="Point of order {entry.number}" is_top={false}>
        <PointText point={appeal.ruling.point}/>
        <RulingText ruling={appeal.ruling}/>
      </Sheet>
    }
    :division(division) => {
      <Sheet
        class="awaiting-{division.tally.question.name}_votes"
        heading="Vote on {division.tally.question.subject}"
        is_top={is_top}
      >
        <PendingDivision id={debate.id} division={division} offers={entry} pause={pause}/>
      </Sheet>
    }
  }
}

view DebateSheet(debate: Overview) {
  live is_top = debate.pile.is_empty()

  <Sheet class="awaiting-speech" heading="Debate on the motion" is_top={@is_top}>
    <p>
      if @is_top {
        "Nothing is interrupting it."
      } else if is_voting(debate) {
        "It will resume unless the motion is decided."
      } else if debate.speaking_list.first() is some(speaker) {
        "The floor will return to {speaker.name}."
      } else {
        "The floor will be open again."
      }
    </p>
  </Sheet>
}

// Whether a vote on closing debate or on the motion is pending, so that the floor may not return.
pub fn is_voting(debate: Overview) -> Bool {
  debate.pile.any(entry => entry.matter is :division(_))
}

view Sheet(heading: Str, is_top: Bool, children: view(), ...li) {
  <li aria-current={if is_top { "step" }} ...>
    <header>
      <h3>{heading}</h3>
      <span class="sheet-status">
        if is_top { "Now" } else { "Suspended" }
      </span>
    </header>
    <div class="stack">children()</div>
  </li>
}
