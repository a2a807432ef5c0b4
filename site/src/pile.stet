// The pile of pending business. The debate is at the bottom, and each interruption lies on what it
// suspended.
import ../../src/overview { Overview }
import ./points { PendingPoint }

pub view Pile(debate: Overview) {
  <section id="pending" class="stack">
    <h2 class="eyebrow">"Pending business"</h2>
    <ol class="pile">
      for position, pending in debate.pile {
        status = if position == 0 { "Now" } else { "Suspended" }
        match pending.matter {
          :point(point) => {
            <Sheet
              class="awaiting-ruling"
              heading="Point of order {point.number}"
              status={status}
              is_top={position == 0}
            >
              <PendingPoint debate={debate} point={point} may_rule={pending.may_rule}/>
            </Sheet>
          }
        }
      }
      <DebateSheet debate={debate}/>
    </ol>
  </section>
}

view DebateSheet(debate: Overview) {
  live is_top = debate.pile.is_empty()

  <Sheet
    class="awaiting-speech"
    heading="Debate on the motion"
    status={if @is_top { "Now" } else { "Suspended" }}
    is_top={@is_top}
  >
    <p>
      if @is_top {
        "Nothing is interrupting it."
      } else if debate.speaking_list.first() is some(speaker) {
        "The floor will return to {speaker.name}."
      } else {
        "The floor will be open again."
      }
    </p>
  </Sheet>
}

view Sheet(heading: Str, status: Str, is_top: Bool, children: view(), ...li) {
  <li aria-current={if is_top { "step" }} ...>
    <header><h3>{heading}</h3><span class="sheet-status">{status}</span></header>
    <div class="stack">children()</div>
  </li>
}
