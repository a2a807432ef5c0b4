// What a chair can do to a debate as a whole.
import icons { Icon }
import locale
import widgets/dialog
import ../../src/floor
import ../../src/overview { Overview }

pub view ChairButtons(debate: Overview) {
  fn take_chair() {
    detail = "You'll preside in place of {debate.chair}."
    if await dialog.confirm("Take the chair?", detail: detail, accept: "Take it") {
      await Server.floor.take_chair(debate.id)
    }
  }

  fn adjourn() {
    unheard = debate.speaking_list.map(senator => senator.id)
    if await dialog.confirm(
      "Adjourn this debate?",
      detail: warning(unheard.size, is_decided: debate.decision is not none),
      accept: "End the debate",
      is_destructive: true,
    ) {
      await Server.floor.adjourn(debate.id, unheard)
    }
  }

  if debate.may_take_chair {
    <button on.click={await take_chair()}><Icon name={icons.armchair}/>"Take the chair"</button>
  }
  if debate.is_presiding {
    <button disabled={not debate.may_adjourn} on.click={await adjourn()}>
      <Icon name={icons.gavel}/>"Adjourn"
    </button>
    if not debate.pile.is_empty() or not debate.open_to_appeal.is_empty() {
      <small class="muted wait">"You can adjourn once nothing is pending or open to appeal."</small>
    } else if debate.speech_wait_end is some(end) {
      <small class="muted wait">
        "You can't adjourn until {locale.date_time(end, :medium, :medium)}, one time limit after the latest speech."
      </small>
    }
  }
}

fn warning(unheard: Int, is_decided: Bool) -> Text {
  lead: Str = if is_decided { "" } else { "The motion hasn't been decided. " }
  if unheard == 0 { return "{lead}The debate can't be reopened." }
  "{lead}{unheard.with_noun("senator", "senators")} on the list won't be heard, and the debate can't be reopened."
}
