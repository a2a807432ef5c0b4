// The two ways to bring the motion to a vote: a senator's, and the chair's.
import icons { Icon }
import locale
import widgets/dialog
import ../../src/floor
import ../../src/overview { Overview }

pub view MotionButtons(debate: Overview) {
  fn move_closure() {
    detail = "This suspends the floor for a vote. You can do it only once in this debate."
    if await dialog.confirm("Move to close debate?", detail: detail, accept: "Move it") {
      await Server.floor.move_closure(debate.id)
    }
  }

  fn put_question() {
    detail = "The senate will vote on the motion. If it has a quorum, its decision is final."
    if await dialog.confirm("Put the question?", detail: detail, accept: "Open the vote") {
      await Server.floor.put_question(debate.id)
    }
  }

  if debate.may_move_closure or debate.is_presiding {
    <section class="stack">
      <h2 class="eyebrow">"Deciding the motion"</h2>
      if debate.may_move_closure {
        <button on.click={await move_closure()}>
          <Icon name={icons.mic_off}/>"Move to close debate"
        </button>
      } else {
        <button disabled={not debate.may_put_question} on.click={await put_question()}>
          <Icon name={icons.vote}/>"Put the question"
        </button>
        if not debate.may_put_question { <small class="muted obstacle">{obstacle(debate)}</small> }
      }
    </section>
  }
}

// The first reason that the chair can't put the question.
fn obstacle(debate: Overview) -> Text {
  if not debate.pile.is_empty() { return "You can put the question once nothing is pending." }
  if not debate.speaking_list.is_empty() {
    return "You can put the question once nobody is waiting to speak."
  }

  end = debate.opening_wait_end
    else return "You can put the question once there's a senator to vote."
  "You can't put the question until {locale.date_time(end, :medium, :medium)}, one time limit after the debate opened."
}
