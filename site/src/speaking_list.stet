// The senators who are waiting to speak, in order.
import avatar { Avatar }
import icons { Icon }
import widgets/dialog
import ../../src/floor
import ../../src/overview { Listed, Overview }
import ./name_list { NameList }
import ./pile { is_voting }

pub view SpeakingList(debate: Overview) {
  live is_frozen = not debate.pile.is_empty()

  <section class="stack">
    <h2 class="eyebrow">
      "Speaking list" if @is_frozen { ", frozen" }
    </h2>
    if debate.speaking_list.is_empty() {
      <p class="muted">"Nobody is waiting to speak."</p>
    } else {
      <ol class="list speaking-list">
        for position, senator in debate.speaking_list {
          <li>
            <Avatar name={senator.name}/>
            <div>
              <b>
                {senator.name} if senator.is_you { " (you)" }
              </b>
              <small>{place(position, debate)}</small>
            </div>
            if senator.may_pass_over { <PassOverButton id={debate.id} senator={senator}/> }
          </li>
        }
      </ol>
    }
    if debate.may_join {
      <button on.click={await Server.floor.join_list(debate.id)}>
        <Icon name={icons.list_plus}/>"Join the speaking list"
      </button>
    }
    if debate.may_leave { <LeaveButton id={debate.id}/> }
  </section>
}

// Those who were still on the list when the motion was decided or the debate adjourned.
pub view Unheard(debate: Overview) {
  if not debate.speaking_list.is_empty() {
    <section class="stack">
      <h2 class="eyebrow">"Not heard"</h2>
      <p><NameList names={debate.speaking_list.map(senator => senator.name)}/></p>
    </section>
  }
}

fn place(position: Int, debate: Overview) -> Text {
  match position {
    0 if is_voting(debate) => "Speaks if debate resumes"
    0 if not debate.pile.is_empty() => "Gets the floor back"
    0 if debate.turn.awaiting is :next_speaker => "No longer a senator"
    0 => "Has the floor"
    1 => "Next"
    else => "{position} ahead"
  }
}

view PassOverButton(id: Text, senator: Listed) {
  <button
    class="small"
    aria-label="Pass over {senator.name}"
    on.click={await Server.floor.pass_over(id, senator.id)}
  >
    "Pass over"
  </button>
}

view LeaveButton(id: Text) {
  <button
    class="ghost"
    on.click={
      detail = "If you join again, you'll go to the end of the list."
      if await dialog.confirm("Give up your place?", detail: detail, accept: "Give it up") {
        await Server.floor.leave_list(id)
      }
    }
  >
    "Leave the list"
  </button>
}
