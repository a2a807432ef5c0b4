// Says who must act now.
import icons { Icon }
import ../../src/turn { Turn }
import ./layout { Deadline }
import ./name_list { NameList }

pub view TurnBanner(turn: Turn) {
  <div class="turn awaiting-{turn.awaiting.name}" class.yours={turn.is_yours}>
    <TurnIcon turn={turn}/>
    <div>
      <h2 role="status"><Headline turn={turn}/></h2>
      <p><Detail turn={turn}/></p>
    </div>
    if turn.is_yours and turn.awaiting is :speech {
      <a class="button" href="#your-speech">"Write your speech"</a>
    } else if turn.is_yours and turn.awaiting is :ruling | :votes | :closure_votes | :motion_votes {
      <a class="button wide-only" href="#pending">"Go to the pile"</a>
    }
  </div>
}

pub view TurnIcon(turn: Turn) {
  match turn.awaiting {
    :speakers => <Icon name={icons.list_plus}/>
    :speech => <Icon name={icons.mic}/>
    :next_speaker => <Icon name={icons.mic_off}/>
    :new_chair => <Icon name={icons.armchair}/>
    :ruling => <Icon name={icons.gavel}/>
    :votes | :closure_votes | :motion_votes => <Icon name={icons.vote}/>
    :adjournment => <Icon name={icons.mic_off}/>
    :nobody => <Icon name={icons.archive}/>
  }
}

pub view Headline(turn: Turn) {
  match turn.awaiting {
    :speakers => "The floor is open"
    :speech if turn.is_yours => "You have the floor"
    :speech => { <NameList names={turn.names}/> " has the floor" }
    :next_speaker => "The next speaker is no longer a senator"
    :new_chair if turn.is_yours => "Take the chair to rule on a point of order"
    :new_chair => "Another chair must take over to rule on a point of order"
    :ruling if turn.is_yours => "You must rule on a point of order"
    :ruling => {
      <NameList names={turn.names}/> " must rule on a point of order"
    }
    :votes if turn.names.is_empty() => "Nobody else can vote on the appeal"
    :votes => <CallToVote turn={turn} subject="an appeal"/>
    :closure_votes => <CallToVote turn={turn} subject="closing debate"/>
    :motion_votes => <CallToVote turn={turn} subject="the motion"/>
    :adjournment => "The floor is closed"
    :nobody => "This debate is adjourned"
  }
}

view CallToVote(turn: Turn, subject: Str) {
  if turn.is_yours {
    "You must vote on {subject}"
  } else if turn.names.is_empty() {
    "Nobody else can vote on {subject}"
  } else if turn.names.size > 3 {
    "{turn.names.size} senators must vote on {subject}"
  } else {
    <NameList names={turn.names} is_in_sentence={true}/> " must vote on {subject}"
  }
}

view Detail(turn: Turn) {
  match turn.awaiting {
    :speakers => "The first senator to join the speaking list speaks next."
    :nobody => "Its record is final."
    :ruling => "The debate is suspended until the chair rules."
    :new_chair => "The present chair can't rule on it, so the debate is suspended until another does."
    :adjournment => "Points of order and appeals may go on until the chair adjourns."
    :votes | :closure_votes | :motion_votes
      if turn.is_time_up => "Time is up, so the chair or any senator may close the vote."
    :speech | :next_speaker
      if turn.is_time_up => "Time is up, so the chair may move on to the next speaker."
    :next_speaker => {
      "The chair may move on " <Deadline at={turn.deadline}/> "."
    }
    :speech | :votes | :closure_votes | :motion_votes => {
      "Time is up " <Deadline at={turn.deadline}/> "."
    }
  }
}
