// The speeches that have been made, in order, each with the rulings on it.
import avatar { Avatar }
import icons { Icon }
import widgets/relative_time { RelativeTime }
import ../../src/overview { Overview }
import ../../src/record { RuledPoint, ShownSpeech }
import ./appeal_vote { DecidedAppeal }
import ./point_form { PointDialog }
import ./statements { PointText, RulingText }

pub view Speeches(debate: Overview, speeches: List<ShownSpeech>) {
  live struck = speeches.count(speech => speech.is_struck)

  <section class="stack">
    <h2 class="eyebrow speech-count">
      {speeches.size.with_noun("speech", "speeches")}
      if @struck > 0 { ", {@struck} struck" }
    </h2>
    if speeches.is_empty() {
      <div class="empty"><Icon name={icons.mic}/><p>"Nobody has spoken."</p></div>
    }
    for speech in speeches {
      <SpeechCard
        id={debate.id}
        speech={speech}
        may_challenge={debate.open_to_challenge.has(speech.speaker_id)}
      />
    }
  </section>
}

view SpeechCard(id: Text, speech: ShownSpeech, may_challenge: Bool) {
  var is_challenging = false

  <article class="card speech" class.struck={speech.is_struck} id="speech-{speech.speaker_id}">
    <div class="row">
      <Avatar name={speech.speaker}/>
      <div>
        <h3>{speech.speaker}</h3>
        <small class="muted"><RelativeTime at={speech.at} is_past={true}/></small>
      </div>
      if speech.is_struck { <span class="badge danger">"Struck"</span> }
      if speech.is_challenged { <span class="badge warning">"Under challenge"</span> }
      if may_challenge {
        <button
          class="small end"
          aria-label="Point of order on {speech.speaker}'s speech"
          on.click={@is_challenging = true}
        >
          <Icon name={icons.hand}/>"Point of order"
        </button>
      }
    </div>
    <Words speech={speech}/>
    for ruled in speech.decisions key ruled.ruling.point.number {
      <Settled ruled={ruled}/>
    }
  </article>
  if @is_challenging {
    <PointDialog id={id} speech={speech} on.close={@is_challenging = false}/>
  }
}

view Words(speech: ShownSpeech) {
  match speech.words {
    some(words) if speech.is_struck => <del class="words">{words}</del>
    some(words) => <p class="words">{words}</p>
    none => <p class="muted">"This speech was struck from the record."</p>
  }
}

view Settled(ruled: RuledPoint) {
  <div class="settled">
    <h4 class="eyebrow">"Point of order {ruled.ruling.point.number}"</h4>
    <PointText point={ruled.ruling.point}/>
    <RulingText ruling={ruled.ruling}/>
    if ruled.appeal is some(appeal) { <DecidedAppeal appeal={appeal}/> }
  </div>
}
