// The speeches that have been made, in order.
import avatar { Avatar }
import icons { Icon }
import widgets/relative_time { RelativeTime }
import ../../src/record { ShownSpeech }

pub view Speeches(speeches: List<ShownSpeech>) {
  <section class="stack">
    <h2 class="eyebrow speech-count">{speeches.size.with_noun("speech", "speeches")}</h2>
    if speeches.is_empty() {
      <div class="empty"><Icon name={icons.mic}/><p>"Nobody has spoken."</p></div>
    }
    for speech in speeches { <SpeechCard speech={speech}/> }
  </section>
}

view SpeechCard(speech: ShownSpeech) {
  <article class="card speech" id="speech-{speech.speaker_id}">
    <header class="row">
      <Avatar name={speech.speaker}/>
      <h3>{speech.speaker}</h3>
      <small class="muted"><RelativeTime at={speech.at} is_past={true}/></small>
    </header>
    if speech.words is some(words) { <p class="words">{words}</p> }
  </article>
}
