// Where a senator drafts their speech, and delivers it when they have the floor. It stays on the
// screen while they wait, so that an interruption doesn't cost them what they've written.
import drafts
import editing { Draft }
import ../../share/terms { longest_speech, SpeechText }
import ../../src/floor
import ../../src/overview { Overview }

pub view SpeechForm(debate: Overview) {
  var draft = Draft<SpeechText>.blank()

  <form
    id="your-speech"
    class="card"
    edits={edit @draft}
    key={debate.id}
    on.submit={
      await Server.floor.speak(debate.id, form)
      form.reset()
    }
  >
    <div>
      <label>
        "Your speech"
        <textarea
          class="words"
          value={edit @draft}
          placeholder="Up to {longest_speech.with_commas()} characters"
          required
        ></textarea>
      </label>
    </div>
    <drafts.Autosave name="speech"/>
    <div class="row">
      <small class="muted">{hint(debate)}</small>
      <button class="primary end" disabled={not debate.may_speak}>"Deliver speech"</button>
    </div>
  </form>
}

fn hint(debate: Overview) -> Text {
  if debate.may_speak { return "You get one speech, and can't edit it afterward." }
  if not debate.pile.is_empty() { return "The debate is suspended, but you can keep drafting." }
  if debate.may_join { return "Join the speaking list to get a turn." }
  "Draft it now, and deliver it when you have the floor."
}
