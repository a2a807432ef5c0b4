// What people have said about a speech: a point, its ruling and an appeal, each with its reason.
import ../../src/shown { ShownAppeal, ShownPoint, ShownRuling }

pub view PointText(point: ShownPoint) {
  <div class="statement">
    <p>
      "{point.raiser} says that "
      <a href="#speech-{point.speaker_id}">"{point.speaker}'s speech"</a>
      " broke a rule: " <b title={point.ground.wording}>{point.ground.title}</b>
    </p>
    <ReasonText reason={point.reason}/>
  </div>
}

pub view RulingText(ruling: ShownRuling) {
  <div class="statement">
    <p>"{ruling.chair} " <b>{ruling.verdict.name}</b> " the point"</p>
    <ReasonText reason={ruling.reason}/>
  </div>
}

pub view AppealText(appeal: ShownAppeal) {
  <div class="statement">
    <p>"{appeal.appellant} appealed"</p><ReasonText reason={appeal.reason}/>
  </div>
}

view ReasonText(reason: Text?) {
  match reason {
    some(text) => <q>{text}</q>
    none => <p class="muted">"The reason is withheld while the speech is struck."</p>
  }
}

// This goes under each field for a reason. A point is public while it waits for a ruling, and stays
// so if the speech stands.
pub view PublicReasonNote() {
  <small class="muted">"Observers can read this, except while the speech is struck."</small>
}
