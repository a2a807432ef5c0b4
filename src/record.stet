// The speeches that have been made in a debate.
import server/backend { User }
import ./access
import ./account { name_of }
import ./state { State }

pub data ShownSpeech { key speaker_id: Text, speaker: Text, at: Moment, words: Text? }

export query speeches(user: User, db: State, id: Text) -> List<ShownSpeech> {
  debate = access.debate(db, id)
  debate.speeches.map(speech => ShownSpeech {
    speaker_id: speech.speaker,
    speaker: name_of(db, speech.speaker),
    at: speech.at,
    words: access.words(db, user, id, speech.speaker),
  })
}
