// The speeches that have been made in a debate, and the rulings on each.
import server/backend { User }
import ../share/terms { Ground }
import ./access
import ./consistency { is_consistent }
import ./debate { Debate }
import ./names { Names, names_in }
import ./shown { ShownAppeal, ShownRuling }
import ./state { State }
import ./striking { should_be_struck }

// A point's ruling, with its appeal once the vote on that has ended.
pub data RuledPoint { ruling: ShownRuling, appeal: ShownAppeal? }

pub data ShownSpeech {
  key speaker_id: Text,
  speaker: Text,
  at: Moment,
  words: Text?,  // This is none if the user may not read them.
  is_struck: Bool,
  is_challenged: Bool,
  rejected_grounds: List<Ground>,
  // The page is sent this name, so it stays. Anywhere else, a decision is the motion's result.
  decisions: List<RuledPoint>,
}

export query speeches(user: User, db: State, id: Text) -> List<ShownSpeech> {
  // Each speech is listed in order, and marked as struck just when it should be.
  claim if db.debates.row(id) is some(saved) and is_consistent(saved) {
    succeeds and result.size == saved.speeches.size and every i, speech in saved.speeches {
      result[i].speaker_id == speech.speaker
        and result[i].is_struck == should_be_struck(saved, speech.speaker)
    }
  }

  debate = access.debate(db, id)
  names = names_in(db, id, debate)
  debate.speeches.map(speech => ShownSpeech {
    speaker_id: speech.speaker,
    speaker: names.of(speech.speaker),
    at: speech.at,
    words: access.words(db, user, id, speech.speaker),
    is_struck: debate.is_struck(speech.speaker),
    is_challenged: debate.is_challenged(speech.speaker),
    rejected_grounds: debate.rejected_grounds(speech.speaker),
    decisions: ruled_points(names, user, debate, speech.speaker),
  })
}

pub fn ruled_points(names: Names, user: User, debate: Debate, speaker: Str) -> List<RuledPoint> {
  may_read = access.may_read(user, debate, speaker)
  debate.rulings_on(speaker).map(ruling => RuledPoint {
    ruling: ShownRuling(names, ruling, may_read),
    appeal: debate.decided_appeal(ruling.point.number).map(it => ShownAppeal(names, it, may_read)),
  })
}
