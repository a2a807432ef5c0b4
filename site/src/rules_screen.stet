// The rules of debate, and how the procedure works.
import ../../share/terms { Ground }
import ./layout { Shell }

view RulesScreen() at "/rules" in Shell {
  <title>"Rules of the chamber"</title>
  <h1>"Rules of the chamber"</h1>
  <div class="columns">
    <section>
      <h2>"What a speech must keep to"</h2>
      <ul class="list">
        for ground in Ground.all {
          <li><div><b>{ground.title}</b><small>{ground.wording}</small></div></li>
        }
      </ul>
    </section>
    <section class="stack">
      <h2>"How business piles up"</h2>
      <Levels/>
      <p>
        "Only the topmost matter can be acted on, and a new point or appeal always goes on top. When the last one is settled, the floor returns to the same speaker, with the list in the same order."
      </p>
      <p>
        "Each debate has a time limit. A ruling can be appealed for that long. A speaker or a vote gets at least that long, and gets it afresh after an interruption. The chair can't adjourn for that long after a speech."
      </p>
      <p>
        "If the vote on an appeal goes against a point, nobody may raise that ground against that speech again."
      </p>
      <p>
        "A struck speech is hidden from observers, and so are the reasons given about it. Senators can still read it, crossed out."
      </p>
    </section>
  </div>
  <VotingRules/>
}

view VotingRules() {
  <div class="columns">
    <section class="stack">
      <h2>"Closing debate"</h2>
      <p>
        "While nothing is pending, a senator may move to close debate, and needs no reason. Each may do so once in a debate."
      </p>
      <p>
        "It carries with a quorum, at least one For, and at least twice as many For as Against. The vote ends as soon as its outcome is certain."
      </p>
      <p>
        "If it carries, the vote on the motion opens at once. If it fails, the floor returns to the same speaker."
      </p>
    </section>
    <section class="stack">
      <h2>"The vote on the motion"</h2>
      <p>
        "It also opens when the chair puts the question. They may do that once nothing is pending, nobody is waiting to speak, the debate has been open for one time limit and there's a senator to vote. It ends early only when everyone has voted."
      </p>
      <p>
        "With a quorum, the motion is carried if more vote For than Against, and is otherwise lost, even on a tie. Without one, nothing is decided and debate resumes."
      </p>
      <p>
        "A decision is final, and there are no more speeches after it. Points of order and appeals go on until adjournment, and can't alter it."
      </p>
    </section>
    <section class="stack">
      <h2>"In both votes"</h2>
      <p>
        "The roll is those who are senators when the vote opens. Each votes For, Against or Abstain, once and in public. A quorum is ballots from more than half of the roll, abstentions included. An appeal needs none."
      </p>
      <p>
        "The vote goes on the pile and suspends the floor. If a point or an appeal interrupts it, it resumes with its ballots and the whole time limit."
      </p>
      <p>
        "Once time is up, the chair or any senator may close it. Late ballots count until then."
      </p>
    </section>
  </div>
}

// The three kinds of business, piled as they would be in a debate.
pub view Levels() {
  <ol class="levels">
    <li class="awaiting-speech">
      <b>"1. Debate"</b>
      "Senators join the speaking list, and each posts one speech when their turn comes."
    </li>
    <li class="awaiting-ruling">
      <b>"2. Point of order"</b>
      "Any senator can say that a speech broke the rules. Everything waits until the chair strikes it or lets it stand."
    </li>
    <li class="awaiting-votes">
      <b>"3. Appeal"</b>
      "Any senator can put that ruling to a vote. It takes a majority to overturn it."
    </li>
  </ol>
}
