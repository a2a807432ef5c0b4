// The rules of debate, and how the procedure works.
import ../../share/terms { Ground }
import ./layout { Shell }

view RulesScreen() at "/rules" in Shell {
  <title>"Rules of the chamber"</title>
  <h1>"Rules of the chamber"</h1>
  <div class="columns">
    <section>
      <h2>"What a speech must keep to"</h2>
      <ul class="list">
        for ground in Ground.all {
          <li><div><b>{ground.title}</b><small>{ground.wording}</small></div></li>
        }
      </ul>
    </section>
    <section class="stack">
      <h2>"How business piles up"</h2>
      <Levels/>
      <p>
        "Only the topmost matter can be acted on, and a new point or appeal always goes on top. When the last one is settled, the floor returns to the same speaker, with the list in the same order."
      </p>
      <p>
        "Each debate has a time limit. A ruling can be appealed for that long. A speaker or a vote gets at least that long, and gets it afresh after an interruption. The chair can't adjourn for that long after a speech."
      </p>
      <p>
        "If a vote goes against a point, nobody may raise that ground against that speech again."
      </p>
      <p>
        "A struck speech is hidden from observers, and so are the reasons given about it. Senators can still read it, crossed out."
      </p>
    </section>
  </div>
}

// The three kinds of business, piled as they would be in a debate.
pub view Levels() {
  <ol class="levels">
    <li class="awaiting-speech">
      <b>"1. Debate"</b>
      "Senators join the speaking list, and each posts one speech when their turn comes."
    </li>
    <li class="awaiting-ruling">
      <b>"2. Point of order"</b>
      "Any senator can say that a speech broke the rules. Everything waits until the chair strikes it or lets it stand."
    </li>
    <li class="awaiting-votes">
      <b>"3. Appeal"</b>
      "Any senator can put that ruling to a vote. It takes a majority to overturn it."
    </li>
  </ol>
}
