// What a visitor sees first.
import ./rules_screen { Levels }
import ./sign_in { SignInForm }

pub view Welcome() {
  <main class="welcome">
    <hgroup>
      <h1>"Point of Order"</h1>
      <p>
        "The student senate's written debate floor, where the last interruption is always the first to be settled."
      </p>
    </hgroup>
    <div class="entrance"><SignInForm/></div>
    <Levels/>
  </main>
}
