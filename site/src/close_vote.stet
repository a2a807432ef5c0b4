// Closing a vote whose time is up. That's final, so it asks first.
import widgets/dialog { AlertDialog }
import ./pause { pause_on, PausingButton }

// This doesn't use `dialog.confirm`, since the question has to follow late ballots, keep to the
// pause, and go when the vote does.
pub view CloseVoteButton(subject: Str, missing: Int, pause: pause_on, on.confirm) {
  var is_asking = false

  <PausingButton pause={pause} class="primary" on.press={@is_asking = true}>
    "Close the vote"
  </PausingButton>
  if @is_asking {
    <AlertDialog aria-label="Close the vote on {subject}?" on.close={@is_asking = false}>
      <form on.submit={await on.confirm()}>
        <hgroup>
          <h2>"Close the vote on {subject}?"</h2>
          <p>
            "{missing.with_noun("senator hasn't", "senators haven't")} voted. No ballot is accepted once it's closed."
          </p>
        </hgroup>
        <footer>
          <button type="button" on.click={@is_asking = false}>"Cancel"</button>
          <PausingButton pause={pause} class="danger">"End the vote"</PausingButton>
        </footer>
      </form>
    </AlertDialog>
  }
}
