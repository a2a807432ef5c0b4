// What the screens share.
import avatar { Avatar }
import drafts
import icons { Icon }
import locale
import router
import widgets/dialog
import widgets/relative_time { RelativeTime }
import ../../src/account
import ./sign_in { SignInAgain }

// Goes around every screen.
pub view Layout(children: view()) {
  <title>"Point of Order"</title>
  if Server.session_ended { <SignInAgain/> }

  // An invisible screen keeps its typing and its scroll position.
  <div class.signed-out={Server.session_ended}>children()</div>

  // The last title wins, and the screen's may be private.
  if Server.session_ended { <title>"Sign in again"</title> }
}

// Goes around the screens that a visitor may see.
pub view Lobby(children: view()) in Layout { <main class="flow narrow">children()</main> }

// Goes around the screens that need an account.
pub view Shell(children: view()) in Layout {
  live me = await Server.account.me()
  live section = router.segments().first() else "debates"

  task live { await Server.follow_changes() }

  <div class="shell">
    <header>
      <a class="brand" href="/"><Icon name={icons.gavel}/>"Point of Order"</a>
      <nav>
        <a href="/" aria-current={if @section == "debates" { "page" }}>
          <Icon name={icons.landmark}/>"Debates"
        </a>
        <a href="/rules" aria-current={if @section == "rules" { "page" }}>
          <Icon name={icons.book_open}/>"Rules"
        </a>
        if @me.role is :admin {
          <a href="/people" aria-current={if @section == "people" { "page" }}>
            <Icon name={icons.users}/>"People"
          </a>
        }
      </nav>
      <div class="row">
        <a class="me" href="/account" aria-label="Your account">
          <Avatar name={@me.name}/>
          <span class="wide-only">{@me.name}<small>{@me.role.name}</small></span>
        </a>
        <button class="ghost icon" aria-label="Sign out" on.click={Server.sign_out("/")}>
          <Icon name={icons.log_out}/>
        </button>
      </div>
    </header>
    <main class="flow">children() <drafts.UnsavedDrafts/></main>
  </div>
  <dialog.ConfirmDialog/>
}

// An input and its label. If what's typed is refused, Stet puts the reason after the label, inside
// the div.
pub view Field(label: Str, ...input) {<div><label>{label} <input .../></label></div>}

pub view LongField(label: Str, ...textarea) {
  <div><label>{label} <textarea ...></textarea></label></div>
}

// The time that's left is rounded down, so this gives the clock's time too.
pub view Deadline(at: Moment) {
  <RelativeTime at={at}/>
  ", at {locale.moment_time(at, :medium)} on {locale.moment_date(at, :month_and_day)}"
}
