// The first screen, which lists the senate's debates.
import icons { Icon }
import locale
import ../../src/agenda { OpenDebate }
import ./layout { Shell }
import ./open_dialog { OpenDialog }

view AgendaScreen() at "/" in Shell {
  live current = await Server.agenda.current()
  var is_opening = false

  <title>"Debates · Point of Order"</title>
  <header>
    <h1>"Before the senate"</h1>
    if @current.may_open {
      <button class="primary" on.click={@is_opening = true}>
        <Icon name={icons.plus}/>"Open a debate"
      </button>
    }
  </header>
  if @is_opening { <OpenDialog on.close={@is_opening = false}/> }

  if @current.debates.is_empty() {
    <div class="empty">
      <Icon name={icons.landmark}/>
      <h2>"No debate is open"</h2>
      <p>"When a chair opens the floor on a motion, it will appear here."</p>
    </div>
  } else {
    <ul class="debate-cards">
      for debate in @current.debates { <DebateCard debate={debate}/> }
    </ul>
  }
}

view DebateCard(debate: OpenDebate) {
  <li class="card debate-card">
    <h2><a href="/debates/{debate.id}">{debate.motion}</a></h2>
    <small class="muted">
      "Opened {locale.moment_date(debate.opened_at)} · {debate.chair} presiding"
    </small>
  </li>
}
