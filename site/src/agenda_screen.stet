// The first screen, which lists the senate's debates.
import fields
import icons { Icon }
import locale
import extra/data_table { DataTable }
import ../../src/account
import ../../src/agenda { OpenDebate, Summary }
import ./decision { decision_text, DecisionBadge }
import ./layout { Shell }
import ./open_dialog { OpenDialog }
import ./turn_banner { Headline, TurnIcon }

view AgendaScreen() at "/" in Shell {
  live current = await Server.agenda.current()
  live adjourned = await Server.agenda.adjourned()
  live me = await Server.account.me()
  var is_opening = false

  <title>"Debates · Point of Order"</title>
  <header>
    <h1>"Before the senate"</h1>
    if @current.may_open {
      <button class="primary" on.click={@is_opening = true}>
        <Icon name={icons.plus}/>"Open a debate"
      </button>
    }
  </header>
  if @me.role is :observer {
    <p class="alert">
      "You're watching from the gallery. If you're a senator, ask an admin to give you your seat."
    </p>
  }
  if @is_opening { <OpenDialog on.close={@is_opening = false}/> }

  if @current.debates.is_empty() {
    <div class="empty">
      <Icon name={icons.landmark}/>
      <h2>"No debate is open"</h2>
      <p>"When a chair opens the floor on a motion, it will appear here."</p>
    </div>
  } else {
    <ul class="debate-cards">
      for debate in @current.debates key debate.summary.id { <DebateCard debate={debate}/> }
    </ul>
  }
  if not @adjourned.is_empty() { <Archive debates={@adjourned}/> }
}

view DebateCard(debate: OpenDebate) {
  summary = debate.summary
  listed = if summary.decision is none { "waiting to speak" } else { "unheard" }

  <li class="card debate-card">
    <h2><a href="/debates/{summary.id}">{summary.motion}</a></h2>
    if summary.decision is not none { <p><DecisionBadge decision={summary.decision}/></p> }
    <small class="muted">
      "{summary.chair} presiding · {summary.speeches.with_noun("speech", "speeches")} · {debate.waiting} {listed}"
    </small>
    <p class="now awaiting-{debate.turn.awaiting.name}" class.yours={debate.turn.is_yours}>
      <TurnIcon turn={debate.turn}/><span><Headline turn={debate.turn}/></span>
    </p>
  </li>
}

// The table sorts and searches the decision by its words.
data ArchiveRow {
  id: Text,
  motion: Text,
  decision: Text,
  opened_at: Moment,
  chair: Text,
  speeches: Int,
  struck: Int,
}

ArchiveRow is fields.Fields

fn ArchiveRow.new(summary: Summary) -> ArchiveRow {
  Summary { id, motion, chair, opened_at, speeches, struck, decision } = summary
  ArchiveRow { id, motion, decision: decision_text(decision), opened_at, chair, speeches, struck }
}

view Archive(debates: List<Summary>) {
  live columns = [
    data_table.column("motion", "Motion"),
    data_table.column("decision", "Decision"),
    data_table.column("opened_at", "Opened"),
    data_table.column("chair", "Chair", cell_class: "name-cell"),
    data_table.column("speeches", "Speeches", numeric: true),
    data_table.column("struck", "Struck", numeric: true),
  ]
  live table =
    data_table.table(debates.map(summary => ArchiveRow(summary)), debate => debate.id, @columns)

  <section class="stack">
    <h2>"Adjourned"</h2>
    <DataTable table={@table} label="Adjourned debates">
      view cell(debate, field) {
        match field {
          "motion" => <a class="row-link" href="/debates/{debate.id}">{debate.motion}</a>
          "decision" => <DecisionBadge
            decision={debates.first_where(it => it.id == debate.id)?.decision}
          />
          "opened_at" => "{locale.moment_date(debate.opened_at)}"
          else => "{@table.cell_text(debate, field)}"
        }
      }
    </DataTable>
  </section>
}
