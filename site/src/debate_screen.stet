// The floor of one debate.
import icons { Icon }
import locale
import tab
import ../../src/overview { Overview }
import ../../src/record
import ./appeal_form { OpenToAppeal }
import ./chair_buttons { ChairButtons }
import ./decision { DecisionBanner }
import ./division_vote { FinishedDivisions }
import ./layout { Shell }
import ./motion_buttons { MotionButtons }
import ./pile { Pile }
import ./speaking_list { SpeakingList, Unheard }
import ./speech_form { SpeechForm }
import ./speeches { Speeches }
import ./turn_banner { TurnBanner }

view DebateScreen(id: Text) at "/debates/{id}" in Shell {
  live debate = await Server.overview.of_debate(id)
  live delivered = await Server.record.speeches(id)

  // A hidden tab doesn't follow changes, but its title should still say when it's their turn.
  task refresh_while_hidden {
    run while not tab.visible

    loop {
      await sleep(20s)
      Server.refresh()
    }
  }

  <title>"{if @debate.turn.is_yours { "Your turn · " } else { "" }}{@debate.motion}"</title>
  <Heading debate={@debate}/>
  if @debate.decision is not none or @debate.turn.awaiting is :nobody {
    <DecisionBanner decision={@debate.decision}/>
  }
  <TurnBanner turn={@debate.turn}/>
  <div class="chamber">
    <aside aria-label="Order of business">
      if @debate.turn.awaiting is :nobody {
        <Unheard debate={@debate}/>
      } else {
        if @debate.decision is none or not @debate.pile.is_empty() { <Pile debate={@debate}/> }
        <OpenToAppeal debate={@debate}/>
        if @debate.decision is none {
          <SpeakingList debate={@debate}/>
          <MotionButtons debate={@debate}/>
        } else {
          <Unheard debate={@debate}/>
        }
      }
    </aside>
    <div class="record">
      <Speeches debate={@debate} speeches={@delivered}/>
      if @debate.may_draft { <SpeechForm debate={@debate}/> }
      <FinishedDivisions divisions={@debate.finished_divisions}/>
    </div>
  </div>
}

view Heading(debate: Overview) {
  <header>
    <hgroup>
      <h1>{debate.motion}</h1>
      <p class="particulars">
        "{debate.chair} presiding · Opened {locale.moment_date(debate.opened_at)} · Time limit of {debate.pace.label}"
      </p>
      if not debate.background.is_blank() { <p class="background">{debate.background}</p> }
    </hgroup>
    <div class="row">
      <a class="button" href="/debates/{debate.id}/minutes">
        <Icon name={icons.scroll_text}/>"Minutes"
      </a>
      <ChairButtons debate={debate}/>
    </div>
  </header>
}
