// A debate's minutes, in which each interruption is indented under what it suspended.
import icons { Icon }
import locale
import ../../src/minutes { Line }
import ./layout { Shell }

view MinutesScreen(id: Text, after: Text? = none) at "/debates/{id}/minutes" in Shell {
  live page = await Server.minutes.of_debate(id, after)

  <title>"Minutes · {@page.motion}"</title>
  <header>
    <hgroup><h1>"Minutes"</h1><p>{@page.motion}</p></hgroup>
    <nav>
      <a class="button" href="/debates/{id}"><Icon name={icons.arrow_left}/>"Back to the debate"</a>
    </nav>
  </header>
  <ol class="card minutes">
    for i, line in @page.lines key i {
      day = locale.moment_date(line.at, :long)
      if i == 0 or day != locale.moment_date(@page.lines[i - 1].at, :long) {
        <li class="eyebrow day">{day}</li>
      }
      <MinuteLine line={line}/>
    }
  </ol>
  if @page.next is some(next) {
    <p><a href="/debates/{id}/minutes?after={next}">"Later minutes"</a></p>
  }
}

view MinuteLine(line: Line) {
  <li>
    <time>{locale.moment_time(line.at)}</time>
    for _level in 0..line.depth { <span class="level"></span> }
    <p>{line.text}</p>
  </li>
}
