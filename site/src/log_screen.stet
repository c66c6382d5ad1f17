// Everything that has been done, newest first.
import ../../src/activity
import ./layout { Shell }
import ./timeline { Timeline }

view LogScreen(before: Int? = none) at "/log" in Shell {
  live page = await Server.activity.latest(before)

  <title>"Log · Fair Turn"</title>
  <div class="stack reading">
    <hgroup>
      <h1>"Log"</h1>
      <p>"Every turn, override and change to the team, newest first. Nothing is ever removed."</p>
    </hgroup>
    if @page.lines.is_empty() {
      <p class="empty">"Nothing has happened yet."</p>
    } else {
      <Timeline lines={@page.lines} names_tasks={true}/>
    }
    <nav class="row" aria-label="Pages">
      if before is not none { <a href="/log">"Newest"</a> }
      if @page.older is some(older) { <a href="/log?before={older}" class="end">"Older"</a> }
    </nav>
  </div>
}
