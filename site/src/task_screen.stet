// One task, and all that has happened to it.
import locale
import ../../share/words
import ../../src/account
import ../../src/activity
import ./badges { KindBadge, StatusBadge }
import ./layout { Shell }
import ./task_actions { TaskActions }
import ./task_card { UrgentNote }
import ./timeline { Timeline }

view TaskScreen(number: Int) at "/tasks/{number}" in Shell {
  live story = await Server.activity.of_task(number)
  live me = await Server.account.me()
  live card = @story.card
  live details = @card.summary.details

  <title>"#{number} {@details.title} · Fair Turn"</title>
  <div class="stack reading">
    <article class="card stack {@details.kind.name}" tabindex="-1">
      <hgroup>
        <h1>{@details.title}</h1>
        <p>"#{number} · added by {@card.added.name} on {locale.moment_date(@card.added.at)}"</p>
      </hgroup>
      <div class="row">
        <KindBadge kind={@details.kind}/>
        <span class="badge">{words.points(@details.points)}</span>
        <StatusBadge status={@card.summary.status}/>
        if @card.taken is some(taken) { <small class="muted">"Taken by {taken.name}"</small> }
      </div>
      if @card.urgent_reason is some(reason) { <UrgentNote reason={reason}/> }
      if not @details.notes.is_blank() { <p class="notes">{@details.notes}</p> }
      if not @card.moves.is_empty() { <TaskActions card={@card} has_room={true}/> }
    </article>
    <h2>"History"</h2>
    <Timeline lines={@story.lines} names_tasks={false}/>
    if @me.may.has(:comment) { <CommentForm number={number}/> }
  </div>
}

view CommentForm(number: Int) {
  <form
    class="card"
    on.submit={
      await Server.activity.comment(number, form)
      form.reset()
    }
  >
    <div><label>"Your comment" <textarea name="text" required></textarea></label></div>
    <div><button>"Add comment"</button></div>
  </form>
}
