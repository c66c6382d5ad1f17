// The next task, why it's next, and the button that takes it.
import icons { Icon }
import widgets/toasts
import ../../share/explain
import ../../share/words
import ../../src/access { Action }
import ../../src/board { Board }
import ../../src/turns
import ./badges { KindBadge }
import ./task_card { UrgentNote }
import ./task_forms { NewTask }

pub view UpNext(shown: Board, may: List<Action>) {
  live next = shown.rota.next()
  live next_card = shown.waiting.first_where(card => card.summary.number == @next?.number)

  <section class="card up-next {@next?.kind.name else "idle"}" aria-label="Up next">
    <h2 class="eyebrow">"Up next"</h2>
    if @next is some(ticket) and @next_card is some(card) {
      <a class="next-title" href="/tasks/{ticket.number}">{card.summary.details.title}</a>
      <div class="row">
        <KindBadge kind={ticket.kind}/>
        <span class="badge">{words.points(ticket.points)}</span>
        <small class="muted">"#{ticket.number} · added by {card.added.name}"</small>
      </div>
      if card.urgent_reason is some(reason) { <UrgentNote reason={reason}/> }
      <p class="why">{explain.turn(shown.rota, ticket)}</p>
    } else {
      <p class="next-title">"Nothing is waiting"</p>
      <p class="why">
        "When there are tasks, the next is the oldest one in the kind that's furthest below its share."
      </p>
    }
    <div class="row buttons">
      if may.has(:take_task) {
        <button class="primary" disabled={@next is none} on.click={await take_next(@next?.number)}>
          "Take the next task" <Icon name={icons.arrow_right}/>
        </button>
      }
      if may.has(:add_task) { <NewTask/> }
    </div>
  </section>
}

fn take_next(expected: Int?) {
  taken = await Server.turns.take_next()
  news = "#{taken.number} is yours: {taken.details.title}"
  if taken.number == expected {
    toasts.show(news, kind: :success)
  } else {
    toasts.show("The board had just moved on, so {news}", kind: :warning, duration: 15s)
  }
}
