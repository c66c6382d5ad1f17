// A task on the board.
import avatar { Avatar }
import icons { Icon }
import widgets/relative_time { RelativeTime }
import ../../share/words
import ../../src/cards { Card }
import ./badges { KindBadge }
import ./task_actions { TaskActions }

// `turns_before` is how many tasks will be taken ahead of this one, if that's known.
pub view TaskCard(card: Card, turns_before: Int? = none) {
  live details = card.summary.details

  <li class="card task" class.mine={card.taken?.is_me == true}>
    <div class="heading">
      <a class="task-title" href="/tasks/{card.summary.number}">{@details.title}</a>
      if card.taken is none { <TaskActions card={card}/> }
    </div>
    if card.urgent_reason is some(reason) { <UrgentNote reason={reason}/> }
    <div class="row facts">
      if card.taken is not none { <KindBadge kind={@details.kind}/> }
      <span class="badge size">{words.points(@details.points)}</span>
      <small>
        "#{card.summary.number} · added " <RelativeTime at={card.added.at} is_past={true}/>
      </small>
      match turns_before {
        some(0) => <span class="badge primary end turn">"Next"</span>
        some(count) => <small class="end turn">"Turn {count + 1}"</small>
        none => {}
      }
    </div>
    if card.taken is some(taken) {
      <div class="row holder">
        <Avatar name={taken.name}/>
        <div>
          <span class="developer">
            if taken.is_me { "You" } else { {taken.name} }
          </span>
          <small>"Taken " <RelativeTime at={taken.at} is_past={true}/></small>
        </div>
        <TaskActions card={card}/>
      </div>
    }
  </li>
}

pub view UrgentNote(reason: Str) {
  <p class="urgent"><Icon name={icons.zap}/><span><strong>"Urgent: "</strong>{reason}</span></p>
}
