// The board: the next task, what's being worked on, and a queue for each kind of work.
import ../../share/explain
import ../../share/words
import ../../share/work { Kind }
import ../../src/account
import ../../src/board { Board }
import ./layout { Shell }
import ./mix_bars { MixBars }
import ./open_period { open_since }
import ./shares_form { ChangeShares }
import ./task_card { TaskCard }
import ./up_next { UpNext }

// Turns beyond this are too uncertain to be worth numbering.
const numbered_turns = 20

view BoardScreen() at "/" in Shell {
  live shown = await Server.board.show()
  live me = await Server.account.me()
  live order = @shown.rota.forecast(numbered_turns).map(ticket => ticket.number)

  <title>"Board · Fair Turn"</title>
  <h1 class="sr-only">"The team's board"</h1>
  <div class="top">
    <UpNext shown={@shown} may={@me.may}/>
    <section class="card stack" aria-label="The mix in this period">
      <div class="row">
        <h2 class="eyebrow">"The mix in this period"</h2>
        if @me.may.has(:set_shares) { <ChangeShares current={@shown.rota}/> }
      </div>
      <p class="verdict">{explain.who_is_owed(@shown.rota.ledger)}</p>
      <MixBars accounts={@shown.rota.ledger} shares={@shown.rota.shares}/>
      <small class="muted">{open_since(@shown.period_began_at)}</small>
    </section>
  </div>

  <div class="stack in-progress" tabindex="-1">
    <h2>"In progress"</h2>
    if @shown.in_progress.is_empty() {
      <p class="muted">"Nobody has a task in hand."</p>
    } else {
      <ul class="thirds">
        for card in @shown.in_progress key card.summary.number { <TaskCard card={card}/> }
      </ul>
    }
  </div>

  <div class="stack">
    <h2>"Waiting"</h2>
    <div class="thirds">
      for kind in Kind.all { <Queue kind={kind} shown={@shown} order={@order}/> }
    </div>
  </div>
}

// `order` has the numbers of the tasks that will be taken next, from all the queues.
view Queue(kind: Kind, shown: Board, order: List<Int>) {
  live waiting = shown.waiting.filter(card => card.summary.details.kind == kind)
  live points = @waiting.sum(card => card.summary.details.points)
  live owed = shown.rota.ledger.owed(kind)

  <section class="queue {kind.name}" aria-label={kind.label} tabindex="-1">
    <header>
      <h3>{kind.label}</h3>
      <span class="standing" class.owed={@owed > 0}>{words.standing(@owed)}</span>
      <small>
        "{shown.rota.shares.percent(kind)}% share · {@waiting.size.with_noun("task", "tasks")} · "
        {words.points(@points)}
      </small>
    </header>
    if @waiting.is_empty() {
      <p class="nothing">"Nothing is waiting, so this kind is skipped."</p>
    } else {
      <ol>
        for card in @waiting key card.summary.number {
          <TaskCard card={card} turns_before={order.find(card.summary.number)}/>
        }
      </ol>
    }
  </section>
}
