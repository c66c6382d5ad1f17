// The board, which has a queue for each kind of work.
import icons { Icon }
import ../../share/work { Kind }
import ../../src/board
import ./layout { Shell }
import ./task_forms { NewTaskDialog }
import ../../src/account

view BoardScreen() at "/" in Shell {
  live cards = await Server.board.show()
  live me = await Server.account.me()
  var is_adding = false

  <title>"Board · Fair Turn"</title>
  <header>
    <h1>"Board"</h1>
    if @me.may.has(:add_task) {
      <button on.click={@is_adding = true}><Icon name={icons.plus}/>"New task"</button>
    }
  </header>
  <div class="columns">
    for kind in Kind.all {
      <section class="queue {kind.name}">
        <h2>{kind.label}</h2>
        <ol class="list">
          for card in @cards if card.details.kind == kind {
            <li class="task-title">{card.details.title}</li>
          }
        </ol>
      </section>
    }
  </div>
  if @is_adding { <NewTaskDialog on.close={@is_adding = false}/> }
}
