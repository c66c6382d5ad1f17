// The buttons for a task. The server says which moves this person may make.
import calls
import icons { Icon }
import widgets/dialog
import widgets/menus
import widgets/toasts
import ../../src/access { Move }
import ../../src/backlog
import ../../src/cards { Card }
import ../../src/steering
import ../../src/turns
import ./task_forms { CorrectSizeDialog, EditTaskDialog, HandBackDialog, PushDialog }

table label_of(move: Move) -> Str {
  :finish     => "Finish"
  :reopen     => "Reopen"
  :hand_back  => "Hand back"
  :correct    => "Correct size"
  :push_ahead => "Push ahead"
  :put_back   => "Put back in line"
  :revise     => "Edit"
  :withdraw   => "Withdraw"
  :restore    => "Restore"
}

type TaskDialog = revise | push_ahead | hand_back | correct

// Unless it `has_room`, every move but Finish goes in a menu.
pub view TaskActions(card: Card, has_room: Bool = false) {
  live decision = calls.deciding_on(card.summary)
  live details = card.summary.details
  live in_menu = card.moves.filter(move => not has_room and move != :finish)
  var open_dialog: TaskDialog? = none

  fn make(move: Move) {
    match move {
      :finish => await finish()
      :reopen => await Server.turns.reopen(@decision.seen)
      :hand_back => @open_dialog = :hand_back
      :correct => @open_dialog = :correct
      :push_ahead => @open_dialog = :push_ahead
      :put_back => await Server.steering.put_back(@decision.seen)
      :revise => @open_dialog = :revise
      :withdraw => await withdraw()
      :restore => await Server.backlog.restore(@decision.seen)
    }
  }

  fn close() { @open_dialog = none }

  fn finish() {
    news = "#{card.summary.number} is done."
    await Server.turns.finish(@decision.seen)
    toasts.show(news, kind: :success)
  }

  fn withdraw() {
    detail = "It leaves the queue, and only the product owner can restore it."
    question = "Withdraw “{@details.title}”?"
    if await dialog.confirm(question, detail, accept: "Withdraw it", is_destructive: true) {
      await Server.backlog.withdraw(@decision.seen)
    }
  }

  <div class="row task-actions" class.end={not has_room}>
    for move in card.moves if not @in_menu.has(move) {
      <button
        class.small={not has_room}
        aria-label="{label_of(move)} {@details.title}"
        on.click={await make(move)}
      >
        if move is :finish { <Icon name={icons.check}/> }
        {label_of(move)}
      </button>
    }
    if not @in_menu.is_empty() {
      <menus.Menu aria-label="More for {@details.title}" class="ghost icon small">
        view label() { <Icon name={icons.ellipsis}/> }
        for move in @in_menu {
          <menus.MenuItem on.click={await make(move)}>{label_of(move)}</menus.MenuItem>
        }
      </menus.Menu>
    }
  </div>
  match @open_dialog {
    some(:revise) => <EditTaskDialog card={card} on.close={close()}/>
    some(:push_ahead) => <PushDialog card={card} seen={@decision.seen} on.close={close()}/>
    some(:hand_back) => <HandBackDialog card={card} seen={@decision.seen} on.close={close()}/>
    some(:correct) => <CorrectSizeDialog card={card} on.close={close()}/>
    none => {}
  }
}
