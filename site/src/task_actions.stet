// The buttons for a task. The server says which moves this person may make.
import calls
import icons { Icon }
import widgets/dialog
import widgets/menus
import widgets/toasts
import ../../src/access { Move }
import ../../src/backlog
import ../../src/cards { Card }
import ../../src/steering
import ../../src/turns
import ./task_forms { CorrectSizeDialog, EditTaskDialog, HandBackDialog, PushDialog }

table label_of(move: Move) -> Str {
  :finish     => "Finish"
  :reopen     => "Reopen"
  :hand_back  => "Hand back"
  :correct    => "Correct size"
  :push_ahead => "Push ahead"
  :put_back   => "Put back in line"
  :revise     => "Edit"
  :withdraw   => "Withdraw"
  :restore    => "Restore"
}

// Unless it `has_room`, every move but Finish goes in a menu.
pub view TaskActions(card: Card, has_room: Bool = false) {
  live decision = calls.deciding_on(card.summary)
  live details = card.summary.details
  live in_menu = card.moves.filter(move => not has_room and move != :finish)
  var is_pushing = false
  var is_editing = false
  var is_correcting = false
  var is_handing_back = false

  fn make(move: Move) {
    match move {
      :finish => await finish()
      :reopen => await Server.turns.reopen(@decision.seen)
      :hand_back => @is_handing_back = true
      :correct => @is_correcting = true
      :push_ahead => @is_pushing = true
      :put_back => await Server.steering.put_back(@decision.seen)
      :revise => @is_editing = true
      :withdraw => await withdraw()
      :restore => await Server.backlog.restore(@decision.seen)
    }
  }

  fn finish() {
    news = "#{card.summary.number} is done."
    await Server.turns.finish(@decision.seen)
    toasts.show(news, kind: :success)
  }

  fn hand_back() {
    await Server.turns.hand_back(@decision.seen, was_warned: card.closed_turn is not none)
  }

  fn withdraw() {
    detail = "It leaves the queue, and only the product owner can restore it."
    question = "Withdraw “{@details.title}”?"
    if await dialog.confirm(question, detail, accept: "Withdraw it", is_destructive: true) {
      await Server.backlog.withdraw(@decision.seen)
    }
  }

  <div class="row task-actions" class.end={not has_room}>
    for move in card.moves if not @in_menu.has(move) {
      <button
        class.small={not has_room}
        aria-label="{label_of(move)} {@details.title}"
        on.click={await make(move)}
      >
        if move is :finish { <Icon name={icons.check}/> }
        {label_of(move)}
      </button>
    }
    if not @in_menu.is_empty() {
      <menus.Menu aria-label="More for {@details.title}" class="ghost icon small">
        view label() { <Icon name={icons.ellipsis}/> }
        for move in @in_menu {
          <menus.MenuItem on.click={await make(move)}>{label_of(move)}</menus.MenuItem>
        }
      </menus.Menu>
    }
  </div>
  if @is_editing {
    <EditTaskDialog card={card} on.close={@is_editing = false}/>
  }
  if @is_correcting {
    <CorrectSizeDialog card={card} on.close={@is_correcting = false}/>
  }
  if @is_handing_back {
    <HandBackDialog card={card} on.confirm={await hand_back()} on.close={@is_handing_back = false}/>
  }
  if @is_pushing {
    <PushDialog
      details={@details}
      on.push={await Server.steering.push_ahead(@decision.seen, value)}
      on.close={@is_pushing = false}
    />
  }
}
