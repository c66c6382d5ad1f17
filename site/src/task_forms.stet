// The dialogs in which a task is described, or a move on it is confirmed. Each calls the server
// itself, and then `on.close`.
//
// A push and a hand-back are decided on the card, so their dialogs take its `seen`, and a change
// from before they opened stops a press too. An edit and a correction start from the task as their
// form first shows it.
import calls { Seen }
import editing { Draft }
import icons { Icon }
import widgets/dialog
import widgets/toasts
import ../../share/words
import ../../share/work { Details, Kind, Lock, Points, Reason, sizes }
import ../../src/account
import ../../src/backlog
import ../../src/cards { Card, Summary }
import ../../src/corrections
import ../../src/steering
import ../../src/turns
import ./adjustment_warning { AdjustmentWarning }
import ./layout { Field }

pub view NewTask() {
  var is_open = false

  <button on.click={@is_open = true}><Icon name={icons.plus}/>"New task"</button>
  if @is_open { <NewTaskDialog on.close={@is_open = false}/> }
}

view NewTaskDialog(on.close) {
  var draft = Draft<Details>.blank()

  <dialog.AlertDialog aria-label="Add a task" on.close={on.close()}>
    <form
      edits={edit @draft}
      key={1}
      on.submit={
        number = await Server.backlog.add(form)
        form.reset()
        toasts.show("Task #{number} has joined the queue.", kind: :success)
        on.close()
      }
    >
      <h2>"Add a task"</h2>
      <TaskFields details={edit @draft} may_choose_kind={true}/>
      <footer>
        <button type="button" on.click={on.close()}>"Cancel"</button>
        <button class="primary">"Add task"</button>
      </footer>
    </form>
  </dialog.AlertDialog>
}

pub view EditTaskDialog(card: Card, on.close) {
  live me = Server.account.me()
  var draft = Draft.of(card.summary.details)

  <dialog.AlertDialog aria-label="Edit the task" on.close={on.close()}>
    <form
      edits={edit @draft}
      key={card.summary.number}
      on.submit={
        await Server.backlog.revise(card.summary.number, form)
        on.close()
      }
    >
      <h2>"Edit task #{card.summary.number}"</h2>
      <TaskFields
        details={edit @draft}
        may_choose_kind={@me?.may.has(:change_kind) == true}
        card={card}
      />
      <footer>
        <button type="button" on.click={on.close()}>"Cancel"</button>
        <button class="primary">"Save"</button>
      </footer>
    </form>
  </dialog.AlertDialog>
}

pub view PushDialog(card: Card, seen: Seen<Summary>, on.close) {
  live details = card.summary.details

  <dialog.AlertDialog aria-label="Urgent work" on.close={on.close()}>
    <form
      on.submit={
        await Server.steering.push_ahead(seen, form)
        form.reset()
        on.close()
      }
    >
      <h2>"Push “{@details.title}” ahead?"</h2>
      <p class="muted">
        "It will go before everything but earlier urgent work. {@details.kind.short_label} will be "
        "charged its {words.points(@details.points)}, so the other kinds catch up afterward."
      </p>
      <Field label="Why is it urgent?" name="reason" required autofocus autocomplete="off"/>
      <footer>
        <button type="button" on.click={on.close()}>"Cancel"</button>
        <button class="primary">"Push it ahead"</button>
      </footer>
    </form>
  </dialog.AlertDialog>
}

// This isn't a `dialog.confirm`, since the balances that it shows may change while it's open.
pub view HandBackDialog(card: Card, seen: Seen<Summary>, on.close) {
  live details = card.summary.details

  <dialog.AlertDialog aria-label="Handing the task back" on.close={on.close()}>
    <form
      on.submit={
        await Server.turns.hand_back(seen, was_warned: shows_warning(card))
        on.close()
      }
    >
      <h2>"Hand back “{@details.title}”?"</h2>
      <p class="muted">
        "It returns to its place in the queue, and {@details.kind.short_label} gets its "
        "{words.points(@details.points)} back."
      </p>
      if card.closed_turn is some(turn) {
        <AdjustmentWarning turn={turn} difference={turn.charge.refund()}/>
      }
      <footer>
        <button type="button" on.click={on.close()}>"Cancel"</button>
        <button class="primary">"Hand it back"</button>
      </footer>
    </form>
  </dialog.AlertDialog>
}

pub view CorrectSizeDialog(card: Card, on.close) {
  live decision = calls.deciding_on(card.summary)
  live details = card.summary.details
  var chosen: Points? = none

  <dialog.AlertDialog aria-label="Correcting the size" on.close={on.close()}>
    <form
      key={card.summary.number}
      on.submit={
        await Server.corrections.correct_size(@decision.seen, form, was_warned: shows_warning(card))
        form.reset()
        on.close()
      }
    >
      <h2>"Correct the size of “{@details.title}”"</h2>
      <p class="muted">
        "It's {card.summary.status.label.lower_ascii()}, and has {words.points(@details.points)}. "
        "{@details.kind.short_label} will be charged or refunded the difference."
      </p>
      <SizeRow legend="New size in points">
        view radio(size) {
          <SizeRadio size={size} on.change={@chosen = size} disabled={size == @details.points}/>
        }
      </SizeRow>
      if card.closed_turn is some(turn) {
        <AdjustmentWarning turn={turn} difference={@chosen.map(it => turn.charge.correction(it))}/>
      }
      <Field label="Why is it changing?" name="reason" required autocomplete="off"/>
      <footer>
        <button type="button" on.click={on.close()}>"Cancel"</button>
        <button class="primary">"Correct it"</button>
      </footer>
    </form>
  </dialog.AlertDialog>
}

// Whether the two dialogs above draw an AdjustmentWarning, without which the server refuses to
// adjust.
fn shows_warning(card: Card) -> Bool { card.closed_turn is not none }

// `card` is the task that's being edited, if it isn't a new one.
view TaskFields(edit details: Draft<Details>, may_choose_kind: Bool, card: read Card? = none) {
  live is_title_locked = card?.locks.has(:title) == true
  live is_size_locked = card?.locks.has(:size) == true

  <div class="title-field">
    <Field
      label="Title"
      value={edit @details.title}
      readonly={@is_title_locked}
      required
      autofocus
      autocomplete="off"
    />
    if @is_title_locked and card?.summary.details.title is some(saved) {
      <LockNote
        lock={:title}
        is_changed={@details.title.value() != saved}
        on.undo={@details.title.set(saved)}
      />
    }
  </div>
  <fieldset class="choices" name="kind" disabled={not may_choose_kind}>
    <legend>"Kind of work"</legend>
    for kind in Kind.all {
      <label class={kind.name}>
        <input type="radio" name="kind" value={kind} checked={edit @details.kind} required/>
        {kind.short_label}
      </label>
    }
    if not may_choose_kind {
      <small class="muted">"Only the product owner can change this."</small>
    }
  </fieldset>
  <SizeRow legend="Size in points">
    view radio(size) {
      <SizeRadio size={size} checked={edit @details.points} disabled={@is_size_locked}/>
    }
    if @is_size_locked and card?.summary.details.points is some(saved) {
      <LockNote
        lock={:size}
        is_changed={@details.points.value() != saved}
        on.undo={@details.points.set(saved)}
      />
    }
  </SizeRow>
  <div><label>"Notes (optional)" <textarea value={edit @details.notes}></textarea></label></div>
}

// The caller draws each SizeRadio, since only a form that edits a draft ties them to one.
view SizeRow(legend: Str, radio: view(Points), children: view() = view() {}) {
  <fieldset class="choices" name="points">
    <legend>{legend}</legend>
    for size in sizes { <label>radio(size) "{size}"</label> }
    children()
  </fieldset>
}

view SizeRadio(size: Points, ...input) {
  <input type="radio" name="points" value={size} required .../>
}

// A field can lock after it has been changed. The change stays until the person undoes it, so that
// Save never quietly saves a part of their edit.
view LockNote(lock: Lock, is_changed: Bool, on.undo) {
  <small class="muted" role="status">
    {lock.reason}
    if is_changed {
      " "
      <button type="button" class="link" on.click={on.undo()}>"Put the {lock.name} back"</button>
    }
  </small>
}
