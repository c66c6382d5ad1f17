// The dialogs in which a task is described.
import editing { Draft }
import widgets/dialog
import widgets/toasts
import ../../share/words
import ../../share/work { Details, Kind, Reason, sizes }
import ../../src/backlog
import ./layout { Field }

pub view NewTaskDialog(on.close) {
  var draft = Draft<Details>.blank()

  <dialog.AlertDialog aria-label="Add a task" on.close={on.close()}>
    <form
      edits={edit @draft}
      key={1}
      on.submit={
        number = await Server.backlog.add(form)
        form.reset()
        toasts.show("Task #{number} has joined the queue.", kind: :success)
        on.close()
      }
    >
      <h2>"Add a task"</h2>
      <TaskFields details={edit @draft}/>
      <footer>
        <button type="button" on.click={on.close()}>"Cancel"</button>
        <button class="primary">"Add task"</button>
      </footer>
    </form>
  </dialog.AlertDialog>
}

pub view PushDialog(details: Details, on.push: Reason, on.close) {
  fn push(reason: Reason) { await on.push(reason) }

  <dialog.AlertDialog aria-label="Urgent work" on.close={on.close()}>
    <form
      on.submit={
        await push(form)
        form.reset()
        on.close()
      }
    >
      <h2>"Push “{details.title}” ahead?"</h2>
      <p class="muted">
        "It will go before everything but earlier urgent work. {details.kind.short_label} will be "
        "charged its {words.points(details.points)}, so the other kinds catch up afterward."
      </p>
      <Field label="Why is it urgent?" name="reason" required autofocus autocomplete="off"/>
      <footer>
        <button type="button" on.click={on.close()}>"Cancel"</button>
        <button class="primary">"Push it ahead"</button>
      </footer>
    </form>
  </dialog.AlertDialog>
}

view TaskFields(edit details: Draft<Details>) {
  <Field label="Title" value={edit @details.title} required autofocus autocomplete="off"/>
  <fieldset class="choices" name="kind">
    <legend>"Kind of work"</legend>
    for kind in Kind.all {
      <label class={kind.name}>
        <input type="radio" name="kind" value={kind} checked={edit @details.kind} required/>
        {kind.short_label}
      </label>
    }
  </fieldset>
  <fieldset class="choices" name="points">
    <legend>"Size in points"</legend>
    for size in sizes {
      <label>
        <input type="radio" name="points" value={size} checked={edit @details.points} required/>
        "{size}"
      </label>
    }
  </fieldset>
  <div><label>"Notes (optional)" <textarea value={edit @details.notes}></textarea></label></div>
}
