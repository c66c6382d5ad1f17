// Where the owner sets the shares, and sees what they would do to the order.
import editing { Draft }
import widgets/dialog
import ../../share/ledger { Percent }
import ../../share/rota { Rota }
import ../../share/words
import ../../share/work { Kind }
import ../../src/steering

pub view ChangeShares(current: Rota) {
  var is_open = false

  <button class="small end" on.click={@is_open = true}>"Change shares"</button>
  if @is_open {
    <SharesDialog current={current} on.close={@is_open = false}/>
  }
}

view SharesDialog(current: Rota, on.close) {
  var draft = Draft.of(current.shares)
  live typed = [typed_share(@draft.legal), typed_share(@draft.service), typed_share(@draft.upkeep)]
  live total: Int = @typed.sum(it => it else 0)

  <dialog.AlertDialog aria-label="The shares" on.close={on.close()}>
    <form
      edits={edit @draft}
      key={1}
      on.submit={
        await Server.steering.set_shares(form)
        on.close()
      }
    >
      <h2>"Share out the team's effort"</h2>
      <p class="muted">"New shares count from the next task. What's already owed stays owed."</p>
      <div class="shares">
        <ShareField kind={:legal} percent={edit @draft.legal}/>
        <ShareField kind={:service} percent={edit @draft.service}/>
        <ShareField kind={:upkeep} percent={edit @draft.upkeep}/>
      </div>
      <div class="outcome" role="status">
        if @draft.value() is some(shares) {
          <Preview proposed={Rota { ..copy current, shares }}/>
        } else if @typed.any(it => it is none) {
          <p class="alert warning">"Each share has to be a whole number from 0 to 100."</p>
        } else if @total < 100 {
          <p class="alert warning">"That's {@total}%, which leaves {100 - @total}% to give out."</p>
        } else if @total > 100 {
          <p class="alert warning">"That's {@total}%, which is {@total - 100}% too much."</p>
        }
      </div>
      <footer>
        <button type="button" on.click={on.close()}>"Cancel"</button>
        <button class="primary">"Save shares"</button>
      </footer>
    </form>
  </dialog.AlertDialog>
}

// A blank counts as 0, so that the form can say how much is left for it.
fn typed_share(field: Draft<Percent>) -> Percent? {
  if field.text().is_blank() { some(0) } else { field.value() }
}

view ShareField(kind: Kind, edit percent: Draft<Percent>) {
  <div class={kind.name}>
    <label>
      {kind.short_label}
      <span class="input">
        <input
          type="number"
          aria-label={kind.short_label}
          min="0"
          max="100"
          value={edit @percent}
          required
        />
        <span>"%"</span>
      </span>
    </label>
  </div>
}

view Preview(proposed: Rota) {
  live turns = proposed.forecast(12)

  if @turns.is_empty() {
    <p class="alert success">"That adds up to 100%."</p>
  } else {
    <small class="muted">"The coming turns, and their points, would be:"</small>
    <ol class="preview">
      for ticket in @turns key ticket.number {
        <li
          class={ticket.kind.name}
          aria-label="{ticket.kind.short_label}, {words.points(ticket.points)}"
        >
          "{ticket.points}"
        </li>
      }
    </ol>
  }
}
