// Where the owner closes the open period, and sees what would be carried and written off.
import calls
import widgets/dialog
import widgets/toasts
import ../../share/carry
import ../../share/ledger { Amounts, Hundredths, Ledger }
import ../../share/words
import ../../share/work { Kind, PeriodName }
import ../../src/periods
import ../../src/state { Figures }
import ./balances_table { BalanceColumn, BalancesTable }
import ./layout { Field }

pub view ClosePeriod(figures: Figures) {
  var is_open = false

  <button class="small" on.click={@is_open = true}>"Close the period"</button>
  if @is_open {
    <CloseDialog figures={figures} on.close={@is_open = false}/>
  }
}

view CloseDialog(figures: Figures, on.close) {
  live decision = calls.deciding_on(figures)
  live accounts = figures.ledger
  var first_period = figures.period
  var typed = Map<Kind, Text>()
  live unfit = Kind.all.filter(kind => amount_for(@accounts, @typed, kind) is none)
  live chosen = amounts_for(@accounts, @typed)

  fn confirm(name: PeriodName) {
    amounts = @chosen else fail calls.invalid_fields(
      @unfit.map(kind => calls.invalid(limits(@accounts, kind), field: kind.name))
    )
    await Server.periods.close(@decision.seen, name, amounts)
    toasts.show("“{name}” is closed, and the next period has begun.", kind: :success)
  }

  <dialog.AlertDialog aria-label="Closing the period" on.close={on.close()}>
    // What was typed for one period's balances mustn't come back for another's.
    // allow(unchecked-edit): the amounts are suggestions, and `decision` covers what they're from.
    <form
      data-never-store=""
      on.submit={
        await confirm(form)
        on.close()
      }
    >
      <h2>"Close the open period"</h2>
      if figures.period != @first_period {
        <p class="alert warning">
          "A period has been closed since you opened this form, so it's now for the one after."
        </p>
      }
      <p class="muted">
        "The team has taken {words.points(@accounts.total_points())} in it, "
        "{figures.urgent_points.total()} of them urgent."
      </p>
      <Field label="Its name" name="name" required autofocus autocomplete="off"/>
      for kind in Kind.all if @accounts.owed(kind) > 0 {
        <Field
          label="Points that {kind.short_label} carries"
          name={kind.name}
          inputmode="decimal"
          autocomplete="off"
          value={@typed.get(kind) else words.decimal(@accounts.owed(kind))}
          on.input={@typed[kind] = value}
        />
      }
      <Outcome accounts={@accounts} chosen={@chosen}/>
      <p><strong>"A close can't be undone."</strong> " The next period begins at once."</p>
      <footer>
        <button type="button" on.click={on.close()}>"Cancel"</button>
        <button class="primary">"Close this period"</button>
      </footer>
    </form>
  </dialog.AlertDialog>
}

type ExactPoints = Decimal(2)

// Some phones' keypads have only a comma. "1,000" may mean a thousand, so it isn't read as 1.
fn read_amount(text: Str) -> Hundredths? {
  is_decimal_comma = text.cut(',').1 is some(fraction) and fraction.size <= 2
  ExactPoints.read(if is_decimal_comma { text.replace(",", ".") } else { Text(text) })?.units
}

// A kind carries all that it's owed until something else is typed. It's none if that doesn't fit.
fn amount_for(accounts: Ledger, typed: Map<Kind, Text>, kind: Kind) -> Hundredths? {
  if accounts.owed(kind) <= 0 { return 0 }
  text = typed.get(kind) else return accounts.owed(kind)
  amount = try read_amount(text.trim())
  if carry.may_choose(accounts, kind, amount) { amount } else { none }
}

fn amounts_for(accounts: Ledger, typed: Map<Kind, Text>) -> Amounts? {
  Amounts {
    legal: try amount_for(accounts, typed, :legal),
    service: try amount_for(accounts, typed, :service),
    upkeep: try amount_for(accounts, typed, :upkeep),
  }
}

fn limits(accounts: Ledger, kind: Kind) -> Text {
  "Enter from 0 to {words.decimal(accounts.owed(kind))}, to a hundredth of a point."
}

view Outcome(accounts: Ledger, chosen: Amounts?) {
  live carried = chosen.map(it => carry.carried(accounts, it))
  live written_off = @carried.map(it => carry.written_off(accounts, it))
  live columns: List<BalanceColumn> = [
    BalanceColumn { heading: "Balance", amounts: accounts.balances() },
    BalanceColumn { heading: "Carried", amounts: @carried },
    BalanceColumn { heading: "Written off", amounts: @written_off },
  ]

  <BalancesTable label="What the close will do" columns={@columns}/>
}
