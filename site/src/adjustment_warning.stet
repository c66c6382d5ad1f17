// What an owner is told before they correct or hand back a task of a closed period.
import ../../share/ledger { Difference }
import ../../src/adjustments { ClosedTurn }
import ./balances_table { BalanceColumn, BalancesTable }

// `difference` is none until a correction's size has been chosen.
pub view AdjustmentWarning(turn: ClosedTurn, difference: Difference?) {
  live columns: List<BalanceColumn> = [
    BalanceColumn { heading: "Balance now", amounts: turn.accounts.balances() },
    BalanceColumn {
      heading: "Afterward",
      amounts: difference.map(it => turn.accounts.adjusted(it).balances()),
    },
  ]

  <p class="alert warning" role="alert">
    "It was taken in “{turn.period_name}”, which has closed. What was written off stays written off."
  </p>
  <BalancesTable label="The balances that would result" columns={@columns}/>
}
