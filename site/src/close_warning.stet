// What an owner is told before they correct or hand back a task of a closed period.
import fields
import extra/data_table
import ../../share/ledger { Ledger }
import ../../share/words
import ../../share/work { Kind }
import ../../src/adjustments { ClosedTurn }
import ./badges { KindBadge }

data BalanceRow { kind: Kind, now: Text, afterward: Text }

BalanceRow is fields.Fields

// `outcome` has the accounts that would result, once there's enough to work them out from.
pub view CloseWarning(turn: ClosedTurn, outcome: Ledger?) {
  live rows = Kind.all.map(kind => BalanceRow {
    kind,
    now: words.signed(turn.accounts.owed(kind)),
    afterward: outcome.map(it => words.signed(it.owed(kind))) else "?",
  })

  live columns = [
    data_table.column("kind", "Kind", sortable: false),
    data_table.column("now", "Balance now", sortable: false, numeric: true),
    data_table.column("afterward", "Afterward", sortable: false, numeric: true),
  ]
  live table = data_table.table(@rows, row => row.kind.name, @columns)

  <p class="alert warning" role="alert">
    "It was taken in “{turn.period_name}”, which has closed. What was written off stays written off."
  </p>
  <data_table.Table table={@table} label="The balances that would result" cards={false}>
    view cell(row, field) {
      if field == "kind" { <KindBadge kind={row.kind}/> } else { "{@table.cell_text(row, field)}" }
    }
  </data_table.Table>
  <small class="muted">{words.signs}</small>
}
