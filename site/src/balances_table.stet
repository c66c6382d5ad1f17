// The table in which a dialog shows what it would do to the balances.
import fields
import extra/data_table
import ../../share/ledger { Amounts }
import ../../share/words
import ../../share/work { Kind }
import ./badges { KindBadge }

// `amounts` is none until there's enough to work them out from.
pub data BalanceColumn { heading: Text, amounts: Amounts? }

data KindRow { kind: Kind }

KindRow is fields.Fields

pub view BalancesTable(label: Str, columns: List<BalanceColumn>) {
  live rows = Kind.all.map(kind => KindRow { kind })
  live all_columns = [data_table.column("kind", "Kind", sortable: false)] + columns.map(it => {
    data_table.column(it.heading, it.heading, sortable: false, numeric: true, has_data: false)
  })

  live table = data_table.table(@rows, row => row.kind.name, @all_columns)

  <data_table.Table table={@table} label={label} cards={false}>
    view cell(row, field) {
      match columns.first_where(it => it.heading == field) {
        some(column) => "{column.amounts.map(it => words.signed(it.get(row.kind))) else "?"}"
        none => <KindBadge kind={row.kind}/>
      }
    }
  </data_table.Table>
  <small class="muted">{words.signs}</small>
}
