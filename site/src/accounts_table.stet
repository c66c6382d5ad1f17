// The sums that say what each kind is owed.
import fields
import extra/data_table { Column }
import ../../share/carry
import ../../share/ledger { Amounts, Hundredths, Ledger, Shares }
import ../../share/words
import ../../share/work { Kind }
import ../../src/mix { AllTime }
import ../../src/periods { Closed }
import ../../src/state { Figures }
import ./badges { KindBadge }

data AccountRow {
  kind: Kind,
  share: Int,
  brought_forward: Hundredths,
  due: Hundredths,
  taken: Int,
  urgent: Int,
  adjustments: Hundredths,
  owed: Hundredths,
  written_off: Hundredths = 0,
  carried: Hundredths = 0,
}

AccountRow is fields.Fields

fn row_for(accounts: Ledger, urgent_points: Amounts, shares: Shares, kind: Kind) -> AccountRow {
  account = accounts.account(kind)
  AccountRow {
    kind,
    share: shares.percent(kind),
    brought_forward: account.brought_forward,
    due: account.earned,
    taken: account.spent_points,
    urgent: urgent_points.get(kind),
    adjustments: account.adjustments,
    owed: accounts.owed(kind),
  }
}

fn period_columns(share_label: Str) -> List<Column> {
  [
    data_table.column("kind", "Kind"),
    data_table.column("share", share_label),
    data_table.column("brought_forward", "Brought forward"),
    data_table.column("due", "Due"),
    data_table.column("taken", "Taken"),
    data_table.column("urgent", "Of that, urgent"),
    data_table.column("adjustments", "Adjustments"),
    data_table.column("owed", "Balance"),
  ]
}

// All time counts the tasks themselves, so nothing is brought forward or adjusted. What has been
// written off goes just before the balance, which it's part of.
fn all_time_columns() -> List<Column> {
  var columns = period_columns("Share now")
  columns.retain(column => column.field is not ("brought_forward" | "adjustments"))
  columns.insert(columns.size - 1, written_off_column())
  columns
}

fn written_off_column() -> Column { data_table.column("written_off", "Written off") }

pub view OpenAccounts(figures: Figures, shares: Shares) {
  live rows = Kind.all.map(kind => row_for(figures.ledger, figures.urgent_points, shares, kind))

  <AccountsTable rows={@rows} columns={period_columns("Share now")}/>
}

pub view ClosedAccounts(period: Closed) {
  live columns = period_columns("Share at close")
    + [written_off_column(), data_table.column("carried", "Carried")]
  live rows = Kind.all.map(kind => AccountRow {
    ..row_for(period.figures.ledger, period.figures.urgent_points, period.shares, kind),
    written_off: carry.written_off(period.figures.ledger, period.carried).get(kind),
    carried: period.carried.get(kind),
  })

  <AccountsTable rows={@rows} columns={@columns}/>
}

pub view AllTimeAccounts(totals: AllTime, shares: Shares) {
  live rows = Kind.all.map(kind => AccountRow {
    ..row_for(totals.ledger, totals.urgent_points, shares, kind),
    written_off: totals.written_off.get(kind),
    owed: totals.ledger.owed(kind) - totals.written_off.get(kind),
  })

  <AccountsTable rows={@rows} columns={all_time_columns()}/>
}

view AccountsTable(rows: List<AccountRow>, columns: List<Column>) {
  live table = data_table.table(rows, row => row.kind.name, columns)

  <data_table.Table table={@table} label="Accounts">
    view cell(row, field) {
      match field {
        "kind" => <KindBadge kind={row.kind}/>
        "share" => "{row.share}%"
        "brought_forward" => "{words.signed(row.brought_forward)}"
        "due" => "{words.decimal(row.due)}"
        "adjustments" => "{words.signed(row.adjustments)}"
        "owed" => <strong>{words.standing(row.owed)}</strong>
        "written_off" => "{words.signed(row.written_off)}"
        "carried" => "{words.signed(row.carried)}"
        else => "{@table.cell_text(row, field)}"
      }
    }
  </data_table.Table>
  <small class="muted">{words.signs}</small>
}
