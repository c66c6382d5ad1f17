// The sums that say what each kind is owed.
import fields
import extra/data_table
import ../../share/ledger { Hundredths }
import ../../share/words
import ../../share/work { Kind }
import ../../src/mix { Report }
import ./task_card { KindBadge }

data AccountRow {
  kind: Kind,
  share: Int,
  due: Hundredths,
  taken: Int,
  urgent: Int,
  owed: Hundredths,
}

AccountRow is fields.Fields

fn row_for(report: Report, kind: Kind) -> AccountRow {
  account = report.rota.ledger.account(kind)
  AccountRow {
    kind,
    share: report.rota.shares.percent(kind),
    due: account.earned,
    taken: account.spent_points,
    urgent: report.urgent_points[Int(kind)],
    owed: report.rota.ledger.owed(kind),
  }
}

pub view AccountsTable(report: Report) {
  live columns = [
    data_table.column("kind", "Kind"),
    data_table.column("share", "Share now"),
    data_table.column("due", "Due"),
    data_table.column("taken", "Taken"),
    data_table.column("urgent", "Of that, urgent"),
    data_table.column("owed", "Balance"),
  ]
  live rows = Kind.all.map(kind => row_for(report, kind))
  live table = data_table.table(@rows, row => row.kind.name, @columns)

  <data_table.Table table={@table} label="Accounts">
    view cell(row, field) {
      match field {
        "kind" => <KindBadge kind={row.kind}/>
        "share" => "{row.share}%"
        "due" => "{words.decimal(row.due)}"
        "owed" => <strong>{words.standing(row.owed)}</strong>
        else => "{@table.cell_text(row, field)}"
      }
    }
  </data_table.Table>
}
