// The figures behind the charts.
import time
import server/backend { Now, User }
import ../share/ledger { Amounts, Ledger }
import ../share/rota { Rota }
import ../share/work { Kind }
import ./access
import ./saved_period { ClosedPeriod }
import ./saved_task { Task }
import ./state { Figures, State }

const weeks_shown = 12
const turns_shown = 40

// A list of points has an amount for each kind, in order.
pub data Week { monday: time.Date, points: List<Int> }

// `ledger` counts each task that's now taken, whichever period it's in.
pub data AllTime { ledger: Ledger, urgent_points: Amounts, written_off: Amounts }

// `balances` has the accounts before the latest turns, and then after each of them.
pub data Report {
  rota: Rota,
  open: Figures,
  began_at: Moment?,
  all_time: AllTime,
  weeks: List<Week>,
  balances: List<Ledger>,
}

export query report(user: User, now: Now, db: State) -> Report {
  rows = access.tasks_with(db, user, :done) + access.tasks_with(db, user, :in_progress)
  taken = rows.map(row => row.1).sorted_by(task => task.turn()?.entry_number else 0)
  Report {
    rota: access.current_rota(db, user),
    open: access.open_figures(db, user),
    began_at: access.period_start(db, user, db.open_period()),
    all_time: all_time(taken, access.closed_periods(db, user)),
    weeks: latest_weeks(taken, now),
    balances: latest_balances(taken),
  }
}

fn all_time(taken: [Task], closed: [(Int, ClosedPeriod)]) -> AllTime {
  var ledger = Ledger {}
  for charge in taken.filter_map(task => task.charge()) { ledger = ledger.charged(charge) }

  urgent = points_by_kind(taken, task => task.urgency is not none)
  AllTime {
    ledger,
    urgent_points: Amounts.by(kind => urgent[Int(kind)]),
    written_off: Amounts.by(kind => closed.sum(row => row.1.written_off(kind))),
  }
}

fn latest_weeks(taken: [Task], now: Moment) -> List<Week> {
  List
    .filled_by(weeks_shown, weeks_ago => {
      monday = monday_of(now - 168h * weeks_ago)
      points =
        points_by_kind(taken, task => task.turn() is some(turn) and monday_of(turn.at) == monday)
      Week { monday, points }
    })
    .reversed()
}

fn monday_of(at: Moment) -> time.Date { time.date(at).monday() }

fn latest_balances(taken: [Task]) -> List<Ledger> {
  var balances: List<Ledger> = [Ledger {}]
  for turn, charge in taken.filter_map(task => task.charge()) {
    balances.push(balances[turn].charged(charge))
  }

  balances[max(0, taken.size - turns_shown)..]
}

fn points_by_kind(taken: [Task], counts: fn(Task) -> Bool) -> List<Int> {
  var points = List.filled(Kind.all.size, 0)
  for task in taken {
    if counts(task) { points[Int(task.details.kind)] += task.details.points }
  }

  points
}
