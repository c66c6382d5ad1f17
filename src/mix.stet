// The figures behind the charts.
import time
import server/backend { Now, User }
import ../share/ledger { Amounts, Charge, Ledger }
import ../share/rota { Rota }
import ../share/work { Kind, Points }
import ./access
import ./saved_period { ClosedPeriod }
import ./saved_task { Task }
import ./state { Entry, Figures, State }

const weeks_shown = 12
const turns_shown = 40

// A list of points has an amount for each kind, in order.
pub data Week { monday: time.Date, points: List<Int> }

// `ledger` counts each task that's now taken, whichever period it's in.
pub data AllTime { ledger: Ledger, urgent_points: Amounts, written_off: Amounts }

// Something that moved the balances. A refund or a correction here is always an adjustment.
pub type Step =
  | turn(Charge)
  | refund(Charge)
  | correction(was: Charge, points: Points)
  | close(name: Text, carried: Amounts)

// `balances` has the accounts before the latest `steps`, and then after each of them.
pub data Report {
  rota: Rota,
  open: Figures,
  began_at: Moment?,
  all_time: AllTime,
  weeks: List<Week>,
  steps: List<Step>,
  balances: List<Ledger>,
}

export query report(user: User, now: Now, db: State) -> Report {
  rows = access.tasks_with(db, user, :done) + access.tasks_with(db, user, :in_progress)
  taken = rows.map(row => row.1)
  steps = steps_in(access.account_entries(db, user))
  first = first_shown(steps)
  Report {
    rota: access.current_rota(db, user),
    open: access.open_figures(db, user),
    began_at: access.period_start(db, user, db.open_period()),
    all_time: all_time(taken, access.closed_periods(db, user)),
    weeks: latest_weeks(taken, now),
    steps: steps[first..],
    balances: balances_through(steps)[first..],
  }
}

fn all_time(taken: [Task], closed: [(Int, ClosedPeriod)]) -> AllTime {
  var ledger = Ledger {}
  for charge in taken.filter_map(task => task.charge()) { ledger = ledger.charged(charge) }

  urgent = points_by_kind(taken, task => task.urgency is not none)
  AllTime {
    ledger,
    urgent_points: Amounts.by(kind => urgent[Int(kind)]),
    written_off: Amounts.by(kind => closed.sum(row => row.1.written_off(kind))),
  }
}

fn latest_weeks(taken: [Task], now: Moment) -> List<Week> {
  List
    .filled_by(weeks_shown, weeks_ago => {
      monday = monday_of(now - 168h * weeks_ago)
      points =
        points_by_kind(taken, task => task.turn() is some(turn) and monday_of(turn.at) == monday)
      Week { monday, points }
    })
    .reversed()
}

fn monday_of(at: Moment) -> time.Date { time.date(at).monday() }

// This reads the log, since a task forgets a closed period's turn once it's handed back.
fn steps_in(entries: [Entry]) -> List<Step> {
  var steps = List<Step?>()
  var open_turns = Map<Int?, Int>()  // By task, the places in `steps` of the open period's turns.
  for entry in entries {
    match entry.event {
      :taken(charge, _, _) => {
        open_turns[entry.task_number] = steps.size
        steps.push(Step.turn(charge))
      }
      :handed_back(charge) => match open_turns.swap_remove(entry.task_number) {
        some(place) => steps[place] = none
        none => steps.push(Step.refund(charge))
      }
      :corrected(was, points, _) => match open_turns.get(entry.task_number) {
        some(place) => steps[place] = Step.turn(Charge { ..was, points })
        none => steps.push(Step.correction(was, points))
      }
      :period_closed(name, carried, _) => {
        open_turns.clear()
        steps.push(Step.close(name, carried))
      }
      else => {}
    }
  }

  steps.filter_map(step => step)
}

// The chart begins just after the latest turn that's too old for it.
fn first_shown(steps: [Step]) -> Int {
  var turns = 0
  for place, step in reverse steps {
    if step is :turn(_) { turns += 1 }
    if turns > turns_shown { return place + 1 }
  }

  0
}

fn balances_through(steps: [Step]) -> List<Ledger> {
  var balances: List<Ledger> = [Ledger {}]
  for place, step in steps {
    balances.push(match step {
      :turn(charge) => balances[place].charged(charge)
      :refund(charge) => balances[place].adjusted(charge.refund())
      :correction(was, points) => balances[place].adjusted(was.correction(points))
      :close(_, carried) => Ledger.bringing_forward(carried)
    })
  }

  balances
}

fn points_by_kind(taken: [Task], counts: fn(Task) -> Bool) -> List<Int> {
  var points = List.filled(Kind.all.size, 0)
  for task in taken {
    if counts(task) { points[Int(task.details.kind)] += task.details.points }
  }

  points
}
