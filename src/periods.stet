// Closing the open period, and looking back at the closed ones.
import calls { Seen }
import server/backend { Tx, User }
import ../share/carry
import ../share/ledger { Amounts, Ledger, Shares }
import ../share/work { Kind, PeriodName }
import ./access
import ./account
import ./promises { is_owner, is_valid_close, logged }
import ./saved_period { ClosedPeriod }
import ./state { Figures, State }

// `chosen` has what each kind that's owed will carry, in hundredths of a point, and 0 for the rest.
// allow(mass-assignment): the figures that the owner saw are only compared with the saved ones.
export mutation close(
  edit db: State,
  edit tx: Tx,
  seen: Seen<Figures>,
  name: PeriodName,
  chosen: Amounts,
) {
  claim succeeds == (is_owner(tx) and is_valid_close(old db, seen.value, chosen))

  // It freezes the figures that the owner saw, and carries what they chose.
  claim if succeeds {
    db.periods.row(seen.value.period) is some(closed)
      and closed.name == name
      and closed.ledger == seen.value.ledger
      and closed.urgent_points == seen.value.urgent_points
      and carry.is_shared_out(closed.ledger, chosen, closed.carried)
  }

  claim if succeeds {
    db.periods.row(seen.value.period) is some(closed)
      and db.log.row((old db).log.size() + 1)?.event is some(event)
      and logged(old db, db, none, event)
      and event is :period_closed(logged_name, carried, written_off)
      and logged_name == name
      and carried == closed.carried
      and every kind: Kind {
        carried.get(kind) + written_off.get(kind) == closed.ledger.owed(kind)
      }
  }

  access.permit(tx, :close_period)
  figures = db.open_figures()
  seen.check_unchanged(
    figures,
    if seen.value.period == figures.period {
      "The figures have changed, so nothing was closed. Check them, and confirm again."
    } else {
      "That period has already been closed. These are the figures of the one that's open now."
    },
  )

  for kind in Kind.all {
    if not carry.may_choose(db.ledger, kind, chosen.get(kind)) {
      fail calls.invalid("{kind.short_label} can only carry from 0 to all that it's owed.")
    }
  }

  carried = carry.carried(db.ledger, chosen)
  db.periods.insert(figures.period, ClosedPeriod {
    name,
    closed_at: tx.now,
    closer_id: tx.user_id,
    shares: db.shares,
    ledger: db.ledger,
    urgent_points: figures.urgent_points,
    carried,
  })

  db.record(tx, none, :period_closed(name, carried, carry.written_off(db.ledger, carried)))
  db.ledger = Ledger.bringing_forward(carried)
}

pub data Heading { key number: Int, name: Text, began_at: Moment, closed_at: Moment }

pub data Closed {
  heading: Heading,
  closer: Text,
  shares: Shares,
  figures: Figures,
  carried: Amounts,
}

// The newest is first.
export query list(user: User, db: State) -> List<Heading> {
  access.closed_periods(db, user).map(row => heading_of(db, user, row.0, row.1)).reversed()
}

export query show(user: User, db: State, number: Int) -> Closed {
  period = access.closed_period(db, user, number)
  Closed {
    heading: heading_of(db, user, number, period),
    closer: account.name_of(db, period.closer_id),
    shares: period.shares,
    figures: Figures { period: number, ledger: period.ledger, urgent_points: period.urgent_points },
    carried: period.carried,
  }
}

fn heading_of(db: State, user: User, number: Int, period: ClosedPeriod) -> Heading {
  began_at = access.period_start(db, user, number) else panic("a close is in the log")
  Heading { number, name: period.name, began_at, closed_at: period.closed_at }
}
