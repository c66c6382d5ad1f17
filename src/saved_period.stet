// A closed period, as it's saved. It has all its own figures, since its tasks may change later.
import ../share/ledger { Amounts, Hundredths, Ledger, Shares }
import ../share/work { Kind, PeriodName }

// `shares` are those at its close, and `carried` has the balances that the next period began with.
pub data ClosedPeriod {
  name: PeriodName,
  closed_at: Moment,
  closer_id: Text,
  shares: Shares,
  ledger: Ledger,
  urgent_points: Amounts,
  carried: Amounts,
}

pub fn ClosedPeriod.written_off(self, kind: Kind) -> Hundredths {
  @ledger.owed(kind) - @carried.get(kind)
}
