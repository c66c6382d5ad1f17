// A period's accounts. Each task that's taken is charged to its own kind, and every kind earns its
// share of that task's points. A kind is owed what it has earned and not yet spent, on top of what
// earlier periods have left it.
import bytes { Bytes }
import json { Json }
import ./work { Kind, Points }

pub type Percent = Int where 0 <= it <= 100, "Enter a whole percentage from 0 to 100."

pub data Shares { legal: Percent, service: Percent, upkeep: Percent }
  where legal + service + upkeep == 100, "The shares have to add up to 100%."

pub fn Shares.percent(self, kind: Kind) -> Percent {
  match kind {
    :legal => @legal
    :service => @service
    :upkeep => @upkeep
  }
}

// Hundredths of a point. A percentage of any task is a whole number of them, so nothing is rounded.
pub type Hundredths = Int

// One task's entry in the accounts, with the shares that held when it was taken.
pub data Charge { kind: Kind, points: Points, shares: Shares }

// The points by which a charge changes, when its task is handed back or corrected.
pub data Difference { kind: Kind, points: Int, shares: Shares }

pub fn Charge.refund(self) -> Difference {
  Difference { kind: @kind, points: -@points, shares: @shares }
}

pub fn Charge.correction(self, new_size: Points) -> Difference {
  Difference { kind: @kind, points: new_size - @points, shares: @shares }
}

// A number for each kind.
pub data Amounts { legal: Int = 0, service: Int = 0, upkeep: Int = 0 }

pub fn Amounts.by(amount: fn(Kind) -> Int) -> Amounts {
  Amounts { legal: amount(:legal), service: amount(:service), upkeep: amount(:upkeep) }
}

pub fn Amounts.get(self, kind: Kind) -> Int {
  match kind {
    :legal => @legal
    :service => @service
    :upkeep => @upkeep
  }
}

pub fn Amounts.total(self) -> Int { @legal + @service + @upkeep }

// `earned` and `spent_points` count only the period's own tasks. `adjustments` is for earlier
// periods' tasks that were handed back or corrected in this one.
pub data Account {
  earned: Hundredths = 0,
  spent_points: Int = 0,
  brought_forward: Hundredths = 0,
  adjustments: Hundredths = 0,
}

pub data Ledger {
  legal: Account = Account {},
  service: Account = Account {},
  upkeep: Account = Account {},
}

// These are saved, and the whole team may see every part of them.
pub Shares is Json
pub Amounts is Json
pub Ledger is Json

// Saved data and replies still call adjustments by their first name.
pub Account is Json { adjustments as "refunds" }
pub Account is Bytes { adjustments as "refunds" }

// The accounts of a period that has just begun.
pub fn Ledger.bringing_forward(carried: Amounts) -> Ledger {
  claim every kind: Kind { result.owed(kind) == carried.get(kind) }

  Ledger {
    legal: Account { brought_forward: carried.legal },
    service: Account { brought_forward: carried.service },
    upkeep: Account { brought_forward: carried.upkeep },
  }
}

pub fn Ledger.account(self, kind: Kind) -> Account {
  match kind {
    :legal => @legal
    :service => @service
    :upkeep => @upkeep
  }
}

// How far a kind is short of its share. It's negative for one that's ahead.
pub fn Ledger.owed(self, kind: Kind) -> Hundredths {
  account = @account(kind)
  account.brought_forward + account.earned - 100 * account.spent_points + account.adjustments
}

pub fn Ledger.balances(self) -> Amounts { Amounts.by(kind => @owed(kind)) }

pub fn Ledger.total_points(self) -> Int {
  @legal.spent_points + @service.spent_points + @upkeep.spent_points
}

// This stays at 0, since what some kinds are owed is exactly what the others are ahead by.
pub fn Ledger.total_owed(self) -> Hundredths { @owed(:legal) + @owed(:service) + @owed(:upkeep) }

pub fn Ledger.charged(self, charge: Charge) -> Ledger {
  claim every kind: Kind {
    result.owed(kind)
      == @owed(kind)
        + charge.points * charge.shares.percent(kind)
        - (if kind == charge.kind { charge.points * 100 } else { 0 })
  }

  claim result.total_owed() == @total_owed()

  @posted(charge.kind, charge.points, charge.shares)
}

// For one of this period's own tasks. It changes what's due and taken.
pub fn Ledger.amended(self, difference: Difference) -> Ledger {
  @posted(difference.kind, difference.points, difference.shares)
}

// For a task of a closed period. It moves the balances as far, but not what's due or taken.
pub fn Ledger.adjusted(self, difference: Difference) -> Ledger {
  claim every kind: Kind {
    result.account(kind).adjustments
      == @account(kind).adjustments
        + difference.points * difference.shares.percent(kind)
        - (if kind == difference.kind { difference.points * 100 } else { 0 })
  }

  change = Ledger {}.amended(difference)
  Ledger {
    legal: Account { ..@legal, adjustments: @legal.adjustments + change.owed(:legal) },
    service: Account { ..@service, adjustments: @service.adjustments + change.owed(:service) },
    upkeep: Account { ..@upkeep, adjustments: @upkeep.adjustments + change.owed(:upkeep) },
  }
}

// Nobody can move the accounts by taking a task and handing it back.
pub proof fn refund_undoes_charge(ledger: Ledger, charge: Charge) {
  claim ledger.charged(charge).amended(charge.refund()) == ledger
}

// Nor by correcting a size and then correcting it back.
pub proof fn correcting_back_undoes_correction(ledger: Ledger, charge: Charge, points: Points) {
  spec resized = Charge { ..charge, points }
  claim ledger.amended(charge.correction(points)).amended(resized.correction(charge.points))
    == ledger
}

// The same after a close.
pub proof fn correcting_back_undoes_adjustment(ledger: Ledger, charge: Charge, points: Points) {
  spec resized = Charge { ..charge, points }
  claim ledger.adjusted(charge.correction(points)).adjusted(resized.correction(charge.points))
    == ledger
}

// A refund after a correction leaves the accounts as a refund without it would have. So it does
// after any number of them.
pub proof fn refund_undoes_correction(ledger: Ledger, charge: Charge, points: Points) {
  spec resized = Charge { ..charge, points }
  claim ledger.amended(charge.correction(points)).amended(resized.refund())
    == ledger.amended(charge.refund())
}

// The same after a close.
pub proof fn refund_undoes_adjustment(ledger: Ledger, charge: Charge, points: Points) {
  spec resized = Charge { ..charge, points }
  claim ledger.adjusted(charge.correction(points)).adjusted(resized.refund())
    == ledger.adjusted(charge.refund())
}

// A close doesn't make a refund any smaller.
pub proof fn adjustment_refunds_whole_charge(ledger: Ledger, charge: Charge) {
  claim every kind: Kind {
    ledger.adjusted(charge.refund()).account(kind).adjustments
      == ledger.account(kind).adjustments
        - charge.points * charge.shares.percent(kind)
        + (if kind == charge.kind { charge.points * 100 } else { 0 })
  }
}

fn Ledger.posted(self, kind: Kind, points: Int, shares: Shares) -> Ledger {
  Ledger {
    legal: @legal.posted(points, shares.legal, is_own: kind is :legal),
    service: @service.posted(points, shares.service, is_own: kind is :service),
    upkeep: @upkeep.posted(points, shares.upkeep, is_own: kind is :upkeep),
  }
}

fn Account.posted(self, points: Int, share: Percent, is_own: Bool) -> Account {
  Account {
    ..self,
    earned: @earned + points * share,
    spent_points: if is_own { @spent_points + points } else { @spent_points },
  }
}
