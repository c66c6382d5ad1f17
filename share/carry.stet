// What a close carries into the next period. The form previews it, and the server saves it.
import ./ledger { Amounts, Hundredths, Ledger }
import ./work { Kind }

// The owner only chooses for a kind that's owed, so the amount for any other has to be 0.
pub fn may_choose(accounts: Ledger, kind: Kind, amount: Hundredths) -> Bool {
  0 <= amount <= max(accounts.owed(kind), 0)
}

// Returns each kind's balance in the next period, given what the owner chose for those that are
// owed.
pub fn carried(accounts: Ledger, chosen: Amounts) -> Amounts {
  require accounts.total_owed() == 0
  require Kind.all.all(kind => may_choose(accounts, kind, chosen.get(kind)))
  claim is_shared_out(accounts, chosen, result)
  claim every kind: Kind { is_no_further(result.get(kind), accounts.owed(kind)) }

  first_ahead = Kind.all.first_where(kind => accounts.owed(kind) < 0) else return chosen
  total_ahead = Amounts.by(kind => max(-accounts.owed(kind), 0)).total()
  first_part = chosen.total() * -accounts.owed(first_ahead) / total_ahead

  // The remainder is the other kind's part rounded up, which is still no more than it's ahead by.
  prove 0 <= chosen.total() <= total_ahead
  prove chosen.total() - first_part <= total_ahead + accounts.owed(first_ahead)
  Amounts.by(kind => {
    if accounts.owed(kind) >= 0 { return chosen.get(kind) }
    if kind == first_ahead { -first_part } else { first_part - chosen.total() }
  })
}

pub fn written_off(accounts: Ledger, carried: Amounts) -> Amounts {
  claim every kind: Kind { carried.get(kind) + result.get(kind) == accounts.owed(kind) }

  Amounts.by(kind => accounts.owed(kind) - carried.get(kind))
}

// The rule, in the terms of NOTES.md. The total of 0 fixes what the last kind that's ahead carries.
pub spec fn is_shared_out(accounts: Ledger, chosen: Amounts, carried: Amounts) -> Bool {
  carried.legal + carried.service + carried.upkeep == 0
    and (every kind: Kind {
      if accounts.owed(kind) >= 0 { carried.get(kind) == chosen.get(kind) }
    })
    and every earlier: Kind {
      every later: Kind {
        (first, second) = (-accounts.owed(earlier), -accounts.owed(later))
        if Int(earlier) < Int(later) and first > 0 and second > 0 {
          -carried.get(earlier)
            == (chosen.legal + chosen.service + chosen.upkeep) * first / (first + second)
        }
      }
    }
}

// The harm that a close mustn't do is to leave a kind owed more, further ahead, or on the other
// side of its share.
spec fn is_no_further(now: Hundredths, was: Hundredths) -> Bool {
  0 <= now <= was or was <= now <= 0
}

// An owner who leaves the form as it starts changes nobody's turn.
pub proof fn carrying_all_writes_nothing_off(accounts: Ledger, chosen: Amounts) {
  require accounts.total_owed() == 0
  require every kind: Kind { chosen.get(kind) == max(accounts.owed(kind), 0) }
  claim every kind: Kind { carried(accounts, chosen).get(kind) == accounts.owed(kind) }
}
