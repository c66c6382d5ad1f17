// A bar for each kind, which goes right from the middle if it's owed, and left if it's ahead.
import ../../share/ledger { Ledger }
import ../../share/words
import ../../share/work { Kind }

pub view OwedBars(accounts: Ledger) {
  // The scale has a minimum, so that a small debt looks small.
  live reach = max(500, Kind.all.map(kind => accounts.owed(kind).abs()).max() else 0)

  <div class="owed-bars">
    for kind in Kind.all {
      owed = accounts.owed(kind)
      <div class="owed-row {kind.name}" class.ahead={owed < 0}>
        <span class="name">{kind.short_label}</span>
        <span class="amount">{words.standing(owed)}</span>
        <div class="side"><div class="bar" style.width="{owed.abs() * 100 / @reach}%"></div></div>
      </div>
    }
  </div>
}
