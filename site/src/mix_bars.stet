// The chart of the agreed mix against the actual one.
import ../../share/ledger { Amounts, Ledger, Shares }
import ../../share/percentages
import ../../share/work { Kind }

// For a period that `is_closed`, `shares` are those at its close.
pub view MixBars(accounts: Ledger, shares: Shares, is_closed: Bool = false) {
  live agreed = Amounts.by(kind => shares.percent(kind))
  live earned = Amounts.by(kind => accounts.account(kind).earned)

  <div class="bars">
    // Once the shares have changed, a kind is owed by their average, and not by today's.
    if @earned == Amounts.by(kind => shares.percent(kind) * accounts.total_points()) {
      <MixBar label="Agreed" amounts={@agreed}/>
    } else {
      <MixBar
        label={if is_closed { "Agreed at its close" } else { "Agreed now" }}
        amounts={@agreed}
      />
      <MixBar label="Agreed, on average" amounts={@earned}/>
    }
    <MixBar
      label="Actual"
      amounts={Amounts.by(kind => accounts.account(kind).spent_points)}
      is_solid={true}
      empty={if is_closed { "Nothing was taken" } else { "Nothing has been taken yet" }}
    />
  </div>
  <Legend/>
}

view MixBar(label: Str, amounts: Amounts, is_solid: Bool = false, empty: Str = "") {
  live total = amounts.total()

  <div class="mix-bar">
    <span class="label">{label}</span>
    <div class="track" class.solid={is_solid}>
      if @total == 0 { <span class="unused">{empty}</span> }
      for kind in Kind.all if amounts.get(kind) > 0 {
        amount = amounts.get(kind)
        percent = "{percentages.of(amounts).get(kind)}%"
        <span
          class={kind.name}
          class.thin={amount * 10 < @total}
          style.flex-grow="{amount}"
          role="img"
          tabindex="0"
          aria-label="{kind.label}, {percent}"
          data-tip="{kind.label}, {percent}"
        >
          {percent}
        </span>
      }
    </div>
  </div>
}

pub view Legend() {
  <ul class="row legend">
    for kind in Kind.all { <li class={kind.name}>{kind.label}</li> }
  </ul>
}
