// The charts that show the mix over time.
import locale
import ../../share/ledger { Ledger }
import ../../share/words
import ../../share/work { Kind }
import ../../src/mix { Week }
import ./mix_bars { Legend }

// The drawing's own units are hundredths of a turn across, and hundredths of a point up.
pub view BalanceLines(balances: List<Ledger>) {
  live turns = balances.size - 1
  live furthest = balances.flat_map(it => Kind.all.map(kind => it.owed(kind).abs())).max() else 0
  live reach = max(1, @furthest.ceil_div(500)) * 500

  <div class="lines">
    <div class="scale">
      <span>"Owed {words.decimal(@reach)}"</span>
      <span>"On share"</span>
      <span>"{words.decimal(@reach)} ahead"</span>
    </div>
    <svg
      viewBox="0 {-@reach} {max(1, @turns) * 100} {2 * @reach}"
      preserveAspectRatio="none"
      role="img"
      aria-label="Each kind's balance after each turn"
    >
      <line x1="0" x2="100%" y1="0" y2="0"/>
      for kind in Kind.all {
        <polyline class={kind.name} points={line_through(balances, kind)}/>
      }
    </svg>
    <div class="span">
      <span>
        if @turns > 0 { "{@turns.with_noun("turn", "turns")} ago" } else { "No turns yet" }
      </span>
      <span>"Now"</span>
    </div>
  </div>
  <Legend/>
}

fn line_through(balances: [Ledger], kind: Kind) -> Text {
  List.filled_by(balances.size, turn => "{turn * 100},{-balances[turn].owed(kind)}").join(" ")
}

pub view WeeklyColumns(weeks: List<Week>) {
  live tallest = weeks.map(week => week.points.sum()).max() else 0

  if @tallest == 0 {
    <p class="empty">"Nothing has been taken in the last {weeks.size} weeks."</p>
    return
  }
  <ol class="weeks">
    for week in weeks key week.monday.day_number() {
      day = locale.date(week.monday, :month_and_day)
      parts = Kind.all.map(kind => "{kind.short_label} {week.points[Int(kind)]}").join(", ")
      <li>
        <div
          class="column"
          role="img"
          tabindex="0"
          aria-label="Week of {day}: {parts}"
          data-tip="{day}: {parts}"
        >
          for kind in Kind.all if week.points[Int(kind)] > 0 {
            <div class={kind.name} style.height="{week.points[Int(kind)] * 100 / @tallest}%"></div>
          }
          if week.points.sum() > 0 { <span class="total">"{week.points.sum()}"</span> }
        </div>
        <span class="day">{day}</span>
      </li>
    }
  </ol>
  <Legend/>
}
