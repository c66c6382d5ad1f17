// The charts that show the mix over time.
import locale
import ../../share/ledger { Ledger }
import ../../share/words
import ../../share/work { Kind }
import ../../src/mix { Step, Week }
import ./mix_bars { Legend }

// The drawing's own units are hundredths of a step across, and hundredths of a point up.
pub view BalanceLines(steps: List<Step>, balances: List<Ledger>) {
  live turns = steps.count(step => step is :turn(_))
  live furthest = balances.flat_map(it => Kind.all.map(kind => it.owed(kind).abs())).max() else 0
  live reach = max(1, @furthest.ceil_div(500)) * 500

  <div class="lines">
    <div class="scale">
      <span>"Owed {words.decimal(@reach)}"</span>
      <span>"On share"</span>
      <span>"{words.decimal(@reach)} ahead"</span>
    </div>
    <svg
      viewBox="0 {-@reach} {max(1, steps.size) * 100} {2 * @reach}"
      preserveAspectRatio="none"
      role="img"
      aria-label="Each kind's balance after each turn"
    >
      <line x1="0" x2="100%" y1="0" y2="0"/>
      for kind in Kind.all {
        <polyline
          class={kind.name}
          stroke-width={line_width(kind)}
          points={line_through(balances, kind)}
        />
      }
    </svg>
    <CloseMarks steps={steps}/>
    <div class="span">
      <span>
        if @turns > 0 { "{@turns.with_noun("turn", "turns")} ago" } else { "No turns yet" }
      </span>
      <span>"Now"</span>
    </div>
  </div>
  <Legend/>
}

// Each closed period is a band that ends at its close, and shows as much of its name as fits.
view CloseMarks(steps: List<Step>) {
  <div class="closes">
    for place, step in steps key place {
      :close(name, _) = step else continue
      previous = steps[..place].find_last_where(it => it is :close(..)) else -1
      <div class="close" style.width="{F64(place - previous) * 100.0 / F64(steps.size)}%">
        <span role="img" tabindex="0" aria-label="“{name}” closed" data-tip="“{name}” closed">
          {name}
        </span>
      </div>
    }
  </div>
}

// Kinds often have the same balances, so each line is narrower than those that it's drawn over.
// Dashes could still cover each other, and an offset wouldn't part two steep lines.
table line_width(kind: Kind) -> Str {
  :legal   => "7"
  :service => "4.5"
  :upkeep  => "2"
}

fn line_through(balances: [Ledger], kind: Kind) -> Text {
  List.filled_by(balances.size, step => "{step * 100},{-balances[step].owed(kind)}").join(" ")
}

pub view WeeklyColumns(weeks: List<Week>) {
  live tallest = weeks.map(week => week.points.sum()).max() else 0

  if @tallest == 0 {
    <p class="empty">"Nothing has been taken in the last {weeks.size} weeks."</p>
    return
  }
  <ol class="weeks">
    for week in weeks key week.monday.day_number() {
      day = locale.date(week.monday, :month_and_day)
      parts = Kind.all.map(kind => "{kind.short_label} {week.points[Int(kind)]}").join(", ")
      <li>
        <div
          class="column"
          role="img"
          tabindex="0"
          aria-label="Week of {day}: {parts}"
          data-tip="{day}: {parts}"
        >
          for kind in Kind.all if week.points[Int(kind)] > 0 {
            <div class={kind.name} style.height="{week.points[Int(kind)] * 100 / @tallest}%"></div>
          }
          if week.points.sum() > 0 { <span class="total">"{week.points.sum()}"</span> }
        </div>
        <span class="day">{day}</span>
      </li>
    }
  </ol>
  <Legend/>
}
