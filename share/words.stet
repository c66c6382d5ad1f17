// The wording that the page and the log share.
import ./ledger { Hundredths }

// This is exact, so the amounts on a screen always add up.
pub fn decimal(amount: Hundredths) -> Text {
  (whole, part) = (amount.abs() / 100, amount.abs() % 100)
  if part == 0 { return "{whole}" }
  if part % 10 == 0 { "{whole}.{part / 10}" } else { "{whole}.{part.zero_pad(2)}" }
}

// Whatever shows these should also show `signs`.
pub fn signed(amount: Hundredths) -> Text {
  if amount == 0 { return "0" }
  if amount > 0 { "+{decimal(amount)}" } else { "-{decimal(amount)}" }
}

expect [0, 1, -71, 290, -1000].map(signed) == ["0", "+0.01", "-0.71", "+2.9", "-10"]

pub const signs = "A plus means owed, and a minus means ahead."

// Leaves out the sign, which the words round it should give.
pub fn exact_points(amount: Hundredths) -> Text {
  if amount.abs() == 100 { "1 point" } else { "{decimal(amount)} points" }
}

pub fn points(count: Int) -> Text { count.with_noun("point", "points") }

pub fn standing(owed: Hundredths) -> Text {
  if owed == 0 { return "On its share" }
  if owed > 0 { "Owed {exact_points(owed)}" } else { "{exact_points(owed)} ahead" }
}

expect [0, 5, 100, 240, -1205].map(owed => standing(owed))
  == ["On its share", "Owed 0.05 points", "Owed 1 point", "Owed 2.4 points", "12.05 points ahead"]
