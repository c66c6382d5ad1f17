// The limits in NOTES.md. They count characters, so these use one that takes two bytes.

fn text_of(length: Size) -> Text { "é".repeat(length) }

expect Title.of(text_of(120)) is not none and Title.of(text_of(121)) is none
expect Notes.of(text_of(2_000)) is not none and Notes.of(text_of(2_001)) is none
expect Reason.of(text_of(200)) is not none and Reason.of(text_of(201)) is none
expect Comment.of(text_of(1_000)) is not none and Comment.of(text_of(1_001)) is none
expect PeriodName.of(text_of(60)) is not none and PeriodName.of(text_of(61)) is none

test "only the notes may be blank" {
  blank: Text = each("", " \n")
  expect Title.of(blank) is none and Reason.of(blank) is none and Comment.of(blank) is none
  expect PeriodName.of(blank) is none
  expect Notes.of(blank) is not none
}

test "the form offers just the sizes that the server accepts" {
  expect sizes == [1, 2, 3, 5, 8, 13, 21]
  for points in -1..=100 {
    expect (Points.of(points) is not none) == sizes.any(size => size == points)
  }
}
