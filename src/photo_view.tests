const reversed = goal.Goal.order([:violet, :indigo, :blue, :green, :yellow, :orange, :red])

test "the verdict says what went wrong" {
  expect verdict(reversed, [70, 60, 50, 40, 30, 20, 10])
    == "Violet wins, and every color is in its place!"
  expect verdict(reversed, [70, 60, 50, 40, 44, 20, 10])
    == "Not this time. Blue had to beat Green, but was 4 ticks behind."
  expect verdict(reversed, [70, 60, 50, 40, 30, 20, 20])
    == "Not this time. Violet had to beat Indigo, but they tied."
  expect verdict(:tie, [40, 40, 34, 40, 40, 42, 40])
    == "Not a tie. Yellow was 8 ticks ahead of Indigo."
  expect verdict(:tie, [40, 40, 40, 40, 40, 40, 40]).starts_with("A perfect tie!")
}

test "only a winner touches the line, and nobody is out of the picture" (gap: u8, more: u8) {
  behind = columns_behind(gap, Int(gap) + more)
  expect (behind == 0) == (gap == 0) and behind <= 60
}
