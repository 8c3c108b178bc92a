const reversed = Goal.order([:violet, :indigo, :blue, :green, :yellow, :orange, :red])

test "an order is met only if every color is strictly ahead of the next" {
  expect reversed.is_met_by([70, 60, 50, 40, 30, 20, 19])
  expect not reversed.is_met_by([70, 60, 50, 40, 30, 20, 20])
  expect not reversed.is_met_by([60, 70, 50, 40, 30, 20, 10])
  expect not reversed.is_met_by([40, 40, 40, 40, 40, 40, 40])
}

test "a tie is spoiled by one color that's one tick out" {
  var times: Arrivals = [40, 40, 40, 40, 40, 40, 40]
  expect Goal.tie.is_met_by(times)
  times[each(0..7)] += each(-1, 1)
  expect not Goal.tie.is_met_by(times)
}

test "colors that tie share a place, and the next place is skipped" {
  times: Arrivals = [50, 20, 20, 10, 60, 30, 60]
  expect Color.all.map(color => place(times, color)) == [5, 2, 2, 1, 6, 4, 6]
  expect standings(times) == [:green, :orange, :yellow, :indigo, :red, :blue, :violet]
}

test "a finish becomes a goal unless it's a partial tie" (times: Arrivals) {
  different_times = Set.of(times).size
  expect (Goal.from_finish(times) is not none) == (different_times is 1 | 7)
}

expect Goal.from_finish([7, 6, 5, 4, 3, 2, 1]) == reversed
expect Goal.from_finish([9, 9, 9, 9, 9, 9, 9]) == Goal.tie
