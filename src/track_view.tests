test "light crosses a lane in exactly its delay, a step at a time" (lane: Lane, color: Color) {
  delay = lane.delay(color)
  for zoom in 1..=2 {
    expect distance(lane, color, 0, zoom) == 0
    expect distance(lane, color, delay, zoom) == 16 * zoom
    for ticks in 0..delay {
      here = distance(lane, color, ticks, zoom)
      expect 0 <= here < 16 * zoom
      expect (distance(lane, color, ticks + 1, zoom) - here).abs() <= zoom
    }
  }
}

test "Indigo bounces twice between double mirrors" {
  expect List.filled_by(15, ticks => distance(:mirrors(2), :indigo, ticks, 1))
    == [0, 1, 2, 3, 4, 5, 4, 3, 4, 5, 4, 3, 4, 5, 6]
}

test "the track shows the lanes, the gates and the light" {
  var game = Game.new(1), frame = Frame.new((80, 24))
  game.skip(2)
  game.flip(1)
  game.fire_or_pause()
  for _ in 0..36 { game.tick() }
  draw(edit frame, game)
  text = frame.text()
  lines = text.lines()
  expect [4, 5, 8, 11, 12, 13, 19, 20].map(row => lines[row]) == [
    "            mirrors ×2                      glass ×3",
    "          ─────(R              )      44  █░░░░░░░░░░░░░░░░░░░░░░░░░░░22░░▚",
    "          ─────(─────────)────────────32G █░░░░░░░░░░░░░░░░░░░░░░░░░░░40░░▚",
    "          ─────(───)──────────────────20──█░░░░░░░░░░░░░░░░░░░░░░░░░░░58░░▚",
    "☼──────── 1  ▲                            2  ▼                            ▚",
    "          █                           16  ┊                           16  ▚",
    "          █                           16  ──────────────────────V     16  ▚",
    "            air                             air",
  ]
}
