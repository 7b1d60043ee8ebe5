test "a day with no calls scores as it did before there were any" {
  (seed, score, rivals_score) =
    each((1, 757, 4903), (2, 10, 3807), (5, 219, 4065), (6, 133, 4326), (9, 406, 3880))
  day = order_at_random(seed)
  expect (day.score(), day.rivals_score()) == (score, rivals_score)
}

test "a save with orders and calls scores as it did before orders could be taken back" {
  (seed, score, rivals_score) = each((1, 294, 4830), (2, 588, 3697), (5, 438, 3897))
  moves = List.filled_by(90, n => {
    Move {
      second: n / 3 * 560,
      kind: if n % 12 == 1 { :call } else { :order },
      group: n / 3 * 7 % 20,
      field: n / 2 * 11 % 54,
    }
  })

  day = Day.replay(Frozen.of(World(seed)), moves, day_length)
  expect (day.score(), day.rivals_score(), day.calls_left()) == (score, rivals_score, 0)
}
