import ./eclipse_one { day_at, farrow, gorse_cove }

test "a town, a rival and a group that has finished take no orders" {
  var day = day_at(nightfall)
  expect not day.order(0, farrow) and not day.order(0, day.world.atlas.places.size)
  expect not day.order(group_count, gorse_cove)
  expect day.order(0, gorse_cove)
  day.run_until(day_length)
  expect not day.order(19, gorse_cove) and day.moves.size == 1
}

test "whatever the orders, every group reports truly and the day can be replayed" {
  day = order_at_random(each(1..=12))
  expect_true_logs(day)
  again = Day.replay(day.world, day.moves, day_length)
  expect again.fleet.buses == day.fleet.buses and again.news == day.news
}
