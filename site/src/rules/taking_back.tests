import random
import ./eclipse_one {
  at, bramble_ridge, clover_cove, day_at, ember_meadow, lark_tor, marten_pass, teasel_tor,
  yarrow_ridge,
}

test "an order that's taken back at once costs nothing, and there's no more to take back" {
  var day = bound_for_teasel_tor()
  expect day.take_back(11) and day.fleet.buses[11].is_unpacked()
  for group in [11, 12, group_count, 999] { expect not day.take_back(group) }
  day.run_until(day_length)
  expect day.score() == 5711 and troubles(day).is_empty()
}

test "the clock doesn't go back, so a group has to unpack what it had packed" {
  var day = bound_for_teasel_tor()
  day.run_until(at(10, 18))
  expect day.take_back(11) and day.fleet.buses[11].position == :parked(lark_tor, 360)
  day.run_until(at(10, 24) - 1)
  expect not day.fleet.buses[11].is_unpacked()
  day.run_until(at(10, 24))
  expect day.fleet.buses[11].is_unpacked()
}

test "taking back a slip brings back the hold, even once the bus has turned round" {
  (slip, noticed, parks) = each(
    (ember_meadow, at(10, 31), at(12, 12, second: 16)),
    (lark_tor, at(10, 36), at(12, 22, second: 16)),
  )
  var day = bound_for_teasel_tor()
  day.run_until(at(10, 31))
  expect day.call(11) and day.order(11, slip) and not day.fleet.buses[11].has_hold
  day.run_until(noticed)
  expect day.take_back(11) and day.calls_left() == 5 and not day.can_take_back(11)
  expect_parking(edit day, 11, teasel_tor, parks)
  day.run_until(day_length)
  expect day.fleet.buses[11].score == 390 and day.score() == 6101
}

test "each bus goes back one step, from its own last order" {
  var day = bound_for_teasel_tor()
  for field in [marten_pass, ember_meadow, ember_meadow] { expect day.order(11, field) }
  expect day.order(5, yarrow_ridge)
  expect day.take_back(11) and not day.take_back(11) and day.take_back(5)
  expect day.fleet.buses[5].is_unpacked() and day.fleet.buses[5].is_parked_at(bramble_ridge)
  day.run_until(at(11, 47, second: 32))
  expect day.fleet.buses[11].position == :at_gate(marten_pass)
  day.run_until(at(11, 47, second: 33))
  expect day.fleet.buses[11].is_parked_at(marten_pass)
  day.run_until(day_length)
  expect day.fleet.buses[11].score == 370 and day.score() == 6081
}

test "taking back an order ends a hold at the mistaken field, and refunds nothing" {
  var day = bound_for_teasel_tor()
  expect day.call(11) and day.take_back(11) and day.calls_left() == 5
  expect day.fleet.buses[11].is_unpacked() and not day.fleet.buses.any(bus => bus.has_hold)
}

test "an order can be taken back up to the second that its bus is turned away" {
  var day = bound_for_teasel_tor()
  day.run_until(at(12, 12, second: 14))
  expect day.can_take_back(11)
  day.run_until(at(12, 12, second: 15))
  expect not day.can_take_back(11)
  day.run_until(at(12, 13))
  expect not day.take_back(11) and day.fleet.buses[11].destination == marten_pass
}

test "a hold comes back even with no calls left" {
  var day = new_day(1)
  for group in 0..6 { expect day.call(group) }
  for field in day.world.atlas.fields().filter(field => field != clover_cove) {
    var slipped = copy day
    expect slipped.order(0, field) and slipped.take_back(0) and slipped.calls_left() == 0
    expect_parking(edit slipped, 0, clover_cove, at(8, 33, second: 22))
  }
}

test "an order can't be taken back once the photograph has gone" {
  var day = day_at(nightfall)
  expect day.order(0, ember_meadow)
  while not day.logs[0].is_sent {
    expect day.can_take_back(0)
    day.run_until(day.now() + 1)
  }

  expect not day.take_back(0) and day.fleet.buses[0].destination == ember_meadow
}

// Reads through the day's moves and news for what a group could go back to, as the README says.
fn way_back(day: Day, group: Size, befores: [Bus]) -> Bus? {
  index = try List.filled_by(day.moves.size, index => index).last_where(index => {
    day.moves[index].group == group and day.moves[index].field != befores[index].destination
  })

  (move, before) = (day.moves[index], befores[index])
  was_turned_away = day.news.any(news => {
    news.second > move.second and news.event is :turned_away(number, _, _) and number == group
  })

  if move.kind == :take_back or was_turned_away or day.logs[group].is_sent { none } else { before }
}

test "whatever the orders and calls, taking back follows the day's history, and can be replayed" {
  seed = each(1..=8)
  var day = new_day(seed), rng = random.new(seed), befores = List<Bus>(), taken = 0
  fields = day.world.atlas.fields()[20..25].map(field => field)
  while not day.is_over() {
    group = 7 + rng.below(6)
    bus = copy day.fleet.buses[group]
    match rng.below(8) {
      0 => _ = day.call(group)
      1..=4 => _ = day.order(group, fields[rng.below(fields.size)])
      else => {
        var sent = copy day
        earlier = way_back(day, group, befores)
        if earlier is some(was) and (not was.has_hold or day.fleet.has_room(was.destination)) {
          expect day.take_back(group) and sent.order(group, was.destination)
          expect day.fleet.buses[group]
            == Bus { ..sent.fleet.buses[group], has_hold: was.has_hold, last_order: :taken_back }
          taken += 1
        } else {
          expect not day.take_back(group) and day == sent
        }
      }
    }

    if day.moves.size > befores.size { befores.push(bus) }
    day.run_until(day.now() + rng.below(3) * rng.below(300))
  }

  expect taken > 5
  expect_true_logs(day)
  expect Day.replay(day.world, day.moves, day_length) == day
}
