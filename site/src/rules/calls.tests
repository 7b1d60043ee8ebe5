import random
import ./eclipse_one { at, day_at, gannet_ridge, kiln_tor, lark_tor, teasel_tor, yarrow_ridge }

test "a call after a warning keeps the last space from a rival" {
  var day = bound_for_teasel_tor()
  day.run_until(at(10, 31))
  expect day.call(11) and day.calls_left() == 5
  day.run_until(at(11, 29, second: 25))
  expect not day.fleet.buses.any(bus => bus.turned_away_from == teasel_tor)
  day.run_until(at(11, 29, second: 26))
  expect day.fleet.buses[group_count..].count(bus => bus.turned_away_from == teasel_tor) == 1
  expect day.fleet.buses.count(bus => bus.is_parked_at(teasel_tor)) == 3

  expect_parking(edit day, 11, teasel_tor, at(12, 12, second: 16))
  day.run_until(day_length)
  expect day.fleet.buses[11].score == 390 and day.score() == 6101
}

test "a call is refused for a field that's full, and for a bus that's parked at its own" {
  var day = day_at(at(10, 15))
  expect day.order(11, kiln_tor) and day.refusal(11, kiln_tor) == :no_room
  expect day.refusal(12, day.fleet.buses[12].destination) == :parked
  expect not day.call(11) and not day.call(12) and day.calls_left() == 6
  day.run_until(at(10, 16))
  expect troubles(day) == [(at(10, 16), :no_room(11, kiln_tor))]
}

// Buses 6 and 12 are both making for the last space at Yarrow Ridge, and bus 12 holds it.
fn race_for_yarrow_ridge() -> Day {
  var day = day_at(at(10, 15))
  expect day.order(5, yarrow_ridge) and day.order(11, yarrow_ridge)
  expect day.call(11) and not day.call(5)
  day
}

test "a held space is kept from the player's own bus too" {
  var day = race_for_yarrow_ridge()
  expect_parking(edit day, 11, yarrow_ridge, at(11, 51, second: 36))
  expect troubles(day) == [
    (at(10, 16), :no_room(5, yarrow_ridge)),
    (at(11, 28, second: 13), :turned_away(5, yarrow_ridge, gannet_ridge)),
  ]

  day.run_until(day_length)
  expect day.fleet.buses[5].score == 130 and day.fleet.buses[11].score == 324
}

test "sending the holder elsewhere frees its space for another call, and refunds nothing" {
  var day = race_for_yarrow_ridge()
  day.run_until(at(10, 20))
  expect day.order(11, lark_tor) and not day.fleet.buses[11].has_hold and day.calls_left() == 5
  expect day.call(5) and day.calls_left() == 4
  expect_parking(edit day, 5, yarrow_ridge, at(11, 28, second: 14))
  day.run_until(day_length)
  expect day.fleet.buses[5].score == 324
}

test "there are six calls a day, and a bus can hold one space" {
  var day = new_day(1)
  expect day.call(0) and not day.call(0) and day.calls_left() == 5
  for group in 1..6 { expect day.call(group) }
  expect not day.call(6) and day.refusal(6, day.fleet.buses[6].destination) == :no_calls
  day.run_until(nightfall)
  expect day.fleet.buses[..6].all(bus => bus.is_unpacked()) and day.calls_left() == 0
  day.run_until(day_length)
  expect day.score() == 5711 and troubles(day).is_empty()
}

test "a hold outlasts its group's photograph, after which a call is refused, as is a rival's" {
  var day = day_at(nightfall)
  far = day.world.atlas.fields().last_where(field => day.fleet.free_spaces(field) > 1) else 0
  expect day.order(0, far) and day.order(1, far) and day.call(0)
  day.run_until(day_length)
  expect day.fleet.buses[0].has_hold_at(far) and day.refusal(1, far) == :finished
  expect not day.call(1) and not day.call(group_count) and not day.call(999)
}

test "whatever the orders and calls, every holder gets its space and the day can be replayed" {
  seed = each(1..=8)
  var day = new_day(seed), rng = random.new(seed), parkings = 0
  while not day.is_over() {
    if rng.below(300) == 0 {
      // The bus makes for the fullest field that's near and still has room.
      group = rng.below(group_count)
      open = day.world.atlas.fields().filter(field => day.refusal(group, field) is none)
      best =
        open.min_by(field => (day.plan(group, field).free_spaces(), day.plan(group, field).arrives))
      if best is some(field) and day.order(group, field) and rng.chance(0.3) {
        expect day.call(group)
      }
    }

    before = day.fleet.buses[..group_count].map(bus => bus)
    day.run_until(day.now() + 1)
    for group, bus in before {
      if not bus.has_hold { continue }
      expect day.fleet.buses[group].destination == bus.destination
      expect day.current_plan(group).free_spaces() > 0
      if day.fleet.buses[group].is_parked_at(bus.destination) { parkings += 1 }
    }
  }

  expect parkings > 0
  expect_true_logs(day)
  expect Day.replay(day.world, day.moves, day_length) == day
}
