import random
import ./eclipse_one { at, day_at, kiln_tor, lark_tor, marten_pass, teasel_tor }

test "a bus is warned once, and again when it's turned away toward another field that will fill" {
  var day = bound_for_teasel_tor()
  day.run_until(day_length)
  expect troubles(day)[..3] == [
    (at(10, 31), :no_room(11, teasel_tor)),
    (at(12, 12, second: 15), :turned_away(11, teasel_tor, marten_pass)),
    (at(12, 13), :no_room(11, marten_pass)),
  ]

  expect day.fleet.buses[11].score == 0 and day.score() == 5711
}

test "a new trip begins when a bus is sent away and back, and not when an order is repeated" {
  var day = day_at(at(10, 15))
  for fields in [[kiln_tor, kiln_tor], [kiln_tor, kiln_tor], [lark_tor, kiln_tor]] {
    for field in fields { expect day.order(11, field) }
    day.run_until(day.now() + 60)
  }

  expect troubles(day)
    == [(at(10, 16), :no_room(11, kiln_tor)), (at(10, 18), :no_room(11, kiln_tor))]
}

test "taking back an order begins a new trip, with its own warning" {
  var day = day_at(at(10, 15))
  expect day.order(11, kiln_tor) and day.order(11, teasel_tor)
  day.run_until(at(10, 31))
  expect day.take_back(11)
  day.run_until(at(10, 40))
  expect troubles(day)
    == [(at(10, 31), :no_room(11, teasel_tor)), (at(10, 32), :no_room(11, kiln_tor))]
}

test "the last warnings are at 12:35" {
  (minute, count) = each((34, 1), (35, 0))
  var day = day_at(at(11, 20))
  expect day.order(11, kiln_tor)
  day.run_until(at(12, minute))
  expect day.order(11, teasel_tor) and day.order(11, kiln_tor)
  heard = troubles(day).size
  day.run_until(at(12, minute + 1))
  expect day.current_plan(11).verdict(day.now()) == :full
  expect troubles(day).size == heard + count
}

test "whatever the orders, each minute's warnings are of the trips that newly have no room" {
  seed = each(1..=6)
  var day = new_day(seed), rng = random.new(seed), expected = List<News>()
  var trips = List.filled(group_count, 0), warned = Set<(Int, Int)>()
  while not day.is_over() {
    if rng.below(60) == 0 {
      (group, field) = (rng.below(group_count), rng.below(54))
      is_change = day.fleet.buses[group].destination != field
      if day.order(group, field) and is_change { trips[group] += 1 }
    }

    wanted = day.fleet.buses.map(bus => bus.destination)
    day.run_until(day.now() + 1)
    for group, bus in day.fleet.buses[..group_count] {
      if bus.destination != wanted[group] { trips[group] += 1 }
      if day.now() % 60 != 0 or day.now() >= at(12, 36) { continue }
      if day.current_plan(group).verdict(day.now()) == :full
          and not warned.has((group, trips[group])) {
        warned.add((group, trips[group]))
        expected.push(News { second: day.now(), event: :no_room(group, bus.destination) })
      }
    }
  }

  expect expected.size > 5
  expect day.news.filter(news => news.event is :no_room(_, _)) == expected
}
