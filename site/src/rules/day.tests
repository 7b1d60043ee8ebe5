import random
import ./eclipse_one {
  at, bramble_ridge, clover_cove, day_at, ember_meadow, farrow, gannet_ridge, gorse_cove, kiln_tor,
  lark_tor, marten_pass, pewter_acre, teasel_tor, yarrow_ridge,
}
import ./weather { bulletin_count, bulletin_interval }
import ./world { Seed }

fn new_day(seed: Seed) -> Day { Day(Frozen.of(World(seed))) }

// At each bulletin, sends each group wherever the forecast promises it most.
fn chase_the_gaps(seed: Seed) -> Day {
  var day = new_day(seed)
  for bulletin in 0..bulletin_count {
    day.run_until(bulletin * bulletin_interval)
    for group in 0..group_count {
      best = day.world.atlas.fields().max_by(field => day.plan(group, field).expected()) else 0
      if day.plan(group, best).expected() > day.outlook(group) + 20 { _ = day.order(group, best) }
    }
  }

  day.run_until(day_length)
  day
}

fn expect_true_logs(day: Day) {
  for group, log in day.logs {
    score = day.fleet.buses[group].score
    expect log.is_sent and log.seconds(:seen) == score and score <= 444

    // A bus that drives east keeps up with the shadow a little: 200 km at 450 - 28 meters a second.
    expect log.dark_seconds() <= 474
    expect day.news.count(news => news.event == :photo(group)) == 1

    // The photograph shows a clear totality through the group's gear just when it scored.
    sighting = log.sighting else panic("a log that's sent has a sighting")
    expect (sighting.is_dark and sighting.cover < 0.0 and sighting.pose == :unpacked) == (score > 0)
  }
}

// Forecasts are only odds, so on any one day the brochure may get lucky.
test "over many days, following the forecasts scores half as much again as the brochure" {
  var idle_total = 0, chased_total = 0
  for seed in 1..=16 {
    (idle, chased) = (Day.replay(Frozen.of(World(seed)), [], day_length), chase_the_gaps(seed))
    expect_true_logs(idle)
    expect_true_logs(chased)
    idle_total += idle.score()
    chased_total += chased.score()
  }

  expect chased_total * 2 > idle_total * 3
}

fn order_at_random(seed: Seed) -> Day {
  var day = new_day(seed), rng = random.new(seed)
  while not day.is_over() {
    _ = day.order(rng.below(group_count), rng.below(54))
    day.run_until(day.now() + rng.below(if day.now() < nightfall { 600 } else { 40 }))
  }

  day
}

test "whatever the orders, every group reports truly and the day can be replayed" {
  day = order_at_random(each(1..=12))
  expect_true_logs(day)
  again = Day.replay(day.world, day.moves, day_length)
  expect again.fleet.buses == day.fleet.buses and again.news == day.news
}

test "no group scores once its photograph has gone, even if it chases the shadow east" (
  seed: Seed,
) {
  set_time_limit(120s)
  var day = new_day(seed), rng = random.new(seed), sent = Map<Int, Log>()
  fields = day.world.atlas.fields()
  day.run_until(nightfall - 3600)
  while not day.is_over() {
    group = rng.below(group_count)
    ahead = fields.filter(field => field > day.fleet.buses[group].destination)
    if ahead.size > 0 { _ = day.order(group, ahead[rng.below(min(ahead.size, 3))]) }
    day.run_until(day.now() + rng.below(120))
    for number, log in day.logs {
      if log.is_sent { expect sent.get_or_insert(number, log) == log }
    }
  }

  expect_true_logs(day)
}

test "a town, a rival and a group that has finished take no orders" {
  var day = day_at(nightfall)
  expect not day.order(0, farrow) and not day.order(0, day.world.atlas.places.size)
  expect not day.order(group_count, gorse_cove)
  expect day.order(0, gorse_cove)
  day.run_until(day_length)
  expect not day.order(19, gorse_cove) and day.moves.size == 1
}

test "when the whole tour makes for one field, the latecomers are reported as turned away" {
  var day = new_day(1)
  for group in 0..group_count { _ = day.order(group, pewter_acre) }
  day.run_until(day_length)
  refused = day.news.count(news => news.event is :turned_away(_, from, _) and from == pewter_acre)
  expect refused >= 12
  expect day.fleet.buses.count(bus => bus.is_parked_at(pewter_acre))
    == day.world.atlas.places[pewter_acre].spaces
}

test "the forecast changes at each bulletin, and the roads clog" {
  var day = new_day(1)
  first = copy day.chances
  day.run_until(bulletin_interval - 1)
  expect day.chances == first and day.news.is_empty()
  day.run_until(bulletin_interval)
  expect day.chances != first and day.news == [News { second: 2700, event: :bulletin(1) }]
  day.run_until(nightfall)
  expect day.traffic.flows.has(:jammed) and day.fleet.buses.size == 76
}

test "the odds for each place are always those of the latest bulletin" {
  var day = new_day(2)
  for (second, bulletin) in [
    (0, 0),
    (5399, 1),
    (5400, 2),
    (8100, 3),
    (13_499, 4),
    (day_length, 5),
  ] {
    day.run_until(second)
    for index, place in day.world.atlas.places {
      expect day.chances[index] == day.world.weather.forecast(place.at, bulletin)
    }
  }
}

test "each turning away is reported as it happens, and nothing else is" {
  var day = new_day(1), expected = List<News>()
  for group in 0..group_count { _ = day.order(group, pewter_acre) }
  while not day.is_over() {
    wanted = day.fleet.buses.map(bus => bus.destination)
    day.run_until(day.now() + 1)
    for group, bus in day.fleet.buses[..group_count] {
      if bus.destination == wanted[group] { continue }
      expect bus.turned_away_from == wanted[group]
      event = Event.turned_away(group, wanted[group], bus.destination)
      expected.push(News { second: day.now(), event })
    }
  }

  expect expected.size >= 12
  expect day.news.filter(news => news.event is :turned_away(_, _, _)) == expected
}

test "every five minutes the roads follow the holdups and the buses, and they clear again" {
  var day = new_day(each(1..=4)), cleared = 0
  for second in 300..=day_length by 300 {
    before = copy day.traffic.flows
    day.run_until(second - 1)
    expect day.traffic.flows == before
    day.run_until(second)
    expect day.traffic == Traffic(day.world.atlas, day.world.crowds.flows(day.fleet))
    for road, flow in day.traffic.flows {
      if before[road] == :jammed and flow == :open { cleared += 1 }
    }
  }

  expect cleared > 0
}

test "left to the brochure, every group gets to a field and unpacks" {
  day = Day.replay(Frozen.of(World(each(1..=40))), [], nightfall)
  expect day.fleet.buses[..group_count].all(bus => bus.is_unpacked())
}

// Each warning and turning away so far, with its time.
fn troubles(day: Day) -> List<(Int, Event)> {
  day.news
    .filter(news => news.event is :no_room(_, _) | :turned_away(_, _, _))
    .map(news => (news.second, news.event))
}

test "a bus is warned once, and again when it's turned away toward another field that will fill" {
  var day = day_at(at(10, 15))
  expect day.order(11, teasel_tor)
  day.run_until(day_length)
  expect troubles(day)[..3] == [
    (at(10, 31), :no_room(11, teasel_tor)),
    (at(12, 12, second: 15), :turned_away(11, teasel_tor, marten_pass)),
    (at(12, 13), :no_room(11, marten_pass)),
  ]

  expect day.fleet.buses[11].score == 0 and day.score() == 5711
}

test "a new trip begins when a bus is sent away and back, and not when an order is repeated" {
  var day = day_at(at(10, 15))
  for fields in [[kiln_tor, kiln_tor], [kiln_tor, kiln_tor], [lark_tor, kiln_tor]] {
    for field in fields { expect day.order(11, field) }
    day.run_until(day.now() + 60)
  }

  expect troubles(day)
    == [(at(10, 16), :no_room(11, kiln_tor)), (at(10, 18), :no_room(11, kiln_tor))]
}

test "the last warnings are at 12:35" {
  (minute, count) = each((34, 1), (35, 0))
  var day = day_at(at(11, 20))
  expect day.order(11, kiln_tor)
  day.run_until(at(12, minute))
  expect day.order(11, teasel_tor) and day.order(11, kiln_tor)
  heard = troubles(day).size
  day.run_until(at(12, minute + 1))
  expect day.current_plan(11).verdict(day.now()) == :full
  expect troubles(day).size == heard + count
}

test "whatever the orders, each minute's warnings are of the trips that newly have no room" {
  seed = each(1..=6)
  var day = new_day(seed), rng = random.new(seed), expected = List<News>()
  var trips = List.filled(group_count, 0), warned = Set<(Int, Int)>()
  while not day.is_over() {
    if rng.below(60) == 0 {
      (group, field) = (rng.below(group_count), rng.below(54))
      is_change = day.fleet.buses[group].destination != field
      if day.order(group, field) and is_change { trips[group] += 1 }
    }

    wanted = day.fleet.buses.map(bus => bus.destination)
    day.run_until(day.now() + 1)
    for group, bus in day.fleet.buses[..group_count] {
      if bus.destination != wanted[group] { trips[group] += 1 }
      if day.now() % 60 != 0 or day.now() >= at(12, 36) { continue }
      if day.current_plan(group).verdict(day.now()) == :full
          and not warned.has((group, trips[group])) {
        warned.add((group, trips[group]))
        expected.push(News { second: day.now(), event: :no_room(group, bus.destination) })
      }
    }
  }

  expect expected.size > 5
  expect day.news.filter(news => news.event is :no_room(_, _)) == expected
}

fn expect_parking(edit day: Day, group: Size, field: Size, second: Int) {
  day.run_until(second - 1)
  expect day.fleet.buses[group].has_hold_at(field)
  day.run_until(second)
  expect day.fleet.buses[group].is_parked_at(field) and not day.fleet.buses[group].has_hold
}

test "a call after a warning keeps the last space from a rival" {
  var day = day_at(at(10, 15))
  expect day.order(11, teasel_tor)
  day.run_until(at(10, 31))
  expect day.call(11) and day.calls_left() == 5
  day.run_until(at(11, 29, second: 25))
  expect not day.fleet.buses.any(bus => bus.turned_away_from == teasel_tor)
  day.run_until(at(11, 29, second: 26))
  expect day.fleet.buses[group_count..].count(bus => bus.turned_away_from == teasel_tor) == 1
  expect day.fleet.buses.count(bus => bus.is_parked_at(teasel_tor)) == 3

  expect_parking(edit day, 11, teasel_tor, at(12, 12, second: 16))
  day.run_until(day_length)
  expect day.fleet.buses[11].score == 390 and day.score() == 6101
}

test "a call is refused for a field that's full, and for a bus that's parked at its own" {
  var day = day_at(at(10, 15))
  expect day.order(11, kiln_tor) and day.refusal(11, kiln_tor) == :no_room
  expect day.refusal(12, day.fleet.buses[12].destination) == :parked
  expect not day.call(11) and not day.call(12) and day.calls_left() == 6
  day.run_until(at(10, 16))
  expect troubles(day) == [(at(10, 16), :no_room(11, kiln_tor))]
}

// Buses 6 and 12 are both making for the last space at Yarrow Ridge, and bus 12 holds it.
fn race_for_yarrow_ridge() -> Day {
  var day = day_at(at(10, 15))
  expect day.order(5, yarrow_ridge) and day.order(11, yarrow_ridge)
  expect day.call(11) and not day.call(5)
  day
}

test "a held space is kept from the player's own bus too" {
  var day = race_for_yarrow_ridge()
  expect_parking(edit day, 11, yarrow_ridge, at(11, 51, second: 36))
  expect troubles(day) == [
    (at(10, 16), :no_room(5, yarrow_ridge)),
    (at(11, 28, second: 13), :turned_away(5, yarrow_ridge, gannet_ridge)),
  ]

  day.run_until(day_length)
  expect day.fleet.buses[5].score == 130 and day.fleet.buses[11].score == 324
}

test "sending the holder elsewhere frees its space for another call, and refunds nothing" {
  var day = race_for_yarrow_ridge()
  day.run_until(at(10, 20))
  expect day.order(11, lark_tor) and not day.fleet.buses[11].has_hold and day.calls_left() == 5
  expect day.call(5) and day.calls_left() == 4
  expect_parking(edit day, 5, yarrow_ridge, at(11, 28, second: 14))
  day.run_until(day_length)
  expect day.fleet.buses[5].score == 324
}

test "there are six calls a day, and a bus can hold one space" {
  var day = new_day(1)
  expect day.call(0) and not day.call(0) and day.calls_left() == 5
  for group in 1..6 { expect day.call(group) }
  expect not day.call(6) and day.refusal(6, day.fleet.buses[6].destination) == :no_calls
  day.run_until(nightfall)
  expect day.fleet.buses[..6].all(bus => bus.is_unpacked()) and day.calls_left() == 0
  day.run_until(day_length)
  expect day.score() == 5711 and troubles(day).is_empty()
}

test "a hold outlasts its group's photograph, after which a call is refused, as is a rival's" {
  var day = day_at(nightfall)
  far = day.world.atlas.fields().last_where(field => day.fleet.free_spaces(field) > 1) else 0
  expect day.order(0, far) and day.order(1, far) and day.call(0)
  day.run_until(day_length)
  expect day.fleet.buses[0].has_hold_at(far) and day.refusal(1, far) == :finished
  expect not day.call(1) and not day.call(group_count) and not day.call(999)
}

test "whatever the orders and calls, every holder gets its space and the day can be replayed" {
  seed = each(1..=8)
  var day = new_day(seed), rng = random.new(seed), parkings = 0
  while not day.is_over() {
    if rng.below(300) == 0 {
      // The bus makes for the fullest field that's near and still has room.
      group = rng.below(group_count)
      open = day.world.atlas.fields().filter(field => day.refusal(group, field) is none)
      best =
        open.min_by(field => (day.plan(group, field).free_spaces(), day.plan(group, field).arrives))
      if best is some(field) and day.order(group, field) and rng.chance(0.3) {
        expect day.call(group)
      }
    }

    before = day.fleet.buses[..group_count].map(bus => bus)
    day.run_until(day.now() + 1)
    for group, bus in before {
      if not bus.has_hold { continue }
      expect day.fleet.buses[group].destination == bus.destination
      expect day.current_plan(group).free_spaces() > 0
      if day.fleet.buses[group].is_parked_at(bus.destination) { parkings += 1 }
    }
  }

  expect parkings > 0
  expect_true_logs(day)
  expect Day.replay(day.world, day.moves, day_length) == day
}

test "a day with no calls scores as it did before there were any" {
  (seed, score, rivals_score) =
    each((1, 757, 4903), (2, 10, 3807), (5, 219, 4065), (6, 133, 4326), (9, 406, 3880))
  day = order_at_random(seed)
  expect (day.score(), day.rivals_score()) == (score, rivals_score)
}

// It's 10:15, and bus 12 has just been sent from Lark Tor to Teasel Tor.
fn bound_for_teasel_tor() -> Day {
  var day = day_at(at(10, 15))
  expect day.fleet.buses[11].is_parked_at(lark_tor) and day.order(11, teasel_tor)
  day
}

test "an order that's taken back at once costs nothing, and there's no more to take back" {
  var day = bound_for_teasel_tor()
  expect day.take_back(11) and day.fleet.buses[11].is_unpacked()
  for group in [11, 12, group_count, 999] { expect not day.take_back(group) }
  day.run_until(day_length)
  expect day.score() == 5711 and troubles(day).is_empty()
}

test "the clock doesn't go back, so a group has to unpack what it had packed" {
  var day = bound_for_teasel_tor()
  day.run_until(at(10, 18))
  expect day.take_back(11) and day.fleet.buses[11].position == :parked(lark_tor, 360)
  day.run_until(at(10, 24) - 1)
  expect not day.fleet.buses[11].is_unpacked()
  day.run_until(at(10, 24))
  expect day.fleet.buses[11].is_unpacked()
}

test "taking back a slip brings back the hold, even once the bus has turned round" {
  (slip, noticed, parks) = each(
    (ember_meadow, at(10, 31), at(12, 12, second: 16)),
    (lark_tor, at(10, 36), at(12, 22, second: 16)),
  )
  var day = bound_for_teasel_tor()
  day.run_until(at(10, 31))
  expect day.call(11) and day.order(11, slip) and not day.fleet.buses[11].has_hold
  day.run_until(noticed)
  expect day.take_back(11) and day.calls_left() == 5 and not day.can_take_back(11)
  expect_parking(edit day, 11, teasel_tor, parks)
  day.run_until(day_length)
  expect day.fleet.buses[11].score == 390 and day.score() == 6101
}

test "each bus goes back one step, from its own last order" {
  var day = bound_for_teasel_tor()
  for field in [marten_pass, ember_meadow, ember_meadow] { expect day.order(11, field) }
  expect day.order(5, yarrow_ridge)
  expect day.take_back(11) and not day.take_back(11) and day.take_back(5)
  expect day.fleet.buses[5].is_unpacked() and day.fleet.buses[5].is_parked_at(bramble_ridge)
  day.run_until(at(11, 47, second: 32))
  expect day.fleet.buses[11].position == :at_gate(marten_pass)
  day.run_until(at(11, 47, second: 33))
  expect day.fleet.buses[11].is_parked_at(marten_pass)
  day.run_until(day_length)
  expect day.fleet.buses[11].score == 370 and day.score() == 6081
}

test "taking back an order ends a hold at the mistaken field, and refunds nothing" {
  var day = bound_for_teasel_tor()
  expect day.call(11) and day.take_back(11) and day.calls_left() == 5
  expect day.fleet.buses[11].is_unpacked() and not day.fleet.buses.any(bus => bus.has_hold)
}

test "an order can be taken back up to the second that its bus is turned away" {
  var day = bound_for_teasel_tor()
  day.run_until(at(12, 12, second: 14))
  expect day.can_take_back(11)
  day.run_until(at(12, 12, second: 15))
  expect not day.can_take_back(11)
  day.run_until(at(12, 13))
  expect not day.take_back(11) and day.fleet.buses[11].destination == marten_pass
}

test "a hold comes back even with no calls left" {
  var day = new_day(1)
  for group in 0..6 { expect day.call(group) }
  for field in day.world.atlas.fields().filter(field => field != clover_cove) {
    var slipped = copy day
    expect slipped.order(0, field) and slipped.take_back(0) and slipped.calls_left() == 0
    expect_parking(edit slipped, 0, clover_cove, at(8, 33, second: 22))
  }
}

test "taking back an order begins a new trip, with its own warning" {
  var day = day_at(at(10, 15))
  expect day.order(11, kiln_tor) and day.order(11, teasel_tor)
  day.run_until(at(10, 31))
  expect day.take_back(11)
  day.run_until(at(10, 40))
  expect troubles(day)
    == [(at(10, 31), :no_room(11, teasel_tor)), (at(10, 32), :no_room(11, kiln_tor))]
}

test "an order can't be taken back once the photograph has gone" {
  var day = day_at(nightfall)
  expect day.order(0, ember_meadow)
  while not day.logs[0].is_sent {
    expect day.can_take_back(0)
    day.run_until(day.now() + 1)
  }

  expect not day.take_back(0) and day.fleet.buses[0].destination == ember_meadow
}

// Reads through the day's moves and news for what a group could go back to, as the README says.
fn way_back(day: Day, group: Size, befores: [Bus]) -> Bus? {
  index = try List.filled_by(day.moves.size, index => index).last_where(index => {
    day.moves[index].group == group and day.moves[index].field != befores[index].destination
  })

  (move, before) = (day.moves[index], befores[index])
  was_turned_away = day.news.any(news => {
    news.second > move.second and news.event is :turned_away(number, _, _) and number == group
  })

  if move.kind == :take_back or was_turned_away or day.logs[group].is_sent { none } else { before }
}

test "whatever the orders and calls, taking back follows the day's history, and can be replayed" {
  seed = each(1..=8)
  var day = new_day(seed), rng = random.new(seed), befores = List<Bus>(), taken = 0
  fields = day.world.atlas.fields()[20..25].map(field => field)
  while not day.is_over() {
    group = 7 + rng.below(6)
    bus = copy day.fleet.buses[group]
    match rng.below(8) {
      0 => _ = day.call(group)
      1..=4 => _ = day.order(group, fields[rng.below(fields.size)])
      else => {
        var sent = copy day
        earlier = way_back(day, group, befores)
        if earlier is some(was) and (not was.has_hold or day.fleet.has_room(was.destination)) {
          expect day.take_back(group) and sent.order(group, was.destination)
          expect day.fleet.buses[group]
            == Bus { ..sent.fleet.buses[group], has_hold: was.has_hold, last_order: :taken_back }
          taken += 1
        } else {
          expect not day.take_back(group) and day == sent
        }
      }
    }

    if day.moves.size > befores.size { befores.push(bus) }
    day.run_until(day.now() + rng.below(3) * rng.below(300))
  }

  expect taken > 5
  expect_true_logs(day)
  expect Day.replay(day.world, day.moves, day_length) == day
}

test "a save with orders and calls scores as it did before orders could be taken back" {
  (seed, score, rivals_score) = each((1, 294, 4830), (2, 588, 3697), (5, 438, 3897))
  moves = List.filled_by(90, n => {
    Move {
      second: n / 3 * 560,
      kind: if n % 12 == 1 { :call } else { :order },
      group: n / 3 * 7 % 20,
      field: n / 2 * 11 % 54,
    }
  })

  day = Day.replay(Frozen.of(World(seed)), moves, day_length)
  expect (day.score(), day.rivals_score(), day.calls_left()) == (score, rivals_score, 0)
}
