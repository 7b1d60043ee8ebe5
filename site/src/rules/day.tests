import random
import ./weather { bulletin_count, bulletin_interval }
import ./world { Seed }

fn new_day(seed: Seed) -> Day { Day(Frozen.of(World(seed))) }

// At each bulletin, sends each group wherever the forecast promises it most.
fn chase_the_gaps(seed: Seed) -> Day {
  var day = new_day(seed)
  for bulletin in 0..bulletin_count {
    day.run_until(bulletin * bulletin_interval)
    for group in 0..group_count {
      best = day.world.atlas.fields().max_by(field => day.plan(group, field).expected()) else 0
      if day.plan(group, best).expected() > day.outlook(group) + 20 { _ = day.order(group, best) }
    }
  }

  day.run_until(day_length)
  day
}

fn expect_true_logs(day: Day) {
  for group, log in day.logs {
    score = day.fleet.buses[group].score
    expect log.is_sent and log.seconds(:seen) == score and score <= 444

    // A bus that drives east keeps up with the shadow a little: 200 km at 450 - 28 meters a second.
    expect log.dark_seconds() <= 474
    expect day.news.count(news => news.event == :photo(group)) == 1

    // The photograph shows a clear totality through the group's gear just when it scored.
    sighting = log.sighting else panic("a log that's sent has a sighting")
    expect (sighting.is_dark and sighting.cover < 0.0 and sighting.pose == :unpacked) == (score > 0)
  }
}

// Forecasts are only odds, so on any one day the brochure may get lucky.
test "over many days, following the forecasts scores half as much again as the brochure" {
  var idle_total = 0, chased_total = 0
  for seed in 1..=16 {
    (idle, chased) = (Day.replay(Frozen.of(World(seed)), [], day_length), chase_the_gaps(seed))
    expect_true_logs(idle)
    expect_true_logs(chased)
    idle_total += idle.score()
    chased_total += chased.score()
  }

  expect chased_total * 2 > idle_total * 3
}

test "whatever the orders, every group reports truly and the day can be replayed" {
  seed = each(1..=12)
  var day = new_day(seed), rng = random.new(seed)
  while not day.is_over() {
    _ = day.order(rng.below(group_count), rng.below(54))
    day.run_until(day.now() + rng.below(if day.now() < nightfall { 600 } else { 40 }))
  }

  expect_true_logs(day)
  again = Day.replay(day.world, day.orders, day_length)
  expect again.fleet.buses == day.fleet.buses and again.news == day.news
}

test "no group scores once its photograph has gone, even if it chases the shadow east" (
  seed: Seed,
) {
  set_time_limit(120s)
  var day = new_day(seed), rng = random.new(seed), sent = Map<Int, Log>()
  fields = day.world.atlas.fields()
  day.run_until(nightfall - 3600)
  while not day.is_over() {
    group = rng.below(group_count)
    ahead = fields.filter(field => field > day.fleet.buses[group].destination)
    if ahead.size > 0 { _ = day.order(group, ahead[rng.below(min(ahead.size, 3))]) }
    day.run_until(day.now() + rng.below(120))
    for number, log in day.logs {
      if log.is_sent { expect sent.get_or_insert(number, log) == log }
    }
  }

  expect_true_logs(day)
}

test "a town, a rival and a group that has finished take no orders" {
  var day = new_day(1)
  field = day.world.atlas.fields()[0]
  day.run_until(nightfall)
  expect not day.order(0, day.world.atlas.towns()[0]) and not day.order(0, 54)
  expect not day.order(group_count, field)
  expect day.order(0, field)
  day.run_until(day_length)
  expect not day.order(19, field) and day.orders.size == 1
}

test "when the whole tour makes for one field, the latecomers are reported as turned away" {
  var day = new_day(1)
  field = day.world.atlas.fields()[23]
  for group in 0..group_count { _ = day.order(group, field) }
  day.run_until(day_length)
  refused = day.news.count(news => news.event is :turned_away(_, from, _) and from == field)
  expect refused >= 12
  expect day.fleet.buses.count(bus => bus.is_parked_at(field))
    == day.world.atlas.places[field].spaces
}

test "the forecast changes at each bulletin, and the roads clog" {
  var day = new_day(1)
  first = copy day.chances
  day.run_until(bulletin_interval - 1)
  expect day.chances == first and day.news.is_empty()
  day.run_until(bulletin_interval)
  expect day.chances != first and day.news == [News { second: 2700, event: :bulletin(1) }]
  day.run_until(nightfall)
  expect day.traffic.flows.has(:jammed) and day.fleet.buses.size == 76
}

test "the odds for each place are always those of the latest bulletin" {
  var day = new_day(2)
  for (second, bulletin) in [
    (0, 0),
    (5399, 1),
    (5400, 2),
    (8100, 3),
    (13_499, 4),
    (day_length, 5),
  ] {
    day.run_until(second)
    for index, place in day.world.atlas.places {
      expect day.chances[index] == day.world.weather.forecast(place.at, bulletin)
    }
  }
}

test "each turning away is reported as it happens, and nothing else is" {
  var day = new_day(1), expected = List<News>()
  for group in 0..group_count { _ = day.order(group, day.world.atlas.fields()[23]) }
  while not day.is_over() {
    wanted = day.fleet.buses.map(bus => bus.destination)
    day.run_until(day.now() + 1)
    for group, bus in day.fleet.buses[..group_count] {
      if bus.destination == wanted[group] { continue }
      expect bus.turned_away_from == wanted[group]
      event = Event.turned_away(group, wanted[group], bus.destination)
      expected.push(News { second: day.now(), event })
    }
  }

  expect expected.size >= 12
  expect day.news.filter(news => news.event is :turned_away(_, _, _)) == expected
}

test "every five minutes the roads follow the holdups and the buses, and they clear again" {
  var day = new_day(each(1..=4)), cleared = 0
  for second in 300..=day_length by 300 {
    before = copy day.traffic.flows
    day.run_until(second - 1)
    expect day.traffic.flows == before
    day.run_until(second)
    expect day.traffic == Traffic(day.world.atlas, day.world.crowds.flows(day.fleet))
    for road, flow in day.traffic.flows {
      if before[road] == :jammed and flow == :open { cleared += 1 }
    }
  }

  expect cleared > 0
}

test "left to the brochure, every group gets to a field and unpacks" {
  day = Day.replay(Frozen.of(World(each(1..=40))), [], nightfall)
  expect day.fleet.buses[..group_count].all(bus => bus.is_unpacked())
}
