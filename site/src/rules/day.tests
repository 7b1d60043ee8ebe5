// The tests of day.stet's parts can use the helpers here too.
import random
import ./eclipse_one { at, day_at, lark_tor, pewter_acre, teasel_tor }
import ./weather { bulletin_count, bulletin_interval }
import ./world { Seed }

fn new_day(seed: Seed) -> Day { Day(Frozen.of(World(seed))) }

// It's 10:15, and bus 12 has just been sent from Lark Tor to Teasel Tor.
fn bound_for_teasel_tor() -> Day {
  var day = day_at(at(10, 15))
  expect day.fleet.buses[11].is_parked_at(lark_tor) and day.order(11, teasel_tor)
  day
}

// Each warning and turning away so far, with its time.
fn troubles(day: Day) -> List<(Int, Event)> {
  day.news
    .filter(news => news.event is :no_room(_, _) | :turned_away(_, _, _))
    .map(news => (news.second, news.event))
}

fn expect_parking(edit day: Day, group: Size, field: Size, second: Int) {
  day.run_until(second - 1)
  expect day.fleet.buses[group].has_hold_at(field)
  day.run_until(second)
  expect day.fleet.buses[group].is_parked_at(field) and not day.fleet.buses[group].has_hold
}

fn expect_true_logs(day: Day) {
  for group, log in day.logs {
    score = day.fleet.buses[group].score
    expect log.is_sent and log.seconds(:seen) == score and score <= 444

    // A bus that drives east keeps up with the shadow a little: 200 km at 450 - 28 meters a second.
    expect log.dark_seconds() <= 474
    expect day.news.count(news => news.event == :photo(group)) == 1

    // The photograph shows a clear totality through the group's gear just when it scored.
    sighting = log.sighting else panic("a log that's sent has a sighting")
    expect (sighting.is_dark and sighting.cover < 0.0 and sighting.pose == :unpacked) == (score > 0)
  }
}

fn order_at_random(seed: Seed) -> Day {
  var day = new_day(seed), rng = random.new(seed)
  while not day.is_over() {
    _ = day.order(rng.below(group_count), rng.below(54))
    day.run_until(day.now() + rng.below(if day.now() < nightfall { 600 } else { 40 }))
  }

  day
}

// At each bulletin, sends each group wherever the forecast promises it most.
fn chase_the_gaps(seed: Seed) -> Day {
  var day = new_day(seed)
  for bulletin in 0..bulletin_count {
    day.run_until(bulletin * bulletin_interval)
    for group in 0..group_count {
      best = day.world.atlas.fields().max_by(field => day.plan(group, field).expected()) else 0
      if day.plan(group, best).expected() > day.outlook(group) + 20 { _ = day.order(group, best) }
    }
  }

  day.run_until(day_length)
  day
}

// Forecasts are only odds, so on any one day the brochure may get lucky.
test "over many days, following the forecasts scores half as much again as the brochure" {
  var idle_total = 0, chased_total = 0
  for seed in 1..=16 {
    (idle, chased) = (Day.replay(Frozen.of(World(seed)), [], day_length), chase_the_gaps(seed))
    expect_true_logs(idle)
    expect_true_logs(chased)
    idle_total += idle.score()
    chased_total += chased.score()
  }

  expect chased_total * 2 > idle_total * 3
}

test "left to the brochure, every group gets to a field and unpacks" {
  day = Day.replay(Frozen.of(World(each(1..=40))), [], nightfall)
  expect day.fleet.buses[..group_count].all(bus => bus.is_unpacked())
}

test "no group scores once its photograph has gone, even if it chases the shadow east" (
  seed: Seed,
) {
  set_time_limit(120s)
  var day = new_day(seed), rng = random.new(seed), sent = Map<Int, Log>()
  fields = day.world.atlas.fields()
  day.run_until(nightfall - 3600)
  while not day.is_over() {
    group = rng.below(group_count)
    ahead = fields.filter(field => field > day.fleet.buses[group].destination)
    if ahead.size > 0 { _ = day.order(group, ahead[rng.below(min(ahead.size, 3))]) }
    day.run_until(day.now() + rng.below(120))
    for number, log in day.logs {
      if log.is_sent { expect sent.get_or_insert(number, log) == log }
    }
  }

  expect_true_logs(day)
}

test "the forecast changes at each bulletin, and the roads clog" {
  var day = new_day(1)
  first = copy day.chances
  day.run_until(bulletin_interval - 1)
  expect day.chances == first and day.news.is_empty()
  day.run_until(bulletin_interval)
  expect day.chances != first and day.news == [News { second: 2700, event: :bulletin(1) }]
  day.run_until(nightfall)
  expect day.traffic.flows.has(:jammed) and day.fleet.buses.size == 76
}

test "the odds for each place are always those of the latest bulletin" {
  var day = new_day(2)
  for (second, bulletin) in [
    (0, 0),
    (5399, 1),
    (5400, 2),
    (8100, 3),
    (13_499, 4),
    (day_length, 5),
  ] {
    day.run_until(second)
    for index, place in day.world.atlas.places {
      expect day.chances[index] == day.world.weather.forecast(place.at, bulletin)
    }
  }
}

test "every five minutes the roads follow the holdups and the buses, and they clear again" {
  var day = new_day(each(1..=4)), cleared = 0
  for second in 300..=day_length by 300 {
    before = copy day.traffic.flows
    day.run_until(second - 1)
    expect day.traffic.flows == before
    day.run_until(second)
    expect day.traffic == Traffic(day.world.atlas, day.world.crowds.flows(day.fleet))
    for road, flow in day.traffic.flows {
      if before[road] == :jammed and flow == :open { cleared += 1 }
    }
  }

  expect cleared > 0
}

test "when the whole tour makes for one field, the latecomers are reported as turned away" {
  var day = new_day(1)
  for group in 0..group_count { _ = day.order(group, pewter_acre) }
  day.run_until(day_length)
  refused = day.news.count(news => news.event is :turned_away(_, from, _) and from == pewter_acre)
  expect refused >= 12
  expect day.fleet.buses.count(bus => bus.is_parked_at(pewter_acre))
    == day.world.atlas.places[pewter_acre].spaces
}

test "each turning away is reported as it happens, and nothing else is" {
  var day = new_day(1), expected = List<News>()
  for group in 0..group_count { _ = day.order(group, pewter_acre) }
  while not day.is_over() {
    wanted = day.fleet.buses.map(bus => bus.destination)
    day.run_until(day.now() + 1)
    for group, bus in day.fleet.buses[..group_count] {
      if bus.destination == wanted[group] { continue }
      expect bus.turned_away_from == wanted[group]
      event = Event.turned_away(group, wanted[group], bus.destination)
      expected.push(News { second: day.now(), event })
    }
  }

  expect expected.size >= 12
  expect day.news.filter(news => news.event is :turned_away(_, _, _)) == expected
}
