import random
import ./atlas { Atlas, Place, Road }
import ./bus { Gear }
import ./eclipse { landfall }
import ./helpers { Trial, county, edge, green, green_dusk, heath, isle, town }

type Field = Int where 1 <= it <= 4
type Delay = Int where 0 <= it <= 2500

fn plan_for(trial: Trial, number: Size, field: Size) -> Plan {
  Plan(trial.fleet, trial.traffic, number, field, 0.5)
}

test "a plan foretells the very second that a group is ready" (
  gear: Gear,
  first: Field,
  second: Field,
  delay: Delay,
) {
  var trial = Trial()
  trial.fleet.add(gear, town, first)
  trial.run_until(delay)
  plan = plan_for(trial, 0, second)
  trial.send(0, second)
  while not trial.fleet.buses[0].is_unpacked() { trial.run_until(trial.fleet.now + 1) }
  expect trial.fleet.now == plan.ready
}

test "a plan foretells the arrival, whichever second of a journey it's made in" {
  (first, second) = (each(1..=4), each(1..=4))
  var journey = Trial()
  journey.fleet.add(:cameras, town, first)
  while not journey.fleet.buses[0].is_unpacked() {
    var trial = copy journey
    trial.send(0, second)
    while not trial.fleet.buses[0].is_parked_at(second) { trial.run_until(trial.fleet.now + 1) }
    expect trial.fleet.now == plan_for(journey, 0, second).arrives
    journey.run_until(journey.fleet.now + 1)
  }
}

test "a plan foretells the score under a clear sky" (field: Field, delay: Delay) {
  var trial = Trial()
  trial.run_until(landfall - 2200 + delay)
  trial.fleet.add(:telescopes, town, field)
  plan = plan_for(trial, 0, field)
  trial.run_until(eclipse.day_length)
  expect trial.fleet.buses[0].score == plan.best_case()
}

test "the verdict worsens as a bus sets out later" {
  var verdicts = List<Verdict>()
  for spare in [600, 599, 0, -1, -443, -444] {
    var trial = Trial()
    trial.run_until(green_dusk - 1302 - spare)
    trial.fleet.add(:telescopes, town, green)
    verdicts.push(plan_for(trial, 0, green).verdict(trial.fleet.now))
  }

  expect verdicts == [:in_time, :tight, :tight, :partly_late, :partly_late, :too_late]
}

test "a field is full for a bus if others will get there first" {
  var trial = Trial()
  trial.fleet.add(:cameras, town, heath)
  trial.fleet.add(:cameras, edge, heath)
  expect plan_for(trial, 0, heath).verdict(0) == :full and plan_for(trial, 0, heath).expected() == 0
  expect plan_for(trial, 1, heath).verdict(0) == :in_time
    and plan_for(trial, 1, heath).expected() == 222
}

test "a space counts as free if its bus will have packed up and gone in time" {
  var trial = Trial()
  trial.fleet.add(:telescopes, town, green)
  trial.run_until(2000)
  trial.send(0, heath)
  trial.fleet.add(:cameras, town, edge)
  expect plan_for(trial, 1, green).free_spaces() == 0

  // The second bus is then at Edge, 302 seconds away, and the first needs only 101 more to leave.
  trial.run_until(2500)
  expect plan_for(trial, 1, green).free_spaces() == 1
}

test "a plan knows to the second whether a leaver's space will be free" {
  // One bus needs 601 seconds to leave Green. The other needs 361 to leave Heath and 201 to drive
  // there, so it has to be told at least 39 seconds later.
  (leaver, comer) = each((0, 1), (1, 0))
  delay = each(37..=41)
  var trial = Trial()
  for number in 0..2 {
    (gear, field) = if number == leaver { (Gear.telescopes, green) } else { (Gear.cameras, heath) }
    trial.fleet.add(gear, field, field)
  }

  trial.run_until(2000)
  trial.send(leaver, town)
  trial.run_until(2000 + delay)
  plan = plan_for(trial, comer, green)
  trial.send(comer, green)
  trial.run_until(plan.arrives)
  expect trial.fleet.buses[comer].is_parked_at(green) == (delay >= 39)
  expect (plan.free_spaces() == 1) == (delay >= 39)
}

test "a plan lets a bus at the gate have a space that's given up in that second" {
  var trial = Trial()
  trial.fleet.add(:cameras, heath, green)
  trial.fleet.add(:cameras, green, green)
  trial.run_until(134)
  trial.send(1, town)
  trial.run_until(201)
  expect plan_for(trial, 0, green).free_spaces() == 1
  trial.send(0, green)
  trial.run_until(202)
  expect trial.fleet.buses[0].is_parked_at(green)
}

test "a bus that's caught by a jam keeps going, and its plan says so" {
  // Green has two roads to Heath here, and the bus has just taken the shorter when that jams.
  bypass = Road { ..county().roads[1], meters: 8400 }
  atlas = Atlas(county().places, county().roads + [bypass])
  var trial = Trial { ..Trial(), fleet: Fleet(Frozen.of(atlas)), traffic: Traffic.open(atlas) }
  trial.fleet.add(:cameras, green, heath)
  trial.run_until(2)
  trial.traffic = Traffic(atlas, [:open, :jammed, :open, :open, :open])
  plan = plan_for(trial, 0, heath)
  while not trial.fleet.buses[0].is_unpacked() { trial.run_until(trial.fleet.now + 1) }
  expect trial.fleet.now == plan.ready
}

test "a bus that's called back as it turns onto a road needs a second to reach the gate" {
  var trial = Trial()
  trial.fleet.add(:cameras, green, heath)
  trial.run_until(1)
  expect plan_for(trial, 0, green).arrives == 3
  trial.send(0, green)
  trial.run_until(3)
  expect trial.fleet.buses[0].position == :parked(green, 0)
}

test "a bus that will be turned away doesn't count as taking the space" {
  var trial = Trial()
  trial.fleet.add(:telescopes, green, green)
  trial.fleet.add(:telescopes, edge, edge)
  trial.run_until(2000)

  // The first bus is still packing when the third comes, and has gone when the second does.
  trial.send(0, isle)
  trial.fleet.add(:cameras, town, green)
  plan = plan_for(trial, 1, green)
  trial.send(1, green)
  trial.run_until(plan.arrives)
  expect trial.fleet.buses[1].is_parked_at(green)
  expect plan.verdict(2000) == :in_time
}

test "a holder's plan has its space, and the plan of a bus that's ahead of it doesn't" {
  var trial = Trial()
  trial.fleet.add(:cameras, town, heath)
  trial.fleet.add(:cameras, edge, heath)
  expect trial.hold(0)
  expect plan_for(trial, 0, heath).verdict(0) == :in_time
    and plan_for(trial, 0, heath).expected() == 222
  expect plan_for(trial, 1, heath).verdict(0) == :full

  // The hold is for Heath alone.
  trial.fleet.add(:cameras, green, green)
  expect plan_for(trial, 0, green).verdict(0) == :full
    and plan_for(trial, 1, edge).free_spaces() == 2
}

test "amid any comings, goings and holds, a plan promises a space just if there will be one" (
  seed: u16,
  has_holds: Bool,
) {
  // Town takes in all who are turned away from Green, and it's so near that they often tie.
  var rng = random.new(seed)
  places = county().places
  atlas = Atlas(
    [Place { ..places[town], spaces: 6 }, Place { ..places[green], spaces: rng.between(1, 3) }],
    [Road { ..county().roads[0], meters: 56 }],
  )

  var crowd = Trial { ..Trial(), fleet: Fleet(Frozen.of(atlas)), traffic: Traffic.open(atlas) }
  for _ in 0..6 { crowd.fleet.add(:cameras, town, town) }
  for second in 1..=60 {
    for _ in 0..rng.below(3) { crowd.send(rng.below(6), rng.below(2)) }
    if has_holds and rng.chance(0.4) { _ = crowd.hold(rng.below(6)) }
    for number in 0..6 {
      plan = plan_for(crowd, number, green)
      var trial = copy crowd
      trial.send(number, green)
      trial.run_until(plan.arrives)
      expect trial.fleet.buses[number].is_parked_at(green) == (plan.free_spaces() > 0)
      if crowd.fleet.buses[number].has_hold_at(green) { expect plan.free_spaces() > 0 }
    }

    crowd.run_until(second)
  }
}
