import ./atlas { Atlas, Road }
import ./bus { Gear }
import ./eclipse { landfall }
import ./helpers { Trial, county, edge, green, green_dusk, heath, town }

type Field = Int where 1 <= it <= 4
type Delay = Int where 0 <= it <= 2500

fn plan_for(trial: Trial, number: Size, field: Size) -> Plan {
  Plan(trial.fleet, trial.traffic, number, field, 0.5)
}

test "a plan foretells the very second that a group is ready" (
  gear: Gear,
  first: Field,
  second: Field,
  delay: Delay,
) {
  var trial = Trial()
  trial.fleet.add(gear, town, first)
  trial.run_until(delay)
  plan = plan_for(trial, 0, second)
  trial.send(0, second)
  while not trial.fleet.buses[0].is_unpacked() { trial.run_until(trial.fleet.now + 1) }
  expect trial.fleet.now == plan.ready
}

test "a plan foretells the score under a clear sky" (field: Field, delay: Delay) {
  var trial = Trial()
  trial.run_until(landfall - 2200 + delay)
  trial.fleet.add(:telescopes, town, field)
  plan = plan_for(trial, 0, field)
  trial.run_until(eclipse.day_length)
  expect trial.fleet.buses[0].score == plan.best_case()
}

test "the verdict worsens as a bus sets out later" {
  var verdicts = List<Verdict>()
  for spare in [600, 599, 0, -1, -443, -444] {
    var trial = Trial()
    trial.run_until(green_dusk - 1302 - spare)
    trial.fleet.add(:telescopes, town, green)
    verdicts.push(plan_for(trial, 0, green).verdict(trial.fleet.now))
  }

  expect verdicts == [:in_time, :tight, :tight, :partly_late, :partly_late, :too_late]
}

test "a field is full for a bus if others will get there first" {
  var trial = Trial()
  trial.fleet.add(:cameras, town, heath)
  trial.fleet.add(:cameras, edge, heath)
  expect plan_for(trial, 0, heath).verdict(0) == :full and plan_for(trial, 0, heath).expected() == 0
  expect plan_for(trial, 1, heath).verdict(0) == :in_time
    and plan_for(trial, 1, heath).expected() == 222
}

test "a space counts as free if its bus will have packed up and gone in time" {
  var trial = Trial()
  trial.fleet.add(:telescopes, town, green)
  trial.run_until(2000)
  trial.send(0, heath)
  trial.fleet.add(:cameras, town, edge)
  expect plan_for(trial, 1, green).free_spaces() == 0

  // The second bus is then at Edge, 302 seconds away, and the first needs only 101 more to leave.
  trial.run_until(2500)
  expect plan_for(trial, 1, green).free_spaces() == 1
}

test "a bus that's caught by a jam keeps going, and its plan says so" {
  // Green has two roads to Heath here, and the bus has just taken the shorter when that jams.
  bypass = Road { ..county().roads[1], meters: 8400 }
  atlas = Atlas(county().places, county().roads + [bypass])
  var trial = Trial { ..Trial(), fleet: Fleet(Frozen.of(atlas)), traffic: Traffic.open(atlas) }
  trial.fleet.add(:cameras, green, heath)
  trial.run_until(2)
  trial.traffic = Traffic(atlas, [:open, :jammed, :open, :open, :open])
  plan = plan_for(trial, 0, heath)
  while not trial.fleet.buses[0].is_unpacked() { trial.run_until(trial.fleet.now + 1) }
  expect trial.fleet.now == plan.ready
}
