import ./atlas { Atlas, Place, Road }
import ./eclipse { landfall }
import ./fleet { Fleet }
import ./helpers { Trial, county, green, green_dusk, heath, isle, town }
import ./track { Track }
import ./traffic { Traffic }

// Runs the trial on, and keeps its first bus's log.
fn follow(edit trial: Trial, edit log: Log, until: Int) {
  world = World { ..World(1), track: Track {}, atlas: trial.fleet.atlas, weather: trial.weather }
  while trial.fleet.now < until {
    (bus, second) = (copy trial.fleet.buses[0], trial.fleet.now)
    trial.run_until(second + 1)
    log.note(world, bus, second, trial.fleet.buses[0].score > bus.score)
  }
}

test "a late group's log has the seconds that it missed, and then those that it saw or didn't" {
  is_clear = each(true, false)
  var trial = Trial(is_clear: is_clear), log = Log()
  trial.run_until(green_dusk - 1302 + 100)
  trial.fleet.add(:telescopes, town, green)
  follow(edit trial, edit log, green_dusk + 444 + 15)
  fate = if is_clear { Fate.seen } else { Fate.clouded }
  expect log.runs == [Run { fate: :unready, seconds: 100 }, Run { fate, seconds: 344 }]
  expect not log.is_sent

  follow(edit trial, edit log, green_dusk + 444 + 16)
  expect log.is_sent and log.sighting?.second == landfall + 200
  expect log.sighting?.pose == :unpacked and log.sighting?.is_clear() == is_clear
}

test "a group that packs up early sends the last second that scored, and not the eclipse's height" {
  var trial = Trial(), log = Log()
  trial.fleet.add(:telescopes, town, green)
  follow(edit trial, edit log, green_dusk + 10)
  trial.send(0, heath)
  follow(edit trial, edit log, day_length)
  expect log.runs == [Run { fate: :seen, seconds: 10 }, Run { fate: :unready, seconds: 434 }]
  expect log.sighting?.second == green_dusk + 9 and log.sighting?.pose == :unpacked
}

test "a group that sees it all from the road or among its crates has a photograph, but no points" {
  (field, pose) = each((isle, Pose.on_the_road), (green, Pose.among_crates))
  var trial = Trial { ..Trial(), traffic: Traffic(county(), [:open, :open, :open, :jammed]) }
  var log = Log()
  trial.run_until(green_dusk - 300)
  trial.fleet.add(:telescopes, town, field)
  follow(edit trial, edit log, day_length)
  expect trial.fleet.buses[0].score == 0 and log.runs.map(run => run.fate) == [:unready]
  expect log.is_sent and log.sighting?.pose == pose
  expect log.sighting?.is_dark == true and log.sighting?.is_clear() == true
}

fn lone_field(along: F64, across: F64) -> Place {
  at = Track {}.point_at(along, across)
  Place { ..county().places[green], at, station: Track {}.station_of(at) }
}

fn trial_on(take atlas: Atlas) -> Trial {
  Trial { ..Trial(), traffic: Traffic.open(atlas), fleet: Fleet(Frozen.of(atlas)) }
}

test "a photograph comes from either end of the map, and even from outside the track" {
  (across, seconds) = each((0.0, 444), (130.0, 0))
  var trial = trial_on(Atlas([lone_field(each(0.0, 720.0), across)], [])), log = Log()
  trial.fleet.add(:cameras, 0, 0)
  follow(edit trial, edit log, day_length)
  expect log.is_sent and log.dark_seconds() == seconds and log.sighting?.is_dark == (seconds > 0)
}

test "if a road could outrun the shadow, the log would still agree with the score" {
  (west, east) = (lone_field(90.0, 0.0), lone_field(630.0, 0.0))
  tunnel = Road { from: 0, to: 1, meters: 280, bend: west.at }
  var trial = trial_on(Atlas([west, east], [tunnel])), log = Log()
  trial.fleet.add(:binoculars, 0, 0)
  follow(edit trial, edit log, green_dusk + 460)
  expect log.is_sent
  trial.send(0, 1)
  follow(edit trial, edit log, day_length)
  expect log.seconds(:seen) == 888 and trial.fleet.buses[0].score == 888
}
