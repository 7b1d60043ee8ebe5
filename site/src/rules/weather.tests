import random
import ./track { Track }

// What each bulletin said of a spot, and whether it turned out clear.
data Trial { chances: List<F64>, was_clear: Bool }

fn trials(days: Int) -> List<Trial> {
  var found = List<Trial>()
  for seed in 0..days {
    var rng = random.new(seed)
    line = Track.random(edit rng)
    weather = Weather.random(edit rng, line)
    for _ in 0..100 {
      at = line.point_at(50.0 + rng.float() * 620.0, rng.float() * 200.0 - 100.0)
      found.push(Trial {
        chances: List.filled_by(bulletin_count, bulletin => weather.forecast(at, bulletin)),
        was_clear: weather.is_clear(at, line.station_of(at).peak()),
      })
    }
  }

  found
}

fn outcome(trial: Trial) -> F64 {
  if trial.was_clear { 1.0 } else { 0.0 }
}

test "the forecasts are honest: it's clear about as often as each bulletin says" {
  all = trials(80)
  for bulletin in 0..bulletin_count {
    for low in [0.0, 0.25, 0.5, 0.75] {
      alike = all.filter(trial => low <= trial.chances[bulletin] <= low + 0.25)
      promised = math.sum_of(alike, trial => trial.chances[bulletin]) / F64(alike.size)
      happened = math.sum_of(alike, outcome) / F64(alike.size)
      expect happened.is_near(promised, 0.06)
    }
  }
}

test "each bulletin is nearer the truth than the one before, and the last is still unsure" {
  all = trials(40)
  errors = List.filled_by(bulletin_count, bulletin => {
    math.sum_of(all, trial => (trial.chances[bulletin] - outcome(trial)).powi(2)) / F64(all.size)
  })

  for bulletin in 1..bulletin_count { expect errors[bulletin] < errors[bulletin - 1] }
  expect errors[bulletin_count - 1] > 0.02
}

test "every day has both gaps and cloud" {
  for day in trials(40).chunks(100) { expect 20 <= day.count(trial => trial.was_clear) <= 60 }
}

test "a bulletin comes every 45 minutes, and the sixth is the last" {
  expect [0, 2699, 2700, 13_499, 13_500, 18_000].map(bulletin_at) == [0, 0, 1, 4, 5, 5]
}
