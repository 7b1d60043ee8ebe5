// The days that the browser keeps, which all of its tabs share. Eclipse 42's is under "day/42".
import storage
import ../rules/world { Seed }
import ./defaults
import ./progress { Progress, day_or, overwrite }
import ./slots { slots }

live days = slots<Progress>("day")

// The eclipses in the order that they were last saved, latest first. All windows write this, so it
// may lose a change, and nothing but that order depends on it.
live recent = storage.slot("recent", List<Seed>(), shows_notice: false)

pub live latest = @recent.value.first() else defaults.latest

// The eclipses that have been begun and haven't ended, with the recent ones first.
pub live under_way = Set.of(@recent.value + @days.all.keys() + defaults.seeds)
  .keys()
  .filter(seed => day_of(seed).is_under_way())

pub fn day_of(seed: Seed) -> Progress {
  claim result.seed == seed

  day_or(@days.all.get(seed), defaults.day_of(seed))
}

// A tab that was frozen may not have heard of a save.
pub fn read_again(seed: Seed) {
  @days.read_again(seed)
  defaults.read_again()
}

// Saves a day for a tab that last saw it as `seen`. Returns false if it has changed since then.
pub fn put(day: Progress, seen: Progress) -> Bool {
  // The day is written for its own eclipse, which becomes the latest. That nothing is written for
  // any other is a rule for the whole page, so it's claimed in app.stet.
  claim if result {
    slots.write(seed: day.seed) called and make_latest(seed: day.seed) called
  }

  seed = day.seed
  read_again(seed)
  var stored = copy @days.all.get(seed)
  if not overwrite(edit stored, defaults.day_of(seed), day, seen) { return false }
  @days.set(seed, stored)

  kept = Set.of(@days.all.keys())
  @recent.change(seeds => make_latest(edit seeds, seed, kept))
  true
}

// This also forgets the other eclipses that no longer have a day that's `kept`.
fn make_latest(edit seeds: List<Seed>, seed: Seed, kept: Set<Seed>) {
  claim seeds.first() == seed
  claim every other in old seeds { seeds.has(other) or not kept.has(other) }

  seeds.retain(other => other != seed and kept.has(other))
  seeds.insert(0, seed)
}
