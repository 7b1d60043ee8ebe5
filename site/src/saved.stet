// What the browser keeps between visits: the day so far, and the best score for each eclipse.
import json { Json }
import router
import storage
import ./rules/day { Day }
import ./rules/world { Seed, World }
import ./shelf { Progress, Shelf }
import ./slots { slots }

// A newcomer starts on a day when the brochure does badly, and the best gaps are near the edge.
const first_eclipse = 12

data Best { seed: Seed, score: Int }
Best is Json { is_saved = true }

live days = slots<Progress>("day")
live bests = slots<Best>("best")

// The eclipses in the order that they were last saved, latest first. All windows write this, so it
// may lose a change, and nothing but that order depends on it.
live recent = storage.slot("recent", List<Seed>(), shows_notice: false)

// These are what older versions saved.
live old_days = storage.slot("progress", Shelf(first_eclipse))
live old_bests = storage.slot("bests", List<Best>())

// This tab's day, as it last read or saved it. It begins with the eclipse that the address names,
// or else the last one played.
var seen =
  progress_of(seed_in_address() else @recent.value.first() else @old_days.value.latest().seed)

pub live others_under_way =
  shelf.under_way(@recent.value, @days.all, @old_days.value).filter(seed => seed != @seen.seed)

fn progress_of(seed: Seed) -> Progress { shelf.day_of(seed, @days.all.get(seed), @old_days.value) }

pub fn resume() -> Day {
  Day.replay(Frozen.of(World(@seen.seed)), @seen.moves(), @seen.second)
}

pub fn seed_in_address() -> Seed? { Seed.of(try (try router.query("eclipse")).to_int()) }

// Turns this tab to an eclipse, as far as it had got.
pub fn open(seed: Seed) -> Day {
  read_again(seed)
  @seen = progress_of(seed)
  resume()
}

// These two return false, and leave the saved day as it is, if another tab has changed it.
pub fn keep(day: Day) -> Bool {
  if day.is_over() { keep_score(day.world.seed, day.score()) }
  put(Progress.of(day))
}

pub fn give_up() -> Bool { put(Progress { seed: @seen.seed }) }

fn put(progress: Progress) -> Bool {
  seed = progress.seed
  read_again(seed)
  var own = copy @days.all.get(seed)
  if not shelf.put(edit own, @old_days.value, progress, @seen) { return false }
  @days.set(seed, own)
  @seen = progress

  kept = Set.of(@days.all.keys())
  @recent.change(seeds => {
    seeds.retain(other => other != seed and kept.has(other))
    seeds.insert(0, seed)
  })

  true
}

// A tab that was frozen may not have heard of a save.
fn read_again(seed: Seed) {
  @days.read_again(seed)
  @old_days.read_again()
}

fn keep_score(seed: Seed, score: Int) {
  @bests.read_again(seed)
  @bests.set(seed, Best { seed, score: max(score, best_score(seed) else score) })
}

pub fn best_score(seed: Seed) -> Int? {
  old_best = @old_bests.value.first_where(best => best.seed == seed)
  [@bests.all.get(seed)?.score, old_best?.score].filter_map(score => score).max()
}
