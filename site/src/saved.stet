// What the browser keeps between visits: the day so far, and the best score for each eclipse.
import json { Json }
import router
import storage
import ./rules/day { Day }
import ./rules/world { Seed, World }
import ./shelf { Progress, Shelf }

// A newcomer starts on a day when the brochure does badly, and the best gaps are near the edge.
const first_eclipse = 12

data Best { seed: Seed, score: Int }
Best is Json

live days = storage.slot("progress", Shelf(first_eclipse))
live bests = storage.slot("bests", List<Best>())

// This tab's day, as it last read or saved it. It begins with the eclipse that the address names,
// or else the last one played.
var seen = @days.value.progress_of(seed_in_address() else @days.value.latest().seed)

pub live others_under_way = @days.value.under_way().filter(seed => seed != @seen.seed)

pub fn resume() -> Day {
  Day.replay(Frozen.of(World(@seen.seed)), @seen.orders, @seen.second)
}

fn seed_in_address() -> Seed? { Seed.of(try (try router.query("eclipse")).to_int()) }

// Turns this tab to an eclipse, as far as it had got.
pub fn open(seed: Seed) -> Day {
  @seen = @days.value.progress_of(seed)
  resume()
}

// These two return false, and leave the saved day as it is, if another tab has changed it.
pub fn keep(day: Day) -> Bool {
  if day.is_over() { keep_score(day.world.seed, day.score()) }
  put(Progress { seed: day.world.seed, second: day.now(), orders: day.orders })
}

pub fn give_up() -> Bool { put(Progress { seed: @seen.seed }) }

fn put(progress: Progress) -> Bool {
  last_seen = @seen
  if not @days.change(shelf => shelf.put(progress, last_seen)) { return false }
  @seen = progress
  true
}

fn keep_score(seed: Seed, score: Int) {
  @bests.change(bests => {
    bests.retain(best => best.seed != seed or best.score > score)
    if not bests.any(best => best.seed == seed) { bests.push(Best { seed, score }) }
  })
}

pub fn best_score(seed: Seed) -> Int? { @bests.value.first_where(best => best.seed == seed)?.score }
