// What the browser keeps between visits: the day so far, and the best score for each eclipse.
import json { Json }
import router
import storage
import ./rules/day { Day, Order }
import ./rules/world { Seed, World }

// A newcomer starts on a day when the brochure does badly, and the best gaps are near the edge.
const first_eclipse = 12

// A day is kept as its orders, and is played again from those.
data Progress { seed: Seed = 1, second: Int = 0, orders: List<Order> = [] }
Progress is Json

data Best { seed: Seed, score: Int }
Best is Json

live progress = storage.slot("progress", Progress {})
live bests = storage.slot("bests", List<Best>())

// The eclipse that the address names, or else the last one played, as far as it had got.
pub fn resume() -> Day {
  last = @progress.found else Progress { seed: first_eclipse }
  seed = seed_in_address() else last.seed
  world = Frozen.of(World(seed))
  if seed == last.seed { Day.replay(world, last.orders, last.second) } else { Day(world) }
}

fn seed_in_address() -> Seed? { Seed.of(try (try router.query("eclipse")).to_int()) }

pub fn keep(day: Day) {
  (seed, score) = (day.world.seed, day.score())
  @progress.set(Progress { seed, second: day.now(), orders: day.orders })
  if not day.is_over() { return }
  @bests.change(bests => {
    bests.retain(best => best.seed != seed or best.score > score)
    if not bests.any(best => best.seed == seed) { bests.push(Best { seed, score }) }
  })
}

pub fn best_score(seed: Seed) -> Int? { @bests.value.first_where(best => best.seed == seed)?.score }
