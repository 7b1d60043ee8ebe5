// What an eclipse has until this version saves it. That's a new day and no best score, unless an
// older version left more. Only this file knows the old format, which it reads and never writes.
import json { Json }
import storage
import ../rules/world { Seed }
import ./best_scores { Best }
import ./progress { Progress, SavedMove, day_or }

// A newcomer starts on a day when the brochure does badly, and the best gaps are near the edge.
const first_eclipse = 12

// Older versions kept all their days under one key. The first three fields are the latest one.
data OldShelf {
  seed: Seed = 1,
  second: Int = 0,
  orders: List<SavedMove> = [],
  earlier: List<Progress> = [],
}

OldShelf is Json

live old_shelf = storage.slot("progress", OldShelf { seed: first_eclipse })
live old_bests = storage.slot("bests", List<Best>())
live old_days = @old_shelf.value.days()

pub live latest = @old_shelf.value.seed

// The eclipses whose default may be more than a new day, latest first.
pub live seeds = @old_days.keys()

fn OldShelf.days(self) -> Map<Seed, Progress> {
  var days = Map<Seed, Progress>()
  days[@seed] = Progress { seed: @seed, second: @second, orders: @orders }
  for day in @earlier { _ = days.get_or_insert(day.seed, day) }
  days
}

pub fn day_of(seed: Seed) -> Progress {
  claim result.seed == seed

  day_or(@old_days.get(seed), Progress { seed })
}

pub fn best_score(seed: Seed) -> Int? {
  @old_bests.value.first_where(best => best.seed == seed)?.score
}

// A window may still be running an older version.
pub fn read_again() { @old_shelf.read_again() }
