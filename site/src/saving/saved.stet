// How this tab saves its day and opens one, without undoing what another tab has played.
import ../address
import ../rules/day { Day }
import ../rules/world { Seed, World }
import ./best_scores
import ./progress { Progress }
import ./shelf

// This tab's day, as it last read or saved it. It begins with the eclipse that the address names,
// or else the last one played.
var seen = shelf.day_of(address.eclipse() else shelf.latest)

pub live others_under_way = shelf.under_way.filter(seed => seed != @seen.seed)

pub fn resume() -> Day {
  Day.replay(Frozen.of(World(@seen.seed)), @seen.moves(), @seen.second)
}

// Turns this tab to an eclipse, as far as it had got.
pub fn open(seed: Seed) -> Day {
  shelf.read_again(seed)
  @seen = shelf.day_of(seed)
  resume()
}

// These two return false, and leave the saved day as it is, if another tab has changed it.
pub fn keep(day: Day) -> Bool {
  if day.is_over() { best_scores.record(day.world.seed, day.score()) }
  replace_seen(Progress.of(day))
}

pub fn give_up() -> Bool { replace_seen(Progress { seed: @seen.seed }) }

fn replace_seen(progress: Progress) -> Bool {
  if not shelf.put(progress, @seen) { return false }
  @seen = progress
  true
}
