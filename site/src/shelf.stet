// The days that the browser keeps, which all of its tabs share.
import json { Json }
import ./rules/day { Order }
import ./rules/world { Seed }

// A day is kept as its orders, and is played again from those.
pub data Progress { seed: Seed = 1, second: Int = 0, orders: List<Order> = [] }
pub Progress is Json

pub type Shelf { seed: Seed = 1, second: Int = 0, orders: List<Order> = [] }
pub Shelf is Json

pub fn Shelf.new(seed: Seed) -> Shelf { Shelf { seed } }

pub fn Shelf.latest(self) -> Progress { Progress { seed: @seed, second: @second, orders: @orders } }

// An eclipse that hasn't been played is at the start of its day.
pub fn Shelf.progress_of(self, seed: Seed) -> Progress {
  if seed == @seed { @latest() } else { Progress { seed } }
}

// Saves a day for a tab that last saw it as `seen`. Returns false if it has changed since then.
pub fn Shelf.put(edit self, progress: Progress, seen: Progress) -> Bool {
  // No tab saves over play that it hasn't seen, or changes another eclipse's day.
  claim result == (old @progress_of(progress.seed) == seen)
  claim every seed: Seed {
    seed == progress.seed or @progress_of(seed) == old @progress_of(seed)
  }

  claim if result {
    @progress_of(progress.seed) == progress and @latest() == progress
  } else {
    identical(self, old self)
  }

  (@seed, @second, @orders) = (progress.seed, progress.second, progress.orders)
  true
}
