// The days that the browser keeps, which all of its tabs share.
import json { Json }
import ./rules/day { Order }
import ./rules/eclipse { day_length }
import ./rules/world { Seed }

// A day is kept as its orders, and is played again from those.
pub data Progress { seed: Seed = 1, second: Int = 0, orders: List<Order> = [] }
pub Progress is Json

fn Progress.is_begun(self) -> Bool { @second != 0 or not @orders.is_empty() }

// There's a day for each eclipse that has been begun. The first three fields are the latest one.
pub type Shelf {
  seed: Seed = 1,
  second: Int = 0,
  orders: List<Order> = [],
  earlier: List<Progress> = [],
}

pub Shelf is Json

pub fn Shelf.new(seed: Seed) -> Shelf { Shelf { seed } }

pub fn Shelf.latest(self) -> Progress { Progress { seed: @seed, second: @second, orders: @orders } }

// An eclipse that hasn't been played is at the start of its day.
pub fn Shelf.progress_of(self, seed: Seed) -> Progress {
  if seed == @seed { return @latest() }
  @earlier.first_where(day => day.seed == seed) else Progress { seed }
}

pub fn Shelf.under_way(self) -> List<Seed> {
  days = [@latest()] + @earlier
  days.filter(day => day.is_begun() and day.second < day_length).map(day => day.seed)
}

// Saves a day for a tab that last saw it as `seen`. Returns false if it has changed since then.
pub fn Shelf.put(edit self, progress: Progress, seen: Progress) -> Bool {
  // No tab saves over play that it hasn't seen, or changes another eclipse's day.
  claim result == (old @progress_of(progress.seed) == seen)
  claim every seed: Seed {
    seed == progress.seed or @progress_of(seed) == old @progress_of(seed)
  }

  claim if result {
    @progress_of(progress.seed) == progress and @latest() == progress
  } else {
    identical(self, old self)
  }

  if @progress_of(progress.seed) != seen { return false }
  var others = @earlier.filter(day => day.seed != progress.seed and day.seed != @seed)
  if @seed != progress.seed and @latest().is_begun() { others.insert(0, @latest()) }
  @earlier = others
  (@seed, @second, @orders) = (progress.seed, progress.second, progress.orders)
  true
}

test "a day is under way once it has been begun, until it ends" {
  var shelf = Shelf(1)
  for day in [
    Progress { seed: 2, second: day_length },
    Progress { seed: 3, second: day_length - 1 },
    Progress { seed: 4 },
    Progress { seed: 5, orders: [Order { second: 0, group: 0, field: 0 }] },
  ] {
    expect shelf.put(day, Progress { seed: day.seed })
  }

  expect shelf.under_way() == [5, 3]
}
