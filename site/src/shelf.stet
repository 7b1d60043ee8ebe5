// The days that the browser keeps, which all of its tabs share.
import json { Json }
import ./rules/day { Day }
import ./rules/eclipse { day_length }
import ./rules/moves { Kind, Move }
import ./rules/world { Seed }

// A move as it's saved. With neither flag it's an order, and with both it's a call.
pub data SavedMove {
  second: Int,
  group: Size,
  field: Size,
  is_call: Bool = false,
  is_take_back: Bool = false,
}

pub SavedMove is Json

fn SavedMove.of(move: Move) -> SavedMove {
  SavedMove {
    second: move.second,
    group: move.group,
    field: move.field,
    is_call: move.kind == :call,
    is_take_back: move.kind == :take_back,
  }
}

fn SavedMove.move(self) -> Move {
  kind: Kind = if @is_call { :call } else if @is_take_back { :take_back } else { :order }
  Move { second: @second, kind, group: @group, field: @field }
}

// A day is kept as its moves, which saves call "orders", and is played again from those.
pub data Progress { seed: Seed = 1, second: Int = 0, orders: List<SavedMove> = [] }
pub Progress is Json { is_saved = true }

pub fn Progress.of(day: Day) -> Progress {
  // What's read back is just what a replay needs to give the very same day.
  claim (result.seed, result.second) == (day.world.seed, day.fleet.now)
  claim result.moves() == day.moves

  Progress { seed: day.world.seed, second: day.now(), orders: day.moves.map(SavedMove.of) }
}

pub fn Progress.moves(self) -> List<Move> { @orders.map(saved => saved.move()) }

fn Progress.is_begun(self) -> Bool { @second != 0 or not @orders.is_empty() }

// Each day now has a key of its own. Older versions kept them all on this shelf, which is still
// read but never written. Its first three fields are its latest day.
pub type Shelf {
  seed: Seed = 1,
  second: Int = 0,
  orders: List<SavedMove> = [],
  earlier: List<Progress> = [],
}

pub Shelf is Json

pub fn Shelf.new(seed: Seed) -> Shelf { Shelf { seed } }

pub fn Shelf.latest(self) -> Progress { Progress { seed: @seed, second: @second, orders: @orders } }

// An eclipse that hasn't been played is at the start of its day.
fn Shelf.progress_of(self, seed: Seed) -> Progress {
  if seed == @seed { return @latest() }
  @earlier.first_where(day => day.seed == seed) else Progress { seed }
}

// An eclipse's day is `own`, which is what's under its own key, or else the one on the shelf.
pub fn day_of(seed: Seed, own: read Progress?, shelf: Shelf) -> Progress {
  claim result.seed == seed

  if own is some(day) and day.seed == seed { day } else { shelf.progress_of(seed) }
}

// Saves a day for a tab that last saw it as `seen`. Returns false if it has changed since then.
pub fn put(edit own: Progress?, shelf: Shelf, progress: Progress, seen: Progress) -> Bool {
  // No tab saves over play that it hasn't seen, and the shelf never shows through a save.
  claim result == (day_of(progress.seed, old own, shelf) == seen)
  claim if result { day_of(progress.seed, own, shelf) == progress } else { identical(own, old own) }

  if day_of(progress.seed, own, shelf) != seen { return false }

  // A day that's given up takes no room, unless it has to hide one on the shelf.
  own = if progress == shelf.progress_of(progress.seed) { none } else { progress }
  true
}

// The eclipses that have been begun and haven't ended, with the `recent` ones first.
pub fn under_way(recent: [Seed], own: Map<Seed, Progress>, shelf: Shelf) -> List<Seed> {
  var days = Map<Seed, Progress>()
  for seed in recent { days[seed] = day_of(seed, own.get(seed), shelf) }
  for seed, day in own { days[seed] = day_of(seed, day, shelf) }
  for day in [shelf.latest()] + shelf.earlier { _ = days.get_or_insert(day.seed, day) }
  days.filter((_, day) => day.is_begun() and day.second < day_length).keys()
}

test "a day is under way once it has been begun, until it ends" {
  days = [
    Progress { seed: 2, second: day_length },
    Progress { seed: 3, second: day_length - 1 },
    Progress { seed: 4 },
    Progress { seed: 5, orders: [SavedMove { second: 0, group: 0, field: 0 }] },
  ]

  own = Map.of(days, day => (day.seed, day))
  expect under_way([5, 4, 3, 2], own, Shelf(1)) == [5, 3]

  // A day's own key hides the shelf, and it's listed even if `recent` has lost it.
  shelf = Shelf { seed: 4, second: 60, earlier: [Progress { seed: 6, second: 60 }] }
  expect under_way([5], own, shelf) == [5, 3, 6]
}
