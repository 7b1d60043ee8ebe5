// A day as it's saved, and the rule for saving over one.
import json { Json }
import ../rules/day { Day }
import ../rules/eclipse { day_length }
import ../rules/moves { Kind, Move }
import ../rules/world { Seed }

// A move as it's saved. With neither flag it's an order, and with both it's a call.
pub data SavedMove {
  second: Int,
  group: Size,
  field: Size,
  is_call: Bool = false,
  is_take_back: Bool = false,
}

pub SavedMove is Json

fn SavedMove.of(move: Move) -> SavedMove {
  SavedMove {
    second: move.second,
    group: move.group,
    field: move.field,
    is_call: move.kind == :call,
    is_take_back: move.kind == :take_back,
  }
}

fn SavedMove.move(self) -> Move {
  kind: Kind = if @is_call { :call } else if @is_take_back { :take_back } else { :order }
  Move { second: @second, kind, group: @group, field: @field }
}

// A day is kept as its moves, which saves call "orders", and is played again from those.
pub data Progress { seed: Seed = 1, second: Int = 0, orders: List<SavedMove> = [] }
pub Progress is Json { is_saved = true }

pub fn Progress.of(day: Day) -> Progress {
  // What's read back is just what a replay needs to give the very same day.
  claim (result.seed, result.second) == (day.world.seed, day.fleet.now)
  claim result.moves() == day.moves

  Progress { seed: day.world.seed, second: day.now(), orders: day.moves.map(SavedMove.of) }
}

pub fn Progress.moves(self) -> List<Move> { @orders.map(saved => saved.move()) }

pub fn Progress.is_under_way(self) -> Bool {
  (@second != 0 or not @orders.is_empty()) and @second < day_length
}

// An eclipse's day is `stored`, which is what's under its key, or else its default.
pub fn day_or(stored: read Progress?, default: Progress) -> Progress {
  claim result.seed == default.seed

  if stored is some(day) and day.seed == default.seed { day } else { default }
}

// Replaces a day for a tab that last saw it as `seen`. Returns false if it has changed since then.
pub fn overwrite(edit stored: Progress?, default: Progress, day: Progress, seen: Progress) -> Bool {
  proved require default.seed == day.seed

  // No tab saves over play that it hasn't seen, and the default never shows through a save.
  claim result == (day_or(old stored, default) == seen)
  claim if result { day_or(stored, default) == day } else { identical(stored, old stored) }

  if day_or(stored, default) != seen { return false }

  // So a day that's given up takes no room, unless its default is a day that has been begun.
  stored = if day == default { none } else { day }
  true
}
