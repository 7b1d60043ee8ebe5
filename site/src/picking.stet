// The bus that the player has picked, and the field that they're thinking of.
import ./game
import ./map/pointing
import ./rules/groups { group_count }

// The group that's picked, and the field that's being pointed at.
pub var picked: Size? = none
pub var considered: Size? = none

// The picked group, if it can still be sent somewhere.
pub live steered = game.day.steerable(@picked)

pub fn pick(group: Size?) { (@picked, @considered) = (group, none) }
pub fn consider(field: Size?) { @considered = field }

// Picks a group, and brings its tile and its bus into view.
pub fn show(group: Size) {
  pick(group)
  Window.scroll_into_view("tile-{group + 1}")
  pointing.look_at(game.day.fleet.buses[group].point(game.day.world.atlas))
}

// Goes `step` groups along the strip, round its ends.
pub fn show_next(step: Int) {
  from = @picked else (if step > 0 { group_count - 1 } else { 0 })
  show((from + step).floor_mod(group_count))
}
