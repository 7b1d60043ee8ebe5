// The player's moves, each of which is saved as it's made.
import ./address
import ./days
import ./game
import ./saving/saved

// Picking the field that a bus is already heading for isn't an order.
pub fn send(group: Size, field: Size) {
  if game.day.fleet.buses[group].destination != field and game.order(group, field) { save() }
}

pub fn call(group: Size) {
  if game.call(group) { save() }
}

pub fn take_back(group: Size) {
  if game.take_back(group) { save() }
}

pub fn save() {
  if saved.keep(game.day) { address.name(game.day.world.seed) } else { days.catch_up() }
}
