// The ways to leave one day and open another.
import widgets/dialog
import ./address
import ./clock
import ./game
import ./map/pointing
import ./news
import ./picking
import ./playing
import ./rules/world { Seed, last_seed }
import ./saving/saved
import ./screen

pub fn start_again() { start(game.day.world.seed) }

// Any eclipse but this one.
pub fn start_another() {
  start((game.day.world.seed + Random.below(last_seed - 1)) % last_seed + 1)
}

// This throws the day away. A refused save means that another tab has played it since, so the
// player is shown that play instead of losing it unseen.
action start(seed: Seed) {
  skip if running

  was_running = clock.is_running
  clock.stop()
  if was_running and not saved.keep(game.day) { return catch_up() }
  if not await may_give_up() { return }
  if not saved.give_up() { return catch_up() }
  open(seed)
  playing.save()
}

fn may_give_up() -> Bool {
  if game.day.is_over() or (game.day.now() == 0 and game.day.moves.is_empty()) { return true }
  await dialog.confirm(
    "Give up this day?",
    detail: "Its orders and photographs will be lost.",
    accept: "Give it up",
    decline: "Keep playing",
  )
}

// This throws nothing away, so a refused save needn't stop it. The other tab's play stays saved,
// and is what the player finds on coming back.
pub fn go_back_to(seed: Seed) {
  _ = saved.keep(game.day)
  open(seed)
  playing.save()
}

pub fn catch_up() {
  open(game.day.world.seed)
  news.announce("This day has been played in another tab, so it goes on from there.", :warning, 5s)
}

// Whatever is on the screen belongs to the day that's open, so it all goes with the old one.
fn open(seed: Seed) {
  clock.stop()
  news.withdraw()
  pointing.start_afresh()
  game.load(seed)
  screen.start_afresh()
  picking.pick(none)
  address.name(seed)
}
