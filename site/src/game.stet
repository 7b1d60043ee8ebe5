// The day that's being played, and what the player is looking at.
import router
import widgets/dialog
import ./clock
import ./map/backdrop { Overlay }
import ./map/pointing
import ./rules/day { Day, Event, nightfall }
import ./rules/groups { group_count }
import ./rules/world { Seed, World, last_seed }
import ./saved

pub var day = saved.resume()

// This counts the days that have been begun, so that the map can start afresh with each.
pub var attempt = 0

pub var overlay = if @day.now() < nightfall { Overlay.forecast } else { Overlay.live_sky }
pub var shows_help = false
pub var shows_album = @day.is_over()

// The group that's picked, the field that's being pointed at, and the group whose photograph is
// open at full size.
pub var selected: Size? = none
pub var considered: Size? = none
pub var enlarged: Size? = none

// The picked group, if it can still be sent somewhere.
pub live steered = @day.steerable(@selected)

pub fn set_overlay(chosen: Overlay) { @overlay = chosen }
pub fn show_help(is_shown: Bool) { @shows_help = is_shown }
pub fn show_album(is_shown: Bool) { @shows_album = is_shown }
pub fn select(group: Size?) { (@selected, @considered) = (group, none) }
pub fn consider(field: Size?) { @considered = field }
pub fn enlarge(group: Size?) { @enlarged = group }

// Picks a group, and brings its tile and its bus into view.
pub fn show(group: Size) {
  select(group)
  Window.scroll_into_view("tile-{group + 1}")
  pointing.look_at(@day.fleet.buses[group].point(@day.world.atlas))
}

// Goes `step` groups along the strip, round its ends.
pub fn show_next(step: Int) {
  from = @selected else (if step > 0 { group_count - 1 } else { 0 })
  show((from + step).floor_mod(group_count))
}

pub fn send(group: Size, field: Size) {
  if @day.fleet.buses[group].destination != field and @day.order(group, field) { saved.keep(@day) }
}

// Runs one second of the day, and returns its news.
pub fn tick() -> List<Event> {
  heard = @day.news.size
  @day.run_until(@day.now() + 1)
  if @day.now() == nightfall { clear_the_stage() }
  if @day.is_over() { @shows_album = true }
  @day.news[heard..].map(news => news.event)
}

// The player should see the whole shadow come, and have the side panel free for the photographs.
fn clear_the_stage() {
  @overlay = :live_sky
  select(none)
  pointing.zoom_by(0.0)
}

pub fn start_again() { start(@day.world.seed) }

// Any eclipse but this one.
pub fn start_another() {
  start((@day.world.seed + Random.below(last_seed - 1)) % last_seed + 1)
}

action start(seed: Seed) {
  skip if running

  clock.stop()
  if not await may_leave_day() { return }
  @day = Day(Frozen.of(World(seed)))
  @attempt += 1
  (@overlay, @shows_album, @enlarged) = (:forecast, false, none)
  select(none)
  pointing.zoom_by(0.0)
  saved.keep(@day)
  router.replace("?eclipse={seed}")
}

fn may_leave_day() -> Bool {
  if @day.is_over() or (@day.now() == 0 and @day.orders.is_empty()) { return true }
  await dialog.confirm(
    "Give up this day?",
    detail: "Its orders and photographs will be lost.",
    accept: "Give it up",
    decline: "Keep playing",
  )
}
