// The day that's being played, and what the player is looking at.
import router
import widgets/dialog
import ./clock
import ./map/backdrop { Overlay }
import ./map/pointing
import ./notices
import ./rules/day { Day, Event, nightfall }
import ./rules/groups { group_count }
import ./rules/world { Seed, last_seed }
import ./saving/saved

pub var day = saved.resume()

// This counts the days that have been opened, so that the canvases can start afresh with each.
pub var attempt = 0

pub var overlay = overlay_for(@day)
pub var shows_help = false
pub var shows_album = @day.is_over()

// The group that's picked, the field that's being pointed at, and the group whose photograph is
// open at full size.
pub var selected: Size? = none
pub var considered: Size? = none
pub var enlarged: Size? = none

// The picked group, if it can still be sent somewhere.
pub live steered = @day.steerable(@selected)

fn overlay_for(day: Day) -> Overlay {
  if day.now() < nightfall { :forecast } else { :live_sky }
}

pub fn set_overlay(chosen: Overlay) { @overlay = chosen }
pub fn show_help(is_shown: Bool) { @shows_help = is_shown }
pub fn show_album(is_shown: Bool) { @shows_album = is_shown }
pub fn select(group: Size?) { (@selected, @considered) = (group, none) }
pub fn consider(field: Size?) { @considered = field }
pub fn enlarge(group: Size?) { @enlarged = group }

// Picks a group, and brings its tile and its bus into view.
pub fn show(group: Size) {
  select(group)
  Window.scroll_into_view("tile-{group + 1}")
  pointing.look_at(@day.fleet.buses[group].point(@day.world.atlas))
}

// Goes `step` groups along the strip, round its ends.
pub fn show_next(step: Int) {
  from = @selected else (if step > 0 { group_count - 1 } else { 0 })
  show((from + step).floor_mod(group_count))
}

pub fn send(group: Size, field: Size) {
  if @day.fleet.buses[group].destination != field and @day.order(group, field) { save() }
}

pub fn call(group: Size) {
  if @day.call(group) { save() }
}

pub fn take_back(group: Size) {
  if @day.take_back(group) { save() }
}

pub fn save() {
  if saved.keep(@day) { name_in_address() } else { catch_up() }
}

// Otherwise a reload would open whichever eclipse any window saved last.
fn name_in_address() {
  seed = @day.world.seed
  if saved.seed_in_address() != seed { router.replace("?eclipse={seed}") }
}

fn catch_up() {
  open(@day.world.seed)
  text = "This day has been played in another tab, so it goes on from there."
  notices.announce(text, :warning, 5s)
}

// Runs one second of the day, and returns its news.
pub fn tick() -> List<Event> {
  heard = @day.news.size
  @day.run_until(@day.now() + 1)
  if @day.now() == nightfall { clear_the_stage() }
  if @day.is_over() { @shows_album = true }
  @day.news[heard..].map(news => news.event)
}

// The player should see the whole shadow come, and have the side panel free for the photographs.
fn clear_the_stage() {
  @overlay = :live_sky
  select(none)
  pointing.zoom_by(0.0)
}

pub fn start_again() { start(@day.world.seed) }

// Any eclipse but this one.
pub fn start_another() {
  start((@day.world.seed + Random.below(last_seed - 1)) % last_seed + 1)
}

// The day that's left is kept.
pub fn go_back_to(seed: Seed) {
  _ = saved.keep(@day)
  open(seed)
  save()
}

action start(seed: Seed) {
  skip if running

  was_running = clock.is_running
  clock.stop()
  if was_running and not saved.keep(@day) { return catch_up() }
  if not await may_leave_day() { return }
  if not saved.give_up() { return catch_up() }
  open(seed)
  save()
}

fn open(seed: Seed) {
  clock.stop()
  notices.withdraw_news()
  pointing.start_afresh()
  @day = saved.open(seed)
  @attempt += 1
  (@overlay, @shows_album, @enlarged) = (overlay_for(@day), @day.is_over(), none)
  select(none)
  name_in_address()
}

fn may_leave_day() -> Bool {
  if @day.is_over() or (@day.now() == 0 and @day.moves.is_empty()) { return true }
  await dialog.confirm(
    "Give up this day?",
    detail: "Its orders and photographs will be lost.",
    accept: "Give it up",
    decline: "Keep playing",
  )
}
