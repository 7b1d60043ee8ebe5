// The day that's being played, and the clock that runs it.
import router
import widgets/dialog
import widgets/toasts
import ./map/backdrop { Overlay }
import ./map/pointing
import ./rules/day { Day, Event, nightfall }
import ./rules/groups { group_count }
import ./rules/world { Seed, World, last_seed }
import ./saved
import ./status { headline }

// `rate` is how many of the day's seconds pass in a real one.
pub table Pace | label: Str | rate: F64 {
  slow         | "Slow"     | 60.0
  steady       | "Steady"   | 180.0
  fast         | "Fast"     | 600.0
}

// The clock runs this many times slower while the shadow is crossing.
const suspense = 6.0

const saving_interval = 5 * 60

pub var day = saved.resume()
pub var pace = Pace.steady
pub var is_running = false
pub var stops_for_news = true
pub var overlay = if @day.now() < nightfall { Overlay.forecast } else { Overlay.live_sky }

// The group that's picked, and the field that's being pointed at.
pub var selected: Size? = none
pub var considered: Size? = none

// The group whose photograph is open at full size.
pub var enlarged: Size? = none

// The picked group, if it can still be sent somewhere.
pub live steered: Size? = if @selected is some(group) and not @day.logs[group].is_sent {
  group
} else {
  none
}

pub var shows_help = false
pub var shows_album = @day.is_over()

// This counts the days that have been begun, so that the views can start afresh with each.
pub var attempt = 0

pub fn show_help(is_shown: Bool) { @shows_help = is_shown }
pub fn show_album(is_shown: Bool) { @shows_album = is_shown }
pub fn start_again() { start(@day.world.seed) }

// Any eclipse but this one.
pub fn start_another() {
  start((@day.world.seed + Random.below(last_seed - 1)) % last_seed + 1)
}

action start(seed: Seed) {
  skip if running

  is_under_way = not @day.is_over() and (@day.now() > 0 or not @day.orders.is_empty())
  @is_running = false
  if is_under_way
      and not await dialog.confirm(
        "Give up this day?",
        detail: "Its orders and photographs will be lost.",
        accept: "Give it up",
        decline: "Keep playing",
      ) {
    return
  }

  @day = Day(Frozen.of(World(seed)))
  (@selected, @considered, @enlarged) = (none, none, none)
  (@overlay, @shows_album) = (:forecast, false)
  @attempt += 1
  pointing.zoom_by(0.0)
  saved.keep(@day)
  router.replace("?eclipse={seed}")
}

pub fn select(group: Size?) { (@selected, @considered) = (group, none) }
pub fn enlarge(group: Size?) { @enlarged = group }
pub fn consider(field: Size?) { @considered = field }

// Picks a group, and brings its bus into view.
pub fn show(group: Size) {
  select(group)
  Window.scroll_into_view("tile-{group + 1}")
  pointing.look_at(@day.fleet.buses[group].point(@day.world.atlas))
}

// Goes `step` groups along the strip, round its ends.
pub fn show_next(step: Int) {
  from = @selected else (if step > 0 { group_count - 1 } else { 0 })
  show((from + step).floor_mod(group_count))
}

pub fn send(group: Size, field: Size) {
  if @day.fleet.buses[group].destination != field and @day.order(group, field) { saved.keep(@day) }
}

pub fn set_pace(chosen: Pace) { @pace = chosen }
pub fn set_stops_for_news(is_on: Bool) { @stops_for_news = is_on }
pub fn set_overlay(chosen: Overlay) { @overlay = chosen }

pub fn toggle_clock() {
  @is_running = not @is_running and not @day.is_over()
  saved.keep(@day)
}

task run_clock {
  // The world waits while a bus is in the player's hand, or a dialog covers the map.
  run while @is_running and pointing.drag is none and @enlarged is none and not @shows_help

  var last_frame = await Window.next_frame(), owed = 0.0
  loop {
    frame = await Window.next_frame()

    // A hidden tab gets no frames, so a long gap counts as a short one.
    elapsed = min(frame - last_frame, 250.0) / 1000.0
    last_frame = frame
    owed += elapsed * @pace.rate / (if @day.now() < nightfall { 1.0 } else { suspense })
    seconds = owed.to_int_clamped(0, 1000)
    owed -= F64(seconds)
    advance(seconds)
  }
}

// This goes a second at a time, so that the clock can stop at the very moment of the news.
fn advance(seconds: Int) {
  before = @day.now()
  for _ in 0..seconds {
    if not @is_running { break }
    heard = @day.news.size
    @day.run_until(@day.now() + 1)
    for news in @day.news[heard..].map(news => news) { break_news(news.event) }
    if @day.now() == nightfall {
      @overlay = :live_sky
      select(none)
    }
    if @day.is_over() { (@is_running, @shows_album) = (false, true) }
  }

  if not @is_running or before / saving_interval != @day.now() / saving_interval {
    saved.keep(@day)
  }
}

// Once the shadow is crossing, it's too late to do much about any news, so nothing stops the clock.
fn break_news(event: Event) {
  match event {
    :bulletin(_) => {
      @overlay = :forecast
      toasts.show(headline(@day, event), duration: 3s)
    }
    :turned_away(group, _, _) => offer_to_show(group, headline(@day, event))
    :photo(_) => return
  }

  if @stops_for_news and @day.now() < nightfall { @is_running = false }
}

action offer_to_show(group: Size, text: Text) {
  overlap if running

  if await toasts.show_with_button(text, "Show bus {group + 1}", kind: :warning, duration: 6s) {
    show(group)
  }
}
