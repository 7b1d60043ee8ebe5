// The clock that runs the day, and stops it for news.
import ./game
import ./map/pointing
import ./news
import ./playing
import ./rules/day { Event, nightfall }
import ./screen
import ./status { headline }

// `rate` is how many of the day's seconds pass in a real one.
pub table Pace | label: Str | rate: F64 {
  slow         | "Slow"     | 60.0
  steady       | "Steady"   | 180.0
  fast         | "Fast"     | 600.0
}

// The clock runs this many times slower while the shadow is crossing.
const suspense = 6.0

const saving_interval = 5 * 60

pub var pace = Pace.steady
pub var is_running = false
pub var stops_for_news = true

pub fn set_pace(chosen: Pace) { @pace = chosen }
pub fn set_stops_for_news(is_on: Bool) { @stops_for_news = is_on }
pub fn stop() { @is_running = false }

pub fn toggle() {
  @is_running = not @is_running and not game.day.is_over()
  playing.save()
}

task run {
  // The world waits while a bus is in the player's hand, or a dialog covers the map.
  run while @is_running
    and pointing.drag is none
    and screen.enlarged is none
    and not screen.shows_help

  var last_frame = await Window.next_frame(), owed = 0.0
  loop {
    frame = await Window.next_frame()

    // A hidden tab gets no frames, so a long gap counts as a short one.
    elapsed = min(frame - last_frame, 250.0) / 1000.0
    last_frame = frame
    owed += elapsed * @pace.rate / (if game.day.now() < nightfall { 1.0 } else { suspense })
    seconds = owed.to_int_clamped(0, 1000)
    owed -= F64(seconds)
    advance(seconds)
  }
}

// This goes a second at a time, so that the clock can stop at the very moment of the news.
fn advance(seconds: Int) {
  before = game.day.now()
  for _ in 0..seconds {
    events = game.tick()
    if game.day.now() == nightfall { screen.clear_for_the_shadow() }
    for event in events { break_news(event) }
    if game.day.is_over() {
      stop()
      screen.show_album(true)
    }

    if not @is_running { break }
  }

  is_save_due = before / saving_interval != game.day.now() / saving_interval
  if is_save_due or not @is_running { playing.save() }
}

// Once the shadow is crossing, it's too late to do much about any news, so nothing stops the clock.
fn break_news(event: Event) {
  match event {
    :bulletin(_) => {
      screen.set_overlay(:forecast)
      news.announce(headline(game.day, event), :info, 3s)
    }
    :no_room(group, _) | :turned_away(group, _, _) =>
      news.announce(headline(game.day, event), :warning, 6s, about: group)
    :photo(_) => return
  }

  if @stops_for_news and game.day.now() < nightfall { stop() }
}
