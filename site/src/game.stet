// The day that's being played. Other files start from it, so it can't import one that uses it.
import ./rules/day { Event }
import ./rules/world { Seed }
import ./saving/saved

pub var day = saved.resume()

// This counts the days that have been opened, so that the canvases can start afresh with each.
pub var attempt = 0

// Only this file can change the day. Moves go through playing.stet, which saves them too.
pub fn order(group: Size, field: Size) -> Bool { @day.order(group, field) }
pub fn call(group: Size) -> Bool { @day.call(group) }
pub fn take_back(group: Size) -> Bool { @day.take_back(group) }

// Runs one second of the day, and returns its news.
pub fn tick() -> List<Event> {
  heard = @day.news.size
  @day.run_until(@day.now() + 1)
  @day.news[heard..].map(news => news.event)
}

// Turns to an eclipse's saved day. This goes through days.stet, which clears the screen too.
pub fn load(seed: Seed) {
  @day = saved.open(seed)
  @attempt += 1
}
