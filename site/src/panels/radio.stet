// The day's news, newest first.
import ../clock
import ../game
import ../picking
import ../rules/day { Event }
import ../status { headline }
import ../words

pub view Radio() {
  <section aria-label="Radio">
    <header>
      <h3>"Radio"</h3>
      <label>
        <input
          type="checkbox"
          role="switch"
          checked={clock.stops_for_news}
          on.change={clock.set_stops_for_news(checked)}
        />
        "Stop the clock for news"
      </label>
    </header>
    if game.day.news.is_empty() {
      <p class="quiet">
        "New forecasts will come in here, and word of any bus that will find no room or is turned away."
      </p>
    }
    <ol>
      for index, news in reverse game.day.news key index {
        <li class.trouble={news.event is :no_room(_, _) | :turned_away(_, _, _)}>
          <time>{words.clock(news.second)}</time>
          if group_in(news.event) is some(group) {
            <button class="plain" on.click={picking.show(group)}>
              {headline(game.day, news.event)}
            </button>
          } else {
            <span>{headline(game.day, news.event)}</span>
          }
        </li>
      }
    </ol>
  </section>
}

fn group_in(event: Event) -> Size? {
  match event {
    :bulletin(_) => none
    :no_room(group, _) | :turned_away(group, _, _) | :photo(group) => group
  }
}
