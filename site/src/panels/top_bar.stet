// The clock, its controls and the score.
import icons { Icon }
import widgets/menus
import ../clock { Pace }
import ../days
import ../game
import ../rules/day { nightfall }
import ../rules/eclipse { day_length }
import ../rules/weather { bulletin_count, bulletin_interval }
import ../saving/saved
import ../screen
import ../words

pub view TopBar() {
  live calls = game.day.calls_left()

  <header>
    <div class="title">
      <span class="corona"></span>
      <div>
        <h1>"Buses to the Shadow"</h1>
        <p>"Eclipse {game.day.world.seed}, over {game.day.world.name}"</p>
      </div>
    </div>
    <div class="controls">
      <MainButton/>
      <div class="segmented" role="group" aria-label="Pace">
        for pace in Pace.all {
          <button aria-pressed={clock.pace == pace} on.click={clock.set_pace(pace)}>
            {pace.label}
          </button>
        }
      </div>
    </div>
    <Timeline/>
    <p class="calls">
      <strong id="calls">"{@calls}"</strong>if @calls == 1 { "call left" } else { "calls left" }
    </p>
    <p class="score"><strong id="score">{game.day.score().with_commas()}</strong>"seconds seen"</p>
    <menus.Menu aria-label="Menu" class="ghost icon">
      view label() { <Icon name={icons.menu}/> }
      <menus.MenuItem on.click={screen.show_help(true)}>"How to play"</menus.MenuItem>
      <menus.MenuItem on.click={days.start_again()}>"Start this eclipse again"</menus.MenuItem>
      <menus.MenuItem on.click={days.start_another()}>"Another eclipse"</menus.MenuItem>
      for seed in saved.others_under_way {
        <menus.MenuItem on.click={days.go_back_to(seed)}>"Back to eclipse {seed}"</menus.MenuItem>
      }
    </menus.Menu>
  </header>
}

view MainButton() {
  <button
    class="primary play"
    on.click={if game.day.is_over() { screen.show_album(true) } else { clock.toggle() }}
  >
    if game.day.is_over() {
      <Icon name={icons.images}/>"Album"
    } else if clock.is_running {
      <Icon name={icons.pause}/>"Pause"
    } else {
      <Icon name={icons.play}/>"Play"
    }
  </button>
}

view Timeline() {
  live coming = next_event(game.day.now())

  <div class="timeline">
    <p><time id="clock">{words.clock(game.day.now())}</time><span id="coming">{@coming}</span></p>
    <div class="rail" aria-hidden="true">
      <div class="night" style.left="{share(nightfall)}%"></div>
      <div class="past" style.width="{share(game.day.now())}%"></div>
      for bulletin in 1..bulletin_count {
        <i style.left="{share(bulletin * bulletin_interval)}%"></i>
      }
    </div>
  </div>
}

fn share(second: Int) -> F64 { (F64(second) * 100.0 / F64(day_length)).round_to(1) }

fn next_event(now: Int) -> Text {
  next = now / bulletin_interval + 1
  if next < bulletin_count {
    return "Next forecast at {words.clock(next * bulletin_interval)}"
  }

  if now < nightfall { return "The shadow nears at {words.clock(nightfall)}" }
  if now < day_length { "The shadow is crossing" } else { "The shadow has gone" }
}
