// The end of the day: the score, what it's measured against, and all twenty photographs.
import icons { Icon }
import widgets/dialog
import ../days
import ../game
import ../photo/photo { Photo }
import ../rules/day { Day }
import ../rules/eclipse { day_length }
import ../rules/groups { group_count }
import ../saving/best_scores
import ../screen

pub view Album() {
  live world = game.day.world
  live brochure_score = Day.replay(@world, [], day_length).score()
  live lucky = game.day.fleet.buses[..group_count].count(bus => bus.score > 0)

  <dialog.Dialog aria-label="The album" class="album" on.close={screen.show_album(false)}>
    <header>
      <div>
        <h2>"{game.day.score().with_commas()} seconds of totality"</h2>
        <p id="verdict">
          "{@lucky} of {group_count} groups scored. {comparison(game.day.score(), @brochure_score)}"
        </p>
      </div>
      <dl>
        <div><dt>"With no orders"</dt><dd>"{@brochure_score.with_commas()} s"</dd></div>
        <div>
          <dt>"Rivals, per 20 buses"</dt><dd>"{game.day.rivals_score().with_commas()} s"</dd>
        </div>
        if best_scores.best_of(@world.seed) is some(best) {
          <div><dt>"Your best here"</dt><dd>"{best.with_commas()} s"</dd></div>
        }
      </dl>
    </header>
    <div class="prints">
      for group in 0..group_count { <Print group={group}/> }
    </div>
    <footer>
      <button class="ghost" on.click={screen.show_album(false)}>"Back to the map"</button>
      <button on.click={days.start_again()}>
        <Icon name={icons.rotate_ccw}/>"Try this eclipse again"
      </button>
      <button class="primary" on.click={days.start_another()}>"Chase another eclipse"</button>
    </footer>
  </dialog.Dialog>
}

fn comparison(score: Int, brochure_score: Int) -> Text {
  gap = (score - brochure_score).abs().with_noun("second", "seconds")
  if score > brochure_score {
    return "Your orders won them {gap} more than the brochure would have."
  }

  if score < brochure_score {
    return "They'd have had {gap} more by keeping to the brochure."
  }

  "That's just what the brochure would have given them."
}

view Print(group: Size) {
  live score = game.day.fleet.buses[group].score

  <button
    class="plain print"
    aria-label="Photograph from bus {group + 1}, {@score} seconds"
    on.click={screen.enlarge(group)}
  >
    <Photo group={group} height={220} delay={group + 1} class="picture"/>
    <span class="line">
      <span class="name">{game.day.world.groups[group].name}</span>
      <b class.nothing={@score == 0}>"{@score} s"</b>
    </span>
  </button>
}
