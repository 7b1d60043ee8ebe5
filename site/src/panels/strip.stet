// A tile for each group, from west to east.
import ../game
import ../photo/photo { Photo }
import ../picking
import ../rules/groups { group_count }
import ../rules/plan { Verdict }
import ../map/markers { chance_color }
import ../status { status_of, unpacked_share }
import ../words

table warning(verdict: Verdict) -> Str? {
  :in_time     => none
  :tight       => "Tight"
  :partly_late => "Late"
  :too_late    => "Too late"
  :full        => "No room"
}

pub view Strip() {
  <nav aria-label="Your buses">
    for group in 0..group_count { <Tile group={group}/> }
  </nav>
}

view Tile(group: Size) {
  live status = status_of(game.day, group)
  live has_begun = game.day.logs[group].dark_seconds() > 0 or @status == :finished

  <button
    id="tile-{group + 1}"
    class="plain tile"
    aria-label="Bus {group + 1}"
    aria-describedby="news-{group + 1}"
    aria-pressed={picking.picked == group}
    on.click={picking.show(group)}
  >
    <b class="badge-number" style.background-color={@status.color}>"{group + 1}"</b>
    <span id="news-{group + 1}" class="face">
      if @has_begun { <Tally group={group}/> } else { <Prospect group={group}/> }
      if game.day.fleet.buses[group].has_hold { <span class="held">"Held"</span> }
    </span>
  </button>
}

view Prospect(group: Size) {
  live plan = game.day.current_plan(group)
  live verdict = @plan.verdict(game.day.now())
  live sky = chance_color(@plan.chance)

  <span
    class="window"
    style.background-color="rgb({@sky.r.round()} {@sky.g.round()} {@sky.b.round()})"
  >
    <span class="odds">"{words.percent(@plan.chance)}%"</span>
    <span class="gear" style.width="{(unpacked_share(game.day, group) * 100.0).round()}%"></span>
  </span>
  if warning(@verdict) is some(word) {
    <span class="caption warning verdict-{@verdict.name}">{word}</span>
  } else {
    <span class="caption">{status_of(game.day, group).label}</span>
  }
}

view Tally(group: Size) {
  live score = game.day.fleet.buses[group].score
  live is_scoring = game.day.is_scoring(group)

  <span class="window night">
    if game.day.logs[group].is_sent {
      <Photo group={group} height={140} delay={group % 4} class="thumbnail"/>
    } else {
      <span class="moon" class.seen={@is_scoring}></span>
    }
  </span>
  <span class="caption tally" class.nothing={@score == 0}>"{@score} s"</span>
}
