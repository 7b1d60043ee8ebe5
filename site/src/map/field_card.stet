// The card for a field that's being pointed at. It keeps to the map's edge, off the roads.
import ../game
import ../picking
import ../status { advice }
import ../words
import ./camera { Camera }

const card_width = 224.0
const card_height = 130.0

// However short the map is, the card stops short of its own field, so a bus can be dropped there.
const clearance = 32.0

pub view FieldCard(field: Size, camera: Camera) {
  live place = game.day.world.atlas.places[field]
  live darkness = @place.station.darkness()
  live free = game.day.fleet.free_spaces(field)
  live held = game.day.fleet.held_spaces(field)
  live at = camera.to_screen(@place.at)
  live left = (@at.x - card_width / 2.0).clamp(6.0, max(camera.width - card_width - 6.0, 6.0))
  live is_at_top = @at.y > max(camera.height - card_height - 40.0, camera.height / 2.0)
  live room = if @is_at_top { @at.y } else { camera.height - @at.y }

  <div
    id="field-card"
    class.at-top={@is_at_top}
    style.max-height="{@room - clearance}px"
    style.left="{@left}px"
    style.width="{card_width}px"
  >
    <p class="name">
      <strong>{@place.name}</strong><span>"{words.percent(game.day.chances[field])}% clear"</span>
    </p>
    <p>"Dark for {words.length(@darkness.length())} from {words.clock(@darkness.from)}"</p>
    <p>
      "{@free} of {@place.spaces} spaces free now" if @held > 0 { ", {@held} held" }
    </p>
    if picking.steered is some(group) {
      plan = game.day.plan(group, field)
      verdict = plan.verdict(game.day.now())
      <p class="advice verdict-{verdict.name}">"Bus {group + 1}: {advice(plan, game.day.now())}"</p>
    }
  </div>
}
