// Draws the whole map, from the sea up.
import browser
import ../paint/pen { Pen }
import ../rules/day { Day }
import ../rules/groups { group_count }
import ./backdrop { Backdrop, Overlay }
import ./camera { Camera }
import ./layout { Layout }
import ./markers
import ./shadow

// How the player is looking at the day.
pub data Scene { camera: Camera, overlay: Overlay }

pub fn Scene.draw(self, pen: Pen, day: Day, backdrop: Backdrop) {
  layout = Layout(day, @camera)
  pen.line_join = :round
  backdrop.draw(pen, @camera, day, @overlay)
  shadow.draw_track(pen, @camera, day.world.track)
  markers.draw_roads(pen, layout, day)
  shadow.draw_shadow(pen, @camera, day)
  markers.draw_rivals(pen, layout, day)
  markers.draw_towns(pen, layout, day)
  for field in day.world.atlas.fields() { markers.draw_field(pen, layout, day, field) }
  for group in 0..group_count { markers.draw_tag(pen, layout, day, group) }
}
