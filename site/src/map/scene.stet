// Draws the whole map, from the sea up.
import browser
import ../paint/pen { Pen }
import ../rules/day { Day }
import ../rules/groups { group_count }
import ../rules/track { map_height, map_width, point }
import ./camera { Camera }
import ./layout { Layout }
import ./markers
import ./terrain

pub fn draw(pen: Pen, camera: Camera, day: Day, land: OffscreenCanvas) {
  layout = Layout(day, camera)
  pen.line_join = :round
  pen.fill_style = terrain.deep_sea.css()
  pen.fill_rect(0, 0, camera.width, camera.height)
  corner = camera.to_screen(point(0.0, 0.0))
  pen.draw_image(land, corner.x, corner.y, map_width * camera.scale(), map_height * camera.scale())

  markers.draw_roads(pen, layout, day)
  markers.draw_rivals(pen, layout, day)
  markers.draw_towns(pen, layout, day)
  for field in day.world.atlas.fields() { markers.draw_field(pen, layout, day, field) }
  for group in 0..group_count { markers.draw_tag(pen, layout, day, group) }
}
