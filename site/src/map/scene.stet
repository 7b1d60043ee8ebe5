// Draws the whole map, from the sea up.
import browser
import ../paint/shapes { Pen, disc, fill, outline, trace_line }
import ../rules/bus { Bus }
import ../rules/day { Day }
import ../rules/groups { group_count }
import ../rules/track { Point, point }
import ./backdrop { Backdrop, Overlay }
import ./camera { Camera }
import ./layout { Layout, field_radius }
import ./markers
import ./route { route_of }
import ./shadow

// How the player is looking at the day. `hand` is where the picked bus has been dragged to.
pub data Scene { camera: Camera, overlay: Overlay, picked: Size?, considered: Size?, hand: Point? }

pub fn Scene.draw(self, pen: Pen, day: Day, backdrop: Backdrop) {
  layout = Layout(day, @camera, picked: @picked)
  pen.line_join = :round
  backdrop.draw(pen, @camera, day, @overlay)
  shadow.draw_track(pen, @camera, day.world.track)
  markers.draw_roads(pen, layout, day)
  shadow.draw_shadow(pen, @camera, day)
  @draw_routes(pen, day)
  markers.draw_coronas(pen, layout, day)
  markers.draw_rivals(pen, layout, day)
  markers.draw_towns(pen, layout, day)
  @draw_fields(pen, layout, day)
  @draw_tags(pen, layout, day)
}

fn Scene.draw_routes(self, pen: Pen, day: Day) {
  for bus in day.fleet.buses[..group_count] {
    @trace_route(pen, day, bus)
    outline(pen, "rgb(13 20 36 / 0.7)", 3.6)
    pen.set_line_dash([3, 3])
    outline(pen, markers.our_color, 1.8)
    pen.set_line_dash(List<F64>())
  }

  bus = day.fleet.buses[day.steerable(@picked) else return]
  @trace_route(pen, day, bus)
  outline(pen, markers.ink, 7.0)
  outline(pen, markers.our_color, 4.0)

  @trace_route(pen, day, bus.sent_to(@considered else return, day.traffic))
  outline(pen, markers.ink, 6.0)
  pen.set_line_dash([7, 4])
  outline(pen, "white", 3.0)
  pen.set_line_dash(List<F64>())
}

fn Scene.trace_route(self, pen: Pen, day: Day, bus: Bus) {
  trace_line(pen, route_of(bus, day.world.atlas, day.traffic).map(at => @camera.to_screen(at)))
}

// While a bus is being steered, the fields where it could score nothing are faint. The halos come
// first, so that none hides another field.
fn Scene.draw_fields(self, pen: Pen, layout: Layout, day: Day) {
  (steered, radius) = (day.steerable(@picked), (field_radius + 2.0) * layout.unit)
  if steered is some(group) {
    disc(pen, layout.places[day.fleet.buses[group].destination], radius + 1.0, markers.our_color)
  }

  if @considered is some(field) { disc(pen, layout.places[field], radius, "white") }
  for field in layout.fields {
    if steered is some(group) and day.plan(group, field).best_case() == 0 and field != @considered {
      pen.global_alpha = 0.38
    }

    markers.draw_field(pen, layout, day, field)
    pen.global_alpha = 1
  }
}

fn Scene.draw_tags(self, pen: Pen, layout: Layout, day: Day) {
  for group, tag in layout.tags { markers.draw_tag(pen, day, group, tag) }
  group = layout.picked else return
  var tag = layout.tags[group].enlarged()
  if @hand is some(hand) { tag.center = hand - point(0.0, 30.0) }
  tag.border().trace(pen)
  fill(pen, "white")
  markers.draw_tag(pen, day, group, tag)
}
