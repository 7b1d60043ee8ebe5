// Draws the roads, the places and the buses.
import browser
import math { pi, tau }
import ../paint/color { Color, ease, rgb }
import ../paint/shapes { Pen, disc, fill, glow, outline, trace_box, trace_line, write }
import ../rules/day { Day }
import ../rules/groups { group_count }
import ../rules/track { Point, point }
import ../rules/traffic { Flow }
import ../status { Status, status_of, unpacked_share }
import ../words
import ./layout { Layout, Tag, field_radius, tag_outline }

pub const ink = "#0d1424"

pub const our_color = "#ffc53d"
const rival_color = "#b79cff"
const held_color = "#ffffff"
const vacant_color = "#3b4760"

table road_style(flow: Flow) -> (Str, F64) {
  :open   => ("rgb(13 20 36 / 0.55)", 1.6)
  :slow   => ("#ff9f43", 3.0)
  :jammed => ("#f43f5e", 4.0)
}

// This runs from storm gray to the blue of a clear sky.
pub fn chance_color(chance: F64) -> Color {
  rgb(96, 104, 120).mix(rgb(10, 124, 240), ease(0.15, 0.85, chance))
}

pub fn draw_roads(pen: Pen, layout: Layout, day: Day) {
  for index, road in day.world.atlas.roads {
    (from, to) = (layout.places[road.from], layout.places[road.to])
    bend = layout.camera.to_screen(road.bend)
    (color, width) = road_style(day.traffic.flows[index])
    trace_line(pen, [from])
    pen.quadratic_curve_to(bend.x, bend.y, to.x, to.y)
    if day.traffic.flows[index] != :open { outline(pen, ink, (width + 1.5) * layout.unit) }
    outline(pen, color, width * layout.unit)
  }
}

pub fn draw_rivals(pen: Pen, layout: Layout, day: Day) {
  for bus in day.fleet.buses[group_count..] {
    if bus.position is :parked(_, _) { continue }
    at = layout.camera.to_screen(bus.point(day.world.atlas))
    disc(pen, at, 4.4 * layout.unit, ink)
    disc(pen, at, 3.2 * layout.unit, rival_color)
  }
}

pub fn draw_towns(pen: Pen, layout: Layout, day: Day) {
  for town in day.world.atlas.towns() {
    (at, unit) = (layout.places[town], layout.unit)
    trace_box(pen, at, 8.0 * unit, 8.0 * unit, 1.5)
    fill(pen, "#f4efe2")
    outline(pen, ink, 1.8)
    name = day.world.atlas.places[town].name
    write(pen, name, at + point(0.0, 14.0 * unit), 11.0 * unit, "#f4efe2", halo: ink)
  }
}

// A field shows its chance of a clear sky, in a ring that has one piece for each of its spaces.
pub fn draw_field(pen: Pen, layout: Layout, day: Day, field: Size) {
  (at, unit) = (layout.places[field], layout.unit)
  disc(pen, at, field_radius * unit, ink)
  disc(pen, at, (field_radius - 5.0) * unit, chance_color(day.chances[field]).css())
  write(pen, "{words.percent(day.chances[field])}", at + point(0.0, 0.7), 11.0 * unit, "white")

  colors = space_colors(day, field)
  turn = tau / F64(colors.size)
  for index, color in colors {
    start = F64(index) * turn - pi / 2.0
    pen.begin_path()
    pen.arc(at.x, at.y, (field_radius - 2.5) * unit, start + 0.14, start + turn - 0.14)
    outline(pen, color, 3.0 * unit)
  }
}

// A field wears a corona while one of the player's groups is watching from it.
pub fn draw_coronas(pen: Pen, layout: Layout, day: Day) {
  for group, tag in layout.tags {
    if day.is_scoring(group) { glow(pen, tag.spot, 52.0 * layout.unit, rgb(255, 214, 110)) }
  }
}

fn space_colors(day: Day, field: Size) -> List<Str> {
  var colors = List<Str>()
  for number, bus in day.fleet.buses {
    if bus.is_parked_at(field) {
      colors.push(if number < group_count { our_color } else { rival_color })
    }
  }

  colors.grow_by(day.fleet.held_spaces(field), held_color)
  while colors.size < day.world.atlas.places[field].spaces { colors.push(vacant_color) }
  colors
}

// A tag is a little bus, which turns green from the left as its group unpacks.
pub fn draw_tag(pen: Pen, day: Day, group: Size, tag: Tag) {
  (status, body, unit) = (status_of(day, group), tag.body(), tag.unit)
  if day.fleet.buses[group].position is :driving(_) {
    trace_line(pen, [tag.spot, tag.center])
    outline(pen, ink, 1.5)
    disc(pen, tag.spot, 2.6 * unit, ink)
  }

  body.trace(pen)
  fill(pen, status.color)
  if status is :packing | :unpacking {
    pen.save()
    pen.clip()
    pen.fill_style = Status.ready.color
    corner = body.center - body.size / 2.0
    pen.fill_rect(corner.x, corner.y, body.size.x * unpacked_share(day, group), body.size.y)
    pen.restore()
  }

  outline(pen, ink, tag_outline)
  for wheel in tag.wheels() { disc(pen, wheel.center, wheel.radius, ink) }
  write(pen, "{group + 1}", tag.center + point(0.0, 0.3), 10.5 * unit, ink)
}
