// Where the markers go on the screen. Drawing and pointing both use this, so they can't disagree.
import ../paint/color { ease }
import ../paint/shapes { Plate }
import ../rules/bus { Bus }
import ../rules/day { Day }
import ../rules/groups { group_count }
import ../rules/track { Point, distance, point }
import ./camera { Camera }

// These are in pixels, before they're multiplied by the layout's `unit`.
pub const field_radius = 15.0
const tag_width = 24.0
const tag_height = 16.0

// These are as many pixels at any size. A press may miss a tag by the slack.
pub const tag_outline = 1.5
const tag_slack = 1.5

// Each group has a numbered tag, which floats above the spot where its bus is.
pub data Tag { spot: Point, center: Point, unit: F64 }

pub fn Tag.body(self) -> Plate {
  size = point(tag_width - 1.0, tag_height - 2.0) * @unit
  Plate { center: @center, size, radius: 4.0 * @unit }
}

pub fn Tag.wheels(self) -> List<Plate> {
  (body, radius) = (@body().size, 2.2 * @unit)
  [-0.3, 0.3].map(side => {
    center = @center + point(side * body.x, 0.54 * body.y)
    Plate { center, size: point(radius, radius) * 2.0, radius }
  })
}

// The picked bus is drawn larger, and has a border.
pub fn Tag.enlarged(self) -> Tag { Tag { ..self, unit: @unit * 1.25 } }

pub fn Tag.border(self) -> Plate {
  size = point(tag_width + 4.0, tag_height + 6.0) * @unit
  Plate { center: @center + point(0.0, @unit), size, radius: 7.0 * @unit }
}

// `unit` shrinks the markers when the map is small.
pub data Layout {
  camera: Camera,
  unit: F64,
  places: List<Point>,
  fields: List<Size>,
  tags: List<Tag>,
  picked: Size?,
}

pub fn Layout.new(day: Day, camera: Camera, picked: Size? = none) -> Layout {
  var layout = Layout {
    camera,
    unit: (camera.scale() / 1.4).clamp(0.5, 1.2),
    places: day.world.atlas.places.map(place => camera.to_screen(place.at)),
    fields: day.world.atlas.fields(),
    tags: [],
    picked,
  }

  for bus in day.fleet.buses[..group_count] {
    layout.tags.push(layout.tag_for(bus, camera.to_screen(bus.point(day.world.atlas))))
  }

  layout
}

// A tag rises as its bus nears a place, to stay clear of the marker. If another tag is in the way,
// it takes the first free spot beside or above that.
fn Layout.tag_for(self, bus: Bus, spot: Point) -> Tag {
  gap = if bus.position is :driving(leg) {
    min(distance(spot, @places[leg.from]), distance(spot, @places[leg.to]))
  } else {
    0.0
  }

  lift = 13.0 + (field_radius - 3.0) * ease(34.0 * @unit, 8.0 * @unit, gap)
  var tried = 0
  loop {
    (column, row) = ([0.0, 1.0, -1.0][tried % 3], F64(tried / 3))
    center = spot + point(column * (tag_width + 1.0), -lift - row * (tag_height + 1.0)) * @unit
    if not @tags.any(other => @overlap(other.center, center)) {
      return Tag { spot, center, unit: @unit }
    }

    tried += 1
  }
}

fn Layout.overlap(self, a: Point, b: Point) -> Bool {
  (a.x - b.x).abs() < tag_width * @unit and (a.y - b.y).abs() < tag_height * @unit
}

// Whether a group's bus is drawn within `margin` of a pixel. The picked one is inside its border.
fn Layout.bus_covers(self, group: Size, pixel: Point, margin: F64 = 0.0) -> Bool {
  tag = @tags[group]
  if group == @picked { return tag.enlarged().border().covers(pixel, margin) }
  tag.body().covers(pixel, margin + tag_outline / 2.0)
    or tag.wheels().any(wheel => wheel.covers(pixel, margin))
}

// The bus that's on top at a pixel, or else one that's very near. The picked bus is drawn over the
// others, and they're drawn in order.
pub fn Layout.group_at(self, pixel: Point) -> Size? {
  claim every group in 0..@tags.size {
    if @bus_covers(group, pixel) {
      result is some(top)
        and @bus_covers(top, pixel)
        and (top == @picked or (group != @picked and top >= group))
    }
  }

  @top_bus(pixel, 0.0) else @top_bus(pixel, tag_slack)
}

fn Layout.top_bus(self, pixel: Point, margin: F64) -> Size? {
  if @picked is some(group) and @bus_covers(group, pixel, margin: margin) { return group }
  for group in reverse 0..@tags.size {
    if @bus_covers(group, pixel, margin: margin) { return group }
  }

  none
}

// The field that's on top at a pixel, or else the nearest if that's close.
pub fn Layout.field_at(self, pixel: Point) -> Size? {
  // No field can be reached through a bus.
  claim every group in 0..@tags.size { result is none or not @bus_covers(group, pixel) }

  if @group_at(pixel) is not none { return none }
  radius = field_radius * @unit
  if @fields.last_where(field => distance(@places[field], pixel) <= radius) is some(top) {
    return top
  }

  field = try @fields.min_by(field => distance(@places[field], pixel).ordered_bits())
  if distance(@places[field], pixel) <= radius + 8.0 { field } else { none }
}
