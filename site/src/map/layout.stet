// Where the markers go on the screen. Drawing and pointing both use this, so they can't disagree.
import ../paint/color { ease }
import ../rules/bus { Bus }
import ../rules/day { Day }
import ../rules/groups { group_count }
import ../rules/track { Point, distance, point }
import ./camera { Camera }

// These are in pixels, before they're multiplied by the layout's `unit`.
pub const field_radius = 15.0
pub const tag_width = 24.0
pub const tag_height = 16.0

// Each group has a numbered tag, which floats above the spot where its bus is.
pub data Tag { spot: Point, center: Point }

// `unit` shrinks the markers when the map is small.
pub data Layout {
  camera: Camera,
  unit: F64,
  places: List<Point>,
  fields: List<Size>,
  tags: List<Tag>,
}

pub fn Layout.new(day: Day, camera: Camera) -> Layout {
  var layout = Layout {
    camera,
    unit: (camera.scale() / 1.4).clamp(0.5, 1.2),
    places: day.world.atlas.places.map(place => camera.to_screen(place.at)),
    fields: day.world.atlas.fields(),
    tags: [],
  }

  for bus in day.fleet.buses[..group_count] {
    layout.tags.push(layout.tag_for(bus, camera.to_screen(bus.point(day.world.atlas))))
  }

  layout
}

// A tag rises as its bus nears a place, to stay clear of the marker. If another tag is in the way,
// it takes the first free spot beside or above that.
fn Layout.tag_for(self, bus: Bus, spot: Point) -> Tag {
  gap = if bus.position is :driving(leg) {
    min(distance(spot, @places[leg.from]), distance(spot, @places[leg.to]))
  } else {
    0.0
  }

  lift = 13.0 + (field_radius - 3.0) * ease(34.0 * @unit, 8.0 * @unit, gap)
  var tried = 0
  loop {
    (column, row) = ([0.0, 1.0, -1.0][tried % 3], F64(tried / 3))
    center = spot + point(column * (tag_width + 1.0), -lift - row * (tag_height + 1.0)) * @unit
    if not @tags.any(other => @overlap(other.center, center)) { return Tag { spot, center } }
    tried += 1
  }
}

fn Layout.overlap(self, a: Point, b: Point) -> Bool {
  (a.x - b.x).abs() < tag_width * @unit and (a.y - b.y).abs() < tag_height * @unit
}

pub fn Layout.group_at(self, pixel: Point) -> Size? {
  @tags.find_where(tag => {
    gap = (tag.center - pixel).abs()
    gap.x <= (tag_width / 2.0 + 0.5) * @unit and gap.y <= (tag_height / 2.0 + 2.0) * @unit
  })
}

// The nearest field, if the pixel is on its marker or close to it.
pub fn Layout.field_at(self, pixel: Point) -> Size? {
  field = try @fields.min_by(field => distance(@places[field], pixel).ordered_bits())
  if distance(@places[field], pixel) <= field_radius * @unit + 8.0 { field } else { none }
}
