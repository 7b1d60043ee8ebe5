// Where the moon's shadow is, and when. Distances are whole meters and times are whole seconds, so
// that what counts as inside the shadow can be proved.

pub const shadow_radius = 100_000
pub const shadow_speed = 450

// The day starts at 08:00, and the shadow's center crosses the map's west edge at 12:40.
pub const landfall = (4 * 60 + 40) * 60
pub const day_length = landfall + 31 * 60

pub type Second = Int where 0 <= it <= day_length
pub type Meters = Int where -1_000_000 <= it <= 1_000_000

// A spot as the shadow sees it: how far along the track it is, and how far south of the center
// line.
pub data Station { along: Meters, across: Meters }

// A station between the map's west and east edges, whose eclipse begins and ends within the day.
pub type MapStation = Station where 0 <= it.along <= 720_000

// The seconds from `from` up to `until`, which isn't one of them.
pub data Span { from: Int, until: Int }

pub fn Span.has(self, second: Int) -> Bool { @from <= second < @until }
pub fn Span.length(self) -> Int { max(0, @until - @from) }

// How far along the track the shadow's center is as this second begins.
pub fn shadow_center(second: Int) -> Int { (second - landfall) * shadow_speed }

// The shadow is a disc that slides along the center line.
pub spec fn is_shadowed(station: Station, millisecond: Int) -> Bool {
  ahead = station.along * 1000 - (millisecond - landfall * 1000) * shadow_speed
  aside = station.across * 1000
  ahead * ahead + aside * aside <= shadow_radius * shadow_radius * 1_000_000
}

// Whether the whole of this second, from its first instant to its last, is spent in the shadow.
pub fn Station.is_dark_through(self, second: Int) -> Bool {
  claim result == every instant in 0..=1000 { is_shadowed(self, second * 1000 + instant) }

  @is_in_shadow(second) and @is_in_shadow(second + 1)
}

fn Station.is_in_shadow(self, second: Int) -> Bool {
  claim result == is_shadowed(self, second * 1000)
  claim result == (@reach() is some(reach) and (@along - shadow_center(second)).abs() <= reach)

  ahead = (@along - shadow_center(second)).abs()

  // No square is negative, so a spot that's outside the track is never in the shadow.
  proof mul_nonnegative(ahead, ahead)

  ahead * ahead + @across * @across <= shadow_radius * shadow_radius
}

// How far ahead of its center the shadow's rim passes here, or none outside the track.
fn Station.reach(self) -> Int? {
  squared = shadow_radius * shadow_radius - @across * @across
  if squared < 0 { none } else { squared.isqrt() }
}

// The whole seconds of darkness here. Outside the track there are none.
pub fn Station.darkness(self) -> Span {
  claim every second: Second { result.has(second) == @is_dark_through(second) }

  reach = @reach() else return Span { from: @peak(), until: @peak() }
  Span {
    from: landfall + (@along - reach).ceil_div(shadow_speed),
    until: landfall + (@along + reach).floor_div(shadow_speed),
  }
}

// The second in which the eclipse is deepest here.
pub fn Station.peak(self) -> Int {
  claim (result - landfall) * shadow_speed <= @along < (result + 1 - landfall) * shadow_speed

  landfall + @along.floor_div(shadow_speed)
}

// Moving straight toward the center line never loses a second of darkness.
pub proof fn center_is_darkest(near: Station, far: Station, second: Second) {
  require near.along == far.along and near.across.abs() <= far.across.abs()
  claim if far.is_dark_through(second) { near.is_dark_through(second) }
}
