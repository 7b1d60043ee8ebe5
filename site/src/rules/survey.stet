// Scatters towns and fields over the land, and joins them with roads.
import random { Rng }
import ./atlas { Atlas, Place, Road }
import ./land { Land }
import ./names
import ./track { Point, Track, distance }

const place_count = 54
const town_count = 7

// Every field is inside the track, though some are so near its edge that they get only two minutes.
const widest_reach = 96.0

pub fn survey(edit rng: Rng, line: Track, land: Land) -> Atlas {
  points = scatter(edit rng, line, land)
  places = settle(edit rng, line, land, points)
  Atlas(places, join(edit rng, land, points))
}

// Throws darts at the dry land, and lets them land closer together as it runs out of room.
fn scatter(edit rng: Rng, line: Track, land: Land) -> List<Point> {
  var points = List<Point>(), gap = 52.0
  while points.size < place_count {
    at = line.point_at(40.0 + rng.float() * 640.0, (rng.float() * 2.0 - 1.0) * widest_reach)
    if points.all(other => distance(at, other) > gap) and land.height(at) > 0.035 {
      points.push(at)
    }

    gap *= 0.99997
  }

  points.sort_by(at => at.x.ordered_bits())
  points
}

// The points run from west to east, so taking every so many spreads the towns along the track.
fn settle(edit rng: Rng, line: Track, land: Land, points: [Point]) -> List<Place> {
  town_names = names.for_towns(edit rng)
  field_names = names.for_fields(edit rng)
  stride = place_count.ceil_div(town_count)
  var places = List<Place>()
  for index, at in points {
    (station, scenery) = (line.station_of(at), land.scenery(at))
    if index % stride == 2 {
      places.push(Place { name: town_names[index / stride], at, station, spaces: 0, scenery })
    } else {
      name = "{field_names[index]} {names.ending(edit rng, scenery)}"
      places.push(Place { name, at, station, spaces: rng.between(2, 4), scenery })
    }
  }

  places
}

// Two places get a road if no third is nearly on the way. A road only crosses water where no third
// place is closer to both its ends, and those roads alone are enough to connect everything.
fn join(edit rng: Rng, land: Land, points: [Point]) -> List<Road> {
  var roads = List<Road>()
  for to, b in points {
    for from, a in points[..to] {
      span = distance(a, b)
      middle = a.mix(b, 0.5)
      is_needed = not points.any(c => max(distance(a, c), distance(b, c)) < span)
      is_direct = not points.any(c => c != a and c != b and distance(c, middle) < span * 0.46)
      if is_needed or (is_direct and span < 95.0 and is_dry(land, a, b)) {
        bend = middle + (b - a).perpendicular() * ((rng.float() - 0.5) * 0.3)
        roads.push(Road { from, to, meters: (span * 1050.0).to_int_clamped(1, 1_000_000), bend })
      }
    }
  }

  roads
}

fn is_dry(land: Land, a: Point, b: Point) -> Bool {
  [0.2, 0.35, 0.5, 0.65, 0.8].all(share => land.height(a.mix(b, share)) > 0.0)
}
