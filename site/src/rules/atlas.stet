// The fields and towns of a continent, and the roads between them.
import ./eclipse { MapStation }
import ./routes { Link, Routes }
import ./track { Point }

// What a place looks like, which shows in its name and its photographs.
pub type Scenery = shore | farmland | forest | highland

// A town is a place with no spaces. Buses start from towns and pass through them.
pub data Place { name: Text, at: Point, station: MapStation, spaces: Size, scenery: Scenery }

pub fn Place.is_field(self) -> Bool { @spaces > 0 }

// Places and roads are known by their positions in the atlas's lists. A road curves toward `bend`.
pub data Road { from: Size, to: Size, meters: Size, bend: Point }

pub fn Road.other_end(self, place: Size) -> Size {
  require place == @from or place == @to

  if place == @from { @to } else { @from }
}

pub type Atlas {
  pub readonly places: List<Place>,
  pub readonly roads: List<Road>,
  shortest: Routes,
}
  claim @shortest.size == @places.size

pub fn Atlas.new(take places: List<Place>, take roads: List<Road>) -> Atlas {
  links = roads.map(road => Link { from: road.from, to: road.to, cost: road.meters })
  Atlas { shortest: Routes(places.size, links), places, roads }
}

// The meters by road between two places.
pub fn Atlas.distance(self, from: Size, to: Size) -> Int { @shortest.cost(from, to) }

pub fn Atlas.fields(self) -> List<Size> { @places_where(place => place.is_field()) }
pub fn Atlas.towns(self) -> List<Size> { @places_where(place => not place.is_field()) }

fn Atlas.places_where(self, is_wanted: fn(Place) -> Bool) -> List<Size> {
  var found = List<Size>()
  for index, place in @places {
    if is_wanted(place) { found.push(index) }
  }

  found
}

// The point that's this share of the way along a road, starting from its end at `start`.
pub fn Atlas.point_along(self, road: Size, start: Size, share: F64) -> Point {
  way = @roads[road]
  (first, last) = (@places[start].at, @places[way.other_end(start)].at)
  first.mix(way.bend, share).mix(way.bend.mix(last, share), share)
}
