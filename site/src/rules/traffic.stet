// How fast each road is running, and the quickest ways between places while that lasts.
import ./atlas { Atlas }
import ./routes { Link, Routes }

// The speeds are in meters a second.
pub table Flow | speed: Size {
  open         | 28
  slow         | 16
  jammed       | 7
}

pub type Traffic { pub readonly flows: List<Flow>, quickest: Routes }

// There's a flow for each of the atlas's roads. Each road takes one second to turn onto.
pub fn Traffic.new(atlas: Atlas, take flows: List<Flow>) -> Traffic {
  var links = List<Link>()
  for index, road in atlas.roads {
    links.push(Link {
      from: road.from,
      to: road.to,
      cost: 1 + road.meters.ceil_div(flows[index].speed),
    })
  }

  Traffic { flows, quickest: Routes(atlas.places.size, links) }
}

pub fn Traffic.open(atlas: Atlas) -> Traffic {
  Traffic(atlas, List.filled(atlas.roads.size, Flow.open))
}

pub fn Traffic.seconds_between(self, from: Size, to: Size) -> Int { @quickest.cost(from, to) }
pub fn Traffic.first_road(self, from: Size, to: Size) -> Size { @quickest.first_link(from, to) }
