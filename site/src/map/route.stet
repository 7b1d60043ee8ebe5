// The line that a bus will follow to its destination.
import ../rules/atlas { Atlas }
import ../rules/bus { Bus, Leg, first_leg }
import ../rules/track { Point }
import ../rules/traffic { Traffic }

const points_per_road = 8

pub fn route_of(bus: Bus, atlas: Atlas, traffic: Traffic) -> List<Point> {
  var points: List<Point> = [bus.point(atlas)]
  var here = match bus.position {
    :at_gate(place) | :parked(place, _) => place
    :driving(leg) => follow(edit points, leg, atlas)
  }

  while here != bus.destination {
    here = follow(edit points, first_leg(here, bus.destination, atlas, traffic), atlas)
  }

  points
}

// Adds what's left of a leg, and returns the place where it ends.
fn follow(edit points: List<Point>, leg: Leg, atlas: Atlas) -> Size {
  start = F64(leg.done) / F64(leg.length)
  for step in 1..=points_per_road {
    share = start + (1.0 - start) * F64(step) / F64(points_per_road)
    points.push(atlas.point_along(leg.road, leg.from, share))
  }

  leg.to
}
