import ../rules/helpers { Trial, edge, green, heath, town }
import ../rules/track { distance }

test "a route runs from the bus through each place on its way" {
  var trial = Trial()
  trial.fleet.add(:cameras, town, edge)
  trial.run_until(51)
  (bus, atlas) = (trial.fleet.buses[0], trial.fleet.atlas)
  points = route_of(bus, atlas, trial.traffic)
  expect points.size == 25 and points[0] == bus.point(atlas)
  for index, place in [green, heath, edge] {
    expect distance(points[(index + 1) * 8], atlas.places[place].at) < 0.001
  }
}
