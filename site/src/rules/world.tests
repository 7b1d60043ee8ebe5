import ./eclipse
import ./routes

test "every place is on dry land, has its own name, and can be reached" (seed: Seed) {
  world = World(seed)
  places = world.atlas.places
  expect Set.of(places.map(place => place.name)).size == places.size
  for index, place in places {
    expect world.land.height(place.at) > 0.0
    expect world.atlas.distance(0, index) < routes.unreachable
    expect place.station.darkness().until < eclipse.day_length
    expect place.station.darkness().length() >= 120
  }

  expect world.atlas.towns().size == 7
  expect world.atlas.fields().all(field => 2 <= places[field].spaces <= 4)
}

test "a number always gives the same world, and another number doesn't" {
  expect World(7).atlas.places == World(7).atlas.places
  expect World(7).atlas.places != World(8).atlas.places
}

test "twenty groups start in different places, and there's a space for every bus" (seed: Seed) {
  world = World(seed)
  expect Set.of(world.groups.map(group => group.start)).size == 20
  expect Set.of(world.groups.map(group => group.name)).size == 20
  expect world.groups.all(group => world.atlas.places[group.booked].is_field())
  expect world.atlas.places.sum(place => place.spaces) > 20 + world.crowds.rivals.size
}
