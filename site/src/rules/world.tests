import ./eclipse
import ./routes
import ./traffic { Flow, Traffic }

test "every place is on dry land, has its own name, and can be reached" (seed: Seed) {
  world = World(seed)
  places = world.atlas.places
  expect Set.of(places.map(place => place.name)).size == places.size
  for index, place in places {
    expect world.land.height(place.at) > 0.0
    expect world.atlas.distance(0, index) < routes.unreachable
    expect place.station.darkness().until < eclipse.day_length
    expect place.station.darkness().length() >= 120
  }

  expect world.atlas.towns().size == 7
  expect world.atlas.fields().all(field => 2 <= places[field].spaces <= 4)
}

test "a number always gives the same world, and another number doesn't" {
  expect World(7).atlas.places == World(7).atlas.places
  expect World(7).atlas.places != World(8).atlas.places
}

test "twenty groups start in different places, and there's a space for every bus" (seed: Seed) {
  world = World(seed)
  expect Set.of(world.groups.map(group => group.start)).size == 20
  expect Set.of(world.groups.map(group => group.name)).size == 20
  expect world.groups.all(group => world.atlas.places[group.booked].is_field())
  expect world.atlas.places.sum(place => place.spaces) > 20 + world.crowds.rivals.size
}

// Each cost has to be the least that any first road gives, which only the true cheapest costs are.
test "distances and routes are the best there are, between every two places in any traffic" (
  seed: Seed,
) {
  atlas = World(seed).atlas
  var rng = random.new(seed)
  flows = List.filled_by(atlas.roads.size, _ => Flow.all[rng.below(3)])
  traffic = Traffic(atlas, flows)
  for from in 0..atlas.places.size {
    for to in 0..atlas.places.size {
      if from == to {
        expect atlas.distance(from, to) == 0 and traffic.seconds_between(from, to) == 0
        continue
      }

      var meters = List<Int>(), seconds = Map<Int, Int>()
      for index, road in atlas.roads {
        if road.from != from and road.to != from { continue }
        next = if road.from == from { road.to } else { road.from }
        meters.push(road.meters + atlas.distance(next, to))
        seconds[index] =
          1 + road.meters.ceil_div(flows[index].speed) + traffic.seconds_between(next, to)
      }

      expect atlas.distance(from, to) == meters.min()
      expect traffic.seconds_between(from, to) == seconds.values().min()
      expect traffic.seconds_between(from, to) == seconds.get(traffic.first_road(from, to))
    }
  }
}

// A day panics, or strands a bus, on a continent that breaks one of these. There are few enough to
// try them all.
test "every eclipse has roads that stay on the map and reach everywhere, and room for every bus" {
  set_time_limit(300s)
  first = each(0..9) * 1111 + 1
  for seed in first..first + 1111 {
    world = World(seed)
    atlas = world.atlas
    expect atlas.roads.all(road => road.meters > 0 and 0.0 <= road.bend.x <= track.map_width)
    expect atlas.fields().all(field => atlas.distance(0, field) < routes.unreachable)
    expect atlas.towns().all(town => atlas.distance(0, town) < routes.unreachable)

    // Six of the buses may hold a second space while they pack.
    expect atlas.places.sum(place => place.spaces) > 20 + world.crowds.rivals.size + 6
  }
}
