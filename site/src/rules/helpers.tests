// A small county whose journeys can be worked out by hand. Its roads run at 28 meters a second.
//
//   Town --2.8 km-- Green --5.6 km-- Heath --2.8 km-- Edge
//                     |
//                   8.4 km
//                     |
//                    Isle
//
// Isle is the closest to Green as the crow flies, but its road goes the long way round.
import ./atlas { Atlas, Place, Road }
import ./eclipse { landfall }
import ./fleet { Fleet }
import ./track { Track, point }
import ./traffic { Traffic }
import ./weather { Weather }

pub const town = 0
pub const green = 1
pub const heath = 2
pub const edge = 3
pub const isle = 4

pub fn county() -> Atlas {
  places: List<Place> = [
    place("Town", 87.0, 0.0, spaces: 0),
    place("Green", 90.0, 0.0, spaces: 1),
    place("Heath", 95.0, 0.0, spaces: 1),
    place("Edge", 90.0, 80.0, spaces: 2),
    place("Isle", 90.0, -1.0, spaces: 1),
  ]

  Atlas(places, [
    road(town, green, 2800),
    road(green, heath, 5600),
    road(heath, edge, 2800),
    road(green, isle, 8400),
  ])
}

fn place(name: Str, along: F64, across: F64, spaces: Size = 0) -> Place {
  at = Track {}.point_at(along, across)
  Place { name, at, station: Track {}.station_of(at), spaces, scenery: :farmland }
}

fn road(from: Size, to: Size, meters: Size) -> Road {
  Road { from, to, meters, bend: point(90.0, 220.0) }
}

// Green is dark from this second on, for 444 seconds.
pub const green_dusk = landfall - 22

pub data Trial { fleet: Fleet, weather: Weather, traffic: Traffic }

pub fn Trial.new(is_clear: Bool = true) -> Trial {
  Trial {
    fleet: Fleet(Frozen.of(county())),
    weather: Weather.uniform(is_clear),
    traffic: Traffic.open(county()),
  }
}

pub fn Trial.run_until(edit self, second: Int) {
  while @fleet.now < second { @fleet.tick(@weather, @traffic) }
}

pub fn Trial.send(edit self, number: Size, field: Size) { @fleet.redirect(number, field, @traffic) }

// Holds a space for a bus if it can have one, and says whether it did.
pub fn Trial.hold(edit self, number: Size) -> Bool {
  bus = @fleet.buses[number]
  if bus.is_parked_at(bus.destination) or not @fleet.has_room(bus.destination) { return false }
  @fleet.hold(number)
  true
}

// Takes back a bus's last order if it can, and says whether it did.
pub fn Trial.take_back(edit self, number: Size) -> Bool {
  if not @fleet.can_take_back(number) { return false }
  @fleet.take_back(number, @traffic)
  true
}
