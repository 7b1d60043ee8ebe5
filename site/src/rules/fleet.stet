// Every bus on the continent, and the three rules of the game: what scores, that no field is
// overfilled, and where a bus goes when it's turned away.
import ./atlas { Atlas }
import ./bus { Bus, Gear }
import ./eclipse { Second, day_length }
import ./traffic { Traffic }
import ./weather { Weather }

// Other files can't write these fields, so only the functions here have to keep the claim.
pub type Fleet {
  pub readonly atlas: Frozen<Atlas>,
  pub readonly buses: List<Bus>,
  pub readonly now: Second,
}
  // A field never takes more buses than it has spaces.
  claim every field, place in @atlas.places { parked_at(@buses, field) <= place.spaces }

fn parked_at(buses: [Bus], field: Int) -> Size { buses.count(bus => bus.is_parked_at(field)) }

pub fn Fleet.new(take atlas: Frozen<Atlas>) -> Fleet { Fleet { atlas, buses: [], now: 0 } }

pub fn Fleet.has_room(self, field: Size) -> Bool {
  parked_at(@buses, field) < @atlas.places[field].spaces
}

// A new bus starts on the road, packed, with no score.
pub fn Fleet.add(edit self, gear: Gear, start: Size, destination: Size) {
  claim @buses == old @buses + [Bus { gear, position: :at_gate(start), destination }]

  @buses.push(Bus { gear, position: :at_gate(start), destination })
}

// An order replaces the bus's destination, even one that it was given when it was turned away. It
// changes no score and no other bus, and it can't park or unpack anyone.
pub fn Fleet.redirect(edit self, number: Size, field: Size, traffic: Traffic) {
  require number < @buses.size
  spec before = old @buses[number]
  claim @buses.size == old @buses.size and @now == old @now
  claim @buses[number].destination == field and @buses[number].score == before.score
  claim if before.position is not :driving(_) { @buses[number].position == before.position }
  claim if before.position is :driving(_) { @buses[number].position is :driving(_) }
  claim every other, bus in old @buses { other == number or @buses[other] == bus }

  @buses[number] = @buses[number].sent_to(field, traffic)
}

// The rule for scoring: parked and fully unpacked, in the shadow at every instant of the second,
// and under clear sky.
spec fn earns(bus: Bus, atlas: Atlas, weather: Weather, second: Int) -> Bool {
  :parked(field, unpacked) = bus.position else return false
  place = atlas.places[field]
  field == bus.destination
    and unpacked == bus.gear.unpacking
    and (every instant in 0..=1000 { eclipse.is_shadowed(place.station, second * 1000 + instant) })
    and weather.is_clear(place.at, second)
}

// The rule for a bus that's turned away from `gate`: no field with room is nearer by road.
spec fn is_nearest_with_room(fleet: Fleet, gate: Size, field: Size) -> Bool {
  field < fleet.atlas.places.size
    and fleet.has_room(field)
    and every other in 0..fleet.atlas.places.size {
      not fleet.has_room(other)
        or fleet.atlas.distance(gate, field) <= fleet.atlas.distance(gate, other)
    }
}

// Runs one second of the day.
pub fn Fleet.tick(edit self, weather: Weather, traffic: Traffic) {
  require @now < day_length
  claim @now == old @now + 1 and @buses.size == old @buses.size
  claim every number, bus in old @buses {
    @buses[number].score == bus.score + (if earns(bus, @atlas, weather, old @now) { 1 } else { 0 })
  }

  for number in 0..@buses.size { @score(number, weather) }
  for number in 0..@buses.size { @move(number, traffic) }
  for number in 0..@buses.size { @turn_away_if_full(number) }
  @now += 1
}

fn Fleet.score(edit self, number: Size, weather: Weather) {
  if not @buses[number].is_unpacked() { return }
  place = @atlas.places[@buses[number].destination]
  if place.station.is_dark_through(@now) and weather.is_clear(place.at, @now) {
    @buses[number].score += 1
  }
}

fn Fleet.move(edit self, number: Size, traffic: Traffic) {
  bus = @buses[number]
  if bus.is_arriving() and @has_room(bus.destination) {
    @buses[number] = Bus { ..bus, position: :parked(bus.destination, 0), turned_away_from: none }
  } else {
    @buses[number].position = bus.next_position(@atlas, traffic)
  }
}

// If every field is full, the bus waits at the gate.
fn Fleet.turn_away_if_full(edit self, number: Size) {
  bus = @buses[number]
  if not bus.is_arriving() or @has_room(bus.destination) { return }
  field = @nearest_with_room(bus.destination) else return
  @buses[number] = Bus { ..bus, destination: field, turned_away_from: bus.destination }
}

fn Fleet.nearest_with_room(self, gate: Size) -> Size? {
  claim match result {
    some(field) => is_nearest_with_room(self, gate, field)
    none => every field in 0..@atlas.places.size { not @has_room(field) }
  }

  var nearest: Size? = none
  for field in 0..@atlas.places.size {
    if not @has_room(field) { continue }
    if nearest is some(best) and @atlas.distance(gate, best) <= @atlas.distance(gate, field) {
      continue
    }

    nearest = field
  }

  nearest
}
