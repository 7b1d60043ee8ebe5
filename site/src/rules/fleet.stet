// Every bus on the continent, and the three rules of the game: what scores, that no field is
// overfilled, and where a bus goes when it's turned away.
import ./atlas { Atlas }
import ./bus { Bus, Gear, Position }
import ./eclipse { Second, day_length }
import ./traffic { Traffic }
import ./weather { Weather }

// Other files can't write these fields, so only the functions here have to keep the claim.
pub type Fleet {
  pub readonly atlas: Frozen<Atlas>,
  pub readonly buses: List<Bus>,
  pub readonly now: Second,
}
  // A field never takes more buses than it has spaces.
  claim every field, place in @atlas.places { spaces_taken(@buses, field) <= place.spaces }
  // The map never changes, no bus goes missing, and no group ever swaps its gear.
  claim every method {
    identical(@atlas, old @atlas)
      and @buses.size >= old @buses.size
      and every number, bus in old @buses { @buses[number].gear == bus.gear }
  }

spec fn spaces_taken(buses: [Bus], field: Int) -> Int {
  buses.count(bus => bus.position is :parked(here, _) and here == field)
}

pub fn Fleet.new(take atlas: Frozen<Atlas>) -> Fleet {
  claim identical(result.atlas, atlas) and result.buses.is_empty() and result.now == 0

  Fleet { atlas, buses: [], now: 0 }
}

pub fn Fleet.has_room(self, field: Size) -> Bool {
  claim result == (spaces_taken(@buses, field) < @atlas.places[field].spaces)

  @buses.count(bus => bus.is_parked_at(field)) < @atlas.places[field].spaces
}

// A new bus starts on the road, packed, with no score.
pub fn Fleet.add(edit self, gear: Gear, start: Size, destination: Size) {
  claim @buses == old @buses + [Bus { gear, position: :at_gate(start), destination }]
  claim @now == old @now

  @buses.push(Bus { gear, position: :at_gate(start), destination })
}

// An order replaces the bus's destination, even one that it was given when it was turned away. It
// changes no score and no other bus, and it can't park or unpack anyone.
pub fn Fleet.redirect(edit self, number: Size, field: Size, traffic: Traffic) {
  require number < @buses.size
  spec before = old @buses[number]
  claim @buses.size == old @buses.size and @now == old @now
  claim @buses[number].destination == field and @buses[number].score == before.score
  claim if before.position is not :driving(_) { @buses[number].position == before.position }
  claim if before.position is :driving(_) { @buses[number].position is :driving(_) }
  claim every other, bus in old @buses { other == number or @buses[other] == bus }

  @buses[number] = @buses[number].sent_to(field, traffic)
}

// The rule for scoring: parked and fully unpacked, in the shadow at every instant of the second,
// and under clear sky.
spec fn earns(bus: Bus, atlas: Atlas, weather: Weather, second: Int) -> Bool {
  :parked(field, unpacked) = bus.position else return false
  place = atlas.places.get(field) else return false
  field == bus.destination
    and unpacked == bus.gear.unpacking
    and (every instant in 0..=1000 { eclipse.is_shadowed(place.station, second * 1000 + instant) })
    and weather.is_clear(place.at, second)
}

// No field with room is nearer to `gate` by road than this one, which has room too.
spec fn is_nearest_with_room(fleet: Fleet, gate: Size, field: Size) -> Bool {
  (atlas, count) = (fleet.atlas, fleet.atlas.places.size)
  field < count and fleet.has_room(field) and every other in 0..count {
    not fleet.has_room(other) or atlas.distance(gate, field) <= atlas.distance(gate, other)
  }
}

// The rule for a bus that was heading for `wanted`. If it's at that gate and the field is full, it
// now heads for the nearest one with room, if there is one. Otherwise it keeps its destination.
spec fn is_headed_rightly(fleet: Fleet, bus: Bus, wanted: Size) -> Bool {
  is_refused = bus.position == :at_gate(wanted) and not fleet.has_room(wanted)
  if is_refused and (any field in 0..fleet.atlas.places.size { fleet.has_room(field) }) {
    is_nearest_with_room(fleet, wanted, bus.destination)
  } else {
    bus.destination == wanted
  }
}

// Nobody who means to stay loses their space or has to unpack again, and nobody skips unpacking.
// A group that's leaving packs twice as fast as it unpacks, and keeps its space until it has done.
spec fn is_fair_move(before: Bus, after: Position) -> Bool {
  match before.position {
    :parked(field, unpacked) if field == before.destination =>
      after == :parked(field, min(unpacked + 1, before.gear.unpacking))
    :parked(field, 0) => after == :at_gate(field)
    :parked(field, unpacked) => after == :parked(field, max(unpacked - 2, 0))
    else => after is not :parked(_, _) or after == :parked(before.destination, 0)
  }
}

// Runs one second of the day.
pub fn Fleet.tick(edit self, weather: Weather, traffic: Traffic) {
  require @now < day_length
  claim @now == old @now + 1 and @buses.size == old @buses.size
  claim every number, bus in old @buses {
    @buses[number].score == bus.score + (if earns(bus, @atlas, weather, old @now) { 1 } else { 0 })
  }

  claim every number, bus in old @buses { is_headed_rightly(self, @buses[number], bus.destination) }
  claim every number, bus in old @buses { is_fair_move(bus, @buses[number].position) }

  @advance(weather, traffic)
  @turn_away()
  @now += 1
}

fn Fleet.advance(edit self, weather: Weather, traffic: Traffic) {
  claim @now == old @now and @buses.size == old @buses.size
  claim every number, bus in old @buses { has_advanced(bus, @buses[number], @atlas, weather, @now) }

  for number in 0..@buses.size { @buses[number] = @advanced(@buses[number], weather, traffic) }
}

spec fn has_advanced(before: Bus, after: Bus, atlas: Atlas, weather: Weather, second: Int) -> Bool {
  after.score == before.score + (if earns(before, atlas, weather, second) { 1 } else { 0 })
    and after.gear == before.gear
    and after.destination == before.destination
    and is_fair_move(before, after.position)
}

// The bus as it is a second later. If it's at its field's gate and there's room, it's let in.
fn Fleet.advanced(self, bus: Bus, weather: Weather, traffic: Traffic) -> Bus {
  claim has_advanced(bus, result, @atlas, weather, @now)
  claim if result.position is :parked(field, _) { bus.is_parked_at(field) or @has_room(field) }
  claim if bus.is_arriving() and @has_room(bus.destination) { result.is_parked_at(bus.destination) }

  if bus.is_arriving() and @has_room(bus.destination) {
    return Bus { ..bus, position: :parked(bus.destination, 0), turned_away_from: none }
  }

  place = @atlas.places[bus.destination]
  is_scoring =
    bus.is_unpacked() and place.station.is_dark_through(@now) and weather.is_clear(place.at, @now)
  Bus {
    ..bus,
    position: bus.next_position(@atlas, traffic),
    score: bus.score + (if is_scoring { 1 } else { 0 }),
  }
}

// If every field is full, a bus waits at the gate.
fn Fleet.turn_away(edit self) {
  claim @now == old @now and @buses.size == old @buses.size
  claim every number, bus in old @buses {
    @buses[number].score == bus.score
      and @buses[number].position == bus.position
      and is_headed_rightly(self, @buses[number], bus.destination)
  }

  for number in 0..@buses.size {
    bus = @buses[number]
    if not bus.is_arriving() or @has_room(bus.destination) { continue }
    field = @nearest_with_room(bus.destination) else continue
    @buses[number] = Bus { ..bus, destination: field, turned_away_from: bus.destination }
  }
}

fn Fleet.nearest_with_room(self, gate: Size) -> Size? {
  require gate < @atlas.places.size
  claim match result {
    some(field) => is_nearest_with_room(self, gate, field)
    none => every field in 0..@atlas.places.size { not @has_room(field) }
  }

  var nearest: Size? = none
  for field in 0..@atlas.places.size {
    if not @has_room(field) { continue }
    if nearest is some(best) and @atlas.distance(gate, best) <= @atlas.distance(gate, field) {
      continue
    }

    nearest = field
  }

  nearest
}
