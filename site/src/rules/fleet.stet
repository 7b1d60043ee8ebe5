// Every bus on the continent, and the rules of the game: what scores, how a bus moves, who gets a
// space, and where a bus goes when it's turned away.
import ./atlas { Atlas }
import ./bus { Bus, Gear, Leg, Position }
import ./eclipse { Second, day_length }
import ./traffic { Traffic }
import ./weather { Weather }

// Other files can't write these fields, so only the functions here have to keep the claims.
pub type Fleet {
  pub readonly atlas: Frozen<Atlas>,
  pub readonly buses: List<Bus>,
  pub readonly now: Second,
}
  // A field's parked buses and held spaces together never outnumber its spaces.
  claim every field, place in @atlas.places { spaces_taken(@buses, field) <= place.spaces }
  claim every bus in @buses { is_possible(bus, @atlas) }
  // No bus has two spaces at one field.
  claim every bus in @buses { not (bus.has_hold and bus.is_parked_at(bus.destination)) }
  // Taking back an order always begins a new trip, and never gives a bus two spaces at one field.
  claim every bus in @buses {
    if bus.last_order is :standing(field, had_hold) {
      field != bus.destination and not (had_hold and bus.is_parked_at(field))
    }
  }
  // The map never changes, no bus goes missing, and no group ever swaps its gear.
  claim every method {
    identical(@atlas, old @atlas)
      and @buses.size >= old @buses.size
      and every number, bus in old @buses { @buses[number].gear == bus.gear }
  }

pub spec fn spaces_taken(buses: [Bus], field: Int) -> Int {
  buses.count(bus => bus.position is :parked(here, _) and here == field)
    + buses.count(bus => bus.has_hold and bus.destination == field)
}

// A bus only ever drives on one of the map's roads, from one end to the other and at its true
// length. And no group has unpacked more than it has, so none takes longer to pack than it should.
spec fn is_possible(bus: Bus, atlas: Atlas) -> Bool {
  match bus.position {
    :driving(leg) => atlas.roads.get(leg.road) is some(road)
      and leg.length == road.meters
      and ((leg.from, leg.to) == (road.from, road.to) or (leg.from, leg.to) == (road.to, road.from))
    :at_gate(_) => true
    :parked(_, unpacked) => unpacked <= bus.gear.unpacking
  }
}

pub fn Fleet.new(take atlas: Frozen<Atlas>) -> Fleet {
  claim identical(result.atlas, atlas) and result.buses.is_empty() and result.now == 0

  Fleet { atlas, buses: [], now: 0 }
}

pub fn Fleet.has_room(self, field: Size) -> Bool {
  claim result == (spaces_taken(@buses, field) < @atlas.places[field].spaces)

  @free_spaces(field) > 0
}

pub fn Fleet.free_spaces(self, field: Size) -> Int {
  claim result == @atlas.places[field].spaces - spaces_taken(@buses, field)

  @atlas.places[field].spaces - @buses.count(bus => bus.is_parked_at(field)) - @held_spaces(field)
}

pub fn Fleet.held_spaces(self, field: Size) -> Int { @buses.count(bus => bus.has_hold_at(field)) }

// A new bus starts on the road, packed, with no score.
pub fn Fleet.add(edit self, gear: Gear, start: Size, destination: Size) {
  claim @buses == old @buses + [Bus { gear, position: :at_gate(start), destination }]
  claim @now == old @now

  @buses.push(Bus { gear, position: :at_gate(start), destination })
}

// An order replaces the bus's destination, even one that it was given when it was turned away. It
// changes no score, and it can't move, park or unpack anyone. At most the bus turns on the spot.
// Just if it's for a different field, it ends a hold and becomes the order to take back.
pub spec fn has_obeyed(before: Bus, after: Bus, field: Size) -> Bool {
  has_turned = before.position is :driving(leg)
    and after.position is :driving(back)
    and (back.road, back.from, back.to) == (leg.road, leg.to, leg.from)
    and back.done == leg.length - leg.done
  after.destination == field
    and after.turned_away_from is none
    and after.score == before.score
    and after.has_hold == (before.has_hold and field == before.destination)
    and (after.position == before.position or has_turned)
    and if field == before.destination {
      after.last_order == before.last_order
    } else {
      after.last_order == :standing(before.destination, before.has_hold)
    }
}

pub fn Fleet.redirect(edit self, number: Size, field: Size, traffic: Traffic) {
  require number < @buses.size
  claim @buses.size == old @buses.size and @now == old @now
  claim has_obeyed(old @buses[number], @buses[number], field)
  claim every other, bus in old @buses { other == number or @buses[other] == bus }

  @buses[number] = @buses[number].sent_to(field, traffic)
}

// Holds a space for a bus at the field that it's heading for.
pub fn Fleet.hold(edit self, number: Size) {
  require number < @buses.size
  proved require @has_room(@buses[number].destination)
  proved require not @buses[number].is_parked_at(@buses[number].destination)
  claim @buses.size == old @buses.size and @now == old @now
  claim @buses[number] == Bus { ..old @buses[number], has_hold: true }
  claim every other, bus in old @buses { other == number or @buses[other] == bus }

  @buses[number].has_hold = true
}

// A space that an order gave up may have gone to another bus, and then it can't be held again.
pub fn Fleet.can_take_back(self, number: Size) -> Bool {
  @buses[number].last_order is :standing(field, had_hold) and (not had_hold or @has_room(field))
}

// The bus is just as an order for its old field would leave it, except that it has the hold that it
// had there, and nothing more to take back.
pub spec fn has_gone_back(before: Bus, after: Bus, traffic: Traffic) -> Bool {
  :standing(field, had_hold) = before.last_order else return false
  after == Bus { ..before.sent_to(field, traffic), has_hold: had_hold, last_order: :taken_back }
}

// Sends a bus back to where it was heading before its last order, with any hold that it had there.
pub fn Fleet.take_back(edit self, number: Size, traffic: Traffic) {
  require number < @buses.size
  proved require @can_take_back(number)
  claim @buses.size == old @buses.size and @now == old @now
  claim has_gone_back(old @buses[number], @buses[number], traffic)
  claim every other, bus in old @buses { other == number or @buses[other] == bus }

  :standing(field, had_hold) = @buses[number].last_order else panic("its last order stands")
  @redirect(number, field, traffic)
  if had_hold { @hold(number) }
  @buses[number].last_order = :taken_back
}

// The rule for scoring: parked and fully unpacked, in the shadow at every instant of the second,
// and under clear sky.
pub spec fn earns(bus: Bus, atlas: Atlas, weather: Weather, second: Int) -> Bool {
  :parked(field, unpacked) = bus.position else return false
  place = atlas.places.get(field) else return false
  field == bus.destination
    and unpacked == bus.gear.unpacking
    and (every instant in 0..=1000 { eclipse.is_shadowed(place.station, second * 1000 + instant) })
    and weather.is_clear(place.at, second)
}

pub fn Fleet.is_scoring(self, bus: Bus, weather: Weather) -> Bool {
  claim result == earns(bus, @atlas, weather, @now)

  place = @atlas.places[bus.destination]
  bus.is_unpacked() and place.station.is_dark_through(@now) and weather.is_clear(place.at, @now)
}

// No field with room is nearer to `gate` by road than this one, which has room too.
spec fn is_nearest_with_room(fleet: Fleet, gate: Size, field: Size) -> Bool {
  (atlas, count) = (fleet.atlas, fleet.atlas.places.size)
  field < count and fleet.has_room(field) and every other in 0..count {
    not fleet.has_room(other) or atlas.distance(gate, field) <= atlas.distance(gate, other)
  }
}

// The rule for a bus that was heading for `wanted`. If it's at that gate with no hold and the field
// is full, it now heads for the nearest one with room, if any. Otherwise it keeps its destination.
spec fn is_headed_rightly(fleet: Fleet, bus: Bus, wanted: Size) -> Bool {
  is_refused = bus.position == :at_gate(wanted) and not bus.has_hold and not fleet.has_room(wanted)
  if is_refused and (any field in 0..fleet.atlas.places.size { fleet.has_room(field) }) {
    is_nearest_with_room(fleet, wanted, bus.destination)
  } else {
    bus.destination == wanted
  }
}

// Nobody who means to stay loses their space or has to unpack again, and nobody skips unpacking.
// A group that's leaving packs twice as fast as it unpacks, and keeps its space until it has done.
// A bus parks only from its own field's gate. It gets there road by road, taking the turnings that
// the traffic advises, and going just as fast as each road is running.
spec fn is_fair_move(before: Bus, after: Position, traffic: Traffic) -> Bool {
  match before.position {
    :parked(field, unpacked) if field == before.destination =>
      after == :parked(field, min(unpacked + 1, before.gear.unpacking))
    :parked(field, 0) => after == :at_gate(field)
    :parked(field, unpacked) => after == :parked(field, max(unpacked - 2, 0))
    :at_gate(field) if field == before.destination =>
      after == :at_gate(field) or after == :parked(field, 0)
    :at_gate(place) => after is :driving(leg)
      and (leg.from, leg.done) == (place, 0)
      and leg.road == traffic.first_road(place, before.destination)
    :driving(leg) => {
      flow = traffic.flows.get(leg.road) else return false
      if leg.done + flow.speed >= leg.length { return after == :at_gate(leg.to) }
      after == :driving(Leg { ..leg, done: leg.done + flow.speed })
    }
  }
}

// A bus that holds a space is never turned away, or kept waiting at the gate. Time ends a hold just
// when its bus parks there, and never begins one.
spec fn is_hold_honored(before: Bus, after: Bus) -> Bool {
  if not before.has_hold { return not after.has_hold }
  is_let_in = after.position == :parked(before.destination, 0)
  after.destination == before.destination
    and is_let_in == (before.position == :at_gate(before.destination))
    and after.has_hold == not is_let_in
}

// An order can be taken back however long ago it was given, until its bus is turned away.
spec fn is_last_order_kept(before: Bus, after: Bus) -> Bool {
  is_lost = before.last_order is :standing(_, _) and after.destination != before.destination
  after.last_order == (if is_lost { :turned_away } else { before.last_order })
}

// No bus is left standing outside a field that has room, or sees a higher number let in before it
// without a hold.
spec fn are_let_in_fairly(before: [Bus], after: Fleet) -> Bool {
  every number, bus in before {
    if bus.position == :at_gate(bus.destination) and after.buses[number].position == bus.position {
      not after.has_room(bus.destination) and every later in number + 1..before.size {
        before[later].position != bus.position
          or before[later].has_hold
          or after.buses[later].position is not :parked(_, _)
      }
    }
  }
}

// All the rules for one second. Any buses that `after` has gained are left out.
pub spec fn keeps_the_rules(
  before: Fleet,
  after: Fleet,
  weather: Weather,
  traffic: Traffic,
) -> Bool {
  after.now == before.now + 1
    and after.buses.size >= before.buses.size
    and are_let_in_fairly(before.buses, after)
    and every number, bus in before.buses {
      gain = if earns(bus, before.atlas, weather, before.now) { 1 } else { 0 }
      after.buses[number].score == bus.score + gain
        and after.buses[number].gear == bus.gear
        and is_fair_move(bus, after.buses[number].position, traffic)
        and is_headed_rightly(after, after.buses[number], bus.destination)
        and is_hold_honored(bus, after.buses[number])
        and is_last_order_kept(bus, after.buses[number])
    }
}

// Runs one second of the day.
pub fn Fleet.tick(edit self, weather: Weather, traffic: Traffic) {
  require @now < day_length
  claim keeps_the_rules(old self, self, weather, traffic) and @buses.size == old @buses.size

  were_waiting = @buses.map(bus => bus.is_arriving())
  @advance(weather, traffic)
  @let_in(were_waiting)
  @turn_away()
  @now += 1
}

fn Fleet.advance(edit self, weather: Weather, traffic: Traffic) {
  claim @now == old @now and @buses.size == old @buses.size
  claim every number, bus in old @buses {
    has_advanced(bus, @buses[number], @atlas, weather, traffic, @now)
  }

  for number in 0..@buses.size { @buses[number] = @advanced(@buses[number], weather, traffic) }
}

spec fn has_advanced(
  before: Bus,
  after: Bus,
  atlas: Atlas,
  weather: Weather,
  traffic: Traffic,
  second: Int,
) -> Bool {
  after.score == before.score + (if earns(before, atlas, weather, second) { 1 } else { 0 })
    and after.gear == before.gear
    and after.destination == before.destination
    and after.has_hold == before.has_hold
    and after.last_order == before.last_order
    and is_fair_move(before, after.position, traffic)
    and (before.position is :parked(_, _) or after.position is not :parked(_, _))
}

// The bus as it is a second later, unless it's let in.
fn Fleet.advanced(self, bus: Bus, weather: Weather, traffic: Traffic) -> Bus {
  claim has_advanced(bus, result, @atlas, weather, traffic, @now)
  claim if is_possible(bus, @atlas) { is_possible(result, @atlas) }

  Bus {
    ..bus,
    position: bus.next_position(@atlas, traffic),
    score: bus.score + (if @is_scoring(bus, weather) { 1 } else { 0 }),
  }
}

// This comes after the leavers have gone, so that their spaces go to the lowest numbers too.
fn Fleet.let_in(edit self, were_waiting: [Bool]) {
  proved require were_waiting.size == @buses.size
  proved require every number, bus in @buses { not were_waiting[number] or bus.is_arriving() }
  claim @now == old @now and @buses.size == old @buses.size
  claim every number, bus in old @buses {
    @buses[number] == bus or (were_waiting[number] and @buses[number] == bus.parked())
  }

  claim every number, bus in old @buses {
    if were_waiting[number] and @buses[number] == bus {
      not bus.has_hold
        and not @has_room(bus.destination)
        and every later in number + 1..@buses.size {
          (old @buses)[later].destination != bus.destination
            or (old @buses)[later].has_hold
            or @buses[later] == (old @buses)[later]
        }
    }
  }

  for number, was_waiting in were_waiting {
    if was_waiting and @has_space_for(@buses[number]) { @buses[number] = @buses[number].parked() }
  }
}

fn Fleet.has_space_for(self, bus: Bus) -> Bool { bus.has_hold or @has_room(bus.destination) }

// If every field is full, a bus waits at the gate.
fn Fleet.turn_away(edit self) {
  claim @now == old @now and @buses.size == old @buses.size
  claim every number, bus in old @buses {
    @buses[number].score == bus.score
      and @buses[number].position == bus.position
      and @buses[number].has_hold == bus.has_hold
      and is_headed_rightly(self, @buses[number], bus.destination)
      and is_last_order_kept(bus, @buses[number])
  }

  claim every field in 0..@atlas.places.size {
    spaces_taken(@buses, field) == spaces_taken(old @buses, field)
  }

  for number in 0..@buses.size {
    invariant every field in 0..@atlas.places.size {
      spaces_taken(@buses, field) == spaces_taken(old @buses, field)
    }

    // No space changes hands, so each bus can be judged by the fleet as it was.
    invariant every other, was in old @buses {
      if other >= number {
        @buses[other] == was
      } else {
        is_headed_rightly(old self, @buses[other], was.destination)
          and is_last_order_kept(was, @buses[other])
      }
    }

    bus = @buses[number]
    if not bus.is_arriving() or @has_space_for(bus) { continue }
    field = @nearest_with_room(bus.destination) else continue
    @buses[number] = bus.diverted_to(field)
  }
}

fn Fleet.nearest_with_room(self, gate: Size) -> Size? {
  require gate < @atlas.places.size
  claim match result {
    some(field) => is_nearest_with_room(self, gate, field)
    none => every field in 0..@atlas.places.size { not @has_room(field) }
  }

  var nearest: Size? = none
  for field in 0..@atlas.places.size {
    if not @has_room(field) { continue }
    if nearest is some(best) and @atlas.distance(gate, best) <= @atlas.distance(gate, field) {
      continue
    }

    nearest = field
  }

  nearest
}
