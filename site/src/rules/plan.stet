// What would come of sending a bus to a field, if the roads stay as they are now.
import ./bus { Bus, packing_rate }
import ./eclipse { Span }
import ./fleet { Fleet, spaces_taken }
import ./traffic { Traffic }

// A plan with less than this many seconds to spare could be undone by one jam.
const safe_margin = 10 * 60

pub type Verdict = in_time | tight | partly_late | too_late | full

// `buses_ahead` counts the other buses, the player's and the rivals alike, that will have or hold a
// space by the time this one gets there.
pub data Plan {
  field: Size,
  arrives: Int,
  ready: Int,
  darkness: Span,
  spaces: Size,
  buses_ahead: Size,
  chance: F64,
}

pub fn Plan.new(fleet: Fleet, traffic: Traffic, number: Size, field: Size, chance: F64) -> Plan {
  // A holder's plan always has its space.
  claim if fleet.buses[number].has_hold_at(field) { result.free_spaces() > 0 }

  bus = fleet.buses[number].sent_to(field, traffic)
  place = fleet.atlas.places[field]
  arrives = fleet.now + seconds_to_park(bus, traffic)
  unpacked = if bus.position is :parked(here, done) and here == field { done } else { 0 }
  Plan {
    field,
    arrives,
    ready: arrives + bus.gear.unpacking - unpacked,
    darkness: place.station.darkness(),
    spaces: place.spaces,
    buses_ahead: count_ahead(fleet, traffic, number, field, arrives - fleet.now),
    chance,
  }
}

pub fn Plan.free_spaces(self) -> Int { max(0, @spaces - @buses_ahead) }

// How long the group would wait, unpacked, for the dark. It's negative if they'd be late.
pub fn Plan.margin(self) -> Int { @darkness.from - @ready }

// The seconds that are still to be scored under a clear sky.
pub fn Plan.best_case(self) -> Int {
  if @free_spaces() == 0 { return 0 }
  Span { from: max(@ready, @darkness.from), until: @darkness.until }.length()
}

pub fn Plan.expected(self) -> Int { (F64(@best_case()) * @chance).round().to_int_clamped() }

pub fn Plan.verdict(self, now: Int) -> Verdict {
  // A group that's set up gets no warning. For any other, the verdict says how much it would see.
  claim if @ready == now { result == :in_time }
  claim if @ready > now and @darkness.length() > 0 {
    match result {
      :in_time | :tight => @best_case() == @darkness.length()
      :partly_late => 0 < @best_case() < @darkness.length()
      :too_late | :full => @best_case() == 0
    }
  }

  if @ready == now { return :in_time }
  if @ready >= @darkness.until { return :too_late }
  if @free_spaces() == 0 { return :full }
  if @margin() < 0 { return :partly_late }
  if @margin() < safe_margin and @arrives > now { :tight } else { :in_time }
}

// How long until the bus has a space at its destination, if there's room for it.
fn seconds_to_park(bus: Bus, traffic: Traffic) -> Int {
  to_gate = match bus.position {
    :parked(field, _) if field == bus.destination => return 0
    :parked(field, unpacked) =>
      seconds_to_leave(unpacked) + traffic.seconds_between(field, bus.destination)
    :at_gate(place) => traffic.seconds_between(place, bus.destination)
    :driving(leg) => leg.seconds_to(bus.destination, traffic)
  }

  to_gate + 1
}

fn seconds_to_leave(unpacked: Size) -> Int { unpacked.ceil_div(packing_rate) + 1 }

// A stay is the time that a bus has a space at this field, in seconds from now.
fn count_ahead(fleet: Fleet, traffic: Traffic, number: Size, field: Size, wait: Int) -> Size {
  require field < fleet.atlas.places.size
  spec spaces = fleet.atlas.places[field].spaces
  claim if fleet.buses[number].has_hold_at(field) and wait >= 0 { result < spaces }

  var stays = List<Span>(), arrivals = List<Int>()
  for other, bus in fleet.buses {
    invariant every stay in stays { stay.from == 0 }
    invariant every arrival in arrivals { arrival >= 0 }
    invariant stays.size + Int(number < other and fleet.buses[number].has_hold_at(field))
      <= spaces_taken(fleet.buses[..other], field)

    if other == number { continue }
    if bus.has_hold_at(field) {
      stays.push(Span { from: 0, until: Int.max_value() })
    } else if bus.destination == field {
      // Within a second, the lower number is let in first.
      arrival = seconds_to_park(bus, traffic)
      if bus.is_parked_at(field) or (arrival, other) < (wait, number) { arrivals.push(arrival) }
    } else if bus.position is :parked(here, unpacked) and here == field {
      stays.push(Span { from: 0, until: seconds_to_leave(unpacked) })
    }
  }

  // If this bus holds a space, the others have one fewer to share.
  own = if fleet.buses[number].has_hold_at(field) { 1 } else { 0 }
  arrivals.sort()
  for done, arrival in arrivals {
    invariant every stay in stays {
      every later in arrivals[done..] { stay.from <= later }
    }

    // Every stay so far has begun, so the field is never fuller than when this bus finds it.
    prove every second: Int {
      second < arrival
        or stays.count(stay => stay.has(second)) <= stays.count(stay => stay.has(arrival))
    }

    is_let_in = count_in_the_way(stays, arrival) + own < fleet.atlas.places[field].spaces
    if is_let_in { stays.push(Span { from: arrival, until: Int.max_value() }) }
  }

  prove own == 0 or wait < 0 or stays.count(stay => stay.has(wait)) < spaces
  prove own == 0 or stays.count(stay => stay.has(max(wait - 1, 1))) < spaces
  count_in_the_way(stays, wait)
}

// A bus needs room as it reaches the gate, and again a second later as it parks. So only one that's
// at the gate already can take a space in the second that it's given up.
fn count_in_the_way(stays: [Span], arrival: Int) -> Size {
  at_gate = max(arrival - 1, 1)
  max(stays.count(stay => stay.has(at_gate)), stays.count(stay => stay.has(arrival)))
}
