// One bus, and what it does in a second.
import ./atlas { Atlas }
import ./eclipse { MapStation }
import ./track { Point, Track }
import ./traffic { Traffic }

pub table Gear | label: Str    | unpacking: Size {
  binoculars   | "Binoculars"  | 6 * 60
  cameras      | "Cameras"     | 12 * 60
  telescopes   | "Telescopes"  | 20 * 60
  observatory  | "Observatory" | 32 * 60
}

// Packing up goes this many times as fast as unpacking.
pub const packing_rate = 2

// A drive along one road. `done` and `length` are in meters.
pub data Leg { road: Size, from: Size, to: Size, done: Size, length: Size } where done <= length

pub fn Leg.reversed(self) -> Leg { Leg { ..self, from: @to, to: @from, done: @length - @done } }

// How long the rest of this road takes, and then the quickest way on to `place`.
pub fn Leg.seconds_to(self, place: Size, traffic: Traffic) -> Int {
  // Even a bus that has turned round at the very start of a road needs a second to get off it.
  rest = max((@length - @done).ceil_div(traffic.flows[@road].speed), 1)
  rest + traffic.seconds_between(@to, place)
}

// `unpacked` counts the seconds of unpacking that a parked bus has done.
pub type Position = driving(Leg) | at_gate(Size) | parked(field: Size, unpacked: Size)

// What has become of a bus's last order. While that stands, `field` is where the bus was heading
// just before it, and `had_hold` says whether it held a space there.
pub type LastOrder = not_given | standing(field: Size, had_hold: Bool) | taken_back | turned_away

// A bus takes up a space where it's parked, and one at its destination while it has a hold.
pub data Bus {
  gear: Gear,
  position: Position,
  destination: Size,
  score: Size = 0,
  turned_away_from: Size? = none,
  has_hold: Bool = false,
  last_order: LastOrder = :not_given,
}

pub fn Bus.is_parked_at(self, field: Int) -> Bool {
  @position is :parked(here, _) and here == field
}

pub fn Bus.has_hold_at(self, field: Int) -> Bool { @has_hold and @destination == field }

// A group that has been told to leave has started packing, so it's no longer unpacked.
pub fn Bus.is_unpacked(self) -> Bool { @position == :parked(@destination, @gear.unpacking) }

pub fn Bus.is_arriving(self) -> Bool { @position == :at_gate(@destination) }

pub fn Bus.point(self, atlas: Atlas) -> Point {
  match @position {
    :driving(leg) => atlas.point_along(leg.road, leg.from, F64(leg.done) / F64(leg.length))
    :at_gate(place) | :parked(place, _) => atlas.places[place].at
  }
}

// Where the bus is as the shadow sees it. In a field, that's the very station that it's scored by.
pub fn Bus.station(self, atlas: Atlas, track: Track) -> MapStation {
  claim if @position is :parked(field, _) { result == atlas.places[field].station }

  match @position {
    :driving(_) => track.station_of(@point(atlas))
    :at_gate(place) | :parked(place, _) => atlas.places[place].station
  }
}

// Where the bus is a second later. It never parks by itself, since only the fleet knows whether
// there's room.
pub fn Bus.next_position(self, atlas: Atlas, traffic: Traffic) -> Position {
  match @position {
    :parked(field, unpacked) if field == @destination =>
      :parked(field, min(unpacked + 1, @gear.unpacking))
    :parked(field, 0) => :at_gate(field)
    :parked(field, unpacked) => :parked(field, max(unpacked - packing_rate, 0))
    :at_gate(place) if place == @destination => :at_gate(place)
    :at_gate(place) => :driving(first_leg(place, @destination, atlas, traffic))
    :driving(leg) => {
      done = leg.done + traffic.flows[leg.road].speed
      if done < leg.length { :driving(Leg { ..leg, done }) } else { :at_gate(leg.to) }
    }
  }
}

// The bus as it is once it's let in at its gate.
pub fn Bus.parked(self) -> Bus {
  Bus { ..self, position: :parked(@destination, 0), turned_away_from: none, has_hold: false }
}

// The bus as it is once it's turned away from its gate, and makes for `field`.
pub fn Bus.diverted_to(self, field: Size) -> Bus {
  Bus {
    ..self,
    destination: field,
    turned_away_from: @destination,
    last_order: if @last_order is :standing(_, _) { :turned_away } else { @last_order },
  }
}

pub fn first_leg(from: Size, destination: Size, atlas: Atlas, traffic: Traffic) -> Leg {
  road = traffic.first_road(from, destination)
  way = atlas.roads[road]
  Leg { road, from, to: way.other_end(from), done: 0, length: way.meters }
}

// The bus as it is once it's told to go to `field`. If that's a change of plan, it gives up any
// hold, remembers the old plan, and turns round on the road when that's quicker.
pub fn Bus.sent_to(self, field: Size, traffic: Traffic) -> Bus {
  var position = @position
  if field != @destination
      and @position is :driving(leg)
      and leg.reversed().seconds_to(field, traffic) < leg.seconds_to(field, traffic) {
    position = :driving(leg.reversed())
  }

  Bus {
    ..self,
    position,
    destination: field,
    turned_away_from: none,
    has_hold: @has_hold_at(field),
    last_order: if field == @destination {
      @last_order
    } else {
      :standing(@destination, @has_hold)
    },
  }
}
