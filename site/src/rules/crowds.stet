// Everyone else who has come for the eclipse: rival coaches, and the traffic.
import random { Rng }
import ./atlas { Atlas }
import ./bus { Gear }
import ./eclipse { Span, landfall }
import ./fleet { Fleet }
import ./traffic { Flow, Traffic }

const rival_count = 56
const holdup_count = 44

// This many buses on a road at once slow it down, or jam it.
const slowing_load = 4
const jamming_load = 7

// A rival leaves its town at a set time. Its `whims` make each place look a little better or worse.
pub data Rival { leaves: Int, town: Size, whims: List<F64> }

pub data Holdup { road: Size, span: Span, flow: Flow }

pub data Crowds { rivals: List<Rival>, holdups: List<Holdup> }

pub fn Crowds.random(edit rng: Rng, atlas: Atlas) -> Crowds {
  towns = atlas.towns()
  var rivals = List<Rival>()
  for index in 0..rival_count {
    rivals.push(Rival {
      leaves: rng.between(10 * 60, landfall - 70 * 60),
      town: towns[index % towns.size],
      whims: List.filled_by(atlas.places.size, _ => 0.6 + 0.4 * rng.float()),
    })
  }

  var holdups = List<Holdup>()
  for _ in 0..holdup_count {
    // The square root bunches the holdups toward the eclipse, as day trippers take to the roads.
    from = (rng.float().sqrt() * F64(landfall)).to_int_clamped(0, landfall)
    holdups.push(Holdup {
      road: rng.below(atlas.roads.size),
      span: Span { from, until: from + rng.between(30, 80) * 60 },
      flow: if rng.chance(0.4) { :jammed } else { :slow },
    })
  }

  Crowds { rivals, holdups }
}

// Rivals read the same forecast as the player, and favor what's near. They can see which fields are
// full, but not who else is on the way, so they tend to flock.
pub fn Rival.choose_field(self, fleet: Fleet, traffic: Traffic, chances: [F64]) -> Size {
  fleet.atlas.fields().max_by(field => {
    drive = traffic.seconds_between(@town, field)
    darkness = fleet.atlas.places[field].station.darkness()
    is_possible = fleet.has_room(field) and fleet.now + drive + rival_gear.unpacking < darkness.from
    worth = F64(darkness.length()) * chances[field] * @whims[field]
    (is_possible, (worth - F64(drive) / 50.0).ordered_bits())
  }) else panic("every continent has fields")
}

pub const rival_gear = Gear.cameras

// How each road is running, given its holdups and the buses that are on it.
pub fn Crowds.flows(self, fleet: Fleet) -> List<Flow> {
  var loads = List.filled(fleet.atlas.roads.size, 0)
  for bus in fleet.buses {
    if bus.position is :driving(leg) { loads[leg.road] += 1 }
  }

  var flows = loads.map(flow_under)
  for holdup in @holdups {
    if holdup.span.has(fleet.now) and holdup.flow.speed < flows[holdup.road].speed {
      flows[holdup.road] = holdup.flow
    }
  }

  flows
}

fn flow_under(load: Int) -> Flow {
  if load >= jamming_load { :jammed } else if load >= slowing_load { :slow } else { :open }
}
