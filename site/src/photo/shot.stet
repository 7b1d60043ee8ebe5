// What a photograph is computed from. A photograph is 1.5 units wide and 1 high.
import random { Rng }
import ../rules/atlas { Scenery }
import ../rules/bus { Gear }
import ../rules/day { Day }
import ../rules/eclipse { shadow_center, shadow_radius }
import ../rules/log { Sighting }
import ../rules/track { Point, point }
import ../rules/world { World }

pub const frame_width = 1.5
pub const horizon = 0.86

pub data Shot { world: Frozen<World>, group: Size, gear: Gear, sighting: Sighting }

// A group has no shot until its eclipse is near.
pub fn Shot.of(day: Day, group: Size) -> Shot? {
  Shot {
    world: day.world,
    group,
    gear: day.fleet.buses[group].gear,
    sighting: try day.logs[group].sighting,
  }
}

// Each part of a picture has random numbers of its own, which are the same every time it's drawn.
pub fn Shot.rng(self, part: Int) -> Rng { random.stream(@world.seed, @group * 16 + part) }

pub fn Shot.scenery(self) -> Scenery { @world.land.scenery(@sighting.at) }

// No two groups frame the sun quite alike.
pub fn Shot.sun(self) -> Point {
  point(0.81 + 0.06 * F64(@group * 3 % 5 - 2), 0.3 + 0.04 * F64(@group % 3))
}

// Every other group parks its bus on the right.
pub fn Shot.is_mirrored(self) -> Bool { @group % 2 == 1 }

// Bigger gear brings the sun closer, and a group that isn't unpacked has only a phone.
pub fn Shot.moon_radius(self) -> F64 {
  if @sighting.pose == :unpacked { lens(@gear) } else { 0.036 }
}

table lens(gear: Gear) -> F64 {
  :binoculars  => 0.058
  :cameras     => 0.074
  :telescopes  => 0.092
  :observatory => 0.115
}

// Where the group is within the shadow, whose rim is 1 away. The sun's edge is closest to showing
// on the same side of the moon.
pub fn Shot.off_center(self) -> Point {
  station = @sighting.station
  point(F64(station.along - shadow_center(@sighting.second)), F64(station.across))
    / F64(shadow_radius)
}
