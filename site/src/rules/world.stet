// All that's fixed about one eclipse. The same number always gives the same world.
import random
import ./atlas { Atlas }
import ./crowds { Crowds }
import ./groups { Group, group_count }
import ./land { Land }
import ./names
import ./survey
import ./track { Track }
import ./weather { Weather }

pub const last_seed = 9999

pub type Seed = Int where 1 <= it <= last_seed

pub data World {
  seed: Seed,
  name: Text,
  track: Track,
  land: Land,
  weather: Weather,
  atlas: Frozen<Atlas>,
  groups: List<Group>,
  crowds: Crowds,
} where groups.size == group_count

pub fn World.new(seed: Seed) -> World {
  var rng = random.new(seed)
  line = Track.random(edit rng)
  land = Land.random(edit rng, line)
  atlas = survey.survey(edit rng, line, land)
  World {
    seed,
    name: names.continent(edit rng),
    track: line,
    weather: Weather.random(edit rng, line),
    groups: groups.gather(edit rng, atlas),
    crowds: Crowds.random(edit rng, atlas),
    atlas: Frozen.of(atlas),
    land,
  }
}
