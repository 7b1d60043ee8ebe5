// The shape of the invented continent, which lies along the track.
import random { Rng }
import extra/perlin { Noise }
import ./atlas { Scenery }
import ./track { Point, Track, point }

pub type Land { track: Track, coast: Noise, ridges: Noise, rain: Noise }

pub fn Land.random(edit rng: Rng, track: Track) -> Land {
  Land {
    track,
    coast: Noise { grid_spacing: 230.0, seed: rng.next(), octaves: 6, gain: 0.54 },
    ridges: Noise { grid_spacing: 170.0, seed: rng.next(), octaves: 5, gain: 0.52 },
    rain: Noise { grid_spacing: 190.0, seed: rng.next(), octaves: 3 },
  }
}

// The sea is below 0, and the highest peaks are near 1.
pub fn Land.height(self, at: Point) -> F64 {
  bumps = @coast.sample(at.x, at.y)
  east = (at.x - track.map_width / 2.0).abs() / 316.0 - 0.07 * bumps
  south = (@track.across(at) * 0.6 + (at.y - track.map_height / 2.0) * 0.4) / 156.0
  plateau = min(0.5 * (1.0 - east.powi(6) - south.powi(2)), 0.33)
  ground = plateau + 0.42 * bumps
  if ground <= 0.0 { return ground }

  // Mountains follow the lines where their noise crosses zero, and fade out toward the coast.
  crest = max(0.0, 1.0 - 2.2 * @ridges.sample(at.x, at.y).abs())
  ground * (0.55 + 2.6 * ground * crest * crest)
}

// This runs from about -1 in dry grassland to about 1 in deep forest.
pub fn Land.wetness(self, at: Point) -> F64 { 1.6 * @rain.sample(at.x, at.y) }

pub fn Land.scenery(self, at: Point) -> Scenery {
  around = [point(18.0, 0.0), point(-18.0, 0.0), point(0.0, 18.0), point(0.0, -18.0)]
  if around.any(step => @height(at + step) < 0.0) { return :shore }
  if @height(at) > 0.3 { return :highland }
  if @wetness(at) > 0.0 { :forest } else { :farmland }
}
