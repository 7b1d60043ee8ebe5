// The clouds, and the forecasts of them.
//
// The sky is a sum of drifting layers of noise, from broad fronts down to single puffs. Each
// bulletin knows one layer more than the last, and gives the odds over the layers that it doesn't
// know. So the forecasts are honest, and they sharpen, but the finest layer is never forecast.
import math { tau }
import random { Rng }
import extra/perlin { Noise }
import ./track { Point, Track, point }

pub const bulletin_count = 6
pub const bulletin_interval = 45 * 60

pub type Bulletin = Int where 0 <= it < bulletin_count

// How many kilometers apart each layer's bumps are, and how much it counts for.
const layer_shapes: [(F64, F64)] = [
  (420.0, 0.62), (330.0, 0.5), (250.0, 0.45), (190.0, 0.42), (140.0, 0.38), (100.0, 0.34),
  (34.0, 0.8),
]

// These are the measured standard deviations of one octave of noise, and of the finest layer's.
const plain_spread = 0.54
const puffy_spread = 0.31

// Cloud is a little thicker over the center line, so the longest darkness is seldom the safest.
const center_bias = 0.22

// This share of the track is clear as the shadow passes.
const clear_share = 0.4

// The wind is in kilometers a second.
type Layer { noise: Noise, weight: F64, spread: F64, wind: Point }

pub type Weather { track: Track, layers: List<Layer>, threshold: F64, pub readonly wind: Point }

// The latest bulletin at this time.
pub fn bulletin_at(second: Int) -> Bulletin {
  (second / bulletin_interval).clamp(0, bulletin_count - 1)
}

pub fn Weather.random(edit rng: Rng, track: Track) -> Weather {
  wind = breeze(edit rng, 0.008 + rng.float() * 0.003)
  var layers = List<Layer>()
  for index, (spacing, weight) in layer_shapes {
    is_puffy = index == bulletin_count
    layers.push(Layer {
      noise: Noise {
        grid_spacing: spacing,
        seed: rng.next(),
        octaves: if is_puffy { 4 } else { 1 },
        gain: 0.6,
      },
      weight,
      spread: weight * (if is_puffy { puffy_spread } else { plain_spread }),
      wind: wind + breeze(edit rng, 0.003),
    })
  }

  var weather = Weather { track, layers, threshold: 0.0, wind }
  weather.threshold = weather.fair_threshold()
  weather
}

// A sky that's the same everywhere and always.
pub fn Weather.uniform(is_clear: Bool) -> Weather {
  Weather {
    track: Track {},
    layers: [],
    threshold: if is_clear { 9.0 } else { -9.0 },
    wind: point(0.0, 0.0),
  }
}

fn breeze(edit rng: Rng, speed: F64) -> Point {
  angle = rng.float() * tau
  point(angle.cos(), angle.sin()) * speed
}

// Left to chance, some days would be clear from coast to coast and others hopeless.
fn Weather.fair_threshold(self) -> F64 {
  var covers = List<F64>()
  for along in 50..=670 by 20 {
    for across in -100..=100 by 20 {
      at = @track.point_at(F64(along), F64(across))
      covers.push(@cover(at, @track.station_of(at).peak()))
    }
  }

  covers.sort_by(cover => cover.ordered_bits())
  covers[(F64(covers.size) * clear_share).to_int_clamped(0, covers.size - 1)]
}

// How thick the cloud is. The sky is clear where this is negative.
pub fn Weather.cover(self, at: Point, second: Int) -> F64 { @cover_of(@layers, at, second) }

// The clouds hold still within each second.
pub fn Weather.is_clear(self, at: Point, second: Int) -> Bool { @cover(at, second) < 0.0 }

fn Weather.cover_of(self, layers: [Layer], at: Point, second: Int) -> F64 {
  off_center = @track.across(at) / track.half_width
  var cover = center_bias / (1.0 + 3.0 * off_center * off_center) - @threshold
  for layer in layers {
    (x, y) = (at.x - layer.wind.x * F64(second), at.y - layer.wind.y * F64(second))
    cover += layer.weight * layer.noise.sample(x, y)
  }

  cover
}

// The chance, from 0 to 1, that this spot will be clear at the height of its eclipse.
pub fn Weather.forecast(self, at: Point, bulletin: Bulletin) -> F64 {
  known = min(bulletin + 1, @layers.size)
  cover = @cover_of(@layers[..known], at, @track.station_of(at).peak())
  variance = math.sum_of(@layers[known..], layer => layer.spread * layer.spread)
  0.5 * (cover / (2.0 * variance).sqrt()).erfc()
}
