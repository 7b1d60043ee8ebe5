// The map's coordinates, and the line that the shadow follows across it.
import math { pi, tau }
import random { Rng }
import vectors { Vec2 }
import ./eclipse { Meters, Station }

// Kilometers east and south of the map's top left corner.
pub type Point = Vec2<F64>

pub const map_width = 720.0
pub const map_height = 440.0

pub const half_width = F64(eclipse.shadow_radius) / 1000.0

pub fn point(x: F64, y: F64) -> Point { vectors.vec2(x, y) }
pub fn distance(a: Point, b: Point) -> F64 { (a - b).length() }

// The center line is a slope with a gentle wave in it. The default one runs due east.
pub data Track { slope: F64 = 0.0, wave: F64 = 0.0, phase: F64 = 0.0 }

pub fn Track.random(edit rng: Rng) -> Track {
  Track {
    slope: (rng.float() - 0.5) * 0.24,
    wave: 14.0 + rng.float() * 12.0,
    phase: rng.float() * tau,
  }
}

// The point that's `along` kilometers east, and `across` kilometers south of the center line.
pub fn Track.point_at(self, along: F64, across: F64) -> Point {
  point(along, @center_y(along) + across)
}

pub fn Track.across(self, at: Point) -> F64 { at.y - @center_y(at.x) }

pub fn Track.station_of(self, at: Point) -> Station {
  Station { along: meters(at.x), across: meters(@across(at)) }
}

fn Track.center_y(self, x: F64) -> F64 {
  wave = @wave * (x / map_width * 1.5 * pi + @phase).sin()
  map_height / 2.0 + @slope * (x - map_width / 2.0) + wave
}

fn meters(kilometers: F64) -> Meters {
  (kilometers * 1000.0).round().to_int_clamped(-1_000_000, 1_000_000)
}

test "a point and its station name the same spot" (seed: u16) {
  var rng = random.new(seed)
  track = Track.random(edit rng)
  expect track.station_of(track.point_at(250.0, -40.0))
    == Station { along: 250_000, across: -40_000 }
}

test "both edges of the track stay on the map" (seed: u16) {
  var rng = random.new(seed)
  track = Track.random(edit rng)
  for along in 0..=720 by 20 {
    expect track.point_at(F64(along), -half_width).y > 0.0
    expect track.point_at(F64(along), half_width).y < map_height
  }
}
