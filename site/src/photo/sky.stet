// The sky of a photograph: twilight all round the horizon, the stars, and the clouds.
import browser
import extra/perlin { Noise }
import ../paint/color { Color, ease, rgb }
import ../paint/shapes { Pen, disc, glow, outline, trace_line }
import ../paint/raster { Raster }
import ../rules/track { Point, distance, point }
import ./shot { Shot, frame_width, horizon }

// Cloud that's thicker than this rains.
pub const rain_cover = 0.8

// The sky is lighter near the rim of the shadow.
pub fn draw_twilight(pen: Pen, shot: Shot) {
  daylight = ease(0.3, 1.1, shot.off_center().length())
  sky = pen.create_linear_gradient(0, 0, 0, horizon)
  sky.add_color_stop(0, rgb(5, 8, 28).mix(rgb(16, 32, 82), daylight).css())
  sky.add_color_stop(0.55, rgb(16, 28, 72).mix(rgb(36, 66, 130), daylight).css())
  sky.add_color_stop(0.76, rgb(58, 62, 116).mix(rgb(92, 108, 160), daylight).css())

  // Damp air reddens the horizon, and dry air leaves it gold.
  dampness = ease(-0.8, 0.8, shot.world.land.wetness(shot.sighting.at))
  sky.add_color_stop(0.89, rgb(206, 158, 104).mix(rgb(206, 92, 104), dampness).css())
  sky.add_color_stop(1, rgb(255, 224, 128).mix(rgb(255, 160, 96), dampness).css())
  pen.fill_style = sky
  pen.fill_rect(0, 0, frame_width, 1)

  var rng = shot.rng(0)
  for _ in 0..60 {
    at = point(rng.float() * frame_width, rng.float() * 0.6)
    disc(
      pen,
      at,
      0.0007 + 0.001 * rng.float(),
      "rgb(220 230 255 / {0.8 - 0.5 * daylight - at.y * 0.5})",
    )
  }

  venus = shot.sun() + point(0.5, 0.13)
  glow(pen, venus, 0.016, rgb(220, 230, 255))
  disc(pen, venus, 0.0028, "white")
}

pub fn draw_clouds(pen: Pen, shot: Shot, pixels: F64) {
  var rng = shot.rng(1)
  puffs = Noise { grid_spacing: 3.4, seed: rng.next(), octaves: 5, gain: 0.58 }
  density = (pixels / 2.5).clamp(60.0, 280.0)
  (columns, rows) = ((frame_width * density).to_int_clamped(1, 999), density.to_int_clamped(1, 999))
  clouds = Raster.of(columns, rows, (x, y) => cloud_color(shot, puffs, point(x, y) / density))
  pen.draw_image(clouds.to_image(), 0, 0, frame_width, 1)
  if shot.sighting.cover > rain_cover { draw_rain(pen, shot) }
}

// These are the map's own clouds, seen in perspective from below. Small puffs are added to them,
// but never so as to hide a sun that was seen, or to show one that wasn't.
fn cloud_color(shot: Shot, puffs: Noise, at: Point) -> Color {
  (sun, sighting) = (shot.sun(), shot.sighting)
  ground = over_the_ground(at) - over_the_ground(sun)
  puff = puffs.sample(ground.x, ground.y)
  cover = shot.world.weather.cover(sighting.at + ground, sighting.second) + 0.3 * puff
  from_sun = distance(at, sun) / shot.moon_radius()

  var opacity = ease(-0.2, 0.16, cover)
  if sighting.subject() != :cloud {
    opacity *= ease(1.6, 4.0, from_sun)
  } else {
    opacity = max(opacity, ease(6.0, 3.0, from_sun + puff * 2.0))
  }

  lowness = ease(0.42, horizon, at.y)
  thinness = ease(0.7, -0.1, cover)
  backlight = (-from_sun * from_sun / 9.0).exp() * (0.06 + 0.3 * thinness)
  rgb(30, 35, 58)
    .mix(rgb(72, 58, 82), lowness)
    .lit(1.0 + 0.4 * thinness - 0.75 * puff)
    .plus(rgb(255, 132, 70), lowness * lowness * (0.3 - 0.5 * puff))
    .plus(rgb(130, 146, 180), backlight)
    .faded(opacity * ease(horizon - 0.01, horizon - 0.11, at.y + puff * 0.05))
}

// The kilometers across and ahead to the cloud that's seen at this point of the frame.
fn over_the_ground(at: Point) -> Point {
  ahead = 4.0 / max(horizon + 0.16 - at.y, 0.1)
  point((at.x - frame_width / 2.0) * ahead, ahead * 1.3)
}

fn draw_rain(pen: Pen, shot: Shot) {
  var rng = shot.rng(2)
  for _ in 0..260 {
    from = point(rng.float() * frame_width, rng.float() * 0.9)
    trace_line(pen, [from, from + point(-0.012, 0.05)])
    outline(pen, "rgb(190 204 235 / {0.06 + 0.14 * rng.float()})", 0.0013)
  }
}
