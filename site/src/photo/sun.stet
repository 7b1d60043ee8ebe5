// The eclipsed sun. Its corona is the same for every group on the same day.
import browser
import math { pi, tau }
import random
import extra/perlin { Noise }
import ../paint/color { Color, ease, rgb }
import ../paint/shapes { Pen, disc, glow, outline }
import ../paint/raster { Raster }
import ../rules/track { Point, point }
import ./shot { Shot }

// The corona's picture reaches this many of the moon's radii from its center.
const corona_reach = 5.0
const ray_count = 720

// How far the corona stretches in one direction, and how bright its fine structure is there.
type Ray { length: F64, brightness: F64 }

// `pixels` is how many of them there are to a unit.
pub fn draw_sun(pen: Pen, shot: Shot, pixels: F64) {
  if not shot.sighting.is_dark { return draw_sliver(pen, shot) }
  (center, radius) = (shot.sun(), shot.moon_radius())
  reach = radius * corona_reach
  image = corona(shot.world.seed, (2.0 * reach * pixels).to_int_clamped(16, 720)).to_image()
  pen.draw_image(image, center.x - reach, center.y - reach, 2.0 * reach, 2.0 * reach)
  draw_prominences(pen, shot)
  draw_diamond(pen, shot)
  disc(pen, center, radius, "#04050d")
  draw_beads(pen, shot)
}

// The least bit of sun drowns out the corona, and with it the outline of the moon.
fn draw_sliver(pen: Pen, shot: Shot) {
  (center, radius) = (shot.sun(), shot.moon_radius())
  outward = shot.off_center().normalize_or_zero() * radius
  side = outward.y.atan2(outward.x)
  glow(pen, center + outward, radius * 2.0, rgb(255, 244, 220))
  for (sweep, width) in [(1.2, 0.04), (0.9, 0.09), (0.55, 0.14)] {
    pen.begin_path()
    pen.arc(center.x, center.y, radius, side - sweep, side + sweep)
    outline(pen, "white", radius * width)
  }
}

fn corona(seed: Int, size: Size) -> Raster {
  rays = rays_of(seed)
  half = F64(size) / 2.0
  Raster.of(
    size,
    size,
    (x, y) => corona_color(rays, point(x - half, y - half) * (corona_reach / half)),
  )
}

fn rays_of(seed: Int) -> List<Ray> {
  var rng = random.new(seed)
  equator = rng.float() * pi
  var streamers = List<(F64, F64)>()
  for turn in [0.0, 0.09, 0.46, 0.55, 0.2 + 0.6 * rng.float()] {
    streamers.push((equator + (turn + 0.05 * rng.float()) * tau, 0.3 + 0.5 * rng.float()))
  }

  grain = Noise { grid_spacing: 0.22, seed: rng.next(), octaves: 4, gain: 0.75 }
  List.filled_by(ray_count, index => {
    angle = F64(index) * tau / F64(ray_count)
    stretch =
      math.sum_of(streamers, ((at, length)) => length * (((angle - at).cos() - 1.0) * 20.0).exp())
    fine = grain.sample(angle.cos(), angle.sin())
    Ray { length: 0.36 + stretch + 0.1 * fine, brightness: 1.0 + 0.5 * fine }
  })
}

// `at` is in radii of the moon.
fn corona_color(rays: [Ray], at: Point) -> Color {
  height = max(at.length() - 1.0, 0.0)
  ray = rays[((at.y.atan2(at.x) / tau + 1.0) * F64(ray_count)).to_int_clamped() % ray_count]
  streamer = 0.72 * ray.brightness * (-height / ray.length).exp()
  light = 0.6 * (-height * 7.0).exp() + streamer + 0.14 * (-height * 0.7).exp()
  opacity = min(light, 1.0) * ease(corona_reach - 1.0, 1.5, height)
  rgb(150, 182, 255).mix(rgb(255, 252, 244), ease(0.1, 0.9, light)).faded(opacity)
}

fn draw_prominences(pen: Pen, shot: Shot) {
  var rng = random.stream(shot.world.seed, 1000)
  radius = shot.moon_radius()
  for _ in 0..5 {
    (angle, size) = (rng.float() * tau, (0.025 + 0.045 * rng.float()) * radius)
    at = shot.sun() + point(angle.cos(), angle.sin()) * radius
    glow(pen, at, size * 2.6, rgb(255, 60, 120))
    disc(pen, at, size, "#ff4f7e")
  }
}

// Toward the rim of the shadow, one side of the sun is barely covered. Its pink edge shows there,
// and then beads of light between the moon's mountains.
fn draw_beads(pen: Pen, shot: Shot) {
  (center, radius, depth) = (shot.sun(), shot.moon_radius(), shot.off_center().length())
  side = shot.off_center().y.atan2(shot.off_center().x)
  pen.begin_path()
  pen.arc(center.x, center.y, radius, side - 0.7, side + 0.7)
  outline(pen, "rgb(255 90 140 / {ease(0.4, 0.75, depth)})", radius * 0.035)

  strength = bead_strength(shot)
  if strength == 0.0 { return }
  for (offset, size) in [(-0.34, 0.12), (-0.19, 0.2), (0.22, 0.17), (0.38, 0.1), (0.0, 0.42)] {
    at = center + point((side + offset).cos(), (side + offset).sin()) * radius
    glow(pen, at, radius * size * strength * 1.5, rgb(255, 244, 220))
    disc(pen, at, radius * size * strength * 0.3, "white")
  }
}

fn bead_strength(shot: Shot) -> F64 { ease(0.68, 0.97, shot.off_center().length()) }

// The brightest bead's glare, which is drawn behind the moon so that its disc stays black.
fn draw_diamond(pen: Pen, shot: Shot) {
  if bead_strength(shot) == 0.0 { return }
  at = shot.sun() + shot.off_center().normalize_or_zero() * shot.moon_radius() * 1.08
  glow(pen, at, shot.moon_radius() * bead_strength(shot) * 2.6, rgb(255, 244, 220))
}
