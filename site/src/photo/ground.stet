// The lower part of a photograph: the landscape, and the group in front of it.
import browser
import random { Rng }
import extra/perlin { Noise }
import ../paint/shapes { Pen, disc, fill, outline, trace_line }
import ../rules/track { Point, point }
import ./shot { Shot, frame_width, horizon }
import ./silhouettes { Gesture, black }
import ./sky { rain_cover }

const far_color = "#8a5568"
const near_color = "#3b2c4c"

pub fn draw_landscape(pen: Pen, shot: Shot) {
  var rng = shot.rng(3)
  match shot.scenery() {
    :shore => draw_sea(pen, edit rng, shot)
    :farmland => {
      draw_ridge(pen, edit rng, horizon, 0.016, far_color)
      draw_farm(pen, edit rng, shot)
      draw_ridge(pen, edit rng, horizon + 0.018, 0.01, near_color)
    }
    :forest => {
      draw_ridge(pen, edit rng, horizon, 0.025, far_color)
      draw_pines(pen, edit rng)
    }
    :highland => {
      draw_ridge(pen, edit rng, horizon - 0.035, 0.085, far_color)
      draw_ridge(pen, edit rng, horizon + 0.012, 0.04, near_color)
    }
  }
}

fn draw_ridge(pen: Pen, edit rng: Rng, level: F64, height: F64, color: Str) {
  bumps = Noise { grid_spacing: 0.75, seed: rng.next(), octaves: 5, gain: 0.48 }
  fill_below(pen, color, x => level + height * bumps.sample(x, 0.0))
}

fn fill_below(pen: Pen, color: Str, y_at: fn(F64) -> F64) {
  skyline = List.filled_by(201, step => {
    x = F64(step) * frame_width / 200.0
    point(x, y_at(x))
  })

  trace_line(pen, skyline + [point(frame_width, 1.0), point(0.0, 1.0)])
  fill(pen, color)
}

// Landmarks stand on the side that the group has left free.
fn landmark_x(shot: Shot) -> F64 { framed(shot, 1.34) }

fn framed(shot: Shot, x: F64) -> F64 {
  if shot.is_mirrored() { frame_width - x } else { x }
}

fn draw_farm(pen: Pen, edit rng: Rng, shot: Shot) {
  foot = point(landmark_x(shot), horizon + 0.015)
  if rng.chance(0.4) {
    silhouettes.windmill(pen, foot, 0.13, near_color)
  } else {
    silhouettes.oak(pen, edit rng, foot, 0.12 + 0.1 * rng.float(), near_color)
  }
}

fn draw_sea(pen: Pen, edit rng: Rng, shot: Shot) {
  fill_below(pen, "#6b4f72", _ => horizon - 0.01)
  for _ in 0..150 {
    at = point(rng.float() * frame_width, horizon - 0.008 + rng.float().powi(2) * 0.09)
    trace_line(pen, [at, at + point(0.02 + 0.07 * rng.float(), 0.0)])
    outline(pen, "rgb(255 190 115 / {0.5 * rng.float()})", 0.0016)
  }

  silhouettes.lighthouse(pen, point(landmark_x(shot), horizon - 0.004), 0.085, near_color)
}

// The trees stand taller toward the sides, round a clearing.
fn draw_pines(pen: Pen, edit rng: Rng) {
  fill_below(pen, near_color, _ => horizon + 0.02)
  for _ in 0..110 {
    x = rng.float() * frame_width
    aside = (2.0 * x / frame_width - 1.0).powi(4)
    silhouettes.pine(
      pen,
      point(x, horizon + 0.03),
      (0.5 + rng.float()) * (0.025 + 0.15 * aside),
      near_color,
    )
  }
}

// The group stands on a low hill, which lifts it into the light of the horizon.
fn on_hill(x: F64) -> Point { point(x, 0.888 + 0.075 * (x - 0.75).powi(2)) }

pub fn draw_group(pen: Pen, shot: Shot) {
  var rng = shot.rng(4)
  fill_below(pen, black, x => on_hill(x).y - 0.002)
  silhouettes.bus(pen, on_hill(framed(shot, 0.3)) + point(0.0, 0.004), 0.105, shot.group + 1)
  for slot in 0..12 {
    foot = on_hill(framed(shot, 0.52 + F64(slot) * 0.062 + 0.016 * rng.float()))
    if slot % 3 == 1 {
      draw_gear(pen, shot, foot, is_centerpiece: slot == 7)
    } else {
      silhouettes.person(pen, foot, 0.066 + 0.03 * rng.float(), gesture(shot, edit rng))
    }
  }
}

fn draw_gear(pen: Pen, shot: Shot, foot: Point, is_centerpiece: Bool = false) {
  if shot.sighting.pose != :unpacked { return silhouettes.crate(pen, foot, 0.026) }
  match shot.gear {
    :binoculars => silhouettes.person(
      pen,
      foot,
      0.088,
      if shot.sighting.subject() == :cloud { :waiting } else { :peering },
    )
    :cameras => silhouettes.telescope(pen, foot, 0.085, 0.1)
    :observatory if is_centerpiece => silhouettes.dome(pen, foot, 0.13)
    :telescopes | :observatory => silhouettes.telescope(pen, foot, 0.1, 0.16)
  }
}

fn gesture(shot: Shot, edit rng: Rng) -> Gesture {
  luck = rng.float()
  if shot.sighting.cover > rain_cover and luck < 0.7 { return :sheltering }
  if shot.sighting.subject() == :cloud or luck > 0.8 { return :waiting }
  if luck < 0.5 and shot.sighting.pose == :unpacked { :cheering } else { :pointing }
}

// A group that's still on the road sees other people's lights, and the frame of its own window.
pub fn draw_road(pen: Pen, shot: Shot) {
  var rng = shot.rng(4)
  fill_below(pen, black, _ => 0.9)
  for _ in 0..9 {
    at = point(rng.float() * frame_width, 0.905 + 0.02 * rng.float())
    trace_line(pen, [at, at + point(0.1 + 0.2 * rng.float(), 0.0)])
    outline(
      pen,
      if rng.chance(0.6) { "rgb(255 60 60 / 0.7)" } else { "rgb(255 236 190 / 0.7)" },
      0.004,
    )
  }

  pen.begin_path()
  pen.rect(0, 0, frame_width, 1)
  pen.round_rect(0.06, 0.06, frame_width - 0.12, 0.89, 0.1)
  pen.fill_style = "#11121c"
  pen.fill(fill_rule: :evenodd)
  for (x, size) in [(0.2, 0.11), (1.22, 0.095)] {
    disc(pen, point(x, 0.86), size, black)
    disc(pen, point(x, 1.15), size * 2.1, black)
  }
}
