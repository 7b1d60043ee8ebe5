// The dark shapes that stand against the twilight. Each is drawn from the point where it meets the
// ground, and `size` is its height.
import browser
import math { pi, tau }
import random { Rng }
import ../paint/color { rgb }
import ../paint/shapes { Pen, disc, fill, glow, outline, trace_box, trace_line, write }
import ../rules/track { Point, point }

pub const black = "#05060e"

pub type Gesture = cheering | pointing | peering | waiting | sheltering

// These take their points in heights from the foot, with y going up.
fn placed(foot: Point, size: F64, points: [(F64, F64)]) -> List<Point> {
  points.map(((x, y)) => foot + point(x, -y) * size)
}

fn solid(pen: Pen, foot: Point, size: F64, corners: [(F64, F64)], color: Str = black) {
  trace_line(pen, placed(foot, size, corners))
  fill(pen, color)
}

fn stick(pen: Pen, foot: Point, size: F64, width: F64, joints: [(F64, F64)], color: Str = black) {
  trace_line(pen, placed(foot, size, joints))
  outline(pen, color, width * size)
}

pub fn person(pen: Pen, foot: Point, size: F64, gesture: Gesture) {
  stick(pen, foot, size, 0.095, [(-0.09, 0.0), (-0.04, 0.5), (0.04, 0.5), (0.08, 0.0)])
  stick(pen, foot, size, 0.21, [(0.0, 0.48), (0.0, 0.72)])
  disc(pen, foot + point(0.0, -0.92) * size, 0.085 * size, black)
  for side in [-1.0, 1.0] {
    (elbow, hand) = arm(gesture, side)
    stick(pen, foot, size, 0.065, [(side * 0.09, 0.76), elbow, hand])
  }

  if gesture == :peering { stick(pen, foot, size, 0.075, [(0.07, 0.98), (0.19, 1.1)]) }
  if gesture == :sheltering {
    stick(pen, foot, size, 0.025, [(0.12, 0.72), (0.08, 1.15)])
    pen.begin_path()
    pen.ellipse(foot.x + 0.08 * size, foot.y - 1.08 * size, 0.36 * size, 0.2 * size, -0.1, pi, tau)
    fill(pen, black)
  }
}

// Where the elbow and the hand are, on the left for a `side` of -1 and on the right for 1.
fn arm(gesture: Gesture, side: F64) -> ((F64, F64), (F64, F64)) {
  match gesture {
    :cheering => ((side * 0.22, 0.92), (side * 0.28, 1.13))
    :peering => ((side * 0.2 + 0.04, 0.8), (0.12, 1.0))
    :pointing if side > 0.0 => ((0.22, 0.92), (0.33, 1.1))
    :sheltering if side > 0.0 => ((0.19, 0.62), (0.12, 0.76))
    else => ((side * 0.14, 0.6), (side * 0.14, 0.43))
  }
}

// `girth` is the thickness of the tube, which is short and thin for a camera's lens.
pub fn telescope(pen: Pen, foot: Point, size: F64, girth: F64) {
  for leg in [-0.26, 0.02, 0.26] { stick(pen, foot, size, 0.032, [(leg, 0.0), (0.0, 0.62)]) }
  pen.line_cap = :butt
  stick(pen, foot, size, girth, [(girth * 1.2, 0.68 - girth), (-girth * 1.9, 0.68 + girth * 2.6)])
  stick(pen, foot, size, girth * 0.35, [(girth * 1.8, 0.68 - girth * 1.7), (0.0, 0.68)])
  pen.line_cap = :round
}

pub fn dome(pen: Pen, foot: Point, size: F64) {
  solid(pen, foot, size, [(-0.5, -0.1), (-0.5, 0.46), (0.5, 0.46), (0.5, -0.1)])
  disc(pen, foot + point(0.0, -0.44) * size, 0.47 * size, black)
  pen.line_cap = :butt
  stick(pen, foot, size, 0.17, [(0.0, 0.5), (-0.4, 1.04)])
  pen.line_cap = :round
  solid(pen, foot, size, [(0.12, 0.0), (0.12, 0.3), (0.27, 0.3), (0.27, 0.0)], color: "#8a1f24")
}

pub fn crate(pen: Pen, foot: Point, size: F64) {
  solid(pen, foot, size, [(-0.8, -0.3), (-0.8, 1.0), (0.8, 1.0), (0.8, -0.3)])
  stick(pen, foot, size, 0.12, [(0.8, 1.0), (1.25, 2.1)])
  stick(pen, foot, size, 0.22, [(-0.1, 0.8), (-0.55, 1.6)])
}

pub fn bus(pen: Pen, foot: Point, size: F64, number: Int) {
  trace_box(pen, foot + point(0.0, -0.57) * size, 2.9 * size, 0.86 * size, 0.14 * size)
  fill(pen, black)
  for axle in [-0.9, 0.85] {
    disc(pen, foot + point(axle, -0.14) * size, 0.19 * size, black)
  }

  for window in 0..7 {
    at = foot + point(-1.17 + F64(window) * 0.39, -0.73) * size
    glow(pen, at, 0.4 * size, rgb(255, 190, 90).faded(0.3))
    trace_box(pen, at, 0.31 * size, 0.25 * size, 0.04 * size)
    fill(pen, "#ffd27d")
  }

  // A canvas can't set type at a fraction of a pixel, so the number is drawn large and shrunk.
  pen.save()
  pen.translate(foot.x, foot.y - 0.36 * size)
  pen.scale(size / 100.0, size / 100.0)
  write(pen, "{number}", point(0.0, 0.0), 28.0, "#c9962b")
  pen.restore()
}

pub fn pine(pen: Pen, foot: Point, size: F64, color: Str) {
  for tier in 0..5 {
    (base, spread) = (F64(tier) * 0.16 - 0.05, 0.22 - F64(tier) * 0.037)
    solid(pen, foot, size, [(-spread, base), (0.0, base + 0.4), (spread, base)], color: color)
  }
}

pub fn oak(pen: Pen, edit rng: Rng, foot: Point, size: F64, color: Str) {
  stick(pen, foot, size, 0.09, [(0.0, 0.0), (0.02, 0.5)], color: color)
  for _ in 0..90 {
    (angle, reach) = (rng.float() * tau, rng.float().sqrt())
    leaves = point(0.46 * reach * angle.cos(), 0.3 * reach * angle.sin() - 0.62)
    disc(pen, foot + leaves * size, (0.03 + 0.06 * rng.float()) * size, color)
  }
}

pub fn windmill(pen: Pen, foot: Point, size: F64, color: Str) {
  solid(
    pen,
    foot,
    size,
    [(-0.17, -0.2), (-0.09, 0.6), (0.0, 0.7), (0.09, 0.6), (0.17, -0.2)],
    color: color,
  )
  stick(pen, foot, size, 0.06, [(-0.3, 0.32), (0.3, 0.88)], color: color)
  stick(pen, foot, size, 0.06, [(-0.28, 0.9), (0.28, 0.3)], color: color)
}

pub fn lighthouse(pen: Pen, foot: Point, size: F64, color: Str) {
  solid(pen, foot, size, [(-1.6, 0.0), (-0.5, 0.16), (0.4, 0.2), (1.1, 0.0)], color: color)
  solid(
    pen,
    foot,
    size,
    [(-0.13, 0.1), (-0.08, 0.92), (0.0, 1.02), (0.08, 0.92), (0.13, 0.1)],
    color: color,
  )
  glow(pen, foot + point(0.0, -0.84) * size, 0.4 * size, rgb(255, 250, 220))
}
