// Draws the track, and the moon's shadow on it.
import browser
import math { tau }
import ../paint/color { ease }
import ../paint/shapes { Pen, disc, fill, outline, trace_line, write }
import ../rules/day { Day }
import ../rules/eclipse { landfall, shadow_center }
import ../rules/track { Point, Track, half_width, point }
import ../words
import ./camera { Camera }

const track_color = "rgb(255 224 150 / 0.9)"
const halo = "rgb(13 20 36 / 0.8)"

// The land outside the track is dimmed, since there's nothing to be scored there.
pub fn draw_track(pen: Pen, camera: Camera, line: Track) {
  for side in [-1.0, 1.0] {
    edge = parallel(camera, line, side * half_width)
    far = side * 10_000.0
    trace_line(pen, edge + [edge[edge.size - 1] + point(0.0, far), edge[0] + point(0.0, far)])
    fill(pen, "rgb(8 14 30 / 0.3)")
    trace_line(pen, edge)
    outline(pen, track_color, 1.5)
  }

  pen.set_line_dash([7, 7])
  trace_line(pen, parallel(camera, line, 0.0))
  outline(pen, "rgb(120 78 10 / 0.55)", 2.5)
  outline(pen, track_color, 1.2)
  pen.set_line_dash(List<F64>())
  draw_timetable(pen, camera, line)
}

fn parallel(camera: Camera, line: Track, across: F64) -> List<Point> {
  List.filled_by(161, step => camera.to_screen(line.point_at(F64(step - 44) * 10.0, across)))
}

// Marks where the shadow's center will be every five minutes.
fn draw_timetable(pen: Pen, camera: Camera, line: Track) {
  for minutes in 5..=25 by 5 {
    second = landfall + minutes * 60
    top = camera.to_screen(line.point_at(center_km(second), -half_width))
    trace_line(pen, [top, top - point(0.0, 20.0)])
    outline(pen, track_color, 1.2)
    write(pen, words.clock(second), top - point(0.0, 29.0), 11.0, track_color, halo: halo)
  }
}

fn center_km(second: Int) -> F64 { F64(shadow_center(second)) / 1000.0 }

// The daylight fails over a wide area, and then there's the umbra, whose rim is the rules' own.
pub fn draw_shadow(pen: Pen, camera: Camera, day: Day) {
  along = center_km(day.now())
  center = camera.to_screen(day.world.track.point_at(along, 0.0))
  radius = half_width * camera.scale()
  penumbra = pen.create_radial_gradient(center.x, center.y, 0, center.x, center.y, radius * 12.0)
  for (reach, darkness) in [(0.07, 0.5), (0.12, 0.36), (0.22, 0.2), (0.5, 0.07), (1.0, 0.0)] {
    penumbra.add_color_stop(reach, "rgb(10 8 34 / {darkness})")
  }

  pen.fill_style = penumbra
  pen.fill_rect(0, 0, camera.width, camera.height)

  trace_line(pen, List.filled_by(73, step => {
    angle = F64(step) * tau / 72.0
    camera.to_screen(
      day.world.track.point_at(along + half_width * angle.cos(), half_width * angle.sin())
    )
  }))

  fill(pen, "rgb(6 4 34 / 0.6)")
  for width in [22.0, 12.0, 5.0] { outline(pen, "rgb(255 140 60 / 0.09)", width) }
  outline(pen, "rgb(255 190 120 / 0.75)", 1.2)
  draw_street_lights(pen, camera, day, along)
}

// Street lights come on by themselves in the dark.
fn draw_street_lights(pen: Pen, camera: Camera, day: Day, along: F64) {
  for town in day.world.atlas.towns() {
    at = day.world.atlas.places[town].at
    glow =
      ease(half_width * 1.15, half_width * 0.9, (at.x - along).hypot(day.world.track.across(at)))
    if glow == 0.0 { continue }
    for light in 0..40 {
      // Stepping by the golden angle scatters the lights evenly, and thinner toward the outskirts.
      (angle, reach) = (F64(light + town) * 2.4, 2.5 + F64(light * light) * 0.008)
      spot = camera.to_screen(at + point(angle.cos(), angle.sin()) * reach)
      disc(pen, spot, 1.1, "rgb(255 214 130 / {glow * (1.0 - F64(light) / 50.0)})")
    }
  }
}
