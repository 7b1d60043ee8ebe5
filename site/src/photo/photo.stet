// A group's photograph, computed from where it stood and what was overhead.
import browser
import ../game
import ../rules/log { Sighting }
import ./ground
import ./shot { Shot }
import ./sky
import ./sun

// `height` is in the canvas's own pixels. A page of many photographs develops them in turn, by
// giving each a `delay` in frames.
pub view Photo(group: Size, height: Size, delay: Size = 0, ...canvas) {
  shot = Shot.of(game.day, group) else return

  // A canvas is painted once, so each group needs a new one on each day.
  <canvas
    key={(game.attempt, group)}
    width={height * 3 / 2}
    height={height}
    role="img"
    aria-label={describe(shot.sighting)}
    on.mount={await develop(element, shot, delay)}
    ...
  ></canvas>
}

fn describe(sighting: Sighting) -> Text {
  subject = match sighting.subject() {
    :corona => "The eclipsed sun"
    :sliver => "A sliver of sun"
    :cloud => "Dark clouds"
  }

  match sighting.pose {
    :unpacked => "{subject} over the group and its gear"
    :among_crates => "{subject} over half-open crates"
    :on_the_road => "{subject} through a bus window"
  }
}

fn develop(canvas: HTMLCanvasElement, shot: Shot, delay: Size) {
  for _ in 0..delay { _ = await Window.next_frame() }
  pen = canvas.get_context("2d") else return
  pixels = F64(canvas.height)
  pen.scale(pixels, pixels)
  sky.draw_twilight(pen, shot)
  sun.draw_sun(pen, shot, pixels)
  sky.draw_clouds(pen, shot, pixels)
  pen.line_cap = :round
  pen.line_join = :round
  ground.draw_landscape(pen, shot)
  if shot.sighting.pose == :on_the_road {
    ground.draw_road(pen, shot)
  } else {
    ground.draw_group(pen, shot)
  }
}
