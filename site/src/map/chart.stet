// The map's canvas, and what the pointer does on it.
import browser
import extra/gestures
import extra/zoomable/buttons
import ../game
import ./camera { Camera }
import ./scene
import ./terrain

var camera = Camera {}
var pointers = gestures.Pointers.new()

pub view Chart() {
  <div class="chart">
    <canvas
      id="map"
      role="img"
      aria-label="Map of {game.day.world.name}"
      on.mount={await keep_drawn(element)}
      on.pointerdown={@pointers.press(event)}
      on.pointermove={if @pointers.move(event) is some(motion) { @camera.follow(motion) }}
      on.pointerup={@pointers.lift(event)}
      on.pointercancel={@pointers.cancel(event)}
      on.wheel.prevent={@camera.follow(gestures.wheel(event, always_zooms: true))}
    ></canvas>
    <buttons.Buttons
      can_zoom_in={@camera.can_zoom_in()}
      can_zoom_out={@camera.can_zoom_out()}
      on.zoom={@camera.zoom_by(value)}
    />
  </div>
}

fn keep_drawn(canvas: HTMLCanvasElement) {
  pen = canvas.get_context("2d") else return
  land = terrain.picture(game.day.world.land).to_image()
  loop {
    fit_to_screen(canvas, pen)
    scene.draw(pen, @camera, game.day, land)
    _ = await Window.next_frame()
  }
}

// Gives the canvas a pixel for each of the screen's, and lets the pen work in CSS pixels.
fn fit_to_screen(canvas: HTMLCanvasElement, pen: CanvasRenderingContext2D) {
  (width, height) = (F64(max(canvas.client_width, 1)), F64(max(canvas.client_height, 1)))
  ratio = window.device_pixel_ratio
  (columns, rows) =
    ((width * ratio).to_int_clamped(1, 8192), (height * ratio).to_int_clamped(1, 8192))
  if (canvas.width, canvas.height) != (columns, rows) {
    canvas.width = columns
    canvas.height = rows
  }

  if (@camera.width, @camera.height) != (width, height) {
    @camera = Camera { ..@camera, width, height }
  }

  pen.set_transform(ratio, 0, 0, ratio, 0, 0)
}
