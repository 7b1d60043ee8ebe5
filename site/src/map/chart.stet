// The map's canvas, and what the pointer does on it.
import browser
import extra/gestures
import extra/zoomable/buttons
import ../game
import ./backdrop { Backdrop, Overlay }
import ./camera { Camera }
import ./scene { Scene }

var camera = Camera {}
var pointers = gestures.Pointers.new()

pub view Chart() {
  <div class="chart">
    <canvas
      id="map"
      role="img"
      aria-label="Map of {game.day.world.name}"
      on.mount={await keep_drawn(element)}
      on.pointerdown={@pointers.press(event)}
      on.pointermove={if @pointers.move(event) is some(motion) { @camera.follow(motion) }}
      on.pointerup={@pointers.lift(event)}
      on.pointercancel={@pointers.cancel(event)}
      on.wheel.prevent={@camera.follow(gestures.wheel(event, always_zooms: true))}
    ></canvas>
    <div class="segmented overlays" role="group" aria-label="Clouds to show">
      for overlay in Overlay.all {
        <button aria-pressed={game.overlay == overlay} on.click={game.set_overlay(overlay)}>
          {overlay.label}
        </button>
      }
    </div>
    <buttons.Buttons
      can_zoom_in={@camera.can_zoom_in()}
      can_zoom_out={@camera.can_zoom_out()}
      on.zoom={@camera.zoom_by(value)}
    />
  </div>
}

// Draws a frame whenever there's something new in it.
fn keep_drawn(canvas: HTMLCanvasElement) {
  pen = canvas.get_context("2d") else return
  var backdrop = Backdrop(game.day)
  var drawn: (Scene, Int, Size)? = none
  var last_frame = await Window.next_frame()
  loop {
    frame = await Window.next_frame()
    was_wiped = fit_to_screen(canvas, pen)
    has_changed = backdrop.refresh(game.day, game.overlay, frame - last_frame)
    last_frame = frame

    scene = Scene { camera: @camera, overlay: game.overlay }
    wanted = (scene, game.day.now(), game.day.orders.size)
    if was_wiped or has_changed or drawn != wanted { scene.draw(pen, game.day, backdrop) }
    drawn = wanted
  }
}

// Gives the canvas a pixel for each of the screen's, and lets the pen work in CSS pixels. Returns
// true if that wiped it.
fn fit_to_screen(canvas: HTMLCanvasElement, pen: CanvasRenderingContext2D) -> Bool {
  (width, height) = (F64(max(canvas.client_width, 1)), F64(max(canvas.client_height, 1)))
  ratio = window.device_pixel_ratio
  (columns, rows) =
    ((width * ratio).to_int_clamped(1, 8192), (height * ratio).to_int_clamped(1, 8192))
  is_resized = (canvas.width, canvas.height) != (columns, rows)
  if is_resized {
    canvas.width = columns
    canvas.height = rows
  }

  if (@camera.width, @camera.height) != (width, height) {
    @camera = Camera { ..@camera, width, height }
  }

  pen.set_transform(ratio, 0, 0, ratio, 0, 0)
  is_resized
}
