// The map's canvas and its controls.
import browser
import extra/zoomable/buttons
import ../game
import ../picking
import ../screen
import ./backdrop { Backdrop, Overlay }
import ./field_card { FieldCard }
import ./pointing
import ./scene { Scene }

live current_scene = Scene {
  camera: pointing.camera,
  overlay: screen.overlay,
  picked: picking.picked,
  considered: picking.considered,
  hand: if pointing.drag is some(drag) and drag.has_moved { drag.at } else { none },
}

pub view Chart() {
  <div class="chart">
    // The card is in here with the canvas, so that a pan or a pinch can begin on it.
    <div
      class="surface"
      role="presentation"
      class.over-marker={pointing.is_over_marker}
      on.pointerdown={pointing.press(event)}
      on.pointermove={pointing.move(event)}
      on.pointerup={pointing.lift(event)}
      on.pointercancel={pointing.cancel(event)}
      on.pointerleave={pointing.leave(event)}
      on.click={pointing.click()}
      on.wheel.prevent={pointing.wheel(event)}
    >
      <canvas
        id="map"
        role="img"
        tabindex="0"
        aria-label="Map of {game.day.world.name}"
        on.mount={await keep_drawn(element)}
        on.keydown={pointing.press_key(event)}
      ></canvas>
      if picking.considered is some(field) { <FieldCard field={field} camera={pointing.camera}/> }
    </div>
    <div class="segmented overlays" role="group" aria-label="Clouds to show">
      for overlay in Overlay.all {
        <button aria-pressed={screen.overlay == overlay} on.click={screen.set_overlay(overlay)}>
          {overlay.label}
        </button>
      }
    </div>
    <buttons.Buttons
      can_zoom_in={pointing.camera.can_zoom_in()}
      can_zoom_out={pointing.camera.can_zoom_out()}
      on.zoom={pointing.zoom_by(value)}
    />
  </div>
}

// Draws a frame whenever there's something new in it.
fn keep_drawn(canvas: HTMLCanvasElement) {
  pen = canvas.get_context("2d") else return

  // The land takes a moment to paint, so the rest of the page is given a frame to appear first.
  _ = await Window.next_frame()
  var last_frame = await Window.next_frame()
  var backdrop = Backdrop(game.day)
  var drawn: (Scene, Int, Size)? = none
  loop {
    frame = await Window.next_frame()
    was_wiped = fit_to_screen(canvas, pen)
    has_changed = backdrop.refresh(game.day, screen.overlay, frame - last_frame)
    last_frame = frame

    wanted = (@current_scene, game.day.now(), game.day.moves.size)
    if was_wiped or has_changed or drawn != wanted { @current_scene.draw(pen, game.day, backdrop) }
    drawn = wanted
  }
}

// Gives the canvas a pixel for each of the screen's, and lets the pen work in CSS pixels. Returns
// true if that wiped it.
fn fit_to_screen(canvas: HTMLCanvasElement, pen: CanvasRenderingContext2D) -> Bool {
  (width, height) = (F64(max(canvas.client_width, 1)), F64(max(canvas.client_height, 1)))
  ratio = window.device_pixel_ratio
  (columns, rows) =
    ((width * ratio).to_int_clamped(1, 8192), (height * ratio).to_int_clamped(1, 8192))
  is_resized = (canvas.width, canvas.height) != (columns, rows)
  if is_resized {
    canvas.width = columns
    canvas.height = rows
  }

  pointing.resize(width, height)
  pen.set_transform(ratio, 0, 0, ratio, 0, 0)
  is_resized
}
