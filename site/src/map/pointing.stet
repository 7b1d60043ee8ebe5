// What the pointer does on the map: it picks buses, drags them to fields, and moves the camera.
import browser
import extra/gestures
import ../game
import ../picking
import ../playing
import ../rules/track { Point, distance, point }
import ./camera { Camera }
import ./layout { Layout }

// A press has to move this many pixels to count as a drag.
const drag_slack = 6.0

pub data Drag { group: Size, start: Point, at: Point, has_moved: Bool = false }

// What the pointer is on. Besides a field's card, the map has buttons and toasts over it, and a
// drag can leave it altogether.
type Surface = map | card | other

pub var camera = Camera {}
pub var drag: Drag? = none
pub var is_over_marker = false

var pointers = gestures.Pointers.new()
var pressed = Surface.other

live current_layout = Layout(game.day, @camera, picked: picking.picked)

pub fn resize(width: F64, height: F64) {
  if (@camera.width, @camera.height) != (width, height) {
    @camera = Camera { ..@camera, width, height }
  }
}

// A new day has a new canvas, which may never hear of the fingers that were on the old one.
pub fn start_afresh() {
  drop_drag()
  @pointers = gestures.Pointers.new()
  show_whole_map()
}

pub fn look_at(at: Point) { @camera.look_at(at) }
pub fn zoom_by(factor: F64) { @camera.zoom_by(factor) }
pub fn show_whole_map() { @camera.show_whole_map() }
pub fn wheel(event: PointerEvent) { @camera.follow(gestures.wheel(event, always_zooms: true)) }

pub fn press_key(event: KeyEvent) {
  motion = gestures.key(event, @camera.width, @camera.height) else return
  event.prevent_default()
  @camera.follow(motion)
}

pub fn press(event: PointerEvent) {
  if event.button != 0 { return }

  // A second finger ends the drag, so that a pinch can't send a bus somewhere.
  drop_drag()
  @pointers.press(event)
  @pressed = surface_under(event)
  if @pointers.count() > 1 or @pressed != :map { return }

  at = point(event.x, event.y)
  group = @current_layout.group_at(at) else return
  picking.pick(group)
  if picking.steered is not none { @drag = Drag { group, start: at, at } }
}

pub fn move(event: PointerEvent) {
  (at, motion) = (point(event.x, event.y), @pointers.move(event))
  if edit @drag is some(drag) {
    drag.at = at
    drag.has_moved = drag.has_moved or distance(at, drag.start) > drag_slack

    // The card is no obstacle to a drag, since it makes way for the field that's behind it.
    if drag.has_moved {
      picking.consider(
        if surface_under(event) == :other { none } else { @current_layout.field_at(at) }
      )
    }
  } else if motion is some(pan) {
    @camera.follow(pan)
    picking.consider(none)
  } else if not event.touch and surface_under(event) == :map {
    picking.consider(@current_layout.field_at(at))
    @is_over_marker = @current_layout.group_at(at) is not none or picking.considered is not none
  }
}

pub fn lift(event: PointerEvent) {
  (at, is_tap) = (point(event.x, event.y), @pointers.lift(event))
  if @pressed == :map and surface_under(event) == :map {
    if @drag is some(drag) {
      if drag.has_moved and @current_layout.field_at(at) is some(field) {
        playing.send(drag.group, field)
      }
    } else if is_tap {
      tap(at)
    }
  }

  drop_drag()
}

// A card that went as the finger lifted would leave the tap's click to any button behind it.
pub fn click() {
  if @pressed == :card { picking.consider(none) }
}

fn surface_under(event: PointerEvent) -> Surface {
  element = document.element_from_point(event.client_x, event.client_y) else return :other
  if element.matches("#map") { return :map }
  if element.matches("#field-card, #field-card *") { :card } else { :other }
}

fn tap(at: Point) {
  if @current_layout.group_at(at) is not none { return }
  field = @current_layout.field_at(at)
  if field is none { picking.pick(none) }
  picking.consider(field)
  if field is some(chosen) and picking.steered is some(group) { playing.send(group, chosen) }
}

pub fn cancel(event: PointerEvent) {
  @pointers.cancel(event)
  drop_drag()
}

pub fn leave(event: PointerEvent) {
  if not event.touch { picking.consider(none) }
}

// The press that picked the bus up can do nothing more, even if it hasn't moved.
pub fn drop_drag() {
  if @drag is none { return }
  picking.consider(none)
  (@drag, @pressed) = (none, :other)
}
