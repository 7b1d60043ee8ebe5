// What the pointer does on the map: it picks buses, drags them to fields, and moves the camera.
import extra/gestures
import ../game
import ../rules/track { Point, distance, point }
import ./camera { Camera }
import ./layout { Layout }

// A press has to move this many pixels to count as a drag.
const drag_slack = 6.0

pub data Drag { group: Size, start: Point, at: Point, has_moved: Bool = false }

pub var camera = Camera {}
pub var drag: Drag? = none
pub var is_over_marker = false

var pointers = gestures.Pointers.new()

pub fn resize(width: F64, height: F64) {
  if (@camera.width, @camera.height) != (width, height) {
    @camera = Camera { ..@camera, width, height }
  }
}

pub fn look_at(at: Point) { @camera.look_at(at) }
pub fn zoom_by(factor: F64) { @camera.zoom_by(factor) }
pub fn wheel(event: PointerEvent) { @camera.follow(gestures.wheel(event, always_zooms: true)) }

pub fn press_key(event: KeyEvent) {
  motion = gestures.key(event, @camera.width, @camera.height) else return
  event.prevent_default()
  @camera.follow(motion)
}

pub fn press(event: PointerEvent) {
  if event.button != 0 { return }

  // A second finger ends the drag, so that a pinch can't send a bus somewhere.
  drop_drag()
  @pointers.press(event)
  if @pointers.count() > 1 { return }

  at = point(event.x, event.y)
  group = Layout(game.day, @camera).group_at(at) else return
  game.select(group)
  if game.steered is not none { @drag = Drag { group, start: at, at } }
}

pub fn move(event: PointerEvent) {
  (at, motion) = (point(event.x, event.y), @pointers.move(event))
  if edit @drag is some(drag) {
    drag.at = at
    drag.has_moved = drag.has_moved or distance(at, drag.start) > drag_slack
    if drag.has_moved { game.consider(drop_target(at)) }
  } else if motion is some(pan) {
    @camera.follow(pan)
    game.consider(none)
  } else if not event.touch {
    layout = Layout(game.day, @camera)
    is_over_tag = layout.group_at(at) is not none
    game.consider(if is_over_tag { none } else { layout.field_at(at) })
    @is_over_marker = is_over_tag or game.considered is not none
  }
}

pub fn lift(event: PointerEvent) {
  (at, is_tap) = (point(event.x, event.y), @pointers.lift(event))
  if @drag is some(drag) {
    if drag.has_moved and drop_target(at) is some(field) { game.send(drag.group, field) }
    drop_drag()
  } else if is_tap {
    tap(at)
  }
}

// The pointer can be dragged off the canvas, where fields that are out of view mustn't catch it.
fn drop_target(at: Point) -> Size? {
  if @camera.shows(at) { Layout(game.day, @camera).field_at(at) } else { none }
}

fn tap(at: Point) {
  layout = Layout(game.day, @camera)
  if layout.group_at(at) is not none { return }
  field = layout.field_at(at)
  if field is none { game.select(none) }
  game.consider(field)
  if field is some(chosen) and game.steered is some(group) { game.send(group, chosen) }
}

pub fn cancel(event: PointerEvent) {
  @pointers.cancel(event)
  drop_drag()
}

pub fn leave(event: PointerEvent) {
  if not event.touch { game.consider(none) }
}

pub fn drop_drag() {
  if @drag is not none { game.consider(none) }
  @drag = none
}
