// Which part of the map is on the screen.
import extra/gestures { Motion }
import extra/zoomable/zoom { Extent, Zoom }
import ../rules/track { Point, map_height, map_width, point }

// Zooming in stops at this many pixels to a kilometer.
const closest = 3.2

// The markers are hard to read with fewer pixels than this to a kilometer.
const legible = 0.9

// The size is the canvas's, in CSS pixels.
pub data Camera { width: F64 = map_width, height: F64 = map_height, zoom: Zoom = Zoom.new() }

fn Camera.fit(self) -> F64 { min(@width / map_width, @height / map_height) }
fn Camera.across(self) -> Extent { Extent(@width, map_width * @fit()) }
fn Camera.down(self) -> Extent { Extent(@height, map_height * @fit()) }
fn Camera.most(self) -> F64 { max(closest / @fit(), 1.5) }

// How many pixels there are to a kilometer.
pub fn Camera.scale(self) -> F64 { @fit() * @zoom.scale }

pub fn Camera.to_screen(self, at: Point) -> Point {
  point(
    zoom.drawn_at(at.x / map_width, @zoom.x, @zoom.scale, @across()),
    zoom.drawn_at(at.y / map_height, @zoom.y, @zoom.scale, @down()),
  )
}

pub fn Camera.can_zoom_in(self) -> Bool { @zoom.scale < @most() }
pub fn Camera.can_zoom_out(self) -> Bool { @zoom.scale > 1.0 }

pub fn Camera.follow(edit self, motion: Motion) {
  @zoom.follow(motion, @across(), @down(), @most())
}

// The "Show all" button passes a factor of 0, for all the way out.
pub fn Camera.zoom_by(edit self, factor: F64) {
  @follow(Motion { x: @width / 2.0, y: @height / 2.0, scale: max(factor, 0.01) })
}

pub fn Camera.show_whole_map(edit self) { @zoom = Zoom.new() }

// Centers a point if the map is zoomed in. On a small screen, it zooms in first.
pub fn Camera.look_at(edit self, at: Point) {
  scale = if @scale() < legible { 1.25 / @fit() } else { @zoom.scale }
  @zoom = Zoom(scale: scale, x: at.x / map_width, y: at.y / map_height)

  // A motion of nothing pulls the map back to the canvas's edges.
  @zoom_by(1.0)
}

test "looking at a point moves nothing on a large screen, and closes in on a small one" {
  var large = Camera {}, small = Camera { width: 360.0, height: 300.0 }
  large.look_at(point(200.0, 200.0))
  small.look_at(point(200.0, 200.0))
  expect large.to_screen(point(200.0, 200.0)) == point(200.0, 200.0)
  expect (small.to_screen(point(200.0, 200.0)) - point(180.0, 150.0)).length() < 0.01
  expect small.scale() == 1.25
}

test "the whole map fits, in the middle of the canvas" {
  camera = Camera { width: 1440.0, height: 1000.0 }
  expect camera.to_screen(point(0.0, 0.0)) == point(0.0, 60.0)
  expect camera.to_screen(point(720.0, 440.0)) == point(1440.0, 940.0)
}

test "zooming keeps the middle still, and stops at both ends" {
  var camera = Camera {}
  camera.zoom_by(2.0)
  expect camera.to_screen(point(370.0, 220.0)).x.is_near(380.0, 0.01)
  camera.zoom_by(100.0)
  expect camera.scale() == closest and not camera.can_zoom_in()
  camera.zoom_by(0.0)
  expect camera.scale() == 1.0 and not camera.can_zoom_out()
}

test "showing the whole map is the same as zooming all the way out" {
  (width, height) = each((320.0, 110.0), (390.0, 500.0), (1440.0, 1000.0))
  var camera = Camera { width, height }
  camera.zoom_by(each(1.0, 2.0, 100.0))
  camera.look_at(point(200.0, 100.0))
  var zoomed_out = copy camera
  zoomed_out.zoom_by(0.0)
  camera.show_whole_map()
  expect camera == zoomed_out and not camera.can_zoom_out()
}
