import test_tabs { BoundingBox, BrowserTab, css, wait }
import extra/gestures { Motion }
import ../helpers { camera_of, click_each, moves_made, open_on_phone, tap_at, text_of }
import ../rules/day { Day }
import ../rules/eclipse_one { anvil_glade, at, day_at, ember_meadow, order_at, teasel_tor }
import ../rules/track { Point, point }
import ./layout { Layout }

with test_tabs

// Picks a bus by its tile, which closes in on it. `day` is the one that the tab shows.
fn close_in_on(tab: BrowserTab, day: Day, group: Size) -> Layout {
  tab.tap("Bus {group + 1}")
  var camera = camera_of(tab)
  camera.look_at(day.fleet.buses[group].point(day.world.atlas))
  Layout(day, camera)
}

// The pixel of the map that's these shares of the way across and down an element.
fn spot_on(tab: BrowserTab, target: Str, across: F64, down: F64) -> Point {
  (box, map) = (tab.bounding_box(target), tab.bounding_box(css("#map")))
  point(box.x - map.x + box.width * across, box.y - map.y + box.height * down)
}

test "a tap on a field's card puts it away, and a slip can still be taken back" {
  set_time_limit(300s)
  tab = open_on_phone(390, 800, at(10, 15))
  layout = close_in_on(tab, day_at(at(10, 15)), 11)
  tab.tap("Send to Teasel Tor")
  tab.tap("Hold a space")
  tap_at(tab, layout.places[ember_meadow])
  tap_at(tab, spot_on(tab, css("#field-card span", text: "70% clear"), 0.5, 0.5))
  expect text_of(tab, "#doing").starts_with("Packing up to go to Ember Meadow.")
  expect text_of(tab, "#way-back") == "Go back to Teasel Tor, and hold its space again."
  expect tab.count(css("#field-card")) == 0 and text_of(tab, ".tile[aria-pressed=true] b") == "12"

  tab.tap("Take back")
  expect text_of(tab, "#call") == "It holds a space at Teasel Tor."
  expect text_of(tab, "#calls") == "5"
  click_each(tab, ["Let go of this bus", "Stop the clock for news", "Fast", "Play"])
  wait(40s)
  expect text_of(tab, ".album h2") == "6,101 seconds of totality"
}

// Anvil Glade is low on the map, so its card is at the top, over the choice of clouds.
test "a tap anywhere on a card does nothing else, whatever is behind it" {
  set_time_limit(300s)
  tab = open_on_phone(390, 800, at(10, 15))
  layout = close_in_on(tab, day_at(at(10, 15)), 11)
  (name, field) = each(("Ember Meadow", ember_meadow), ("Anvil Glade", anvil_glade))
  tab.tap("Send to {name}")
  for across in [0.03, 0.2, 0.35, 0.5, 0.65, 0.8, 0.97] {
    for down in [0.1, 0.5, 0.9] {
      if tab.count(css("#field-card")) == 0 { tap_at(tab, layout.places[field]) }
      expect text_of(tab, "#field-card strong") == name
      tap_at(tab, spot_on(tab, css("#field-card"), across, down))
      expect tab.count(css("#field-card")) == 0 and moves_made(tab) == [:order(11, field)]
      expect text_of(tab, "[aria-pressed=true]:not(.tile), .tile[aria-pressed=true] b")
        == "Steady|Forecast|12"
    }
  }
}

test "a pinch with one finger on a card zooms the map, and sends nothing" {
  set_time_limit(120s)
  tab = open_on_phone(390, 800, at(10, 15))
  layout = close_in_on(tab, day_at(at(10, 15)), 11)
  tap_at(tab, layout.places[ember_meadow])
  (card, tag) = (spot_on(tab, css("#field-card"), 0.2, 0.5), layout.tags[12].center)
  tab.finger_down(css(".chart"), card.x, card.y)
  tab.finger_down(css(".chart"), tag.x, tag.y, finger: 2)
  tab.finger_move(css(".chart"), card.x + 10.0, card.y - 20.0, finger: 2)
  tab.finger_up(finger: 2)
  tab.finger_up()
  expect moves_made(tab) == [:order(11, ember_meadow)] and tab.is_disabled("Zoom out")
}

// How far a pixel of the window is inside a box, which is negative if it's outside.
fn depth_in(box: BoundingBox, pixel: Point) -> F64 {
  across = min(pixel.x - box.x, box.x + box.width - pixel.x)
  min(across, min(pixel.y - box.y, box.y + box.height - pixel.y))
}

test "a bus that's dropped on a field goes there just if nothing lies over that spot" {
  set_time_limit(300s)
  (width, height) = each((390, 800), (320, 700), (844, 390))
  moves = [order_at(at(10, 15), 11, teasel_tor)]
  tab = open_on_phone(width, height, at(10, 30), moves: moves)

  // The clock stops for a warning, whose toast lies over the map.
  tab.tap("Play")
  wait(1s)
  day = day_at(at(10, 31), moves: moves)
  var camera = close_in_on(tab, day, 12).camera

  // On the narrowest phone the toast covers the bus too, until the map is panned.
  tab.point_at(css("#map"), 3.0, 120.0)
  tab.pointer_down()
  tab.point_at(css("#map"), 3.0, 145.0)
  tab.pointer_up()
  camera.follow(Motion { x: 3.0, y: 145.0, dy: 25.0 })

  (layout, map) = (Layout(day, camera), tab.bounding_box(css("#map")))
  var hidden = 0, seen = 0
  for field in layout.fields {
    (from, to) = (layout.tags[12].center, layout.places[field])
    in_window = to + point(map.x, map.y)
    if depth_in(map, in_window) < 1.0 or layout.group_at(to) is not none { continue }
    covers = tab.bounding_boxes(css(".overlays, .zoomable-buttons, .toasts > *"))
    depth = covers.map(box => depth_in(box, in_window)).max() else -9.0
    if depth.abs() < 3.0 { continue }

    before = moves_made(tab)
    tab.point_at(css(".chart"), from.x, from.y)
    tab.pointer_down()
    tab.point_at(css(".chart"), to.x, to.y)
    if depth < 0.0 {
      expect depth_in(tab.bounding_box(css("#field-card")), in_window) < -10.0
    }

    tab.pointer_up()
    if depth > 0.0 {
      expect moves_made(tab) == before
      hidden += 1
    } else {
      expect text_of(tab, "#doing").contains(" {day.world.atlas.places[field].name}.")
      seen += 1
    }
  }

  expect hidden >= 2 and seen >= 4
}
