import test_tabs { BrowserTab, css, wait }
import ../helpers { camera_of, day_at, open_on_phone, tap_at, text_of }
import ../rules/helpers as rule_helpers { at, ember_meadow }
import ../rules/track { Point, point }
import ./layout { Layout }

with test_tabs

// Picks a bus by its tile at 10:15, which closes in on it.
fn close_in_on(tab: BrowserTab, group: Size) -> Layout {
  tab.tap("Bus {group + 1}")
  day = day_at(at(10, 15))
  var camera = camera_of(tab)
  camera.look_at(day.fleet.buses[group].point(day.world.atlas))
  Layout(day, camera)
}

// The pixel of the map that's these shares of the way across and down an element.
fn spot_on(tab: BrowserTab, target: Str, across: F64, down: F64) -> Point {
  (box, map) = (tab.bounding_box(target), tab.bounding_box(css("#map")))
  point(box.x - map.x + box.width * across, box.y - map.y + box.height * down)
}

test "a tap on a field's card puts it away, and a slip can still be taken back" {
  set_time_limit(300s)
  tab = open_on_phone(390, 800, at(10, 15))
  layout = close_in_on(tab, 11)
  for label in ["Send to Teasel Tor", "Hold a space"] { tab.tap(label) }
  tap_at(tab, layout.places[ember_meadow])
  tap_at(tab, spot_on(tab, css("#field-card span", text: "70% clear"), 0.5, 0.5))
  expect text_of(tab, "#doing").starts_with("Packing up to go to Ember Meadow.")
  expect text_of(tab, "#way-back") == "Go back to Teasel Tor, and hold its space again."
  expect tab.count(css("#field-card")) == 0 and text_of(tab, ".tile[aria-pressed=true] b") == "12"

  tab.tap("Take back")
  expect text_of(tab, "#call") == "It holds a space at Teasel Tor."
  expect text_of(tab, "#calls") == "5"
  for label in ["Let go of this bus", "Stop the clock for news", "Fast", "Play"] {
    tab.click(label)
  }

  wait(40s)
  expect text_of(tab, ".album h2") == "6,101 seconds of totality"
}
