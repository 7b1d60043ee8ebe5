import test_tabs { BrowserTab, TestColor, css, wait }
import ../helpers {
  brightness, camera_of, click_at, click_each, moves_made, open_game, point_at, text_of,
}
import ../rules/eclipse_one {
  at, damson_wood, day_at, fallow_sands, farrow, lark_tor, marten_pass, miller_acre, nettle_tor,
  teasel_tor,
}

with test_tabs

fn layout_at_dawn(tab: BrowserTab) -> Layout { Layout(day_at(0), camera_of(tab)) }

fn pick_up_bus_4(tab: BrowserTab, over: Point) {
  point_at(tab, layout_at_dawn(tab).tags[3].center)
  tab.pointer_down()
  point_at(tab, over)
}

test "pointing at a field tells its odds, its darkness and its spaces" {
  set_time_limit(120s)
  tab = open_game()
  point_at(tab, layout_at_dawn(tab).places[damson_wood])

  // It's 50.8 km off center, so the shadow reaches 86.1 km each way, and comes at 12:43:54.
  expect text_of(tab, "#field-card p span") == "46% clear"
  expect tab.texts(css("#field-card p"))[1..]
    == ["Dark for 6m 22s from 12:43", "4 of 4 spaces free now"]
  point_at(tab, point(300.0, 5.0))
  expect tab.count(css("#field-card")) == 0
}

test "clicking a bus and then a field sends it there, once" {
  set_time_limit(120s)
  tab = open_game()
  layout = layout_at_dawn(tab)
  click_at(tab, layout.places[damson_wood])
  expect moves_made(tab).is_empty()
  click_at(tab, layout.tags[3].center)
  click_at(tab, layout.places[damson_wood])
  click_at(tab, layout.places[damson_wood])
  expect moves_made(tab) == [:order(3, damson_wood)]

  // A click on the sea lets go of the bus.
  click_at(tab, point(300.0, 5.0))
  click_at(tab, layout.places[miller_acre])
  expect moves_made(tab) == [:order(3, damson_wood)]
}

test "a bus can be dragged to a field, with a warning if that's too far" {
  set_time_limit(120s)
  tab = open_game()
  layout = layout_at_dawn(tab)
  pick_up_bus_4(tab, layout.places[fallow_sands])
  expect text_of(tab, ".advice").ends_with("which is too late.")
  point_at(tab, layout.places[damson_wood])
  expect text_of(tab, ".advice").starts_with("Bus 4: Ready at 0")
  tab.pointer_up()
  expect moves_made(tab) == [:order(3, damson_wood)]
}

test "a drag that ends on a town, or is called off with Escape, sends nothing" {
  set_time_limit(120s)
  tab = open_game()
  layout = layout_at_dawn(tab)
  pick_up_bus_4(tab, layout.places[farrow])
  tab.pointer_up()
  pick_up_bus_4(tab, layout.places[damson_wood])
  tab.press("escape")
  tab.pointer_up()
  expect moves_made(tab).is_empty()
}

test "the clock waits while a bus is held" {
  set_time_limit(120s)
  tab = open_game()
  tab.click("Play")
  pick_up_bus_4(tab, point(300.0, 5.0))
  wait(2s)
  expect text_of(tab, "#clock") == "08:00"
  tab.pointer_up()
  wait(2s)
  expect text_of(tab, "#clock") > "08:03"
}

test "a field is still found after zooming, and panning from it sends nothing" {
  set_time_limit(120s)
  tab = open_game()
  click_at(tab, layout_at_dawn(tab).tags[3].center)
  tab.click("Zoom in")
  var zoomed = camera_of(tab)
  zoomed.zoom_by(2.0)
  spot = Layout(day_at(0), zoomed).places[marten_pass]
  point_at(tab, spot)
  tab.pointer_down()
  point_at(tab, spot + point(60.0, 0.0))
  tab.pointer_up()
  expect moves_made(tab).is_empty()
  click_at(tab, spot + point(60.0, 0.0))
  expect moves_made(tab) == [:order(3, marten_pass)]
}

test "a pinch that starts on a bus zooms the map, and sends nothing" {
  set_time_limit(120s)
  tab = open_game()
  layout = layout_at_dawn(tab)
  (tag, field) = (layout.tags[3].center, layout.places[damson_wood])
  tab.finger_down(css("#map"), tag.x, tag.y)
  tab.finger_down(css("#map"), field.x, field.y, finger: 2)
  tab.finger_move(css("#map"), tag.x - 60.0, tag.y + 60.0)
  tab.finger_up(finger: 2)
  tab.finger_up()
  expect moves_made(tab).is_empty() and not tab.is_disabled("Zoom out")
}

test "a field's card counts the rivals' spaces as taken too" {
  set_time_limit(120s)

  // By 12:26, buses 4 and 5 share Miller Acre's four spaces with two rivals.
  (tab, day) = (open_game(second: 16_000), day_at(16_000))
  expect day.fleet.buses[20..].count(bus => bus.is_parked_at(miller_acre)) == 2
  point_at(tab, Layout(day, camera_of(tab)).places[miller_acre])
  expect tab.texts(css("#field-card p"))[2] == "0 of 4 spaces free now"
}

test "the arrow keys pan a map that's zoomed in" {
  set_time_limit(120s)
  tab = open_game()
  tab.press_in("Zoom in", "enter")
  for _ in 0..3 { tab.press("shift+tab") }
  tab.press("left")

  // An arrow moves the map by a tenth of its width.
  var zoomed = camera_of(tab)
  zoomed.zoom_by(2.0)
  point_at(tab, Layout(day_at(0), zoomed).places[marten_pass] + point(zoomed.width / 10.0, 0.0))
  expect text_of(tab, "#field-card strong") == "Marten Pass"
}

// The pixel of the map that's at this point of the window.
fn from_window(tab: BrowserTab, x: F64, y: F64) -> Point {
  map = tab.bounding_box(css("#map"))
  point(x - map.x, y - map.y)
}

test "a drag from the picked bus's border takes that bus, and not the one behind it" {
  set_time_limit(120s)
  (x, group) = each((344.0, 5), (357.0, 6))
  tab = open_game(second: at(10, 15))
  tab.click("Bus 6")
  point_at(tab, from_window(tab, x, 334.0))
  tab.pointer_down()
  point_at(tab, layout_at_dawn(tab).places[nettle_tor])
  expect text_of(tab, "#field-card strong") == "Nettle Tor"
  tab.pointer_up()
  expect moves_made(tab) == [:order(group, nettle_tor)]
}

test "a click on the picked bus's border gives no order, but one on the field below it does" {
  set_time_limit(120s)
  tab = open_game(second: at(10, 15))
  click_each(tab, ["Bus 12", "Send to Teasel Tor", "Hold a space"])
  for (x, y) in [(555.0, 405.0), (542.0, 410.0)] { click_at(tab, from_window(tab, x, y)) }
  expect text_of(tab, "#call") == "It holds a space at Teasel Tor."
  expect moves_made(tab) == [:order(11, teasel_tor), :call(11, teasel_tor)]
  click_at(tab, from_window(tab, 542.0, 424.0))
  expect moves_made(tab)[2..] == [:order(11, lark_tor)]
}

fn is_green(color: TestColor) -> Bool { (color.r, color.g, color.b) == (110, 231, 183) }

// This goes by the canvas's own colors. The picked bus has a white border, and its neighbor, which
// it partly covers, is green.
test "a click picks the bus that's seen at that pixel, and gives no order" {
  set_time_limit(300s)
  (picked, neighbor, width) = each((5, 6, 1380), (6, 5, 1800), (5, 6, 1100))
  tab = open_game(second: at(10, 15))

  // On a coarser screen, a small bus's border is too thin to have a pixel that's wholly white.
  tab.resize(width, 860, pixel_ratio: if width < 1200 { 3.0 } else { 1.0 })
  wait(1s)
  layout = Layout(day_at(at(10, 15)), camera_of(tab))
  click_at(tab, layout.tags[picked].center)
  wait(1s)

  var seen = List<(Point, Size)>()
  for row in [-11.0, -5.0, 5.0, 10.0, 13.5] {
    start = layout.tags[picked].center + point(-24.0, row) * layout.unit
    length = (48.0 * layout.unit).to_int_clamped(0, 60)
    line = List.filled_by(length, x => point(start.x.floor() + F64(x) + 0.5, start.y.floor() + 0.5))
    colors = line.map(pixel => tab.color_at(css("#map"), pixel.x, pixel.y))
    left = colors.find_where(color => brightness(color) > 250) else panic("there's a border")
    right = colors.find_last_where(color => brightness(color) > 250) else left
    seen.extend([(line[left], picked), (line[right], picked)])
    if colors[..left].find_last_where(is_green) is some(x) { seen.push((line[x], neighbor)) }
    if colors[right..].find_where(is_green) is some(x) { seen.push((line[right + x], neighbor)) }
  }

  expect seen.any(((_, group)) => group == neighbor)
  for (pixel, group) in seen {
    click_at(tab, pixel)
    expect text_of(tab, ".tile[aria-pressed=true] b") == "{group + 1}"
    expect moves_made(tab).is_empty()
    if group != picked { click_at(tab, layout.tags[picked].center) }
  }
}

test "a press on a bus's border gives no order, even if a key picks another bus meanwhile" {
  set_time_limit(120s)
  tab = open_game(second: at(10, 15))
  tab.click("Bus 12")
  point_at(tab, from_window(tab, 555.0, 408.0))
  tab.pointer_down()
  tab.press("n")
  tab.pointer_up()
  expect text_of(tab, ".tile[aria-pressed=true] b") == "13" and moves_made(tab).is_empty()
}
