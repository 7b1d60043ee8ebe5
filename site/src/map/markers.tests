import test_tabs { BrowserTab, css, wait }
import ../helpers { brightness, camera_of, click_each, open_game }
import ../rules/eclipse { landfall }
import ../rules/eclipse_one {
  at, bramble_ridge, clover_cove, day_at, flint_glade, lark_tor, miller_acre, pewter_acre,
  plover_ridge, yarrow_ridge,
}

with test_tabs

fn color_at(tab: BrowserTab, pixel: Point) -> (Int, Int, Int) {
  color = tab.color_at(css("#map"), pixel.x, pixel.y)
  (color.r, color.g, color.b)
}

// The color that a pixel is nearest to, since a thin line is blended with what's behind it.
fn nearest(color: (Int, Int, Int), choices: [(Str, (Int, Int, Int))]) -> Text {
  best = choices.min_by(
    ((_, (r, g, b))) => (r - color.0).abs() + (g - color.1).abs() + (b - color.2).abs()
  )
  best?.0 else ""
}

// Whose each piece of a field's ring seems to be, clockwise from the top.
fn ring_of(tab: BrowserTab, day: Day, field: Size) -> List<Text> {
  layout = Layout(day, camera_of(tab))
  palette = [
    ("ours", (255, 197, 61)), ("rival", (183, 156, 255)), ("held", (255, 255, 255)),
    ("free", (59, 71, 96)),
  ]
  spaces = day.world.atlas.places[field].spaces
  List.filled_by(spaces, piece => {
    angle = (F64(piece) + 0.5) * tau / F64(spaces)
    pixel = layout.places[field] + point(angle.sin(), -angle.cos()) * 12.5 * layout.unit
    nearest(color_at(tab, pixel), palette)
  })
}

test "each field's ring shows who has its spaces" {
  set_time_limit(120s)
  (tab, day) = (open_game(second: 14_000), day_at(14_000))
  fields = [
    clover_cove,
    plover_ridge,
    miller_acre,
    flint_glade,
    bramble_ridge,
    yarrow_ridge,
    pewter_acre,
  ]
  for field in fields {
    pieces = ring_of(tab, day, field)
    expect pieces.count(piece => piece == "ours")
      == day.fleet.buses[..20].count(bus => bus.is_parked_at(field))
    expect pieces.count(piece => piece == "rival")
      == day.fleet.buses[20..].count(bus => bus.is_parked_at(field))
  }
}

test "a held space is white in the ring from the moment of the call, as the key says" {
  set_time_limit(120s)
  (tab, day) = (open_game(second: at(10, 15)), day_at(at(10, 15)))
  expect ring_of(tab, day, yarrow_ridge) == ["rival", "free"]
  expect tab.has_text(css("aside ul"), "A white piece is a space that's held")
  click_each(tab, ["Bus 12", "Send to Yarrow Ridge", "Bus 12"])
  wait(1s)
  tab.press("h")
  wait(1s)
  expect ring_of(tab, day, yarrow_ridge) == ["rival", "held"]
}

test "just the jammed roads are red" {
  set_time_limit(120s)
  (tab, day) = (open_game(second: 14_000), day_at(14_000))
  camera = camera_of(tab)
  expect day.traffic.flows.has(:jammed)
  for index, road in day.world.atlas.roads {
    is_red = [0.4, 0.5, 0.6].any(share => {
      (r, g, _) =
        color_at(tab, camera.to_screen(day.world.atlas.point_along(index, road.from, share)))
      r > 200 and g < 100
    })

    expect is_red == (day.traffic.flows[index] == :jammed)
  }
}

test "a field glows while its group is scoring, and not while it's under cloud" {
  set_time_limit(120s)

  // The shadow is over both Pewter Acre, which is clear, and Lark Tor, which isn't.
  (tab, day) = (open_game(second: landfall + 800), day_at(landfall + 800))
  layout = Layout(day, camera_of(tab))
  below = point(0.0, 18.0 * layout.unit)
  (clear, cloudy) = (layout.places[pewter_acre] + below, layout.places[lark_tor] + below)
  expect brightness(tab.color_at(css("#map"), clear.x, clear.y)) > 130
  expect brightness(tab.color_at(css("#map"), cloudy.x, cloudy.y)) < 90
}

test "a field is blue if it's likely to be clear, and gray if it isn't" {
  set_time_limit(120s)
  (tab, day) = (open_game(second: 14_000), day_at(14_000))
  layout = Layout(day, camera_of(tab))
  above_number = point(0.0, -7.5 * layout.unit)

  // The last forecast gives Bramble Ridge 99%, and Clover Cove 1%.
  expect color_at(tab, layout.places[bramble_ridge] + above_number) == (10, 124, 240)
  expect color_at(tab, layout.places[clover_cove] + above_number) == (96, 104, 120)
}
