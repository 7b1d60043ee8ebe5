import test_tabs { css }
import ../helpers { open_game, text_of }
import ../rules/eclipse { landfall }
import ../rules/eclipse_one {
  at, bramble_ridge, call_at, damson_wood, day_at, fallow_sands, order_at, wren_farm,
}

with test_tabs

test "each tile has the odds at its bus's field, and what its group is doing" {
  set_time_limit(120s)
  tab = open_game()
  expect tab.texts(css(".odds"))[..7] == ["12%", "10%", "10%", "34%", "34%", "50%", "50%"]
  expect tab.texts(css(".caption")) == List.filled(20, "Driving")
}

test "a tile warns of a field that's too far, or that others will fill first" {
  set_time_limit(120s)

  // Bus 1 is sent across the continent, and bus 2 to a field whose two spaces are both booked.
  tab = open_game(second: 3600, moves: [
    order_at(3600, 0, fallow_sands),
    order_at(3600, 1, bramble_ridge),
  ])
  expect tab.texts(css(".caption"))[..3] == ["Too late", "No room", "Ready"]
}

test "the tiles count the seconds as the shadow passes, and they add up to the score" {
  set_time_limit(120s)
  (tab, day) = (open_game(second: landfall + 700), day_at(landfall + 700))
  tallies = tab.texts(css(".tally")).map(text => text.replace(" s", "").to_int() else -1)
  expect 8 <= tallies.size < 20 and tallies.sum() > 0
  expect tallies == day.fleet.buses[..tallies.size].map(bus => Int(bus.score))
  expect text_of(tab, "#score") == tallies.sum().with_commas()
}

test "a tile's bar shrinks as its group packs up" {
  set_time_limit(120s)

  // Bus 5's telescopes take 600 seconds to pack, and it has had 150 of them.
  tab = open_game(second: 6150, moves: [order_at(6000, 4, damson_wood)])
  share = tab.bounding_box(css("#tile-5 .gear")).width / tab.bounding_box(css("#tile-5")).width
  expect share.is_near(0.75, 0.01) and text_of(tab, "#tile-5 .caption") == "Packing"
}

test "a tile's corona goes out when its darkness ends" {
  set_time_limit(120s)
  (after_landfall, coronas) = each((642, 1), (644, 0))
  tab = open_game(second: landfall + after_landfall)
  expect tab.count(css("#tile-4 .seen")) == coronas
}

test "a holder's tile keeps its warning, and still says Held once its eclipse has come" {
  set_time_limit(120s)
  (second, caption) = each((14_400, "Too late"), (landfall + 1500, "0 s"))
  moves = [order_at(14_400, 0, wren_farm), call_at(14_400, 0, wren_farm)]
  tab = open_game(second: second, moves: moves)
  expect text_of(tab, "#tile-1 .held") == "Held" and text_of(tab, "#tile-1 .caption") == caption
}
