import test_tabs { css, wait }
import ../helpers { moves_made, open_game, text_of }
import ../rules/eclipse_one {
  at, bramble_ridge, damson_wood, day_at, kiln_tor, order_at, teasel_tor,
}

with test_tabs

test "the clock stops at a new forecast, and the odds change" {
  set_time_limit(120s)
  tab = open_game(second: 2500)
  before = tab.texts(css(".odds"))
  tab.click("Sky now")
  tab.click("Play")
  wait(3s)
  expect text_of(tab, "#clock") == "08:45" and tab.is_visible("Play")
  expect tab.texts(css("aside ol span")) == ["Forecast 2 of 6 is in."]
  expect text_of(tab, "#bulletin") == "2 of 6" and tab.texts(css(".odds")) != before
  expect text_of(tab, ".overlays [aria-pressed=true]") == "Forecast"
}

test "a forecast's toast offers nothing to press but its cross, even to the keyboard" {
  set_time_limit(120s)
  tab = open_game(second: 2650)
  tab.press("space")
  wait(1s)
  expect tab.texts(css(".toast > *")) == ["Forecast 2 of 6 is in.", "×"]
}

test "with the switch off, the clock runs on through the news" {
  set_time_limit(120s)
  tab = open_game(second: 2500)
  tab.click("Stop the clock for news")
  tab.click("Play")
  wait(3s)
  expect text_of(tab, "#clock") > "08:48" and tab.is_visible("Pause")
  expect tab.texts(css("aside ol span")) == ["Forecast 2 of 6 is in."]
}

test "a bus that's turned away says where it's going, and can be sent elsewhere" {
  set_time_limit(120s)

  // Buses 6 and 7 fill Bramble Ridge, and then bus 4 comes to its gate.
  moves = [order_at(2800, 3, bramble_ridge)]
  refusal = day_at(9000, moves: moves).news
      .first_where(news => news.event is :turned_away(3, eclipse_one.bramble_ridge, _))
    else panic("bus 4 is turned away")
  tab = open_game(second: refusal.second - 100, moves: moves)
  tab.click("Play")
  wait(2s)
  expect tab.is_visible("Play") and text_of(tab, "#tile-4 .caption") == "Diverted"

  // Teasel Tor is 42 km away, and the next nearest is Miller Acre at 51.
  expect tab.texts(css("li.trouble button")) == [
    "Bramble Ridge is full. Bus 4 is heading for Teasel Tor.",
    "Bus 4 will find no room at Bramble Ridge.",
  ]

  tab.click("Show bus 4")
  expect text_of(tab, "#doing")
    .starts_with("Turned away from Bramble Ridge, and driving to Teasel Tor.")
  tab.click("Send to Damson Wood")
  expect text_of(tab, "#doing").starts_with("Driving to Damson Wood.")
  expect moves_made(tab) == [:order(3, bramble_ridge), :order(3, damson_wood)]
}

test "a warning stops the clock, and both its toast and its line lead to the bus" {
  set_time_limit(120s)
  warning = "Bus 12 will find no room at Teasel Tor."
  moves = [order_at(at(10, 15), 11, teasel_tor)]
  tab = open_game(second: at(10, 29), moves: moves)
  tab.click("Play")
  wait(2s)
  expect text_of(tab, "#clock") == "10:31" and tab.is_visible("Play")
  expect text_of(tab, "li.trouble time") == "10:31" and text_of(tab, "li.trouble button") == warning
  expect text_of(tab, "#tile-12 .caption") == "No room" and tab.has_text(css(".toasts"), warning)
  tab.click(each("Show bus 12", warning))
  expect text_of(tab, "aside h2") == "Shadow Band Brass Band"
}

test "with the switch off, the clock runs on through warnings, which come lower number first" {
  set_time_limit(120s)
  moves = [11, 9].map(group => order_at(at(10, 15), group, kiln_tor))
  tab = open_game(second: at(10, 15), moves: moves)
  tab.click("Stop the clock for news")
  tab.click("Play")
  wait(2s)
  expect text_of(tab, "#clock") > "10:18" and tab.is_visible("Pause")
  expect tab.texts(css("li.trouble button")).reversed()
    == ["Bus 10 will find no room at Kiln Tor.", "Bus 12 will find no room at Kiln Tor."]
}
