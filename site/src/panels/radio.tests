import test_tabs { css, wait }
import ../helpers { day_at, open_game, orders_given, text_of }
import ../rules/day { Order }

with test_tabs

test "the clock stops at a new forecast, and the odds change" {
  set_time_limit(120s)
  tab = open_game(second: 2500)
  before = tab.texts(css(".odds"))
  tab.click("Sky now")
  tab.click("Play")
  wait(3s)
  expect text_of(tab, "#clock") == "08:45" and tab.is_visible("Play")
  expect tab.texts(css("aside ol span")) == ["Forecast 2 of 6 is in."]
  expect text_of(tab, "#bulletin") == "2 of 6" and tab.texts(css(".odds")) != before
  expect text_of(tab, ".overlays [aria-pressed=true]") == "Forecast"
}

test "with the switch off, the clock runs on through the news" {
  set_time_limit(120s)
  tab = open_game(second: 2500)
  tab.click("Stop the clock for news")
  tab.click("Play")
  wait(3s)
  expect text_of(tab, "#clock") > "08:48" and tab.is_visible("Pause")
  expect tab.texts(css("aside ol span")) == ["Forecast 2 of 6 is in."]
}

test "a bus that's turned away says where it's going, and can be sent elsewhere" {
  set_time_limit(120s)

  // Buses 6 and 7 fill Bramble Ridge, and then bus 4 comes to its gate.
  orders = [Order { second: 2800, group: 3, field: 17 }]
  refusal = day_at(9000, orders: orders).news
      .first_where(news => news.event is :turned_away(3, 17, _))
    else panic("bus 4 is turned away")
  tab = open_game(second: refusal.second - 100, orders: orders)
  tab.click("Play")
  wait(2s)
  expect tab.is_visible("Play") and text_of(tab, "#tile-4 .caption") == "Diverted"

  // Teasel Tor is 42 km away, and the next nearest is Miller Acre at 51.
  expect text_of(tab, "li.trouble button")
    == "Bramble Ridge is full. Bus 4 is heading for Teasel Tor."
  tab.click("Show bus 4")
  expect text_of(tab, "#doing")
    .starts_with("Turned away from Bramble Ridge, and driving to Teasel Tor.")
  tab.click("Send to Damson Wood")
  expect text_of(tab, "#doing").starts_with("Driving to Damson Wood.")
  expect orders_given(tab) == [(3, 17), (3, 13)]
}
