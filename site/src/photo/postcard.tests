import test_tabs { css, wait }
import ../helpers { open_game, text_of }
import ../rules/eclipse { landfall }
import ../rules/eclipse_one { damson_wood, order_at }

with test_tabs

test "the desk shows each photograph as it comes in" {
  set_time_limit(120s)

  // Bus 1's darkness ends 324 seconds after landfall, and it sends its photograph 15 later.
  tab = open_game(second: landfall + 320)
  expect tab.count(css(".postcard")) == 0
  tab.click("Play")
  wait(1500ms)
  expect text_of(tab, ".from") == "Bus 1, Baily's Beadworkers · Clover Cove, 12:41"
  expect text_of(tab, ".account") == "0 s seen, 440 s under cloud"
}

test "a group that has finished shows its photograph, and takes no more orders" {
  set_time_limit(120s)
  tab = open_game(second: landfall + 900)
  tab.click("Bus 4")
  expect text_of(tab, ".from") == "Bus 4, The Honeymooners · Miller Acre, 12:47"
  expect text_of(tab, ".account") == "444 s seen" and tab.count(css("table")) == 0
  tab.click("Bus 20")
  expect tab.count(css("table")) == 1 and tab.count(css(".postcard")) == 0
}

test "a group that's told to pack up in the dark loses the rest of it" {
  set_time_limit(120s)

  // Miller Acre is dark from 199 seconds after landfall.
  tab = open_game(second: landfall + 900, moves: [order_at(landfall + 299, 4, damson_wood)])
  tab.click("Bus 5")
  expect text_of(tab, ".account") == "100 s seen, 344 s not unpacked"
  expect text_of(tab, "q") == "Who packs up in the middle of totality?"
}

test "an enlarged photograph holds the clock, and can be saved" {
  set_time_limit(120s)
  tab = open_game(second: landfall + 900)
  tab.click("Bus 4")
  tab.click("Play")
  tab.click("Enlarge the photograph from bus 4")
  wait(5s)
  expect text_of(tab, "#clock") == "12:55"
  tab.click("Save the photograph")
  expect test_tabs.becomes_true(5s, () => tab.downloads().size == 1)
  expect tab.downloads()[0].name == "eclipse-1-bus-4.png"
  tab.click("Close")
  wait(3s)
  expect text_of(tab, "#clock") == "12:56"
}
