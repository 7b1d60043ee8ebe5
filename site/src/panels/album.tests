import test_tabs { css, wait }
import ../helpers { moves_made, open_game, text_of }
import ../rules/eclipse { landfall }
import ../rules/eclipse_one { damson_wood, day_at, order_at }

with test_tabs

// With no orders, the first eclipse scores 5,711. This throws away 344 of bus 5's seconds.
const blunder = order_at(landfall + 299, 4, damson_wood)

test "the album opens as the shadow leaves, and its figures add up" {
  set_time_limit(120s)
  tab = open_game(second: day_length - 20, moves: [blunder])
  expect tab.count(css(".album")) == 0
  tab.click("Play")
  wait(2s)
  expect text_of(tab, ".album h2") == "5,367 seconds of totality"
  expect text_of(tab, "#verdict")
    == "13 of 20 groups scored. They'd have had 344 seconds more by keeping to the brochure."
  expect tab.texts(css(".print b")).sum(text => text.replace(" s", "").to_int() else -9999) == 5367

  rivals = day_at(day_length, moves: [blunder]).fleet.buses[20..].sum(bus => bus.score) * 20 / 56
  expect tab.texts(css(".album dd")) == ["5,711 s", "{rivals.with_commas()} s", "5,367 s"]

  tab.click("Photograph from bus 5, 100 seconds")
  expect text_of(tab, "dialog .account") == "100 s seen, 344 s not unpacked"
  tab.press("escape")
  tab.click("Back to the map")
  tab.click("Album")
  expect tab.count(css(".album canvas")) == 20
}

test "a better day replaces the best score, and a worse one doesn't" {
  set_time_limit(120s)
  (best, shown) = each(("6000", "6,000 s"), ("5000", "5,367 s"))
  tab = open_game(second: day_length - 20, moves: [blunder])
  if each(true, false) {
    tab.store(:local, "bests", `[{"seed":1,"score":` + best + `},{"seed":2,"score":7000}]`)
  } else {
    tab.store(:local, "best/1", `{"seed":1,"score":` + best + `}`)
    tab.store(:local, "best/2", `{"seed":2,"score":7000}`)
  }

  tab.click("Play")
  wait(2s)
  expect tab.texts(css(".album dd"))[2] == shown
}

test "trying again clears the day, even after a reload" {
  set_time_limit(120s)
  tab = open_game(second: day_length, moves: [blunder])
  tab.click("Try this eclipse again")
  expect text_of(tab, "#clock") == "08:00" and text_of(tab, "#score") == "0"
  expect tab.count(css("nav canvas")) == 0 and tab.count(css(".album")) == 0
  tab.reload()
  expect text_of(tab, "#clock") == "08:00" and moves_made(tab).is_empty()
  expect text_of(tab, ".title p") == "Eclipse 1, over Tessaly"
}

test "leaving a day that's under way asks first, and the address names the new eclipse" {
  set_time_limit(120s)
  tab = open_game(second: 3600)
  tab.click("Menu")
  tab.click("Another eclipse")
  tab.click("Keep playing")
  expect text_of(tab, "#clock") == "09:00"
  tab.click("Menu")
  tab.click("Another eclipse")
  tab.click("Give it up")
  number = tab.address().cut('=').1 else ""
  expect number != "1" and text_of(tab, ".title p").starts_with("Eclipse {number}, over ")
  expect text_of(tab, "#clock") == "08:00"
}

test "the score is compared with the brochure's" {
  expect comparison(10, 9) == "Your orders won them 1 second more than the brochure would have."
  expect comparison(9, 9) == "That's just what the brochure would have given them."
}
