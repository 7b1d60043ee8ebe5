import test_tabs { css }
import ../helpers { click_each, open_game, text_of }

with test_tabs

test "the brochure's prompt goes with the first order" {
  set_time_limit(120s)
  tab = open_game()
  expect text_of(tab, ".prompt").starts_with("Each bus is making for the field in the brochure.")
  click_each(tab, ["Bus 4", "Send to Damson Wood", "Let go of this bus"])
  expect text_of(tab, "#clock") == "08:00" and tab.is_visible("Find twenty gaps in the clouds")
  expect tab.count(css(".prompt")) == 0
}

test "with no orders, the brochure's prompt goes at 08:01" {
  set_time_limit(120s)
  (second, time, prompts) = each((59, "08:00", 1), (60, "08:01", 0))
  tab = open_game(second: second)
  expect text_of(tab, "#clock") == time and tab.count(css(".prompt")) == prompts
}

test "a call leaves the brochure's prompt up, since it's still true" {
  set_time_limit(120s)
  tab = open_game()
  click_each(tab, ["Bus 4", "Hold a space", "Let go of this bus"])
  expect text_of(tab, "#calls") == "5" and tab.count(css(".prompt")) == 1
}

test "taking the first order back doesn't bring the prompt back, even after a reload" {
  set_time_limit(120s)
  tab = open_game()
  click_each(tab, ["Bus 1", "Send to Gorse Cove", "Take back", "Let go of this bus"])
  expect tab.is_visible("Find twenty gaps in the clouds") and tab.count(css(".prompt")) == 0
  tab.reload()
  expect tab.is_visible("Find twenty gaps in the clouds") and tab.count(css(".prompt")) == 0
}
