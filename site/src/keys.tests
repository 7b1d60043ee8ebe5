import test_tabs { css, wait }
import ./helpers { click_each, moves_made, open_game, press_each, text_of }
import ./rules/eclipse_one { clover_cove, gorse_cove }

with test_tabs

test "the game can be played from the keyboard" {
  set_time_limit(120s)
  tab = open_game()
  tab.press("n")
  tab.press("n")
  expect text_of(tab, "aside h2") == "Puzzled Birdwatchers"
  tab.press("b")
  tab.press_in("Send to Gorse Cove", "enter")
  expect moves_made(tab) == [:order(0, gorse_cove)]
  tab.press("s")
  expect text_of(tab, ".overlays [aria-pressed=true]") == "Sky now"
  tab.press("escape")
  expect text_of(tab, "#bulletin") == "1 of 6" and tab.count(css("#field-card")) == 0
}

test "Space works the clock just once, even while its button has the focus" {
  set_time_limit(120s)
  tab = open_game()
  tab.click("Play")
  tab.press("space")
  expect tab.is_visible("Play")
  tab.press("space")
  expect tab.is_visible("Pause")
}

test "the clock waits while the help is open" {
  set_time_limit(120s)
  tab = open_game()
  tab.press("space")
  tab.press("?")
  wait(2s)
  expect text_of(tab, "#clock") == "08:00"
  tab.click("Got it")
  wait(2s)
  expect text_of(tab, "#clock") > "08:03"
}

test "H spends no call with no bus picked, or while the help or the menu is open" {
  set_time_limit(120s)
  tab = open_game()
  press_each(tab, ["h", "n", "?", "h"])
  expect tab.has_text(css(".help"), "Calls. You have six a day.")
  tab.click("Got it")
  tab.click("Menu")
  tab.press("h")
  expect text_of(tab, "#calls") == "6"
}

test "U takes nothing back with no bus picked, or while the help or the menu is open" {
  set_time_limit(120s)
  tab = open_game()
  click_each(tab, ["Bus 1", "Send to Gorse Cove", "Let go of this bus"])
  press_each(tab, ["u", "n", "?", "u"])
  click_each(tab, ["Got it", "Menu"])
  tab.press("u")
  expect moves_made(tab) == [:order(0, gorse_cove)]
  press_each(tab, ["escape", "u"])
  expect moves_made(tab) == [:order(0, gorse_cove), :take_back(0, clover_cove)]
}
