import test_tabs { css }
import ../helpers { open_game, orders_given, text_of }
import ../rules/eclipse { landfall }

with test_tabs

// Bus 10 is at Pewter Acre by 10:40, when the fourth forecast is out.
const mid_morning = 9600

test "the table lists the best fields first, and a click on one sends the bus" {
  set_time_limit(120s)
  tab = open_game(second: mid_morning)
  tab.click("Bus 10")
  expect text_of(tab, "aside h2") == "University Solar Lab"
  expect text_of(tab, "#gear") == "Observatory: 32 min to unpack"
  expect text_of(tab, "#doing") == "At Pewter Acre. Unpacked and ready."
  expect tab.texts(css("td .name"))[..3] == ["Ember Meadow", "Marten Pass", "Finch Tor"]

  // Marten Pass is 55.3 km off center, which gives 370 seconds, and 76% of those is 282.
  expect tab.texts(css("tbody td:not(:first-child)"))[3..6] == ["76%", "370 s", "282 s"]
  expect tab.texts(css("td small"))[1] == "25 min spare · 2 free"
  tab.click("Send to Marten Pass")
  expect orders_given(tab) == [(9, 23)]
  expect text_of(tab, "#doing").starts_with("Packing up to go to Marten Pass. Ready at 12:22")
  expect text_of(tab, "[aria-current=true] .name") == "Marten Pass"
  expect text_of(tab, "#tile-10 .odds") == "76%"

  // The clock hasn't run, so nothing has been packed yet.
  tab.click("Send to Pewter Acre")
  expect text_of(tab, "#doing") == "At Pewter Acre. Unpacked and ready."
}

test "the arrows go round the buses, and the cross goes back to the briefing" {
  set_time_limit(120s)
  tab = open_game()
  tab.click("Bus 20")
  tab.click("Next bus")
  expect text_of(tab, "aside h2") == "Baily's Beadworkers"
  tab.click("Previous bus")
  expect text_of(tab, "aside h2") == "Year Six Science Club"
  tab.click("Let go of this bus")
  expect text_of(tab, "#bulletin") == "1 of 6"
}

test "the briefing's outlook is the sum of what each group's own field is worth" {
  set_time_limit(120s)
  tab = open_game(second: mid_morning)
  outlook = text_of(tab, "#outlook")
  var sum = 0
  for number in 1..=20 {
    tab.click("Bus {number}")
    sum += (text_of(tab, "tr:has([aria-current=true]) strong").replace(" s", "").to_int()
      else -9999)
  }

  expect outlook == "{sum.with_commas()} s"
}

test "a group whose darkness has just ended isn't called too late" {
  set_time_limit(120s)

  // Miller Acre is dark until 643 seconds after landfall.
  tab = open_game(second: landfall + 650)
  tab.click("Bus 4")
  expect text_of(tab, "#tile-4 .tally") == "444 s"
  expect text_of(tab, "#doing") == "At Miller Acre. Unpacked and ready."
}
