import test_tabs { BrowserTab, css, wait }
import ../helpers { click_each, moves_made, open_game, press_each, text_of }
import ../rules/eclipse { landfall }
import ../rules/eclipse_one {
  at, call_at, ember_meadow, gorse_cove, lark_tor, marten_pass, order_at, teasel_tor, yarrow_ridge,
}

with test_tabs

// Bus 10 is at Pewter Acre by 10:40, when the fourth forecast is out.
const mid_morning = 9600

test "the table lists the best fields first, and a click on one sends the bus" {
  set_time_limit(120s)
  tab = open_game(second: mid_morning)
  tab.click("Bus 10")
  expect text_of(tab, "aside h2") == "University Solar Lab"
  expect text_of(tab, "#gear") == "Observatory: 32 min to unpack"
  expect text_of(tab, "#doing") == "At Pewter Acre. Unpacked and ready."
  expect tab.texts(css("td .name"))[..3] == ["Ember Meadow", "Marten Pass", "Finch Tor"]

  // Marten Pass is 55.3 km off center, which gives 370 seconds, and 76% of those is 282.
  expect tab.texts(css("tbody td:not(:first-child)"))[3..6] == ["76%", "370 s", "282 s"]
  expect tab.texts(css("td small"))[1] == "25 min spare · 2 free"
  tab.click("Send to Marten Pass")
  expect moves_made(tab) == [:order(9, marten_pass)]
  expect text_of(tab, "#doing").starts_with("Packing up to go to Marten Pass. Ready at 12:22")
  expect text_of(tab, "[aria-current=true] .name") == "Marten Pass"
  expect text_of(tab, "#tile-10 .odds") == "76%"

  // The clock hasn't run, so nothing has been packed yet.
  tab.click("Send to Pewter Acre")
  expect text_of(tab, "#doing") == "At Pewter Acre. Unpacked and ready."
}

test "the arrows go round the buses, and the cross goes back to the briefing" {
  set_time_limit(120s)
  tab = open_game()
  tab.click("Bus 20")
  tab.click("Next bus")
  expect text_of(tab, "aside h2") == "Baily's Beadworkers"
  tab.click("Previous bus")
  expect text_of(tab, "aside h2") == "Year Six Science Club"
  tab.click("Let go of this bus")
  expect text_of(tab, "#bulletin") == "1 of 6"
}

test "the briefing's outlook is the sum of what each group's own field is worth" {
  set_time_limit(120s)
  tab = open_game(second: mid_morning)
  outlook = text_of(tab, "#outlook")
  var sum = 0
  for number in 1..=20 {
    tab.click("Bus {number}")
    sum += (text_of(tab, "tr:has([aria-current=true]) strong").replace(" s", "").to_int()
      else -9999)
  }

  expect outlook == "{sum.with_commas()} s"
}

test "a group whose darkness has just ended isn't called too late" {
  set_time_limit(120s)

  // Miller Acre is dark until 643 seconds after landfall.
  tab = open_game(second: landfall + 650)
  tab.click("Bus 4")
  expect text_of(tab, "#tile-4 .tally") == "444 s"
  expect text_of(tab, "#doing") == "At Miller Acre. Unpacked and ready."
}

// The note and the worth of the field that the picked bus is heading for.
fn own_row(tab: BrowserTab) -> Text {
  text_of(tab, "tr:has([aria-current=true]) :is(small, strong)")
}

test "the button or H holds a space, and the tile says so until the bus has parked" {
  set_time_limit(120s)
  moves = [order_at(at(10, 15), 11, teasel_tor)]
  tab = open_game(second: at(10, 31), moves: moves)
  expect text_of(tab, ".calls") == "6 calls left"
  tab.click("Bus 12")
  expect text_of(tab, "#call") == "Spend a call to be sure of a space at Teasel Tor."
  expect text_of(tab, "#tile-12 .caption") == "No room" and tab.count(css(".tile .held")) == 0
  if each(true, false) { tab.click("Hold a space") } else { tab.press("h") }
  expect text_of(tab, "#calls") == "5"
    and text_of(tab, "#call") == "It holds a space at Teasel Tor."
  expect text_of(tab, "#tile-12 .held") == "Held" and tab.count(css(".tile .held")) == 1
  expect text_of(tab, "#tile-12 .caption") == "Driving"

  tab.click("Let go of this bus")
  tab.click("Stop the clock for news")
  tab.click("Fast")
  tab.click("Play")
  wait(11s)
  expect text_of(tab, "#clock") > "12:12" and tab.count(css(".tile .held")) == 0
}

test "the panel says why a call is refused, and none is spent" {
  set_time_limit(120s)
  tab = open_game(second: at(10, 15))
  tab.click("Bus 12")
  tab.click("Send to Kiln Tor")
  tab.press("h")
  expect text_of(tab, "#call") == "Kiln Tor has no room now."
  expect own_row(tab) == "No room|0 s"
  tab.click("Bus 13")
  tab.press("h")
  expect text_of(tab, "#call") == "It's already parked at Ember Meadow."
  expect text_of(tab, "#calls") == "6" and tab.count(css(".tile .held")) == 0
}

test "the calls run out after six" {
  set_time_limit(120s)
  tab = open_game()
  var counts = List<Text>()
  for _ in 1..=7 {
    press_each(tab, ["n", "h", "h"])
    counts.push(text_of(tab, "#calls"))
  }

  expect counts == ["5", "4", "3", "2", "1", "0", "0"]
  expect text_of(tab, "#call") == "You have no calls left." and tab.count(css(".tile .held")) == 6
}

test "a group that has sent its photograph takes no call" {
  set_time_limit(120s)
  tab = open_game(second: landfall + 700)
  tab.click("Bus 1")
  tab.press("h")
  expect text_of(tab, "#call") == "Its photograph has gone, so it takes no orders or calls."
  expect text_of(tab, "#calls") == "6"
}

test "the table says where a call would win a space, and the card counts it once it's held" {
  set_time_limit(120s)
  tab = open_game(second: at(10, 15))
  click_each(tab, ["Bus 6", "Send to Yarrow Ridge", "Bus 12"])
  expect text_of(tab, "[aria-label='Send to Yarrow Ridge'] small") == "No room unless held"
  tab.click("Send to Yarrow Ridge")
  expect own_row(tab) == "No room unless held|0 s" and tab.is_visible("1 of 2 spaces free now")
  tab.click("Bus 6")
  expect own_row(tab) == "No room unless held|0 s"

  // Yarrow Ridge has 324 seconds of darkness, and odds of 83%.
  click_each(tab, ["Bus 12", "Hold a space"])
  expect own_row(tab) == "44 min spare · 1 free|268 s"
  tab.hover("Send to Yarrow Ridge")
  expect tab.is_visible("0 of 2 spaces free now, 1 held")
  tab.click("Bus 6")
  tab.press("h")
  expect own_row(tab) == "No room|0 s" and text_of(tab, "#calls") == "5"

  click_each(tab, ["Bus 12", "Send to Lark Tor", "Bus 6", "Hold a space"])
  expect text_of(tab, ".tile:has(.held) b") == "6" and text_of(tab, "#calls") == "4"
}

test "with no calls left, the table says just No room" {
  set_time_limit(120s)
  (calls, note) = each((5, "No room unless held|0 s"), (6, "No room|0 s"))

  // A replay holds each bus's space where it's heading, whichever field its call names.
  moves = List.filled_by(calls, group => call_at(0, group, gorse_cove))
  tab = open_game(second: at(10, 15), moves: moves + [order_at(at(10, 15), 11, yarrow_ridge)])
  tab.click("Bus 12")
  expect own_row(tab) == note
}

// Whether "Take back" is offered, and what the panel says beside it.
fn way_back(tab: BrowserTab) -> (Bool, Text) {
  (tab.attribute("Take back", "aria-disabled") != "true", text_of(tab, "#way-back"))
}

test "the button or U takes back an order, and then there's nothing more to take back" {
  set_time_limit(120s)
  tab = open_game(second: at(10, 15))
  click_each(tab, ["Bus 12", "Send to Teasel Tor"])
  expect way_back(tab) == (true, "Go back to Lark Tor.")
  expect text_of(tab, "#tile-12 .caption") == "Packing"
  if each(true, false) { tab.click("Take back") } else { tab.press("u") }
  expect text_of(tab, "#tile-12 .caption") == "Ready"
  expect way_back(tab) == (false, "Its last order has been taken back already.")
  press_each(tab, ["u", "n", "u"])
  expect way_back(tab) == (false, "It has had no order to take back.")
  expect moves_made(tab) == [:order(11, teasel_tor), :take_back(11, lark_tor)]
}

test "a group that's half packed goes back to unpacking" {
  set_time_limit(120s)
  moves = [order_at(at(10, 15), 11, teasel_tor)]
  tab = open_game(second: at(10, 18), moves: moves)
  click_each(tab, ["Bus 12", "Take back"])
  expect text_of(tab, "#tile-12 .caption") == "Unpacking"
  expect text_of(tab, "#doing").starts_with("Unpacking at Lark Tor. Ready at 10:24,")
}

test "Held goes with a slip, and comes back when that's taken back" {
  set_time_limit(120s)
  moves = [order_at(at(10, 15), 11, teasel_tor)]
  tab = open_game(second: at(10, 31), moves: moves)
  click_each(tab, ["Bus 12", "Hold a space", "Send to Ember Meadow"])
  expect tab.count(css(".tile .held")) == 0
  expect way_back(tab) == (true, "Go back to Teasel Tor, and hold its space again.")
  tab.click("Take back")
  expect text_of(tab, "#tile-12 .held") == "Held" and text_of(tab, "#calls") == "5"
}

test "a hold at the mistaken field ends, and its call stays spent" {
  set_time_limit(120s)
  tab = open_game(second: at(10, 15))
  click_each(tab, ["Bus 12", "Send to Teasel Tor", "Hold a space", "Take back"])
  expect text_of(tab, "#doing") == "At Lark Tor. Unpacked and ready."
  expect tab.count(css(".tile .held")) == 0 and text_of(tab, "#calls") == "5"
}

test "each bus has its own last order, and picking its field again isn't one" {
  set_time_limit(120s)
  tab = open_game(second: at(10, 15))
  tab.click("Bus 12")
  for field in ["Teasel Tor", "Marten Pass", "Ember Meadow", "Ember Meadow"] {
    tab.click("Send to {field}")
  }

  click_each(tab, ["Bus 6", "Send to Yarrow Ridge", "Bus 12", "Take back"])
  tab.press("u")
  expect text_of(tab, "[aria-current=true] .name") == "Marten Pass"
  click_each(tab, ["Bus 6", "Take back"])
  expect text_of(tab, "#doing") == "At Bramble Ridge. Unpacked and ready."
}

test "the panel says when a held space has gone, and offers it again once it's free" {
  set_time_limit(120s)
  tab = open_game(second: at(10, 15))
  click_each(tab, ["Bus 12", "Send to Yarrow Ridge", "Hold a space", "Send to Ember Meadow"])
  click_each(tab, ["Bus 6", "Send to Yarrow Ridge", "Hold a space", "Bus 12"])
  tab.press("u")
  expect way_back(tab) == (false, "Yarrow Ridge has no room now for the space it held.")
  expect text_of(tab, "[aria-current=true] .name") == "Ember Meadow"
  click_each(tab, ["Bus 6", "Take back", "Bus 12", "Take back"])
  expect text_of(tab, "#call") == "It holds a space at Yarrow Ridge."
  expect text_of(tab, ".tile:has(.held) b") == "12" and text_of(tab, "#calls") == "4"
}

test "the panel says why a bus that was turned away can't go back" {
  set_time_limit(120s)
  moves = [order_at(at(10, 15), 11, teasel_tor)]
  tab = open_game(second: at(12, 13), moves: moves)
  tab.click("Bus 12")
  tab.press("u")
  expect way_back(tab) == (false, "It has been turned away since its last order.")
  expect text_of(tab, "#doing")
    .starts_with("Turned away from Teasel Tor, and driving to Marten Pass.")
}

test "the panel says why a group that has sent its photograph can't go back" {
  set_time_limit(120s)
  moves = [order_at(landfall, 0, ember_meadow)]
  tab = open_game(second: landfall + 700, moves: moves)
  tab.click("Bus 1")
  tab.press("u")
  expect way_back(tab) == (false, "It's too late, since its photograph has gone.")
  expect moves_made(tab) == [:order(0, ember_meadow)]
}
