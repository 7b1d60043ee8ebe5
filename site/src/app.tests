import test_tabs { BrowserTab, css, open_tab, wait }
import ./helpers { click_each, moves_made, open_game, open_on_phone, text_of }
import ./rules/day { Day }
import ./rules/eclipse { day_length }
import ./rules/eclipse_one { at, call_at, clover_cove, gorse_cove, order_at, vetch_sands }
import ./rules/world { World }

test "the clock runs at the chosen pace, and only while it's playing" with test_tabs {
  set_time_limit(120s)
  tab = open_tab("/")
  tab.set_frame_rate(10)
  wait(2s)
  expect tab.texts(css("#clock")) == ["08:00"]
  tab.click("Play")
  wait(2300ms)
  expect tab.texts(css("#clock")) == ["08:06"]
  tab.click("Fast")
  wait(1s)
  tab.click("Pause")
  wait(2s)
  expect tab.texts(css("#clock")) == ["08:16"]
  expect tab.texts(css("#coming")) == ["Next forecast at 08:45"]
}

test "all twenty tiles are in view on a small laptop" with test_tabs {
  set_time_limit(120s)
  tab = open_game()
  tab.resize(1280, 680)
  expect not tab.overflows_horizontally(css("nav"))
}

test "the page fits a phone, and a bus can be sent from there" with test_tabs {
  set_time_limit(120s)
  tab = open_on_phone(390, 800, 0, has_touch: false)
  tab.click("Bus 20")
  expect not tab.overflows_horizontally(css("html"))
    and not tab.overflows_horizontally(css("aside"))
  expect tab.bounding_box(css("#map")).height > 250.0 and not tab.is_disabled("Zoom out")
  tab.click("Send to Vetch Sands")
  expect moves_made(tab) == [:order(19, vetch_sands)]
  tab.click("Hold a space")
  expect text_of(tab, "#calls") == "5" and tab.is_visible("Held")
}

fn whole_rows(tab: BrowserTab, height: Int) -> Int {
  table = tab.bounding_box(css(".choices"))
  foot = min(table.y + table.height, F64(height))
  tab.bounding_boxes(css("tbody tr")).count(row => row.y + row.height <= foot)
}

test "on a phone, both buttons and two whole rows of the table are in view" with test_tabs {
  set_time_limit(120s)
  tab = open_on_phone(390, 800, 0, has_touch: each(true, false))
  click_each(tab, ["Bus 1", "Hold a space", "Send to Gorse Cove"])
  for _ in 1..=20 {
    tab.press("n")
    expect whole_rows(tab, 800) >= 2
    table = tab.bounding_box(css(".choices"))
    (hold, take_back) = (tab.bounding_box("Hold a space"), tab.bounding_box("Take back"))
    expect hold.y + hold.height < take_back.y and take_back.y + take_back.height < table.y
    expect tab.bounding_box(css("aside header")).y > tab.bounding_box(css("aside")).y
  }

  expect tab.bounding_box(css("#map")).height > 250.0
}

// Each part is within the window and clear of the others, and nothing in it is cut off.
fn expect_whole_top_bar(tab: BrowserTab, width: Int) {
  parts = tab.bounding_boxes(
    css(".game > header :is(h1, .title p, button, #clock, #coming, .rail, .calls, .score)")
  )
  expect parts.size >= 11
  for index, part in parts {
    expect part.x >= 0.0 and part.x + part.width <= F64(width)
    expect not parts[..index].any(other => other.overlaps(part))
  }

  expect not tab.overflows_horizontally(css("html, .game > header, .game > header *"))
}

fn expect_whole_columns(tab: BrowserTab, width: Int) {
  expect not tab.overflows_horizontally(css("aside, .choices, .choices :is(td, span, small)"))
  headers = tab.bounding_boxes(css("th"))
  expect headers.size == 4 and headers[3].x + headers[3].width <= F64(width)
  for index, word in tab.bounding_boxes(css("th span")) {
    expect headers[index].x <= word.x
      and word.x + word.width <= headers[index].x + headers[index].width
  }
}

test "a narrow phone shows the whole top bar, and all the columns of the top rows" with test_tabs {
  set_time_limit(120s)
  (width, height, rows) = each((360, 800, 2), (320, 700, 1))
  tab = open_on_phone(width, height, at(10, 15))
  tab.tap("Bus 12")
  expect text_of(tab, "#clock") == "10:15"
  expect_whole_top_bar(tab, width)
  expect_whole_columns(tab, width)
  expect whole_rows(tab, height) >= rows
  expect tab.texts(css("td .name, td:not(:first-child)"))[..8].join(",")
    == "Teasel Tor,91%,390 s,353 s,Ember Meadow,70%,425 s,299 s"

  later = open_on_phone(width, height, at(12, 58))
  expect text_of(later, "#score") == "3,863"
  expect_whole_top_bar(later, width)
}

// These are on both sides of each width at which the styles change, and closest on a phone.
const widths = [
  320, 325, 330, 340, 350, 360, 370, 375, 380, 384, 385, 390, 400, 401, 412, 430, 480, 520, 521,
  568, 640, 641, 768, 900, 901, 1000, 1001, 1024, 1100, 1101, 1360, 1920,
]

test "at every width, the top bar and the table's columns are whole" with test_tabs {
  set_time_limit(300s)

  // The longest notes are early in the day, and the top bar's longest words are late.
  (has_touch, second) = each((true, 0), (false, at(12, 0)), (true, at(12, 0)), (true, at(12, 58)))
  tab = if has_touch { open_on_phone(320, 800, second) } else { open_game(second: second) }
  tab.click("Bus 20")
  for width in widths {
    tab.resize(width, 800)
    expect_whole_top_bar(tab, width)
    expect_whole_columns(tab, width)
    if width >= 360 {
      expect whole_rows(tab, 800) >= min(tab.count(css("tbody tr")), 2)
    }
  }

  // A short window has the desk beside the map, if there's room for both.
  for width in [320, 400, 401, 568] {
    tab.resize(width, 300)
    expect_whole_top_bar(tab, width)
    expect_whole_columns(tab, width)
  }
}

test "every bus's panel leaves room for the table's top rows on a narrow phone" with test_tabs {
  set_time_limit(300s)
  (width, height, rows) = each((360, 800, 2), (385, 800, 2), (320, 700, 1))
  moves = [call_at(0, 0, clover_cove), order_at(0, 0, gorse_cove)]
  tab = open_on_phone(width, height, 0, moves: moves)
  for _ in 1..=20 {
    tab.press("n")
    expect whole_rows(tab, height) >= rows
    expect tab.bounding_box(css("aside header")).y > tab.bounding_box(css("aside")).y
  }
}

test "on a phone, the help opens at its top" with test_tabs {
  set_time_limit(120s)
  tab = open_on_phone(390, 700, 0, has_touch: false)
  tab.press("?")
  expect tab.bounding_box(css(".help h2")).y > 0.0
  tab.click("Got it")
  expect tab.count(css(".help")) == 0
}

test "on a phone, Got it has a strip at the help's foot, which all its lines clear" with test_tabs {
  set_time_limit(120s)
  tab = open_on_phone(390, 800, 0, has_touch: false)
  tab.press("?")
  expect tab.has_text(css(".help"), "Taking back. This sends the picked bus back")
  (help, strip) = (tab.bounding_box(css(".help")), tab.bounding_box(css(".help footer")))

  // The dialog has a border of one pixel.
  expect strip.width >= help.width - 2.0 and strip.y + strip.height >= help.y + help.height - 1.5
  expect tab.bounding_boxes(css(".help kbd")).any(key => key.y > strip.y)

  tab.scroll_by(css(".help"), 0.0, 2000.0)
  wait(1s)
  expect tab.bounding_box(css(".help footer")).y.is_near(strip.y, 1.0)
  expect tab.bounding_boxes(css(".help kbd")).all(key => key.y + key.height < strip.y)
}

test "the README's first day goes just as it says" with test_tabs {
  set_time_limit(300s)
  tab = open_tab("/?eclipse=1")
  tab.set_frame_rate(4)
  for time in ["08:45", "09:30", "10:15"] { expect play_until_it_stops(tab) == time }
  click_each(tab, ["Bus 12", "Send to Teasel Tor"])
  expect play_until_it_stops(tab) == "10:31"
  expect tab.has_text(css(".toasts"), "Bus 12 will find no room at Teasel Tor.")
  tab.click("Hold a space")
  for time in ["11:00", "11:45"] { expect play_until_it_stops(tab) == time }
  _ = play_until_it_stops(tab)
  expect text_of(tab, ".album h2") == "6,101 seconds of totality"
  expect text_of(tab, "#verdict")
    == "14 of 20 groups scored. Your orders won them 390 seconds more than the brochure would have."
  expect tab.stored(:local, "best/1") == `{"seed":1,"score":6101}`
}

// Returns the time that the clock then shows.
fn play_until_it_stops(tab: BrowserTab) -> Text {
  tab.click("Play")
  while tab.is_visible("Pause") { wait(2s) }
  text_of(tab, "#clock")
}

test "a whole day, played by always taking the top choice, beats the brochure" with test_tabs {
  set_time_limit(300s)
  tab = open_tab("/")
  tab.set_frame_rate(4)
  expect text_of(tab, ".title p") == "Eclipse 12, over Iskandel"
  tab.click("Fast")
  for time in ["08:45", "09:30"] {
    tab.click("Play")
    wait(6s)
    expect text_of(tab, "#clock") == time
  }

  tab.click("Stop the clock for news")
  for number in 1..=20 {
    tab.click("Bus {number}")
    tab.click("Send to {tab.texts(css("td .name"))[0]}")
  }

  tab.click("Play")
  wait(45s)
  moves = moves_made(tab).map(move => {
    :order(group, field) = move else panic("it has only given orders")
    order_at(at(9, 30), group, field)
  })

  score = Day.replay(Frozen.of(World(12)), moves, day_length).score()
  expect text_of(tab, ".album h2") == "{score.with_commas()} seconds of totality"
  expect tab.texts(css(".album dd"))[0] == "1,026 s" and score > 2000
}

test "clicking about at random breaks nothing" with test_tabs {
  set_time_limit(300s)
  tab = open_game(second: each(5000, 17_500))
  tab.run_random_steps(30)
  expect tab.count(css(".tile")) == 20
}
