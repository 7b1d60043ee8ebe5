import test_tabs { BrowserTab, TestColor, css, open_tab, wait }
import ./helpers {
  Kept, camera_of, catching_up, click_each, moves_made, open_game, store_days, text_of,
}
import ./map/layout { Layout }
import ./rules/eclipse { day_length }
import ./rules/eclipse_one {
  at, bramble_ridge, damson_wood, day_at, lark_tor, order_at, teasel_tor, vesper_glade,
}

with test_tabs

// A few of a canvas's pixels, which are enough to tell one picture from another.
fn picture(tab: BrowserTab, canvas: Str) -> List<TestColor> {
  box = tab.bounding_box(css(canvas))
  [(0.5, 0.15), (0.45, 0.35), (0.6, 0.3), (0.3, 0.75)].map(
    ((across, down)) => tab.color_at(css(canvas), box.width * across, box.height * down)
  )
}

fn tile_pictures(tab: BrowserTab) -> List<List<TestColor>> {
  List.filled_by(tab.count(css("nav canvas")), group => picture(tab, "#tile-{group + 1} canvas"))
}

fn subject_of(tab: BrowserTab, number: Int) -> Text {
  (tab.attribute(css("#tile-{number} canvas"), "aria-label") else "").cut_text(" over").0
}

test "going back to an eclipse shows its own photographs" {
  set_time_limit(300s)
  tab = open_game(second: at(12, 58))
  tab.visit("/?eclipse=42")
  click_each(tab, ["Stop the clock for news", "Fast", "Play"])
  wait(55s)
  click_each(tab, ["Back to the map", "Menu", "Back to eclipse 1"])
  wait(2s)
  expect tab.texts(css(".tally"))[..11].join(",")
    == "0 s,0 s,0 s,444 s,444 s,440 s,440 s,437 s,437 s,443 s,443 s"
  for number in 1..=11 {
    expect subject_of(tab, number) == (if number <= 3 { "Dark clouds" } else { "The eclipsed sun" })
  }

  pictures = tile_pictures(tab)
  tab.reload()
  wait(2s)
  expect pictures.size == 11 and tile_pictures(tab) == pictures
}

test "a tab that catches up shows the photographs of the day that it has caught up with" {
  set_time_limit(300s)
  (tab, behind) = (open_game(second: at(12, 58)), open_tab("/"))
  behind.resize(1380, 860)
  behind.set_frame_rate(4)
  click_each(tab, ["Menu", "Start this eclipse again", "Give it up", "Stop the clock for news"])
  click_each(tab, ["Bus 1", "Send to Damson Wood", "Fast", "Play"])
  wait(36s)
  tab.click("Slow")
  expect test_tabs.becomes_true(60s, () => text_of(tab, "#clock") == "12:54")
  tab.click("Pause")
  behind.click("Play")
  wait(2s)
  expect behind.is_visible(catching_up) and text_of(behind, "#tile-1 .tally") == "382 s"
  expect subject_of(behind, 1) == "The eclipsed sun" and tile_pictures(behind) == tile_pictures(tab)
}

// All the words on the screen, and the pictures on the map, the tiles, the desk and the album.
fn all_that_shows(tab: BrowserTab) -> (Text, List<List<TestColor>>) {
  var canvases: List<Text> = ["#map", "aside canvas"]
  for number in [1, 5, 12, 20] {
    canvases.extend(["#tile-{number} canvas", ".prints > :nth-child({number}) canvas"])
  }

  canvases.retain(canvas => tab.count(css(canvas)) > 0)
  (tab.screen(), canvases.map(canvas => picture(tab, canvas)))
}

// A page that has just been loaded knows of no other day, so it shows what's right.
fn expect_as_if_reloaded(tab: BrowserTab) {
  wait(1s)
  shown = all_that_shows(tab)
  tab.reload()
  wait(7s)
  expect shown == all_that_shows(tab)
}

fn dismiss_catching_up(tab: BrowserTab) {
  expect text_of(tab, ".toasts > *").starts_with(catching_up) and tab.count(css(".toasts > *")) == 1
  tab.click("Dismiss")
}

type Leaving =
  | another_eclipse
  | starting_again
  | going_back
  | catching_up
  | catching_up_and_going_back

test "no news outlasts its day, however the day is left" {
  set_time_limit(300s)
  slip = order_at(at(10, 15), 11, teasel_tor)
  (other, further) = (Kept { seed: 42, second: 3600 }, Kept { seed: 1, second: at(11, 30) })
  tab = open_game()
  store_days(tab, Kept { seed: 1, second: at(10, 30), moves: [slip] }, [other])
  tab.reload()

  // This brings up a warning and a forecast.
  click_each(tab, ["Fast", "Play"])
  wait(1s)
  tab.click("Play")
  wait(3500ms)
  tab.click("Steady")
  expect tab.count(css(".toasts > *")) == 2

  way = each(Leaving.all)
  if way is :catching_up | :catching_up_and_going_back {
    store_days(tab, further, [other])
    tab.click("Play")
  }

  match way {
    :another_eclipse => click_each(tab, ["Menu", "Another eclipse", "Give it up"])
    :starting_again => click_each(tab, ["Menu", "Start this eclipse again", "Give it up"])
    :going_back | :catching_up_and_going_back => click_each(tab, ["Menu", "Back to eclipse 42"])
    :catching_up => dismiss_catching_up(tab)
  }

  expect_as_if_reloaded(tab)
}

test "no picture outlasts its day, on a tile, on the desk or in the album" {
  set_time_limit(300s)
  other = Kept { seed: 42, second: day_length - 1 }
  tab = open_game()
  store_days(tab, Kept { seed: 1, second: day_length }, [other])
  tab.reload()
  wait(7s)
  if each(true, false) {
    click_each(tab, ["Back to the map", "Menu", "Back to eclipse 42"])
  } else {
    moves = [(0, damson_wood), (4, bramble_ridge), (11, vesper_glade), (19, lark_tor)].map(
      ((group, field)) => order_at(0, group, field)
    )
    store_days(tab, Kept { seed: 1, second: day_length, moves }, [other])
    tab.click("Try this eclipse again")
    dismiss_catching_up(tab)
  }

  wait(6s)
  expect_as_if_reloaded(tab)
}

test "a bus that's in the hand when the day changes is put back" {
  set_time_limit(120s)
  tab = open_game()
  layout = Layout(day_at(0), camera_of(tab))
  (tag, field) = (layout.tags[3].center, layout.places[damson_wood])
  tab.finger_down(css("#map"), tag.x, tag.y)
  tab.finger_move(css("#map"), field.x, field.y)
  store_days(tab, Kept { seed: 1, second: 3600 }, [])
  tab.press_in("Play", "enter")
  tab.finger_up()
  expect tab.is_visible(catching_up) and moves_made(tab).is_empty()
  tab.click("Play")
  wait(2s)
  expect text_of(tab, "#clock") > "09:03"
}

test "a new day starts with the whole map and no bus picked, but keeps the pace and the switch" {
  set_time_limit(120s)
  tab = open_game(second: at(9, 0))
  click_each(tab, ["Zoom in", "Sky now", "Fast", "Stop the clock for news", "Bus 4"])
  expect not tab.is_disabled("Zoom out")
  click_each(tab, ["Menu", "Start this eclipse again", "Give it up"])
  expect text_of(tab, "#clock") == "08:00" and tab.is_disabled("Zoom out")
  expect text_of(tab, "[aria-pressed=true]") == "Fast|Forecast"
  expect not tab.is_checked("Stop the clock for news")
}
