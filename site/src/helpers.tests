// What the page tests share.
import json
import test_tabs { BrowserTab, TestColor, css, open_blank_tab, wait }
import ./map/camera { Camera }
import ./rules/moves { Move }
import ./rules/track { Point }

pub const catching_up = "This day has been played in another tab, so it goes on from there."

// Opens an eclipse as if it had been played up to this second, with these moves.
pub fn open_game(second: Int = 0, moves: [Move] = [], seed: Int = 1) -> BrowserTab {
  tab = open_blank_tab()
  tab.resize(1380, 860)
  load(tab, Kept { seed, second, moves })
  tab
}

// The same for eclipse 1, on a small screen.
pub fn open_on_phone(
  width: Int,
  height: Int,
  second: Int,
  moves: [Move] = [],
  has_touch: Bool = true,
) -> BrowserTab {
  tab = open_blank_tab()
  if has_touch { tab.add_touch_screen() }
  tab.resize(width, height)
  load(tab, Kept { seed: 1, second, moves })
  tab
}

fn load(tab: BrowserTab, day: Kept) {
  tab.set_frame_rate(4)
  store_days(tab, day, [])
  tab.visit("/")
  wait(1s)
}

pub fn click_each(tab: BrowserTab, labels: [Str]) {
  for label in labels { tab.click(label) }
}

pub fn press_each(tab: BrowserTab, keys: [Str]) {
  for key in keys { tab.press(key) }
}

pub fn text_of(tab: BrowserTab, selector: Str) -> Text { tab.texts(css(selector)).join("|") }

pub fn camera_of(tab: BrowserTab) -> Camera {
  box = tab.bounding_box(css("#map"))
  Camera { width: box.width.round(), height: box.height.round() }
}

pub fn map_color(tab: BrowserTab, at: Point) -> TestColor {
  pixel = camera_of(tab).to_screen(at)
  tab.color_at(css("#map"), pixel.x, pixel.y)
}

pub fn brightness(color: TestColor) -> Int { (color.r + color.g + color.b) / 3 }

// The tests write and read saves by these types and not the page's, so that a slip there shows.
pub data Kept { seed: Int, second: Int, moves: List<Move> = [] }
data Written { seed: Int, second: Int, orders: List<Entry> }
data Entry { second: Int, group: Int, field: Int, is_call: Bool, is_take_back: Bool }
Written is json.Json

fn Kept.written(self) -> Written {
  orders = @moves.map(move => Entry {
    second: move.second,
    group: move.group,
    field: move.field,
    is_call: move.kind == :call,
    is_take_back: move.kind == :take_back,
  })

  Written { seed: @seed, second: @second, orders }
}

// Saves days as another tab would.
pub fn store_days(tab: BrowserTab, latest: Kept, earlier: [Kept]) {
  days = [latest] + earlier
  for day in days {
    tab.store(:local, "day/{day.seed}", json.encode(day.written()))
  }

  tab.store(:local, "recent", json.encode(days.map(day => day.seed)))
}

// A move as a test expects it. `field` is where its bus is heading afterward.
pub type Made =
  | order(group: Int, field: Int)
  | call(group: Int, field: Int)
  | take_back(group: Int, field: Int)

// The moves that the page has made on the last eclipse that it saved.
pub fn moves_made(tab: BrowserTab) -> List<Made> {
  seed = json.decode<List<Int>>(tab.stored(:local, "recent") else "")[0]
  day = json.decode<Written>(tab.stored(:local, "day/{seed}") else return [])
  day.orders.map(entry => match (entry.is_call, entry.is_take_back) {
    (false, false) => Made.order(entry.group, entry.field)
    (true, false) => Made.call(entry.group, entry.field)
    (false, true) => Made.take_back(entry.group, entry.field)
    (true, true) => panic("the page never saves both flags")
  })
}

pub fn point_at(tab: BrowserTab, pixel: Point) { tab.point_at(css("#map"), pixel.x, pixel.y) }

pub fn click_at(tab: BrowserTab, pixel: Point) {
  point_at(tab, pixel)
  tab.pointer_down()
  tab.pointer_up()
}

// The finger lands on the map, or on whatever lies over it there.
pub fn tap_at(tab: BrowserTab, pixel: Point) {
  tab.finger_down(css(".chart"), pixel.x, pixel.y)
  tab.finger_up()
}
