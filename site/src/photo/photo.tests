import test_tabs { BrowserTab, css, wait }
import ../helpers { brightness, day_at, open_game }
import ../rules/eclipse { day_length }

with test_tabs

// How much brighter the ring round the moon is than the moon's own disc, in a tile's thumbnail.
fn corona_contrast(tab: BrowserTab, shot: Shot) -> Int {
  target = css("#tile-{shot.group + 1} canvas")
  box = tab.bounding_box(target)
  y = shot.sun().y * box.height
  ring = tab.color_at(target, box.width / 2.0, y - shot.moon_radius() * 1.2 * box.height)
  brightness(ring) - brightness(tab.color_at(target, box.width / 2.0, y))
}

test "every group sends a photograph, which shows the corona just if its sky was clear" {
  set_time_limit(120s)
  (tab, day) = (open_game(second: day_length - 1), day_at(day_length))
  wait(1s)
  var clear = 0
  for group in 0..20 {
    shot = Shot.of(day, group) else panic("every group has a shot")

    // The hill that the group stands on is black.
    expect brightness(tab.color_at(css("#tile-{group + 1} canvas"), 30.0, 59.0)) < 20
    label = tab.attribute(css("#tile-{group + 1} canvas"), "aria-label") else ""
    expect label.starts_with("The eclipsed sun") == (day.fleet.buses[group].score > 0)
    if day.fleet.buses[group].score > 0 {
      expect corona_contrast(tab, shot) > 90
      clear += 1
    } else {
      // Thin cloud may glow where the sun is, but it shows no ring.
      expect corona_contrast(tab, shot) < 40
    }
  }

  expect 3 <= clear <= 17
}
