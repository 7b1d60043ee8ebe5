import test_tabs { BrowserTab, css, wait }
import ../helpers { brightness, open_game }
import ../rules/day { Day }
import ../rules/eclipse { day_length }
import ../rules/eclipse_one { day_at, order_at }
import ../rules/track { Point, point }
import ../rules/world { World }

with test_tabs

// How much brighter the ring round the moon is than the moon's own disc, in the album.
fn corona_contrast(tab: BrowserTab, shot: Shot) -> Int {
  brightness_at(tab, shot, shot.sun() - point(0.0, shot.moon_radius() * 1.2))
    - brightness_at(tab, shot, shot.sun())
}

fn brightness_at(tab: BrowserTab, shot: Shot, at: Point) -> Int {
  target = css(".print:nth-child({shot.group + 1}) canvas")
  pixel = at * tab.bounding_box(target).height
  brightness(tab.color_at(target, pixel.x, pixel.y))
}

test "every group sends a photograph, which shows the corona just if its sky was clear" {
  set_time_limit(120s)
  (tab, day) = (open_game(second: day_length), day_at(day_length))
  wait(6s)
  var clear = 0
  for group in 0..20 {
    shot = Shot.of(day, group) else panic("every group has a shot")

    // The hill that the group stands on is black.
    expect brightness_at(tab, shot, point(0.75, 0.96)) < 20
    label = tab.attribute(css("#tile-{group + 1} canvas"), "aria-label") else ""
    expect label.starts_with("The eclipsed sun") == (day.fleet.buses[group].score > 0)
    if day.fleet.buses[group].score > 0 {
      expect corona_contrast(tab, shot) > 90
      clear += 1
    } else {
      // Thin cloud may glow where the sun is, but it shows no ring.
      expect corona_contrast(tab, shot) < 40
    }
  }

  expect 3 <= clear <= 17
}

test "a group that the shadow missed has no corona in its photograph" {
  set_time_limit(120s)

  // The road between these two fields of eclipse 1115 bends out of the track, where the sky is
  // clear.
  moves = [order_at(0, 11, 35), order_at(15_900, 11, 40)]
  day = Day.replay(Frozen.of(World(1115)), moves, day_length)
  shot = Shot.of(day, 11) else panic("every group has a shot")
  expect day.logs[11].dark_seconds() == 0 and shot.sighting.cover < 0.0

  tab = open_game(second: day_length, moves: moves, seed: 1115)
  wait(6s)

  // The sliver of sun is on the side that faces out of the shadow, so look at the other.
  far_side = shot.sun() - shot.off_center() * shot.moon_radius() * 1.2
  expect brightness_at(tab, shot, far_side) - brightness_at(tab, shot, shot.sun()) < 40
  expect brightness_at(tab, shot, shot.sun() + shot.off_center() * shot.moon_radius() * 1.1) > 150

  tab.click("Photograph from bus 12, 0 seconds")
  expect tab.attribute(css("#enlarged"), "aria-label") == "A sliver of sun through a bus window"
  expect tab.texts(css("dialog q")) == ["The shadow went by just across the hedge."]
}
