import test_tabs { BrowserTab, css, wait }
import ../helpers { brightness, map_color, open_game }
import ../rules/day { Day, nightfall }
import ../rules/eclipse { landfall }
import ../rules/eclipse_one { day_at }
import ../rules/track { Point, distance, point }

with test_tabs

// Lowland spots in the track that no marker or road covers.
fn open_country(day: Day) -> List<Point> {
  atlas = day.world.atlas
  var spots = List<Point>()
  for along in 70..650 by 4 {
    for across in -90..=90 by 12 {
      spots.push(day.world.track.point_at(F64(along), F64(across)))
    }
  }

  spots.retain(spot => 0.04 < day.world.land.height(spot) < 0.26)
  for index, road in atlas.roads {
    for step in 0..=20 {
      on_road = atlas.point_along(index, road.from, F64(step) / 20.0)
      spots.retain(spot => distance(spot, on_road) > 6.0)
    }
  }

  spots.filter(spot => {
    atlas.places.all(
      place => (spot.x - place.at.x).abs() > 30.0 or (spot.y - place.at.y).abs() > 26.0
    )
  })
}

// The lowlands' blue is from 52 to 107, and cloud's is over 220. A cloudy spot is at least 56%
// cloud, and a clear one at most 10%.
fn expect_cloud(tab: BrowserTab, cloudy: [Point], clear: [Point]) {
  expect cloudy.size >= 2 and clear.size >= 2
  for spot in cloudy[..min(cloudy.size, 15)] { expect map_color(tab, spot).b > 150 }
  for spot in clear[..min(clear.size, 15)] { expect map_color(tab, spot).b < 125 }
}

test "the map shows land in the middle of a dark blue sea" {
  set_time_limit(120s)
  tab = open_game()
  sea = map_color(tab, point(2.0, 2.0))
  expect sea.b > sea.g > sea.r and brightness(sea) < 45
  expect map_color(tab, point(400.0, 350.0)).g > map_color(tab, point(400.0, 350.0)).b
}

test "Sky now shows cloud just where the rules have it" {
  set_time_limit(120s)
  (tab, day) = (open_game(), day_at(0))
  tab.click("Sky now")
  wait(1s)
  spots = open_country(day)
  expect_cloud(
    tab,
    spots.filter(spot => day.world.weather.cover(spot, 0) > 0.4),
    spots.filter(spot => day.world.weather.cover(spot, 0) < -0.3),
  )
}

test "the forecast veils what's likely to be cloudy" {
  set_time_limit(120s)
  (tab, day) = (open_game(), day_at(0))
  spots = open_country(day)
  expect_cloud(
    tab,
    spots.filter(spot => day.world.weather.forecast(spot, 0) < 0.35),
    spots.filter(spot => day.world.weather.forecast(spot, 0) > 0.65),
  )
}

test "the shadow is drawn where it is, and the map turns to the live sky as it comes" {
  set_time_limit(120s)
  (tab, day) = (open_game(second: nightfall - 100), day_at(0))
  expect tab.texts(css(".overlays [aria-pressed=true]")) == ["Forecast"]
  tab.click("Play")
  wait(2s)
  expect tab.texts(css(".overlays [aria-pressed=true]")) == ["Sky now"]

  // 800 seconds after landfall, the shadow's center is 360 km from the west edge.
  later = open_game(second: landfall + 800)
  for spot in open_country(day) {
    from_center = (spot.x - 360.0).hypot(day.world.track.across(spot))
    if 70.0 < from_center < 90.0 { expect brightness(map_color(later, spot)) < 72 }
    if 110.0 < from_center < 130.0 and day.world.weather.cover(spot, landfall + 800) > 0.3 {
      expect brightness(map_color(later, spot)) > 90
    }
  }
}
