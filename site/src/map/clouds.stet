// The two pictures of the sky: the forecast, and the clouds as they are now.
import ../paint/color { Color, ease, rgb }
import ../paint/raster { Raster }
import ../rules/track { Point, half_width, map_height, map_width, point }
import ../rules/weather { Bulletin, Weather }
import ../rules/world { World }

// These pictures reach this many kilometers past the map on every side, and fade out there.
pub const margin = 70.0

const km_per_pixel = 1.75
const columns = ((map_width + 2.0 * margin) / km_per_pixel).to_int_clamped(0, 4096)
const rows = ((map_height + 2.0 * margin) / km_per_pixel).to_int_clamped(0, 4096)

// How far the pictures reach, in kilometers.
pub const extent = point(F64(columns), F64(rows)) * km_per_pixel

fn map_point(x: F64, y: F64) -> Point {
  point(x * km_per_pixel - margin, y * km_per_pixel - margin)
}

fn edge_fade(at: Point) -> F64 {
  ease(-margin, 0.0, min(min(at.x, map_width - at.x), min(at.y, map_height - at.y)))
}

// The track is veiled in four steps, which are thicker where it's likelier to be cloudy.
pub fn forecast(world: World, bulletin: Bulletin) -> Raster {
  Raster.of(columns, rows, (x, y) => {
    at = map_point(x, y)
    reach = ease(half_width + 45.0, half_width + 8.0, world.track.across(at).abs())
    if reach == 0.0 { return rgb(214, 222, 236).faded(0.0) }

    chance = world.weather.forecast(at, bulletin)
    var veil = 0.0
    for (level, thickness) in [(0.8, 0.1), (0.6, 0.2), (0.4, 0.26), (0.2, 0.28)] {
      veil += thickness * ease(level + 0.012, level - 0.012, chance)
    }

    rgb(214, 222, 236).faded(veil * reach * edge_fade(at))
  })
}

// A satellite picture of one moment. It's too slow to work out in a frame, so it's scanned a few
// rows at a time. `covers` has the row above the next one, for the shading.
pub type Scan {
  pub readonly second: Int,
  pub readonly raster: Raster,
  row: Size,
  covers: List<F64>,
}

pub fn Scan.new(second: Int) -> Scan {
  Scan { second, raster: Raster(columns, rows), row: 0, covers: List.filled(columns, 0.0) }
}

pub fn Scan.is_done(self) -> Bool { @row == rows }

pub fn Scan.proceed(edit self, weather: Weather, row_count: Size = rows) {
  for _ in 0..min(row_count, rows - @row) {
    var to_the_west = 0.0
    for column in 0..columns {
      at = map_point(F64(column) + 0.5, F64(@row) + 0.5)
      cover = weather.cover(at, @second)
      slope = 2.0 * cover - to_the_west - @covers[column]
      @raster.set(column, @row, cloud_color(cover, slope, edge_fade(at)))
      (to_the_west, @covers[column]) = (cover, cover)
    }

    @row += 1
  }
}

// Clouds are lit from the northwest, like the land.
fn cloud_color(cover: F64, slope: F64, fade: F64) -> Color {
  light = (0.72 + slope * 0.55).clamp(0.0, 1.0)
  opacity = 0.5 * ease(-0.08, 0.08, cover) + 0.4 * ease(0.0, 0.7, cover)
  rgb(150, 166, 196).mix(rgb(255, 255, 255), light).faded(opacity * fade)
}
