// The picture of the land and the sea.
import ../paint/color { Color, ease, mix, rgb }
import ../paint/raster { Raster }
import ../rules/land { Land }
import ../rules/track { map_height, map_width, point }

pub const deep_sea = rgb(15, 40, 66)

const shallows = rgb(44, 112, 138)
const sand = rgb(198, 186, 140)
const grassland = rgb(132, 146, 88)
const forest = rgb(58, 108, 76)
const rock = rgb(128, 116, 98)
const summit = rgb(168, 156, 138)

const pixels_per_km = 2.0

// Noise is slow, so it's sampled on a grid, and the picture is smoothed from that.
type Grid { step: F64, columns: Size, values: List<F64> }

fn Grid.new(step: F64, value_at: fn(F64, F64) -> F64) -> Grid {
  columns = (map_width / step).to_int_clamped(0, 4096) + 3
  rows = (map_height / step).to_int_clamped(0, 4096) + 3
  var values = List<F64>()
  for row in 0..rows {
    for column in 0..columns { values.push(value_at(F64(column) * step, F64(row) * step)) }
  }

  Grid { step, columns, values }
}

fn Grid.at(self, x: F64, y: F64) -> F64 {
  (across, down) = (x / @step, y / @step)
  (column, row) = (across.to_int_clamped(0, 4096), down.to_int_clamped(0, 4096))
  at = row * @columns + column
  upper = mix(@values[at], @values[at + 1], across - F64(column))
  lower = mix(@values[at + @columns], @values[at + @columns + 1], across - F64(column))
  mix(upper, lower, down - F64(row))
}

pub fn picture(land: Land) -> Raster {
  heights = Grid(1.25, (x, y) => land.height(point(x, y)))
  wetness = Grid(5.0, (x, y) => land.wetness(point(x, y)))
  width = (map_width * pixels_per_km).to_int_clamped(0, 4096)
  height = (map_height * pixels_per_km).to_int_clamped(0, 4096)
  Raster.of(
    width,
    height,
    (x, y) => color_at(heights, wetness, x / pixels_per_km, y / pixels_per_km),
  )
}

fn color_at(heights: Grid, wetness: Grid, x: F64, y: F64) -> Color {
  // The picture fades into deep water at its edges, so that it has no seam against the open sea.
  edge = min(min(x, map_width - x), min(y, map_height - y))
  height = heights.at(x, y) - 0.5 * ease(14.0, 0.0, edge)
  sea = deep_sea.mix(shallows, 0.45 * ease(-0.3, 0.0, height) + 0.55 * ease(-0.07, 0.0, height))
  if height < -0.004 { return sea }

  // The land is lit from the northwest.
  slope = heights.at(x + 1.0, y + 1.0) - heights.at(x, y)
  ground = grassland
    .mix(forest, ease(-0.9, 0.9, wetness.at(x, y)))
    .mix(sand, ease(0.03, 0.0, height))
    .mix(rock, ease(0.26, 0.5, height))
    .mix(summit, ease(0.55, 1.0, height))
  sea.mix(ground.lit(1.0 + (slope * 4.0).clamp(-0.32, 0.22)), ease(-0.004, 0.002, height))
}
