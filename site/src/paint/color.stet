// Colors for pictures that are worked out a pixel at a time.

// Red, green and blue run from 0 to 255, and opacity from 0 to 1.
pub data Color { r: F64, g: F64, b: F64, a: F64 = 1.0 }

pub const clear = Color { r: 0.0, g: 0.0, b: 0.0, a: 0.0 }

pub fn rgb(r: F64, g: F64, b: F64) -> Color { Color { r, g, b } }

pub fn Color.faded(self, a: F64) -> Color { Color { ..self, a } }

pub fn Color.lit(self, light: F64) -> Color {
  Color { r: @r * light, g: @g * light, b: @b * light, a: @a }
}

// Shines another color's light on top of this one.
pub fn Color.plus(self, other: Color, amount: F64) -> Color {
  Color { r: @r + other.r * amount, g: @g + other.g * amount, b: @b + other.b * amount, a: @a }
}

pub fn Color.mix(self, other: Color, share: F64) -> Color {
  Color {
    r: mix(@r, other.r, share),
    g: mix(@g, other.g, share),
    b: mix(@b, other.b, share),
    a: mix(@a, other.a, share),
  }
}

pub fn Color.css(self) -> Text {
  "rgb({@r.round()} {@g.round()} {@b.round()} / {@a.to_fixed(3)})"
}

pub fn mix(from: F64, to: F64, share: F64) -> F64 { from + (to - from) * share }

// Eases from 0 where x is `from` to 1 where it's `to`, which may be the smaller of the two.
pub fn ease(from: F64, to: F64, x: F64) -> F64 {
  share = ((x - from) / (to - from)).clamp(0.0, 1.0)
  share * share * (3.0 - 2.0 * share)
}

expect [-1.0, 0.0, 1.0, 2.0, 3.0].map(x => ease(2.0, 0.0, x)) == [1.0, 1.0, 0.5, 0.0, 0.0]
expect rgb(0, 100, 200).mix(rgb(100, 100, 0), 0.25).css() == "rgb(25 100 150 / 1.000)"
