// A picture in memory, with four bytes to a pixel.
import browser
import ./color { Color }

pub type Raster { pub readonly width: Size, pub readonly height: Size, bytes: List<u8> }

pub fn Raster.new(width: Size, height: Size) -> Raster {
  Raster { width, height, bytes: List.filled(width * height * 4, u8(0)) }
}

// `color_at` is given the center of each pixel.
pub fn Raster.of(width: Size, height: Size, color_at: fn(F64, F64) -> Color) -> Raster {
  var raster = Raster(width, height)
  for y in 0..height {
    for x in 0..width { raster.set(x, y, color_at(F64(x) + 0.5, F64(y) + 0.5)) }
  }

  raster
}

pub fn Raster.set(edit self, x: Size, y: Size, color: Color) {
  at = (y * @width + x) * 4
  @bytes[at] = byte(color.r)
  @bytes[at + 1] = byte(color.g)
  @bytes[at + 2] = byte(color.b)
  @bytes[at + 3] = byte(color.a * 255.0)
}

fn byte(value: F64) -> u8 { u8((value + 0.5).to_int_clamped(0, 255)) }

pub fn Raster.to_image(self) -> OffscreenCanvas {
  image = OffscreenCanvas(@width, @height)
  pen = image.get_context("2d") else panic("a new canvas has a 2D context")
  pen.put_image_data(ImageData(@bytes, @width, sh: @height), 0, 0)
  image
}
