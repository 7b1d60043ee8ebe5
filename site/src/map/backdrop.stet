// The map's slow pictures, which are kept from one frame to the next.
import browser
import ../paint/shapes { Pen }
import ../rules/day { Day }
import ../rules/track { Point, map_height, map_width, point }
import ../rules/weather { Bulletin }
import ./camera { Camera }
import ./clouds { Scan }
import ./terrain

pub table Overlay | label: Str {
  forecast        | "Forecast"
  live_sky        | "Sky now"
}

// A new forecast takes this many milliseconds to fade in.
const fade_time = 700.0

// The satellite picture drifts with the wind until it's this many seconds old, and is then scanned
// again. One that's older than `stalest` is replaced at once.
const freshest = 60
const stalest = 900
const rows_per_frame = 14

type Forecast { bulletin: Bulletin, image: OffscreenCanvas }
type Satellite { second: Int, image: OffscreenCanvas }

pub type Backdrop {
  land: OffscreenCanvas,
  forecast: Forecast? = none,
  fading: Forecast? = none,
  faded_in: F64 = 1.0,
  satellite: Satellite? = none,
  scan: Scan? = none,
}

pub fn Backdrop.new(day: Day) -> Backdrop {
  Backdrop { land: terrain.picture(day.world.land).to_image() }
}

// Brings the pictures up to date, `elapsed` milliseconds on. Returns true if one of them changed.
pub fn Backdrop.refresh(edit self, day: Day, overlay: Overlay, elapsed: F64) -> Bool {
  match overlay {
    :forecast => @refresh_forecast(day, elapsed)
    :live_sky => @refresh_satellite(day)
  }
}

fn Backdrop.refresh_forecast(edit self, day: Day, elapsed: F64) -> Bool {
  if @forecast?.bulletin != day.bulletin() {
    @fading = @forecast
    @faded_in = if @fading is none { 1.0 } else { 0.0 }
    image = clouds.forecast(day.world, day.bulletin()).to_image()
    @forecast = Forecast { bulletin: day.bulletin(), image }
    return true
  }

  was_fading = @faded_in < 1.0
  @faded_in = min(@faded_in + elapsed / fade_time, 1.0)
  was_fading
}

fn Backdrop.refresh_satellite(edit self, day: Day) -> Bool {
  age = day.now() - (@satellite?.second else Int.min_value() / 2)
  if age > stalest or (age > freshest and @scan is none) { @scan = Scan(day.now()) }
  edit scan = @scan else return false
  if age > stalest {
    scan.proceed(day.world.weather)
  } else {
    scan.proceed(day.world.weather, row_count: rows_per_frame)
  }

  if not scan.is_done() { return false }

  @satellite = Satellite { second: scan.second, image: scan.raster.to_image() }
  @scan = none
  true
}

pub fn Backdrop.draw(self, pen: Pen, camera: Camera, day: Day, overlay: Overlay) {
  pen.fill_style = terrain.deep_sea.css()
  pen.fill_rect(0, 0, camera.width, camera.height)
  place(pen, camera, @land, point(0.0, 0.0), point(map_width, map_height))

  corner = point(-clouds.margin, -clouds.margin)
  if overlay == :live_sky and @satellite is some(satellite) {
    drift = day.world.weather.wind * F64(day.now() - satellite.second)
    place(pen, camera, satellite.image, corner + drift, clouds.extent)
  } else if overlay == :forecast and @forecast is some(forecast) {
    if @faded_in < 1.0 and @fading is some(fading) {
      place(pen, camera, fading.image, corner, clouds.extent, opacity: 1.0 - @faded_in.powi(2))
    }

    place(pen, camera, forecast.image, corner, clouds.extent, opacity: @faded_in)
  }
}

fn place(
  pen: Pen,
  camera: Camera,
  image: OffscreenCanvas,
  corner: Point,
  size: Point,
  opacity: F64 = 1.0,
) {
  at = camera.to_screen(corner)
  pen.global_alpha = opacity
  pen.draw_image(image, at.x, at.y, size.x * camera.scale(), size.y * camera.scale())
  pen.global_alpha = 1
}
