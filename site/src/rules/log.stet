// What one group sees of the eclipse, and the moment that it photographs.
import ./bus { Bus }
import ./eclipse { Station }
import ./track { Point }
import ./world { World }

// A group sends its photograph this many seconds after its eclipse is over.
const developing_time = 15

// What became of one second of darkness.
pub type Fate = seen | clouded | unready

pub data Run { fate: Fate, seconds: Int }

pub type Pose = unpacked | among_crates | on_the_road

// `cover` is the thickness of the cloud overhead, which is negative under a clear sky.
pub data Sighting {
  second: Int,
  at: Point,
  station: Station,
  pose: Pose,
  cover: F64,
  is_dark: Bool,
}

pub data Log { runs: List<Run> = [], sighting: Sighting? = none, is_sent: Bool = false }

pub fn Log.seconds(self, fate: Fate) -> Int {
  @runs.sum(run => if run.fate == fate { run.seconds } else { 0 })
}

pub fn Log.dark_seconds(self) -> Int { @runs.sum(run => run.seconds) }

pub fn Log.is_seeing(self) -> Bool { not @is_sent and @runs.last()?.fate == :seen }

// Notes one second. `bus` is as it was when that began, and the fleet has said whether it scored.
pub fn Log.note(edit self, world: World, bus: Bus, second: Int, has_scored: Bool) {
  if @is_sent { return }
  at = bus.point(world.atlas)
  station = world.track.station_of(at)
  if (second - station.peak()).abs() > 300 { return }

  is_dark = station.is_dark_through(second)
  if is_dark {
    @extend(if has_scored { :seen } else if bus.is_unpacked() { :clouded } else { :unready })
  }

  sighting = Sighting {
    second,
    at,
    station,
    pose: pose_of(bus),
    cover: world.weather.cover(at, second),
    is_dark,
  }

  if @sighting is not some(best) or sighting.merit() > best.merit() { @sighting = sighting }
  @is_sent = second >= max(station.darkness().until, station.peak()) + developing_time
}

fn Log.extend(edit self, fate: Fate) {
  if @runs.last()?.fate == fate {
    @runs[@runs.size - 1].seconds += 1
  } else {
    @runs.push(Run { fate, seconds: 1 })
  }
}

fn pose_of(bus: Bus) -> Pose {
  if bus.is_unpacked() { return :unpacked }
  if bus.position is :parked(_, _) { :among_crates } else { :on_the_road }
}

pub fn Sighting.is_clear(self) -> Bool { @cover < 0.0 }

// A group photographs a second that scored if it had one, and the nearest to the eclipse's height.
fn Sighting.merit(self) -> (Bool, Bool, Bool, Int) {
  is_visible = @is_dark and @is_clear()
  (is_visible and @pose == :unpacked, is_visible, @is_dark, -(@second - @station.peak()).abs())
}
