// What one group sees of the eclipse, and the moment that it photographs.
import ./bus { Bus }
import ./eclipse { Second, Station, day_length }
import ./fleet { earns }
import ./track { Point }
import ./world { World }

// A group sends its photograph this many seconds after its eclipse is over.
const developing_time = 15

// What became of one second of darkness.
pub type Fate = seen | clouded | unready

pub data Run { fate: Fate, seconds: Int } where seconds > 0

pub type Pose = unpacked | among_crates | on_the_road

// What there is to see of the sun. Outside the shadow, a sliver of it is always left.
pub type Subject = corona | sliver | cloud

// `cover` is the thickness of the cloud overhead, which is negative under a clear sky.
pub data Sighting {
  second: Int,
  at: Point,
  station: Station,
  pose: Pose,
  cover: F64,
  is_dark: Bool,
}

pub type Log {
  pub readonly runs: List<Run>,
  pub readonly sighting: Sighting?,
  pub readonly is_sent: Bool,
}
  claim if @is_sent { @sighting is not none }
  // The photograph is of a clear totality, with the gear set up, just if the group saw any of one.
  claim shows_totality(@sighting) == (seconds_in(@runs, :seen) > 0)
  // A group that had any darkness at all photographs it.
  claim (@sighting is some(shot) and shot.is_dark) == (@runs.size > 0)

spec fn shows_corona(sighting: Sighting?) -> Bool {
  sighting is some(shot) and shot.is_dark and shot.cover < 0.0
}

pub spec fn shows_totality(sighting: Sighting?) -> Bool {
  shows_corona(sighting) and sighting?.pose == :unpacked
}

pub spec fn seconds_in(runs: [Run], fate: Fate) -> Int {
  runs.sum(run => if run.fate == fate { run.seconds } else { 0 })
}

pub fn Log.new() -> Log { Log { runs: [], sighting: none, is_sent: false } }

pub fn Log.seconds(self, fate: Fate) -> Int {
  claim result == seconds_in(@runs, fate)

  @runs.sum(run => if run.fate == fate { run.seconds } else { 0 })
}

pub fn Log.dark_seconds(self) -> Int { @runs.sum(run => run.seconds) }

// What a second adds to a log. A dark one is counted under its true fate, any new photograph is of
// this moment, and it's sent 15 seconds after the eclipse has ended where the bus is. A group that
// sees the corona has it in its photograph, even from the road.
pub spec fn is_true_account(before: Log, after: Log, world: World, bus: Bus, second: Int) -> Bool {
  has_earned = earns(bus, world.atlas, world.weather, second)
  if before.is_sent and not has_earned { return identical(after, before) }

  station = bus.station(world.atlas, world.track)
  is_dark = station.is_dark_through(second)
  is_unpacked = bus.position == :parked(bus.destination, bus.gear.unpacking)
  fate: Fate = if has_earned { :seen } else if is_unpacked { :clouded } else { :unready }
  is_of_now = after.sighting is some(shot)
    and (shot.second, shot.station, shot.is_dark) == (second, station, is_dark)
    and identical(shot.at, bus.point(world.atlas))
    and identical(shot.cover, world.weather.cover(shot.at, second))
    and (shot.pose == :unpacked) == is_unpacked
    and (shot.pose == :on_the_road) == (bus.position is not :parked(_, _))
  is_due = second >= max(station.darkness().until, station.peak()) + 15
  is_in_view = is_dark and world.weather.is_clear(bus.point(world.atlas), second)
  (is_of_now or identical(after.sighting, before.sighting))
    and shows_corona(after.sighting) == (shows_corona(before.sighting) or is_in_view)
    and after.is_sent == (before.is_sent or is_due)
    and every kind: Fate {
      seconds_in(after.runs, kind)
        == seconds_in(before.runs, kind) + (if is_dark and kind == fate { 1 } else { 0 })
    }
}

// Notes one second. `bus` is as it was when that began, and the fleet has said whether it scored.
pub fn Log.note(edit self, world: World, bus: Bus, second: Second, has_scored: Bool) {
  proved require has_scored == earns(bus, world.atlas, world.weather, second)
  claim is_true_account(old self, self, world, bus, second)
  claim seconds_in(@runs, :seen) == seconds_in(old @runs, :seen) + (if has_scored { 1 } else { 0 })
  claim if second == day_length - 1 { @is_sent }

  // No road on these maps lets a bus catch the shadow up again, but if one did, it would count.
  if @is_sent and not has_scored { return }
  at = bus.point(world.atlas)
  station = bus.station(world.atlas, world.track)
  if second < station.peak() - 300 { return }

  is_dark = station.is_dark_through(second)
  if is_dark {
    extend(
      edit @runs,
      if has_scored { :seen } else if bus.is_unpacked() { :clouded } else { :unready },
    )
  }

  sighting = Sighting {
    second,
    at,
    station,
    pose: pose_of(bus),
    cover: world.weather.cover(at, second),
    is_dark,
  }

  if @sighting is not some(best) or sighting.merit() > best.merit() { @sighting = sighting }
  if second >= max(station.darkness().until, station.peak()) + developing_time { @is_sent = true }
}

fn extend(edit runs: List<Run>, fate: Fate) {
  claim every kind: Fate {
    seconds_in(runs, kind) == seconds_in(old runs, kind) + (if kind == fate { 1 } else { 0 })
  }

  if runs.last()?.fate == fate {
    runs[runs.size - 1].seconds += 1
  } else {
    runs.push(Run { fate, seconds: 1 })
  }
}

fn pose_of(bus: Bus) -> Pose {
  if bus.is_unpacked() { return :unpacked }
  if bus.position is :parked(_, _) { :among_crates } else { :on_the_road }
}

fn Sighting.is_clear(self) -> Bool { @cover < 0.0 }

pub fn Sighting.subject(self) -> Subject {
  claim (result == :corona) == shows_corona(self)
  claim (result == :cloud) == not (@cover < 0.0)

  if not @is_clear() { :cloud } else if @is_dark { :corona } else { :sliver }
}

// A group photographs a second that scored if it had one, and the nearest to the eclipse's height.
fn Sighting.merit(self) -> (Bool, Bool, Bool, Int) {
  is_visible = @is_dark and @is_clear()
  (is_visible and @pose == :unpacked, is_visible, @is_dark, -(@second - @station.peak()).abs())
}
