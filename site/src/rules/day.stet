// One game: the fleet, and all that goes on around it from breakfast until the shadow has left.
//
// A day changes only by five steps: `new`, `tick`, and the moves `order`, `call` and `take_back`.
// A step `x` has its claims, `do_x` does its work, and `after_x` in replay.stet is that work as a
// plain function. The claims of `x` call `after_x`, so that has to call `do_x` and not `x`.
// `tick` has no such claim, so it does its own work.
import ./bus { Bus }
import ./crowds { rival_gear }
import ./eclipse { MapStation, Second, day_length, landfall }
import ./fleet { Fleet, earns, has_gone_back, has_obeyed, keeps_the_rules, spaces_taken }
import ./groups { group_count }
import ./log { Log, is_true_account, seconds_in, shows_totality }
import ./moves { Move }
import ./plan { Plan }
import ./traffic { Traffic }
import ./weather { Bulletin, bulletin_at }
import ./world { World }

part calls
part orders
part replay
part taking_back
part warnings

// The roads change this often, in seconds.
const traffic_interval = 5 * 60

// The shadow can't be over land before this.
pub const nightfall = landfall - 4 * 60

pub type Event =
  | bulletin(Bulletin)
  | no_room(group: Size, field: Size)
  | turned_away(group: Size, from: Size, to: Size)
  | photo(Size)

pub data News { second: Int, event: Event }

// The player's groups are the fleet's first twenty buses, and the rest are rivals. `chances` has
// the latest forecast for each place, and `warned` says which groups have been warned on this trip.
// The moves share one list, since it matters which came first within a second.
pub type Day {
  pub readonly world: Frozen<World>,
  pub readonly fleet: Fleet,
  pub readonly traffic: Traffic,
  pub readonly chances: List<F64>,
  pub readonly logs: List<Log>,
  pub readonly moves: List<Move>,
  pub readonly news: List<News>,
  warned: List<Bool>,
}
  // The fleet is on this world's map, and begins with this world's groups.
  claim identical(@fleet.atlas, @world.atlas)
  claim @fleet.buses.size >= group_count and @logs.size == group_count
  claim @warned.size == group_count
  claim every number, group in @world.groups { @fleet.buses[number].gear == group.gear }
  // The seconds that a group says it saw are its score, and it has a photograph of a clear
  // totality, with its gear set up, just if it scored.
  claim every group, log in @logs {
    score = @fleet.buses[group].score
    seconds_in(log.runs, :seen) == score and shows_totality(log.sighting) == (score > 0)
  }
  // By the end of the day, every group has sent a photograph.
  claim if @fleet.now == day_length {
    every log in @logs { log.is_sent and log.sighting is not none }
  }
  claim is_each_announced_once(@logs, @news)
  // The player makes at most six calls, and no rival ever holds a space.
  claim calls_made(@moves) <= 6
  claim every number, bus in @fleet.buses { number < 20 or not bus.has_hold }
  // No space is ever held for nothing, however orders are given and taken back.
  claim every number, bus in @fleet.buses {
    (not bus.has_hold or has_called(@moves, number, bus.destination))
      and (bus.last_order is not :standing(field, true) or has_called(@moves, number, field))
  }
  claim every method { identical(@world, old @world) }
  // Whatever the page does to a day, its moves are enough to play it again.
  claim every pub method {
    if is_replayable(old self) { is_replayable(self) }
  }

spec fn is_each_announced_once(logs: [Log], news: [News]) -> Bool {
  every group, log in logs {
    news.count(item => item.event == :photo(group)) == (if log.is_sent { 1 } else { 0 })
  }
}

pub fn Day.new(take world: Frozen<World>) -> Day {
  claim identical(result.world, world) and result.fleet.now == 0 and result.moves.is_empty()
  claim every log in result.logs { log.runs.is_empty() and log.sighting is none }
  claim result.fleet.buses == world.groups.map(group => {
    Bus { gear: group.gear, position: :at_gate(group.start), destination: group.booked }
  })

  claim identical(after_new(world), some(result)) and is_replayable(result)

  do_new(world)
}

fn do_new(take world: Frozen<World>) -> Day {
  var fleet = Fleet(world.atlas)
  for group in world.groups { fleet.add(group.gear, group.start, group.booked) }
  Day {
    fleet,
    traffic: Traffic.open(world.atlas),
    chances: forecast(world, 0),
    logs: List.filled(group_count, Log()),
    moves: [],
    news: [],
    warned: List.filled(group_count, false),
    world,
  }
}

// Nothing but the player's moves is left to chance, so they're enough to play a day again.
pub fn Day.replay(take world: Frozen<World>, moves: [Move], until: Int) -> Day {
  claim identical(played(world, moves, until), some(result)) and is_replayable(result)

  var day = Day(world)
  for done, move in moves {
    // The day so far is what the moves so far make of it.
    invariant identical(after_moves(old world, moves[..done]), some(day))

    day.run_until(move.second)
    _ = match move.kind {
      :order => day.order(move.group, move.field)
      :call => day.call(move.group)
      :take_back => day.take_back(move.group)
    }
  }

  day.run_until(until)
  day
}

fn forecast(world: World, bulletin: Bulletin) -> List<F64> {
  world.atlas.places.map(place => world.weather.forecast(place.at, bulletin))
}

pub fn Day.now(self) -> Int { @fleet.now }
pub fn Day.is_over(self) -> Bool { @fleet.now == day_length }
pub fn Day.bulletin(self) -> Bulletin { bulletin_at(@fleet.now) }

pub fn Day.score(self) -> Int {
  claim result == total_score(self)

  @fleet.buses[..group_count].sum(bus => bus.score)
}

spec fn total_score(day: Day) -> Int { day.fleet.buses[..20].sum(bus => bus.score) }

// What the rival coaches scored, scaled to a fleet of the player's size.
pub fn Day.rivals_score(self) -> Int {
  rivals = @fleet.buses[group_count..]
  rivals.sum(bus => bus.score) * group_count / max(rivals.size, 1)
}

pub fn Day.plan(self, group: Size, field: Size) -> Plan {
  Plan(@fleet, @traffic, group, field, @chances[field])
}

pub fn Day.current_plan(self, group: Size) -> Plan { @plan(group, @fleet.buses[group].destination) }

// What a group has scored so far, and what the forecast says that it can expect on top of that.
pub fn Day.outlook(self, group: Size) -> Int {
  @fleet.buses[group].score
    + (if @logs[group].is_sent { 0 } else { @current_plan(group).expected() })
}

pub fn Day.is_scoring(self, group: Size) -> Bool {
  claim result == earns(@fleet.buses[group], @world.atlas, @world.weather, @fleet.now)

  @fleet.is_scoring(@fleet.buses[group], @world.weather)
}

pub fn Day.run_until(edit self, second: Int) {
  claim @fleet.now == max(old @fleet.now, min(second, day_length)) and @moves == old @moves
  claim identical(run_on(old self, second), some(self))

  while @now() < min(second, day_length) {
    invariant identical(run_on(old self, second), run_on(self, second))

    spec was = self
    @tick()
    proof tick_keeps_replayable(was, self)
  }
}

// The day keeps the fleet's rules, under its own world's sky. Its score goes up by one for each of
// the player's groups that earns the second, and the rivals that set out have scored nothing.
fn Day.tick(edit self) {
  spec was = old @fleet
  claim keeps_the_rules(was, @fleet, @world.weather, old @traffic)
  claim total_score(self)
    == total_score(old self)
      + was.buses[..20].count(bus => earns(bus, was.atlas, @world.weather, was.now))
  claim every rival in @fleet.buses[was.buses.size..] { rival.score == 0 }
  claim are_true_accounts(old @logs, @logs, @world, was.buses, was.now)
  claim are_warned_rightly(old self, self)
  claim @moves == old @moves

  second = @now()
  before = @fleet.buses[..group_count].map(bus => bus)
  @fleet.tick(@world.weather, @traffic)
  keep_logs(edit @logs, edit @news, @world, before, @fleet.buses, second)
  @note_destinations(before)
  @report_turnings_away(before)
  if @bulletin() != bulletin_at(second) { @issue_bulletin() }
  if @now() % traffic_interval == 0 { @update_traffic() }
  @dispatch_rivals()
  if @is_time_to_warn() { @warn_of_full_fields() }
}

// No log opens before nightfall, and from then on each takes in the second truly.
spec fn are_true_accounts(
  before: [Log],
  after: [Log],
  world: World,
  buses: [Bus],
  second: Int,
) -> Bool {
  if second < nightfall { return identical(after, before) }
  every group, log in before {
    is_true_account(log, after[group], world, buses[group], second)
  }
}

pub proof fn nowhere_is_dark_before_nightfall(station: MapStation, second: Second) {
  claim if second < nightfall { not station.is_dark_through(second) }
}

// Notes a second in each group's log, and announces the photographs that are sent in it.
fn keep_logs(
  edit logs: List<Log>,
  edit news: List<News>,
  world: World,
  before: [Bus],
  after: [Bus],
  second: Second,
) {
  proved require logs.size == before.size and before.size <= after.size
  proved require is_each_announced_once(logs, news)
  proved require every group, bus in before {
    (after[group].score > bus.score) == earns(bus, world.atlas, world.weather, second)
  }

  claim logs.size == old logs.size and are_true_accounts(old logs, logs, world, before, second)
  claim is_each_announced_once(logs, news)
  claim every group in 0..20 { warnings_of(news, group) == warnings_of(old news, group) }
  claim if second == day_length - 1 {
    every log in logs { log.is_sent }
  }

  claim every group, log in old logs {
    gain = if after[group].score > before[group].score { 1 } else { 0 }
    seconds_in(logs[group].runs, :seen) == seconds_in(log.runs, :seen) + gain
  }

  if second < nightfall { return }
  for group, bus in before {
    was_sent = logs[group].is_sent
    logs[group].note(world, bus, second, after[group].score > bus.score)
    if logs[group].is_sent and not was_sent {
      news.push(News { second: second + 1, event: :photo(group) })
    }
  }
}

// Within a second, a bus's destination changes only if it's turned away.
fn Day.report_turnings_away(edit self, before: [Bus]) {
  claim identical(self, Day { ..old self, news: @news })
  claim every group in 0..20 { warnings_of(@news, group) == warnings_of(old @news, group) }

  for group, bus in before {
    destination = @fleet.buses[group].destination
    if destination != bus.destination {
      @announce(:turned_away(group, bus.destination, destination))
    }
  }
}

fn Day.issue_bulletin(edit self) {
  @chances = forecast(@world, @bulletin())
  @announce(:bulletin(@bulletin()))
}

fn Day.update_traffic(edit self) {
  flows = @world.crowds.flows(@fleet)
  if flows != @traffic.flows { @traffic = Traffic(@world.atlas, flows) }
}

fn Day.dispatch_rivals(edit self) {
  spec was = old @fleet
  claim identical(self, Day { ..old self, fleet: @fleet }) and @fleet.now == was.now
  claim was.buses.is_prefix_of(@fleet.buses)
  claim every rival in @fleet.buses[was.buses.size..] { rival.score == 0 }
  claim every field in 0..was.atlas.places.size {
    spaces_taken(@fleet.buses, field) == spaces_taken(was.buses, field)
  }

  for rival in @world.crowds.rivals {
    if rival.leaves != @now() { continue }
    @fleet.add(rival_gear, rival.town, rival.choose_field(@fleet, @traffic, @chances))
  }
}

fn Day.announce(edit self, event: Event) {
  proved require event is not :photo(_)

  @news.push(News { second: @now(), event })
}
