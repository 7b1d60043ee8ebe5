// The proof that a day can be played again from its moves, which is how it's saved.
part of day

// A day's five steps as plain functions, which claims can call. To a proof, the result is none if
// the step panics.
fn after_new(world: Frozen<World>) -> Day? { do_new(world) }

fn after_tick(day: Day) -> Day? {
  var next = copy day
  next.tick()
  next
}

fn after_order(day: Day, group: Size, field: Size) -> Day? {
  var next = copy day
  _ = next.do_order(group, field)
  next
}

fn after_call(day: Day, group: Size) -> Day? {
  var next = copy day
  _ = next.do_call(group)
  next
}

fn after_take_back(day: Day, group: Size) -> Day? {
  var next = copy day
  _ = next.do_take_back(group)
  next
}

spec fn run_on(day: Day, until: Int) -> Day? {
  decreases day_length - day.fleet.now

  if day.fleet.now >= min(until, day_length) { return day }
  run_on(try after_tick(day), until)
}

spec fn after_moves(world: Frozen<World>, moves: [Move]) -> Day? {
  last = moves.last() else return after_new(world)
  day = try run_on(try after_moves(world, moves[..moves.size - 1]), last.second)
  match last.kind {
    :order => after_order(day, last.group, last.field)
    :call => after_call(day, last.group)
    :take_back => after_take_back(day, last.group)
  }
}

spec fn played(world: Frozen<World>, moves: [Move], until: Int) -> Day? {
  run_on(try after_moves(world, moves), until)
}

spec fn is_replayable(day: Day) -> Bool {
  identical(played(day.world, day.moves, day.fleet.now), some(day))
}

// Replaying gives back the very same day, down to its rivals, roads, holds, logs and news.
pub proof fn replay_restores(day: Day) {
  require is_replayable(day)
  claim if Day.replay(day.world, day.moves, day.now()) returns again { identical(again, day) }
}

proof fn tick_keeps_replayable(day: Day, next: Day) {
  require day.fleet.now < day_length and identical(after_tick(day), some(next))
  claim if is_replayable(day) { is_replayable(next) }

  if after_moves(day.world, day.moves) is some(start) {
    runs_join(start, day.fleet.now, next.fleet.now)
  }
}

proof fn runs_join(day: Day, first: Int, second: Int) {
  require first <= second
  decreases day_length - day.fleet.now
  claim if run_on(day, first) is some(midway) {
    identical(run_on(midway, second), run_on(day, second))
  }

  if day.fleet.now < min(first, day_length) and after_tick(day) is some(next) {
    runs_join(next, first, second)
  }
}
