// Warning the player, once a trip, of a bus that will find no room.
part of day

spec fn is_same_trip(before: Fleet, after: Fleet, group: Int) -> Bool {
  after.buses[group].destination == before.buses[group].destination
}

spec fn warnings_of(news: [News], group: Int) -> Int {
  news.count(item => item.event is :no_room(number, _) and number == group)
}

// At each whole minute before 12:36, a group whose plan has no room is warned, unless it already
// has been on this trip. No other is.
spec fn are_warned_rightly(before: Day, after: Day) -> Bool {
  now = after.fleet.now
  is_time = now % 60 == 0 and now < (4 * 60 + 36) * 60
  every group in 0..20 {
    was_warned = before.warned[group] and is_same_trip(before.fleet, after.fleet, group)
    is_due = is_time and not was_warned and after.current_plan(group).verdict(now) == :full
    after.warned[group] == (was_warned or is_due)
      and warnings_of(after.news, group)
        == warnings_of(before.news, group) + (if is_due { 1 } else { 0 })
  }
}

// A new trip begins whenever a bus's destination changes. So each step that can change one calls
// this afterward, with where the bus `was` heading.
fn Day.note_destination(edit self, group: Size, was: Size) {
  if @fleet.buses[group].destination != was { @warned[group] = false }
}

fn Day.note_destinations(edit self, before: [Bus]) {
  proved require before.size == group_count
  claim identical(self, Day { ..old self, warned: @warned })
  claim every group, bus in before {
    @warned[group] == ((old @warned)[group] and @fleet.buses[group].destination == bus.destination)
  }

  for group, bus in before { @note_destination(group, bus.destination) }
}

fn Day.is_time_to_warn(self) -> Bool { @now() % 60 == 0 and @now() < nightfall }

// This comes last in its second, so that it goes by the very plans that the tiles then show.
fn Day.warn_of_full_fields(edit self) {
  claim identical(self, Day { ..old self, news: @news, warned: @warned })
  claim every group in 0..20 {
    is_due = not (old @warned)[group] and (old self).current_plan(group).verdict(@now()) == :full
    @warned[group] == ((old @warned)[group] or is_due)
      and warnings_of(@news, group) == warnings_of(old @news, group) + (if is_due { 1 } else { 0 })
  }

  for group in 0..group_count {
    invariant every number in 0..20 {
      is_due = number < group
        and not (old @warned)[number]
        and (old self).current_plan(number).verdict(@now()) == :full
      @warned[number] == ((old @warned)[number] or is_due)
        and warnings_of(@news, number)
          == warnings_of(old @news, number) + (if is_due { 1 } else { 0 })
    }

    if @warned[group] or @current_plan(group).verdict(@now()) != :full { continue }
    @warned[group] = true
    @announce(:no_room(group, @fleet.buses[group].destination))
  }
}
