// Taking back a bus's last order.
part of day

// The rule for taking back. A space that was held can only be held again while its field has room.
spec fn may_go_back(day: Day, group: Size) -> Bool {
  if group >= 20 or day.logs[group].is_sent { return false }
  :standing(field, had_hold) = day.fleet.buses[group].last_order else return false
  not had_hold or spaces_taken(day.fleet.buses, field) < day.world.atlas.places[field].spaces
}

pub fn Day.can_take_back(self, group: Size) -> Bool {
  claim result == may_go_back(self, group)

  group < group_count and not @logs[group].is_sent and @fleet.can_take_back(group)
}

// Sends a group back to where it was heading before its last order. Returns false, and does
// nothing, if that can't be taken back.
pub fn Day.take_back(edit self, group: Size) -> Bool {
  claim result == may_go_back(old self, group)
  claim if not result { identical(self, old self) }
  claim if result {
    field = @fleet.buses[group].destination
    has_gone_back((old @fleet).buses[group], @fleet.buses[group], @traffic)
      and @moves == old @moves + [Move { second: @fleet.now, kind: :take_back, group, field }]
  }

  claim every other, bus in old @fleet.buses {
    @fleet.buses[other].score == bus.score and (other == group or @fleet.buses[other] == bus)
  }

  claim @fleet.now == old @fleet.now and @fleet.buses.size == old @fleet.buses.size
  claim identical(self, Day { ..old self, fleet: @fleet, moves: @moves, warned: @warned })
  claim every other, was_warned in old @warned {
    @warned[other] == (was_warned and is_same_trip(old @fleet, @fleet, other))
  }

  claim total_score(self) == total_score(old self)
  claim calls_made(@moves) == calls_made(old @moves)
  claim identical(after_take_back(old self, group), some(self))

  @do_take_back(group)
}

fn Day.do_take_back(edit self, group: Size) -> Bool {
  if not @can_take_back(group) { return false }
  was = @fleet.buses[group].destination
  @fleet.take_back(group, @traffic)
  field = @fleet.buses[group].destination
  @moves.push(Move { second: @now(), kind: :take_back, group, field })
  @note_destination(group, was)
  true
}

// A slip that's noticed at once can always be taken back, and the bus has its field and hold again.
pub proof fn slip_can_be_mended(day: Day, group: Size, field: Size) {
  require group < 20 and not day.logs[group].is_sent
  require day.world.atlas.places.get(field) is some(place) and place.spaces > 0
  require field != day.fleet.buses[group].destination
  claim if after_order(day, group, field) is some(slipped)
      and after_take_back(slipped, group) is some(mended) {
    (before, after) = (day.fleet.buses[group], mended.fleet.buses[group])
    after.destination == before.destination and after.has_hold == before.has_hold
  }
}
