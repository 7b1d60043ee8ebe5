// Phoning ahead to hold a space.
part of day

const calls_a_day = 6

pub type Refusal = finished | parked | has_hold | no_calls | no_room

spec fn calls_made(moves: [Move]) -> Int { moves.count(move => move.kind == :call) }

spec fn has_called(moves: [Move], group: Int, field: Int) -> Bool {
  moves.any(move => move.kind == :call and move.group == group and move.field == field)
}

pub fn Day.calls_left(self) -> Int {
  claim result == 6 - calls_made(@moves)

  calls_a_day - @moves.count(move => move.kind == :call)
}

// Why a call for this group would be refused if it were heading for `field`, or none if it
// wouldn't.
pub fn Day.refusal(self, group: Size, field: Size) -> Refusal? {
  bus = @fleet.buses[group]
  if @logs[group].is_sent { return :finished }
  if bus.is_parked_at(field) { return :parked }
  if bus.has_hold_at(field) { return :has_hold }
  if @calls_left() == 0 { return :no_calls }
  if @fleet.has_room(field) { none } else { :no_room }
}

// The rule for a call. It takes no notice of who else is on the way.
spec fn is_granted(day: Day, group: Size) -> Bool {
  if group >= 20 { return false }
  bus = day.fleet.buses[group]
  not day.logs[group].is_sent
    and not (bus.position is :parked(here, _) and here == bus.destination)
    and not bus.has_hold
    and calls_made(day.moves) < 6
    and spaces_taken(day.fleet.buses, bus.destination)
      < day.world.atlas.places[bus.destination].spaces
}

// Spends a call to hold a space where this group is heading. Returns false, and does nothing, if
// it's refused.
pub fn Day.call(edit self, group: Size) -> Bool {
  claim result == is_granted(old self, group)
  claim if not result { identical(self, old self) }
  claim if result {
    bus = (old @fleet).buses[group]
    @fleet.buses[group] == Bus { ..bus, has_hold: true }
      and @moves
        == old @moves + [Move { second: @fleet.now, kind: :call, group, field: bus.destination }]
  }

  claim every other, bus in old @fleet.buses { other == group or @fleet.buses[other] == bus }
  claim @fleet.now == old @fleet.now and @fleet.buses.size == old @fleet.buses.size
  claim identical(self, Day { ..old self, fleet: @fleet, moves: @moves })
  claim identical(after_call(old self, group), some(self))

  @do_call(group)
}

fn Day.do_call(edit self, group: Size) -> Bool {
  if group >= group_count { return false }
  field = @fleet.buses[group].destination
  if @refusal(group, field) is not none { return false }
  @fleet.hold(group)
  @moves.push(Move { second: @fleet.now, kind: :call, group, field })
  true
}

// The table's "No room unless held" can be relied on. It goes by `refusal`, which foretells the
// answer to a call that's made just after the bus has been sent there.
pub proof fn refusal_foretells_call(day: Day, group: Size, field: Size) {
  require group < 20 and day.world.atlas.places.get(field) is some(place) and place.spaces > 0
  claim if after_order(day, group, field) is some(sent) {
    is_granted(sent, group) == (day.refusal(group, field) is none)
  }
}
