// Sending a bus to a field.
part of day

// The same group, unless its eclipse is over.
pub fn Day.steerable(self, group: Size?) -> Size? {
  // The page offers an order just when `order` would take one.
  spec takes_orders = group is some(number) and @logs.get(number)?.is_sent == false
  claim result == (if takes_orders { group } else { none })

  if @logs[try group].is_sent { none } else { group }
}

// Returns false, and does nothing, unless it's one of the player's groups, its eclipse is still to
// come, and the place is a field.
pub fn Day.order(edit self, group: Size, field: Size) -> Bool {
  spec is_field = (old @world).atlas.places.get(field) is some(place) and place.spaces > 0
  claim result == (group < 20 and not (old @logs)[group].is_sent and is_field)
  claim if not result { identical(self, old self) }
  claim if result {
    has_obeyed((old @fleet).buses[group], @fleet.buses[group], field)
  }

  claim if result {
    @moves == old @moves + [Move { second: @fleet.now, kind: :order, group, field }]
  }

  claim every other, bus in old @fleet.buses { other == group or @fleet.buses[other] == bus }
  claim @fleet.now == old @fleet.now and @fleet.buses.size == old @fleet.buses.size
  claim identical(self, Day { ..old self, fleet: @fleet, moves: @moves, warned: @warned })
  claim every other, was_warned in old @warned {
    @warned[other] == (was_warned and is_same_trip(old @fleet, @fleet, other))
  }

  claim total_score(self) == total_score(old self)
  claim identical(after_order(old self, group, field), some(self))

  @do_order(group, field)
}

fn Day.do_order(edit self, group: Size, field: Size) -> Bool {
  if group >= group_count or @logs[group].is_sent { return false }
  if @world.atlas.places.get(field)?.is_field() != true { return false }
  was = @fleet.buses[group].destination
  @fleet.redirect(group, field, @traffic)
  @moves.push(Move { second: @now(), kind: :order, group, field })
  @note_destination(group, was)
  true
}
