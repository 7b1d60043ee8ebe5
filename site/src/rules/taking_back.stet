// Taking back a bus's last order.
part of day

pub fn Day.can_take_back(self, group: Size) -> Bool {
  group < group_count and not @logs[group].is_sent and @fleet.can_take_back(group)
}

// Sends a group back to where it was heading before its last order. Returns false, and does
// nothing, if that can't be taken back.
pub fn Day.take_back(edit self, group: Size) -> Bool {
  claim identical(taken_back(old self, group), some(self))

  @go_back(group)
}

// This is apart from `take_back`, since that one's claim about replays calls it.
fn Day.go_back(edit self, group: Size) -> Bool {
  if not @can_take_back(group) { return false }
  @fleet.take_back(group, @traffic)
  @warned[group] = false
  field = @fleet.buses[group].destination
  @orders.push(Order { second: @now(), group, field, is_take_back: true })
  true
}
