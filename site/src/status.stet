// What a group is doing, in the words and the color that the map and the panels share.
import ./rules/day { Day, Event }
import ./rules/plan { Plan }
import ./rules/weather { bulletin_count }
import ./words

pub table Status | label: Str  | color: Literal {
  driving        | "Driving"   | "#ffc53d"
  turned_away    | "Diverted"  | "#ff8a65"
  packing        | "Packing"   | "#ffc53d"
  unpacking      | "Unpacking" | "#ffc53d"
  ready          | "Ready"     | "#6ee7b7"
  finished       | "Finished"  | "#aab4c8"
}

pub fn status_of(day: Day, group: Size) -> Status {
  bus = day.fleet.buses[group]
  if day.logs[group].is_sent { return :finished }
  if bus.is_unpacked() { return :ready }
  if bus.position is :parked(field, _) {
    return if field == bus.destination { :unpacking } else { :packing }
  }

  if bus.turned_away_from is none { :driving } else { :turned_away }
}

// How much of a group's gear is set up, from 0 to 1.
pub fn unpacked_share(day: Day, group: Size) -> F64 {
  bus = day.fleet.buses[group]
  if bus.position is :parked(_, unpacked) { F64(unpacked) / F64(bus.gear.unpacking) } else { 0.0 }
}

// What to make of a plan, in a sentence.
pub fn advice(plan: Plan, now: Int) -> Text {
  ready = words.clock(plan.ready)
  match plan.verdict(now) {
    :in_time if plan.ready == now => "Unpacked and ready."
    :in_time => "Ready at {ready}, with {words.wait(plan.margin())} to spare."
    :tight => "Ready at {ready}, with only {words.wait(plan.margin())} to spare."
    :partly_late => "Ready at {ready}, in time for just {words.length(plan.best_case())}."
    :too_late => "Not ready until {ready}, which is too late."
    :full => "Other buses will fill it first."
  }
}

pub fn headline(day: Day, event: Event) -> Text {
  places = day.world.atlas.places
  match event {
    :bulletin(number) if number == bulletin_count - 1 => "The last forecast is in."
    :bulletin(number) => "Forecast {number + 1} of {bulletin_count} is in."
    :no_room(group, field) => "Bus {group + 1} will find no room at {places[field].name}."
    :turned_away(group, from, to) =>
      "{places[from].name} is full. Bus {group + 1} is heading for {places[to].name}."
    :photo(group) =>
      "Bus {group + 1} sent a photograph, and scored {day.fleet.buses[group].score} s."
  }
}
