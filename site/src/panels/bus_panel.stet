// Everything about the picked group.
import icons { Icon }
import ../game
import ../photo/postcard { Postcard }
import ../picking
import ../playing
import ../rules/day { Day }
import ../status { advice, status_of }
import ./choices { Choices }

pub view BusPanel(group: Size) {
  live bus = game.day.fleet.buses[group]

  <header>
    <b style.background-color={status_of(game.day, group).color}>"{group + 1}"</b>
    <div>
      <h2>{game.day.world.groups[group].name}</h2>
      <p id="gear">"{@bus.gear.label}: {@bus.gear.unpacking / 60} min to unpack"</p>
    </div>
    <button class="ghost icon small" aria-label="Previous bus" on.click={picking.show_next(-1)}>
      <Icon name={icons.chevron_left}/>
    </button>
    <button class="ghost icon small" aria-label="Next bus" on.click={picking.show_next(1)}>
      <Icon name={icons.chevron_right}/>
    </button>
    <button class="ghost icon small" aria-label="Let go of this bus" on.click={picking.pick(none)}>
      <Icon name={icons.x}/>
    </button>
  </header>
  if picking.steered is not none {
    plan = game.day.current_plan(group)
    <p id="doing" class="verdict-{plan.verdict(game.day.now()).name}">
      "{doing(game.day, group)} " <span>{advice(plan, game.day.now())}</span>
    </p>
    <Call group={group}/>
    <TakeBack group={group}/>
    <Choices group={group} key={group}/>
    <p class="hint">
      "Pick a field here or on the map. Its worth is the seconds that this group could watch there, times the odds of a clear sky."
    </p>
  } else {
    <p id="call">{word_on_call(game.day, group)}</p>
    <TakeBack group={group}/>
    <Postcard group={group}/>
  }
}

// These buttons aren't `disabled`, since they would then lose the focus as soon as they were used.
view Call(group: Size) {
  live refusal = game.day.refusal(group, game.day.fleet.buses[group].destination)

  <div class="offer">
    <button
      class="small"
      aria-disabled={@refusal is not none}
      aria-describedby="call"
      on.click={playing.call(group)}
    >
      <Icon name={icons.phone}/>"Hold a space"
    </button>
    <p id="call" role="status">{word_on_call(game.day, group)}</p>
  </div>
}

view TakeBack(group: Size) {
  <div class="offer">
    <button
      class="small"
      aria-disabled={not game.day.can_take_back(group)}
      aria-describedby="way-back"
      on.click={playing.take_back(group)}
    >
      <Icon name={icons.undo_2}/>"Take back"
    </button>
    <p id="way-back" role="status">{word_on_taking_back(game.day, group)}</p>
  </div>
}

// What a call would do, or why it would be refused.
fn word_on_call(day: Day, group: Size) -> Text {
  field = day.fleet.buses[group].destination
  name = day.world.atlas.places[field].name
  refusal = day.refusal(group, field) else return "Spend a call to be sure of a space at {name}."
  match refusal {
    :finished => "Its photograph has gone, so it takes no orders or calls."
    :parked => "It's already parked at {name}."
    :has_hold => "It holds a space at {name}."
    :no_calls => "You have no calls left."
    :no_room => "{name} has no room now."
  }
}

// Where the bus would go back to, or why it can't.
fn word_on_taking_back(day: Day, group: Size) -> Text {
  if day.logs[group].is_sent { return "It's too late, since its photograph has gone." }
  match day.fleet.buses[group].last_order {
    :not_given => "It has had no order to take back."
    :taken_back => "Its last order has been taken back already."
    :turned_away => "It has been turned away since its last order."
    :standing(field, had_hold) => {
      name = day.world.atlas.places[field].name
      if not day.can_take_back(group) { return "{name} has no room now for the space it held." }
      if had_hold { "Go back to {name}, and hold its space again." } else { "Go back to {name}." }
    }
  }
}

fn doing(day: Day, group: Size) -> Text {
  bus = day.fleet.buses[group]
  destination = day.world.atlas.places[bus.destination].name
  if bus.turned_away_from is some(gate) {
    return "Turned away from {day.world.atlas.places[gate].name}, and driving to {destination}."
  }

  match status_of(day, group) {
    :driving | :turned_away => "Driving to {destination}."
    :packing => "Packing up to go to {destination}."
    :unpacking => "Unpacking at {destination}."
    :ready | :finished => "At {destination}."
  }
}
