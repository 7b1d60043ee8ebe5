import random
import ./helpers { Trial, county, edge, green, green_dusk, heath, isle, town }
import ./track { Track }

// The final score of a bus with telescopes that leaves Town at this time.
fn score_leaving_at(second: Int, field: Size, is_clear: Bool = true) -> Int {
  var trial = Trial(is_clear: is_clear)
  trial.run_until(second)
  trial.fleet.add(:telescopes, town, field)
  trial.run_until(day_length)
  trial.fleet.buses[0].score
}

test "a group that's ready under clear sky scores all of its darkness, and under cloud none" {
  expect score_leaving_at(0, green) == 444
  expect score_leaving_at(0, edge) == 266
  expect score_leaving_at(0, green, is_clear: false) == 0
}

test "each second that's still needed for unpacking is lost" {
  // It takes a second to turn onto the road, 100 to drive, one to park and 1,200 to unpack.
  expect score_leaving_at(green_dusk - 1302, green) == 444
  expect score_leaving_at(green_dusk - 1301, green) == 443
  expect score_leaving_at(green_dusk - 1302 + 443, green) == 1
  expect score_leaving_at(green_dusk - 50, green) == 0
}

test "under drifting cloud, just the clear seconds score" {
  var partly_clear = 0
  for seed in 0..40 {
    var rng = random.new(seed)
    var trial = Trial { ..Trial(), weather: Weather.random(edit rng, Track {}) }
    trial.fleet.add(:cameras, town, green)
    trial.run_until(day_length)

    var clear = 0
    for second in green_dusk..green_dusk + 444 {
      if trial.weather.cover(county().places[green].at, second) < 0.0 { clear += 1 }
    }

    expect trial.fleet.buses[0].score == clear
    if 0 < clear < 444 { partly_clear += 1 }
  }

  expect partly_clear > 0
}

test "a group stops scoring when it's told to leave, and has to unpack again if it stays" {
  var trial = Trial()
  trial.fleet.add(:telescopes, town, green)
  trial.run_until(green_dusk + 100)
  trial.send(0, heath)
  trial.run_until(green_dusk + 110)
  trial.send(0, green)
  trial.run_until(day_length)
  expect trial.fleet.buses[0].score == 444 - 10 - 20
}

test "a bus keeps its space until it has packed up" {
  var trial = Trial()
  trial.fleet.add(:telescopes, town, green)
  trial.run_until(2000)
  trial.send(0, heath)
  trial.run_until(2600)
  expect not trial.fleet.has_room(green)
  trial.run_until(2601)
  expect trial.fleet.has_room(green)
}

test "each kind of gear takes its own time to unpack, and half as long to pack" {
  (gear, minutes) =
    each((Gear.binoculars, 6), (Gear.cameras, 12), (Gear.telescopes, 20), (Gear.observatory, 32))
  var trial = Trial()
  trial.fleet.add(gear, green, green)
  trial.run_until(minutes * 60)
  expect not trial.fleet.buses[0].is_unpacked()
  trial.run_until(minutes * 60 + 1)
  expect trial.fleet.buses[0].is_unpacked()

  trial.send(0, heath)
  trial.run_until(minutes * 90 + 1)
  expect trial.fleet.buses[0].position == :parked(green, 0)
  trial.run_until(minutes * 90 + 2)
  expect trial.fleet.buses[0].position == :at_gate(green)
}

test "buses that arrive together fill the fields in order of distance by road" {
  var trial = Trial()
  for _ in 0..6 { trial.fleet.add(:cameras, town, green) }
  trial.run_until(102)
  expect trial.fleet.buses.map(bus => bus.destination) == [green, heath, heath, heath, heath, heath]
  expect trial.fleet.buses[1].turned_away_from == green

  // There are five spaces in the county, so the sixth bus is left waiting at the last gate.
  trial.run_until(3000)
  expect trial.fleet.buses.map(bus => bus.destination) == [green, heath, edge, edge, isle, isle]
  expect trial.fleet.buses.count(bus => bus.is_unpacked()) == 5
  expect trial.fleet.buses[5].position == :at_gate(isle)
}

test "a space goes to the lower number, even in the second that it's given up" {
  var trial = Trial()
  trial.fleet.add(:cameras, heath, green)
  trial.fleet.add(:cameras, green, green)
  trial.fleet.add(:cameras, heath, green)
  trial.run_until(134)
  trial.send(1, isle)

  // The other two are turned away just as the middle one has packed, and are told to try again.
  trial.run_until(201)
  expect trial.fleet.buses.map(bus => bus.turned_away_from) == [green, none, green]
  trial.send(0, green)
  trial.send(2, green)
  trial.run_until(202)
  expect trial.fleet.buses.map(bus => bus.position)
    == [:parked(green, 0), :at_gate(green), :at_gate(green)]
}

test "a bus that was turned away can be redirected, and turns round on the road" {
  var trial = Trial()
  for _ in 0..2 { trial.fleet.add(:cameras, town, green) }
  trial.run_until(113)
  expect trial.fleet.buses[1].position is :driving(leg) and leg.to == heath and leg.done == 280
  trial.send(1, isle)

  // It's 10 seconds back to Green, 301 on to Isle, and one to park.
  trial.run_until(113 + 312)
  expect trial.fleet.buses[1].position == :parked(isle, 0)
}

test "a jam slows a bus to a quarter of its speed" {
  var trial = Trial { ..Trial(), traffic: Traffic(county(), [:jammed, :open, :open, :open]) }
  trial.fleet.add(:cameras, town, green)
  trial.run_until(402)
  expect trial.fleet.buses[0].position == :parked(green, 0)
}

test "a holder parks as promptly as at an empty field, ahead of a lower number" {
  var trial = Trial()
  for _ in 0..2 { trial.fleet.add(:cameras, town, green) }
  expect trial.hold(1)
  trial.run_until(101)
  expect trial.fleet.buses.map(bus => bus.destination) == [heath, green]
  trial.run_until(102)
  expect trial.fleet.buses[1].position == :parked(green, 0) and not trial.fleet.buses[1].has_hold
}

test "a bus at the gate loses the last space to a hold, and passes over another that's held" {
  var trial = Trial()
  trial.fleet.add(:cameras, green, green)
  trial.fleet.add(:cameras, isle, green)
  trial.fleet.add(:cameras, isle, heath)
  expect trial.hold(1) and trial.hold(2)
  trial.run_until(1)
  expect trial.fleet.buses[0].turned_away_from == green and trial.fleet.buses[0].destination == edge
}

test "a holder that's packing up elsewhere has both spaces until it has packed" {
  var trial = Trial()
  trial.fleet.add(:telescopes, green, green)
  trial.run_until(2000)
  trial.send(0, heath)
  expect trial.hold(0)
  trial.run_until(2600)
  expect not trial.fleet.has_room(green) and not trial.fleet.has_room(heath)
  trial.run_until(2601)
  expect trial.fleet.has_room(green) and not trial.fleet.has_room(heath)
}

test "an order for another field frees a held space at once, and one back there doesn't hold it" {
  var trial = Trial()
  trial.fleet.add(:cameras, town, green)
  expect trial.hold(0)
  trial.send(0, green)
  expect not trial.fleet.has_room(green)
  trial.send(0, heath)
  expect trial.fleet.has_room(green) and trial.fleet.has_room(heath)
  trial.send(0, green)
  expect trial.fleet.has_room(green)
}

test "taking back an order goes one step, and neither a hold nor a repeat is an order" {
  var trial = Trial()
  trial.fleet.add(:cameras, town, green)
  trial.send(0, green)
  expect not trial.take_back(0)
  for field in [heath, edge, edge] { trial.send(0, field) }
  expect trial.hold(0) and trial.take_back(0) and not trial.take_back(0)
  expect trial.fleet.buses[0].destination == heath and not trial.fleet.buses[0].has_hold
  trial.send(0, isle)
  expect trial.take_back(0) and trial.fleet.buses[0].destination == heath
}

test "a bus that has parked at the mistaken field can still go back, and holds its space again" {
  var trial = Trial()
  trial.fleet.add(:cameras, town, heath)
  expect trial.hold(0)
  trial.send(0, green)
  trial.run_until(2000)
  expect trial.fleet.buses[0].is_unpacked() and trial.take_back(0)
  expect trial.fleet.buses[0].position == :parked(green, 720)
  expect trial.fleet.buses[0].has_hold_at(heath) and not trial.fleet.has_room(heath)
}

test "an order that ended a hold can't be taken back while another bus has the space" {
  var trial = Trial()
  for _ in 0..2 { trial.fleet.add(:cameras, town, green) }
  expect trial.hold(0)
  trial.send(0, edge)
  if each(true, false) { expect trial.hold(1) } else { trial.run_until(102) }
  expect not trial.take_back(0)

  trial.send(1, isle)
  trial.run_until(103)
  expect trial.take_back(0) and trial.fleet.buses[0].has_hold_at(green)
}

test "a bus that held no space can go back to a field that's full" {
  var trial = Trial()
  for _ in 0..2 { trial.fleet.add(:cameras, town, green) }
  trial.send(0, edge)
  expect trial.hold(1) and trial.take_back(0)
  expect trial.fleet.buses[0].destination == green and not trial.fleet.buses[0].has_hold
}

test "being turned away leaves nothing to take back, until the next order" {
  var trial = Trial()
  trial.fleet.add(:cameras, green, green)
  trial.fleet.add(:cameras, town, isle)
  trial.send(1, green)
  trial.run_until(each(101, 2000))
  trial.send(1, heath)
  expect trial.fleet.buses[1].last_order == :turned_away and not trial.take_back(1)
  trial.send(1, edge)
  expect trial.take_back(1) and trial.fleet.buses[1].destination == heath
}
