import ./helpers { Trial, edge, green, heath, isle, town }

test "a road slows under four buses, and jams under seven" {
  var trial = Trial(), flows = List<Flow>()
  for _ in 0..7 {
    trial.fleet.add(:cameras, town, green)
    trial.run_until(trial.fleet.now + 1)
    flows.push(Crowds { rivals: [], holdups: [] }.flows(trial.fleet)[0])
  }

  expect flows == [:open, :open, :open, :slow, :slow, :slow, :jammed]
}

test "a holdup lasts for its span, and the worse of two wins" {
  crowds = Crowds {
    rivals: [],
    holdups: [
      Holdup { road: 1, span: Span { from: 10, until: 20 }, flow: :jammed },
      Holdup { road: 1, span: Span { from: 15, until: 30 }, flow: :slow },
    ],
  }

  var trial = Trial()
  for (second, flow) in [(9, Flow.open), (17, Flow.jammed), (20, Flow.slow), (30, Flow.open)] {
    trial.run_until(second)
    expect crowds.flows(trial.fleet) == [:open, flow, :open, :open]
  }
}

test "a rival goes for the best forecast that has room" {
  rival = Rival { leaves: 0, town, whims: List.filled(5, 1.0) }
  chances = [1.0, 0.1, 0.9, 0.2, 0.6]
  var trial = Trial()
  expect rival.choose_field(trial.fleet, trial.traffic, chances) == heath
  trial.fleet.add(:cameras, edge, heath)
  trial.run_until(200)
  expect rival.choose_field(trial.fleet, trial.traffic, chances) == isle
}

test "a rival passes over a field whose last space is held" {
  rival = Rival { leaves: 0, town, whims: List.filled(5, 1.0) }
  var trial = Trial()
  trial.fleet.add(:cameras, edge, heath)
  expect trial.hold(0)
  expect rival.choose_field(trial.fleet, trial.traffic, [1.0, 0.1, 0.9, 0.2, 0.6]) == isle
}
