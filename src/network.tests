test "a split stops messages between its sides, until it heals" {
  var network = Network(), rng = random.new(1)
  network.apply(:split([0, 1, 0]))
  expect network.travel_times(0, 2, edit rng).size == 1
  expect network.travel_times(0, 1, edit rng).is_empty()
  expect network.travel_times(1, 2, edit rng).is_empty()
  network.apply(:heal)
  expect network.travel_times(1, 2, edit rng).size == 1
}

test "a new split replaces the last one" {
  var network = Network()
  network.apply(:split([0, 1, 1]))
  network.apply(:split([0, 0, 1]))
  expect network.connects(0, 1) and not network.connects(1, 2)
}

test "splitting and healing leave loss, repeats and delay as they are" {
  var network = Network(), rng = random.new(1)
  change = each(Change.heal, Change.split([0, 0, 1]))
  network.apply(:repeat(1.0))
  network.apply(:delay(Delay { shortest: 1s, longest: 1s }))
  network.apply(change)
  expect network.travel_times(0, 1, edit rng) == [1s, 1s]
  network.apply(:loss(1.0))
  network.apply(change)
  expect network.travel_times(0, 1, edit rng).is_empty()
}

test "a node always reaches itself, at once" {
  var network = Network(), rng = random.new(1)
  network.apply(:loss(1.0))
  network.apply(:repeat(1.0))
  expect network.travel_times(1, 1, edit rng) == [0s]
  expect network.travel_times(1, 2, edit rng).is_empty()
}

test "messages are lost, repeated and delayed as often as asked" {
  var network = Network(), rng = random.new(1)
  network.apply(:loss(0.2))
  network.apply(:repeat(0.5))
  network.apply(:delay(Delay { shortest: 1s, longest: 3s }))
  sends = List.filled_by(10_000, _ => network.travel_times(0, 1, edit rng))
  expect 1800 < sends.count(times => times.is_empty()) < 2200
  expect 3800 < sends.count(times => times.size == 2) < 4200
  expect 3800 < sends.count(times => times.size > 0 and times[0] < 2s) < 4200
  expect 1800 < sends.count(times => times.size == 2 and times[1] < times[0]) < 2200
  expect sends.all(times => times.all(time => 1s <= time <= 3s))
}
