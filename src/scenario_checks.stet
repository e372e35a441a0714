// Checks a scenario's lines against each other, once they've all been read.
part of scenario

// Fails for the earliest event that's wrong, or else for the first such expectation.
fn Scenario.check(self) {
  proposed = Proposed(self)
  var is_up = List.filled(@nodes.size, true)
  for event in @events {
    @check_event(event, proposed, edit is_up) catch mistake {
      fail mistake.on_line(event.line_number)
    }
  }

  for expectation in @expectations {
    @check_expectation(expectation, proposed) catch mistake {
      fail mistake.on_line(expectation.line_number)
    }
  }
}

// Refuses an event that couldn't happen, since skipping it would leave a fault untested.
fn Scenario.check_event(self, event: Event, proposed: Proposed, edit is_up: List<Bool>) {
  @check_before_end(event.at)
  match event.action {
    :propose(id, _, _) | :withdraw(id, _, _) | :ask(id, _) | :crash(id) if not is_up[id] => {
      fail Mistake { reason: "{@nodes[id]} is down at {event.at}" }
    }
    :restart(id) if is_up[id] => fail Mistake { reason: "{@nodes[id]} isn't down at {event.at}" }
    :ask(_, ride) => proposed.check_ride(ride)
    :withdraw(_, ride, cab) => proposed.check_cab(ride, cab)
    :crash(id) => is_up[id] = false
    :restart(id) => is_up[id] = true
    :propose(_, _, _) | :network(_) => {}
  }
}

// Refuses an expectation that's likely to be a slip, since it could hold or fail for that alone.
fn Scenario.check_expectation(self, expectation: Expectation, proposed: Proposed) {
  proposed.check_ride(expectation.ride)
  match expectation.condition {
    :gets(cabs) => for cab in cabs { proposed.check_cab(expectation.ride, cab) }
    :known_to(_, at) | :waiting_at(at) => @check_before_end(at)
    :within(_) | :waiting => {}
  }
}

fn Scenario.check_before_end(self, at: Duration) {
  if at >= @end { fail Mistake { reason: "the run ends at {@end}" } }
}

// The cabs that some line proposes for each ride. To save time in a long scenario, it only has the
// rides that will be checked.
type Proposed { cabs: Map<Ride, Set<Cab>> }

fn Proposed.new(scenario: Scenario) -> Proposed {
  var cabs = Map.of(scenario.expectations, expectation => (expectation.ride, Set<Cab>()))
  for event in scenario.events {
    if event.action is :ask(_, ride) | :withdraw(_, ride, _) { cabs[ride] = Set() }
  }

  for event in scenario.events {
    :propose(_, ride, cab) = event.action else continue
    if edit cabs.get(ride) is some(known) { known.add(cab) }
  }

  Proposed { cabs }
}

fn Proposed.check_ride(self, ride: Str) {
  if @cabs[ride].is_empty() { fail Mistake { reason: "no cab is proposed for {ride}" } }
}

fn Proposed.check_cab(self, ride: Str, cab: Str) {
  if not @cabs[ride].has(cab) { fail Mistake { reason: "{cab} isn't proposed for {ride}" } }
}
