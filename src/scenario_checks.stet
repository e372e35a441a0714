// Checks a scenario's lines against each other, once they've all been read.
part of scenario

// Refuses an event that couldn't happen, since skipping it would leave a fault untested.
fn Scenario.check_timeline(self) {
  var is_up = List.filled(@nodes.size, true), rides = Set<Ride>(), unproposed = Set<(Ride, Cab)>()
  for event in @events {
    if event.action is :withdraw(_, ride, cab) { unproposed.add((ride, cab)) }
  }

  for event in @events {
    :propose(_, ride, cab) = event.action else continue
    rides.add(ride)
    unproposed.swap_remove((ride, cab))
  }

  for event in @events {
    if event.at >= @end { fail event.invalid("the run ends at {@end}") }
    match event.action {
      :propose(id, _, _) | :withdraw(id, _, _) | :ask(id, _) | :crash(id) if not is_up[id] => {
        fail event.invalid("{@nodes[id]} is down at {event.at}")
      }
      :restart(id) if is_up[id] => fail event.invalid("{@nodes[id]} isn't down at {event.at}")
      :ask(_, ride) if not rides.has(ride) => fail event.invalid("no cab is proposed for {ride}")
      :withdraw(_, ride, cab) if unproposed.has((ride, cab)) => {
        fail event.invalid("{cab} isn't proposed for {ride}")
      }
      :crash(id) => is_up[id] = false
      :restart(id) => is_up[id] = true
      :propose(_, _, _) | :withdraw(_, _, _) | :ask(_, _) | :network(_) => {}
    }
  }
}

fn Event.invalid(self, reason: Str) -> Invalid { Invalid { line_number: @line_number, reason } }

// Refuses an expectation that's likely to be a slip, since it could hold or fail for that alone.
fn Scenario.check_expectations(self) {
  var proposed = Map.of(@expectations, expectation => (expectation.ride, Set<Cab>()))
  for event in @events {
    :propose(_, ride, cab) = event.action else continue
    if edit proposed.get(ride) is some(cabs) { cabs.add(cab) }
  }

  for expectation in @expectations {
    if expectation.problem(proposed[expectation.ride], @end) is some(reason) {
      fail Invalid { line_number: expectation.line_number, reason }
    }
  }
}

fn Expectation.problem(self, proposed: Set<Cab>, end: Duration) -> Text? {
  if proposed.is_empty() { return "no cab is proposed for {@ride}" }
  match @condition {
    :gets(cabs) => {
      stranger = try cabs.first_where(cab => not proposed.has(cab))
      "{stranger} isn't proposed for {@ride}"
    }
    :known_to(_, at) | :waiting_at(at) if at >= end => "the run ends at {end}"
    :known_to(_, _) | :waiting_at(_) | :within(_) | :waiting => none
  }
}
