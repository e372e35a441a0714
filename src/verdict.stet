// Judges a run that has ended. Nothing here can change a run.
import ./scenario { Expectation }
import ./simulator { Simulation }

pub type Verdict = passed | left_waiting | failed

pub fn judge(ended: Simulation) -> Verdict {
  claim (result is :failed)
    == any expectation in ended.scenario.expectations { not is_met(expectation, ended) }
  claim if result is not :failed {
    (result is :left_waiting) == any name, ride in ended.rides {
      ride.agreement.cab() is none and not any expectation in ended.scenario.expectations {
        expectation.ride == name and expectation.condition is :waiting
      }
    }
  }

  expectations = ended.scenario.expectations
  if not expectations.all(expectation => holds(expectation, ended)) { return :failed }

  excused = Set.of(expectations.filter(each => each.condition is :waiting).map(each => each.ride))
  is_answered =
    ended.rides.all((name, ride) => ride.agreement.cab() is not none or excused.has(name))
  if is_answered { :passed } else { :left_waiting }
}

// The verdict on several runs is the worst of theirs.
pub table worse(first: Verdict, second: Verdict) -> Verdict {
  :failed | _       => :failed
  _       | :failed => :failed
  :passed | :passed => :passed
  _       | _       => :left_waiting
}

pub fn holds(expectation: Expectation, ended: Simulation) -> Bool {
  claim result == is_met(expectation, ended)

  ride = ended.rides[expectation.ride]
  match expectation.condition {
    :gets(cabs) => ride.agreement.cab() is some(cab) and cabs.has(cab)
    :within(limit) => ride.wait() is some(wait) and wait <= limit
    :known_to(node, deadline) => ride.learned_at[node] is some(at) and at <= deadline
    :waiting_at(time) => ride.confirmed_at() is not some(at) or at > time
    :waiting => ride.agreement.cab() is none
  }
}

// What an expectation means, in terms of what the nodes confirmed and when.
pub spec fn is_met(expectation: Expectation, ended: Simulation) -> Bool {
  ride = ended.rides.get(expectation.ride) else return false
  match expectation.condition {
    :gets(cabs) => any node in ride.agreement.nodes {
      node.saved.confirmed is some(cab) and cabs.has(cab)
    }
    :within(limit) => any learned in ride.learned_at {
      learned is some(at) and ride.proposed_at is some(start) and at - start <= limit
    }
    :known_to(node, deadline) => ride.learned_at.get(node) is some(some(at)) and at <= deadline
    :waiting_at(time) => not any learned in ride.learned_at { learned is some(at) and at <= time }
    :waiting => every node in ride.agreement.nodes { node.saved.confirmed is none }
  }
}
