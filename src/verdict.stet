// Judges a run that has ended. Nothing here can change a run.
import ./scenario { Condition, Expectation }
import ./simulator { RideState, Simulation }

pub type Verdict = passed | left_waiting | failed

pub fn judge(ended: Simulation) -> Verdict {
  expectations = ended.scenario.expectations
  if not expectations.all(expectation => holds(expectation, ended)) { return :failed }

  excused = Set.of(expectations.filter(each => each.condition is :waiting).map(each => each.ride))
  is_answered =
    ended.rides.all((name, ride) => ride.agreement.cab() is not none or excused.has(name))
  if is_answered { :passed } else { :left_waiting }
}

// The verdict on several runs is the worst of theirs.
pub table worse(first: Verdict, second: Verdict) -> Verdict {
  :failed | _       => :failed
  _       | :failed => :failed
  :passed | :passed => :passed
  _       | _       => :left_waiting
}

pub fn holds(expectation: Expectation, ended: Simulation) -> Bool {
  meets(ended.rides[expectation.ride], expectation.condition)
}

fn meets(ride: RideState, condition: Condition) -> Bool {
  match condition {
    :gets(cabs) => ride.agreement.cab() is some(cab) and cabs.has(cab)
    :within(limit) => ride.wait() is some(wait) and wait <= limit
    :known_to(node, deadline) => ride.learned_at[node] is some(at) and at <= deadline
    :waiting_at(time) => ride.confirmed_at() is not some(at) or at > time
    :waiting => ride.agreement.cab() is none
  }
}
