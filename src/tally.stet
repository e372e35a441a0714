// Plays a scenario with many seeds, and adds up what came of the runs.
import ./protocol { Cab }
import ./ride_state { RideState }
import ./scenario { Ride, Scenario }
import ./simulator { Simulation, run }
import ./verdict { Verdict, holds, is_met, judge, worse }

pub data Seeds { first: Int, last: Int } where first <= last

// How many runs something happened in, and the lowest of their seeds.
pub data Count { runs: Int, first_seed: Int }

// Seeds are played in rising order, so the first that's counted is the lowest.
fn one_more(count: Count?, seed: Int) -> Count {
  earlier = count else return Count { runs: 1, first_seed: seed }
  Count { ..earlier, runs: earlier.runs + 1 }
}

pub type Tally {
  pub readonly runs: Int = 0,
  pub readonly rides: Map<Ride, RideTally> = Map(),
  // For each of the scenario's expectations, the runs that it failed in, if there were any.
  pub readonly failures: List<Count?>,
  pub readonly verdict: Verdict = :passed,
}

// Each run starts afresh, and is dropped once it's counted.
pub fn play_seeds(scenario: Scenario, seeds: Seeds) -> Tally uses nothing {
  claim result.runs == seeds.last - seeds.first + 1
  claim result.failures.size == scenario.expectations.size

  // An expectation has no failures exactly when it held with every seed.
  claim every index, expectation in scenario.expectations {
    (result.failures[index] is none)
      == every seed in seeds.first..=seeds.last { is_met(expectation, run(scenario, seed)) }
  }

  // Otherwise, it names the lowest seed that fails.
  claim every index, expectation in scenario.expectations {
    if result.failures[index] is some(count) {
      seeds.first <= count.first_seed <= seeds.last
        and not is_met(expectation, run(scenario, count.first_seed))
        and every seed in seeds.first..count.first_seed { is_met(expectation, run(scenario, seed)) }
    }
  }

  claim (result.verdict is :failed) == result.failures.any(count => count is not none)

  var tally = Tally { failures: List.filled(scenario.expectations.size, none) }
  for seed in seeds.first..=seeds.last { tally.add(run(scenario, seed), seed) }
  tally
}

fn Tally.add(edit self, ended: Simulation, seed: Int) {
  proved require @failures.size == ended.scenario.expectations.size
  claim @runs == old @runs + 1 and @failures.size == old @failures.size
  claim every index, expectation in ended.scenario.expectations {
    if is_met(expectation, ended) {
      @failures[index] == old @failures[index]
    } else if old @failures[index] is some(was) {
      @failures[index] is some(count)
        and count.runs == was.runs + 1
        and count.first_seed == was.first_seed
    } else {
      @failures[index] == Count { runs: 1, first_seed: seed }
    }
  }

  claim (@verdict is :failed)
    == (old @verdict is :failed
      or any expectation in ended.scenario.expectations { not is_met(expectation, ended) })

  @runs += 1
  for name, ride in ended.rides { @rides.get_or_insert(name, RideTally {}).add(ride, seed) }
  for index, expectation in ended.scenario.expectations {
    if not holds(expectation, ended) { @failures[index] = one_more(@failures[index], seed) }
  }

  @verdict = worse(@verdict, judge(ended))
}

pub type RideTally {
  cabs: Map<Cab, Count> = Map(),
  pub readonly left_waiting: Count? = none,
  waits: List<Duration> = [],
  longest: (Duration, Int)? = none,  // The longest wait, and the first seed to give it.
}

fn RideTally.add(edit self, ride: RideState, seed: Int) {
  cab = ride.agreement.cab() else {
    @left_waiting = one_more(@left_waiting, seed)
    return
  }

  @cabs[cab] = one_more(@cabs.get(cab), seed)
  wait = ride.wait() else panic("the first confirmation is always timed")
  @waits.push(wait)
  if @longest is not some((longest, _)) or wait > longest { @longest = (wait, seed) }
}

// The cabs that the ride got, with the most runs first. A tie goes to the lower first seed.
pub fn RideTally.ranked_cabs(self) -> List<(Cab, Count)> {
  @cabs.map((cab, count) => (cab, count)).sorted_by(((_, count)) => (-count.runs, count.first_seed))
}

pub data Spread { shortest: Duration, median: Duration, longest: Duration, longest_seed: Int }

// This covers the runs that gave the ride a cab. An even count's median is the lower middle wait.
pub fn RideTally.spread(self) -> Spread? {
  (longest, longest_seed) = try @longest
  waits = @waits.sorted()
  Spread { shortest: waits[0], median: waits[(waits.size - 1) / 2], longest, longest_seed }
}
