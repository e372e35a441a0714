// Plays the random scenarios of src/weather.tests, and audits each run.
import random
import ./audit { Audit }
import ./referee { Referee }
import ./report { summary }
import ./scenario { parse }
import ./simulator { Simulation }
import ./weather { rides, sparse_storm, storm }

fn check_storm(seed: Int, has_withdrawals: Bool = false) {
  var rng = random.new(seed)
  node_count = rng.between(1, 7)
  drawn = storm(node_count, edit rng, has_withdrawals)
  var run = Simulation(parse(drawn.text), seed)
  var audits = List.filled_by(rides.size, id => Audit(id, rides[id], node_count))
  var referee = Referee(run.scenario)
  while run.advance() {
    referee.check_step(run)
    for note in run.notes {
      for edit audit in audits { audit.see(note, run.now) }
    }

    for index, audit in audits { audit.check_wanted(run.rides.value_at(index)) }
  }

  referee.check_end(run.scenario)
  for index, audit in audits {
    audit.check_outcome(run.rides[rides[index]])
    audit.check_progress(drawn.calm.steady, drawn.calm_at, drawn.calm.time_allowed)
  }
}

test "a storm breaks no rule, and a steady majority then answers" (seed: u32) { check_storm(seed) }

test "the same holds for many fixed seeds" {
  set_time_limit(120s)
  for seed in 0..500 { check_storm(seed) }
}

test "a storm with withdrawals breaks no rule, and a cab on offer gets an answer" (seed: u32) {
  check_storm(seed, has_withdrawals: true)
}

test "the same holds for many fixed seeds with withdrawals" {
  set_time_limit(120s)
  for seed in 0..500 { check_storm(seed, has_withdrawals: true) }
}

test "a seed repeats a storm exactly" (seed: u32) {
  var rng = random.new(seed)
  scenario = parse(storm(3, edit rng).text)
  var first = Simulation(scenario, seed), second = Simulation(scenario, seed)
  while first.advance() {
    expect second.advance()
    expect first.now == second.now and first.notes == second.notes
  }

  expect not second.advance()
}

test "running on past the default end changes nothing that the engineer reads" {
  set_time_limit(120s)
  for seed in 0..500 {
    var rng = random.new(seed)
    text = sparse_storm(edit rng)
    scenario = parse(text)
    longer = parse("{text}end {scenario.end * 2 + 300h}")
    expect summary(simulator.run(scenario, seed)) == summary(simulator.run(longer, seed))
  }
}
