// Plays random scenarios, and audits each run.
import random { Rng }
import ./audit { Audit }
import ./referee { Referee }
import ./scenario { Ride, parse }
import ./simulator { Simulation }

const rides: List<Ride> = ["zoo", "pier", "airport"]

// Up to a few seconds of rival proposals and faults, after which the first `steady_count` nodes can
// talk. Each of the others stays down, is cut off, or keeps crashing.
fn storm(node_count: Size, steady_count: Size, edit rng: Rng) -> Text {
  names = List.filled_by(node_count, id => "n{id}")
  var text = "nodes {names.join(" ")}\nretry {rng.between(5, 100)}ms\n", now = 0s
  var is_up = List.filled(node_count, true)
  for ride in rides {
    text.add("at 0s propose n{rng.below(node_count)} {ride} first-{ride}\n")
  }

  for number in 0..rng.below(150) {
    now += rng.below(25) * 1ms
    id = rng.below(node_count)
    ride = rides[rng.below(rides.size)]
    event = match rng.below(12) {
      _ if not is_up[id] => "restart n{id}"
      0 | 1 => "crash n{id}"
      2 => split(names, List.filled_by(node_count, _ => rng.chance(0.5)))
      3 => "heal"
      4 => "loss {if rng.chance(0.1) { 100 } else { rng.below(70) }}%"
      5 => "repeat {[0, 100, rng.below(101), rng.below(101)][rng.below(4)]}%"
      6 => {
        longest = rng.below(200) * 1ms
        "delay {[0s, 0s, longest / 2, longest][rng.below(4)]} {longest}"
      }
      7 => "ask n{id} {ride}"
      else => "propose n{id} {ride} cab-{number}"
    }

    is_up[id] = not event.starts_with("crash")
    text.add("at {now} {event}\n")
  }

  text.add("end {now + 20s}\nat {now} loss 0%\nat {now} delay 5ms 20ms\n")
  is_inside = List.filled_by(node_count, id => id < steady_count or rng.chance(0.5))
  text.add("at {now} {split(names, is_inside)}\n")
  for id in 0..node_count {
    if id < steady_count and not is_up[id] { text.add("at {now} restart n{id}\n") }
    if id < steady_count or not is_up[id] { continue }
    for beat in 0..100 {
      text.add("at {now + 200ms * beat} crash n{id}\nat {now + 200ms * beat} restart n{id}\n")
    }
  }

  text
}

fn split(names: [Text], is_inside: [Bool]) -> Text {
  var inside = "", outside = ""
  for id, name in names {
    if is_inside[id] { inside.add(" {name}") } else { outside.add(" {name}") }
  }

  "split{inside} |{outside}"
}

fn check_storm(seed: Int) {
  var rng = random.new(seed)
  node_count = rng.between(1, 7)
  majority = node_count / 2 + 1
  var run = Simulation(parse(storm(node_count, majority, edit rng)), seed)
  var audits = List.filled_by(rides.size, id => Audit(id, rides[id], majority))
  var referee = Referee(run.scenario)
  while run.advance() {
    referee.check_step(run)
    for note in run.notes {
      for edit audit in audits { audit.see(note, run.now) }
    }
  }

  referee.check_end(run.scenario)
  for index, audit in audits {
    ride = run.rides[rides[index]]
    audit.check_outcome(ride)
    for id in 0..majority {
      if audit.wanted.has(id) {
        expect audit.confirmed.has(id)
        expect not ride.questions.any(asked => asked.node < majority and asked.answer is :pending)
      }
    }
  }
}

test "a storm breaks no rule, and a steady majority then answers" (seed: u32) { check_storm(seed) }

test "the same holds for many fixed seeds" {
  set_time_limit(120s)
  for seed in 0..500 { check_storm(seed) }
}

test "a seed repeats a storm exactly" (seed: u32) {
  var rng = random.new(seed)
  scenario = parse(storm(3, 2, edit rng))
  var first = Simulation(scenario, seed), second = Simulation(scenario, seed)
  while first.advance() {
    expect second.advance()
    expect first.now == second.now and first.notes == second.notes
  }

  expect not second.advance()
}
