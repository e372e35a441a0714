// Plays random scenarios, and audits each run.
import random { Rng }
import ./audit { Audit }
import ./network { Delay }
import ./protocol { NodeId }
import ./referee { Referee }
import ./report { summary }
import ./scenario { Ride, parse }
import ./simulator { Simulation }

const rides: List<Ride> = ["zoo", "pier", "airport"]

// What follows a storm. The `steady` nodes can talk, and have `time_allowed` to answer. Each of the
// others stays down, is cut off, or crashes and restarts on every beat.
data Calm { steady: List<NodeId>, delay: Delay, beat: Duration, time_allowed: Duration }

data Storm { text: Text, calm: Calm, calm_at: Duration }

// Any bare majority, on the default network or on one that's slow beside the wait before a retry.
fn random_calm(node_count: Size, first_wait: Duration, edit rng: Rng) -> Calm {
  var steady = List.filled_by(node_count, id => NodeId(id))
  rng.shuffle(edit steady)
  steady.truncate(node_count / 2 + 1)
  if rng.chance(0.5) {
    delay = Delay { shortest: 5ms, longest: 20ms }
    return Calm { steady, delay, beat: 200ms, time_allowed: 20s }
  }

  // The waits have to outgrow a ballot's four messages, with retries to spare for rivals.
  slowness = rng.between(1, 8)
  retries = 4 * slowness + 30
  longest = first_wait * slowness
  Calm {
    steady,
    delay: Delay { shortest: [0s, longest / 2, longest][rng.below(3)], longest },
    beat: first_wait * rng.between(2, 3 * slowness),
    time_allowed: first_wait * retries * retries,
  }
}

// Up to a few seconds of rival proposals and faults, and then a calm.
fn storm(node_count: Size, edit rng: Rng) -> Storm {
  names = List.filled_by(node_count, id => "n{id}")
  first_wait = rng.between(5, 100) * 1ms
  var text = "nodes {names.join(" ")}\nretry {first_wait}\n", now = 0s
  var is_up = List.filled(node_count, true)
  for ride in rides {
    text.add("at 0s propose n{rng.below(node_count)} {ride} first-{ride}\n")
  }

  for number in 0..rng.below(150) {
    now += rng.below(25) * 1ms
    id = rng.below(node_count)
    ride = rides[rng.below(rides.size)]
    event = match rng.below(12) {
      _ if not is_up[id] => "restart n{id}"
      0 | 1 => "crash n{id}"
      2 => split(names, List.filled_by(node_count, _ => rng.chance(0.5)))
      3 => "heal"
      4 => "loss {if rng.chance(0.1) { 100 } else { rng.below(70) }}%"
      5 => "repeat {[0, 100, rng.below(101), rng.below(101)][rng.below(4)]}%"
      6 => {
        longest = rng.below(200) * 1ms
        "delay {[0s, 0s, longest / 2, longest][rng.below(4)]} {longest}"
      }
      7 => "ask n{id} {ride}"
      else => "propose n{id} {ride} cab-{number}"
    }

    is_up[id] = not event.starts_with("crash")
    text.add("at {now} {event}\n")
  }

  calm = random_calm(node_count, first_wait, edit rng)
  text.add(calm.lines(now, names, is_up, edit rng))
  Storm { text, calm, calm_at: now }
}

// The run goes on after the crashes and requests stop, for a ride that the majority hears of late.
fn Calm.lines(self, start: Duration, names: [Text], is_up: [Bool], edit rng: Rng) -> Text {
  is_inside = List.filled_by(names.size, id => @steady.has(id) or rng.chance(0.5))
  var text = """
    end {start + @time_allowed * 2}
    at {start} loss 0%
    at {start} delay {@delay.shortest} {@delay.longest}
    at {start} {split(names, is_inside)}

    """
  for id, name in names {
    if @steady.has(id) and not is_up[id] { text.add("at {start} restart {name}\n") }
    if @steady.has(id) or not is_up[id] { continue }
    for count in 0..@time_allowed / @beat {
      at = start + @beat * count
      text.add("at {at} crash {name}\nat {at} restart {name}\n")
    }
  }

  if rng.chance(0.3) { text.add(@requests(start, is_up, edit rng)) }
  text
}

// Proposals and questions about one ride that keep coming, faster than a ballot can finish. They go
// to some of the nodes that are up, whether those are steady or not.
fn Calm.requests(self, start: Duration, was_up: [Bool], edit rng: Rng) -> Text {
  var ids = List.filled_by(was_up.size, id => NodeId(id)), text = ""
  ids.retain(id => @steady.has(id) or was_up[id])
  rng.shuffle(edit ids)
  ids.truncate(rng.between(1, ids.size))
  ride = rides[rng.below(rides.size)]
  gap = @delay.longest
  for count in 0..@time_allowed / gap {
    id = ids[rng.below(ids.size)]
    request = if rng.chance(0.1) { "ask n{id} {ride}" } else { "propose n{id} {ride} late-{count}" }
    text.add("at {start + gap * count} {request}\n")
  }

  text
}

fn split(names: [Text], is_inside: [Bool]) -> Text {
  var inside = "", outside = ""
  for id, name in names {
    if is_inside[id] { inside.add(" {name}") } else { outside.add(" {name}") }
  }

  "split{inside} |{outside}"
}

// Adds withdrawals at the nodes that are up. Most are of a recent cab, and some go to every node.
// In the calm, a node may withdraw its last cab just before each proposal.
fn Storm.with_withdrawals(self, edit rng: Rng) -> Storm {
  scenario = parse(@text)
  var offers = List<Text>(), last_offers = Map<NodeId, Text>()
  var is_up = List.filled(scenario.nodes.size, true)
  var text = "nodes {scenario.nodes.join(" ")}\nretry {scenario.first_wait}\nend {scenario.end}\n"
  for event in scenario.events {
    if event.action is :propose(_, ride, cab) and event.at <= @calm_at {
      offers.push("{ride} {cab}")
    }
  }

  var offered = 0
  for event in scenario.events {
    if event.at > @calm_at and event.action is :propose(id, ride, cab) {
      if last_offers.put(id, "{ride} {cab}") is some(last) {
        text.add("at {event.at} withdraw n{id} {last}\n")
      }
    }

    text.add("at {event.at} {event.text}\n")
    if event.action is :crash(id) | :restart(id) { is_up[id] = not is_up[id] }
    if event.action is :propose(_, _, _) { offered += 1 }
    if event.at > @calm_at or rng.chance(0.6) { continue }

    // This may be a cab that's yet to be proposed.
    offer = offers[(offered - rng.below(6)).clamp(0, offers.size - 1)]
    share = [0.3, 1.0][rng.below(2)]
    for id in 0..is_up.size {
      if is_up[id] and rng.chance(share) { text.add("at {event.at} withdraw n{id} {offer}\n") }
    }

    if offered >= rides.size and is_up[0] and rng.chance(0.2) {
      text.add("at {event.at} propose n0 {offer}\n")
    }
  }

  Storm { ..self, text }
}

fn check_storm(seed: Int, has_withdrawals: Bool = false) {
  var rng = random.new(seed)
  node_count = rng.between(1, 7)
  var weather = storm(node_count, edit rng)
  if has_withdrawals { weather = weather.with_withdrawals(edit rng) }
  var run = Simulation(parse(weather.text), seed)
  var audits = List.filled_by(rides.size, id => Audit(id, rides[id], node_count))
  var referee = Referee(run.scenario)
  while run.advance() {
    referee.check_step(run)
    for note in run.notes {
      for edit audit in audits { audit.see(note, run.now) }
    }

    for index, audit in audits { audit.check_wanted(run.rides.value_at(index)) }
  }

  referee.check_end(run.scenario)
  for index, audit in audits {
    audit.check_outcome(run.rides[rides[index]])
    audit.check_progress(weather.calm.steady, weather.calm_at, weather.calm.time_allowed)
  }
}

test "a storm breaks no rule, and a steady majority then answers" (seed: u32) { check_storm(seed) }

test "the same holds for many fixed seeds" {
  set_time_limit(120s)
  for seed in 0..500 { check_storm(seed) }
}

test "a storm with withdrawals breaks no rule, and a cab on offer gets an answer" (seed: u32) {
  check_storm(seed, has_withdrawals: true)
}

test "the same holds for many fixed seeds with withdrawals" {
  set_time_limit(120s)
  for seed in 0..500 { check_storm(seed, has_withdrawals: true) }
}

test "a seed repeats a storm exactly" (seed: u32) {
  var rng = random.new(seed)
  scenario = parse(storm(3, edit rng).text)
  var first = Simulation(scenario, seed), second = Simulation(scenario, seed)
  while first.advance() {
    expect second.advance()
    expect first.now == second.now and first.notes == second.notes
  }

  expect not second.advance()
}

// From a microsecond to about ten days, with each power of ten as likely as any other.
fn time_of_any_scale(edit rng: Rng) -> Duration {
  1us * rng.between(1, 9) * 10.pow(rng.between(0, 11))
}

// A few events, whose gaps and delays are of any scale, and then a network that loses nothing.
fn sparse_storm(edit rng: Rng) -> Text {
  names = List.filled_by(rng.between(1, 5), id => "n{id}")
  first_wait = rng.between(1, 100) * 1s
  var text = "nodes {names.join(" ")}\nretry {first_wait}\n", now = 0s
  var is_up = List.filled(names.size, true)
  text.add("at 0s delay {time_of_any_scale(edit rng)}\nat 0s propose n0 zoo first\n")
  for number in 0..rng.below(10) {
    now += time_of_any_scale(edit rng)
    id = rng.below(names.size)
    event = match rng.below(8) {
      _ if not is_up[id] => "restart n{id}"
      0 | 1 => "crash n{id}"
      2 => split(names, List.filled_by(names.size, _ => rng.chance(0.5)))
      3 => "heal"
      4 => "loss {[0, 50, 100][rng.below(3)]}%"
      5 => "delay 0s {time_of_any_scale(edit rng)}"
      6 => "ask n{id} zoo"
      else => "propose n{id} zoo cab-{number}"
    }

    is_up[id] = not event.starts_with("crash")
    text.add("at {now} {event}\n")
  }

  now += time_of_any_scale(edit rng)
  "{text}at {now} loss 0%\nat {now} delay {first_wait * rng.below(80) / 10}\n"
}

test "running on past the default end changes nothing that the engineer reads" {
  set_time_limit(120s)
  for seed in 0..500 {
    var rng = random.new(seed)
    text = sparse_storm(edit rng)
    scenario = parse(text)
    longer = parse("{text}end {scenario.end * 2 + 300h}")
    expect summary(simulator.run(scenario, seed)) == summary(simulator.run(longer, seed))
  }
}
