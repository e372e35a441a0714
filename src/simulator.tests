import ./protocol { Cab }
import ./scenario { parse }

// Every message takes 10ms, so that a fault can be aimed at one step of a ballot.
fn run_three(events: Str) -> Simulation { run(parse("nodes a b c\nat 0s delay 10ms\n{events}"), 1) }

// The cab that each node has confirmed for the ride to the zoo.
fn Simulation.answers(self) -> List<Cab> {
  @rides["zoo"].agreement.nodes.map(node => node.saved.confirmed else "-")
}

// The times of the notes that `is_wanted` picks out of a run.
fn times_of(source: Str, seed: Int, is_wanted: fn(Note) -> Bool) -> List<Duration> {
  var simulation = Simulation(parse(source), seed), times = List<Duration>()
  while simulation.advance() {
    for note in simulation.notes {
      if is_wanted(note) { times.push(simulation.now) }
    }
  }

  times
}

// When a prepare reaches node b.
fn prepare_times(events: Str) -> List<Duration> {
  times_of("nodes a b\nretry 1h\n{events}", 1, note => {
    note is :carried(_, _, packet, 1, :delivered) and packet.message is :prepare(_, _)
  })
}

// Rides and their times

test "a lone proposer takes two round trips, and leaves nothing behind" {
  ended = run_three("at 1s propose a zoo red")
  expect ended.answers() == ["red", "red", "red"]
  expect ended.rides["zoo"].confirmed_at() == 1040ms
  expect ended.rides["zoo"].agreement.packets.is_empty()

  // The last timers are set when b and c hear of the ride, and run for at most 200ms.
  expect ended.now <= 1010ms + 200ms
}

test "each ride has an agreement of its own" {
  ended = run_three("at 0s propose a zoo red\nat 0s propose b airport blue")
  expect ended.rides.map((_, ride) => ride.agreement.cab() else "-") == ["red", "blue"]
}

test "one cab may win several rides" {
  ended = run_three("at 0s propose a zoo red\nat 0s propose b airport red")
  expect ended.rides.map((_, ride) => ride.agreement.cab() else "-") == ["red", "red"]
}

test "a wait runs from the earliest proposal, even one that was lost, and not from a question" {
  ride = run_three("""
    at 3s propose b zoo blue
    at 0s ask c zoo
    at 1s loss 100%
    at 1s propose a zoo red
    at 2s crash a
    at 2s loss 0%
    """).rides["zoo"]
  expect ride.learned_at == [none, 3040ms, 3050ms]
  expect ride.wait() == 2040ms
}

test "a node's time of confirmation outlasts its crash, and being told the cab again" {
  events = "at 0s repeat 100%\nat 0s propose a zoo red\nat 1s crash b\nat 2s restart b"
  ride = run_three("{events}\nat 3s propose b zoo blue\nat 4s crash c").rides["zoo"]
  expect ride.learned_at == [40ms, 50ms, 50ms]
}

// The network

test "a message arrives once, or twice if it's repeated" {
  expect prepare_times("at 0s delay 10ms\nat 0s propose a zoo red") == [10ms]
  expect prepare_times("at 0s delay 10ms\nat 0s repeat 100%\nat 0s propose a zoo red")
    == [10ms, 10ms]
}

test "a repeated message takes a time of its own" {
  times = prepare_times("at 0s delay 1s 2s\nat 0s repeat 100%\nat 0s propose a zoo red")
  expect times is [first, second] and 1s <= first < second <= 2s
}

test "a minority confirms nothing, and learns the majority's cab after the split heals" {
  split = "at 0s split a | b c\nat 0s propose a zoo red\nat 1s propose c zoo blue"
  expect run_three(split).answers() == ["-", "blue", "blue"]
  expect run_three("{split}\nat 1m heal").answers() == ["blue", "blue", "blue"]
}

test "half of the nodes aren't a majority" {
  scenario =
    parse("nodes a b c d\nat 0s split a b | c d\nat 0s repeat 100%\nat 0s propose a zoo red")
  expect run(scenario, 1).answers() == ["-", "-", "-", "-"]
}

test "a split stops messages that are already on their way" {
  expect run_three("at 0s propose a zoo red\nat 5ms split a | b c").answers() == ["-", "-", "-"]
}

test "a message that's sent across a split is lost, even if the split heals in time" {
  events = "end 99ms\nat 0s split a | b c\nat 0s propose a zoo red\nat 5ms heal"
  expect run_three(events).rides["zoo"].agreement.nodes[1].saved.wanted is none
}

test "healing a split doesn't stop losses" {
  ended = run_three("at 0s loss 100%\nat 0s split a | b c\nat 0s propose a zoo red\nat 1s heal")
  expect ended.answers() == ["-", "-", "-"]
}

test "an event comes before a message that's due at the same time" {
  events = "at 0s propose a zoo red\nat 1ms crash a"
  expect run_three("{events}\nat 10ms split a | b c").answers() == ["-", "-", "-"]
  expect run_three("{events}\nat 10.001ms split a | b c").answers() == ["-", "red", "red"]
}

// Crashes

test "the others finish a ride whose proposer never comes back" {
  crash_at = each(5ms, 15ms, 25ms, 35ms)
  expect run_three("at 0s propose a zoo red\nat {crash_at} crash a").answers()
    == ["-", "red", "red"]
}

test "an accepted cab survives a crash of every node" {
  ended = run_three("""
    at 0s propose a zoo red
    at 25ms crash c
    at 35ms crash a
    at 35ms crash b
    at 1s restart b
    at 1s restart c
    at 1s propose c zoo blue
    """)
  expect ended.answers() == ["-", "red", "red"]
  expect ended.rides["zoo"].confirmed_at() == 1040ms
}

test "a restarted proposer has forgotten its ballot, but not its ride" {
  events = "at 0s propose a zoo red\nat 1ms crash a\nat 2ms restart a"
  expect run_three("{events}\nend 100ms").answers() == ["-", "-", "-"]
  expect run_three("at 0s loss 100%\n{events}\nat 3ms loss 0%").answers() == ["red", "red", "red"]
}

test "a node that's down doesn't retry" {
  ended = run_three("at 0s loss 100%\nat 0s propose a zoo red\nat 1ms crash a\nat 2ms loss 0%")
  expect ended.answers() == ["-", "-", "-"]
}

test "a node that keeps crashing doesn't stop a steady majority from answering" (seed: u32) {
  // Node c is up for long enough to retry, but not for long enough to finish a ballot.
  var source = "nodes a b c\nend 10m\nat 0s delay 500ms\nat 0s propose c zoo red\n"
  for beat in 1..2400 {
    source.add("at {250ms * beat} crash c\nat {250ms * beat} restart c\n")
  }

  expect run(parse(source), seed).answers()[..2] == ["red", "red"]
}

test "a node that a withdrawal left with no cab still loses what it hadn't saved in a crash" {
  // Node a's ballot is paused, and b's refusal of it arrives at 20ms.
  events = """
    at 0s propose a zoo red
    at 0s propose b zoo red
    at 5ms withdraw a zoo red
    end 30ms
    """
  node = run_three(events).rides["zoo"].agreement.nodes[0]
  expect node.phase is :paused and node.rival_round == 1

  earlier = each("", "at 6ms crash a\nat 7ms restart a")
  ended = run_three("{events}\n{earlier}\nat 25ms crash a\nat 26ms restart a")
  restarted = ended.rides["zoo"].agreement.nodes[0]
  expect restarted.phase is :idle and restarted.rival_round == 0
  expect restarted.saved.withdrawn.has("red")
}

// Proposals and retries

test "the wait before the nth retry is spread evenly from n to 2n times `retry`" {
  source = "nodes a b\nretry 1s\nend 13s\nat 0s crash b\nat 0s propose a zoo red"
  runs = List.filled_by(1000, seed => [0s] + times_of(source, seed, note => note is :retried(_, _)))
  for n in 1..=3 {
    waits = runs.map(times => times[n] - times[n - 1])
    expect waits.all(wait => 1s * n <= wait <= 2s * n)
    for quarter in 4..8 {
      expect 200 < waits.count(wait => wait / (250ms * n) == quarter) < 300
    }
  }
}

test "rivals that start together don't retry together" (seed: u32) {
  source = "nodes a b\nend 1m\nat 0s loss 100%\nat 0s propose a zoo red\nat 0s propose b zoo blue"
  expect times_of(source, seed, note => note is :retried(_, 0))
    != times_of(source, seed, note => note is :retried(_, 1))
}

test "retries slow down until a ballot can finish on a slow network" {
  ended =
    run_three("at 0s delay {each(2s, 30s, 5m)}\nat 0s propose a zoo red\nat 0s propose b zoo red")
  expect ended.answers() == ["red", "red", "red"]
}

test "proposals that keep coming don't hold a ride up" (seed: u32) {
  // A ballot takes 4s, and a new proposal comes every second.
  var source = "nodes a b c\nend 1h\nat 0s delay 1s\n"
  for second in 0..3600 { source.add("at {second}s propose a zoo red\n") }

  expect run(parse(source), seed).answers() == ["red", "red", "red"]
}

test "the others hear of a ride from a second proposal, if the first was lost" {
  ended = run_three("""
    at 0s loss 100%
    at 0s propose a zoo red
    at 1ms loss 0%
    {each("", "at 1ms crash a\nat 1ms restart a")}
    at 1ms propose a zoo blue
    at 2ms crash a
    """)
  expect ended.answers() == ["-", "blue", "blue"]
}

// Withdrawals

test "a withdrawn cab still wins if it was accepted, once another is proposed" {
  var events = "at 0s propose a zoo red\n"
  for node in ["a", "b", "c"] { events.add("at 25ms withdraw {node} zoo red\n") }
  expect run_three(events).answers() == ["-", "-", "-"]
  expect run_three("{events}at 5s propose c zoo blue").answers() == ["red", "red", "red"]
}

test "a node that's left with no cab doesn't go back to one that it heard of before" {
  events = """
    at 0s loss 100%
    at 0s propose a zoo red
    at 0s propose c zoo red
    at 1ms loss 0%
    at 1ms propose b zoo blue
    at 2ms crash b
    at 15ms withdraw a zoo red
    at 15ms withdraw c zoo red
    """
  expect run_three(events).answers() == ["-", "-", "-"]
  expect run_three("{events}\nat 1s restart b").answers() == ["blue", "blue", "blue"]
}

test "withdrawals and proposals that keep coming don't hold a ride up" (seed: u32) {
  // A ballot takes 4s, and a changes its mind every second.
  var source = "nodes a b c\nend 10m\nat 0s delay 1s\nat 0s propose b zoo blue\n"
  for second in 0..600 {
    source.add("at {second}s withdraw a zoo red\nat {second}s propose a zoo red\n")
  }

  // Red is on offer too, so either may win.
  expect run(parse(source), seed).answers() is ["blue", "blue", "blue"] | ["red", "red", "red"]
}

test "a ride whose cabs keep being replaced gets one within two minutes of a long split's end" {
  var source = """
    nodes a b c
    at 0s split a | b | c
    at 0s propose b zoo cab-0
    at 0s propose c zoo cab-0
    at 10m propose a zoo cab-0
    at 1h heal
    end 2h

    """
  for number in 0..360 {
    at = 1h + 10s * number
    for node in ["a", "b", "c"] { source.add("at {at} withdraw {node} zoo cab-{number}\n") }
    source.add("at {at} propose a zoo cab-{number + 1}\n")
  }

  scenario = parse(source)
  for seed in 1..=100 {
    expect run(scenario, seed).rides["zoo"].confirmed_at() is some(at) and at <= 1h + 2m
  }
}

test "a majority that has withdrawn a confirmed cab still answers with it" {
  ride = run_three("""
    at 0s propose a zoo red
    at 35ms withdraw b zoo red
    at 35ms withdraw c zoo red
    at 45ms split a | b c
    at 1s ask b zoo
    """).rides["zoo"]
  expect ride.confirmed_at() == 40ms
  expect ride.questions[0].answer is :given("red", _)
}

// The end of a run

test "nothing happens at the end or after it" {
  expect run_three("end 40ms\nat 0s propose a zoo red").answers() == ["-", "-", "-"]
  expect run_three("end 40.001ms\nat 0s propose a zoo red").answers() == ["red", "-", "-"]
}

test "a run lasts long enough for a very patient node to retry" {
  ended = run_three("retry 2h\nat 0s loss 100%\nat 0s propose a zoo red\nat 1s loss 0%")
  expect ended.answers() == ["red", "red", "red"]
}

test "a run lasts long enough for the waits that an outage of years has built up" {
  source = "nodes a b c\nretry 300ms\nat 0s loss 100%\nat 0s propose a zoo red\nat 2y loss 0%"
  expect run(parse(source), each(1..=4)).answers() == ["red", "red", "red"]
}

test "a run lasts long enough for many rivals on a slow network" {
  set_time_limit(120s)
  names = List.filled_by(61, id => "n{id}").join(" ")
  ended = run(parse("nodes {names}\nretry 500ms\nat 0s delay 30s\nat 0s propose n0 zoo red"), 1)
  expect ended.answers() == List.filled(61, "red")
}

test "a run lasts long enough for a message that was sent before the network sped up" {
  ended = run_three("at 0s delay 2h\nat 0s propose a zoo red\nat 1s crash a\nat 2s delay 10ms")
  expect ended.answers() == ["-", "red", "red"]
}
