import ./protocol { Cab }
import ./samples { run }
import ./scenario { parse }

// Every message takes 10ms, so that a fault can be aimed at one step of a ballot.
fn run_three(events: Str) -> Simulation { run(parse("nodes a b c\nat 0s delay 10ms\n{events}"), 1) }

// The cab that each node has confirmed for the ride to the zoo.
fn Simulation.answers(self) -> List<Cab> {
  @rides["zoo"].agreement.nodes.map(node => node.saved.confirmed else "-")
}

test "a lone proposer takes two round trips, and leaves nothing behind" {
  ended = run_three("at 1s propose a zoo red")
  expect ended.answers() == ["red", "red", "red"]
  expect ended.rides["zoo"].confirmed_at == 1040ms
  expect ended.rides["zoo"].agreement.packets.is_empty()

  // The last timers are set when b and c hear of the ride, and run for at most 200ms.
  expect ended.now <= 1010ms + 200ms
}

test "a minority confirms nothing, and learns the majority's cab after the split heals" {
  split = "at 0s split a | b c\nat 0s propose a zoo red\nat 1s propose c zoo blue"
  expect run_three(split).answers() == ["-", "blue", "blue"]
  expect run_three("{split}\nat 1m heal").answers() == ["blue", "blue", "blue"]
}

test "half of the nodes aren't a majority" {
  scenario =
    parse("nodes a b c d\nat 0s split a b | c d\nat 0s repeat 100%\nat 0s propose a zoo red")
  expect run(scenario, 1).answers() == ["-", "-", "-", "-"]
}

test "a split stops messages that are already on their way" {
  expect run_three("at 0s propose a zoo red\nat 5ms split a | b c").answers() == ["-", "-", "-"]
}

test "the others finish a ride whose proposer never comes back" {
  crash_at = each(5ms, 15ms, 25ms, 35ms)
  expect run_three("at 0s propose a zoo red\nat {crash_at} crash a").answers()
    == ["-", "red", "red"]
}

test "an accepted cab survives a crash of every node" {
  ended = run_three("""
    at 0s propose a zoo red
    at 25ms crash c
    at 35ms crash a
    at 35ms crash b
    at 1s restart b
    at 1s restart c
    at 1s propose c zoo blue
    """)
  expect ended.answers() == ["-", "red", "red"]
  expect ended.rides["zoo"].confirmed_at == 1040ms
}

test "a restarted proposer has forgotten its ballot, but not its ride" {
  events = "at 0s propose a zoo red\nat 1ms crash a\nat 2ms restart a"
  expect run_three("{events}\nend 100ms").answers() == ["-", "-", "-"]
  expect run_three("at 0s loss 100%\n{events}\nat 3ms loss 0%").answers() == ["red", "red", "red"]
}

test "a node that's down doesn't retry" {
  ended = run_three("at 0s loss 100%\nat 0s propose a zoo red\nat 1ms crash a\nat 2ms loss 0%")
  expect ended.answers() == ["-", "-", "-"]
}

test "retries slow down until a ballot can finish on a slow network" {
  ended =
    run_three("at 0s delay {each(2s, 30s, 5m)}\nat 0s propose a zoo red\nat 0s propose b zoo red")
  expect ended.answers() == ["red", "red", "red"]
}

test "a run lasts long enough for a very patient node to retry" {
  ended = run_three("retry 2h\nat 0s loss 100%\nat 0s propose a zoo red\nat 1s loss 0%")
  expect ended.answers() == ["red", "red", "red"]
}

test "each ride has an agreement of its own" {
  ended = run_three("at 0s propose a zoo red\nat 0s propose b airport blue")
  expect ended.rides.map((_, ride) => ride.agreement.cab() else "-") == ["red", "blue"]
}
