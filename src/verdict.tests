import ./simulator { run }
import ./scenario { parse }

// For the zoo, a confirms red at 1.04s and b at 1.05s, and c never does. The pier gets no cab.
fn run_with(lines: Str) -> Simulation {
  source = """
    nodes a b c
    at 0s delay 10ms
    at 0s split a b | c
    at 0s ask c zoo
    at 1s propose a zoo red
    at 2s propose b zoo blue
    at 3s propose c pier green
    at 4s crash b
    end 10s
    {lines}
    """
  run(parse(source), 1)
}

fn is_held(words: Str) -> Bool {
  ended = run_with("expect {words}")
  holds(ended.scenario.expectations[0], ended)
}

test is_held {
  "zoo gets red"                => true
  "zoo gets blue red"           => true
  "zoo gets blue"               => false
  "pier gets green"             => false
  "zoo within 40ms"             => true
  "zoo within 39.999ms"         => false
  "pier within 1h"              => false
  "zoo known to a by 1.04s"     => true
  "zoo known to b by 1.049999s" => false
  "zoo known to b by 1.05s"     => true
  "zoo known to b by 9s"        => true
  "zoo known to c by 9s"        => false
  "pier known to c by 9s"       => false
  "zoo waiting at 0s"           => true
  "zoo waiting at 1.039999s"    => true
  "zoo waiting at 1.04s"        => false
  "pier waiting at 9s"          => true
  "zoo waiting"                 => false
  "pier waiting"                => true
}

fn verdict_with(lines: Str) -> Verdict { judge(run_with(lines)) }

test verdict_with {
  ""                                        => :left_waiting
  "at 5s heal"                              => :passed
  "expect zoo gets red"                     => :left_waiting
  "expect zoo gets blue"                    => :failed
  "expect pier waiting"                     => :passed
  "expect pier waiting at 9s"               => :left_waiting
  "expect pier waiting\nexpect zoo waiting" => :failed
  "expect pier waiting\nat 5s heal"         => :failed
  "expect pier waiting\nat 5s propose c park red" => :left_waiting
}

test "a lone node confirms at the very time of the proposal" {
  ended = run(
    parse("nodes a\nat 0s propose a zoo red\nexpect zoo within 0s\nexpect zoo waiting at 0s"),
    1,
  )
  expect ended.scenario.expectations.map(expectation => holds(expectation, ended)) == [true, false]
}
