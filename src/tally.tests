import ./scenario { parse }

fn tally_of(source: Str, first: Int, last: Int) -> Tally {
  play_seeds(parse(source), Seeds { first, last })
}

fn count(runs: Int, first_seed: Int) -> Count { Count { runs, first_seed } }

const rivals = """
  nodes a b c
  at 0s loss 50%
  at 0s propose a zoo red
  at 0s propose b zoo blue
  at 0s propose c zoo amber
  end 300ms
  """

test "ranks the cabs by their runs and then their first seeds, and counts waiting apart" {
  tally = tally_of(rivals, 35, 46)
  expect tally.runs == 12
  expect tally.rides["zoo"].ranked_cabs()
    == [("blue", count(2, 38)), ("red", count(1, 36)), ("amber", count(1, 43))]
  expect tally.rides["zoo"].left_waiting == count(8, 35)
}

fn wait_with(seed: Int) -> Duration? { run(parse(rivals), seed).rides["zoo"].wait() }

test "the waits leave out runs with no cab, and an even count's median is the lower middle one" {
  waits = List.filled_by(12, index => 35 + index).filter_map(wait_with).sorted()
  expect waits.size == 4 and waits[1] < waits[2]
  expect tally_of(rivals, 35, 46).rides["zoo"].spread()
    == Spread { shortest: waits[0], median: waits[1], longest: waits[3], longest_seed: 36 }
}

test "a tie for longest goes to the lowest seed, even at either end of the seeds" {
  first = each(Int.min_value(), -1, Int.max_value() - 2)
  tally = tally_of("nodes a b c\nat 0s delay 10ms\nat 0s propose a zoo red", first, first + 2)
  expect tally.rides["zoo"].ranked_cabs() == [("red", count(3, first))]
  expect tally.rides["zoo"].spread()
    == Spread { shortest: 40ms, median: 40ms, longest: 40ms, longest_seed: first }
}

test "waits that print alike aren't a tie" {
  source = "nodes a b c\nat 0s delay 10ms 10.2ms\nat 0s propose a zoo red"
  spread = tally_of(source, 1, 20).rides["zoo"].spread() else panic("the zoo gets a cab")
  expect spread.shortest.ms() == spread.longest.ms() and spread.longest_seed != 1
  expect run(parse(source), spread.longest_seed).rides["zoo"].wait() == spread.longest
}

test "a ride that never got a cab has no cabs and no waits" {
  zoo = tally_of("nodes a b\nat 0s crash b\nat 0s propose a zoo red\nend 1s", 4, 6).rides["zoo"]
  expect zoo.ranked_cabs().is_empty() and zoo.spread() is none and zoo.left_waiting == count(3, 4)
}

test "counts each expectation's failures on its own" {
  lines = "expect zoo waiting\nexpect zoo waiting at 1ms\nexpect zoo gets blue\nexpect zoo waiting"
  expect tally_of("{rivals}\n{lines}", 35, 46).failures
    == [count(4, 36), none, count(10, 35), count(4, 36)]
}

// Seeds 35 and 37 leave the zoo waiting, and 36 gives it red.
fn verdict_of(lines: Str, first: Int, last: Int) -> Verdict {
  tally_of("{rivals}\n{lines}", first, last).verdict
}

test verdict_of {
  "", 36, 36                            => :passed
  "", 35, 36                            => :left_waiting
  "", 36, 37                            => :left_waiting
  "expect zoo waiting", 35, 35          => :passed
  "expect zoo waiting", 35, 37          => :failed
  "expect zoo waiting at 250ms", 35, 35 => :left_waiting
  "expect zoo waiting at 250ms", 35, 37 => :failed
}
