// A slow model of expectations and `--runs`, as README.md and NOTES.md describe them. It watches
// each seed being played alone with no expectations, and works out what the command has to print
// with them.
import random { Rng }
import unicode
import ./scenario { parse }
import ./simulator { Simulation }

const nodes: List<Text> = ["a", "b", "c"]
const rides: List<Text> = ["zoo", "pier"]
const cabs: List<Text> = ["red", "blue", "amber"]
const end = 400ms

// Every cab is proposed for every ride, in a run so short and rough that some seeds leave one
// waiting.
pub fn rough_scenario(edit rng: Rng) -> Text {
  var text = "nodes a b c\nend {end}\nretry 30ms\nat 0s loss {rng.below(8) * 10}%\n"
  if rng.chance(0.3) { text.add("at 0s delay 10ms\n") }
  for ride in rides {
    text.add("at {rng.below(100)}ms ask {nodes[rng.below(3)]} {ride}\n")
    for cab in cabs {
      text.add("at {rng.below(100)}ms propose {nodes[rng.below(3)]} {ride} {cab}\n")
    }
  }

  text.add("at {rng.between(100, 199)}ms crash b\n")
  if rng.chance(0.5) { text.add("at {rng.between(200, 299)}ms restart b\n") }
  text
}

data Confirmation { node: Text, cab: Text, at: Duration }

// What one run showed of a ride. Both lists are in order of time.
data Sighting { proposals: List<Duration> = [], confirmations: List<Confirmation> = [] }

fn Sighting.cab(self) -> Text? { @confirmations.first()?.cab }

fn Sighting.wait(self) -> Duration? { (try @confirmations.first()).at - @proposals[0] }

pub type Watched { seed: Int, rides: Map<Text, Sighting> }

pub fn watch(source: Str, seed: Int) -> Watched {
  var run = Simulation(parse(source), seed), seen = Map<Text, Sighting>()
  while run.advance() {
    for note in run.notes {
      match note {
        :played(event) => match event.action {
          :propose(_, ride, _) => seen.get_or_insert(ride, Sighting {}).proposals.push(run.now)
          :ask(_, ride) => _ = seen.get_or_insert(ride, Sighting {})
          else => {}
        }
        :learned(ride_id, node, cab) => seen.value_at(ride_id).confirmations
          .push(Confirmation { node: nodes[node], cab, at: run.now })
        else => {}
      }
    }
  }

  Watched { seed, rides: seen }
}

// An expectation's line, and the seeds that it has to fail with.
pub data Wish { text: Text, failing_seeds: Set<Int> }

// Any time in it is within a microsecond of one that some run gave, where a slip would show.
pub fn random_wish(runs: [Watched], edit rng: Rng) -> Wish {
  ride = rides[rng.below(rides.size)]
  sample = runs[rng.below(runs.size)].rides[ride]
  nudge = rng.between(-1, 1) * 1us
  limit = (sample.wait() else 100ms) + nudge
  picked = sample.confirmations.get(rng.below(3))
    else Confirmation { node: "b", cab: "", at: 300ms }
  time = min(picked.at + nudge, end - 1us)
  allowed = cabs[rng.below(cabs.size)..]
  match rng.below(5) {
    0 => wish(runs, ride, "gets {allowed.join(" ")}", seen => {
      seen.confirmations.any(each => allowed.has(each.cab))
    })
    1 => wish(runs, ride, "within {limit.micros()}us", seen => {
      seen.confirmations.any(each => each.at <= seen.proposals[0] + limit)
    })
    2 => wish(runs, ride, "known to {picked.node} by {time.micros()}us", seen => {
      seen.confirmations.any(each => each.node == picked.node and each.at <= time)
    })
    3 => wish(runs, ride, "waiting at {time.micros()}us", seen => {
      not seen.confirmations.any(each => each.at <= time)
    })
    else => wish(runs, ride, "waiting", seen => seen.confirmations.is_empty())
  }
}

fn wish(runs: [Watched], ride: Str, words: Str, is_met: fn(Sighting) -> Bool) -> Wish {
  failing = runs.filter(run => not is_met(run.rides[ride]))
  Wish { text: "expect {ride} {words}", failing_seeds: Set.of(failing.map(run => run.seed)) }
}

pub fn due_exit_code(runs: [Watched], wishes: [Wish]) -> u8 {
  if runs.any(run => wishes.any(each => each.failing_seeds.has(run.seed))) { return 4 }
  for ride in rides {
    if wishes.any(each => each.text == "expect {ride} waiting") { continue }
    if runs.any(run => run.rides[ride].cab() is none) { return 1 }
  }

  0
}

// What follows the report or the tables, if the wishes begin at `first_line`.
pub fn due_outcomes(wishes: [Wish], first_line: Int, outcome: fn(Set<Int>) -> Text) -> Text {
  var lines = if wishes.is_empty() { "" } else { "\n" }
  for index, each in wishes {
    lines.add("line {first_line + index}: {each.text}: {outcome(each.failing_seeds)}\n")
  }

  lines
}

pub fn due_tables(runs: [Watched]) -> Text {
  var cab_rows: List<List<Text>> = [["ride", "cab", "runs", "first seed"]]
  var wait_rows: List<List<Text>> = [["ride", "shortest wait", "median", "longest", "longest seed"]]
  for ride in runs[0].rides.keys() {
    for count in reverse 1..=runs.size {
      for run in runs {
        cab = run.rides[ride].cab() else continue
        alike = runs.filter(other => other.rides[ride].cab() == cab)
        if alike.size == count and alike[0].seed == run.seed {
          cab_rows.push([ride, cab, "{count}", "{run.seed}"])
        }
      }
    }

    waiting = runs.filter(run => run.rides[ride].cab() is none)
    if waiting.first() is some(run) {
      cab_rows.push([ride, "still waiting", "{waiting.size}", "{run.seed}"])
    }

    wait_rows.push(due_waits(runs, ride))
  }

  "{unicode.format_table(cab_rows, [])}\n{unicode.format_table(wait_rows, [])}"
}

fn due_waits(runs: [Watched], ride: Str) -> List<Text> {
  waits = runs.filter_map(run => run.rides[ride].wait())
  (some(shortest), some(longest)) =
    (waits.min(), waits.max()) else return [ride, "-", "-", "-", "-"]
  median = waits.filter(wait => 2 * waits.count(other => other <= wait) >= waits.size).sorted()[0]
  seed = runs.filter(run => run.rides[ride].wait() == longest)[0].seed
  [ride, printed(shortest), printed(median), printed(longest), "{seed}"]
}

fn printed(wait: Duration) -> Text { "0.{wait.ms().zero_pad(3)}s" }
