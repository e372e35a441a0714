// The command. It reads a scenario, plays it, and prints which cab each ride got.
import cli
import error
import io
import system
import ./report
import ./scenario { Scenario }
import ./simulator { Simulation }
import ./tally { Seeds, play_seeds }
import ./tracing
import ./verdict { Verdict, judge }

// Plays a scenario of rides and faults on simulated dispatch nodes, and prints each ride's cab.
data Options {
  file: cli.File?,  // the scenario, which is otherwise read from standard input
  seed: Int = 1,    // picks the delays, losses and retry times
  trace: Bool,      // print every event and message too
  runs: Int?,       // play N seeds, from --seed upward, and sum up their runs
}
  where runs is not some(count) or count >= 1, "--runs can't be below 1",
    runs is not some(count) or i128(seed) + count - 1 <= Int.max_value(),
    "--runs would go past the largest seed",
    runs is none or not trace, "--runs can't be used with --trace"

Options is cli.Cli { file as "FILE" }

const bad_input: u8 = 2
const output_was_lost: u8 = 3

table exit_code_for(outcome: Verdict) -> u8 {
  :passed       => 0
  :left_waiting => 1
  :failed       => 4
}

fn main() -> u8 {
  options = cli.read<Options>("rides") catch e { return cli.report(e) }
  source = read_source(options.file) catch e { return complain(bad_input, "{e}") }
  script = scenario.parse(source) catch e {
    return complain(bad_input, "line {e.line_number}: {e.reason}")
  }

  outcome = play(script, options) catch e {
    return complain(output_was_lost, "the output is incomplete: {e}")
  }

  exit_code_for(outcome)
}

fn play(script: Scenario, options: Options) -> Verdict {
  runs = options.runs else return play_one(script, options.seed, options.trace)
  seeds = Seeds { first: options.seed, last: options.seed + (runs - 1) }
  totals = play_seeds(script, seeds)
  io.write_stdout(report.overview(seeds, totals, script.expectations))
  totals.verdict
}

fn play_one(script: Scenario, seed: Int, is_traced: Bool) -> Verdict {
  var run = Simulation(script, seed)
  io.with_stdout(add => {
    while run.advance() {
      if is_traced { add(tracing.latest_lines(run)) }
    }

    if is_traced { add("\n") }
    add(report.summary(run))
  })

  judge(run)
}

fn read_source(file: cli.File?) -> Text {
  reader = io.reader_or_stdin(file?.path())
  reader.read_all().into_text() else fail error.other("the scenario isn't UTF-8")
}

fn complain(exit_code: u8, message: Str) -> u8 {
  io.report(exit_code, "rides: {system.unquoted_line(message)}")
}
