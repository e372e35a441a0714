// These tests run the real main on a simulated machine.
import random
import server/scenarios { CommandResult, run_command }
import ./onlooker { due_exit_code, due_outcomes, due_tables, random_wish, rough_scenario, watch }

with scenarios

const split = """
  nodes a b c
  at 0s delay 10ms
  at 0s propose a zoo red
  at 1s split a | b c
  at 1s propose b airport blue
  """

// Runs one command on a new machine, which has these files.
fn run_tool(arguments: Str, input: Str = "", files: [(Str, [u8])] = []) -> CommandResult {
  var outcome: CommandResult? = none
  scenarios.run(main, autostart: false, files: files, () => {
    outcome = run_command(arguments, input: input)
  })

  outcome else panic("the command didn't run")
}

fn refusal(message: Str) -> CommandResult {
  CommandResult { exit_code: 2, stderr: "rides: {message}\n" }
}

test "prints each ride's cab" {
  stdout = """
    ride     cab   confirmed at  known to
    zoo      red   0.040s        a b c
    airport  blue  1.040s        b c

    """
  expect run_tool("split", files: [("split", split)]) == CommandResult { stdout }
  expect run_tool("", split) == CommandResult { stdout }
  expect run_tool("", "\u{feff}" + split.replace("\n", "\r\n")) == CommandResult { stdout }
}

test "exits with 1 if a ride is still waiting" {
  stdout = """
    ride  cab  confirmed at   known to
    zoo   -    still waiting

    """
  expect run_tool("", "nodes a b\nat 0s crash b\nat 0s propose a zoo red")
    == CommandResult { exit_code: 1, stdout }
}

test "exits with 1 even if the other rides got their cabs" {
  stdout = """
    ride     cab   confirmed at   known to
    zoo      red   0.040s         a b c
    airport  blue  1.040s         b c
    pier     -     still waiting

    """
  expect run_tool("", "{split}\nat 2s propose a pier green")
    == CommandResult { exit_code: 1, stdout }
}

test "the same seed repeats a run, and another varies it" {
  input = "nodes a b c\nat 0s loss 30%\nat 0s propose a zoo red\nat 0s propose b zoo blue"
  first = run_tool("--seed 7", input)
  expect run_tool("--seed 7", input) == first
  expect run_tool("--seed 8", input) != first
  expect run_tool("--trace", input) == run_tool("--trace --seed 1", input)
}

test "exits with 2 for a scenario that it can't use" {
  expect run_tool("binary", files: [("binary", [0xff])]) == refusal("the scenario isn't UTF-8")
  expect run_tool("missing") == refusal("\"missing\": no such file or folder")
  expect run_tool("", "nodes a\nat 1s crash b") == refusal("line 2: there's no node called b")
}

test "exits with 2 for an option that it can't use" {
  result = run_tool(each("split --seed x", "split --fast"), files: [("split", split)])
  expect result.exit_code == 2 and result.stdout == "" and result.stderr != ""
}

test "a trace shows a proposer carrying another's cab forward" {
  input = """
    nodes a b
    at 0s delay 10ms
    at 0s propose a zoo red
    at 25ms propose b zoo blue
    """
  stdout = """
    0.000s  delay 10ms
    0.000s  propose a zoo red
    0.000s    zoo: a -> a prepare 1.a
    0.000s    zoo: a -> a promise 1.a
    0.010s    zoo: a -> b prepare 1.a
    0.020s    zoo: b -> a promise 1.a
    0.020s    zoo: a -> a accept 1.a red
    0.020s    zoo: a -> a accepted 1.a red
    0.025s  propose b zoo blue
    0.025s    zoo: b -> b prepare 2.b
    0.025s    zoo: b -> b promise 2.b
    0.030s    zoo: a -> b accept 1.a red
    0.035s    zoo: b -> a prepare 2.b
    0.040s    zoo: b -> a refused, having promised 2.b
    0.045s    zoo: a -> b promise 2.b, having accepted 1.a red
    0.045s    zoo: b -> b accept 2.b red
    0.045s    zoo: b -> b accepted 2.b red
    0.055s    zoo: b -> a accept 2.b red
    0.065s    zoo: a -> b accepted 2.b red
    0.065s    zoo: b confirms red
    0.065s    zoo: b -> b confirmed red
    0.075s    zoo: b -> a confirmed red
    0.075s    zoo: a confirms red

    ride  cab  confirmed at  known to
    zoo   red  0.065s        a b

    """
  expect run_tool("--trace", input) == CommandResult { stdout }
}

test "a trace says why a message didn't arrive, and who retried" {
  (fault, remark) = each(
    ("loss 100%", "(lost)"),
    ("split a | b", "(lost to the split)"),
    ("crash b", "(lost, as the node is down)"),
  )
  input = "nodes a b\nend 250ms\nat 0s {fault}\nat 0s propose a zoo red"
  stdout = run_tool("--trace", input).stdout
  expect stdout.contains("zoo: a -> b prepare 1.a {remark}\n")
  expect stdout.contains("zoo: a retries\n")
}

test "a trace shows a node finding out a cab that it missed" {
  input = "{split}\nat 2s heal\nat 3s ask a airport"
  stdout = run_tool("--trace", input).stdout
  expect stdout.contains("3.010s    airport: a -> b inquire\n")
  expect stdout.contains("3.020s    airport: a confirms blue\n")
  expect stdout.ends_with("asked a about airport at 3.000s: blue, at 3.020s\n")
}

test "lists the expectations after the report, as they were written" {
  input = """
    nodes a b c
    expect airport gets red
    at 0s delay 10ms
    at 0s split a b | c
    at 0s propose a airport red
    at 35ms crash a
    at 50ms heal
    at 50ms propose c airport blue
    at 60ms propose b station green
    at 2s restart a
    at 3s ask a station
    at 4s crash c
    expect  airport   within 90ms  # counted from a's proposal
    expect station within 0.04s
    expect airport waiting at 89.999ms
    expect airport known to c by 90ms
    expect station known to c by 5s
    expect airport gets blue red
    """
  stdout = """
    ride     cab    confirmed at  known to
    airport  red    0.090s        a b c
    station  green  0.100s        a b c

    asked a about station at 3.000s: green, at 3.020s

    line 2: expect airport gets red: held
    line 13: expect airport within 90ms: held
    line 14: expect station within 0.04s: held
    line 15: expect airport waiting at 89.999ms: held
    line 16: expect airport known to c by 90ms: held
    line 17: expect station known to c by 5s: held
    line 18: expect airport gets blue red: held

    """
  expect run_tool("", input) == CommandResult { stdout }
}

test "exits with 4 if an expectation failed, even if a ride is still waiting" {
  input = """
    nodes a b c
    at 2s propose b zoo blue
    at 1s propose a zoo red
    at 0s delay 10ms
    at 0s split a b | c
    at 0s ask c zoo
    at 3s propose c pier green
    end 10s
    expect zoo within 40ms
    expect zoo within 39.999ms
    expect zoo waiting at 1.04s
    expect zoo known to b by 1.049s
    expect zoo known to b by 1.05s
    expect zoo known to c by 9s
    expect zoo gets blue
    expect zoo waiting
    expect pier gets green
    expect pier within 1h
    """
  stdout = """
    ride  cab  confirmed at   known to
    zoo   red  1.040s         a b
    pier  -    still waiting

    asked c about zoo at 0.000s: no answer

    line 9: expect zoo within 40ms: held
    line 10: expect zoo within 39.999ms: failed
    line 11: expect zoo waiting at 1.04s: failed
    line 12: expect zoo known to b by 1.049s: failed
    line 13: expect zoo known to b by 1.05s: held
    line 14: expect zoo known to c by 9s: failed
    line 15: expect zoo gets blue: failed
    line 16: expect zoo waiting: failed
    line 17: expect pier gets green: failed
    line 18: expect pier within 1h: failed

    """
  expect run_tool("", input) == CommandResult { exit_code: 4, stdout }
}

test "expectations follow a trace too, and a ride may be expected to wait" {
  input = "{split}\nat 2s propose a pier green\nend 3s"
  options = each("", "--trace")
  plain = run_tool(options, input)
  expect plain.exit_code == 1
  expect run_tool(options, "{input}\nexpect pier waiting")
    == CommandResult { stdout: "{plain.stdout}\nline 8: expect pier waiting: held\n" }
}

test "exits with 2 for an expectation of another ride's cab" {
  input =
    "nodes a b c\nat 0s propose a zoo red\nat 0s propose b pier blue\nexpect zoo gets red blue"
  expect run_tool("", input) == refusal("line 4: blue isn't proposed for zoo")
}

test "--runs 1 prints the overview too, where a ride may be expected to wait" {
  input = """
    nodes a b c
    at 0s delay 10ms
    at 0s split a | b c
    at 0s propose a zoo red
    at 0s propose b pier blue
    end 5s
    expect zoo waiting
    """
  stdout = """
    seeds 1 to 1

    ride  cab            runs  first seed
    zoo   still waiting  1     1
    pier  blue           1     1

    ride  shortest wait  median  longest  longest seed
    zoo   -              -       -        -
    pier  0.040s         0.040s  0.040s   1

    line 7: expect zoo waiting: held

    """
  expect run_tool("--runs 1", input) == CommandResult { stdout }
}

test "--runs counts up from --seed, and waiting at a time doesn't excuse a ride" {
  input = """
    nodes a b c
    at 0s delay 10ms
    at 0s split a | b c
    at 0s propose a zoo red
    at 0s propose b pier blue
    end 5s
    expect zoo waiting at 4s
    """
  stdout = """
    seeds -2 to 3

    ride  cab            runs  first seed
    zoo   still waiting  6     -2
    pier  blue           6     -2

    ride  shortest wait  median  longest  longest seed
    zoo   -              -       -        -
    pier  0.040s         0.040s  0.040s   -2

    line 7: expect zoo waiting at 4s: held

    """
  expect run_tool("--seed -2 --runs 6", input) == CommandResult { exit_code: 1, stdout }
}

test "--runs counts each expectation's failures over a thousand rush hours" {
  input = """
    # Rival proposers on a bad network. Which cabs win depends on the seed.
    nodes north south east west depot

    at 0s     delay 5ms 80ms
    at 0s     loss 30%
    at 0s     repeat 20%
    at 0s     propose north airport cab-1
    at 0s     propose south airport cab-2
    at 0s     propose east airport cab-3
    at 100ms  split north south | east west | depot
    at 200ms  propose south stadium cab-4
    at 200ms  propose west stadium cab-5
    at 500ms  crash east
    at 1s     split north south depot | east west
    at 1s     ask west airport
    at 1.2s   crash south
    at 2s     restart east
    at 3s     restart south
    at 5s     heal
    at 5s     loss 0%
    expect airport gets cab-1 cab-2 cab-3
    expect stadium gets cab-4
    expect airport within 5.9s
    expect stadium waiting at 1s
    expect airport known to west by 7s
    """
  stdout = """
    seeds 1 to 1000

    ride     cab    runs  first seed
    airport  cab-3  372   6
    airport  cab-2  357   1
    airport  cab-1  271   5
    stadium  cab-4  977   1
    stadium  cab-5  23    71

    ride     shortest wait  median  longest  longest seed
    airport  0.080s         5.248s  5.982s   453
    stadium  0.953s         5.034s  5.928s   443

    line 21: expect airport gets cab-1 cab-2 cab-3: held
    line 22: expect stadium gets cab-4: failed in 23 of 1000, first with seed 71
    line 23: expect airport within 5.9s: failed in 5 of 1000, first with seed 282
    line 24: expect stadium waiting at 1s: held
    line 25: expect airport known to west by 7s: held

    """
  expect run_tool("rush-hour.txt --runs 1000", files: [("rush-hour.txt", input)])
    == CommandResult { exit_code: 4, stdout }
}

test "--runs lists the most common cab first, and still waiting last" {
  input = """
    nodes a b c
    at 0s loss 50%
    at 0s propose a zoo red
    at 0s propose b zoo blue
    at 0s propose c zoo amber
    end 300ms
    """
  stdout = """
    seeds 35 to 46

    ride  cab            runs  first seed
    zoo   blue           2     38
    zoo   red            1     36
    zoo   amber          1     43
    zoo   still waiting  8     35

    ride  shortest wait  median  longest  longest seed
    zoo   0.064s         0.175s  0.236s   36

    """
  expect run_tool("--seed 35 --runs 12", input) == CommandResult { exit_code: 1, stdout }
}

test "--runs may reach the largest seed, and a scenario needn't have a ride" {
  stdout = """
    seeds 9223372036854775806 to 9223372036854775807

    ride  cab  runs  first seed

    ride  shortest wait  median  longest  longest seed

    """
  expect run_tool("--seed 9223372036854775806 --runs 2", "nodes a") == CommandResult { stdout }
}

test "exits with 2 for a --runs that it can't use" {
  (options, reason) = each(
    ("--runs 0", "--runs can't be below 1"),
    ("--seed -9223372036854775808 --runs -9223372036854775808", "--runs can't be below 1"),
    ("--seed 9223372036854775807 --runs 2", "--runs would go past the largest seed"),
    ("--seed 2 --runs 9223372036854775807", "--runs would go past the largest seed"),
    ("--runs 1 --trace", "--runs can't be used with --trace"),
    ("--runs 1.5", "--runs"),
  )
  result = run_tool(options, "nodes a b c\nat 0s propose a zoo red")
  expect result.exit_code == 2 and result.stdout == "" and result.stderr.contains(reason)
}

// Plays a random scenario with random expectations, under `--runs` and then one seed at a time.
fn check_against_onlooker(case: Int) {
  var rng = random.new(case)
  bare = rough_scenario(edit rng)
  (first, count) = (rng.between(-9, 99), rng.between(1, 8))
  runs = List.filled_by(count, index => watch(bare, first + index))
  wishes = List.filled_by(rng.below(4), _ => random_wish(runs, edit rng))
  input = bare + wishes.map(wish => wish.text).join("\n")
  first_line = bare.count("\n") + 1

  totals = due_outcomes(wishes, first_line, failing => {
    lowest = failing.keys().min() else return "held"
    "failed in {failing.size} of {count}, first with seed {lowest}"
  })

  expect run_tool("--seed {first} --runs {count}", input) == CommandResult {
    exit_code: due_exit_code(runs, wishes),
    stdout: "seeds {first} to {first + count - 1}\n\n{due_tables(runs)}{totals}",
  }

  // Not even the trace of a run shows that it had expectations.
  for seed in first..first + count {
    options = if rng.chance(0.5) { "--seed {seed}" } else { "--seed {seed} --trace" }
    outcomes = due_outcomes(wishes, first_line, failing => {
      if failing.has(seed) { "failed" } else { "held" }
    })

    expect run_tool(options, input) == CommandResult {
      exit_code: due_exit_code([runs[seed - first]], wishes),
      stdout: run_tool(options, bare).stdout + outcomes,
    }
  }
}

test "expectations only watch, and --runs counts what each seed gives alone" {
  set_time_limit(120s)
  for case in 0..300 { check_against_onlooker(case) }
}

test "another cab wins a ride whose first was withdrawn" {
  input = """
    nodes a b c
    at 0s delay 10ms
    at 0s split a | b c
    at 0s propose a zoo red
    at 1s withdraw a zoo red
    at 2s heal
    at 10s propose b zoo blue
    at 11s ask a zoo
    """
  stdout = """
    ride  cab   confirmed at  known to
    zoo   blue  10.040s       a b c

    asked a about zoo at 11.000s: blue, at 11.000s

    """
  expect run_tool("", input) == CommandResult { stdout }
}

test "a ride with nothing left on offer is still waiting, with every seed" {
  input = """
    nodes a b c
    at 0s delay 10ms
    at 0s split a | b c
    at 0s propose a zoo red
    at 1s withdraw a zoo red
    at 2s heal
    expect zoo waiting
    """
  stdout = """
    seeds 1 to 20

    ride  cab            runs  first seed
    zoo   still waiting  20    1

    ride  shortest wait  median  longest  longest seed
    zoo   -              -       -        -

    line 7: expect zoo waiting: held

    """
  expect run_tool("--runs 20", input) == CommandResult { stdout }
}

test "a withdrawal stops a ballot, and the nodes that took its cab over" {
  input = """
    nodes a b c
    at 0s delay 10ms
    at 0s propose a zoo red
    at 15ms withdraw a zoo red
    at 15ms withdraw b zoo red
    at 15ms withdraw c zoo red
    at 5s propose c zoo blue
    """
  stdout = """
    ride  cab   confirmed at  known to
    zoo   blue  5.040s        a b c

    """
  expect run_tool("", input) == CommandResult { stdout }
}

test "an early withdrawal outlasts a restart, and doesn't change the order of the rides" {
  input = """
    nodes a b c
    at 0s delay 10ms
    at 0s withdraw b zoo red
    at 0s withdraw c zoo red
    at 0s propose a pier green
    at 1s crash b
    at 2s restart b
    at 3s propose a zoo red
    at 3.015s crash a
    """
  stdout = """
    ride  cab    confirmed at   known to
    pier  green  0.040s         a b c
    zoo   -      still waiting

    """
  expect run_tool("", input) == CommandResult { exit_code: 1, stdout }
}

test "a node still votes for a cab that it withdrew, and a withdrawal starts no wait" {
  input = """
    nodes a b c
    at 0s delay 10ms
    at 0s crash c
    at 0s withdraw b zoo red
    at 1s propose a zoo red
    expect zoo within 40ms
    """
  stdout = """
    ride  cab  confirmed at  known to
    zoo   red  1.040s        a b

    line 6: expect zoo within 40ms: held

    """
  expect run_tool("", input) == CommandResult { stdout }
}

test "a proposal puts a withdrawn cab back on offer" {
  input = """
    nodes a b c
    at 0s delay 10ms
    at 0s split a | b c
    at 0s propose a zoo red
    at 1s withdraw a zoo red
    at 2s heal
    at 3s withdraw a zoo red
    at 10s propose a zoo red
    """
  stdout = """
    ride  cab  confirmed at  known to
    zoo   red  10.040s       a b c

    """
  expect run_tool("", input) == CommandResult { stdout }
}

test "a withdrawal touches no other cab or ride" {
  input = """
    nodes a b c
    at 0s delay 10ms
    at 0s propose a zoo red
    at 0s propose a pier red
    at 5ms withdraw a zoo blue
    at 5ms withdraw a pier red
    at 5ms withdraw b pier red
    at 5ms withdraw c pier red
    at 1s propose b zoo blue
    """
  stdout = """
    ride  cab  confirmed at   known to
    zoo   red  0.040s         a b c
    pier  -    still waiting

    """
  expect run_tool("", input) == CommandResult { exit_code: 1, stdout }
}

test "exits with 2 for a withdrawal of another ride's cab" {
  input = """
    nodes a b c
    at 0s propose a zoo red
    at 0s propose b pier blue
    at 5ms withdraw a pier blue
    at 5ms withdraw a zoo blue
    """
  expect run_tool("", input) == refusal("line 5: blue isn't proposed for zoo")
}

test "a trace shows a withdrawal, and no retry after it" {
  input = "nodes a b\nat 0s split a | b\nat 0s propose a zoo red\nat 5ms withdraw a zoo red"
  stdout = """
    0.000s  split a | b
    0.000s  propose a zoo red
    0.000s    zoo: a -> b prepare 1.a (lost to the split)
    0.000s    zoo: a -> a prepare 1.a
    0.000s    zoo: a -> a promise 1.a
    0.005s  withdraw a zoo red

    ride  cab  confirmed at   known to
    zoo   -    still waiting

    """
  expect run_tool("--trace", input) == CommandResult { exit_code: 1, stdout }
}

test "an ask doesn't bring back a withdrawn cab that no node accepted" {
  input = """
    nodes a b c
    at 0s delay 10ms
    at 0s propose a zoo red
    at 15ms withdraw a zoo red
    at 15ms withdraw b zoo red
    at 15ms withdraw c zoo red
    at 1s ask b zoo
    """
  stdout = """
    ride  cab  confirmed at   known to
    zoo   -    still waiting

    asked b about zoo at 1.000s: no answer

    """
  expect run_tool("", input) == CommandResult { exit_code: 1, stdout }
}

const red_to_zoo = "ride  cab  confirmed at  known to\nzoo   red  0.040s        a b c\n"

test "a comment ends at a lone carriage return" {
  plain = "nodes a b c # three\rat 0s delay 10ms\rat 0s propose a zoo red\r"
  mixed = "nodes a b c\r\nat 0s delay 10ms\n\rat 0s propose a zoo red # first\rexpect zoo waiting\n"
  stdout = "{red_to_zoo}\nline 5: expect zoo waiting: failed\n"
  expect run_tool("", plain) == CommandResult { stdout: red_to_zoo }
  expect run_tool("", mixed) == CommandResult { exit_code: 4, stdout }
}

test "exits with 2 for a line separator, even in a comment" {
  input = "nodes a b c\nat 0s propose a zoo red # first\u{2028}expect zoo waiting\n"
  expect run_tool("", input)
    == refusal("line 2: U+2028 isn't allowed, since a line ends with LF, CRLF or CR")
}

test "exits with 2 for a pasted space outside a comment" {
  (input, place) = each(
    ("nodes a b\u{a0}c\nat 0s propose a zoo red\n", "line 1: U+00A0"),
    ("nodes a b c\u{3000}# three nodes\nat 0s propose a zoo red\n", "line 1: U+3000"),
    ("nodes a b c\nat 0s propose a zoo red\nat 1s propose b zoo\u{200b} blue\n", "line 3: U+200B"),
    ("\u{feff}\u{feff}nodes a b c\n", "line 1: U+FEFF"),
  )
  expect run_tool("", input)
    == refusal("{place} is only allowed in a comment, since it's invisible or looks like a space")
}

test "allows a byte order mark, joiners in names, and any space in a comment" {
  names = "a b\u{200c}b c\u{200d}c"
  input = """
    \u{feff}nodes {names} # three\u{a0}nodes\u{200b}
    at 0s\tdelay 10ms
    at 0s propose a zoo red

    """
  expect run_tool("", input) == CommandResult { stdout: red_to_zoo.replace("a b c", names) }
}

test "a trace shows each way of losing a message, at the time that it's lost" {
  input = """
    nodes a b c
    retry 1h
    end 1s
    at 0s delay 10ms
    at 0s split a b | c
    at 0s propose a zoo red
    at 25ms crash b
    at 50ms loss 100%
    at 50ms ask a zoo
    """
  stdout = """
    0.000s  delay 10ms
    0.000s  split a b | c
    0.000s  propose a zoo red
    0.000s    zoo: a -> c prepare 1.a (lost to the split)
    0.000s    zoo: a -> a prepare 1.a
    0.000s    zoo: a -> a promise 1.a
    0.010s    zoo: a -> b prepare 1.a
    0.020s    zoo: b -> a promise 1.a
    0.020s    zoo: a -> c accept 1.a red (lost to the split)
    0.020s    zoo: a -> a accept 1.a red
    0.020s    zoo: a -> a accepted 1.a red
    0.025s  crash b
    0.030s    zoo: a -> b accept 1.a red (lost, as the node is down)
    0.050s  loss 100%
    0.050s  ask a zoo
    0.050s    zoo: a -> b inquire (lost)
    0.050s    zoo: a -> c inquire (lost to the split)
    0.050s    zoo: a -> a inquire

    ride  cab  confirmed at   known to
    zoo   -    still waiting

    asked a about zoo at 0.050s: no answer

    """
  expect run_tool("--trace", input) == CommandResult { exit_code: 1, stdout }
}

test "a node proposes the fourth cab that it takes over at once, among three nodes" {
  input = """
    nodes a b c
    at 0s delay 10ms
    retry 1h
    end 1m
    at 0s crash c
    at 1s propose a zoo cab-1
    at 1s crash a
    at 1s restart a
    at 1.5s withdraw b zoo cab-1
    at 2s propose a zoo cab-2
    at 2.5s withdraw b zoo cab-2
    at 3s propose a zoo cab-3
    at 3.5s withdraw b zoo cab-3
    at 4s propose a zoo cab-4
    """
  stdout = """
    ride  cab    confirmed at  known to
    zoo   cab-4  4.050s        a b

    """
  expect run_tool("", input) == CommandResult { stdout }
}

test "a cab that every node withdrew beats a later one, if it was accepted" {
  input = """
    nodes a b c
    at 0s delay 10ms
    at 0s propose a zoo red
    at 25ms withdraw a zoo red
    at 25ms withdraw b zoo red
    at 25ms withdraw c zoo red
    at 5s propose c zoo blue
    """
  stdout = """
    ride  cab  confirmed at  known to
    zoo   red  5.040s        a b c

    """
  expect run_tool("", input) == CommandResult { stdout }
}

test "with every seed, a node that missed a withdrawn cab learns it from one that accepted it" {
  input = """
    nodes a b c
    at 0s delay 10ms
    at 0s split a b | c
    at 0s propose a zoo red
    at 35ms withdraw b zoo red
    at 35ms withdraw c zoo red
    at 45ms split a | b c
    at 1s ask c zoo
    expect zoo known to c by 1s
    expect zoo known to c by 2s
    """
  stdout = """
    seeds 1 to 50

    ride  cab  runs  first seed
    zoo   red  50    1

    ride  shortest wait  median  longest  longest seed
    zoo   0.040s         0.040s  0.040s   1

    line 9: expect zoo known to c by 1s: failed in 50 of 50, first with seed 1
    line 10: expect zoo known to c by 2s: held

    """
  expect run_tool("--runs 50", input) == CommandResult { exit_code: 4, stdout }
}

test "a crash ends a question, and one that's asked after the restart is answered" {
  input = """
    nodes a b c
    at 0s delay 10ms
    at 0s split a b | c
    at 0s propose a zoo cab#12
    at 1s ask c zoo
    at 2s crash c
    at 3s restart c
    at 3s split a b c |
    at 4s ask c zoo
    at 5s crash b
    """
  stdout = """
    ride  cab     confirmed at  known to
    zoo   cab#12  0.040s        a b c

    asked c about zoo at 1.000s: no answer, since it crashed at 2.000s
    asked c about zoo at 4.000s: cab#12, at 4.020s

    """
  expect run_tool("", input) == CommandResult { stdout }
}

test "a proposal takes up a ballot that a withdrawal stopped, unless the node has crashed since" {
  input = """
    nodes a b c
    at 0s delay 10ms
    retry 1h
    end 1m
    at 0s propose a zoo red
    at 0s propose b pier red
    at 5ms withdraw a zoo red
    at 5ms withdraw b pier red
    at 1s crash b
    at 2s restart b
    at 3s propose a zoo blue
    at 3s propose b pier blue
    """
  stdout = """
    ride  cab   confirmed at   known to
    zoo   blue  3.040s         a b c
    pier  -     still waiting

    """
  expect run_tool("", input) == CommandResult { exit_code: 1, stdout }
}

test "repeated messages don't make half of the nodes a majority" {
  input = """
    nodes a b c d
    retry 1h
    end 2.05s
    at 0s delay 10ms
    at 0s repeat 100%
    at 0s split a b | c d
    at 0s propose a zoo red
    at 1s heal
    at 2s propose d pier blue
    """
  stdout = """
    ride  cab   confirmed at   known to
    zoo   -     still waiting
    pier  blue  2.040s         d

    """
  expect run_tool("", input) == CommandResult { exit_code: 1, stdout }
}

test "exits with 2 for the earliest event that's wrong, ahead of any expectation" {
  input = """
    nodes a b c
    expect pier waiting
    at 0s propose a zoo red
    at 2s ask a park
    at 1s withdraw a zoo blue
    """
  expect run_tool("", input) == refusal("line 5: blue isn't proposed for zoo")
}
