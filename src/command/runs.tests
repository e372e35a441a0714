// What `--runs` prints, and what it refuses.
import random
import server/scenarios { CommandResult }
import ../main { run_tool }
import ../onlooker { due_exit_code, due_outcomes, due_tables, random_wish, rough_scenario, watch }

with scenarios

// Plays a random scenario with random expectations, under `--runs` and then one seed at a time.
fn check_against_onlooker(case: Int) {
  var rng = random.new(case)
  bare = rough_scenario(edit rng)
  (first, count) = (rng.between(-9, 99), rng.between(1, 8))
  runs = List.filled_by(count, index => watch(bare, first + index))
  wishes = List.filled_by(rng.below(4), _ => random_wish(runs, edit rng))
  input = bare + wishes.map(wish => wish.text).join("\n")
  first_line = bare.count("\n") + 1

  totals = due_outcomes(wishes, first_line, failing => {
    lowest = failing.keys().min() else return "held"
    "failed in {failing.size} of {count}, first with seed {lowest}"
  })

  expect run_tool("--seed {first} --runs {count}", input) == CommandResult {
    exit_code: due_exit_code(runs, wishes),
    stdout: "seeds {first} to {first + count - 1}\n\n{due_tables(runs)}{totals}",
  }

  // Not even the trace of a run shows that it had expectations.
  for seed in first..first + count {
    options = if rng.chance(0.5) { "--seed {seed}" } else { "--seed {seed} --trace" }
    outcomes = due_outcomes(wishes, first_line, failing => {
      if failing.has(seed) { "failed" } else { "held" }
    })

    expect run_tool(options, input) == CommandResult {
      exit_code: due_exit_code([runs[seed - first]], wishes),
      stdout: run_tool(options, bare).stdout + outcomes,
    }
  }
}

test "expectations only watch, and --runs counts what each seed gives alone" {
  set_time_limit(120s)
  for case in 0..300 { check_against_onlooker(case) }
}

test "--runs 1 prints the overview too, where a ride may be expected to wait" {
  input = """
    nodes a b c
    at 0s delay 10ms
    at 0s split a | b c
    at 0s propose a zoo red
    at 0s propose b pier blue
    end 5s
    expect zoo waiting
    """
  stdout = """
    seeds 1 to 1

    ride  cab            runs  first seed
    zoo   still waiting  1     1
    pier  blue           1     1

    ride  shortest wait  median  longest  longest seed
    zoo   -              -       -        -
    pier  0.040s         0.040s  0.040s   1

    line 7: expect zoo waiting: held

    """
  expect run_tool("--runs 1", input) == CommandResult { stdout }
}

test "--runs counts up from --seed, and waiting at a time doesn't excuse a ride" {
  input = """
    nodes a b c
    at 0s delay 10ms
    at 0s split a | b c
    at 0s propose a zoo red
    at 0s propose b pier blue
    end 5s
    expect zoo waiting at 4s
    """
  stdout = """
    seeds -2 to 3

    ride  cab            runs  first seed
    zoo   still waiting  6     -2
    pier  blue           6     -2

    ride  shortest wait  median  longest  longest seed
    zoo   -              -       -        -
    pier  0.040s         0.040s  0.040s   -2

    line 7: expect zoo waiting at 4s: held

    """
  expect run_tool("--seed -2 --runs 6", input) == CommandResult { exit_code: 1, stdout }
}

test "--runs counts each expectation's failures over a thousand rush hours" {
  input = """
    # Rival proposers on a bad network. Which cabs win depends on the seed.
    nodes north south east west depot

    at 0s     delay 5ms 80ms
    at 0s     loss 30%
    at 0s     repeat 20%
    at 0s     propose north airport cab-1
    at 0s     propose south airport cab-2
    at 0s     propose east airport cab-3
    at 100ms  split north south | east west | depot
    at 200ms  propose south stadium cab-4
    at 200ms  propose west stadium cab-5
    at 500ms  crash east
    at 1s     split north south depot | east west
    at 1s     ask west airport
    at 1.2s   crash south
    at 2s     restart east
    at 3s     restart south
    at 5s     heal
    at 5s     loss 0%
    expect airport gets cab-1 cab-2 cab-3
    expect stadium gets cab-4
    expect airport within 5.9s
    expect stadium waiting at 1s
    expect airport known to west by 7s
    """
  stdout = """
    seeds 1 to 1000

    ride     cab    runs  first seed
    airport  cab-3  372   6
    airport  cab-2  357   1
    airport  cab-1  271   5
    stadium  cab-4  977   1
    stadium  cab-5  23    71

    ride     shortest wait  median  longest  longest seed
    airport  0.080s         5.248s  5.982s   453
    stadium  0.953s         5.034s  5.928s   443

    line 21: expect airport gets cab-1 cab-2 cab-3: held
    line 22: expect stadium gets cab-4: failed in 23 of 1000, first with seed 71
    line 23: expect airport within 5.9s: failed in 5 of 1000, first with seed 282
    line 24: expect stadium waiting at 1s: held
    line 25: expect airport known to west by 7s: held

    """
  expect run_tool("rush-hour.txt --runs 1000", files: [("rush-hour.txt", input)])
    == CommandResult { exit_code: 4, stdout }
}

test "--runs lists the most common cab first, and still waiting last" {
  input = """
    nodes a b c
    at 0s loss 50%
    at 0s propose a zoo red
    at 0s propose b zoo blue
    at 0s propose c zoo amber
    end 300ms
    """
  stdout = """
    seeds 35 to 46

    ride  cab            runs  first seed
    zoo   blue           2     38
    zoo   red            1     36
    zoo   amber          1     43
    zoo   still waiting  8     35

    ride  shortest wait  median  longest  longest seed
    zoo   0.064s         0.175s  0.236s   36

    """
  expect run_tool("--seed 35 --runs 12", input) == CommandResult { exit_code: 1, stdout }
}

test "--runs may reach the largest seed, and a scenario needn't have a ride" {
  stdout = """
    seeds 9223372036854775806 to 9223372036854775807

    ride  cab  runs  first seed

    ride  shortest wait  median  longest  longest seed

    """
  expect run_tool("--seed 9223372036854775806 --runs 2", "nodes a") == CommandResult { stdout }
}

test "exits with 2 for a --runs that it can't use" {
  (options, reason) = each(
    ("--runs 0", "--runs can't be below 1"),
    ("--seed -9223372036854775808 --runs -9223372036854775808", "--runs can't be below 1"),
    ("--seed 9223372036854775807 --runs 2", "--runs would go past the largest seed"),
    ("--seed 2 --runs 9223372036854775807", "--runs would go past the largest seed"),
    ("--runs 1 --trace", "--runs can't be used with --trace"),
    ("--runs 1.5", "--runs"),
  )
  result = run_tool(options, "nodes a b c\nat 0s propose a zoo red")
  expect result.exit_code == 2 and result.stdout == "" and result.stderr.contains(reason)
}
