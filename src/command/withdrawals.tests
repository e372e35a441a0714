// What the command prints for scenarios that withdraw cabs.
import server/scenarios { CommandResult }
import ../main { refusal, run_tool }

with scenarios

// What a withdrawal stops

test "another cab wins a ride whose first was withdrawn" {
  input = """
    nodes a b c
    at 0s delay 10ms
    at 0s split a | b c
    at 0s propose a zoo red
    at 1s withdraw a zoo red
    at 2s heal
    at 10s propose b zoo blue
    at 11s ask a zoo
    """
  stdout = """
    ride  cab   confirmed at  known to
    zoo   blue  10.040s       a b c

    asked a about zoo at 11.000s: blue, at 11.000s

    """
  expect run_tool("", input) == CommandResult { stdout }
}

test "a ride with nothing left on offer is still waiting, with every seed" {
  input = """
    nodes a b c
    at 0s delay 10ms
    at 0s split a | b c
    at 0s propose a zoo red
    at 1s withdraw a zoo red
    at 2s heal
    expect zoo waiting
    """
  stdout = """
    seeds 1 to 20

    ride  cab            runs  first seed
    zoo   still waiting  20    1

    ride  shortest wait  median  longest  longest seed
    zoo   -              -       -        -

    line 7: expect zoo waiting: held

    """
  expect run_tool("--runs 20", input) == CommandResult { stdout }
}

test "a withdrawal stops a ballot, and the nodes that took its cab over" {
  input = """
    nodes a b c
    at 0s delay 10ms
    at 0s propose a zoo red
    at 15ms withdraw a zoo red
    at 15ms withdraw b zoo red
    at 15ms withdraw c zoo red
    at 5s propose c zoo blue
    """
  stdout = """
    ride  cab   confirmed at  known to
    zoo   blue  5.040s        a b c

    """
  expect run_tool("", input) == CommandResult { stdout }
}

test "an early withdrawal outlasts a restart, and doesn't change the order of the rides" {
  input = """
    nodes a b c
    at 0s delay 10ms
    at 0s withdraw b zoo red
    at 0s withdraw c zoo red
    at 0s propose a pier green
    at 1s crash b
    at 2s restart b
    at 3s propose a zoo red
    at 3.015s crash a
    """
  stdout = """
    ride  cab    confirmed at   known to
    pier  green  0.040s         a b c
    zoo   -      still waiting

    """
  expect run_tool("", input) == CommandResult { exit_code: 1, stdout }
}

// What it leaves alone

test "a node still votes for a cab that it withdrew, and a withdrawal starts no wait" {
  input = """
    nodes a b c
    at 0s delay 10ms
    at 0s crash c
    at 0s withdraw b zoo red
    at 1s propose a zoo red
    expect zoo within 40ms
    """
  stdout = """
    ride  cab  confirmed at  known to
    zoo   red  1.040s        a b

    line 6: expect zoo within 40ms: held

    """
  expect run_tool("", input) == CommandResult { stdout }
}

test "a cab that every node withdrew beats a later one, if it was accepted" {
  input = """
    nodes a b c
    at 0s delay 10ms
    at 0s propose a zoo red
    at 25ms withdraw a zoo red
    at 25ms withdraw b zoo red
    at 25ms withdraw c zoo red
    at 5s propose c zoo blue
    """
  stdout = """
    ride  cab  confirmed at  known to
    zoo   red  5.040s        a b c

    """
  expect run_tool("", input) == CommandResult { stdout }
}

test "a withdrawal touches no other cab or ride" {
  input = """
    nodes a b c
    at 0s delay 10ms
    at 0s propose a zoo red
    at 0s propose a pier red
    at 5ms withdraw a zoo blue
    at 5ms withdraw a pier red
    at 5ms withdraw b pier red
    at 5ms withdraw c pier red
    at 1s propose b zoo blue
    """
  stdout = """
    ride  cab  confirmed at   known to
    zoo   red  0.040s         a b c
    pier  -    still waiting

    """
  expect run_tool("", input) == CommandResult { exit_code: 1, stdout }
}

// Later proposals

test "a proposal puts a withdrawn cab back on offer" {
  input = """
    nodes a b c
    at 0s delay 10ms
    at 0s split a | b c
    at 0s propose a zoo red
    at 1s withdraw a zoo red
    at 2s heal
    at 3s withdraw a zoo red
    at 10s propose a zoo red
    """
  stdout = """
    ride  cab  confirmed at  known to
    zoo   red  10.040s       a b c

    """
  expect run_tool("", input) == CommandResult { stdout }
}

test "a proposal takes up a ballot that a withdrawal stopped, unless the node has crashed since" {
  input = """
    nodes a b c
    at 0s delay 10ms
    retry 1h
    end 1m
    at 0s propose a zoo red
    at 0s propose b pier red
    at 5ms withdraw a zoo red
    at 5ms withdraw b pier red
    at 1s crash b
    at 2s restart b
    at 3s propose a zoo blue
    at 3s propose b pier blue
    """
  stdout = """
    ride  cab   confirmed at   known to
    zoo   blue  3.040s         a b c
    pier  -     still waiting

    """
  expect run_tool("", input) == CommandResult { exit_code: 1, stdout }
}

test "a node proposes the fourth cab that it takes over at once, among three nodes" {
  input = """
    nodes a b c
    at 0s delay 10ms
    retry 1h
    end 1m
    at 0s crash c
    at 1s propose a zoo cab-1
    at 1s crash a
    at 1s restart a
    at 1.5s withdraw b zoo cab-1
    at 2s propose a zoo cab-2
    at 2.5s withdraw b zoo cab-2
    at 3s propose a zoo cab-3
    at 3.5s withdraw b zoo cab-3
    at 4s propose a zoo cab-4
    """
  stdout = """
    ride  cab    confirmed at  known to
    zoo   cab-4  4.050s        a b

    """
  expect run_tool("", input) == CommandResult { stdout }
}

// Questions

test "an ask doesn't bring back a withdrawn cab that no node accepted" {
  input = """
    nodes a b c
    at 0s delay 10ms
    at 0s propose a zoo red
    at 15ms withdraw a zoo red
    at 15ms withdraw b zoo red
    at 15ms withdraw c zoo red
    at 1s ask b zoo
    """
  stdout = """
    ride  cab  confirmed at   known to
    zoo   -    still waiting

    asked b about zoo at 1.000s: no answer

    """
  expect run_tool("", input) == CommandResult { exit_code: 1, stdout }
}

test "with every seed, a node that missed a withdrawn cab learns it from one that accepted it" {
  input = """
    nodes a b c
    at 0s delay 10ms
    at 0s split a b | c
    at 0s propose a zoo red
    at 35ms withdraw b zoo red
    at 35ms withdraw c zoo red
    at 45ms split a | b c
    at 1s ask c zoo
    expect zoo known to c by 1s
    expect zoo known to c by 2s
    """
  stdout = """
    seeds 1 to 50

    ride  cab  runs  first seed
    zoo   red  50    1

    ride  shortest wait  median  longest  longest seed
    zoo   0.040s         0.040s  0.040s   1

    line 9: expect zoo known to c by 1s: failed in 50 of 50, first with seed 1
    line 10: expect zoo known to c by 2s: held

    """
  expect run_tool("--runs 50", input) == CommandResult { exit_code: 4, stdout }
}

// b's retry sends a `prepare` that offers no cab, which reaches c while it collects promises.
const late_question = """
  nodes a b c
  retry 10s
  at 0s delay 10ms
  at 0s propose b zoo red
  at 25ms split a c | b
  at 1s withdraw a zoo red
  at 1s withdraw b zoo red
  at 1s withdraw c zoo red
  at 1s ask b zoo
  at 2s heal
  at 2s delay 100s
  at 25s crash b
  at 109s delay 3s
  at 109s propose c zoo blue
  """

test "a ballot goes on when another node's, which only answers a question, reaches it" {
  stdout = """
    ride  cab   confirmed at  known to
    zoo   blue  121.000s      a c

    asked b about zoo at 1.000s: no answer, since it crashed at 25.000s

    """
  expect run_tool("", late_question) == CommandResult { stdout }
}

test "with every seed, a ballot that only answers a question doesn't delay a newer one" {
  stdout = """
    seeds 1 to 100

    ride  cab   runs  first seed
    zoo   blue  100   1

    ride  shortest wait  median    longest   longest seed
    zoo   121.000s       121.000s  121.000s  1

    line 15: expect zoo within 121s: held

    """
  expect run_tool("--runs 100", "{late_question}\nexpect zoo within 121s")
    == CommandResult { stdout }
}

// Refusals

test "exits with 2 for a withdrawal of another ride's cab" {
  input = """
    nodes a b c
    at 0s propose a zoo red
    at 0s propose b pier blue
    at 5ms withdraw a pier blue
    at 5ms withdraw a zoo blue
    """
  expect run_tool("", input) == refusal("line 5: blue isn't proposed for zoo")
}
