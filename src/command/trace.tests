// What `--trace` prints.
import server/scenarios { CommandResult }
import ../main { run_tool, split }

with scenarios

test "a trace shows a proposer carrying another's cab forward" {
  input = """
    nodes a b
    at 0s delay 10ms
    at 0s propose a zoo red
    at 25ms propose b zoo blue
    """
  stdout = """
    0.000s  delay 10ms
    0.000s  propose a zoo red
    0.000s    zoo: a -> a prepare 1.a
    0.000s    zoo: a -> a promise 1.a
    0.010s    zoo: a -> b prepare 1.a
    0.020s    zoo: b -> a promise 1.a
    0.020s    zoo: a -> a accept 1.a red
    0.020s    zoo: a -> a accepted 1.a red
    0.025s  propose b zoo blue
    0.025s    zoo: b -> b prepare 2.b
    0.025s    zoo: b -> b promise 2.b
    0.030s    zoo: a -> b accept 1.a red
    0.035s    zoo: b -> a prepare 2.b
    0.040s    zoo: b -> a refused, having promised 2.b
    0.045s    zoo: a -> b promise 2.b, having accepted 1.a red
    0.045s    zoo: b -> b accept 2.b red
    0.045s    zoo: b -> b accepted 2.b red
    0.055s    zoo: b -> a accept 2.b red
    0.065s    zoo: a -> b accepted 2.b red
    0.065s    zoo: b confirms red
    0.065s    zoo: b -> b confirmed red
    0.075s    zoo: b -> a confirmed red
    0.075s    zoo: a confirms red

    ride  cab  confirmed at  known to
    zoo   red  0.065s        a b

    """
  expect run_tool("--trace", input) == CommandResult { stdout }
}

test "a trace shows a node finding out a cab that it missed" {
  input = "{split}\nat 2s heal\nat 3s ask a airport"
  stdout = run_tool("--trace", input).stdout
  expect stdout.contains("3.010s    airport: a -> b inquire\n")
  expect stdout.contains("3.020s    airport: a confirms blue\n")
  expect stdout.ends_with("asked a about airport at 3.000s: blue, at 3.020s\n")
}

test "a trace says why a message didn't arrive, and who retried" {
  (fault, remark) = each(
    ("loss 100%", "(lost)"),
    ("split a | b", "(lost to the split)"),
    ("crash b", "(lost, as the node is down)"),
  )
  input = "nodes a b\nend 250ms\nat 0s {fault}\nat 0s propose a zoo red"
  stdout = run_tool("--trace", input).stdout
  expect stdout.contains("zoo: a -> b prepare 1.a {remark}\n")
  expect stdout.contains("zoo: a retries\n")
}

test "a trace shows each way of losing a message, at the time that it's lost" {
  input = """
    nodes a b c
    retry 1h
    end 1s
    at 0s delay 10ms
    at 0s split a b | c
    at 0s propose a zoo red
    at 25ms crash b
    at 50ms loss 100%
    at 50ms ask a zoo
    """
  stdout = """
    0.000s  delay 10ms
    0.000s  split a b | c
    0.000s  propose a zoo red
    0.000s    zoo: a -> c prepare 1.a (lost to the split)
    0.000s    zoo: a -> a prepare 1.a
    0.000s    zoo: a -> a promise 1.a
    0.010s    zoo: a -> b prepare 1.a
    0.020s    zoo: b -> a promise 1.a
    0.020s    zoo: a -> c accept 1.a red (lost to the split)
    0.020s    zoo: a -> a accept 1.a red
    0.020s    zoo: a -> a accepted 1.a red
    0.025s  crash b
    0.030s    zoo: a -> b accept 1.a red (lost, as the node is down)
    0.050s  loss 100%
    0.050s  ask a zoo
    0.050s    zoo: a -> b inquire (lost)
    0.050s    zoo: a -> c inquire (lost to the split)
    0.050s    zoo: a -> a inquire

    ride  cab  confirmed at   known to
    zoo   -    still waiting

    asked a about zoo at 0.050s: no answer

    """
  expect run_tool("--trace", input) == CommandResult { exit_code: 1, stdout }
}

test "a trace shows a withdrawal, and no retry after it" {
  input = "nodes a b\nat 0s split a | b\nat 0s propose a zoo red\nat 5ms withdraw a zoo red"
  stdout = """
    0.000s  split a | b
    0.000s  propose a zoo red
    0.000s    zoo: a -> b prepare 1.a (lost to the split)
    0.000s    zoo: a -> a prepare 1.a
    0.000s    zoo: a -> a promise 1.a
    0.005s  withdraw a zoo red

    ride  cab  confirmed at   known to
    zoo   -    still waiting

    """
  expect run_tool("--trace", input) == CommandResult { exit_code: 1, stdout }
}
