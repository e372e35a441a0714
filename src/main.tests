// These tests run the real main on a simulated machine.
import server/scenarios { CommandResult, run_command, write_file }

const split = """
  nodes a b c
  at 0s delay 10ms
  at 0s propose a zoo red
  at 1s split a | b c
  at 1s propose b airport blue
  """

fn with_tool(scene: fn()) {
  scenarios.run(main, autostart: false, files: [("split", split)], scene)
}

fn refusal(message: Str) -> CommandResult {
  CommandResult { exit_code: 2, stderr: "rides: {message}\n" }
}

test "prints each ride's cab" with scenarios {
  stdout = """
    ride     cab   confirmed at  known to
    zoo      red   0.040s        a b c
    airport  blue  1.040s        b c

    """
  with_tool(() => {
    expect run_command("split") == CommandResult { stdout }
    expect run_command("", input: split) == CommandResult { stdout }
    expect run_command("", input: "\u{feff}" + split.replace("\n", "\r\n"))
      == CommandResult { stdout }
  })
}

test "exits with 1 if a ride is still waiting" with scenarios {
  stdout = """
    ride  cab  confirmed at   known to
    zoo   -    still waiting

    """
  with_tool(() => {
    expect run_command("", input: "nodes a b\nat 0s crash b\nat 0s propose a zoo red")
      == CommandResult { exit_code: 1, stdout }
  })
}

test "exits with 1 even if the other rides got their cabs" with scenarios {
  stdout = """
    ride     cab   confirmed at   known to
    zoo      red   0.040s         a b c
    airport  blue  1.040s         b c
    pier     -     still waiting

    """
  with_tool(() => {
    expect run_command("", input: "{split}\nat 2s propose a pier green")
      == CommandResult { exit_code: 1, stdout }
  })
}

test "the same seed repeats a run, and another varies it" with scenarios {
  input = "nodes a b c\nat 0s loss 30%\nat 0s propose a zoo red\nat 0s propose b zoo blue"
  with_tool(() => {
    first = run_command("--seed 7", input: input)
    expect run_command("--seed 7", input: input) == first
    expect run_command("--seed 8", input: input) != first
    expect run_command("--trace", input: input) == run_command("--trace --seed 1", input: input)
  })
}

test "exits with 2 for a scenario that it can't use" with scenarios {
  with_tool(() => {
    write_file("binary", [0xff])
    expect run_command("binary") == refusal("the scenario isn't UTF-8")
    expect run_command("missing") == refusal("\"missing\": no such file or folder")
    expect run_command("", input: "nodes a\nat 1s crash b")
      == refusal("line 2: there's no node called b")
  })
}

test "exits with 2 for an option that it can't use" with scenarios {
  with_tool(() => {
    result = run_command(each("split --seed x", "split --fast"))
    expect result.exit_code == 2 and result.stdout == "" and result.stderr != ""
  })
}

test "a trace shows a proposer carrying another's cab forward" with scenarios {
  input = """
    nodes a b
    at 0s delay 10ms
    at 0s propose a zoo red
    at 25ms propose b zoo blue
    """
  stdout = """
    0.000s  delay 10ms
    0.000s  propose a zoo red
    0.000s    zoo: a -> a prepare 1.a
    0.000s    zoo: a -> a promise 1.a
    0.010s    zoo: a -> b prepare 1.a
    0.020s    zoo: b -> a promise 1.a
    0.020s    zoo: a -> a accept 1.a red
    0.020s    zoo: a -> a accepted 1.a red
    0.025s  propose b zoo blue
    0.025s    zoo: b -> b prepare 2.b
    0.025s    zoo: b -> b promise 2.b
    0.030s    zoo: a -> b accept 1.a red
    0.035s    zoo: b -> a prepare 2.b
    0.040s    zoo: b -> a refused, having promised 2.b
    0.045s    zoo: a -> b promise 2.b, having accepted 1.a red
    0.045s    zoo: b -> b accept 2.b red
    0.045s    zoo: b -> b accepted 2.b red
    0.055s    zoo: b -> a accept 2.b red
    0.065s    zoo: a -> b accepted 2.b red
    0.065s    zoo: b confirms red
    0.065s    zoo: b -> b confirmed red
    0.075s    zoo: b -> a confirmed red
    0.075s    zoo: a confirms red

    ride  cab  confirmed at  known to
    zoo   red  0.065s        a b

    """
  with_tool(() => {
    expect run_command("--trace", input: input) == CommandResult { stdout }
  })
}

test "a trace says why a message didn't arrive, and who retried" with scenarios {
  (fault, remark) = each(
    ("loss 100%", "(lost)"),
    ("split a | b", "(lost to the split)"),
    ("crash b", "(lost, as the node is down)"),
  )
  input = "nodes a b\nend 250ms\nat 0s {fault}\nat 0s propose a zoo red"
  with_tool(() => {
    stdout = run_command("--trace", input: input).stdout
    expect stdout.contains("zoo: a -> b prepare 1.a {remark}\n")
    expect stdout.contains("zoo: a retries\n")
  })
}

test "a trace shows a node finding out a cab that it missed" with scenarios {
  input = "{split}\nat 2s heal\nat 3s ask a airport"
  with_tool(() => {
    stdout = run_command("--trace", input: input).stdout
    expect stdout.contains("3.010s    airport: a -> b inquire\n")
    expect stdout.contains("3.020s    airport: a confirms blue\n")
    expect stdout.ends_with("asked a about airport at 3.000s: blue, at 3.020s\n")
  })
}

test "lists the expectations after the report, as they were written" with scenarios {
  input = """
    nodes a b c
    expect airport gets red
    at 0s delay 10ms
    at 0s split a b | c
    at 0s propose a airport red
    at 35ms crash a
    at 50ms heal
    at 50ms propose c airport blue
    at 60ms propose b station green
    at 2s restart a
    at 3s ask a station
    at 4s crash c
    expect  airport   within 90ms  # counted from a's proposal
    expect station within 0.04s
    expect airport waiting at 89.999ms
    expect airport known to c by 90ms
    expect station known to c by 5s
    expect airport gets blue red
    """
  stdout = """
    ride     cab    confirmed at  known to
    airport  red    0.090s        a b c
    station  green  0.100s        a b c

    asked a about station at 3.000s: green, at 3.020s

    line 2: expect airport gets red: held
    line 13: expect airport within 90ms: held
    line 14: expect station within 0.04s: held
    line 15: expect airport waiting at 89.999ms: held
    line 16: expect airport known to c by 90ms: held
    line 17: expect station known to c by 5s: held
    line 18: expect airport gets blue red: held

    """
  with_tool(() => {
    expect run_command("", input: input) == CommandResult { stdout }
  })
}

test "exits with 4 if an expectation failed, even if a ride is still waiting" with scenarios {
  input = """
    nodes a b c
    at 2s propose b zoo blue
    at 1s propose a zoo red
    at 0s delay 10ms
    at 0s split a b | c
    at 0s ask c zoo
    at 3s propose c pier green
    end 10s
    expect zoo within 40ms
    expect zoo within 39.999ms
    expect zoo waiting at 1.04s
    expect zoo known to b by 1.049s
    expect zoo known to b by 1.05s
    expect zoo known to c by 9s
    expect zoo gets blue
    expect zoo waiting
    expect pier gets green
    expect pier within 1h
    """
  stdout = """
    ride  cab  confirmed at   known to
    zoo   red  1.040s         a b
    pier  -    still waiting

    asked c about zoo at 0.000s: no answer

    line 9: expect zoo within 40ms: held
    line 10: expect zoo within 39.999ms: failed
    line 11: expect zoo waiting at 1.04s: failed
    line 12: expect zoo known to b by 1.049s: failed
    line 13: expect zoo known to b by 1.05s: held
    line 14: expect zoo known to c by 9s: failed
    line 15: expect zoo gets blue: failed
    line 16: expect zoo waiting: failed
    line 17: expect pier gets green: failed
    line 18: expect pier within 1h: failed

    """
  with_tool(() => {
    expect run_command("", input: input) == CommandResult { exit_code: 4, stdout }
  })
}

test "expectations follow a trace too, and a ride may be expected to wait" with scenarios {
  input = "{split}\nat 2s propose a pier green\nend 3s"
  options = each("", "--trace")
  with_tool(() => {
    plain = run_command(options, input: input)
    expect plain.exit_code == 1
    expect run_command(options, input: "{input}\nexpect pier waiting")
      == CommandResult { stdout: "{plain.stdout}\nline 8: expect pier waiting: held\n" }
  })
}

test "exits with 2 for an expectation of another ride's cab" with scenarios {
  input =
    "nodes a b c\nat 0s propose a zoo red\nat 0s propose b pier blue\nexpect zoo gets red blue"
  with_tool(() => {
    expect run_command("", input: input) == refusal("line 4: blue isn't proposed for zoo")
  })
}
