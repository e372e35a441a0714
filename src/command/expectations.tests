// What the command prints for a scenario's expectations, and its exit code.
import server/scenarios { CommandResult }
import ../main { refusal, run_tool, split }

with scenarios

test "lists the expectations after the report, as they were written" {
  input = """
    nodes a b c
    expect airport gets red
    at 0s delay 10ms
    at 0s split a b | c
    at 0s propose a airport red
    at 35ms crash a
    at 50ms heal
    at 50ms propose c airport blue
    at 60ms propose b station green
    at 2s restart a
    at 3s ask a station
    at 4s crash c
    expect  airport   within 90ms  # counted from a's proposal
    expect station within 0.04s
    expect airport waiting at 89.999ms
    expect airport known to c by 90ms
    expect station known to c by 5s
    expect airport gets blue red
    """
  stdout = """
    ride     cab    confirmed at  known to
    airport  red    0.090s        a b c
    station  green  0.100s        a b c

    asked a about station at 3.000s: green, at 3.020s

    line 2: expect airport gets red: held
    line 13: expect airport within 90ms: held
    line 14: expect station within 0.04s: held
    line 15: expect airport waiting at 89.999ms: held
    line 16: expect airport known to c by 90ms: held
    line 17: expect station known to c by 5s: held
    line 18: expect airport gets blue red: held

    """
  expect run_tool("", input) == CommandResult { stdout }
}

test "exits with 4 if an expectation failed, even if a ride is still waiting" {
  input = """
    nodes a b c
    at 2s propose b zoo blue
    at 1s propose a zoo red
    at 0s delay 10ms
    at 0s split a b | c
    at 0s ask c zoo
    at 3s propose c pier green
    end 10s
    expect zoo within 40ms
    expect zoo within 39.999ms
    expect zoo waiting at 1.04s
    expect zoo known to b by 1.049s
    expect zoo known to b by 1.05s
    expect zoo known to c by 9s
    expect zoo gets blue
    expect zoo waiting
    expect pier gets green
    expect pier within 1h
    """
  stdout = """
    ride  cab  confirmed at   known to
    zoo   red  1.040s         a b
    pier  -    still waiting

    asked c about zoo at 0.000s: no answer

    line 9: expect zoo within 40ms: held
    line 10: expect zoo within 39.999ms: failed
    line 11: expect zoo waiting at 1.04s: failed
    line 12: expect zoo known to b by 1.049s: failed
    line 13: expect zoo known to b by 1.05s: held
    line 14: expect zoo known to c by 9s: failed
    line 15: expect zoo gets blue: failed
    line 16: expect zoo waiting: failed
    line 17: expect pier gets green: failed
    line 18: expect pier within 1h: failed

    """
  expect run_tool("", input) == CommandResult { exit_code: 4, stdout }
}

test "expectations follow a trace too, and a ride may be expected to wait" {
  input = "{split}\nat 2s propose a pier green\nend 3s"
  options = each("", "--trace")
  plain = run_tool(options, input)
  expect plain.exit_code == 1
  expect run_tool(options, "{input}\nexpect pier waiting")
    == CommandResult { stdout: "{plain.stdout}\nline 8: expect pier waiting: held\n" }
}

test "exits with 2 for an expectation of another ride's cab" {
  input =
    "nodes a b c\nat 0s propose a zoo red\nat 0s propose b pier blue\nexpect zoo gets red blue"
  expect run_tool("", input) == refusal("line 4: blue isn't proposed for zoo")
}
